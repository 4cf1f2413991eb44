import sim
import tasks
import ./samples { hood_at }

// Makes a call that's given up after an hour, and returns its result and how long it took.
fn timed_call(name: Str) -> (Suppliers.ask, Duration) {
  start = Clock.monotonic()
  answer = tasks.limit_waits(1h, () => Suppliers.ask(name, []))
  (answer, Clock.monotonic() - start)
}

test "each call plays its own supplier's next reply, and then there's silence" {
  sim.set_max_delay(0ms)
  hood = hood_at(900)
  var script = Script()
  script.add("acme", :failure(50ms))
  script.add("bolt", :quote(2h, hood))
  script.add("acme", :silent)
  script.add("acme", :quote(300ms, hood))
  script.add("bolt", :failure(0ms))

  with Replies = take script, Suppliers = Player {} {
    expect timed_call("acme") == (:failed, 50ms)
    expect timed_call("acme") == (:timed_out, 1h)
    expect timed_call("acme") == (:quote(hood), 300ms)
    expect timed_call("acme") == (:timed_out, 1h)

    // A call that's canceled still uses up its reply.
    expect timed_call("bolt") == (:timed_out, 1h)
    expect timed_call("bolt") == (:failed, 0ms)

    expect timed_call("cole") == (:timed_out, 1h)
  }
}

test "a busy answer comes after its delay, and leaves the wait to the caller" {
  sim.set_max_delay(0ms)
  var script = Script()
  script.add("acme", :busy(50ms, wait: 2s))

  with Replies = take script, Suppliers = Player {} {
    expect timed_call("acme") == (:busy(2s), 50ms)
  }
}
