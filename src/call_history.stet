// What gathering's claims ask about the calls and clock readings so far. None of this runs.
part of gathering

spec fn has_given(name: Str, quote: Quote) -> Bool {
  any Suppliers.ask(asked, _) returned :quote(given) { asked == name and identical(given, quote) }
}

spec fn has_seen_time_left(deadline: MonotonicTime) -> Bool {
  any Clock.monotonic() returned now { now < deadline }
}

spec fn has_asked_to_wait_until(deadline: MonotonicTime) -> Bool {
  last timed_call returned :busy(wait)
    and any Clock.monotonic() returned now { now + wait >= deadline }
}

spec fn has_seen_pass(time: Duration) -> Bool {
  any Clock.monotonic() returned start {
    any Clock.monotonic() returned now { now >= start + time }
  }
}

spec fn has_beaten(timeout: Duration) -> Bool {
  read_stopwatch.calls is [first, second]
    and first.result is some(sent)
    and second.result is some(received)
    and received - sent < timeout
}
