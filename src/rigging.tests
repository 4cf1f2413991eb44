// The stand-in suppliers and clocks that gathering.tests runs against.
import sim
import tasks
import ./gathering { Outcome, Policy, gather }
import ./order { Part, Quote, Supplier }
import ./playback { Player, Replies, Reply, Script }
import ./samples { hood_at }
import ./suppliers { Suppliers }

pub const wanted: List<Part> = [Part { id: "hood", quantity: 1 }, Part { id: "clip", quantity: 10 }]

pub fn numbered_suppliers(count: Size) -> List<Supplier> {
  List.filled_by(count, at => Supplier { name: "s{at}", fee: 0 })
}

// The suppliers are called s0, s1 and so on, and each has a list of replies.
pub fn script_of(replies: [List<Reply>]) -> Script {
  var script = Script()
  for at, list in replies {
    for reply in list { script.add("s{at}", reply) }
  }

  script
}

// ---- Played suppliers, whose calls are logged ----

shared port Traffic = CallLog { begin, end, most_at_once, starts }

type CallLog { under_way: Int = 0, most: Int = 0, started: List<(Text, MonotonicTime)> = [] }

fn CallLog.begin(edit self, name: Str, now: MonotonicTime) {
  @under_way += 1
  @most = max(@most, @under_way)
  @started.push((name, now))
}

fn CallLog.end(edit self) { @under_way -= 1 }
fn CallLog.most_at_once(self) -> Int { @most }
fn CallLog.starts(self) -> List<(Text, MonotonicTime)> { @started }

// Logs the calls that pass through it, and checks that each carries the whole order.
type Watcher {}

Watcher is Suppliers {
  fn ask(self, name: Str, parts: [Part]) -> Suppliers.ask {
    expect parts == wanted
    Traffic.begin(name, Clock.monotonic())
    answer = Suppliers.ask(name, parts)
    Traffic.end()
    answer
  }
}

pub data Run {
  outcomes: List<Outcome>,
  took: Duration,
  starts: List<(Text, Duration)>,
  most_at_once: Int,
}

// The caller provides the suppliers, with a Watcher among them.
fn record_run(policy: Policy, supplier_count: Size) -> Run {
  start = Clock.monotonic()
  outcomes = gather(policy, wanted, numbered_suppliers(supplier_count))
  Run {
    outcomes,
    took: Clock.monotonic() - start,
    starts: Traffic.starts().map(((name, time)) => (name, time - start)),
    most_at_once: Traffic.most_at_once(),
  }
}

pub fn run(policy: Policy, replies: [List<Reply>]) -> Run {
  with Traffic = CallLog {}, Replies = script_of(replies), Suppliers = Player {} {
    with Suppliers = Watcher {} { record_run(policy, replies.size) }
  }
}

// No task resumes late, so every time is exact.
pub fn run_exactly(policy: Policy, replies: [List<Reply>]) -> Run {
  sim.set_max_delay(0ms)
  run(policy, replies)
}

// ---- Suppliers that crash ----

pub type Crash = by_panic | by_guard | in_helper_task

// Each call that passes through it crashes just as it would have failed, or returned from a cancel.
type Crasher { crash: Crash }

Crasher is Suppliers {
  fn ask(self, name: Str, parts: [Part]) -> Suppliers.ask {
    answer = Suppliers.ask(name, parts)
    if answer is :quote(_) | :busy(_) { return answer }
    match @crash {
      :by_panic => panic("this supplier's code has a bug")
      :by_guard => quote_hood(-1)
      :in_helper_task => tasks.map([-1], cents => quote_hood(cents))[0]
    }
  }
}

// A guard fails unless the price is within the limits.
fn quote_hood(cents: Int) -> Suppliers.ask { :quote(hood_at(cents)) }

// The Crasher goes around the Watcher, so that a call's end is logged before it crashes.
pub fn run_with_crashes(policy: Policy, replies: [List<Reply>], crash: Crash) -> Run {
  with Traffic = CallLog {}, Replies = script_of(replies), Suppliers = Player {} {
    with Suppliers = Watcher {}, Suppliers = Crasher { crash } { record_run(policy, replies.size) }
  }
}

// ---- A supplier that ignores a cancel ----

// Quotes after a second, even if it has been canceled.
pub data Stubborn {}

pub Stubborn is Suppliers {
  fn ask(self, _name: Str, _parts: [Part]) -> Suppliers.ask {
    _ = tasks.uncanceled(1m, () => tasks.sleep(1s))
    :quote(Quote {})
  }
}

// ---- A clock that jumps ahead of the timers ----

// A timer can fire late. Here the clock jumps ahead during each call, and the timers don't notice.
shared port Jumps = JumpLog { add, total }

type JumpLog { sum: Duration = 0ms }

fn JumpLog.add(edit self, jump: Duration) { @sum += jump }
fn JumpLog.total(self) -> Duration { @sum }

type JumpingClock {}

JumpingClock is Clock {
  forward now, monotonic_micros
  fn monotonic(self) -> MonotonicTime { Clock.monotonic() + Jumps.total() }
}

type Jumper { delay: Duration, answer: Suppliers.ask }

Jumper is Suppliers {
  fn ask(self, _name: Str, _parts: [Part]) -> Suppliers.ask {
    Jumps.add(@delay)
    @answer
  }
}

// Gathers from two suppliers, who both give this answer after this delay, before any timer fires.
pub fn run_ahead_of_timers(
  policy: Policy,
  delay: Duration,
  answer: Suppliers.ask,
) -> List<Outcome> {
  sim.set_max_delay(0ms)
  with Jumps = JumpLog {}, Clock = JumpingClock {}, Suppliers = Jumper { delay, answer } {
    gather(policy, wanted, numbered_suppliers(2))
  }
}

// ---- A clock that gains on the timers ----

// Linux ends a wait late by up to a thousandth of its length, or a two-hundredth under `nice`.
// Every timer looks that late by a clock that gains on the timers.
type GainingClock { start: MonotonicTime }

GainingClock is Clock {
  forward now, monotonic_micros
  fn monotonic(self) -> MonotonicTime {
    time = Clock.monotonic()
    time + (time - @start) / 200
  }
}

pub fn run_with_late_timers(policy: Policy, replies: [List<Reply>]) -> Run {
  with Clock = GainingClock { start: Clock.monotonic() } { run_exactly(policy, replies) }
}
