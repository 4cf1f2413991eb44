// Asks the suppliers for quotes until the deadline (R1 to R5).
import tasks
import ./order { Part, Quote, Supplier }
import ./suppliers { Suppliers }

pub const max_tries = 10
const retry_pause = 200ms

pub type Slots = Int where 1 <= it <= 12
pub type Tries = Int where 1 <= it <= max_tries

pub data Policy { deadline: Duration, timeout: Duration?, slots: Slots, tries: Tries }

pub type Status = quoted(Quote) | failed | late | unasked

pub data Outcome { status: Status, calls: Int }

// A supplier that isn't quoted has no prices that count.
pub fn Outcome.counted_quote(self) -> Quote {
  if @status is :quoted(quote) { quote } else { Quote {} }
}

// Returns each supplier's outcome, in order.
pub fn gather(policy: Policy, parts: [Part], suppliers: [Supplier]) -> List<Outcome> {
  // Each supplier is pursued once, and that's the only way to call one.
  claim never uses Suppliers except [pursue]
  claim pursue.calls.size == result.size == suppliers.size
  claim every at, outcome in result {
    any pursue(followed, _, name, _) returned ended {
      followed == policy and name == suppliers[at].name and identical(ended, outcome)
    }
  }

  // Only these suppliers are called, and always with the whole order.
  claim before Suppliers.ask(name, ordered) {
    ordered == parts and suppliers.any(supplier => supplier.name == name)
  }

  // Nobody is held to prices that it didn't give, such as another supplier's.
  claim every at, outcome in result {
    if outcome.status is :quoted(quote) {
      any Suppliers.ask(name, _) returned :quote(given) {
        name == suppliers[at].name and identical(given, quote)
      }
    }
  }

  deadline = Clock.monotonic() + policy.deadline

  // Each task is a slot that's held, and `map` starts them in the list's order.
  tasks.limit_waits(policy.deadline, () => {
    tasks.map(suppliers, max_tasks: policy.slots, supplier => {
      pursue(policy, deadline, supplier.name, parts)
    })
  })
}

// Calls one supplier until it has quoted, it's out of tries or the deadline has come.
fn pursue(policy: Policy, deadline: MonotonicTime, name: Str, parts: [Part]) -> Outcome {
  // Every call goes to this supplier with the whole order, and there are at most `tries` of them.
  claim before Suppliers.ask(asked, ordered) { asked == name and ordered == parts }
  claim Suppliers.ask.calls.size <= policy.tries

  // The outcome says what happened.
  claim result.calls == Suppliers.ask.calls.size
  claim (result.status is :unasked) == (result.calls == 0)
  claim if result.status is :failed { result.calls == policy.tries }
  claim if result.status is :quoted(quote) {
    last Suppliers.ask returned :quote(given) and identical(given, quote)
  }

  var calls = 0
  while not is_over(deadline) {
    calls += 1
    answer = call(policy.timeout else forever, name, parts)
    if is_over(deadline) { break }
    if answer is some(quote) { return Outcome { status: :quoted(quote), calls } }
    if calls == policy.tries { return Outcome { status: :failed, calls } }
    if tasks.sleep(retry_pause) is not :woke { break }
  }

  Outcome { status: if calls == 0 { :unasked } else { :late }, calls }
}

// A timer may fire a little late, so the clock has a say too.
fn is_over(deadline: MonotonicTime) -> Bool { tasks.is_canceled() or Clock.monotonic() >= deadline }

// Returns the quote if there was one strictly before the timeout.
fn call(timeout: Duration, name: Str, parts: [Part]) -> Quote? {
  start = Clock.monotonic()
  match tasks.limit_waits(timeout, () => Suppliers.ask(name, parts)) {
    // A supplier can still answer after it was canceled.
    :quote(quote) => if Clock.monotonic() - start < timeout { quote } else { none }
    :failed | :timed_out | :canceled | :malformed => none
  }
}
