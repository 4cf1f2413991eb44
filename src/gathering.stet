// Asks the suppliers for quotes until the deadline (R1 to R5, and R13 to R15).
//
// Each layer adds one thing to the one below it:
//
//   gather         shares the slots among the suppliers, and sets the deadline
//   pursue         calls one supplier as often as it takes
//   timed_call     gives one call its timeout
//   isolated_call  turns a crash into a failure
//   Suppliers.ask  is the supplier's own code
import tasks
import ./order { Part, Quote, Supplier }
import ./suppliers { Suppliers }
import ./waits

part call_history

pub const max_slots = 12
pub const max_tries = 10
const retry_pause = 200ms

pub type Slots = Int where 1 <= it <= max_slots
pub type Tries = Int where 1 <= it <= max_tries

pub data Policy { deadline: Duration, timeout: Duration?, slots: Slots, tries: Tries }

pub type Status = quoted(Quote) | failed | late | unasked

pub data Outcome { status: Status, calls: Int }

// What a call gave before its timeout. A failure and a timeout both give nothing.
type Heard = quote(Quote) | busy(wait: Duration) | nothing

// What follows a call.
type Step = end(Status) | call_again(after: Duration)

// A supplier that isn't quoted has no prices that count.
pub fn Outcome.counted_quote(self) -> Quote {
  if @status is :quoted(quote) { quote } else { Quote {} }
}

// Returns each supplier's outcome, in order.
pub fn gather(policy: Policy, parts: [Part], suppliers: [Supplier]) -> List<Outcome> {
  // Each supplier is pursued once, and that's the only way to call one.
  claim never uses Suppliers except [pursue]
  claim pursue.calls.size == result.size == suppliers.size
  claim every at, outcome in result {
    any pursue(followed, _, name, _) returned ended {
      followed == policy and name == suppliers[at].name and identical(ended, outcome)
    }
  }

  // The deadline is the policy's, measured from a reading of the clock.
  claim before pursue(_, until, _, _) {
    any Clock.monotonic() returned start { until == start + policy.deadline }
  }

  // Only these suppliers are called, and always with the whole order.
  claim before Suppliers.ask(name, ordered) {
    ordered == parts and suppliers.any(supplier => supplier.name == name)
  }

  // Nobody is held to prices that it didn't give, such as another supplier's.
  claim every at, outcome in result {
    if outcome.status is :quoted(quote) { has_given(suppliers[at].name, quote) }
  }

  deadline = Clock.monotonic() + policy.deadline

  // Each task is a slot that's held, and `map` starts them in the list's order.
  waits.cancel_after(policy.deadline, () => {
    tasks.map(suppliers, max_tasks: policy.slots, supplier => {
      pursue(policy, deadline, supplier.name, parts)
    })
  })
}

// Calls one supplier until it has quoted, or it's out of tries or time.
fn pursue(policy: Policy, deadline: MonotonicTime, name: Str, parts: [Part]) -> Outcome {
  // How it calls: always this supplier, with the whole order and the policy's timeout.
  claim never uses Suppliers except [timed_call]
  claim before Suppliers.ask(asked, ordered) { asked == name and ordered == parts }
  claim before timed_call(timeout, _, _) { timeout == (policy.timeout else forever) }

  // When it calls, and when it pauses.
  claim before timed_call(_, _, _) { may_call(deadline) }
  claim before pause(time) { may_pause(time, deadline) }

  // How often it calls. A call counts even if it crashes before it reaches the port.
  claim Suppliers.ask.calls.size <= policy.tries
  claim result.calls == isolated_call.calls.size
  claim result.calls == Suppliers.ask.calls.size or report_crash called

  // What each status means, and so whether a quote counts.
  claim (result.status is :unasked) == (result.calls == 0)
  claim if result.status is :quoted(_) { has_quoted_in_time(deadline) }
  claim if result.status is :failed {
    result.calls == policy.tries and timed_call never returned :quote(_)
  }

  claim if result.status is :late | :unasked {
    may_give_up(deadline, has_tries_left: result.calls < policy.tries)
  }

  // The prices that count are the ones that this supplier gave in its last call.
  claim if result.status is :quoted(quote) {
    has_given(name, quote)
      and last isolated_call(name) returned :quote(given)
      and identical(given, quote)
  }

  if is_over(deadline) { return Outcome { status: :unasked, calls: 0 } }

  var calls = 0
  loop {
    invariant calls == Suppliers.ask.calls.size or report_crash called

    calls += 1
    heard = timed_call(policy.timeout else forever, name, parts)
    time = match next_step(heard, deadline, is_last_try: calls == policy.tries) {
      :end(status) => return Outcome { status, calls }
      :call_again(after) => after
    }

    // R4: the deadline may cut the pause short, or come just as it ends.
    if not pause(time) or is_over(deadline) { return Outcome { status: :late, calls } }
  }
}

fn next_step(take heard: Heard, deadline: MonotonicTime, is_last_try: Bool) -> Step {
  // R2 and R4: once time has run out, no answer counts.
  if is_over(deadline) { return :end(:late) }

  match take heard {
    :quote(quote) => :end(:quoted(quote))
    :nothing | :busy(_) if is_last_try => :end(:failed)
    :nothing => :call_again(after: retry_pause)
    // R14: nobody waits for a call back that can't start before the deadline.
    :busy(wait) if Clock.monotonic() + wait >= deadline => :end(:late)
    :busy(wait) => :call_again(after: wait)
  }
}

// Returns false if the pause was cut short. Timers and suppliers sleep too, so the claims need this
// name to pick out the sleeps that come between calls.
fn pause(time: Duration) -> Bool { waits.sleep(time) }

// A timer may fire a little late, so the clock has a say too.
fn is_over(deadline: MonotonicTime) -> Bool { tasks.is_canceled() or Clock.monotonic() >= deadline }

// Hears a quote or a busy answer only if it came strictly before the timeout.
fn timed_call(timeout: Duration, name: Str, parts: [Part]) -> Heard {
  // It asks once, with no pause, so what `pursue` saw before and after this holds for the asking.
  claim isolated_call.calls.size == 1
  claim never uses Suppliers except [isolated_call]
  claim never uses pause

  // The clock is read on both sides of the call, and the difference decides.
  claim before Suppliers.ask(_, _) { read_stopwatch.calls.size == 1 }
  claim (result is :quote(_)) == (isolated_call returned :quote(_) and has_beaten(timeout))
  claim (result is :busy(_)) == (isolated_call returned :busy(_) and has_beaten(timeout))
  claim if result is not :nothing {
    after isolated_call(_, _) returned _ { read_stopwatch called }
  }

  // The prices or the wait are the ones that the supplier gave.
  claim if result is :quote(quote) { has_given(name, quote) }
  claim if result is :busy(wait) { last isolated_call returned :busy(asked) and asked == wait }

  start = read_stopwatch()
  answer = waits.cancel_after(timeout, () => isolated_call(name, parts))

  // A supplier can still answer after it was canceled.
  if read_stopwatch() - start >= timeout { return :nothing }
  match answer {
    :quote(quote) => :quote(quote)
    :busy(wait) => :busy(wait)
    :failed | :timed_out | :canceled | :malformed => :nothing
  }
}

// R15: a crash in a supplier's code ends only this call, which has then failed.
fn isolated_call(name: Str, parts: [Part]) -> Suppliers.ask {
  // The answer is the supplier's own, unless the call crashed.
  claim Suppliers.ask.calls.size <= 1
  claim report_crash called or any Suppliers.ask(_, _) returned given { identical(given, result) }
  claim if report_crash called { result is :failed }

  tasks.isolated(() => Suppliers.ask(name, parts)) catch tasks.StopReport(report) {
    report_crash(name, report.reason)
    :failed
  }
}

// The claims know that a call crashed by `report_crash called`. A line in the log wouldn't tell
// them, since a supplier's code may log too.
fn report_crash(name: Str, reason: tasks.StopReason) {
  Log.line("the call to {name} broke: {reason}")
}

// These readings time a call. A timer or a supplier may read the clock too, and those don't count.
fn read_stopwatch() -> MonotonicTime {
  claim last Clock.monotonic returned now and now == result

  Clock.monotonic()
}
