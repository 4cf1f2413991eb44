// Gathering's tests, in the order of the spec's rules. Their stand-ins are in rigging.tests.
import random
import sim
import ./models { timetable }
import ./playback { Player, Replies, Reply }
import ./rigging {
  Crash, Run, Stubborn, numbered_suppliers, run, run_ahead_of_timers, run_exactly, run_with_crashes,
  run_with_late_timers, script_of, wanted,
}
import ./samples { hood_at, random_policy, random_reply }

const empty = Quote {}

fn policy(
  deadline: Duration,
  timeout: Duration? = none,
  slots: Slots = 12,
  tries: Tries = 1,
) -> Policy {
  Policy { deadline, timeout, slots, tries }
}

fn outcome(status: Status, calls: Int) -> Outcome { Outcome { status, calls } }

// Each quote has its own price, so that an outcome shows which reply it came from.
fn random_scenario(seed: Int, step: Duration, most_tries: Tries) -> (Policy, List<List<Reply>>) {
  var rng = random.new(seed)
  chosen = random_policy(edit rng, step, most_tries)
  replies = List.filled_by(
    rng.below(13),
    supplier => List<Reply>.filled_by(rng.below(most_tries + 1), turn => {
      random_reply(edit rng, hood_at(supplier * 10 + turn), step, most_steps: 6, quote_weight: 3)
    }),
  )

  (chosen, replies)
}

fn expect_timetable(chosen: Policy, replies: [List<Reply>], ran: Run) {
  expect (ran.outcomes, ran.took) == timetable(chosen, replies)
  expect ran.most_at_once <= chosen.slots
  expect ran.starts.size == ran.outcomes.sum(ended => ended.calls)
  expect ran.starts.all(((_, time)) => time < chosen.deadline)
}

// ---- R1: slots ----

test "R1: free slots are taken in order, and a slot is held through a pause" {
  ran = run_exactly(policy(1m, slots: 2, tries: 2), [
    [:failure(100ms), :quote(1s, empty)],
    [:quote(500ms, empty)],
    [:quote(2s, empty)],
    [:quote(0ms, empty)],
  ])
  expect ran.starts == [("s0", 0ms), ("s1", 0ms), ("s0", 300ms), ("s2", 500ms), ("s3", 1300ms)]
  expect ran.took == 2500ms
}

test "R1 and P3: every slot is taken at once, and no more, however many there are" {
  slots: Slots = each(1..=12)
  ran = run_exactly(policy(1s, slots: slots), List<List<Reply>>.filled(12, [:silent]))
  expect ran.most_at_once == slots
  expect ran.starts == List.filled_by(slots, at => ("s{at}", 0ms))
}

// ---- R2: which quotes count ----

test "R2: a quote counts only strictly before the deadline and the timeout" {
  replies: List<List<Reply>> = [[:quote(599ms, hood_at(9))], [:quote(600ms, hood_at(1))]]
  expect run_exactly(policy(600ms), replies).outcomes
    == [outcome(:quoted(hood_at(9)), 1), outcome(:late, 1)]
  expect run_exactly(policy(1m, timeout: 600ms), replies).outcomes
    == [outcome(:quoted(hood_at(9)), 1), outcome(:failed, 1)]
}

test "R2: nothing cuts the longest deadline or timeout short" {
  ran = run_exactly(policy(10m, timeout: each(none, some(10m))), [
    [:quote(599_999ms, hood_at(9))],
    [:quote(10m, hood_at(1))],
  ])
  expect ran.outcomes == [outcome(:quoted(hood_at(9)), 1), outcome(:late, 1)]
  expect ran.took == 10m
}

test "R2: a timeout holds even if its timer hasn't fired" {
  limited = policy(10m, timeout: 500ms, slots: 1)
  expect run_ahead_of_timers(limited, 499ms, :quote(empty))
    == [outcome(:quoted(empty), 1), outcome(:quoted(empty), 1)]
  expect run_ahead_of_timers(limited, each(500ms, 501ms, 1m), :quote(empty))
    == [outcome(:failed, 1), outcome(:failed, 1)]
}

test "P4: a quote doesn't count just because its supplier ignored the cancel"
    with Suppliers = Stubborn {} {
  one = numbered_suppliers(1)
  expect gather(policy(500ms), [], one) == [outcome(:late, 1)]
  expect gather(policy(1m, timeout: 500ms), [], one) == [outcome(:failed, 1)]
}

// ---- R3: tries ----

test "R3: each try has its own timeout, and there's no pause after the last" {
  ran = run_exactly(policy(1m, timeout: 400ms, tries: 3), [
    [:quote(500ms, empty), :failure(50ms), :silent, :quote(0ms, empty)],
  ])
  expect ran.outcomes == [outcome(:failed, 3)]
  expect ran.starts == [("s0", 0ms), ("s0", 600ms), ("s0", 850ms)]
  expect ran.took == 1250ms
}

test "R3: a supplier that keeps failing is called exactly `tries` times" {
  tries: Tries = each(1..=10)
  ran = run_exactly(policy(1m, tries: tries), [List<Reply>.filled(11, :failure(0ms))])
  expect ran.outcomes == [outcome(:failed, tries)]
  expect ran.starts.size == tries and ran.took == 200ms * (tries - 1)
}

// The player never gives these answers before it's canceled, but a real supplier may.
test "R3: a call that breaks is a failure"
    with Replies = script_of([[:quote(1s, empty)]]), Suppliers = Player {} {
  Suppliers.ask.answer_next(each(:malformed, :timed_out, :canceled))
  expect gather(policy(1m, tries: 3), wanted, numbered_suppliers(1)) == [outcome(:quoted(empty), 2)]
}

test "R3 and R13: busy answers use up tries, and there's no wait after the last" {
  tries: Tries = each(1..=10)
  wait = each(0ms, 1s)
  ran = run_exactly(policy(1m, slots: 1, tries: tries), [
    List<Reply>.filled(tries, :busy(0ms, wait)) + [:quote(0ms, empty)],
    [:quote(0ms, empty)],
  ])
  expect ran.outcomes == [outcome(:failed, tries), outcome(:quoted(empty), 1)]
  expect ran.took == wait * (tries - 1)
}

// ---- R4 and R5: the deadline, and ending early ----

test "R4: the deadline cancels calls and pauses, and nothing more starts" {
  ran = run_exactly(policy(1s, timeout: 5s, slots: 2, tries: 2), [
    [:silent],
    [:failure(900ms), :quote(0ms, empty)],
    [:quote(0ms, empty)],
  ])
  expect ran.outcomes == [outcome(:late, 1), outcome(:late, 1), outcome(:unasked, 0)]
  expect ran.starts.size == 2 and ran.took == 1s
}

test "R2 and R4: the deadline holds even if its timer hasn't fired" {
  one_by_one = policy(1s, slots: 1)
  expect run_ahead_of_timers(one_by_one, 999ms, :quote(empty))
    == [outcome(:quoted(empty), 1), outcome(:late, 1)]
  expect run_ahead_of_timers(one_by_one, each(1s, 1001ms, 1h), each(:quote(empty), :failed))
    == [outcome(:late, 1), outcome(:unasked, 0)]
}

test "R4: a pause that ends at the deadline starts no call, even if its timer hasn't fired" {
  retrying = policy(1s, slots: 1, tries: 2)
  expect run_ahead_of_timers(retrying, 799ms, :failed) == [outcome(:late, 2), outcome(:unasked, 0)]
  expect run_ahead_of_timers(retrying, 800ms, :failed) == [outcome(:late, 1), outcome(:unasked, 0)]
}

test "R4: once gathering is canceled, nobody is called"
    with Replies = script_of([[:quote(1s, empty)]]), Suppliers = Player {} {
  expect tasks.limit_waits(0ms, () => gather(policy(1m), wanted, numbered_suppliers(1)))
    == [outcome(:unasked, 0)]
}

test "R5: gathering ends as soon as everyone is quoted or failed" {
  expect run_exactly(policy(10m), [[:quote(70ms, empty)], [:failure(30ms)]]).took == 70ms
  expect run_exactly(policy(10m), []).took == 0ms
}

// ---- R8: late timers ----

test "R8: a quote that's due 200 ms before the deadline counts, even after eleven long replies" {
  replies = List<List<Reply>>.filled(12, [:quote(25s, hood_at(9))])
  expect run_with_late_timers(policy(300_200ms, slots: 1), replies).outcomes
    == List.filled(12, outcome(:quoted(hood_at(9)), 1))
}

test "R8: a quote that's due 200 ms before the deadline counts, even after eleven long timeouts" {
  replies = List<List<Reply>>.filled(11, [:silent]) + [[:quote(0ms, hood_at(9))]]
  expect run_with_late_timers(policy(275_200ms, timeout: 25s, slots: 1), replies).outcomes
    == List.filled(11, outcome(:failed, 1)) + [outcome(:quoted(hood_at(9)), 1)]
}

test "R8: a quote that's due 200 ms before the deadline counts, even after twelve long waits" {
  replies = List<List<Reply>>.filled(12, [:busy(0ms, 25s), :quote(0ms, hood_at(9))])
  expect run_with_late_timers(policy(300_200ms, slots: 1, tries: 2), replies).outcomes
    == List.filled(12, outcome(:quoted(hood_at(9)), 2))
}

// Every time is a multiple of 200 ms, so R8 leaves only ties open, and lateness can't undo a tie.
test "R8: late timers change no outcome, and never add up to 200 ms" (seed: Int) {
  (drawn, replies) = random_scenario(seed, step: each(200ms, 4s, 20s), most_tries: each(1, 10))
  (_, needed) = timetable(drawn, replies)
  chosen = Policy { ..drawn, deadline: each(drawn.deadline, min(needed + 200ms, 10m)) }
  (outcomes, due) = timetable(chosen, replies)
  ran = run_with_late_timers(chosen, replies)
  expect ran.outcomes == outcomes
  expect due <= ran.took < due + 200ms
}

// ---- R13: busy answers ----

test "R13: the wait runs from the answer, and replaces the pause whether shorter or longer" {
  wait = each(0ms, 1ms, 199ms, 201ms, 9m)
  ran = run_exactly(policy(10m, tries: 2), [[:busy(100ms, wait), :quote(50ms, hood_at(9))]])
  expect ran.outcomes == [outcome(:quoted(hood_at(9)), 2)]
  expect ran.starts == [("s0", 0ms), ("s0", 100ms + wait)]
}

test "R13: a wait holds for one pause, and no timeout runs during it" {
  ran = run_exactly(policy(1m, timeout: 400ms, tries: 6), [
    [
      :busy(0ms, 1s),
      :failure(0ms),
      :busy(399ms, 2s),
      :busy(1ms, 0ms),
      :silent,
      :quote(399ms, empty),
    ],
  ])
  expect ran.outcomes == [outcome(:quoted(empty), 6)]
  expect ran.starts.map(((_, time)) => time) == [0ms, 1s, 1200ms, 3599ms, 3600ms, 4200ms]
}

test "R13: a busy answer at or after the timeout is an ordinary timeout" {
  ran = run_exactly(policy(1m, timeout: 300ms, tries: 2), [
    [:busy(each(300ms, 301ms), each(0ms, 5s)), :quote(0ms, empty)],
  ])
  expect ran.starts == [("s0", 0ms), ("s0", 500ms)]
}

test "R13: a busy supplier keeps its slot, and holds up no other" {
  ran = run_exactly(policy(1m, slots: 2, tries: 2), [
    [:busy(0ms, 1s), :quote(0ms, empty)],
    [:busy(100ms, 300ms), :quote(0ms, empty)],
    [:quote(2s, empty)],
    [:quote(0ms, empty)],
  ])
  expect ran.starts
    == [("s0", 0ms), ("s1", 0ms), ("s1", 400ms), ("s2", 400ms), ("s0", 1s), ("s3", 1s)]
}

test "R13: a busy answer is too late at the timeout, even if its timer hasn't fired" {
  limited = policy(1m, timeout: 500ms, slots: 1, tries: 2)
  expect run_ahead_of_timers(limited, 499ms, :busy(10m)) == [outcome(:late, 1), outcome(:late, 1)]
  expect run_ahead_of_timers(limited, each(500ms, 501ms), :busy(10m))
    == [outcome(:failed, 2), outcome(:failed, 2)]
}

test "P5: whatever the order of tasks, nobody is called back sooner than it asked" {
  asked = [700ms, 1ms, 250ms]
  replies = asked.map(wait => List<Reply>.filled(2, :busy(100ms, wait)) + [:quote(0ms, empty)])
  ran = simulate(only: [], () => run(policy(10m, slots: 2, tries: 3), replies))
  expect ran.outcomes == List.filled(3, outcome(:quoted(empty), 3))
  for at, wait in asked {
    times = ran.starts.filter(((name, _)) => name == "s{at}").map(((_, time)) => time)
    expect times[1] - times[0] >= 100ms + wait and times[2] - times[1] >= 100ms + wait
  }
}

// ---- R14: call backs that can't come ----

// The file can't give the last of these waits, but a real supplier may.
test "R14: a call back that's due at or after the deadline frees its slot at once" {
  ran = run_exactly(policy(1s, slots: 1, tries: 2), [
    [:busy(100ms, each(900ms, 901ms, 10m, forever)), :quote(0ms, empty)],
    [:quote(0ms, empty)],
  ])
  expect ran.outcomes == [outcome(:late, 1), outcome(:quoted(empty), 1)]
  expect ran.starts == [("s0", 0ms), ("s1", 100ms)]
  expect ran.took == 100ms
}

test "R14: a call back that's due just before the deadline keeps its slot" {
  ran = run_exactly(policy(1s, slots: 1, tries: 2), [
    [:busy(100ms, 899ms), :silent],
    [:quote(0ms, empty)],
  ])
  expect ran.outcomes == [outcome(:late, 2), outcome(:unasked, 0)]
  expect ran.starts == [("s0", 0ms), ("s0", 999ms)]
}

test "R14: the pause after a failure or a timeout keeps its slot, even past the deadline" {
  ran = run_exactly(policy(1s, timeout: 900ms, slots: 1, tries: 2), [
    [each(:failure(800ms), :failure(899ms), :silent, :busy(900ms, 10m))],
    [:quote(0ms, empty)],
  ])
  expect ran.outcomes == [outcome(:late, 1), outcome(:unasked, 0)]
  expect ran.took == 1s
}

test "P6: a call back that can't come costs nobody else a moment" (seed: Int) {
  (chosen, others) = random_scenario(seed, step: 100ms, most_tries: 4)
  hopeless: List<Reply> = [:busy(0ms, chosen.deadline + each(0ms, 10m))]
  ran = run_exactly(chosen, [hopeless] + others)
  alone = run_exactly(chosen, others)
  expect ran.outcomes[1..] == alone.outcomes and ran.took == alone.took
}

// ---- R15: crashes ----

// The code for the first supplier crashes, while the other is still working on its quote.
test "R15: one supplier's crash loses no other's quote" {
  sim.allow_panics(2)
  replies: List<List<Reply>> = [[:failure(0ms), :failure(0ms)], [:quote(1s, hood_at(900))]]
  ran = run_with_crashes(policy(1m, slots: each(1, 12), tries: 2), replies, :by_panic)
  expect ran.outcomes == [outcome(:failed, 2), outcome(:quoted(hood_at(900)), 1)]
}

test "P7: calls that crash follow the timetable of calls that fail" (seed: Int, crash: Crash) {
  (chosen, replies) = random_scenario(seed, step: 100ms, most_tries: each(1, 4, 10))
  sim.allow_panics(replies.size * chosen.tries)
  sim.set_max_delay(0ms)
  expect_timetable(chosen, replies, run_with_crashes(chosen, replies, crash))
}

// ---- All the rules at once ----

test "P3 and P4: gathering follows the timetable, and never exceeds its slots" (seed: Int) {
  (chosen, replies) = random_scenario(seed, step: each(100ms, 20s), most_tries: each(4, 10))
  expect_timetable(chosen, replies, run_exactly(chosen, replies))
}

test "P3 and P4: whatever the order of tasks, slots hold and late quotes don't count" {
  ran = simulate(only: [], () => run(policy(2s, timeout: 500ms, slots: 2, tries: 2), [
    [:quote(500ms, hood_at(1)), :quote(100ms, hood_at(9))],
    [:failure(0ms), :quote(0ms, hood_at(9))],
    [:silent, :quote(600ms, hood_at(1))],
    [:quote(0ms, hood_at(9))],
    [],
  ]))
  expect ran.most_at_once <= 2
  expect ran.outcomes.all(ended => ended.calls <= 2 and ended.status != :quoted(hood_at(1)))
}
