// These tests run the real main on a simulated machine.
//
// This file has the helpers that run it, and compares it with the models. A case that's written by
// hand goes in cases/, in the file for the rule that it shows:
//
//   calls.tests      slots, timeouts, tries and the deadline (R1 to R5)
//   costs.tests      prices, fees and ties (R6 and R7)
//   days.tests       lead times, limits, waiting and slow parts (R9 to R12)
//   file_form.tests  what a file may hold, and its limits
//   refusals.tests   wrong arguments, and files that are unreadable or malformed
import sim
import server/scenarios { CommandResult, run_command }
import ./models { expected_run }
import ./sketches { random_sketch }

// Runs the command beside a file called s.txt. Only waits take time here, so `took` is exact.
fn expect_run(arguments: Str, scenario: [u8], took: Duration, expected: CommandResult) {
  scenarios.run(main, autostart: false, files: [("s.txt", scenario)], () => {
    sim.set_max_delay(0ms)
    start = Clock.monotonic()
    expect run_command(arguments) == expected
    expect Clock.monotonic() - start == took
  })
}

// `output` is without its last line end.
pub fn expect_answer(scenario: Str, took: Duration, exit_code: u8, output: Str) {
  expect_run("s.txt", scenario, took, CommandResult { exit_code, stdout: "{output}\n" })
}

pub fn expect_refusal(arguments: Str, scenario: [u8], exit_code: u8, message: Str) {
  expect_run(arguments, scenario, 0ms, CommandResult { exit_code, stderr: "{message}\n" })
}

test "a busy supplier is called back, and its quote can win" with scenarios {
  expect_answer(
    """
      deadline 3000
      tries 2
      part hood 1
      supplier acme 500
      supplier bolt 300
      reply acme 100 busy 500
      reply acme 100 quote hood=28000
      reply bolt 0 quote hood=30000
      """,
    took: 700ms,
    exit_code: 0,
    """
      supplier acme quoted 2
      supplier bolt quoted 1
      buy hood 1 acme 28000
      delivery acme 500
      total 28500
      """,
  )
}

test "a call back can be late" with scenarios {
  expect_answer(
    """
      deadline 1950
      tries 2
      part hood 1
      supplier acme 500
      supplier bolt 300
      reply acme 800 busy 800
      reply acme 700 quote hood=28000
      reply bolt 0 quote hood=30000
      """,
    took: 1950ms,
    exit_code: 0,
    """
      supplier acme late 2
      supplier bolt quoted 1
      buy hood 1 bolt 30000
      delivery bolt 300
      total 30300
      """,
  )
}

test "with a wait of 0, each call back starts at once" with scenarios {
  expect_answer(
    """
      deadline 600
      tries 8
      part hood 1
      supplier acme 500
      supplier bolt 300
      reply acme 0 busy 0
      reply acme 0 busy 0
      reply acme 0 busy 0
      reply acme 0 busy 0
      reply acme 0 busy 0
      reply acme 0 quote hood=28000
      reply bolt 0 quote hood=30000
      """,
    took: 0ms,
    exit_code: 0,
    """
      supplier acme quoted 6
      supplier bolt quoted 1
      buy hood 1 acme 28000
      delivery acme 500
      total 28500
      """,
  )
}

test "a wait outlasts the timeout, and the next pause is the usual one" with scenarios {
  expect_answer(
    """
      deadline 1700
      timeout 400
      tries 3
      part hood 1
      supplier acme 500
      supplier bolt 300
      reply acme 0 busy 1000
      reply acme 0 fail
      reply acme 0 quote hood=28000
      reply bolt 0 quote hood=30000
      """,
    took: 1200ms,
    exit_code: 0,
    """
      supplier acme quoted 3
      supplier bolt quoted 1
      buy hood 1 acme 28000
      delivery acme 500
      total 28500
      """,
  )
}

test "a busy answer after the timeout isn't heard" with scenarios {
  expect_answer(
    """
      deadline 1200
      timeout 300
      tries 2
      part hood 1
      supplier acme 500
      supplier bolt 300
      reply acme 800 busy 1200
      reply acme 0 quote hood=28000
      reply bolt 0 quote hood=30000
      """,
    took: 500ms,
    exit_code: 0,
    """
      supplier acme quoted 2
      supplier bolt quoted 1
      buy hood 1 acme 28000
      delivery acme 500
      total 28500
      """,
  )
}

test "a busy supplier keeps the only slot" with scenarios {
  expect_answer(
    """
      deadline 1500
      slots 1
      tries 2
      part hood 1
      supplier acme 500
      supplier bolt 300
      reply acme 0 busy 1000
      reply acme 0 quote hood=28000
      reply bolt 900 quote hood=100
      """,
    took: 1500ms,
    exit_code: 0,
    """
      supplier acme quoted 2
      supplier bolt late 1
      buy hood 1 acme 28000
      delivery acme 500
      total 28500
      """,
  )
}

test "with the default of one try, a busy supplier has failed" with scenarios {
  expect_answer(
    """
      deadline 3000
      part hood 1
      supplier acme 500
      reply acme 100 busy 500
      reply acme 0 quote hood=28000
      """,
    took: 100ms,
    exit_code: 3,
    """
      supplier acme failed 1
      missing hood
      """,
  )
}

test "a call back that can't come frees its slot at once" with scenarios {
  expect_answer(
    """
      deadline 1000
      slots 1
      tries 2
      part hood 1
      supplier acme 0
      supplier bolt 0
      reply acme 0 busy 5000
      reply bolt 0 quote hood=900
      """,
    took: 0ms,
    exit_code: 0,
    """
      supplier acme late 1
      supplier bolt quoted 1
      buy hood 1 bolt 900
      delivery bolt 0
      total 900
      """,
  )
}

test "a call back that can't come doesn't hold up the report" with scenarios {
  expect_answer(
    """
      deadline 60000
      tries 2
      part hood 1
      supplier acme 0
      supplier bolt 0
      reply acme 800 busy 59600
      reply acme 0 quote hood=100
      reply bolt 0 quote hood=900
      """,
    took: 800ms,
    exit_code: 0,
    """
      supplier acme late 1
      supplier bolt quoted 1
      buy hood 1 bolt 900
      delivery bolt 0
      total 900
      """,
  )
}

test "a call back is judged by the time that's left at each busy answer" with scenarios {
  expect_answer(
    """
      deadline 2500
      slots 1
      tries 3
      part hood 1
      supplier acme 500
      supplier bolt 300
      supplier cole 400
      reply acme 700 quote hood=30000
      reply bolt 0 busy 600
      reply bolt 0 busy 1500
      reply bolt 0 quote hood=100
      reply cole 100 quote hood=28000
      """,
    took: 1400ms,
    exit_code: 0,
    """
      supplier acme quoted 1
      supplier bolt late 2
      supplier cole quoted 1
      buy hood 1 cole 28000
      delivery cole 400
      total 28400
      """,
  )
}

test "a call back that's due in time keeps its slot, though its quote is late" with scenarios {
  expect_answer(
    """
      deadline 1200
      slots 1
      tries 2
      part hood 1
      supplier acme 0
      supplier bolt 0
      reply acme 0 busy 800
      reply acme 900 quote hood=100
      reply bolt 0 quote hood=900
      """,
    took: 1200ms,
    exit_code: 3,
    """
      supplier acme late 2
      supplier bolt unasked 0
      missing hood
      """,
  )
}

test "a supplier that's busy on its last try has failed, whatever its wait" with scenarios {
  expect_answer(
    """
      deadline 1000
      slots 1
      tries 2
      part hood 1
      supplier acme 0
      supplier bolt 0
      reply acme 0 busy 0
      reply acme 0 busy 5000
      reply bolt 0 quote hood=900
      """,
    took: 0ms,
    exit_code: 0,
    """
      supplier acme failed 2
      supplier bolt quoted 1
      buy hood 1 bolt 900
      delivery bolt 0
      total 900
      """,
  )
}

test "a long wait that isn't heard doesn't make its supplier late" with scenarios {
  expect_answer(
    """
      deadline 2000
      timeout 300
      slots 1
      tries 2
      part hood 1
      supplier acme 0
      supplier bolt 0
      reply acme 800 busy 5000
      reply acme 0 quote hood=100
      reply bolt 0 quote hood=900
      """,
    took: 500ms,
    exit_code: 0,
    """
      supplier acme quoted 2
      supplier bolt quoted 1
      buy hood 1 acme 100
      delivery acme 0
      total 100
      """,
  )
}

test "the output, exit code and running time are what the models give" (seed: Int) with scenarios {
  sketch = random_sketch(seed, most_days: each(0, 4))
  (expected, took) = expected_run(sketch)
  expect_run("s.txt", sketch.file(), took, expected)
}
