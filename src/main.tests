// These tests run the real main on a simulated machine.
//
// This file has the helpers that run it, and compares it with the models. A case that's written by
// hand goes in cases/, in the file for the rule that it shows:
//
//   calls.tests      slots, timeouts, tries and the deadline (R1 to R5)
//   costs.tests      prices, fees and ties (R6 and R7)
//   days.tests       lead times, limits, waiting and slow parts (R9 to R12)
//   busy.tests       busy answers and call backs (R13 and R14)
//   file_form.tests  what a file may hold, and its limits
//   refusals.tests   wrong arguments, and files that are unreadable or malformed
//
// No scenario file can play a late timer or a crash, so R8 and R15 are tested in gathering.tests.
import sim
import server/scenarios { CommandResult, run_command }
import ./models { expected_run }
import ./sketches { random_sketch }

// Runs the command beside a file called s.txt. Only waits take time here, so `took` is exact.
fn expect_run(arguments: Str, scenario: [u8], took: Duration, expected: CommandResult) {
  scenarios.run(main, autostart: false, files: [("s.txt", scenario)], () => {
    sim.set_max_delay(0ms)
    start = Clock.monotonic()
    expect run_command(arguments) == expected
    expect Clock.monotonic() - start == took
  })
}

// `output` is without its last line end.
pub fn expect_answer(scenario: Str, took: Duration, exit_code: u8, output: Str) {
  expect_run("s.txt", scenario, took, CommandResult { exit_code, stdout: "{output}\n" })
}

pub fn expect_refusal(arguments: Str, scenario: [u8], exit_code: u8, message: Str) {
  expect_run(arguments, scenario, 0ms, CommandResult { exit_code, stderr: "{message}\n" })
}

test "the output, exit code and running time are what the models give" (seed: Int) with scenarios {
  sketch = random_sketch(seed, most_days: each(0, 4))
  (expected, took) = expected_run(sketch)
  expect_run("s.txt", sketch.file(), took, expected)
}
