// These tests run the real main on a simulated machine.
//
// This file has the helpers that run it, and compares it with the models. A case that's written by
// hand goes in cases/, in the file for the rule that it shows:
//
//   calls.tests      slots, timeouts, tries and the deadline (R1 to R5)
//   costs.tests      prices, fees and ties (R6 and R7)
//   file_form.tests  what a file may hold, and its limits
//   refusals.tests   wrong arguments, and files that are unreadable or malformed
import sim
import server/scenarios { CommandResult, run_command }
import ./models { expected_run }
import ./sketches { random_sketch }

// Runs the command beside a file called s.txt. Only waits take time here, so `took` is exact.
fn expect_run(arguments: Str, scenario: [u8], took: Duration, expected: CommandResult) {
  scenarios.run(main, autostart: false, files: [("s.txt", scenario)], () => {
    sim.set_max_delay(0ms)
    start = Clock.monotonic()
    expect run_command(arguments) == expected
    expect Clock.monotonic() - start == took
  })
}

// `output` is without its last line end.
pub fn expect_answer(scenario: Str, took: Duration, exit_code: u8, output: Str) {
  expect_run("s.txt", scenario, took, CommandResult { exit_code, stdout: "{output}\n" })
}

pub fn expect_refusal(arguments: Str, scenario: [u8], exit_code: u8, message: Str) {
  expect_run(arguments, scenario, 0ms, CommandResult { exit_code, stderr: "{message}\n" })
}

test "a price's own lead time replaces the usual one, shorter or longer" with scenarios {
  expect_answer(
    """
      deadline 2000
      part door 1
      part lamp 2
      part clip 10
      supplier acme 700 days 2
      reply acme 0 quote clip=30@0 lamp=5000 door=40000@6
      """,
    took: 0ms,
    exit_code: 0,
    """
      supplier acme quoted 1
      buy door 1 acme 40000
      buy lamp 2 acme 10000
      buy clip 10 acme 300
      delivery acme 700
      arrives door 6
      arrives lamp 2
      ready 6 0
      total 51000
      """,
  )
}

test "a dearer part wins if it saves more in waiting" with scenarios {
  expect_answer(
    """
      deadline 2000
      waiting 4000 2
      part hood 1
      supplier acme 500 days 9
      supplier bolt 500 days 3
      reply acme 0 quote hood=28500
      reply bolt 0 quote hood=30000
      """,
    took: 0ms,
    exit_code: 0,
    """
      supplier acme quoted 1
      supplier bolt quoted 1
      buy hood 1 bolt 30000
      delivery bolt 500
      arrives hood 3
      ready 3 4000
      total 34500
      """,
  )
}

test "only the slowest part is waited for, and a fee is paid once" with scenarios {
  expect_answer(
    """
      deadline 2000
      part door 1
      part lamp 2
      part clip 10
      supplier acme 700 days 2
      supplier bolt 0
      reply acme 0 quote door=40000@6 lamp=5000 clip=30@0
      reply bolt 0 quote lamp=5200 clip=40
      waiting 1000 0
      """,
    took: 0ms,
    exit_code: 0,
    """
      supplier acme quoted 1
      supplier bolt quoted 1
      buy door 1 acme 40000
      buy lamp 2 acme 10000
      buy clip 10 acme 300
      delivery acme 700
      arrives door 6
      arrives lamp 2
      ready 6 6000
      total 57000
      """,
  )
}

test "a basket that's ready at once has no lines about days" with scenarios {
  expect_answer(
    """
      deadline 2000
      waiting 100000000 0
      part hood 1
      supplier acme 0 days 365
      supplier bolt 50 days 7
      reply acme 0 quote hood=0
      reply bolt 0 quote hood=900@0
      """,
    took: 0ms,
    exit_code: 0,
    """
      supplier acme quoted 1
      supplier bolt quoted 1
      buy hood 1 bolt 900
      delivery bolt 50
      total 950
      """,
  )
}

test "a part's own limit replaces the setting, tighter or looser" with scenarios {
  expect_answer(
    """
      deadline 2000
      need 3
      part hood 1
      part rail 1 need 1
      part emblem 1 need 10
      supplier acme 100
      supplier bolt 200
      reply acme 0 quote hood=8000@4 rail=3000@2 emblem=500@10
      reply bolt 0 quote hood=9000@3 rail=4000@1 emblem=900
      """,
    took: 0ms,
    exit_code: 0,
    """
      supplier acme quoted 1
      supplier bolt quoted 1
      buy hood 1 bolt 9000
      buy rail 1 bolt 4000
      buy emblem 1 acme 500
      delivery acme 100
      delivery bolt 200
      arrives hood 3
      arrives rail 1
      arrives emblem 10
      ready 10 0
      total 13800
      """,
  )
}

test "slow and missing parts come in one group, and a late quote isn't offered" with scenarios {
  expect_answer(
    """
      deadline 600
      need 2
      part door 2
      part emblem 1
      part clip 1
      part lamp 1
      supplier acme 0 days 5
      supplier bolt 900 days 5
      supplier cole 0
      reply acme 0 quote door=1000 clip=5@2 lamp=700@3
      reply bolt 0 quote door=900 lamp=100
      reply cole 1500 quote door=1 emblem=1 lamp=1
      """,
    took: 600ms,
    exit_code: 3,
    """
      supplier acme quoted 1
      supplier bolt quoted 1
      supplier cole late 1
      slow door bolt 5 1800
      missing emblem
      slow lamp acme 3 700
      """,
  )
}

test "a busy supplier is called back, and its quote can win" with scenarios {
  expect_answer(
    """
      deadline 3000
      tries 2
      part hood 1
      supplier acme 500
      supplier bolt 300
      reply acme 100 busy 500
      reply acme 100 quote hood=28000
      reply bolt 0 quote hood=30000
      """,
    took: 700ms,
    exit_code: 0,
    """
      supplier acme quoted 2
      supplier bolt quoted 1
      buy hood 1 acme 28000
      delivery acme 500
      total 28500
      """,
  )
}

test "a call back can be late" with scenarios {
  expect_answer(
    """
      deadline 1950
      tries 2
      part hood 1
      supplier acme 500
      supplier bolt 300
      reply acme 800 busy 800
      reply acme 700 quote hood=28000
      reply bolt 0 quote hood=30000
      """,
    took: 1950ms,
    exit_code: 0,
    """
      supplier acme late 2
      supplier bolt quoted 1
      buy hood 1 bolt 30000
      delivery bolt 300
      total 30300
      """,
  )
}

test "with a wait of 0, each call back starts at once" with scenarios {
  expect_answer(
    """
      deadline 600
      tries 8
      part hood 1
      supplier acme 500
      supplier bolt 300
      reply acme 0 busy 0
      reply acme 0 busy 0
      reply acme 0 busy 0
      reply acme 0 busy 0
      reply acme 0 busy 0
      reply acme 0 quote hood=28000
      reply bolt 0 quote hood=30000
      """,
    took: 0ms,
    exit_code: 0,
    """
      supplier acme quoted 6
      supplier bolt quoted 1
      buy hood 1 acme 28000
      delivery acme 500
      total 28500
      """,
  )
}

test "a wait outlasts the timeout, and the next pause is the usual one" with scenarios {
  expect_answer(
    """
      deadline 1700
      timeout 400
      tries 3
      part hood 1
      supplier acme 500
      supplier bolt 300
      reply acme 0 busy 1000
      reply acme 0 fail
      reply acme 0 quote hood=28000
      reply bolt 0 quote hood=30000
      """,
    took: 1200ms,
    exit_code: 0,
    """
      supplier acme quoted 3
      supplier bolt quoted 1
      buy hood 1 acme 28000
      delivery acme 500
      total 28500
      """,
  )
}

test "a busy answer after the timeout isn't heard" with scenarios {
  expect_answer(
    """
      deadline 1200
      timeout 300
      tries 2
      part hood 1
      supplier acme 500
      supplier bolt 300
      reply acme 800 busy 1200
      reply acme 0 quote hood=28000
      reply bolt 0 quote hood=30000
      """,
    took: 500ms,
    exit_code: 0,
    """
      supplier acme quoted 2
      supplier bolt quoted 1
      buy hood 1 acme 28000
      delivery acme 500
      total 28500
      """,
  )
}

test "a busy supplier keeps the only slot" with scenarios {
  expect_answer(
    """
      deadline 1500
      slots 1
      tries 2
      part hood 1
      supplier acme 500
      supplier bolt 300
      reply acme 0 busy 1000
      reply acme 0 quote hood=28000
      reply bolt 900 quote hood=100
      """,
    took: 1500ms,
    exit_code: 0,
    """
      supplier acme quoted 2
      supplier bolt late 1
      buy hood 1 acme 28000
      delivery acme 500
      total 28500
      """,
  )
}

test "with the default of one try, a busy supplier has failed" with scenarios {
  expect_answer(
    """
      deadline 3000
      part hood 1
      supplier acme 500
      reply acme 100 busy 500
      reply acme 0 quote hood=28000
      """,
    took: 100ms,
    exit_code: 3,
    """
      supplier acme failed 1
      missing hood
      """,
  )
}

test "a call back that can't come frees its slot at once" with scenarios {
  expect_answer(
    """
      deadline 1000
      slots 1
      tries 2
      part hood 1
      supplier acme 0
      supplier bolt 0
      reply acme 0 busy 5000
      reply bolt 0 quote hood=900
      """,
    took: 0ms,
    exit_code: 0,
    """
      supplier acme late 1
      supplier bolt quoted 1
      buy hood 1 bolt 900
      delivery bolt 0
      total 900
      """,
  )
}

test "a call back that can't come doesn't hold up the report" with scenarios {
  expect_answer(
    """
      deadline 60000
      tries 2
      part hood 1
      supplier acme 0
      supplier bolt 0
      reply acme 800 busy 59600
      reply acme 0 quote hood=100
      reply bolt 0 quote hood=900
      """,
    took: 800ms,
    exit_code: 0,
    """
      supplier acme late 1
      supplier bolt quoted 1
      buy hood 1 bolt 900
      delivery bolt 0
      total 900
      """,
  )
}

test "a call back is judged by the time that's left at each busy answer" with scenarios {
  expect_answer(
    """
      deadline 2500
      slots 1
      tries 3
      part hood 1
      supplier acme 500
      supplier bolt 300
      supplier cole 400
      reply acme 700 quote hood=30000
      reply bolt 0 busy 600
      reply bolt 0 busy 1500
      reply bolt 0 quote hood=100
      reply cole 100 quote hood=28000
      """,
    took: 1400ms,
    exit_code: 0,
    """
      supplier acme quoted 1
      supplier bolt late 2
      supplier cole quoted 1
      buy hood 1 cole 28000
      delivery cole 400
      total 28400
      """,
  )
}

test "a call back that's due in time keeps its slot, though its quote is late" with scenarios {
  expect_answer(
    """
      deadline 1200
      slots 1
      tries 2
      part hood 1
      supplier acme 0
      supplier bolt 0
      reply acme 0 busy 800
      reply acme 900 quote hood=100
      reply bolt 0 quote hood=900
      """,
    took: 1200ms,
    exit_code: 3,
    """
      supplier acme late 2
      supplier bolt unasked 0
      missing hood
      """,
  )
}

test "a supplier that's busy on its last try has failed, whatever its wait" with scenarios {
  expect_answer(
    """
      deadline 1000
      slots 1
      tries 2
      part hood 1
      supplier acme 0
      supplier bolt 0
      reply acme 0 busy 0
      reply acme 0 busy 5000
      reply bolt 0 quote hood=900
      """,
    took: 0ms,
    exit_code: 0,
    """
      supplier acme failed 2
      supplier bolt quoted 1
      buy hood 1 bolt 900
      delivery bolt 0
      total 900
      """,
  )
}

test "a long wait that isn't heard doesn't make its supplier late" with scenarios {
  expect_answer(
    """
      deadline 2000
      timeout 300
      slots 1
      tries 2
      part hood 1
      supplier acme 0
      supplier bolt 0
      reply acme 800 busy 5000
      reply acme 0 quote hood=100
      reply bolt 0 quote hood=900
      """,
    took: 500ms,
    exit_code: 0,
    """
      supplier acme quoted 2
      supplier bolt quoted 1
      buy hood 1 acme 100
      delivery acme 0
      total 100
      """,
  )
}

test "the last free day costs nothing, and the next one is paid for" with scenarios {
  expect_answer(
    """
      deadline 2000
      waiting 4000 3
      part hood 1
      supplier acme 0
      supplier bolt 0
      supplier cole 0
      reply acme 0 quote hood=30000
      reply bolt 0 quote hood=29999@3
      reply cole 0 quote hood=25999@4
      """,
    took: 0ms,
    exit_code: 0,
    """
      supplier acme quoted 1
      supplier bolt quoted 1
      supplier cole quoted 1
      buy hood 1 bolt 29999
      delivery bolt 0
      arrives hood 3
      ready 3 0
      total 29999
      """,
  )
}

test "a tie between slow offers goes to the preferred supplier, whatever its fee" with scenarios {
  expect_answer(
    """
      deadline 2000
      need 0
      part lamp 2
      supplier acme 9000 days 1
      supplier bolt 0
      reply acme 300 quote lamp=700
      reply bolt 0 quote lamp=700@1
      """,
    took: 300ms,
    exit_code: 3,
    """
      supplier acme quoted 1
      supplier bolt quoted 1
      slow lamp acme 1 1400
      """,
  )
}

test "the output, exit code and running time are what the models give" (seed: Int) with scenarios {
  sketch = random_sketch(seed, most_days: each(0, 4))
  (expected, took) = expected_run(sketch)
  expect_run("s.txt", sketch.file(), took, expected)
}
