// The command's cases on busy answers and call backs (R13 and R14).
import server/scenarios
import /src/main { expect_answer }

// ---- R13: call backs ----

test "a busy supplier is called back, and its quote can win" with scenarios {
  expect_answer(
    """
      deadline 3000
      tries 2
      part hood 1
      supplier acme 500
      supplier bolt 300
      reply acme 100 busy 500
      reply acme 100 quote hood=28000
      reply bolt 0 quote hood=30000
      """,
    took: 700ms,
    exit_code: 0,
    """
      supplier acme quoted 2
      supplier bolt quoted 1
      buy hood 1 acme 28000
      delivery acme 500
      total 28500
      """,
  )
}

test "a call back can be late" with scenarios {
  expect_answer(
    """
      deadline 1950
      tries 2
      part hood 1
      supplier acme 500
      supplier bolt 300
      reply acme 800 busy 800
      reply acme 700 quote hood=28000
      reply bolt 0 quote hood=30000
      """,
    took: 1950ms,
    exit_code: 0,
    """
      supplier acme late 2
      supplier bolt quoted 1
      buy hood 1 bolt 30000
      delivery bolt 300
      total 30300
      """,
  )
}

test "with a wait of 0, each call back starts at once" with scenarios {
  expect_answer(
    """
      deadline 600
      tries 8
      part hood 1
      supplier acme 500
      supplier bolt 300
      reply acme 0 busy 0
      reply acme 0 busy 0
      reply acme 0 busy 0
      reply acme 0 busy 0
      reply acme 0 busy 0
      reply acme 0 quote hood=28000
      reply bolt 0 quote hood=30000
      """,
    took: 0ms,
    exit_code: 0,
    """
      supplier acme quoted 6
      supplier bolt quoted 1
      buy hood 1 acme 28000
      delivery acme 500
      total 28500
      """,
  )
}

test "a wait outlasts the timeout, and the next pause is the usual one" with scenarios {
  expect_answer(
    """
      deadline 1700
      timeout 400
      tries 3
      part hood 1
      supplier acme 500
      supplier bolt 300
      reply acme 0 busy 1000
      reply acme 0 fail
      reply acme 0 quote hood=28000
      reply bolt 0 quote hood=30000
      """,
    took: 1200ms,
    exit_code: 0,
    """
      supplier acme quoted 3
      supplier bolt quoted 1
      buy hood 1 acme 28000
      delivery acme 500
      total 28500
      """,
  )
}

test "a busy answer after the timeout isn't heard" with scenarios {
  expect_answer(
    """
      deadline 1200
      timeout 300
      tries 2
      part hood 1
      supplier acme 500
      supplier bolt 300
      reply acme 800 busy 1200
      reply acme 0 quote hood=28000
      reply bolt 0 quote hood=30000
      """,
    took: 500ms,
    exit_code: 0,
    """
      supplier acme quoted 2
      supplier bolt quoted 1
      buy hood 1 acme 28000
      delivery acme 500
      total 28500
      """,
  )
}

test "a busy supplier keeps the only slot" with scenarios {
  expect_answer(
    """
      deadline 1500
      slots 1
      tries 2
      part hood 1
      supplier acme 500
      supplier bolt 300
      reply acme 0 busy 1000
      reply acme 0 quote hood=28000
      reply bolt 900 quote hood=100
      """,
    took: 1500ms,
    exit_code: 0,
    """
      supplier acme quoted 2
      supplier bolt late 1
      buy hood 1 acme 28000
      delivery acme 500
      total 28500
      """,
  )
}

// ---- R3 and R13: busy on the last try ----

test "with the default of one try, a busy supplier has failed" with scenarios {
  expect_answer(
    """
      deadline 3000
      part hood 1
      supplier acme 500
      reply acme 100 busy 500
      reply acme 0 quote hood=28000
      """,
    took: 100ms,
    exit_code: 3,
    """
      supplier acme failed 1
      missing hood
      """,
  )
}

test "a supplier that's busy on its last try has failed, whatever its wait" with scenarios {
  expect_answer(
    """
      deadline 1000
      slots 1
      tries 2
      part hood 1
      supplier acme 0
      supplier bolt 0
      reply acme 0 busy 0
      reply acme 0 busy 5000
      reply bolt 0 quote hood=900
      """,
    took: 0ms,
    exit_code: 0,
    """
      supplier acme failed 2
      supplier bolt quoted 1
      buy hood 1 bolt 900
      delivery bolt 0
      total 900
      """,
  )
}

// ---- R14: call backs that can't come ----

test "a call back that can't come frees its slot at once" with scenarios {
  expect_answer(
    """
      deadline 1000
      slots 1
      tries 2
      part hood 1
      supplier acme 0
      supplier bolt 0
      reply acme 0 busy 5000
      reply bolt 0 quote hood=900
      """,
    took: 0ms,
    exit_code: 0,
    """
      supplier acme late 1
      supplier bolt quoted 1
      buy hood 1 bolt 900
      delivery bolt 0
      total 900
      """,
  )
}

test "a call back that can't come doesn't hold up the report" with scenarios {
  expect_answer(
    """
      deadline 60000
      tries 2
      part hood 1
      supplier acme 0
      supplier bolt 0
      reply acme 800 busy 59600
      reply acme 0 quote hood=100
      reply bolt 0 quote hood=900
      """,
    took: 800ms,
    exit_code: 0,
    """
      supplier acme late 1
      supplier bolt quoted 1
      buy hood 1 bolt 900
      delivery bolt 0
      total 900
      """,
  )
}

test "a call back is judged by the time that's left at each busy answer" with scenarios {
  expect_answer(
    """
      deadline 2500
      slots 1
      tries 3
      part hood 1
      supplier acme 500
      supplier bolt 300
      supplier cole 400
      reply acme 700 quote hood=30000
      reply bolt 0 busy 600
      reply bolt 0 busy 1500
      reply bolt 0 quote hood=100
      reply cole 100 quote hood=28000
      """,
    took: 1400ms,
    exit_code: 0,
    """
      supplier acme quoted 1
      supplier bolt late 2
      supplier cole quoted 1
      buy hood 1 cole 28000
      delivery cole 400
      total 28400
      """,
  )
}

test "a call back that's due in time keeps its slot, though its quote is late" with scenarios {
  expect_answer(
    """
      deadline 1200
      slots 1
      tries 2
      part hood 1
      supplier acme 0
      supplier bolt 0
      reply acme 0 busy 800
      reply acme 900 quote hood=100
      reply bolt 0 quote hood=900
      """,
    took: 1200ms,
    exit_code: 3,
    """
      supplier acme late 2
      supplier bolt unasked 0
      missing hood
      """,
  )
}

test "a long wait that isn't heard doesn't make its supplier late" with scenarios {
  expect_answer(
    """
      deadline 2000
      timeout 300
      slots 1
      tries 2
      part hood 1
      supplier acme 0
      supplier bolt 0
      reply acme 800 busy 5000
      reply acme 0 quote hood=100
      reply bolt 0 quote hood=900
      """,
    took: 500ms,
    exit_code: 0,
    """
      supplier acme quoted 2
      supplier bolt quoted 1
      buy hood 1 acme 100
      delivery acme 0
      total 100
      """,
  )
}
