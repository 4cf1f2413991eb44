// The command's cases on slots, timeouts, tries and the deadline (R1 to R5).
import server/scenarios
import /src/main { expect_answer }

test "suppliers are asked at once, and a basket may be split" with scenarios {
  expect_answer(
    """
      deadline 1000
      part bumper 1
      part clip 10
      supplier acme 500
      supplier bolt 300
      reply acme 600 quote bumper=20000 clip=100
      reply bolt 600 quote bumper=21000 clip=40
      """,
    took: 600ms,
    exit_code: 0,
    """
      supplier acme quoted 1
      supplier bolt quoted 1
      buy bumper 1 acme 20000
      buy clip 10 bolt 400
      delivery acme 500
      delivery bolt 300
      total 21200
      """,
  )
}

test "a late quote doesn't count, and a freed slot is taken" with scenarios {
  expect_answer(
    """
      deadline 800
      slots 2
      part hood 1
      supplier acme 0
      supplier bolt 0
      supplier cole 50
      reply acme 1400 quote hood=100
      reply bolt 100 quote hood=900
      reply cole 100 quote hood=800
      """,
    took: 800ms,
    exit_code: 0,
    """
      supplier acme late 1
      supplier bolt quoted 1
      supplier cole quoted 1
      buy hood 1 cole 800
      delivery cole 50
      total 850
      """,
  )
}

test "an empty quote counts, so its supplier isn't called again" with scenarios {
  expect_answer(
    """
      deadline 3000
      tries 3
      part hood 1
      supplier acme 0
      reply acme 0 quote
      reply acme 0 quote hood=900
      """,
    took: 0ms,
    exit_code: 3,
    """
      supplier acme quoted 1
      missing hood
      """,
  )
}

test "timeouts and failures are tried again" with scenarios {
  expect_answer(
    """
      deadline 3000
      timeout 400
      tries 2
      part hood 1
      supplier acme 0
      supplier bolt 0
      supplier cole 0
      reply acme 900 quote hood=100
      reply acme 100 quote hood=900
      reply bolt 0 fail
      reply bolt 0 fail
      reply bolt 0 quote hood=1
      """,
    took: 1s,
    exit_code: 0,
    """
      supplier acme quoted 2
      supplier bolt failed 2
      supplier cole failed 2
      buy hood 1 acme 900
      delivery acme 0
      total 900
      """,
  )
}

test "a silent supplier keeps the only slot" with scenarios {
  expect_answer(
    """
      deadline 700
      slots 1
      part hood 1
      part lamp 2
      supplier acme 0
      supplier bolt 0
      supplier cole 0
      reply acme 100 quote hood=900
      reply bolt silent
      reply cole 0 quote hood=800 lamp=50
      """,
    took: 700ms,
    exit_code: 3,
    """
      supplier acme quoted 1
      supplier bolt late 1
      supplier cole unasked 0
      missing lamp
      """,
  )
}

test "with no suppliers, every part is missing" with scenarios {
  expect_answer(
    """
      deadline 60000
      part lamp 1
      part hood 1
      """,
    took: 0ms,
    exit_code: 3,
    """
      missing lamp
      missing hood
      """,
  )
}
