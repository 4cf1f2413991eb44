// The command's cases on lead times, limits, waiting and slow parts (R9 to R12).
import server/scenarios
import /src/main { expect_answer }

// ---- R9: lead times ----

test "a price's own lead time replaces the usual one, shorter or longer" with scenarios {
  expect_answer(
    """
      deadline 2000
      part door 1
      part lamp 2
      part clip 10
      supplier acme 700 days 2
      reply acme 0 quote clip=30@0 lamp=5000 door=40000@6
      """,
    took: 0ms,
    exit_code: 0,
    """
      supplier acme quoted 1
      buy door 1 acme 40000
      buy lamp 2 acme 10000
      buy clip 10 acme 300
      delivery acme 700
      arrives door 6
      arrives lamp 2
      ready 6 0
      total 51000
      """,
  )
}

// ---- R10: limits ----

test "a part's own limit replaces the setting, tighter or looser" with scenarios {
  expect_answer(
    """
      deadline 2000
      need 3
      part hood 1
      part rail 1 need 1
      part emblem 1 need 10
      supplier acme 100
      supplier bolt 200
      reply acme 0 quote hood=8000@4 rail=3000@2 emblem=500@10
      reply bolt 0 quote hood=9000@3 rail=4000@1 emblem=900
      """,
    took: 0ms,
    exit_code: 0,
    """
      supplier acme quoted 1
      supplier bolt quoted 1
      buy hood 1 bolt 9000
      buy rail 1 bolt 4000
      buy emblem 1 acme 500
      delivery acme 100
      delivery bolt 200
      arrives hood 3
      arrives rail 1
      arrives emblem 10
      ready 10 0
      total 13800
      """,
  )
}

// ---- R11: the cost of waiting ----

test "a dearer part wins if it saves more in waiting" with scenarios {
  expect_answer(
    """
      deadline 2000
      waiting 4000 2
      part hood 1
      supplier acme 500 days 9
      supplier bolt 500 days 3
      reply acme 0 quote hood=28500
      reply bolt 0 quote hood=30000
      """,
    took: 0ms,
    exit_code: 0,
    """
      supplier acme quoted 1
      supplier bolt quoted 1
      buy hood 1 bolt 30000
      delivery bolt 500
      arrives hood 3
      ready 3 4000
      total 34500
      """,
  )
}

test "the last free day costs nothing, and the next one is paid for" with scenarios {
  expect_answer(
    """
      deadline 2000
      waiting 4000 3
      part hood 1
      supplier acme 0
      supplier bolt 0
      supplier cole 0
      reply acme 0 quote hood=30000
      reply bolt 0 quote hood=29999@3
      reply cole 0 quote hood=25999@4
      """,
    took: 0ms,
    exit_code: 0,
    """
      supplier acme quoted 1
      supplier bolt quoted 1
      supplier cole quoted 1
      buy hood 1 bolt 29999
      delivery bolt 0
      arrives hood 3
      ready 3 0
      total 29999
      """,
  )
}

test "only the slowest part is waited for, and a fee is paid once" with scenarios {
  expect_answer(
    """
      deadline 2000
      part door 1
      part lamp 2
      part clip 10
      supplier acme 700 days 2
      supplier bolt 0
      reply acme 0 quote door=40000@6 lamp=5000 clip=30@0
      reply bolt 0 quote lamp=5200 clip=40
      waiting 1000 0
      """,
    took: 0ms,
    exit_code: 0,
    """
      supplier acme quoted 1
      supplier bolt quoted 1
      buy door 1 acme 40000
      buy lamp 2 acme 10000
      buy clip 10 acme 300
      delivery acme 700
      arrives door 6
      arrives lamp 2
      ready 6 6000
      total 57000
      """,
  )
}

test "a basket that's ready at once has no lines about days" with scenarios {
  expect_answer(
    """
      deadline 2000
      waiting 100000000 0
      part hood 1
      supplier acme 0 days 365
      supplier bolt 50 days 7
      reply acme 0 quote hood=0
      reply bolt 0 quote hood=900@0
      """,
    took: 0ms,
    exit_code: 0,
    """
      supplier acme quoted 1
      supplier bolt quoted 1
      buy hood 1 bolt 900
      delivery bolt 50
      total 950
      """,
  )
}

// ---- R12: slow parts ----

test "slow and missing parts come in one group, and a late quote isn't offered" with scenarios {
  expect_answer(
    """
      deadline 600
      need 2
      part door 2
      part emblem 1
      part clip 1
      part lamp 1
      supplier acme 0 days 5
      supplier bolt 900 days 5
      supplier cole 0
      reply acme 0 quote door=1000 clip=5@2 lamp=700@3
      reply bolt 0 quote door=900 lamp=100
      reply cole 1500 quote door=1 emblem=1 lamp=1
      """,
    took: 600ms,
    exit_code: 3,
    """
      supplier acme quoted 1
      supplier bolt quoted 1
      supplier cole late 1
      slow door bolt 5 1800
      missing emblem
      slow lamp acme 3 700
      """,
  )
}

test "a tie between slow offers goes to the preferred supplier, whatever its fee" with scenarios {
  expect_answer(
    """
      deadline 2000
      need 0
      part lamp 2
      supplier acme 9000 days 1
      supplier bolt 0
      reply acme 300 quote lamp=700
      reply bolt 0 quote lamp=700@1
      """,
    took: 300ms,
    exit_code: 3,
    """
      supplier acme quoted 1
      supplier bolt quoted 1
      slow lamp acme 1 1400
      """,
  )
}
