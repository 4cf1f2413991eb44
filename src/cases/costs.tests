// The command's cases on prices, fees and ties (R6 and R7).
import server/scenarios
import /src/main { expect_answer }

test "one delivery beats two" with scenarios {
  expect_answer(
    """
      deadline 60000
      part hood 1
      part lamp 1
      supplier acme 500
      supplier bolt 900
      reply acme 100 quote hood=10000 lamp=5000
      reply bolt 100 quote lamp=4500
      """,
    took: 100ms,
    exit_code: 0,
    """
      supplier acme quoted 1
      supplier bolt quoted 1
      buy hood 1 acme 10000
      buy lamp 1 acme 5000
      delivery acme 500
      total 15500
      """,
  )
}

test "a tie goes to the preferred supplier, and not the quickest" with scenarios {
  expect_answer(
    """
      deadline 2000
      part door 2
      supplier zed 0
      supplier acme 200
      reply zed 500 quote door=1000
      reply acme 0 quote door=900
      """,
    took: 500ms,
    exit_code: 0,
    """
      supplier zed quoted 1
      supplier acme quoted 1
      buy door 2 zed 2000
      delivery zed 0
      total 2000
      """,
  )
}

test "between equal totals the sooner basket wins, and then the preferred supplier" with scenarios {
  expect_answer(
    """
      deadline 2000
      part hood 1
      part lamp 1
      supplier acme 0
      supplier bolt 0
      reply acme 0 quote hood=1000@5 lamp=500@3
      reply bolt 0 quote hood=1000@3 lamp=500@1
      """,
    took: 0ms,
    exit_code: 0,
    """
      supplier acme quoted 1
      supplier bolt quoted 1
      buy hood 1 bolt 1000
      buy lamp 1 acme 500
      delivery acme 0
      delivery bolt 0
      arrives hood 3
      arrives lamp 3
      ready 3 0
      total 1500
      """,
  )
}
