// Files that the command accepts, at the edges of the spec's form and limits.
import server/scenarios
import /src/main { expect_answer }

test "the deadline may come last, with no newline after it" with scenarios {
  expect_answer(
    """
      part hood 1
      supplier acme 0
      supplier bolt 0
      reply acme 0 busy 500
      reply acme 0 quote hood=100
      reply bolt 0 quote hood=900
      deadline 3000
      """,
    took: 0ms,
    exit_code: 0,
    """
      supplier acme failed 1
      supplier bolt quoted 1
      buy hood 1 bolt 900
      delivery bolt 0
      total 900
      """,
  )
}

test "extra spaces, CRLF and leading zeros don't reach the output" with scenarios {
  expect_answer(
    "  deadline   02000 \r\n\r\npart hood 002\r\n   \r\n"
      + "supplier acme 0050 days 01\r\nreply  acme 000 quote  hood=0900\r\n",
    took: 0ms,
    exit_code: 0,
    """
      supplier acme quoted 1
      buy hood 2 acme 1800
      delivery acme 50
      arrives hood 1
      ready 1 0
      total 1850
      """,
  )
}

test "a keyword may be a name or an ID, and case matters" with scenarios {
  expect_answer(
    """
      deadline 2000
      part need 1 need 2
      part Need 3
      supplier days 10 days 2
      supplier need 20
      reply days 0 quote need=100 Need=90
      reply need 0 quote need=1@3 Need=50
      """,
    took: 0ms,
    exit_code: 0,
    """
      supplier days quoted 1
      supplier need quoted 1
      buy need 1 days 100
      buy Need 3 need 150
      delivery days 10
      delivery need 20
      arrives need 2
      ready 2 0
      total 280
      """,
  )
}

test "the greatest amounts add up exactly" with scenarios {
  expect_answer(
    """
      deadline 600000
      waiting 100000000 0
      part hood 1000
      part door 1000
      supplier acme 100000000 days 365
      reply acme 0 quote hood=100000000 door=100000000@0
      """,
    took: 0ms,
    exit_code: 0,
    """
      supplier acme quoted 1
      buy hood 1000 acme 100000000000
      buy door 1000 acme 100000000000
      delivery acme 100000000
      arrives hood 365
      ready 365 36500000000
      total 236600000000
      """,
  )
}
