// The command's refusals. ../scenario.tests has a table of many more malformed lines.
import server/scenarios
import /src/main { expect_refusal }

// ---- Wrong arguments and unreadable files ----

test "there has to be exactly one argument" with scenarios {
  expect_refusal(each("", "s.txt s.txt"), "deadline 1\npart hood 1\n", 2, "usage: quotes SCENARIO")
}

test "an absent file can't be read" with scenarios {
  expect_refusal("absent.txt", "", 1, `cannot read: "absent.txt": no such file or folder`)
}

// ---- Files with no deadline ----

test "an empty file is malformed" with scenarios {
  expect_refusal("s.txt", "", 2, "malformed: there's no deadline")
}

test "a file that's cut inside a price, and so loses its deadline, is malformed" with scenarios {
  expect_refusal(
    "s.txt",
    """
      part hood 1
      supplier acme 0
      supplier bolt 0
      reply bolt 0 quote hood=900
      reply acme 0 quote hood=28
      """,
    2,
    "malformed: there's no deadline",
  )
}

// ---- Malformed lines ----

test "a repeated part is malformed" with scenarios {
  expect_refusal(
    "s.txt",
    "deadline 500\npart hood 1\npart hood 2\n",
    2,
    "malformed: line 3: this part was declared before",
  )
}

test "a reply that's never played still has to follow the parts that it names" with scenarios {
  expect_refusal(
    "s.txt",
    """
      deadline 2000
      part hood 1
      supplier acme 0
      reply acme 0 quote hood=900
      reply acme 0 quote lamp=50
      part lamp 1
      """,
    2,
    "malformed: line 5: a part has to be declared before it's quoted",
  )
}

test "a waiting cost without its free days is malformed" with scenarios {
  expect_refusal(
    "s.txt",
    "deadline 2000\nwaiting 4000\npart hood 1\n",
    2,
    "malformed: line 2: not a setting, a part, a supplier or a reply",
  )
}

test "a lead time of over a year is malformed" with scenarios {
  expect_refusal(
    "s.txt",
    "deadline 2000\npart hood 1\nsupplier acme 0\nreply acme 0 quote hood=5@366\n",
    2,
    "malformed: line 4: a number isn't digits within its limits",
  )
}

test "a wait that's too long or missing is malformed" with scenarios {
  start = "deadline 2000\ntries 2\npart hood 1\nsupplier acme 500\nsupplier bolt 300\n"
  expect_refusal(
    "s.txt",
    "{start}reply acme 0 busy 600001\n",
    2,
    "malformed: line 6: a number isn't digits within its limits",
  )
  expect_refusal(
    "s.txt",
    "{start}reply acme 100 busy\n",
    2,
    "malformed: line 6: not a setting, a part, a supplier or a reply",
  )
}
