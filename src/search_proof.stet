// Why trying one basket for each set of suppliers is enough.
//
// Take any rival basket, and follow the search into the set of suppliers that the rival buys from.
// The basket that's tried there pays no more for any part, and no fee that the rival doesn't pay.
// If their totals are equal then so is each cost, and each tie went to the preferred supplier.
part of chooser

spec fn undercuts(one: Purchase, other: Purchase) -> Bool {
  one.cost < other.cost or (one.cost == other.cost and one.supplier <= other.supplier)
}

proof fn costs_compare(one: [Purchase], other: [Purchase]) {
  require one.size == other.size, every at in 0..one.size { one[at].cost <= other[at].cost }
  claim one.sum(purchase => purchase.cost) <= other.sum(purchase => purchase.cost)
  claim if one.sum(purchase => purchase.cost) == other.sum(purchase => purchase.cost) {
    every at in 0..one.size { one[at].cost == other[at].cost }
  }

  if one.size > 0 { costs_compare(one[..one.size - 1], other[..one.size - 1]) }
}

proof fn undercutting_wins(
  suppliers: [Supplier],
  waiting: Waiting,
  one: [Purchase],
  rival: [Purchase],
) {
  require one.size == rival.size
  require every at in 0..one.size {
    undercuts(one[at], rival[at]) and buys_from(rival, one[at].supplier)
  }

  claim wins_over(suppliers, waiting, one, rival)

  costs_compare(one, rival)
}

proof fn winning_is_transitive(
  suppliers: [Supplier],
  waiting: Waiting,
  a: [Purchase],
  b: [Purchase],
  c: [Purchase],
) {
  about wins_over(suppliers, waiting, a, b), wins_over(suppliers, waiting, b, c)
  claim if wins_over(suppliers, waiting, a, b) and wins_over(suppliers, waiting, b, c) {
    wins_over(suppliers, waiting, a, c)
  }

  if is_preferred(a, b) and is_preferred(b, c) {
    prove every end in 0..=a.size {
      if agree_before(a, c, end) { agree_before(a, b, end) and agree_before(b, c, end) }
    }
  }
}
