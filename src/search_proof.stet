// Why trying one basket for each set of suppliers is enough.
//
// Take any rival basket, and follow the search into the set of suppliers that the rival buys from.
// The basket that's tried there pays no more for any part, and no fee that the rival doesn't pay.
// If their totals are equal then so is each cost, and each tie went to the preferred supplier.
part of chooser

// Each offer that's held is a real one, from a supplier before `next`.
spec fn are_offers(parts: [Part], quotes: [Quote], next: Int, cheapest: [Purchase?]) -> Bool {
  cheapest.size == parts.size and every at in 0..parts.size {
    if cheapest[at] is some(held) { held.supplier < next and is_offered(parts[at], quotes, held) }
  }
}

// Each part has an offer already, or will get one from a supplier that's still to be tried.
spec fn can_complete(parts: [Part], quotes: [Quote], next: Size, cheapest: [Purchase?]) -> Bool {
  cheapest.size == parts.size and every at in 0..parts.size {
    cheapest[at] is not none
      or any later in next..quotes.size { quotes[later].prices.has(parts[at].id) }
  }
}

spec fn undercuts(one: Purchase, other: Purchase) -> Bool {
  one.cost < other.cost or (one.cost == other.cost and one.supplier <= other.supplier)
}

// What holds on the way to the rival's set, once the suppliers before `next` are decided.
spec fn keeps_up_with(next: Int, cheapest: [Purchase?], rival: [Purchase]) -> Bool {
  cheapest.size == rival.size and every at in 0..rival.size {
    (if cheapest[at] is some(held) { buys_from(rival, held.supplier) })
      and (if rival[at].supplier < next {
        cheapest[at] is some(held) and undercuts(held, rival[at])
      })
  }
}

proof fn costs_compare(one: [Purchase], other: [Purchase]) {
  require one.size == other.size, every at in 0..one.size { one[at].cost <= other[at].cost }
  claim one.sum(purchase => purchase.cost) <= other.sum(purchase => purchase.cost)
  claim if one.sum(purchase => purchase.cost) == other.sum(purchase => purchase.cost) {
    every at in 0..one.size { one[at].cost == other[at].cost }
  }

  if one.size > 0 { costs_compare(one[..one.size - 1], other[..one.size - 1]) }
}

proof fn undercutting_wins(suppliers: [Supplier], one: [Purchase], rival: [Purchase]) {
  require one.size == rival.size
  require every at in 0..one.size {
    undercuts(one[at], rival[at]) and buys_from(rival, one[at].supplier)
  }

  claim wins_over(suppliers, one, rival)

  costs_compare(one, rival)
}

proof fn winning_is_transitive(suppliers: [Supplier], a: [Purchase], b: [Purchase], c: [Purchase]) {
  about wins_over(suppliers, a, b), wins_over(suppliers, b, c)
  claim if wins_over(suppliers, a, b) and wins_over(suppliers, b, c) { wins_over(suppliers, a, c) }

  if is_preferred(a, b) and is_preferred(b, c) {
    prove every end in 0..=a.size {
      if agree_before(a, c, end) { agree_before(a, b, end) and agree_before(b, c, end) }
    }
  }
}
