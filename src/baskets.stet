// The spec's rules about baskets (R6 and R7), as the chooser's claims use them. None of this runs.
part of chooser

spec fn is_priced(part: Part, quotes: [Quote]) -> Bool {
  any quote in quotes { quote.prices.has(part.id) }
}

// The part's whole quantity comes from one supplier, at the price that it quoted.
spec fn is_offered(part: Part, quotes: [Quote], purchase: Purchase) -> Bool {
  purchase.supplier < quotes.size
    and quotes[purchase.supplier].prices.get(part.id) is some(price)
    and purchase.cost == part.quantity * price.cents
}

spec fn is_basket(parts: [Part], quotes: [Quote], purchases: [Purchase]) -> Bool {
  purchases.size == parts.size
    and every at in 0..parts.size { is_offered(parts[at], quotes, purchases[at]) }
}

spec fn buys_from(purchases: [Purchase], supplier: Int) -> Bool {
  any purchase in purchases { purchase.supplier == supplier }
}

spec fn fees_of(suppliers: [Supplier], purchases: [Purchase]) -> Int {
  range_list(0, suppliers.size)
    .sum(at => if buys_from(purchases, at) { suppliers[at].fee } else { 0 })
}

// R11: the greatest lead time.
spec fn ready_of(purchases: [Purchase]) -> Int {
  purchases.map(purchase => purchase.days).max() else 0
}

spec fn cost_of_waiting(waiting: Waiting, ready: Int) -> Int {
  if ready <= waiting.free_days { 0 } else { waiting.per_day * (ready - waiting.free_days) }
}

spec fn total_of(suppliers: [Supplier], waiting: Waiting, purchases: [Purchase]) -> Int {
  purchases.sum(purchase => purchase.cost)
    + fees_of(suppliers, purchases)
    + cost_of_waiting(waiting, ready_of(purchases))
}

// The basket lists each supplier that it buys from once, in order, and has the right sums.
spec fn is_billed(suppliers: [Supplier], waiting: Waiting, basket: Basket) -> Bool {
  basket.total == total_of(suppliers, waiting, basket.purchases)
    and basket.ready == ready_of(basket.purchases)
    and basket.waiting_cost == cost_of_waiting(waiting, basket.ready)
    and basket.deliveries
      == range_list(0, suppliers.size).filter(at => buys_from(basket.purchases, at))
}

spec fn agree_before(one: [Purchase], other: [Purchase], end: Int) -> Bool {
  end <= one.size
    and end <= other.size
    and every at in 0..end { one[at].supplier == other[at].supplier }
}

// At the first part where the two differ, if there is one, `one` has the preferred supplier.
spec fn is_preferred(one: [Purchase], other: [Purchase]) -> Bool {
  one.size == other.size and every at in 0..one.size {
    if agree_before(one, other, at) { one[at].supplier <= other[at].supplier }
  }
}

// The lesser total wins, then the smaller READY, and then preference. A basket wins over itself.
spec fn wins_over(
  suppliers: [Supplier],
  waiting: Waiting,
  one: [Purchase],
  other: [Purchase],
) -> Bool {
  if total_of(suppliers, waiting, one) != total_of(suppliers, waiting, other) {
    total_of(suppliers, waiting, one) < total_of(suppliers, waiting, other)
  } else if ready_of(one) != ready_of(other) {
    ready_of(one) < ready_of(other)
  } else {
    is_preferred(one, other)
  }
}

// Only one basket can win over all the others, so `choose`'s claims leave it no choice.
pub proof fn winner_is_unique(
  parts: [Part],
  suppliers: [Supplier],
  quotes: [Quote],
  waiting: Waiting,
  one: [Purchase],
  other: [Purchase],
) {
  require is_basket(parts, quotes, one), is_basket(parts, quotes, other)
  require wins_over(suppliers, waiting, one, other), wins_over(suppliers, waiting, other, one)
  claim one == other

  prove every end in 0..=one.size { agree_before(one, other, end) }
}
