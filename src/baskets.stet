// The spec's rules about offers and baskets, as the chooser's claims use them. None of this runs.
part of chooser

// R9: the part's whole quantity comes from one supplier, at its quoted price and lead time.
spec fn is_offered(part: Part, suppliers: [Supplier], quotes: [Quote], offer: Offer) -> Bool {
  offer.supplier < quotes.size
    and offer.supplier < suppliers.size
    and quotes[offer.supplier].prices.get(part.id) is some(price)
    and offer.cost == part.quantity * price.cents
    and offer.days == if price.days is some(own) { own } else { suppliers[offer.supplier].days }
}

// R10: a part's own limit comes first, and then the order's.
spec fn is_in_time(part: Part, need: Days?, offer: Offer) -> Bool {
  match (part.need, need) {
    (some(own), _) => offer.days <= own
    (none, some(general)) => offer.days <= general
    (none, none) => true
  }
}

spec fn is_usable(
  part: Part,
  suppliers: [Supplier],
  quotes: [Quote],
  need: Days?,
  offer: Offer,
) -> Bool {
  is_offered(part, suppliers, quotes, offer) and is_in_time(part, need, offer)
}

spec fn can_buy(part: Part, suppliers: [Supplier], quotes: [Quote], need: Days?) -> Bool {
  any offer: Offer { is_usable(part, suppliers, quotes, need, offer) }
}

// R12: if the part has offers, the shortage names the least by days, cost and supplier.
spec fn names_soonest(suppliers: [Supplier], quotes: [Quote], shortage: Shortage) -> Bool {
  (if shortage.soonest is some(named) { is_offered(shortage.part, suppliers, quotes, named) })
    and every other: Offer {
      if is_offered(shortage.part, suppliers, quotes, other) {
        shortage.soonest is some(named)
          and (named.days, named.cost, named.supplier) <= (other.days, other.cost, other.supplier)
      }
    }
}

spec fn is_basket(
  parts: [Part],
  suppliers: [Supplier],
  quotes: [Quote],
  need: Days?,
  purchases: [Offer],
) -> Bool {
  purchases.size == parts.size
    and every at in 0..parts.size { is_usable(parts[at], suppliers, quotes, need, purchases[at]) }
}

spec fn buys_from(purchases: [Offer], supplier: Int) -> Bool {
  any purchase in purchases { purchase.supplier == supplier }
}

spec fn fees_of(suppliers: [Supplier], purchases: [Offer]) -> Int {
  range_list(0, suppliers.size)
    .sum(at => if buys_from(purchases, at) { suppliers[at].fee } else { 0 })
}

// R11: the greatest lead time.
spec fn ready_of(purchases: [Offer]) -> Int {
  claim 0 <= result <= 365, every purchase in purchases { purchase.days <= result }
  claim result == 0 or any purchase in purchases { purchase.days == result }

  purchases.map(purchase => purchase.days).max() else 0
}

spec fn cost_of_waiting(waiting: Waiting, ready: Int) -> Int {
  if ready <= waiting.free_days { 0 } else { waiting.per_day * (ready - waiting.free_days) }
}

spec fn total_of(suppliers: [Supplier], waiting: Waiting, purchases: [Offer]) -> Int {
  purchases.sum(purchase => purchase.cost)
    + fees_of(suppliers, purchases)
    + cost_of_waiting(waiting, ready_of(purchases))
}

// The basket lists each supplier that it buys from once, in order, and has the right sums.
spec fn is_billed(suppliers: [Supplier], waiting: Waiting, basket: Basket) -> Bool {
  basket.total == total_of(suppliers, waiting, basket.purchases)
    and basket.ready == ready_of(basket.purchases)
    and basket.waiting_cost == cost_of_waiting(waiting, basket.ready)
    and basket.deliveries
      == range_list(0, suppliers.size).filter(at => buys_from(basket.purchases, at))
}

spec fn agree_before(one: [Offer], other: [Offer], end: Int) -> Bool {
  end <= one.size
    and end <= other.size
    and every at in 0..end { one[at].supplier == other[at].supplier }
}

// At the first part where the two differ, if there is one, `one` has the preferred supplier.
spec fn is_preferred(one: [Offer], other: [Offer]) -> Bool {
  one.size == other.size and every at in 0..one.size {
    if agree_before(one, other, at) { one[at].supplier <= other[at].supplier }
  }
}

// The lesser total wins, then the smaller READY, and then preference. A basket wins over itself.
spec fn wins_over(suppliers: [Supplier], waiting: Waiting, one: [Offer], other: [Offer]) -> Bool {
  if total_of(suppliers, waiting, one) != total_of(suppliers, waiting, other) {
    total_of(suppliers, waiting, one) < total_of(suppliers, waiting, other)
  } else if ready_of(one) != ready_of(other) {
    ready_of(one) < ready_of(other)
  } else {
    is_preferred(one, other)
  }
}

// Only one basket can win over all the others, so `choose`'s claims leave it no choice.
pub proof fn winner_is_unique(
  parts: [Part],
  suppliers: [Supplier],
  quotes: [Quote],
  need: Days?,
  waiting: Waiting,
  one: [Offer],
  other: [Offer],
) {
  require is_basket(parts, suppliers, quotes, need, one),
    is_basket(parts, suppliers, quotes, need, other)
  require wins_over(suppliers, waiting, one, other), wins_over(suppliers, waiting, other, one)
  claim one == other

  prove every end in 0..=one.size { agree_before(one, other, end) }
}
