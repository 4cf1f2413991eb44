// Why trying one basket for each set of suppliers is enough.
//
// Take any rival basket, and follow the search into the set of suppliers that the rival buys from.
// On the day that the rival is ready, that set's cart pays no more for any part, and each tie has
// gone to the preferred supplier. The set's best plan is that day's, or a cheaper one, or one
// that's as cheap and sooner. Its basket pays no fee that the rival doesn't pay.
part of chooser

spec fn is_listed(rows: [Row], part: Int, offer: Offer) -> Bool {
  0 <= part < rows.size and offer.supplier < rows[part].size and rows[part][offer.supplier] == offer
}

spec fn is_drawn_from(rows: [Row], purchases: [Offer]) -> Bool {
  purchases.size == rows.size and every at in 0..rows.size { is_listed(rows, at, purchases[at]) }
}

// If every part has an offer, there's a rival for the search to beat, so it finds a basket.
spec fn any_basket(rows: [Row]) -> [Offer] {
  claim if every row in rows { row.any(offered => offered is not none) } and are_in_place(rows) {
    is_drawn_from(rows, result)
  }

  rows.map(row => row.filter_map(offered => offered).first()
    else Offer { supplier: 0, cost: 0, days: 0 })
}

spec fn are_in_place(rows: [Row]) -> Bool {
  every row in rows {
    every supplier, offered in row {
      if offered is some(offer) { offer.supplier == supplier }
    }
  }
}

// The calendar has just the offers with a lead time, each on its day.
spec fn is_calendar_of(rows: [Row], calendar: [List<Arrival>]) -> Bool {
  is_filled_up_to(rows, calendar, rows.size, 0)
}

// The same, for the offers that are listed before this supplier's for this part.
spec fn is_filled_up_to(rows: [Row], calendar: [List<Arrival>], part: Int, supplier: Int) -> Bool {
  calendar.size == max_days + 1 and every day in 0..calendar.size {
    every arrival: Arrival {
      calendar[day].has(arrival)
        == (is_listed(rows, arrival.part, arrival.offer)
          and arrival.offer.days == day > 0
          and (arrival.part < part or (arrival.part == part and arrival.offer.supplier < supplier)))
    }
  }
}

spec fn is_in(in_set: [Bool], offer: Offer) -> Bool {
  offer.supplier < in_set.size and in_set[offer.supplier]
}

spec fn undercuts(one: Offer, other: Offer) -> Bool {
  one.cost < other.cost or (one.cost == other.cost and one.supplier <= other.supplier)
}

spec fn holds_as_good(cheapest: [Offer?], part: Int, offer: Offer) -> Bool {
  0 <= part < cheapest.size and cheapest[part] is some(held) and undercuts(held, offer)
}

spec fn cost_of(cheapest: [Offer?]) -> Int { cheapest.sum(held => held?.cost else 0) }

// Each offer that's held is a real one, from the set, that comes by that day.
spec fn are_offers(rows: [Row], in_set: [Bool], day: Int, cheapest: [Offer?]) -> Bool {
  cheapest.size == rows.size and every at in 0..rows.size {
    if cheapest[at] is some(held) {
      is_listed(rows, at, held) and is_in(in_set, held) and held.days <= day
    }
  }
}

// They're also the best that the set has by that day.
spec fn are_cheapest(rows: [Row], in_set: [Bool], day: Int, cheapest: [Offer?]) -> Bool {
  are_offers(rows, in_set, day, cheapest) and every at in 0..rows.size {
    every offer: Offer {
      if is_listed(rows, at, offer) and is_in(in_set, offer) and offer.days <= day {
        holds_as_good(cheapest, at, offer)
      }
    }
  }
}

spec fn with_same_day(held: Offer?, offered: Offer?) -> Offer? {
  offer = offered else return held
  if offer.days > 0 or (held is some(kept) and undercuts(kept, offer)) { held } else { offered }
}

// For each part, `now` has the best of what was held and what has arrived from the set.
spec fn has_received(
  earlier: [Offer?],
  arrivals: [Arrival],
  in_set: [Bool],
  now: [Offer?],
) -> Bool {
  now.size == earlier.size
    and (every arrival in arrivals {
      if is_in(in_set, arrival.offer) { holds_as_good(now, arrival.part, arrival.offer) }
    })
    and (every at, held in earlier {
      if held is some(offer) { holds_as_good(now, at, offer) }
    })
    and every at, held in now {
      held == earlier[at] or any arrival in arrivals {
        arrival.part == at and held == arrival.offer and is_in(in_set, arrival.offer)
      }
    }
}

spec fn is_plan(waiting: Waiting, rows: [Row], in_set: [Bool], plan: Plan) -> Bool {
  are_offers(rows, in_set, plan.day, plan.cheapest)
    and (every held in plan.cheapest { held is not none })
    and plan.subtotal == cost_of(plan.cheapest) + cost_of_waiting(waiting, plan.day)
}

spec fn is_from_set(rows: [Row], in_set: [Bool], rival: [Offer]) -> Bool {
  is_drawn_from(rows, rival) and every purchase in rival { is_in(in_set, purchase) }
}

// The suppliers that are decided so far are on the way to the rival's set.
spec fn leads_to(in_set: [Bool], rival: [Offer]) -> Bool {
  every supplier in 0..in_set.size { in_set[supplier] == buys_from(rival, supplier) }
}

spec fn subtotal_of(waiting: Waiting, purchases: [Offer]) -> Int {
  purchases.sum(purchase => purchase.cost) + cost_of_waiting(waiting, ready_of(purchases))
}

spec fn keeps_up_with(waiting: Waiting, plan: Plan, rival: [Offer]) -> Bool {
  if plan.subtotal != subtotal_of(waiting, rival) {
    plan.subtotal < subtotal_of(waiting, rival)
  } else if plan.day != ready_of(rival) {
    plan.day < ready_of(rival)
  } else {
    every at in 0..rival.size { holds_as_good(plan.cheapest, at, rival[at]) }
  }
}

// Whether or not a rival buys from the next supplier, one branch of the search leads to it.
proof fn branches_cover(in_set: [Bool]) {
  claim every rival: List<Offer> {
    if leads_to(in_set, rival) {
      leads_to(in_set + [true], rival) or leads_to(in_set + [false], rival)
    }
  }
}

proof fn costs_compare(cheapest: [Offer?], rival: [Offer]) {
  require cheapest.size == rival.size
  require every at in 0..rival.size { holds_as_good(cheapest, at, rival[at]) }
  claim cost_of(cheapest) <= rival.sum(purchase => purchase.cost)
  claim (cost_of(cheapest) == rival.sum(purchase => purchase.cost))
    == every at in 0..rival.size { cheapest[at]?.cost == rival[at].cost }

  if rival.size > 0 {
    costs_compare(cheapest[..rival.size - 1], rival[..rival.size - 1])
  }
}

// If a plan keeps up with a rival from its set, the plan's basket, `one`, wins over that rival.
proof fn keeping_up_wins(
  suppliers: [Supplier],
  waiting: Waiting,
  rows: [Row],
  in_set: [Bool],
  plan: Plan,
  one: [Offer],
  rival: [Offer],
) {
  require is_plan(waiting, rows, in_set, plan), keeps_up_with(waiting, plan, rival)
  require leads_to(in_set, rival), one.size == rival.size == plan.cheapest.size
  require every at in 0..one.size { plan.cheapest[at] == one[at] }
  claim wins_over(suppliers, waiting, one, rival)

  prove every supplier: Int {
    if buys_from(one, supplier) { buys_from(rival, supplier) }
  }

  prove fees_of(suppliers, one) <= fees_of(suppliers, rival)
  prove ready_of(one) <= plan.day
  prove subtotal_of(waiting, one) <= plan.subtotal

  if plan.subtotal == subtotal_of(waiting, rival) and plan.day == ready_of(rival) {
    costs_compare(plan.cheapest, rival)
  }
}

// The same, for all of a set's rivals at once.
proof fn best_plan_wins(
  suppliers: [Supplier],
  waiting: Waiting,
  rows: [Row],
  in_set: [Bool],
  plan: Plan,
  one: [Offer],
) {
  require is_plan(waiting, rows, in_set, plan), one.size == plan.cheapest.size
  require every at in 0..one.size { plan.cheapest[at] == one[at] }
  claim every rival: List<Offer> {
    if rival.size == one.size and leads_to(in_set, rival) and keeps_up_with(waiting, plan, rival) {
      wins_over(suppliers, waiting, one, rival)
    }
  } by {
    keeping_up_wins(suppliers, waiting, rows, in_set, plan, one, rival)
  }
}

// `search` keeps the better of its two branches' baskets, and needs this to show that it wins over
// the other branch's rivals too. Nothing calls it, since the prover applies it by its `about` line.
proof fn winning_is_transitive(
  suppliers: [Supplier],
  waiting: Waiting,
  a: [Offer],
  b: [Offer],
  c: [Offer],
) {
  about wins_over(suppliers, waiting, a, b), wins_over(suppliers, waiting, b, c)
  claim if wins_over(suppliers, waiting, a, b) and wins_over(suppliers, waiting, b, c) {
    wins_over(suppliers, waiting, a, c)
  }

  if is_preferred(a, b) and is_preferred(b, c) {
    prove every end in 0..=a.size {
      if agree_before(a, c, end) { agree_before(a, b, end) and agree_before(b, c, end) }
    }
  }
}
