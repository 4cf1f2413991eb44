// Finds how long it pays to wait for one set of suppliers, by walking once through the days and
// keeping each part's cheapest offer so far.
part of chooser

// `part` is a position in the list of parts.
data Arrival { part: Size, offer: Offer }

// Takes each part's offers, and returns each day's. Day 0 is empty, since the search adds those.
fn calendar_of(rows: [Row]) -> List<List<Arrival>> {
  proved require are_in_place(rows)
  claim is_calendar_of(rows, result)

  var calendar = List<List<Arrival>>.filled(max_days + 1, [])
  for part, row in rows {
    for supplier, offered in row {
      invariant is_filled_up_to(rows, calendar, part, supplier)

      if offered is some(offer) and offer.days > 0 {
        calendar[offer.days].push(Arrival { part, offer })
      }
    }
  }

  calendar
}

// Each part's cheapest offer so far. The sums are kept as it goes, since adding up 200 parts for
// each day of each set would take 300 million steps.
type Cart { cheapest: List<Offer?>, unfilled: Int, cost: Int }
  claim @cheapest.size <= max_parts
  claim @unfilled == @cheapest.count(held => held is none), @cost == cost_of(@cheapest)

fn Cart.new(part_count: Size) -> Cart {
  require part_count <= max_parts

  Cart { cheapest: List<Offer?>.filled(part_count, none), unfilled: part_count, cost: 0 }
}

fn Cart.consider(edit self, part: Size, offer: Offer) {
  proved require part < @cheapest.size

  if @cheapest[part] is some(held) {
    if (held.cost, held.supplier) <= (offer.cost, offer.supplier) { return }
    @cost -= held.cost
  } else {
    @unfilled -= 1
  }

  @cheapest[part] = offer
  @cost += offer.cost
}

fn Cart.add_same_day_offers(edit self, rows: [Row], supplier: Size) {
  proved require @cheapest.size == rows.size, every row in rows { supplier < row.size }
  claim @cheapest.size == rows.size and every at in 0..rows.size {
    @cheapest[at] == with_same_day(old @cheapest[at], rows[at][supplier])
  }

  for part, row in rows {
    if row[supplier] is some(offer) and offer.days == 0 { @consider(part, offer) }
  }
}

fn Cart.receive(edit self, arrivals: [Arrival], in_set: [Bool]) {
  proved require every arrival in arrivals {
    arrival.part < @cheapest.size and arrival.offer.supplier < in_set.size
  }

  claim has_received(old @cheapest, arrivals, in_set, @cheapest)

  for arrival in arrivals {
    if in_set[arrival.offer.supplier] { @consider(arrival.part, arrival.offer) }
  }
}

// Each part's cheapest offer by `day`. `subtotal` has the wait until then, but no fees.
data Plan { cheapest: List<Offer?>, day: Days, subtotal: Int }

// Returns the earliest of the set's cheapest plans, or none if it can't supply every part.
// `cart` starts with its offers that have no lead time. `rows` is only for the claims.
fn best_plan(
  waiting: Waiting,
  rows: [Row],
  calendar: [List<Arrival>],
  in_set: [Bool],
  take cart: Cart,
) -> Plan? {
  proved require is_calendar_of(rows, calendar), are_cheapest(rows, in_set, 0, cart.cheapest)
  proved require every row in rows { row.size == in_set.size }
  claim if result is some(plan) { is_plan(waiting, rows, in_set, plan) }
  claim every rival: List<Offer> {
    if is_from_set(rows, in_set, rival) {
      result is some(plan) and keeps_up_with(waiting, plan, rival)
    }
  }

  var best: Plan? = none
  for day, arrivals in calendar {
    invariant are_cheapest(rows, in_set, max(day - 1, 0), cart.cheapest)
    invariant if best is some(plan) { plan.day < day and is_plan(waiting, rows, in_set, plan) }
    invariant every rival: List<Offer> {
      if is_from_set(rows, in_set, rival) and ready_of(rival) < day {
        best is some(plan) and keeps_up_with(waiting, plan, rival)
      }
    }

    cart.receive(arrivals, in_set)
    prove are_cheapest(rows, in_set, day, cart.cheapest)
    prove every rival: List<Offer> {
      if is_from_set(rows, in_set, rival) and ready_of(rival) == day {
        cart.unfilled == 0
          and cart.cost <= rival.sum(purchase => purchase.cost)
          and every at in 0..rival.size { holds_as_good(cart.cheapest, at, rival[at]) }
      }
    } by {
      costs_compare(cart.cheapest, rival)
    }

    if cart.unfilled > 0 { continue }
    subtotal = cart.cost + waiting.cost(day)
    if best is some(earlier) and earlier.subtotal <= subtotal { continue }
    best = Plan { cheapest: cart.cheapest, day, subtotal }
  }

  best
}
