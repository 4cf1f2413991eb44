// Finds how long it pays to wait for one set of suppliers, by walking once through the days and
// keeping each part's cheapest offer so far.
part of chooser

// `part` is a position in the list of parts.
data Arrival { part: Size, offer: Purchase }

// Takes each part's offers, and returns each day's. Day 0 is empty, since the search adds those.
fn calendar_of(offers: [Offers]) -> List<List<Arrival>> {
  var calendar = List<List<Arrival>>.filled(max_days + 1, [])
  for part, listed in offers {
    for offered in listed {
      if offered is some(offer) and offer.days > 0 {
        calendar[offer.days].push(Arrival { part, offer })
      }
    }
  }

  calendar
}

// Each part's cheapest offer so far. The sums are kept as it goes, since adding up 200 parts for
// each day of each set would take 300 million steps.
type Cart { cheapest: List<Purchase?>, unfilled: Int, cost: Int }

fn Cart.new(part_count: Size) -> Cart {
  Cart { cheapest: List<Purchase?>.filled(part_count, none), unfilled: part_count, cost: 0 }
}

fn Cart.consider(edit self, part: Size, offer: Purchase) {
  if @cheapest[part] is some(held) {
    if (held.cost, held.supplier) <= (offer.cost, offer.supplier) { return }
    @cost -= held.cost
  } else {
    @unfilled -= 1
  }

  @cheapest[part] = offer
  @cost += offer.cost
}

// Each part's cheapest offer by some day. `subtotal` has the wait until then, but no fees.
data Plan { cheapest: List<Purchase?>, subtotal: Int }

// Returns the earliest of the set's cheapest plans, or none if it can't supply every part.
// `cart` starts with its offers that have no lead time.
fn best_plan(
  waiting: Waiting,
  calendar: [List<Arrival>],
  in_set: [Bool],
  take cart: Cart,
) -> Plan? {
  var best: Plan? = none
  for day, arrivals in calendar {
    for arrival in arrivals {
      if in_set[arrival.offer.supplier] { cart.consider(arrival.part, arrival.offer) }
    }

    if cart.unfilled > 0 { continue }
    subtotal = cart.cost + waiting.cost(day)
    if best is some(earlier) and earlier.subtotal <= subtotal { continue }
    best = Plan { cheapest: cart.cheapest, subtotal }
  }

  best
}
