// Picks the cheapest complete basket (R6 and R7).
//
// There are up to 12^200 baskets, but only 2^12 sets of suppliers. Once a set and a last day are
// fixed, each part is best bought from whoever in the set asks least for it by that day. So the
// search finds each set's best day, and tries one basket for each set.
import ./order { Cents, Days, Part, Quote, Supplier, Waiting, max_days, max_parts, max_suppliers }

part baskets, calendar, search_proof

// The cost of a part's whole quantity.
pub type Cost = Int where 0 <= it <= 100_000_000_000

// What one supplier asks for one part, and its lead time (R9). It's only called a purchase once
// it's in a basket. `supplier` is a position in the list of suppliers.
pub data Offer { supplier: Size, cost: Cost, days: Days }

// One part's offer from each supplier, in order. `rows` always has a row for each part, in order.
type Row = List<Offer?>

pub data Basket {
  purchases: List<Offer>,  // one for each part, in order
  deliveries: List<Size>,  // the positions of the suppliers that are used, in order
  ready: Days,             // the greatest lead time
  waiting_cost: Int,
  total: Int,
}

// A part with no usable offer. If it has any offer at all, `soonest` is the one to ring about.
pub data Shortage { part: Part, soonest: Offer? }

pub type Choice = basket(Basket) | short(List<Shortage>)

// `quotes` has each supplier's counted quote, or an empty one if it has none. `need` is the limit
// for the parts that have none of their own.
pub fn choose(
  parts: [Part],
  suppliers: [Supplier],
  quotes: [Quote],
  need: Days?,
  waiting: Waiting,
) -> Choice {
  require parts.size <= max_parts, quotes.size == suppliers.size <= max_suppliers

  // P1: there's a basket exactly when every part has a usable offer. Otherwise there are the parts
  // that have none, each with its soonest offer.
  claim (result is :basket(_)) == every part in parts { can_buy(part, suppliers, quotes, need) }
  claim if result is :short(shortages) {
    shortages.map(shortage => shortage.part)
      == parts.filter(part => not can_buy(part, suppliers, quotes, need))
  }

  claim if result is :short(shortages) {
    every shortage in shortages { names_soonest(suppliers, quotes, shortage) }
  }

  // P2: it's a basket of usable offers, it's billed correctly, and it wins over every basket.
  claim if result is :basket(basket) {
    is_basket(parts, suppliers, quotes, need, basket.purchases)
      and is_billed(suppliers, waiting, basket)
  }

  claim if result is :basket(basket) {
    every rival: List<Offer> {
      if is_basket(parts, suppliers, quotes, need, rival) {
        wins_over(suppliers, waiting, basket.purchases, rival)
      }
    }
  }

  // The next three follow from P2, and are meant as an independent check on it. They use none of
  // the spec functions in baskets.stet, so a slip that those share with the code can't hide here.

  // Nobody is sold a part that arrives after it's needed.
  claim if result is :basket(basket) {
    every at, part in parts {
      if (part.need else need) is some(limit) { basket.purchases[at].days <= limit }
    }
  }

  // No part comes after the basket is said to be ready, and coming early earns no discount.
  claim if result is :basket(basket) {
    basket.purchases.all(purchase => purchase.days <= basket.ready) and basket.waiting_cost >= 0
  }

  // Nobody pays for a delivery that brings nothing, or for one delivery twice.
  claim if result is :basket(basket) {
    every at, supplier in basket.deliveries {
      basket.purchases.any(purchase => purchase.supplier == supplier)
        and not basket.deliveries[..at].has(supplier)
    }
  }

  // It always answers. The search goes one call deeper for each supplier.
  claim terminates
  claim never panics except ["deep recursion"]

  shortages = find_shortages(parts, suppliers, quotes, need)
  if not shortages.is_empty() { return :short(shortages) }

  rows = List.filled_by(parts.size, at => usable_row(parts[at], suppliers, quotes, need))
  prove every rival: List<Offer> {
    is_basket(parts, suppliers, quotes, need, rival) == is_drawn_from(rows, rival)
  }

  prove is_drawn_from(rows, any_basket(rows))
  best = search(suppliers, waiting, rows, calendar_of(rows), [], Cart(parts.size))
  :basket(best else panic("every part has a usable offer"))
}

fn row_for(part: Part, suppliers: [Supplier], quotes: [Quote]) -> Row {
  proved require quotes.size == suppliers.size

  List<Offer?>.filled_by(suppliers.size, supplier => {
    price = try quotes[supplier].prices.get(part.id)
    days = price.days else suppliers[supplier].days
    Offer { supplier, cost: part.quantity * price.cents, days }
  })
}

fn usable_row(part: Part, suppliers: [Supplier], quotes: [Quote], need: Days?) -> Row {
  proved require quotes.size == suppliers.size

  claim result.size == suppliers.size
  claim every supplier, offered in result {
    if offered is some(offer) {
      offer.supplier == supplier and is_usable(part, suppliers, quotes, need, offer)
    }
  }

  claim every offer: Offer {
    if is_usable(part, suppliers, quotes, need, offer) { result[offer.supplier] == offer }
  }

  row = row_for(part, suppliers, quotes)
  limit = (part.need else need) else return row
  row.map(offered => if offered is some(offer) and offer.days <= limit { offered } else { none })
}

fn find_shortages(
  parts: [Part],
  suppliers: [Supplier],
  quotes: [Quote],
  need: Days?,
) -> List<Shortage> {
  proved require quotes.size == suppliers.size
  claim result.is_empty() == every part in parts { can_buy(part, suppliers, quotes, need) }
  claim result.map(shortage => shortage.part)
    == parts.filter(part => not can_buy(part, suppliers, quotes, need))
  claim every shortage in result { names_soonest(suppliers, quotes, shortage) }

  var shortages = List<Shortage>()
  for at, part in parts {
    invariant shortages.map(shortage => shortage.part)
      == parts[..at].filter(done => not can_buy(done, suppliers, quotes, need))

    is_short = usable_row(part, suppliers, quotes, need).all(offered => offered is none)
    if is_short { shortages.push(shortage_of(part, suppliers, quotes)) }
  }

  shortages
}

fn shortage_of(part: Part, suppliers: [Supplier], quotes: [Quote]) -> Shortage {
  proved require quotes.size == suppliers.size
  claim result.part == part, names_soonest(suppliers, quotes, result)

  offers = row_for(part, suppliers, quotes).filter_map(offered => offered)
  Shortage { part, soonest: offers.min_by(offer => (offer.days, offer.cost, offer.supplier)) }
}

// `in_set` says which of the first suppliers are in the set. This tries each of the rest both in
// and out of it, and returns the best basket. `cart` has the set's best offers with no lead time.
// Those are added on the way down, so that sets share that work.
fn search(
  suppliers: [Supplier],
  waiting: Waiting,
  rows: [Row],
  calendar: [List<Arrival>],
  in_set: [Bool],
  take cart: Cart,
) -> Basket? {
  require rows.size <= max_parts, in_set.size <= suppliers.size <= max_suppliers
  proved require are_in_place(rows), every row in rows { row.size == suppliers.size }
  proved require is_calendar_of(rows, calendar), are_cheapest(rows, in_set, 0, cart.cheapest)
  claim if result is some(basket) {
    is_drawn_from(rows, basket.purchases) and is_billed(suppliers, waiting, basket)
  }

  claim every rival: List<Offer> {
    if is_drawn_from(rows, rival) and leads_to(in_set, rival) {
      result is some(basket) and wins_over(suppliers, waiting, basket.purchases, rival)
    }
  }

  decreases suppliers.size - in_set.size

  if in_set.size == suppliers.size {
    return basket_for_set(suppliers, waiting, rows, calendar, in_set, cart)
  }

  var improved = copy cart
  improved.add_same_day_offers(rows, in_set.size)
  proof branches_cover(in_set)
  with_next = search(suppliers, waiting, rows, calendar, in_set + [true], improved)
  without_next = search(suppliers, waiting, rows, calendar, in_set + [false], cart)
  better_basket(with_next, without_next)
}

// Prices a set in which every supplier is decided, or returns none if it can't supply every part.
fn basket_for_set(
  suppliers: [Supplier],
  waiting: Waiting,
  rows: [Row],
  calendar: [List<Arrival>],
  in_set: [Bool],
  take cart: Cart,
) -> Basket? {
  require rows.size <= max_parts, in_set.size == suppliers.size <= max_suppliers
  proved require every row in rows { row.size == suppliers.size }
  proved require is_calendar_of(rows, calendar), are_cheapest(rows, in_set, 0, cart.cheapest)
  claim if result is some(basket) {
    is_drawn_from(rows, basket.purchases) and is_billed(suppliers, waiting, basket)
  }

  claim every rival: List<Offer> {
    if is_drawn_from(rows, rival) and leads_to(in_set, rival) {
      result is some(basket) and wins_over(suppliers, waiting, basket.purchases, rival)
    }
  }

  plan = try best_plan(waiting, rows, calendar, in_set, cart)
  basket = try complete_basket(suppliers, waiting, plan.cheapest)
  proof best_plan_wins(suppliers, waiting, rows, in_set, plan, basket.purchases)
  basket
}

// Buys the offer that was picked for each part, or returns none if some part has no pick.
fn complete_basket(suppliers: [Supplier], waiting: Waiting, picks: [Offer?]) -> Basket? {
  require picks.size <= max_parts, suppliers.size <= max_suppliers
  claim (result is not none) == every pick in picks { pick is not none }
  claim if result is some(basket) {
    is_billed(suppliers, waiting, basket)
      and basket.purchases.size == picks.size
      and every at in 0..picks.size { picks[at] == basket.purchases[at] }
  }

  var purchases = List<Offer>(), total = 0, ready: Days = 0
  for pick in picks {
    purchase = try pick
    purchases.push(purchase)
    total += purchase.cost
    ready = max(ready, purchase.days)
  }

  waiting_cost = waiting.cost(ready)
  total += waiting_cost

  var deliveries = List<Size>()
  for at, supplier in suppliers {
    invariant total == total_of(suppliers[..at], waiting, purchases)

    if purchases.any(purchase => purchase.supplier == at) {
      deliveries.push(at)
      total += supplier.fee
    }
  }

  Basket { purchases, deliveries, ready, waiting_cost, total }
}

fn better_basket(take one: Basket?, take other: Basket?) -> Basket? {
  proved require if one is some(first) and other is some(second) {
    first.purchases.size == second.purchases.size
  }

  if one is some(first) and other is some(second) {
    return if is_better(second, first) { other } else { one }
  }

  one else other
}

fn is_better(basket: Basket, other: Basket) -> Bool {
  proved require basket.purchases.size == other.purchases.size
  claim if basket.total != other.total { result == (basket.total < other.total) }
  claim if basket.total == other.total and basket.ready != other.ready {
    result == (basket.ready < other.ready)
  }

  claim if basket.total == other.total and basket.ready == other.ready {
    if result {
      is_preferred(basket.purchases, other.purchases)
    } else {
      is_preferred(other.purchases, basket.purchases)
    }
  }

  if basket.total != other.total { return basket.total < other.total }
  if basket.ready != other.ready { return basket.ready < other.ready }

  for at, purchase in basket.purchases {
    rival = other.purchases[at].supplier
    if purchase.supplier != rival { return purchase.supplier < rival }
  }

  false
}
