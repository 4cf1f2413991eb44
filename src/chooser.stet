// Picks the cheapest complete basket (R6 and R7).
//
// There are up to 12^200 baskets, but only 2^12 sets of suppliers. Once a set is fixed, each part
// is best bought from whoever in the set asks least for it. So the search tries one basket for
// each set.
import ./order { Cents, Days, Part, Quote, Supplier, max_parts, max_suppliers }

part baskets, search_proof

// The cost of a part's whole quantity.
pub type Cost = Int where 0 <= it <= 100_000_000_000

// Where one part is bought, and its lead time. `supplier` is a position in the list of suppliers.
pub data Purchase { supplier: Size, cost: Cost, days: Days }

pub data Basket {
  purchases: List<Purchase>,  // one for each part, in order
  deliveries: List<Size>,     // the positions of the suppliers that are used, in order
  ready: Days,                // the greatest lead time
  total: Int,
}

pub type Choice = basket(Basket) | missing(List<Part>)

// `quotes` has each supplier's counted quote, or an empty one if it has none.
pub fn choose(parts: [Part], suppliers: [Supplier], quotes: [Quote]) -> Choice {
  require parts.size <= max_parts, quotes.size == suppliers.size <= max_suppliers

  // P1: there's a basket exactly when every part has a price, and otherwise the unpriced parts.
  claim (result is :basket(_)) == every part in parts { is_priced(part, quotes) }
  claim if result is :missing(missing) {
    missing == parts.filter(part => not is_priced(part, quotes))
  }

  // P2: it's a basket of quoted prices, it's billed correctly, and it wins over every basket.
  claim if result is :basket(basket) {
    is_basket(parts, quotes, basket.purchases) and is_billed(suppliers, basket)
  }

  claim if result is :basket(basket) {
    every rival: List<Purchase> {
      if is_basket(parts, quotes, rival) { wins_over(suppliers, basket.purchases, rival) }
    }
  }

  // Nobody pays for a delivery that brings nothing, or for one delivery twice.
  claim if result is :basket(basket) {
    every at, supplier in basket.deliveries {
      basket.purchases.any(purchase => purchase.supplier == supplier)
        and not basket.deliveries[..at].has(supplier)
    }
  }

  // It always answers. The search goes one call deeper for each supplier.
  claim terminates
  claim never panics except ["deep recursion"]

  unpriced = parts.filter(part => quotes.all(quote => not quote.prices.has(part.id)))
  if not unpriced.is_empty() { return :missing(unpriced) }

  nothing_yet = List<Purchase?>.filled(parts.size, none)
  :basket(search(parts, suppliers, quotes, 0, nothing_yet) else panic("every part has a price"))
}

// Tries each supplier from `next` on both in and out of the set, and returns the best basket.
// `cheapest` has each part's best offer from the earlier suppliers that are in the set.
fn search(
  parts: [Part],
  suppliers: [Supplier],
  quotes: [Quote],
  next: Size,
  cheapest: [Purchase?],
) -> Basket? {
  require parts.size <= max_parts, quotes.size == suppliers.size
  require next <= suppliers.size <= max_suppliers
  proved require are_offers(parts, quotes, next, cheapest)
  claim if result is some(basket) {
    is_basket(parts, quotes, basket.purchases) and is_billed(suppliers, basket)
  }

  claim every rival: List<Purchase> {
    if is_basket(parts, quotes, rival) and keeps_up_with(next, cheapest, rival) {
      result is some(basket) and wins_over(suppliers, basket.purchases, rival)
    }
  }

  claim if can_complete(parts, quotes, next, cheapest) { result is not none }
  decreases suppliers.size - next

  if next == suppliers.size {
    tried = complete_basket(suppliers, cheapest)
    prove every rival: List<Purchase> {
      if is_basket(parts, quotes, rival) and keeps_up_with(next, cheapest, rival) {
        tried is some(basket) and wins_over(suppliers, basket.purchases, rival)
      }
    } by {
      if tried is some(basket) { undercutting_wins(suppliers, basket.purchases, rival) }
    }

    return tried
  }

  improved = add_offers(parts, suppliers, quotes, next, cheapest)
  prove are_offers(parts, quotes, next + 1, improved)
  prove every rival: List<Purchase> {
    if is_basket(parts, quotes, rival) and keeps_up_with(next, cheapest, rival) {
      keeps_up_with(next + 1, if buys_from(rival, next) { improved } else { cheapest }, rival)
    }
  }

  prove if can_complete(parts, quotes, next, cheapest) {
    can_complete(parts, quotes, next + 1, improved)
  }

  with_next = search(parts, suppliers, quotes, next + 1, improved)
  without_next = search(parts, suppliers, quotes, next + 1, cheapest)
  better_basket(with_next, without_next)
}

fn add_offers(
  parts: [Part],
  suppliers: [Supplier],
  quotes: [Quote],
  supplier: Size,
  cheapest: [Purchase?],
) -> List<Purchase?> {
  proved require cheapest.size == parts.size

  List.filled_by(
    parts.size,
    at => better_offer(cheapest[at], offer(parts[at], suppliers, quotes, supplier)),
  )
}

fn offer(part: Part, suppliers: [Supplier], quotes: [Quote], supplier: Size) -> Purchase? {
  price = try quotes[supplier].prices.get(part.id)
  days = price.days else suppliers[supplier].days
  Purchase { supplier, cost: part.quantity * price.cents, days }
}

// A tie goes to the earlier offer, since its supplier is preferred.
fn better_offer(earlier: Purchase?, later: Purchase?) -> Purchase? {
  first = earlier else return later
  if later is some(second) and second.cost < first.cost { second } else { first }
}

// Returns none if some part has no offer.
fn complete_basket(suppliers: [Supplier], offers: [Purchase?]) -> Basket? {
  require offers.size <= max_parts, suppliers.size <= max_suppliers
  claim (result is not none) == every offered in offers { offered is not none }
  claim if result is some(basket) {
    is_billed(suppliers, basket)
      and basket.purchases.size == offers.size
      and every at in 0..offers.size { offers[at] == basket.purchases[at] }
  }

  var purchases = List<Purchase>(), total = 0, ready: Days = 0
  for offered in offers {
    purchase = try offered
    purchases.push(purchase)
    total += purchase.cost
    ready = max(ready, purchase.days)
  }

  var deliveries = List<Size>()
  for at, supplier in suppliers {
    invariant total == total_of(suppliers[..at], purchases)

    if purchases.any(purchase => purchase.supplier == at) {
      deliveries.push(at)
      total += supplier.fee
    }
  }

  Basket { purchases, deliveries, ready, total }
}

fn better_basket(take one: Basket?, take other: Basket?) -> Basket? {
  proved require if one is some(first) and other is some(second) {
    first.purchases.size == second.purchases.size
  }

  if one is some(first) and other is some(second) {
    return if is_better(second, first) { other } else { one }
  }

  one else other
}

fn is_better(basket: Basket, other: Basket) -> Bool {
  proved require basket.purchases.size == other.purchases.size
  claim if basket.total != other.total { result == (basket.total < other.total) }
  claim if basket.total == other.total {
    if result {
      is_preferred(basket.purchases, other.purchases)
    } else {
      is_preferred(other.purchases, basket.purchases)
    }
  }

  if basket.total != other.total { return basket.total < other.total }

  for at, purchase in basket.purchases {
    rival = other.purchases[at].supplier
    if purchase.supplier != rival { return purchase.supplier < rival }
  }

  false
}
