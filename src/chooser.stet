// Picks the cheapest complete basket (R6 and R7).
//
// There are up to 12^200 baskets, but only 2^12 sets of suppliers. Once a set is fixed, each part
// is best bought from whoever in the set asks least for it. So the search tries one basket for
// each set.
import ./order { Cents, Part, Quote, Supplier }

// The cost of a part's whole quantity.
pub type Cost = Int where 0 <= it <= 100_000_000_000

// Where one part is bought. `supplier` is a position in the list of suppliers.
pub data Purchase { supplier: Size, cost: Cost }

pub data Basket {
  purchases: List<Purchase>,  // one for each part, in order
  deliveries: List<Size>,     // the positions of the suppliers that are used, in order
  total: Int,
}

pub type Choice = basket(Basket) | missing(List<Part>)

// `quotes` has each supplier's counted quote, or an empty one if it has none.
pub fn choose(parts: [Part], suppliers: [Supplier], quotes: [Quote]) -> Choice {
  require quotes.size == suppliers.size

  unpriced = parts.filter(part => quotes.all(quote => not quote.prices.has(part.id)))
  if not unpriced.is_empty() { return :missing(unpriced) }

  nothing_yet = List<Purchase?>.filled(parts.size, none)
  :basket(search(parts, suppliers, quotes, 0, nothing_yet) else panic("every part has a price"))
}

// Tries each supplier from `next` on both in and out of the set, and returns the best basket.
// `cheapest` has each part's best offer from the earlier suppliers that are in the set.
fn search(
  parts: [Part],
  suppliers: [Supplier],
  quotes: [Quote],
  next: Size,
  cheapest: [Purchase?],
) -> Basket? {
  if next == suppliers.size { return complete_basket(suppliers, cheapest) }

  improved = add_offers(parts, quotes[next], next, cheapest)
  better_basket(
    search(parts, suppliers, quotes, next + 1, improved),
    search(parts, suppliers, quotes, next + 1, cheapest),
  )
}

fn add_offers(
  parts: [Part],
  quote: Quote,
  supplier: Size,
  cheapest: [Purchase?],
) -> List<Purchase?> {
  List.filled_by(parts.size, at => better_offer(cheapest[at], offer(parts[at], quote, supplier)))
}

fn offer(part: Part, quote: Quote, supplier: Size) -> Purchase? {
  price = try quote.prices.get(part.id)
  Purchase { supplier, cost: part.quantity * price }
}

// A tie goes to the earlier offer, since its supplier is preferred.
fn better_offer(earlier: Purchase?, later: Purchase?) -> Purchase? {
  first = earlier else return later
  if later is some(second) and second.cost < first.cost { second } else { first }
}

// Returns none if some part has no offer.
fn complete_basket(suppliers: [Supplier], offers: [Purchase?]) -> Basket? {
  var purchases = List<Purchase>(), total = 0
  for offered in offers {
    purchase = try offered
    purchases.push(purchase)
    total += purchase.cost
  }

  var deliveries = List<Size>()
  for at, supplier in suppliers {
    if purchases.any(purchase => purchase.supplier == at) {
      deliveries.push(at)
      total += supplier.fee
    }
  }

  Basket { purchases, deliveries, total }
}

fn better_basket(take one: Basket?, take other: Basket?) -> Basket? {
  if one is some(first) and other is some(second) {
    return if is_better(second, first) { other } else { one }
  }

  one else other
}

fn is_better(basket: Basket, other: Basket) -> Bool {
  if basket.total != other.total { return basket.total < other.total }

  for at, purchase in basket.purchases {
    rival = other.purchases[at].supplier
    if purchase.supplier != rival { return purchase.supplier < rival }
  }

  false
}
