import random
import ./models { choose_by_listing }
import ./samples { Order, hood_at, random_order, random_quote }

// Parts are called p0, p1 and so on. Each supplier is its fee and its price for each part.
fn choose_among(quantities: [order.Quantity], offers: [(Cents, List<Cents?>)]) -> Choice {
  parts = List.filled_by(quantities.size, at => Part { id: "p{at}", quantity: quantities[at] })
  suppliers = List.filled_by(offers.size, at => Supplier { name: "s{at}", fee: offers[at].0 })
  quotes = offers.map(((_, prices)) => {
    var quote = Quote {}
    for at, price in prices {
      if price is some(cents) { quote.prices["p{at}"] = order.Price { cents } }
    }

    quote
  })

  choose(parts, suppliers, quotes, none, Waiting {})
}

// A basket whose parts all come at once.
fn basket(purchases: [(Size, Cost)], deliveries: [Size], total: Int) -> Choice {
  :basket(Basket {
    purchases: purchases.map(((supplier, cost)) => Offer { supplier, cost, days: 0 }),
    deliveries,
    ready: 0,
    waiting_cost: 0,
    total,
  })
}

fn missing(parts: [Part]) -> Choice { :short(parts.map(part => Shortage { part, soonest: none })) }

test "a second delivery fee can outweigh a cheaper part" {
  expect choose_among([1, 1], [(500, [10000, 5000]), (900, [none, 4500])])
    == basket([(0, 10000), (0, 5000)], [0], 15500)
}

test "a large enough quantity pays for a second delivery" {
  expect choose_among([1, 2], [(500, [10000, 5000]), (900, [none, 4500])])
    == basket([(0, 10000), (1, 9000)], [0, 1], 20400)
}

test "a tie is decided at the first part that differs" {
  // Suppliers 1 and 2 together cost as much as 3 and 0, which has the most preferred of all.
  expect choose_among([1, 1], [(2, [none, 1]), (1, [2, none]), (1, [none, 2]), (2, [1, none])])
    == basket([(1, 2), (0, 1)], [0, 1], 6)

  // Fewer deliveries don't win a tie.
  expect choose_among([1, 1], [(0, [5, none]), (0, [5, 5])]) == basket([(0, 5), (1, 5)], [0, 1], 10)
}

test "a price of zero is a price" {
  expect choose_among([7], [(0, [none]), (0, [0])]) == basket([(1, 0)], [1], 0)
}

test "only the parts that nobody priced are missing" {
  expect choose_among([1, 2, 3], [(0, [none, 4, none])])
    == missing([Part { id: "p0", quantity: 1 }, Part { id: "p2", quantity: 3 }])
  expect choose_among([1], []) == missing([Part { id: "p0", quantity: 1 }])
}

test "a slow part's offers rank by days, then cost, then preference, and never by fees" {
  part = Part { id: "hood", quantity: 2, need: 0 }
  offers: List<(Cents, Days, Cents)> = [(0, 2, 1), (0, 1, 9), (900, 1, 8), (0, 1, 8)]
  suppliers = offers.map(((fee, days, _)) => Supplier { name: "s", fee, days })
  quotes = offers.map(((_, _, cents)) => hood_at(cents))
  expect choose([part], suppliers, quotes, none, Waiting {})
    == :short([Shortage { part, soonest: Offer { supplier: 2, cost: 16, days: 1 } }])
}

// Amounts are tiny, so that ties are common.
test "the choice is the one found by listing every basket" (seed: Int) {
  var rng = random.new(seed)
  most_days: Days = each(0, 3, 365)
  for _ in 0..20 {
    Order { parts, suppliers, need, waiting } = random_order(
      edit rng,
      most_parts: 4,
      most_quantity: 2,
      most_suppliers: 5,
      most_fee: 3,
      most_days: most_days,
    )
    quotes = suppliers.map(_ => {
      random_quote(edit rng, parts, most_days, most_cents: 2, skip_one_in: 4)
    })

    expect choose(parts, suppliers, quotes, need, waiting)
      == choose_by_listing(parts, suppliers, quotes, need, waiting)
  }
}
