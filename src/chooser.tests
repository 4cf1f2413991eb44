import random
import ./models { basket, choose_by_listing }

// Parts are called p0, p1 and so on. Each supplier is its fee and its price for each part.
fn choose_among(quantities: [order.Quantity], offers: [(Cents, List<Cents?>)]) -> Choice {
  parts = List.filled_by(quantities.size, at => Part { id: "p{at}", quantity: quantities[at] })
  suppliers = List.filled_by(offers.size, at => Supplier { name: "s{at}", fee: offers[at].0 })
  quotes = offers.map(((_, prices)) => {
    var quote = Quote {}
    for at, price in prices {
      if price is some(cents) { quote.prices["p{at}"] = cents }
    }

    quote
  })

  choose(parts, suppliers, quotes)
}

test "a second delivery fee can outweigh a cheaper part" {
  expect choose_among([1, 1], [(500, [10000, 5000]), (900, [none, 4500])])
    == basket([(0, 10000), (0, 5000)], [0], 15500)
}

test "a large enough quantity pays for a second delivery" {
  expect choose_among([1, 2], [(500, [10000, 5000]), (900, [none, 4500])])
    == basket([(0, 10000), (1, 9000)], [0, 1], 20400)
}

test "a tie is decided at the first part that differs" {
  // Suppliers 1 and 2 together cost as much as 3 and 0, which has the most preferred of all.
  expect choose_among([1, 1], [(2, [none, 1]), (1, [2, none]), (1, [none, 2]), (2, [1, none])])
    == basket([(1, 2), (0, 1)], [0, 1], 6)

  // Fewer deliveries don't win a tie.
  expect choose_among([1, 1], [(0, [5, none]), (0, [5, 5])]) == basket([(0, 5), (1, 5)], [0, 1], 10)
}

test "a price of zero is a price" {
  expect choose_among([7], [(0, [none]), (0, [0])]) == basket([(1, 0)], [1], 0)
}

test "only the parts that nobody priced are missing" {
  expect choose_among([1, 2, 3], [(0, [none, 4, none])])
    == :missing([Part { id: "p0", quantity: 1 }, Part { id: "p2", quantity: 3 }])
  expect choose_among([1], []) == :missing([Part { id: "p0", quantity: 1 }])
}

// Amounts are tiny, so that ties are common.
test "the choice is the one found by listing every basket" (seed: Int) {
  var rng = random.new(seed)
  for _ in 0..20 {
    quantities = List<order.Quantity>.filled_by(1 + rng.below(4), _ => 1 + rng.below(2))
    offers = List<(Cents, List<Cents?>)>.filled_by(
      rng.below(6),
      _ => (
        rng.below(4),
        List<Cents?>.filled_by(quantities.size, _ => if rng.below(4) == 0 {
          none
        } else {
          rng.below(3)
        }),
      ),
    )
    expect choose_among(quantities, offers) == choose_by_listing(quantities, offers)
  }
}
