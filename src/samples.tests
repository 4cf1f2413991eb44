// Sample and random inputs that the tests share. Each test says how large its own draws may be.
import random { Rng }
import ./gathering { Policy, Tries }
import ./order { Cents, Days, Part, Price, Quantity, Quote, Supplier, Waiting }
import ./playback { Reply }

// A quote with one price.
pub fn hood_at(cents: Cents, days: Days? = none) -> Quote {
  Quote { prices: Map.of_pairs([("hood", Price { cents, days })]) }
}

// All that the chooser takes but the quotes.
pub data Order { parts: List<Part>, suppliers: List<Supplier>, need: Days?, waiting: Waiting }

// Parts are called p0, p1 and so on, and suppliers s0, s1 and so on.
pub fn random_order(
  edit rng: Rng,
  most_parts: Size,
  most_quantity: Quantity,
  most_suppliers: Size,
  most_fee: Cents,
  most_days: Days,
) -> Order {
  parts = List.filled_by(1 + rng.below(most_parts), at => Part {
    id: "p{at}",
    quantity: 1 + rng.below(most_quantity),
    need: maybe_days(edit rng, most_days),
  })

  suppliers = List.filled_by(rng.below(most_suppliers + 1), at => {
    Supplier { name: "s{at}", fee: rng.below(most_fee + 1), days: rng.below(most_days + 1) }
  })

  waiting = Waiting { per_day: rng.below(3), free_days: rng.below(most_days + 1) }
  Order { parts, suppliers, need: maybe_days(edit rng, most_days), waiting }
}

// About one part in every `skip_one_in` gets no price.
pub fn random_quote(
  edit rng: Rng,
  parts: [Part],
  most_days: Days,
  most_cents: Cents,
  skip_one_in: Size,
) -> Quote {
  var quote = Quote {}
  for part in parts {
    price = Price { cents: rng.below(most_cents + 1), days: maybe_days(edit rng, most_days) }
    if rng.below(skip_one_in) > 0 { quote.prices[part.id] = price }
  }

  quote
}

// Times here and in `random_reply` are multiples of `step`, so that many events fall together.
pub fn random_policy(edit rng: Rng, step: Duration, most_tries: Tries) -> Policy {
  Policy {
    deadline: step * (1 + rng.below(30)),
    timeout: if rng.below(3) == 0 { none } else { step * (1 + rng.below(6)) },
    slots: 1 + rng.below(if rng.below(2) == 0 { 3 } else { 12 }),
    tries: 1 + rng.below(most_tries),
  }
}

// A reply comes within `most_steps`. For each silence, there are two failures, two busy answers and
// `quote_weight` replies that give `quote`.
pub fn random_reply(
  edit rng: Rng,
  take quote: Quote,
  step: Duration,
  most_steps: Size,
  quote_weight: Size,
) -> Reply {
  delay = step * rng.below(most_steps + 1)
  match rng.below(5 + quote_weight) {
    0 => :silent
    1 | 2 => :failure(delay)
    3 | 4 => :busy(delay, wait: step * rng.below(7))
    else => :quote(delay, quote)
  }
}

// Draws one of the file's optional numbers of days.
fn maybe_days(edit rng: Rng, most_days: Days) -> Days? {
  if rng.below(2) == 0 { none } else { rng.below(most_days + 1) }
}
