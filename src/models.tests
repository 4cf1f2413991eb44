// Slow, plain versions of gathering and choosing, which the tests compare the program with.
import ./chooser { Basket, Choice, Cost, Purchase }
import ./gathering { Outcome, Policy, Status }
import ./order { Cents, Part, Quantity, Quote }
import ./playback { Reply }

// Works out R1 to R5 by arithmetic, and returns the outcomes and when gathering ends.
pub fn timetable(policy: Policy, replies: [List<Reply>]) -> (List<Outcome>, Duration) {
  var free_at = List.filled(policy.slots, 0ms), outcomes = List<Outcome>()
  for list in replies {
    free_at.sort()
    var now = free_at[0], status = Status.unasked, calls = 0
    while now < policy.deadline {
      (delay, quote): (Duration, Quote?) = match list.get(calls) else :silent {
        :quote(after, given) => (after, given)
        :failure(after) => (after, none)
        :silent => (24h, none)
      }

      timeout = policy.timeout else 24h
      calls += 1
      status = :late
      now += min(delay, timeout)
      if now >= policy.deadline { break }
      if delay < timeout and quote is some(given) {
        status = :quoted(given)
        break
      }

      if calls == policy.tries {
        status = :failed
        break
      }

      now += 200ms
    }

    free_at[0] = now
    outcomes.push(Outcome { status, calls })
  }

  (outcomes, min(free_at.max() else panic("there's a slot"), policy.deadline))
}

pub fn basket(purchases: [(Size, Cost)], deliveries: [Size], total: Int) -> Choice {
  :basket(Basket {
    purchases: purchases.map(((supplier, cost)) => Purchase { supplier, cost }),
    deliveries,
    total,
  })
}

// The spec's own method: list every basket, and take the least by total and then by suppliers.
pub fn choose_by_listing(quantities: [Quantity], offers: [(Cents, List<Cents?>)]) -> Choice {
  var baskets: List<List<(Size, Cost)>> = [[]], missing = List<Part>()
  for at, quantity in quantities {
    var longer = List<List<(Size, Cost)>>()
    for supplier, (_, prices) in offers {
      price = prices[at] else continue
      for start in baskets { longer.push(start + [(supplier, quantity * price)]) }
    }

    if offers.all(((_, prices)) => prices[at] is none) {
      missing.push(Part { id: "p{at}", quantity })
    }

    baskets = longer
  }

  ranked = baskets.map(lines => {
    sellers = lines.map(line => line.0)
    used = Set.of(sellers).keys().sorted()
    (lines.sum(line => line.1) + used.sum(at => offers[at].0), sellers, lines, used)
  })

  (total, _, lines, used) = ranked.min() else return :missing(missing)
  basket(lines, used, total)
}
