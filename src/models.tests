// Slow, plain versions of gathering, choosing and the report, which the tests compare the program
// with.
import server/scenarios { CommandResult }
import ./chooser { Basket, Choice, Offer, Shortage }
import ./gathering { Outcome, Policy, Status }
import ./order { Days, Part, Quote, Supplier, Waiting }
import ./playback { Reply }
import ./sketches { Sketch }

// Works out R1 to R5, R13 and R14 by arithmetic, and returns the outcomes and when gathering ends.
pub fn timetable(policy: Policy, replies: [List<Reply>]) -> (List<Outcome>, Duration) {
  var free_at = List.filled(policy.slots, 0ms), outcomes = List<Outcome>()
  for list in replies {
    free_at.sort()
    var now = free_at[0], status = Status.unasked, calls = 0
    while now < policy.deadline {
      reply = list.get(calls) else :silent
      delay = match reply {
        :quote(after, _) | :busy(after, _) | :failure(after) => after
        :silent => 24h
      }

      timeout = policy.timeout else 24h
      calls += 1
      status = :late
      now += min(delay, timeout)
      if now >= policy.deadline { break }
      if delay < timeout and reply is :quote(_, given) {
        status = :quoted(given)
        break
      }

      if calls == policy.tries {
        status = :failed
        break
      }

      if delay < timeout and reply is :busy(_, wait) {
        if now + wait >= policy.deadline { break }
        now += wait
      } else {
        now += 200ms
      }
    }

    free_at[0] = now
    outcomes.push(Outcome { status, calls })
  }

  (outcomes, min(free_at.max() else panic("there's a slot"), policy.deadline))
}

// The spec's own method: list every basket, and take the least by total, READY and suppliers.
pub fn choose_by_listing(
  parts: [Part],
  suppliers: [Supplier],
  quotes: [Quote],
  need: Days?,
  waiting: Waiting,
) -> Choice {
  var listed: List<List<Offer>> = [[]], shortages = List<Shortage>()
  for part in parts {
    var offers = List<Offer>()
    for supplier, quote in quotes {
      price = quote.prices.get(part.id) else continue
      days = if price.days is some(own) { own } else { suppliers[supplier].days }
      offers.push(Offer { supplier, cost: part.quantity * price.cents, days })
    }

    limit = if part.need is none { need } else { part.need }
    usable = offers.filter(offer => not (limit is some(days) and offer.days > days))
    if usable.is_empty() {
      // The sorts are stable, so the last one counts most.
      ranked = offers.sorted_by(offer => offer.cost).sorted_by(offer => offer.days)
      shortages.push(Shortage { part, soonest: ranked.first() })
    }

    listed = listed.flat_map(start => usable.map(offer => start + [offer]))
  }

  baskets = listed.map(purchases => bill(suppliers, waiting, purchases))
  best = baskets.min_by(basket => {
    (basket.total, basket.ready, basket.purchases.map(bought => bought.supplier))
  })

  :basket(best else return :short(shortages))
}

fn bill(suppliers: [Supplier], waiting: Waiting, purchases: [Offer]) -> Basket {
  deliveries = Set.of(purchases.map(bought => bought.supplier)).keys().sorted()
  ready = purchases.map(bought => bought.days).max() else panic("there's a part")
  waiting_cost = if ready > waiting.free_days {
    waiting.per_day * (ready - waiting.free_days)
  } else {
    0
  }

  total =
    purchases.sum(bought => bought.cost) + deliveries.sum(at => suppliers[at].fee) + waiting_cost
  Basket { purchases, deliveries, ready, waiting_cost, total }
}

// What the command should print and how long it should take, by the models above alone.
pub fn expected_run(sketch: Sketch) -> (CommandResult, Duration) {
  (outcomes, took) = timetable(sketch.policy, sketch.replies)
  var stdout = "", quotes = List<Quote>()
  for at, outcome in outcomes {
    (word, counted): (Str, Quote) = match outcome.status {
      :quoted(quote) => ("quoted", quote)
      :failed => ("failed", Quote {})
      :late => ("late", Quote {})
      :unasked => ("unasked", Quote {})
    }

    stdout.add("supplier s{at} {word} {outcome.calls}\n")
    quotes.push(counted)
  }

  match choose_by_listing(sketch.parts, sketch.suppliers, quotes, sketch.need, sketch.waiting) {
    :basket(basket) => {
      for at, bought in basket.purchases {
        stdout.add("buy p{at} {sketch.parts[at].quantity} s{bought.supplier} {bought.cost}\n")
      }

      for at in basket.deliveries { stdout.add("delivery s{at} {sketch.suppliers[at].fee}\n") }
      for at, bought in basket.purchases {
        if bought.days != 0 { stdout.add("arrives p{at} {bought.days}\n") }
      }

      if basket.ready != 0 { stdout.add("ready {basket.ready} {basket.waiting_cost}\n") }
      (CommandResult { stdout: "{stdout}total {basket.total}\n" }, took)
    }
    :short(shortages) => {
      for shortage in shortages {
        stdout.add(match shortage.soonest {
          none => "missing {shortage.part.id}\n"
          some(offer) => "slow {shortage.part.id} s{offer.supplier} {offer.days} {offer.cost}\n"
        })
      }

      (CommandResult { exit_code: 3, stdout }, took)
    }
  }
}
