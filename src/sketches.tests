// Draws whole scenarios, and writes each as a file for the command to read.
import random
import ./gathering { Policy }
import ./order { Days, Part, Supplier, Waiting }
import ./playback { Reply }
import ./samples { Order, random_order, random_policy, random_quote, random_reply }

// A scenario whose parts are called p0, p1 and so on, and whose suppliers are s0, s1 and so on.
pub data Sketch {
  policy: Policy,
  parts: List<Part>,
  suppliers: List<Supplier>,
  replies: List<List<Reply>>,
  need: Days?,
  waiting: Waiting,
}

// Quotes are patchy, so that baskets are split and parts go missing.
pub fn random_sketch(seed: Int, most_days: Days) -> Sketch {
  var rng = random.new(seed)
  policy = random_policy(edit rng, step: 100ms, most_tries: 5)
  Order { parts, suppliers, need, waiting } = random_order(
    edit rng,
    most_parts: 5,
    most_quantity: 3,
    most_suppliers: 12,
    most_fee: 4,
    most_days: most_days,
  )
  replies = suppliers.map(_ => List<Reply>.filled_by(rng.below(6), _ => {
    quote = random_quote(edit rng, parts, most_days, most_cents: 11, skip_one_in: 2)
    random_reply(edit rng, quote, step: 100ms, most_steps: 4, quote_weight: 4)
  }))

  Sketch { policy, parts, suppliers, replies, need, waiting }
}

pub fn Sketch.file(self) -> Text {
  var text = "deadline {@policy.deadline.ms()}\nslots {@policy.slots}\ntries {@policy.tries}\n"
  if @policy.timeout is some(timeout) { text.add("timeout {timeout.ms()}\n") }
  if @need is some(days) { text.add("need {days}\n") }
  if @waiting != Waiting {} {
    text.add("waiting {@waiting.per_day} {@waiting.free_days}\n")
  }

  for part in @parts {
    text.add("part {part.id} {part.quantity}{days_after(" need ", part.need)}\n")
  }

  for at, supplier in @suppliers {
    usual = if supplier.days > 0 { " days {supplier.days}" } else { "" }
    text.add("supplier s{at} {supplier.fee}{usual}\n")
    for reply in @replies[at] { text.add("reply s{at} {reply_words(reply)}\n") }
  }

  text
}

fn days_after(prefix: Str, days: Days?) -> Text {
  if days is some(given) { "{prefix}{given}" } else { "" }
}

fn reply_words(reply: Reply) -> Text {
  match reply {
    :silent => "silent"
    :failure(delay) => "{delay.ms()} fail"
    :busy(delay, wait) => "{delay.ms()} busy {wait.ms()}"
    :quote(delay, quote) => {
      prices = quote.prices.map((id, price) => " {id}={price.cents}{days_after("@", price.days)}")
      "{delay.ms()} quote{prices.join("")}"
    }
  }
}
