// Writes the program's output.
import ./chooser { Basket, Choice, Shortage }
import ./gathering { Outcome, Status }
import ./order { Part, Supplier }

pub fn render(parts: [Part], suppliers: [Supplier], outcomes: [Outcome], choice: Choice) -> Text {
  proved require outcomes.size == suppliers.size
  proved require if choice is :basket(basket) { is_for(parts, suppliers, basket) }
  proved require if choice is :short(shortages) {
    every shortage in shortages {
      if shortage.soonest is some(offer) { offer.supplier < suppliers.size }
    }
  }

  var text = ""
  for at, outcome in outcomes {
    text.add("supplier {suppliers[at].name} {status_word(outcome.status)} {outcome.calls}\n")
  }

  match choice {
    :basket(basket) => text.add(basket_lines(parts, suppliers, basket))
    :short(shortages) => for shortage in shortages { text.add(shortage_line(suppliers, shortage)) }
  }

  text
}

// The basket has a purchase for each of these parts, and names only these suppliers.
spec fn is_for(parts: [Part], suppliers: [Supplier], basket: Basket) -> Bool {
  basket.purchases.size == parts.size
    and (every purchase in basket.purchases { purchase.supplier < suppliers.size })
    and every at in basket.deliveries { at < suppliers.size }
}

table status_word(status: Status) -> Str {
  :quoted(_) => "quoted"
  :failed    => "failed"
  :late      => "late"
  :unasked   => "unasked"
}

fn basket_lines(parts: [Part], suppliers: [Supplier], basket: Basket) -> Text {
  proved require is_for(parts, suppliers, basket)

  var text = ""
  for at, part in parts {
    purchase = basket.purchases[at]
    text.add("buy {part.id} {part.quantity} {suppliers[purchase.supplier].name} {purchase.cost}\n")
  }

  for at in basket.deliveries {
    text.add("delivery {suppliers[at].name} {suppliers[at].fee}\n")
  }

  for at, part in parts {
    days = basket.purchases[at].days
    if days > 0 { text.add("arrives {part.id} {days}\n") }
  }

  if basket.ready > 0 { text.add("ready {basket.ready} {basket.waiting_cost}\n") }
  text.add("total {basket.total}\n")
  text
}

fn shortage_line(suppliers: [Supplier], shortage: Shortage) -> Text {
  proved require if shortage.soonest is some(offer) { offer.supplier < suppliers.size }

  offer = shortage.soonest else return "missing {shortage.part.id}\n"
  "slow {shortage.part.id} {suppliers[offer.supplier].name} {offer.days} {offer.cost}\n"
}
