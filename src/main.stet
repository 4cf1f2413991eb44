// quotes SCENARIO
//
// Asks suppliers for quotes, and prints the cheapest complete basket among those that came in time.
must only panic explicitly

import io
import ./chooser
import ./gathering { Outcome }
import ./order { Quote }
import ./playback { Player, Replies }
import ./report
import ./scenario
import ./suppliers { Suppliers }

// P4: only gathering sleeps or starts tasks, so no timer or supplier holds up the exit after it.
claim never uses tasks except [gathering.gather]
claim never uses Timer except [gathering.gather]

fn main() -> u8 {
  // Nobody is called until the whole file has been accepted, and then just as it says.
  claim never uses Suppliers except [gathering.gather]
  claim gathering.gather.calls.size <= 1
  claim before scenario.parse(parsed) {
    any io.read(_, _) returned bytes { parsed == bytes }
  }

  claim before gathering.gather(policy, parts, suppliers) {
    last scenario.parse returned read
      and policy == read.policy
      and parts == read.parts
      and suppliers == read.suppliers
  }

  // The chooser gets that order, all of each quoted supplier's prices, and nobody else's.
  claim before chooser.choose(parts, suppliers, quotes, _, _) {
    any gathering.gather(_, ordered, asked) returned gathered {
      parts == ordered and suppliers == asked and are_counted(gathered, quotes)
    }
  }

  // It gets the file's settings too.
  claim before chooser.choose(_, _, _, need, waiting) {
    last scenario.parse returned read and need == read.need and waiting == read.waiting
  }

  // What's printed is the report on those outcomes and that choice, and the exit code agrees.
  claim before report.render(parts, suppliers, reported, shown) {
    (any gathering.gather(_, _, _) returned gathered { identical(reported, gathered) })
      and any chooser.choose(ordered, asked, _, _, _) returned chosen {
        parts == ordered and suppliers == asked and shown == chosen
      }
  }

  claim if result is 0 | 3 {
    any report.render(_, _, _, shown) returned text {
      io.printed() == text.bytes and (result == 0) == (shown is :basket(_))
    }
  }

  // A file that's accepted gets an answer, and a refusal calls nobody and prints nothing.
  claim (result is 0 | 3 | 101) == (scenario.parse returned _)
  claim if result is not 0 | 3 | 101 {
    result is 1 | 2 and gathering.gather never called and io.printed() == []
  }

  // Nothing is refused without a reason.
  claim if result is 1 { io.read failed _ }
  claim if result is 2 {
    scenario.parse failed _ or any Env.args() returned arguments { arguments.size != 1 }
  }

  [file] = Env.args() else return io.report(2, "usage: quotes SCENARIO")
  contents = io.read("{file}") catch e { return io.report(1, "cannot read: {e}") }
  given = scenario.parse(contents) catch e { return io.report(2, "malformed: {e}") }

  outcomes = with Replies = take given.script, Suppliers = Player {} {
    gathering.gather(given.policy, given.parts, given.suppliers)
  }

  quotes = outcomes.map(outcome => outcome.counted_quote())
  choice = chooser.choose(given.parts, given.suppliers, quotes, given.need, given.waiting)
  Stdout.write(report.render(given.parts, given.suppliers, outcomes, choice))

  // Flushing here keeps lost output from passing for a complete answer, whichever code is due.
  if Stdout.flush() is :failed(_) { return io.report(101, "the output is incomplete") }
  if choice is :basket(_) { 0 } else { 3 }
}

spec fn are_counted(outcomes: [Outcome], quotes: [Quote]) -> Bool {
  quotes.size == outcomes.size and every at, outcome in outcomes {
    if outcome.status is :quoted(quote) {
      identical(quotes[at], quote)
    } else {
      quotes[at].prices.is_empty()
    }
  }
}
