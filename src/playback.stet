// Plays the suppliers from a scenario's replies.
import ./order { Part, Quote }
import ./suppliers { Suppliers }
import ./waits

pub type Reply =
  | quote(delay: Duration, Quote)
  | busy(delay: Duration, wait: Duration)
  | failure(delay: Duration)
  | silent

// The replies that each supplier has yet to play, by its name.
pub type Script { replies: Map<Text, Deque<Reply>> = Map() }

pub fn Script.new() -> Script { Script {} }

pub fn Script.add(edit self, name: Str, take reply: Reply) {
  @replies.get_or_insert(name, Deque()).push_back(reply)
}

pub fn Script.reply_count(self, name: Str) -> Size { @replies.get(name)?.size else 0 }

fn Script.next_reply(edit self, name: Str) -> Reply {
  edit replies = @replies.get(name) else return :silent
  replies.pop_front() else :silent
}

// A Player waits, so what it changes has to be kept apart from it.
pub shared port Replies = Script { next_reply }

pub data Player {}

pub Player is Suppliers {
  fn ask(self, name: Str, _parts: [Part]) -> Suppliers.ask {
    (delay, answer): (Duration, Suppliers.ask) = match Replies.next_reply(name) {
      :quote(after, quote) => (after, :quote(quote))
      :busy(after, wait) => (after, :busy(wait))
      :failure(after) => (after, :failed)
      :silent => (forever, :timed_out)
    }

    if waits.sleep(delay) { answer } else { :canceled }
  }
}
