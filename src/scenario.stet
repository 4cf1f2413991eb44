// Reads a scenario file, and refuses any breach of its form.
import ./gathering { Policy, Slots, Tries, max_slots, max_tries }
import ./order {
  Cents, Days, Part, Price, Quantity, Quote, Supplier, Waiting, max_parts, max_suppliers,
}
import ./playback { Reply, Script }

const max_ms = 600_000
const name_bytes = ascii_set_where(c => c is 'a'..='z' | 'A'..='Z' | '0'..='9' | '-')

pub data Scenario {
  policy: Policy,
  parts: List<Part>,
  suppliers: List<Supplier>,
  need: Days?,
  waiting: Waiting,
  script: Script,
}

pub table Problem    | message: LogLine {
  unknown_line       | "not a setting, a part, a supplier or a reply"
  bad_name           | "an ID or a name isn't letters, digits and hyphens"
  bad_number         | "a number isn't digits within its limits"
  bad_price          | "a price isn't written as ID=PRICE"
  repeated_setting   | "this setting was given before"
  repeated_part      | "this part was declared before"
  repeated_supplier  | "this supplier was declared before"
  repeated_price     | "this quote prices a part twice"
  unknown_part       | "a part has to be declared before it's quoted"
  unknown_supplier   | "a supplier has to be declared before its replies"
  too_many_parts     | "there are too many parts"
  too_many_suppliers | "there are too many suppliers"
  no_deadline        | "there's no deadline"
  no_parts           | "there are no parts"
}

// There's no line number if the problem is that a line is missing.
pub data Malformed { problem: Problem, line_number: Int? = none }

pub Malformed is Shown {
  fn text(self) -> LogLine {
    if @line_number is some(number) {
      "line {number}: {@problem.message}"
    } else {
      @problem.message
    }
  }
}

pub fn parse(contents: [u8]) -> Scenario {
  // What's accepted is within the limits that the chooser needs.
  claim if succeeds {
    1 <= result.parts.size <= 200 and result.suppliers.size <= 12
  }

  // Calls go by name and prices by ID, so a repeat would double a supplier's calls or a purchase.
  claim if succeeds {
    have_own_ids(result.parts) and have_own_names(result.suppliers)
  }

  // Any file is either read or refused.
  claim terminates
  claim never panics

  var draft = Draft {}, rest = contents, line_number = 0
  while not rest.is_empty() {
    (line, after) = cut_line(rest)
    rest = after
    line_number += 1
    draft.add_line(line) catch problem { fail Malformed { problem, line_number } }
  }

  draft.finish() catch problem { fail Malformed { problem } }
}

spec fn have_own_ids(parts: [Part]) -> Bool {
  every at, part in parts {
    every earlier in 0..at { parts[earlier].id != part.id }
  }
}

spec fn have_own_names(suppliers: [Supplier]) -> Bool {
  every at, supplier in suppliers {
    every earlier in 0..at { suppliers[earlier].name != supplier.name }
  }
}

// Returns the first line and the rest. A CR is only part of a line's end if an LF follows it.
fn cut_line(contents: [u8]) -> ([u8], [u8]) {
  (line, some(rest)) = contents.cut('\n') else return (contents, [])
  (line.strip_suffix("\r") else line, rest)
}

// What the lines so far have declared.
type Draft {
  deadline: Duration? = none,
  timeout: Duration? = none,
  slots: Slots? = none,
  tries: Tries? = none,
  need: Days? = none,
  waiting: Waiting? = none,
  parts: Map<Text, Part> = Map(),
  suppliers: Map<Text, Supplier> = Map(),
  script: Script = Script(),
}
  claim @parts.size <= max_parts, every id, part in @parts { part.id == id }
  claim @suppliers.size <= max_suppliers,
    every name, supplier in @suppliers { supplier.name == name }

fn Draft.add_line(edit self, line: [u8]) fails Problem {
  text = line.utf8() else fail :unknown_line
  words = text.split(' ').filter(word => not word.is_empty())
  match words {
    [] => {}
    ["deadline", ms] => set_once(edit @deadline, parse_time(ms, at_least: 1))
    ["timeout", ms] => set_once(edit @timeout, parse_time(ms, at_least: 1))
    ["slots", n] => set_once(edit @slots, Slots.of(parse_number(n)) else fail :bad_number)
    ["tries", n] => set_once(edit @tries, Tries.of(parse_number(n)) else fail :bad_number)
    ["need", days] => set_once(edit @need, parse_days(days))
    ["waiting", cents, free] => {
      set_once(edit @waiting, Waiting { per_day: parse_cents(cents), free_days: parse_days(free) })
    }
    ["part", id, quantity] => @add_part(id, quantity, need: none)
    ["part", id, quantity, "need", days] => @add_part(id, quantity, parse_days(days))
    ["supplier", name, fee] => @add_supplier(name, fee, days: 0)
    ["supplier", name, fee, "days", days] => @add_supplier(name, fee, parse_days(days))
    ["reply", name, ..] => @add_reply(name, words[2..])
    else => fail :unknown_line
  }
}

fn Draft.add_part(edit self, id: Str, quantity: Str, need: Days?) fails Problem {
  // A repeat is refused, and never replaces the first.
  claim if (old @parts).has(id) { fails }

  if not is_name(id) { fail :bad_name }
  if @parts.has(id) { fail :repeated_part }
  if @parts.size == max_parts { fail :too_many_parts }
  @parts[id] = Part {
    id,
    quantity: Quantity.of(parse_number(quantity)) else fail :bad_number,
    need,
  }
}

fn Draft.add_supplier(edit self, name: Str, fee: Str, days: Days) fails Problem {
  claim if (old @suppliers).has(name) { fails }

  if not is_name(name) { fail :bad_name }
  if @suppliers.has(name) { fail :repeated_supplier }
  if @suppliers.size == max_suppliers { fail :too_many_suppliers }
  @suppliers[name] = Supplier { name, fee: parse_cents(fee), days }
}

fn Draft.add_reply(edit self, name: Str, words: [Str]) fails Problem {
  if not @suppliers.has(name) { fail :unknown_supplier }
  reply: Reply = match words {
    ["silent"] => :silent
    [ms, "fail"] => :failure(parse_time(ms, at_least: 0))
    [ms, "busy", wait] => :busy(parse_time(ms, at_least: 0), parse_time(wait, at_least: 0))
    [ms, "quote", ..] => :quote(parse_time(ms, at_least: 0), @parse_quote(words[2..]))
    else => fail :unknown_line
  }

  // Reply lines are unlimited, so don't keep those that no call can reach.
  if @script.reply_count(name) < max_tries { @script.add(name, reply) }
}

fn Draft.parse_quote(self, words: [Str]) -> Quote fails Problem {
  var quote = Quote {}
  for word in words {
    (id, some(price)) = word.cut('=') else fail :bad_price
    if not @parts.has(id) { fail :unknown_part }
    if quote.prices.has(id) { fail :repeated_price }
    quote.prices[id] = parse_price(price)
  }

  quote
}

fn Draft.finish(take self) -> Scenario fails Problem {
  deadline = @deadline else fail :no_deadline
  if @parts.is_empty() { fail :no_parts }
  Scenario {
    policy: Policy {
      deadline,
      timeout: @timeout,
      slots: @slots else max_slots,
      tries: @tries else 1,
    },
    parts: @parts.values(),
    suppliers: @suppliers.values(),
    need: @need,
    waiting: @waiting else Waiting {},
    script: @script,
  }
}

fn set_once<T>(edit setting: T?, take value: T) fails Problem {
  if setting is not none { fail :repeated_setting }
  setting = value
}

fn is_name(word: Str) -> Bool { word.bytes.all(byte => name_bytes.has(byte)) }

fn parse_number(word: Str) -> Int fails Problem { word.parse_digits(10) else fail :bad_number }

fn parse_cents(word: Str) -> Cents fails Problem {
  Cents.of(parse_number(word)) else fail :bad_number
}

fn parse_days(word: Str) -> Days fails Problem { Days.of(parse_number(word)) else fail :bad_number }

// Reads PRICE or PRICE@DAYS.
fn parse_price(word: Str) -> Price fails Problem {
  (cents, some(days)) = word.cut('@') else return Price { cents: parse_cents(word) }
  Price { cents: parse_cents(cents), days: parse_days(days) }
}

fn parse_time(word: Str, at_least: Int) -> Duration fails Problem {
  ms = parse_number(word)
  if ms < at_least or ms > max_ms { fail :bad_number }
  Duration.from_ms(ms)
}
