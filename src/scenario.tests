import ./samples { hood_at }

const start = "deadline 500\npart hood 1\nsupplier acme 0\n"

fn problem_in(contents: [u8]) -> Problem? {
  _ = parse(contents) catch e { return e.problem }
  none
}

// The problem with one more line, in a file that declares hood and acme.
fn problem_with(line: Str) -> Problem? { problem_in("{start}{line}") }

test "every kind of line is read, in any order" {
  scenario = parse("""
    supplier zed 007
    tries 10
    part hood-2 1000
    reply zed 0 fail
    supplier Zed 100000000
    part Lamp 1 need 0
    reply zed 600000 quote Lamp=0 hood-2=100000000
    timeout 1
    reply Zed silent
    reply Zed 5 quote
    slots 3
    need 365
    waiting 100000000 365
    deadline 600000
    """)
  var script = Script()
  script.add("zed", :failure(0ms))
  script.add("zed", :quote(10m, Quote {
    prices: Map.of_pairs([("Lamp", Price { cents: 0 }), ("hood-2", Price { cents: 100_000_000 })]),
  }))

  script.add("Zed", :silent)
  script.add("Zed", :quote(5ms, Quote {}))
  expect scenario == Scenario {
    policy: Policy { deadline: 10m, timeout: 1ms, slots: 3, tries: 10 },
    parts: [Part { id: "hood-2", quantity: 1000 }, Part { id: "Lamp", quantity: 1, need: 0 }],
    suppliers: [Supplier { name: "zed", fee: 7 }, Supplier { name: "Zed", fee: 100_000_000 }],
    need: 365,
    waiting: Waiting { per_day: 100_000_000, free_days: 365 },
    script,
  }
}

test "a supplier and a price may each have a lead time" {
  days: Days = each(0, 7, 365)
  scenario = parse("{start}supplier bolt 5 days {days}\nreply bolt 0 quote hood=9@0{days}")
  var script = Script()
  script.add("bolt", :quote(0ms, hood_at(9, days)))
  expect scenario.suppliers.map(supplier => supplier.days) == [0, days]
  expect scenario.script == script
}

test "a busy reply has a delay and then a wait" {
  (ms, wait) = (each(0, 7, 600_000), each(0, 9, 600_000))
  var script = Script()
  script.add("acme", :busy(delay: 1ms * ms, wait: 1ms * wait))
  expect parse("{start}reply acme {ms} busy {wait}").script == script
}

test "settings have defaults" {
  expect parse(start).policy == Policy { deadline: 500ms, timeout: none, slots: 12, tries: 1 }
  expect parse(start).need is none
  expect parse(start).waiting.cost(365) == 0
}

test "line ends, blank lines, extra spaces and leading zeros change nothing" {
  expect parse("\r\n deadline  500 \r\n\n   \npart hood {"0".repeat(40)}1\r\nsupplier acme 0")
    == parse(start)
}

test "a problem comes with its line" {
  expect parse("{start}\r\nslots 0\n") fails Malformed {
    problem: :bad_number,
    line_number: some(5),
  }
}

test problem_in {
  ""                                => :no_deadline
  "part hood 1"                     => :no_deadline
  "deadline 1"                      => :no_parts
  "deadline 0\npart hood 1"         => :bad_number
  "deadline 600001\npart hood 1"    => :bad_number
  "\u{feff}deadline 1\npart hood 1" => :unknown_line
  "{start}reply bolt silent\nsupplier bolt 0" => :unknown_supplier
  "{start}reply acme 0 quote lamp=1\npart lamp 1" => :unknown_part
  [0xff]                            => :unknown_line
}

test problem_with {
  "deadline 500"                               => :repeated_setting
  "timeout 1\ntimeout 1"                       => :repeated_setting
  "slots 12\nslots 12"                         => :repeated_setting
  "tries 1\ntries 1"                           => :repeated_setting
  "waiting 0 0\nwaiting 0 0"                   => :repeated_setting
  "need 0\nneed 0"                             => :repeated_setting
  "part hood 1 need 1"                         => :repeated_part
  "part hood 2"                                => :repeated_part
  "supplier acme 1"                            => :repeated_supplier
  "reply acme 0 quote hood=1 hood=1"           => :repeated_price
  "reply acme 0 quote hood=1@1 hood=2@2"       => :repeated_price
  "supplier acme 1 days 1"                     => :repeated_supplier
  "timeout 0"                                  => :bad_number
  "timeout 600001"                             => :bad_number
  "slots 0"                                    => :bad_number
  "slots 13"                                   => :bad_number
  "tries 0"                                    => :bad_number
  "tries 11"                                   => :bad_number
  "tries +1"                                   => :bad_number
  "tries 1\r"                                  => :bad_number
  "tries 1\r\r\n"                              => :bad_number
  "tries 18446744073709551617"                 => :bad_number
  "waiting 100000001 0"                        => :bad_number
  "waiting 0 366"                              => :bad_number
  "need 366"                                   => :bad_number
  "part lamp 1 need 366"                       => :bad_number
  "part lamp 0"                                => :bad_number
  "part lamp 1001"                             => :bad_number
  "supplier bolt -0"                           => :bad_number
  "supplier bolt 100000001"                    => :bad_number
  "reply acme 600001 fail"                     => :bad_number
  "reply acme 600001 quote"                    => :bad_number
  "reply acme 600001 busy 0"                   => :bad_number
  "reply acme 0 busy 600001"                   => :bad_number
  "reply acme 0 busy -1"                       => :bad_number
  "reply acme 0 busy hood=1"                   => :bad_number
  "reply acme 0 quote hood=100000001"          => :bad_number
  "reply acme 0 quote hood="                   => :bad_number
  "reply acme 0 quote hood=1=1"                => :bad_number
  "reply acme 0 quote hood=5@"                 => :bad_number
  "reply acme 0 quote hood=@1"                 => :bad_number
  "reply acme 0 quote hood=5@1@2"              => :bad_number
  "reply acme 0 quote hood=5@-1"               => :bad_number
  "reply acme 0 quote hood=5@366"              => :bad_number
  "supplier bolt 0 days 366"                   => :bad_number
  "reply acme 0 quote hood@1"                  => :bad_price
  "reply acme 0 quote hood"                    => :bad_price
  "reply acme 0 quote =1"                      => :unknown_part
  "reply acme 0 quote Hood=1"                  => :unknown_part
  "part a_b 1"                                 => :bad_name
  "supplier é 1"                               => :bad_name
  "tries\t1"                                   => :unknown_line
  "Tries 1"                                    => :unknown_line
  "tries 1 1"                                  => :unknown_line
  "waiting 1"                                  => :unknown_line
  "waiting 1 1 1"                              => :unknown_line
  "need"                                       => :unknown_line
  "need 1 1"                                   => :unknown_line
  "part lamp 1 need"                           => :unknown_line
  "part lamp 1 need 1 1"                       => :unknown_line
  "part lamp 1 days 1"                         => :unknown_line
  "part lamp"                                  => :unknown_line
  "supplier bolt 0 days"                       => :unknown_line
  "supplier bolt 0 days 1 1"                   => :unknown_line
  "supplier bolt 0 need 1"                     => :unknown_line
  "reply acme"                                 => :unknown_line
  "reply acme fail"                            => :unknown_line
  "reply acme 0 silent"                        => :unknown_line
  "reply acme 0 fail hood=1"                   => :unknown_line
  "reply acme busy 0"                          => :unknown_line
  "reply acme 0 busy"                          => :unknown_line
  "reply acme 0 busy 0 0"                      => :unknown_line
  "part need 1 need 1\nsupplier days 0 days 0" => none
  "part acme 1\nsupplier silent 0\nreply silent silent" => none
}

test "an ID or a name may have any letter, digit or hyphen, and no other byte" {
  allowed = "abcdefghijklmnopqrstuvwxyzABCDEFGHIJKLMNOPQRSTUVWXYZ0123456789-"
  keyword = each("part", "supplier")
  for code in 0..256 {
    byte = u8(code)
    expect (problem_in(concat([start, "{keyword} x", [byte], "x 1"])) is none)
      == allowed.bytes.has(byte)
  }
}

test "there may be 200 parts and 12 suppliers, and no more" {
  parts = List.filled_by(199, at => "part p{at} 1\n").join("")
  suppliers = List.filled_by(11, at => "supplier s{at} 1\n").join("")
  expect problem_with(parts + suppliers) is none
  expect problem_with("{parts}part extra 1") == :too_many_parts
  expect problem_with("{suppliers}supplier extra 1") == :too_many_suppliers
}

test "replies that no call can reach are dropped, but still checked" {
  replies = "reply acme 0 fail\n".repeat(50)
  expect parse("{start}{replies}").script.reply_count("acme") == 10
  expect problem_with("{replies}reply acme 0 quote lamp=1") == :unknown_part
  expect problem_with("{replies}reply acme 600001 fail") == :bad_number
  expect problem_with("{replies}reply acme 0 busy 600001") == :bad_number
  expect problem_with("{replies}reply acme 0 quote hood=1@366") == :bad_number
  expect problem_with("{replies}reply acme quiet") == :unknown_line
}

test "a damaged file is read or refused, and nothing panics" (position: u16, new_byte: u8?) {
  var contents = concat([start, "timeout 9\r\nslots 2\ntries 2\nreply acme 5 quote hood=10\n"])
  at = Int(position) % contents.size
  if new_byte is some(byte) { contents[at] = byte } else { contents.truncate(at) }
  expect problem_in(contents) is not none or parse(contents).parts.size == 1
}

test "a file whose deadline comes last is refused if it's cut anywhere before that line" {
  lines = "part hood 1\nsupplier acme 0\nreply acme 0 quote hood=28000@30\nneed 2\n"
  expect parse("{lines}deadline 3000").policy.deadline == 3s
  for size in 0..=lines.size { expect parse(lines.bytes[..size]) fails Malformed { .. } }
}
