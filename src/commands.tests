import ./calendar { RunLength }

fn request(root: Str, days: Size, uses_volume: Bool = true) -> Request {
  Request { root, rule: Rule { days, uses_volume } }
}

expect parse("roll crude 5") == :roll(request("crude", 5))
expect parse("  roll  crude  0  expiry-only ") == :roll(request("crude", 0, false))
expect parse("roll sp 500 10") == :roll(request("sp 500", 10))
expect parse(each("roll", "roll 5", "roll crude", "roll crude expiry-only")) fails Refusal { .. }
expect parse("roll crude {each("-1", "1.5", "5d", "99999999999999999999")}") fails Refusal { .. }

expect parse(" nat gas ") == :find("nat gas")
expect parse("find roll") == :find("roll")
expect parse("find") == :find("")

expect parse_rule(" 7 expiry-only") == Rule { days: 7, uses_volume: false }
expect parse_rule(each("", "soon", "crude 5", "5 5", "expiry-only")) fails Refusal { .. }

expect parse("rerun 3") == :rerun(3, none)
expect parse("rerun 3  10 expiry-only") == :rerun(3, Rule { days: 10, uses_volume: false })
expect parse(each("rerun", "rerun x", "rerun -1", "rerun 3 soon")) fails Refusal { .. }

expect parse("compare") == :compare(none)
expect parse("compare 4  2") == :compare((4, 2))
expect parse(each("compare 1", "compare 1 x", "compare 1 2 3")) fails Refusal { .. }

expect parse("roll sp 500 10  within=010")
  == :roll(Request { root: "sp 500", rule: Rule { days: 10, uses_volume: true, window: 10 } })

expect parse("roll a within=9 5") == :roll(request("a within=9", 5))

// Returns the rule as the history spells it, or why it's refused. It's the same wherever it's
// typed.
fn spelled(typed: Str) -> Text {
  rule = parse_rule(typed) catch e {
    expect parse(each("roll c {typed}", "rerun 1 {typed}")) fails Refusal { message: e.message }
    return e.message
  }

  expect parse("roll c {typed}") == :roll(Request { root: "c", rule })
  expect parse("rerun 1 {typed}") == :rerun(1, rule)
  Request { root: "c", rule }.line().trim_prefix("roll c ")
}

test "within is a number, and no less than the days" {
  expect spelled("5 within=030") == "5 within=30"
  expect spelled("0 within=0") == "0 within=0"
  expect spelled("5 within=4") == "within has to be at least the rule's days, which are 5"
  expect spelled(
    "5 within{each("", "=", "=ten", "=-9", "=+9", "=9.5", "=9=9", "=99999999999999999999")}"
  ) == "within needs a number of days, as in within=30"
}

test "confirm is a number from 1 up, and 1 is dropped" {
  expect spelled("5 confirm=2 within=10") == "5 within=10 confirm=2"
  expect parse_rule("5 confirm={each("1", "01")}") == parse_rule("5")
  expect spelled("5 confirm=1") == "5"
  expect spelled("5 confirm{each("", "=", "=0", "=-1", "=two", "=99999999999999999999")}")
    == "confirm needs a number of days from 1 up, as in confirm=2"
  expect spelled("5 confirm=1 confirm=2") == "confirm is given twice; give it once"
  expect spelled("5 expiry-only confirm={each(1, 2)}")
    == "confirm is about volume, which expiry-only ignores; drop one of them"
}

test "months are shown once each, in capitals and in order, after the other words" {
  expect spelled("5 months=zUmHh confirm=2 within=30") == "5 within=30 confirm=2 months=HMUZ"
  expect spelled("5 months=jGg expiry-only") == "5 expiry-only months=GJ"
  expect parse_rule("5 months=jGg confirm=1") == parse_rule("5 months=GJ")
  expect spelled("5 months{each("", "=", "=HA", "=H,M", "=3")}")
    == "months needs letters from FGHJKMNQUVXZ, as in months=GJMQZ"
  expect spelled("5 months=H months=H") == "months is given twice; give it once"
}

test "next-day comes last, once and with no value, and needs volume" {
  expect spelled("5 next-day months=h confirm=2 within=9")
    == "5 within=9 confirm=2 months=H next-day"
  expect spelled("5 next-day next-day") == "next-day is given twice; give it once"
  expect spelled("5 next-day={each("", "1", "yes")}")
    == "next-day takes no value; write it by itself"
  expect spelled(each("5 next-day expiry-only", "5 expiry-only next-day"))
    == "next-day is about volume, which expiry-only ignores; drop one of them"
}

test "a word can't be repeated, unknown or at odds with another" {
  expect spelled("5 within=9 within=9") == "within is given twice; give it once"
  expect spelled("5 expiry-only expiry-only") == "expiry-only is given twice; give it once"
  expect spelled(each("5 within=9 expiry-only", "5 expiry-only within=9"))
    == "within is about volume, which expiry-only ignores; drop one of them"
  word = each("soon", "Within=9", "expiry-only=1", "=9")
  expect spelled("5 {word}")
    == "\"{word}\" isn't part of a rule; the days can be followed by"
      + " expiry-only, within=W, confirm=K, months=GJMQZ or next-day"
}

test "the help has a line for each word" { expect help_text.contains("\n{each(Word.all).form()} ") }

test "a request in the history reads back the same" (
  root: Text,
  days: Size,
  uses_volume: Bool,
  window: Size?,
  confirm: RunLength,
  months: List<u8>,
  is_next_day: Bool,
) {
  letters = months.map(drawn => Char(month_codes[Int(drawn) % 12])).map(code => "{code}").join("")
  var rule = Rule { days, uses_volume, months: delivery.parse_months(letters) }
  if uses_volume {
    rule.window = window.map(drawn => max(drawn, days))
    rule.confirm = confirm
    rule.is_next_day = is_next_day
  }

  // A root is what's left of a file's name once it's trimmed, and is never blank.
  original = Request { root: if root.is_blank() { "5 expiry-only" } else { root.trim() }, rule }
  expect as_request(original.line()) == original
}
