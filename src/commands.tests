fn request(root: Str, days: Size, uses_volume: Bool = true) -> Request {
  Request { root, rule: Rule { days, uses_volume } }
}

expect parse("roll crude 5") == :roll(request("crude", 5))
expect parse("  roll  crude  0  expiry-only ") == :roll(request("crude", 0, false))
expect parse("roll sp 500 10") == :roll(request("sp 500", 10))
expect parse(each("roll", "roll 5", "roll crude", "roll crude expiry-only")) fails Refusal { .. }
expect parse("roll crude {each("-1", "1.5", "5d", "99999999999999999999")}") fails Refusal { .. }

expect parse(" nat gas ") == :find("nat gas")
expect parse("find roll") == :find("roll")
expect parse("find") == :find("")

expect parse_rule(" 7 expiry-only") == Rule { days: 7, uses_volume: false }
expect parse_rule(each("", "soon", "crude 5", "5 5", "expiry-only")) fails Refusal { .. }

expect parse("rerun 3") == :rerun(3, none)
expect parse("rerun 3  10 expiry-only") == :rerun(3, Rule { days: 10, uses_volume: false })
expect parse(each("rerun", "rerun x", "rerun -1", "rerun 3 soon")) fails Refusal { .. }

expect parse("compare") == :compare(none)
expect parse("compare 4  2") == :compare((4, 2))
expect parse(each("compare 1", "compare 1 x", "compare 1 2 3")) fails Refusal { .. }

test "a request in the history reads back the same" (root: Text, rule: Rule) {
  // A root is what's left of a file's name once it's trimmed, and is never blank.
  original = Request { root: if root.is_blank() { "5 expiry-only" } else { root.trim() }, rule }
  expect as_request(original.line()) == original
}
