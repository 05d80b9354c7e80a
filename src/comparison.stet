// Sets two calendars of one market side by side.
import time
import unicode
import ./calendar { Roll, Rule }
import ./contracts { Market }
import ./study

// Returns a row for each pair of contracts that either rule rolls between.
pub fn compare(root: Str, market: Market, rule_a: Rule, rule_b: Rule) -> Text {
  rolls_a = calendar.plan(market, rule_a).rolls
  rolls_b = calendar.plan(market, rule_b).rolls
  places = study.close_places(rolls_a + rolls_b)

  var rows: List<List<Text>> = [
    ["from", "to", "date A", "reason", "gap", "date B", "reason", "gap", "B - A"],
  ]
  var differing = 0
  for from in 0..market.contracts.size - 1 {
    a = rolls_a.first_where(roll => roll.from == from)
    b = rolls_b.first_where(roll => roll.from == from)
    if a is none and b is none { continue }
    if a?.date != b?.date { differing += 1 }
    names: List<Text> = [market.contracts[from].name, market.contracts[from + 1].name]
    shift = if a is some(first) and b is some(second) { days_apart(first, second) } else { "-" }
    rows.push(names + cells(a, places) + cells(b, places) + [shift])
  }

  heading =
    "A: {root}, rolled {study.describe(rule_a)}\nB: {root}, rolled {study.describe(rule_b)}\n"
  if rows.size == 1 { return "{heading}Neither has any rolls.\n" }
  grid =
    unicode.format_table(rows, [:left, :left, :left, :left, :right, :left, :left, :right, :right])
  "{heading}{grid}They differ on {differing} of {(rows.size - 1).with_noun("roll", "rolls")}.\n"
}

fn cells(found: Roll?, places: Size) -> List<Text> {
  roll = found else return ["no roll", "-", "-"]
  ["{roll.date}", roll.reason.name, study.signed(roll.gap(), places)]
}

fn days_apart(a: Roll, b: Roll) -> Text {
  days = time.days_between(a.date, b.date)
  if days == 0 { "same" } else { "{if days > 0 { "+" } else { "" }}{days}d" }
}
