// Sets two calendars of one root side by side.
import time { Date }
import unicode
import ./amounts
import ./calendar { Roll, Rule }
import ./contracts { Market }
import ./rule_words { heading }

// A rule, and the contracts that it chooses among.
pub data Side { rule: Rule, market: read Market }

// The old contract's expiry, the new one's and then their names, which is the order of the rows. A
// position wouldn't do, since the two sides can have different contracts.
type Pair = (Date, Date, Text, Text)

fn Side.rolls(self) -> Map<Pair, Roll> {
  Map.of(calendar.plan(@market, @rule).rolls, roll => {
    (from, to) = (@market.contracts[roll.from], @market.contracts[roll.to])
    ((from.expiry, to.expiry, from.name, to.name), roll)
  })
}

// Returns a row for each pair of contracts that either rule rolls between.
pub fn compare(root: Str, side_a: Side, side_b: Side) -> Text {
  rolls_a = side_a.rolls()
  rolls_b = side_b.rolls()
  places = amounts.close_places(rolls_a.values() + rolls_b.values())

  var rows: List<List<Text>> = [
    ["from", "to", "date A", "reason", "gap", "date B", "reason", "gap", "B - A"],
  ]
  var differing = 0
  for pair in Set.of(rolls_a.keys() + rolls_b.keys()).keys().sorted() {
    a = rolls_a.get(pair)
    b = rolls_b.get(pair)
    if a?.date != b?.date { differing += 1 }
    (_, _, from, to) = pair
    names: List<Text> = [from, to]
    shift = if a is some(first) and b is some(second) { days_apart(first, second) } else { "-" }
    rows.push(names + cells(a, places) + cells(b, places) + [shift])
  }

  headings = "A: {heading(root, side_a.rule)}B: {heading(root, side_b.rule)}"
  if rows.size == 1 { return "{headings}Neither has any rolls.\n" }
  grid =
    unicode.format_table(rows, [:left, :left, :left, :left, :right, :left, :left, :right, :right])
  "{headings}{grid}They differ on {differing} of {(rows.size - 1).with_noun("roll", "rolls")}.\n"
}

fn cells(found: Roll?, places: Size) -> List<Text> {
  roll = found else return ["no roll", "-", "-"]
  ["{roll.date}", roll.reason.name, amounts.signed(roll.gap(), places)]
}

fn days_apart(a: Roll, b: Roll) -> Text {
  days = time.days_between(a.date, b.date)
  if days == 0 { "same" } else { "{if days > 0 { "+" } else { "" }}{days}d" }
}
