// Chooses which two rolls of the history `compare` sets side by side, and reads their files.
import ./calendar { Rule }
import ./commands { Request }
import ./comparison { Side }
import ./contracts { Market }
import ./delivery { Months }
import ./folders { Folders }
import ./history { History }
import ./refusal { Refusal }

// One root's markets. Many rules can have the same months, whose files are read just once.
type Markets { folders: read Folders, root: Str, by_months: Map<Months?, Frozen<Market>> = Map() }

fn Markets.read_for(edit self, rule: Rule) -> Frozen<Market> {
  @by_months.get_or_insert_by(
    rule.months,
    () => Frozen.of(@folders.read_market(@root, rule.months)),
  )
}

fn Markets.compare(edit self, a: Rule, b: Rule) -> Text {
  market_a = @read_for(a)
  market_b = @read_for(b)
  comparison.compare(
    @root,
    Side { rule: a, market: market_a.value },
    Side { rule: b, market: market_b.value },
  )
}

// Compares the two roll commands that have these numbers.
pub fn numbered(folders: Folders, history: History, first: Size, second: Size) -> Text {
  a = history.request(first)
  b = history.request(second)
  if a.root != b.root {
    fail Refusal { message: "{a.root} and {b.root} are different roots" }
  }

  var markets = Markets { folders, root: a.root }
  markets.compare(a.rule, b.rule)
}

// Compares the latest roll with the last other rule that was tried on its root. The history also
// has rolls that failed, so a rule that gives no calendar is passed over.
pub fn latest(folders: Folders, history: History) -> Text {
  requests = history.requests()
  Request { root, rule: latest_rule } = requests.last()
    else fail Refusal { message: "there's no roll to compare yet" }

  // If the latest roll's own files are refused, that's the answer.
  var markets = Markets { folders, root }, refused = Set<Months?>()
  _ = markets.read_for(latest_rule)

  for request in reverse requests {
    rule = request.rule
    if request.root != root or rule == latest_rule or refused.has(rule.months) { continue }
    market = markets.read_for(rule) catch _ {
      // Whatever the reason, a roll with these months would fail too.
      refused.add(rule.months)
      continue
    }

    if has_calendar(market.value, rule) { return markets.compare(rule, latest_rule) }
  }

  fail Refusal { message: "roll {root} with another rule first" }
}

fn has_calendar(market: Market, rule: Rule) -> Bool {
  _ = calendar.plan(market, rule) catch calendar.NoCalendar(_) { return false }
  true
}
