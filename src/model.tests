// Compares the whole way from files' text to the series' text with a slow model, which walks
// through the days one at a time and shares no code with the program.
import random
import ./calendar { Rule }
import ./drawn_markets { File, Quote, decimal, random_files, random_rule, read_market }
import ./samples { day }
import ./study { Study }

data Row { today: Int, quote: Quote, name: Text, adjustment: Int = 0 }

// Returns the series' text, or none if the rule can't be kept.
fn model(files: [File], days: Int, uses_volume: Bool) -> Text? {
  data_end = try files.flat_map(file => file.quotes.keys()).max()
  var at = try files.find_where(file => file.quotes.any((today, _) => today <= file.expiry - days))
  var rows = List<Row>()
  for today in 1..=data_end {
    if files[at].quotes.get(today) is some(quote) {
      rows.push(Row { today, quote, name: files[at].name })
    }

    while at + 1 < files.size {
      held = files[at].quotes
      next = files[at + 1].quotes
      deadline = files[at].expiry - days
      if held.get(today) is some(ours) and next.get(today) is some(theirs) {
        has_later_chance = held.any((later, _) => today < later <= deadline and next.has(later))
        is_last_chance = deadline <= data_end and not has_later_chance
        if is_last_chance or (uses_volume and theirs.volume > ours.volume) {
          for edit row in rows { row.adjustment += theirs.close - ours.close }
          at += 1
          continue
        }
      }

      if today >= deadline { return none }
      break
    }
  }

  lines = rows.map(row => {
    "{day(row.today)},{row.quote.cells(row.adjustment)},{row.name},{decimal(row.adjustment)}\n"
  })

  "date,open,high,low,close,volume,contract,adjustment\n" + lines.join("")
}

fn actual(files: [File], rule: Rule) -> Text? {
  result = Study("c", rule, read_market(files)) catch calendar.NoCalendar(_) { return none }
  expect result.calendar_text().starts_with("c, rolled")
  result.series_csv()
}

test "the series matches a day-by-day model" {
  var rng = random.new(1), refused = 0, with_three_contracts = 0
  for _ in 0..2000 {
    files = random_files(edit rng)
    rule = random_rule(edit rng)
    expected = model(files, rule.days, rule.uses_volume)
    expect actual(files, rule) == expected
    if expected is none { refused += 1 }
    if expected is some(text) and files.count(file => text.contains(file.name)) >= 3 {
      with_three_contracts += 1
    }
  }

  // The comparison means little unless both kinds of answer are common.
  expect refused > 100 and with_three_contracts > 100
}
