// A study as text: the series' file, and the calendar with its notes.
part of study

pub fn Study.series_csv(self) -> Text {
  var writer = csv.Writer.for_programs(',', line_ending: :lf)
  writer.write_row(["date", "open", "high", "low", "close", "volume", "contract", "adjustment"])
  for leg in @legs {
    for bar in leg.bars {
      writer.write_cell("{bar.date}")
      for price in [bar.open, bar.high, bar.low, bar.close] { writer.write_cell(shortest(price)) }
      writer.write_cell("{bar.volume}")
      writer.write_cell(leg.contract)
      writer.write_cell(shortest(leg.adjustment))
      writer.end_row()
    }
  }

  writer.take_text()
}

pub fn Study.calendar_text(self) -> Text {
  claim result.starts_with("{@root}, rolled {describe(@rule)}\n")

  var text = rule_words.heading(@root, @rule)
  text.add(if @calendar.rolls.is_empty() { "There are no rolls.\n" } else { @roll_table() })
  for note in @notes() { text.add("Note: {note}.\n") }
  text
}

fn Study.roll_table(self) -> Text {
  places = close_places(@calendar.rolls)
  var rows: List<List<Text>> = [
    ["date", "from", "to", "reason", "days left", "old close", "new close", "gap"],
  ]
  for roll in @calendar.rolls {
    held = @market.contracts[roll.from]
    rows.push([
      "{roll.date}",
      held.name,
      @market.contracts[roll.to].name,
      roll.reason.name,
      "{time.days_between(roll.date, held.expiry)}",
      fixed(roll.old_close, places),
      fixed(roll.new_close, places),
      signed(roll.gap(), places),
    ])
  }

  unicode.format_table(rows, [:left, :left, :left, :left, :right, :right, :right, :right])
}

// Says where the series isn't what the analyst would expect from the rule alone.
fn Study.notes(self) -> List<Text> {
  var notes = List<Text>()
  for skipped in @market.contracts[..@calendar.first] {
    notes.push("{skipped.name} isn't used, since its rows all come after its deadline")
  }

  last = @market.contracts[@calendar.last()]
  if not @rule.may_hold(last, last.last_day()) {
    notes.push("{last.name} is held past its deadline, since there's no later contract")
  }

  left_out = series.days_left_out(@market, @calendar, @legs)
  if left_out.first() is some(first) {
    count = left_out.size.with_noun("day is", "days are")
    notes.push("{count} left out because the held contract has no row, first on {first}")
  }

  if @calendar.overtaken_on is some(date) {
    notes.push(
      "{last.name} was overtaken on {date}, and rolls on the next day that both files have"
    )
  }

  notes
}
