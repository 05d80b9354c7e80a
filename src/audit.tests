// Checks a printed calendar against the series that's written beside it, and both against the
// contracts' files, as an analyst could by hand. It knows nothing of when a roll is due.
import time { Date }
import ./contracts { Amount }
import ./drawn_markets { File, Quote, decimal }
import ./samples { day }

data PrintedRoll { today: Int, from: Text, to: Text, days_left: Int, closes: [Int; 2], gap: Int }

fn units(cell: Str) -> Int { Amount.read(cell)?.units else panic("{cell} is an amount") }

fn day_number(cell: Str) -> Int? { time.days_between(day(0), try Date.read(cell)) }

fn printed_roll(line: Str) -> PrintedRoll? {
  [date, from, to, _, days_left, old_close, new_close, gap] = line.words().list() else return none
  PrintedRoll {
    today: try day_number(date),
    from,
    to,
    days_left: try days_left.to_int(),
    closes: [units(old_close), units(new_close)],
    gap: units(gap),
  }
}

fn named(files: [File], name: Str) -> File {
  files.first_where(file => file.name == name) else panic("{name} has a file")
}

fn File.quote(self, today: Int) -> Quote {
  @quotes.get(today) else panic("{@name} has a row for {day(today)}")
}

// Returns the number of rolls that were printed.
pub fn check_roll(files: [File], days: Int, printed: Str, series: Str) -> Int {
  rolls = printed.lines().filter_map(line => printed_roll(line))
  expect rolls.is_empty() == printed.contains("There are no rolls.")
  for roll in rolls {
    (from, to) = (named(files, roll.from), named(files, roll.to))
    expect from.expiry < to.expiry
    expect roll.days_left == from.expiry - roll.today and roll.days_left >= days
    expect roll.closes == [from.quote(roll.today).close, to.quote(roll.today).close]
    expect roll.gap == roll.closes[1] - roll.closes[0]
    expect series.contains("\n{day(roll.today)},")
  }

  rows = series.lines()[1..].map(line => line.split(',').list())
  expect printed.contains("Wrote {rows.size} day")
  var before: (Int, Int)? = none
  for row in rows {
    today = day_number(row[0]) else panic("a row starts with its date")
    (close, file) = (units(row[4]), named(files, row[6]))

    // The calendar says which contract the day comes from, and how far its prices move.
    later = rolls.filter(roll => roll.today >= today)
    expect file.name == (later.first()?.from else rolls.last()?.to else rows[0][6])
    adjustment = later.sum(roll => roll.gap)
    expect row[1..6].join(",") == file.quote(today).cells(adjustment)
    expect row[7] == decimal(adjustment)

    // Every change is the held contract's own, even on the day after a roll.
    if before is some((yesterday, last_close)) {
      expect yesterday < today
      expect close - last_close == file.quote(today).close - file.quote(yesterday).close
    }

    before = (today, close)
  }

  rolls.size
}
