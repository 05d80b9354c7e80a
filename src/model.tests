// Compares the whole way from files' text to the texts that the analyst gets with a slow model,
// which walks through the days one at a time and shares no code with the program.
import random
import ./calendar { Rule }
import ./comparison { Side }
import ./drawn_markets {
  File, Quote, decimal, later_words, only_months, places_needed, random_files, random_rule,
  read_market,
}
import ./samples { day }
import ./study { Study }

data Row { today: Int, quote: Quote, name: Text, adjustment: Int = 0 }

// A roll out of the file at `from`. The two names are those of the old file and the new.
data Switch {
  today: Int,
  from: Int,
  names: (Text, Text),
  is_by_volume: Bool,
  old_close: Int,
  new_close: Int,
}

// `order` is a roll that's been decided on after a close, and not yet made.
data Walk { first: Int, rows: List<Row>, switches: List<Switch>, order: Order? }

data Order { name: Text, placed: Int }

// The rule can't be kept, and this is what the analyst is told.
data Stuck { message: Text }

fn last_day(files: [File]) -> Int { files.flat_map(file => file.quotes.keys()).max() else 0 }

// Looks back from today over the days that count.
fn is_crossover(held: File, next: File, rule: Rule, today: Int) -> Bool {
  opens = if rule.window is some(window) { held.expiry - window } else { 1 }
  var was_higher = List<Bool>()
  for earlier in opens..=today {
    if held.quotes.get(earlier) is some(ours) and next.quotes.get(earlier) is some(theirs) {
      was_higher.push(theirs.volume > ours.volume)
    }
  }

  was_higher.last_items(rule.confirm).count(higher => higher) == rule.confirm
}

fn walk(files: [File], rule: Rule) -> Walk {
  if files.is_empty() and rule.months is some(months) {
    fail Stuck { message: "c has no file in the months {months}; choose others" }
  }

  data_end = last_day(files)
  first = files.find_where(file => file.quotes.any((today, _) => today <= file.expiry - rule.days))
    else fail Stuck { message: "no contract has a row that many days before its expiry" }
  var at = first, rows = List<Row>(), switches = List<Switch>(), order: Order? = none
  for today in 1..=data_end {
    if files[at].quotes.get(today) is some(quote) {
      rows.push(Row { today, quote, name: files[at].name })
    }

    while at + 1 < files.size {
      held = files[at]
      next = files[at + 1]
      deadline = held.expiry - rule.days
      if held.quotes.get(today) is some(ours) and next.quotes.get(today) is some(theirs) {
        has_later_chance =
          held.quotes.any((later, _) => today < later <= deadline and next.quotes.has(later))
        is_last_chance = deadline <= data_end and not has_later_chance
        is_by_volume = order is not none
          or (rule.uses_volume and not rule.is_next_day and is_crossover(held, next, rule, today))
        if is_last_chance or is_by_volume {
          for edit row in rows { row.adjustment += theirs.close - ours.close }
          switches.push(Switch {
            today,
            from: at,
            names: (held.name, next.name),
            is_by_volume,
            old_close: ours.close,
            new_close: theirs.close,
          })

          order = none
          at += 1
          continue
        }

        // The day has closed, so its volume is known.
        if rule.is_next_day and is_crossover(held, next, rule, today) {
          order = Order { name: held.name, placed: today }
        }
      }

      if today < deadline { break }
      fail Stuck {
        message: "can't roll from {held.name} to {next.name}: no day from when {held.name} is first"
          + " held to its deadline is in both files",
      }
    }
  }

  Walk { first, rows, switches, order }
}

fn Walk.series(self) -> Text {
  lines = @rows.map(row => {
    "{day(row.today)},{row.quote.cells(row.adjustment)},{row.name},{decimal(row.adjustment)}\n"
  })

  "date,open,high,low,close,volume,contract,adjustment\n" + lines.join("")
}

fn title(rule: Rule) -> Text {
  days = if rule.days == 1 { "1 day" } else { "{rule.days} days" }
  words = later_words(rule).join(" ")
  ending = if words.is_empty() { "" } else { " ({words})" }
  if rule.uses_volume {
    return "c, rolled on volume crossover or {days} before expiry{ending}"
  }

  "c, rolled {days} before expiry, ignoring volume{ending}"
}

// All of a table's prices have the places that its longest close needs.
fn table_places(switches: [Switch]) -> Int {
  switches.flat_map(each => [places_needed(each.old_close), places_needed(each.new_close)]).max()
    else 0
}

fn Switch.reason(self) -> Str {
  if @is_by_volume { "volume" } else { "deadline" }
}

fn Switch.gap(self, places: Int) -> Text {
  "{if @new_close > @old_close { "+" } else { "" }}{decimal(@new_close - @old_close, places)}"
}

fn Walk.roll_lines(self, files: [File]) -> List<Text> {
  if @switches.is_empty() { return ["There are no rolls."] }
  places = table_places(@switches)
  var lines: List<Text> = ["date from to reason days left old close new close gap"]
  for each in @switches {
    held = files[each.from]
    lines.push(
      "{day(each.today)} {held.name} {files[each.from + 1].name} {each.reason()}"
        + " {held.expiry - each.today} {decimal(each.old_close, places)}"
        + " {decimal(each.new_close, places)} {each.gap(places)}"
    )
  }

  lines
}

// The notes are worked out from the series' rows, which are what they describe.
fn Walk.note_lines(self, files: [File], rule: Rule) -> List<Text> {
  var lines = files[..@first].map(
    file => "Note: {file.name} isn't used, since its rows all come after its deadline."
  )
  for file in files {
    if @rows.any(row => row.name == file.name and row.today > file.expiry - rule.days) {
      lines.push("Note: {file.name} is held past its deadline, since there's no later contract.")
    }
  }

  var left_out = List<Int>()
  for today in @rows[0].today..=last_day(files) {
    is_traded = files.any(file => file.quotes.has(today))
    if is_traded and not @rows.any(row => row.today == today) { left_out.push(today) }
  }

  if left_out.first() is some(first) {
    count = if left_out.size == 1 { "1 day is" } else { "{left_out.size} days are" }
    lines.push(
      "Note: {count} left out because the held contract has no row, first on {day(first)}."
    )
  }

  if @order is some(order) {
    lines.push(
      "Note: {order.name} was overtaken on {day(order.placed)}, and rolls on the next day that both"
        + " files have."
    )
  }

  lines
}

// What a roll gives the analyst. The fixed examples check how a table's columns line up, so here
// there's one space between cells.
type Answer = rolled(calendar: List<Text>, series: Text, day_count: Int) | refused(Text)

fn unaligned(text: Str) -> List<Text> { text.lines().map(line => line.words().list().join(" ")) }

fn expected_roll(folder: [File], rule: Rule) -> Answer {
  files = only_months(folder, rule.months)
  walked = walk(files, rule) catch e { return :refused(e.message) }
  lines = [title(rule)] + walked.roll_lines(files) + walked.note_lines(files, rule)
  :rolled(lines, walked.series(), walked.rows.size)
}

fn actual_roll(files: [File], rule: Rule) -> Answer {
  result = Study("c", rule, read_market(files, rule.months)) catch e { return :refused("{e}") }
  :rolled(unaligned(result.calendar_text()), result.series_csv(), result.day_count())
}

test "the calendar, its notes and the series match a day-by-day model" {
  var rng = random.new(1), answers = List<Text>(), with_three_contracts = 0
  for _ in 0..2000 {
    files = random_files(edit rng)
    rule = random_rule(edit rng)
    expected = expected_roll(files, rule)
    expect actual_roll(files, rule) == expected
    match expected {
      :refused(message) => answers.push(message)
      :rolled(lines, series, _) => {
        answers.push(lines.join("\n"))
        if files.count(file => series.contains(file.name)) >= 3 { with_three_contracts += 1 }
      }
    }
  }

  // The comparison means little unless each kind of answer is common.
  expect answers.count(text => text.contains("can't roll")) > 100 and with_three_contracts > 100
  for words in ["no contract", "no rolls", "isn't used", "held past", "day is left", "days are"] {
    expect answers.count(text => text.contains(words)) > 30
  }
}

test "with next-day, every way that a crossover can end matches the model" {
  var rng = random.new(6), put_off = 0, cut_short = 0, waiting = 0
  for _ in 0..2000 {
    files = random_files(edit rng)
    rule = Rule { ..random_rule(edit rng), uses_volume: true, is_next_day: true }
    expect actual_roll(files, rule) == expected_roll(files, rule)

    kept = only_months(files, rule.months)
    walked = walk(kept, rule) catch Stuck(_) { continue }
    if walked.order is not none { waiting += 1 }
    for each in walked.switches {
      if each.is_by_volume {
        put_off += 1
      } else if is_crossover(kept[each.from], kept[each.from + 1], rule, each.today) {
        cut_short += 1
      }
    }
  }

  expect put_off > 100 and cut_short > 100 and waiting > 10
}

test "a roll matches the model for any seed" (seed: Int) {
  var rng = random.new(seed)
  files = random_files(edit rng)
  rule = random_rule(edit rng)
  expect actual_roll(files, rule) == expected_roll(files, rule)
}

// The program's rolls on or before this day.
fn rolls_until(files: [File], rule: Rule, last: Int) -> List<calendar.Roll> {
  calendar.plan(read_market(files, none), rule).rolls.filter(roll => roll.date <= day(last))
}

fn with_other_volumes_after(take files: List<File>, last: Int, edit rng: random.Rng) -> List<File> {
  for edit file in files {
    for today in file.quotes.keys() {
      if today > last and edit file.quotes.get(today) is some(quote) { quote.volume = rng.below(9) }
    }
  }

  files
}

// Expects the same rolls up to the day `last`, whatever the volumes after the day `known` are.
// Returns those of them that are by volume.
fn unmoved_volume_rolls(
  files: List<File>,
  rule: Rule,
  last: Int,
  known: Int,
  edit rng: random.Rng,
) -> List<calendar.Roll> {
  changed = with_other_volumes_after(files, known, edit rng)

  // A later roll can leave either market with no calendar.
  (before, after) = (
    rolls_until(files, rule, last),
    rolls_until(changed, rule, last),
  ) catch calendar.NoCalendar(_) {
    return []
  }

  expect before == after
  before.filter(roll => roll.reason is :volume)
}

test "no roll depends on a later day's volume" {
  var rng = random.new(4), confirmed = 0
  for _ in 0..3000 {
    (files, rule, last) = (random_files(edit rng), random_rule(edit rng), 1 + rng.below(15))
    rolls = unmoved_volume_rolls(files, rule, last, last, edit rng)
    if rule.confirm > 1 { confirmed += rolls.size }
  }

  expect confirmed > 30
}

test "with next-day, no roll or reason depends on its own day's volume either" {
  var rng = random.new(7), on_that_day = 0
  for _ in 0..2000 {
    (files, last) = (random_files(edit rng), 2 + rng.below(7))
    rule = Rule { ..random_rule(edit rng), uses_volume: true, is_next_day: true }
    rolls = unmoved_volume_rolls(files, rule, last, last - 1, edit rng)
    on_that_day += rolls.count(roll => roll.date == day(last))
  }

  expect on_that_day > 30
}

fn comparison_cells(found: Switch?, places: Int) -> Text {
  each = found else return "no roll - -"
  "{day(each.today)} {each.reason()} {each.gap(places)}"
}

fn expected_comparison(files: [File], rule_a: Rule, rule_b: Rule) -> List<Text> {
  (files_a, files_b) = (only_months(files, rule_a.months), only_months(files, rule_b.months))

  // Both rules' files are found before either is rolled.
  if files_b.is_empty() and not files_a.is_empty() {
    _ = walk(files_b, rule_b) catch e { return [e.message] }
  }

  (a, b) = (walk(files_a, rule_a).switches, walk(files_b, rule_b).switches) catch e {
    return [e.message]
  }

  heading: List<Text> = ["A: {title(rule_a)}", "B: {title(rule_b)}"]
  if a.is_empty() and b.is_empty() { return heading + ["Neither has any rolls."] }

  // The files are in order of expiry, so these pairs are in the order of the rows.
  pairs = files.flat_map(from => files.map(to => (from.name, to.name)))
  places = table_places(a + b)
  var lines = heading + ["from to date A reason gap date B reason gap B - A"], same = 0, count = 0
  for pair in pairs {
    in_a = a.first_where(each => each.names == pair)
    in_b = b.first_where(each => each.names == pair)
    if in_a is none and in_b is none { continue }
    count += 1
    shift: Text = match (in_a?.today, in_b?.today) {
      (some(first), some(second)) if first == second => "same"
      (some(first), some(second)) if first < second => "+{second - first}d"
      (some(first), some(second)) => "-{first - second}d"
      else => "-"
    }

    if shift == "same" { same += 1 }
    cells = "{comparison_cells(in_a, places)} {comparison_cells(in_b, places)}"
    lines.push("{pair.0} {pair.1} {cells} {shift}")
  }

  lines + ["They differ on {count - same} of {count} {if count == 1 { "roll" } else { "rolls" }}."]
}

fn actual_comparison(files: [File], rule_a: Rule, rule_b: Rule) -> List<Text> {
  text = {
    (a, b) = (read_market(files, rule_a.months), read_market(files, rule_b.months))
    comparison.compare("c", Side { rule: rule_a, market: a }, Side { rule: rule_b, market: b })
  } catch e {
    "{e}"
  }

  unaligned(text)
}

test "a comparison matches the model's two calendars" {
  var rng = random.new(2), lines = List<Text>()
  for _ in 0..2000 {
    files = random_files(edit rng)
    (rule_a, rule_b) = (random_rule(edit rng), random_rule(edit rng))
    expected = expected_comparison(files, rule_a, rule_b)
    expect actual_comparison(files, rule_a, rule_b) == expected
    lines.append(expected)
  }

  // Each kind of row and of ending is common, including a roll that only B or only A has.
  for words in ["same", "+1d", "-1d", "- - 2026", "no roll - - -", "Neither", "can't", "on 0 of"] {
    expect lines.count(line => line.contains(words)) > 30
  }
}

test "a comparison matches the model for any seed" (seed: Int) {
  var rng = random.new(seed)
  files = random_files(edit rng)
  (rule_a, rule_b) = (random_rule(edit rng), random_rule(edit rng))
  expect actual_comparison(files, rule_a, rule_b) == expected_comparison(files, rule_a, rule_b)
}
