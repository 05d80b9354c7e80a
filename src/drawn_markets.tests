// Random folders of contract files. Prices are whole numbers of hundred-millionths, and are turned
// to text here, so that no test of them relies on the program's decimals.
import random
import ./calendar { Rule }
import ./contract_names
import ./contract_rows
import ./contracts { Market }
import ./delivery { Months }
import ./samples { day }

const one = 100_000_000

// Hundreds and whole numbers have zeros that mustn't be trimmed, and 1/256 needs all eight places.
const ticks = [100 * one, one, one / 4, one / 100, one / 256, 1]

const some_months: List<Text> = ["F", "M", "Z"]

pub data Quote { open: Int, high: Int, low: Int, close: Int, volume: Int }

// Its quotes are by the day's number, in order.
pub data File { name: Text, month: Text, expiry: Int, quotes: Map<Int, Quote> }

// Returns files in order of expiry. They start late, end early, miss days and tie on volume.
pub fn random_files(edit rng: random.Rng) -> List<File> {
  var files = List<File>(), expiry = 2, tick = ticks[rng.below(ticks.size)]
  data_end = 3 + rng.below(40)
  trend = if rng.below(3) == 0 { 1 } else { -1 }  // Long runs need later contracts to be busier.
  for number in 0..1 + rng.below(5) {
    expiry += 1 + rng.below(8)
    if rng.below(4) == 0 { tick = ticks[rng.below(ticks.size)] }
    start = 1 + rng.below(min(min(expiry, data_end), 6))
    var quotes = Map<Int, Quote>()
    for today in start..=min(expiry, data_end) {
      if today > start and rng.below(5) == 0 { continue }
      close = (rng.below(60) - 10) * tick
      quotes[today] = Quote {
        open: close - rng.below(3) * tick,
        high: close + rng.below(4) * tick,
        low: close - (2 + rng.below(3)) * tick,
        close,
        volume: rng.below(4) + 5 + trend * number,
      }
    }

    // A month has nothing to do with the expiry, and a name's order is no guide to either.
    month = some_months[rng.below(some_months.size)]
    name = if rng.below(2) == 0 {
      "c_{9 - number}{month.lower_ascii()}"
    } else {
      "c_{month}{9 - number}"
    }

    files.push(File { name, month, expiry, quotes })
  }

  files
}

pub fn random_rule(edit rng: random.Rng) -> Rule {
  var rule = Rule { days: rng.below(7), uses_volume: rng.below(3) > 0 }
  if rule.uses_volume and rng.below(3) == 0 { rule.window = rule.days + rng.below(8) }
  if rule.uses_volume and rng.below(2) == 0 { rule.confirm = 2 + rng.below(2) }
  if rng.below(4) == 0 { rule.months = random_months(edit rng) }
  if rule.uses_volume and rng.below(3) == 0 { rule.is_next_day = true }
  rule
}

pub fn random_months(edit rng: random.Rng) -> Months {
  choices = ["F", "M", "FM", "FZ", "MZ", "GMZ", "FMZ"]
  Months.of(choices[rng.below(choices.size)]) else panic("they're spelled right")
}

// The files that a folder with only these months would hold.
pub fn only_months(files: [File], months: Months?) -> List<File> {
  files.filter(file => months?.contains(file.month) else true)
}

// The rule's words after `expiry-only`, in the order that the program has to show them.
pub fn later_words(rule: Rule) -> List<Text> {
  var words = List<Text>()
  if rule.window is some(window) { words.push("within={window}") }
  if rule.confirm != 1 { words.push("confirm={rule.confirm}") }
  if rule.months is some(months) { words.push("months={months}") }
  if rule.is_next_day { words.push("next-day") }
  words
}

// The whole rule, as the analyst types it.
pub fn typed_rule(rule: Rule) -> Text {
  start = if rule.uses_volume { "{rule.days}" } else { "{rule.days} expiry-only" }
  ([start] + later_words(rule)).join(" ")
}

// What the series of a drawn market has to be called.
pub fn series_file(rule: Rule) -> Text {
  words = typed_rule(rule).trim_prefix("{rule.days}")
  "c-{rule.days}d{words.replace(" ", "-").replace("=", "")}.csv"
}

// The fewest decimal places that show the price exactly.
pub fn places_needed(price: Int) -> Int {
  var places = 0
  while price % Int.pow(10, 8 - places) != 0 { places += 1 }
  places
}

// Writes the price with at least this many decimal places.
pub fn decimal(price: Int, least_places: Int = 0) -> Text {
  places = max(least_places, places_needed(price))
  whole = "{if price < 0 { "-" } else { "" }}{price.abs() / one}"
  if places == 0 { whole } else { "{whole}.{(price.abs() % one).zero_pad(8)[..places]}" }
}

pub fn Quote.cells(self, adjustment: Int, least_places: Int = 0) -> Text {
  prices = [@open, @high, @low, @close].map(price => decimal(price + adjustment, least_places))
  "{prices.join(",")},{@volume}"
}

// The rows are newest first, and some have their prices padded with zeros.
pub fn File.text(self) -> Text {
  rows = @quotes.map((today, quote) => {
    "{day(today)},{quote.cells(0, least_places: today % 9)},{day(@expiry)}\n"
  })

  "date,open,high,low,close,volume,expiry\n" + rows.reversed().join("")
}

// Has the program choose among the files and read them, latest expiry first.
pub fn read_market(files: [File], months: Months?) -> Market {
  names = files.reversed().filter_map(file => contract_names.parse_name("{file.name}.csv"))
  Market(contract_names.choose(names, "c", months).map(name => {
    file = files.first_where(drawn => drawn.name == name.contract) else panic("it was drawn")
    contract_rows.parse_contract(name.contract, file.text())
  }))
}

test decimal {
  0, 0             => "0"
  100 * one, 0     => "100"
  -one / 4, 3      => "-0.250"
  one + one / 4, 1 => "1.25"
  -1, 0            => "-0.00000001"
}
