import random
import ./samples { day }

fn root(file_name: Str) -> Text? { parse_name(file_name)?.root }

expect parse_name("crude_2026H.csv")
  == FileName { file: "crude_2026H.csv", root: "crude", contract: "crude_2026H", month: 'H' }

expect root("natural_gas_2026-03.CSV") == "natural_gas"
expect root("café_H26.csv") == "café"
expect root(each(" a_.csv", "a _H26.csv")) == "a"  // Spaces around a root couldn't be typed.
expect root("CLH26.csv") == "CL"
expect root("6ez2026.csv") == "6e"
expect root(each("notes.csv", "CLH.csv", "CLA26.csv", "H26.csv", "2026.csv", "é26.csv")) is none
expect root(each("_H26.csv", "._crude_H26.csv", "crude_H26.txt", "crude_H26", "")) is none

expect parse_name(each("CLH26.csv", "CL h6.csv", "Z26_h26.csv", "a_M_2026h.CSV"))?.month == 'H'
expect parse_name(each("CLH26_.csv", "H26_202603.csv", "crude_march.csv"))?.month is none

test "a name gives its own market's root or none, and never one that another could share" (
  letters: [u8; 3],
  length: u8,
  years_on: u8,
  months_on: u8,
) {
  var market = ""
  for letter in letters[..1 + Int(length) % 3] { market.push('A' + letter % 26) }
  market = each(market, market.lower_ascii())
  year = 1950 + Int(years_on) % 150
  month = 1 + Int(months_on) % 12
  code = "FGHJKMNQUVXZ"[month - 1..month]
  (y, yy, mm) = (year % 10, (year % 100).zero_pad(2), month.zero_pad(2))

  for ending in ["{code}{y}", "{code}{yy}", "{code}{year}", "_{code}{yy}", "_{yy}{mm}"] {
    expect root("{market}{ending}.csv") == market
  }

  for ending in ["{y}{mm}", "{year}{mm}", "{year}{mm}20", "{yy}{mm}20"] {
    expect root("{market}{ending}.csv") is none
  }

  // No reader of names can tell au2012, December 2020, from the root a in September 2012.
  if year % 100 is not 19 | 20 { expect root("{market}{yy}{mm}.csv") is none }
}

// It's built from its parts, so its symbol is known without reading it. "" is no symbol.
data DrawnName { file: Text, symbol: Text }

const symbols: List<Text> = ["CL", "cl", "NG", "B", "6E", "brent", "junk", "Marchx", "原油"]

const english_months =
  "January February March April May June July August September October November December"

fn pick(choices: [Text], edit rng: random.Rng) -> Text { choices[rng.below(choices.size)] }

fn name_with(symbol: Str, edit rng: random.Rng) -> DrawnName {
  month = rng.below(12)
  code = month_codes[month..month + 1]
  english = english_months.words().list()[month]
  year = pick(["6", "26", "1999", "2026"], edit rng)
  endings: List<Text> = if symbol.is_empty() {
    [
      "{code}{year}",
      "{year}{code}",
      "{year}Q1",
      "-{code}{year}",
      "{year}03",
      "{english}{year}",
      "{english[..3]}{year}",
      "CL{english[..3]}{year}",
      "CL{code}",
      "CL{code}2604",
      "CLA{year}",
    ]
  } else {
    ["{code}{year}"]
  }

  ending = pick(endings, edit rng)
  cased = pick([ending, ending.lower_ascii(), ending.upper_ascii()], edit rng)
  DrawnName { file: "a_b_{symbol}{cased}.csv", symbol }
}

test "a root's files are chosen just if their names are all of one market" {
  var rng = random.new(9), accepted = 0, refused = 0
  for _ in 0..3000 {
    markets = [pick(symbols, edit rng), pick(symbols, edit rng), "", ""]
    drawn = List.filled_by(1 + rng.below(4), _ => name_with(pick(markets, edit rng), edit rng))
    files: List<Text> = ["a_NGH26.csv"] + drawn.map(name => name.file)
    is_one_market = drawn.all(name => name.symbol == drawn[0].symbol)

    chosen = choose(files.filter_map(file => parse_name(file)), "a_b", none) catch e {
      named = drawn.filter(name => "{e}".contains(name.file))
      expect named.any(name => name.symbol != named[0].symbol)
      refused += 1
      continue
    }

    expect is_one_market and chosen.map(name => name.file) == files[1..]
    if drawn.size > 1 { accepted += 1 }
  }

  expect accepted > 300 and refused > 300
}

const header = "date,open,high,low,close,volume,expiry\n"

fn problem(text: Str) -> Text {
  _ = parse_contract("H", text) catch e { return "{e}" }
  "none"
}

test "columns are found by name, in any order and case, among others" {
  text = "\u{feff}Expiry, Date,Close,Low,High,Open,Volume,Open Interest\r\n"
    + "2026-01-20, 2026-01-02,-37.63,-40.32,17.85,17.73,247947,n/a\r\n"
    + "2026-01-20, 2026-01-01,0.00390625,1,2,3,0,n/a\r\n"
  contract = parse_contract("K", text)
  expect contract.expiry == day(20)
  expect contract.bars == [
    Bar { date: day(1), open: 3, high: 2, low: 1, close: 0.00390625, volume: 0 },
    Bar { date: day(2), open: 17.73, high: 17.85, low: -40.32, close: -37.63, volume: 247947 },
  ]
}

test "a bad file is refused with the reason" {
  row = "2026-01-01,1,1,1,1,5,2026-01-20\n"
  expect problem(header + row) == "none"
  expect problem(each("", header)) == "it has no rows"
  expect problem(header + row + row) == "it has two rows for 2026-01-01"
  expect problem(header + row + "2026-01-02,1,1,1,1,5,2026-01-{each(19, 21)}\n")
    == "expiry: differs from the first row's, on line 3"
  expect problem(header + "2026-01-01,1,1,1,1,-5,2026-01-20\n")
    == "volume: can't be negative, on line 2"
  expect problem(header + "2026-02-30,1,1,1,1,5,2026-03-20\n")
    == "date: must be a date, such as 2026-01-02, on line 2"
  expect problem(header + "2026-01-01,1,1,1,,5,2026-03-20\n")
    == "close: is empty, but must be a number with at most 8 decimal places, on line 2"
  expect problem("date,close\n2026-01-01,1\n")
    == "open: there's no column with this name, on line 2"
}

test "a cell is never taken from the wrong column" {
  expect problem(header + "2026-01-01,1,1,1,1,234,5,2026-01-20\n")
    == "a row has a different number of cells than the header, on line 2"
  expect problem("Close,{header}2,2026-01-01,1,1,1,1,5,2026-01-20\n")
    == "two columns have the same name, on line 1"
}

test "a row counts unless its four prices and its volume are all zero" {
  prices = List.filled_by(4, _ => each("0", "0.00000001", "-1"))
  cells = prices + [each("0", "1")]
  text = "{header}2026-01-01,1,1,1,1,5,2026-01-20\n2026-01-02,{cells.join(",")},2026-01-20\n"
  expect (parse_contract("H", text).bar_on(day(2)) is none) == cells.all(cell => cell == "0")
}

test "a row of zeros still needs cells that can be read" {
  text = header + "2026-01-01,1,1,1,1,5,2026-01-20\n"
  expect problem(text + "2026-02-30,0,0,0,0,0,2026-01-20\n")
    == "date: must be a date, such as 2026-01-02, on line 3"
  expect problem(text + "2026-01-02,0,0,0,0,0,0\n")
    == "expiry: must be a date, such as 2026-01-02, on line 3"
  expect problem(text + "2026-01-02,0,0,0,,0,2026-01-20\n")
    == "close: is empty, but must be a number with at most 8 decimal places, on line 3"
}

test "a price is never rounded" {
  expect problem(header + "2026-01-01,1,1,1,0.123456789,5,2026-01-20\n")
    == "close: must be a number with at most 8 decimal places, on line 2"
}

test "a damaged file or an odd name never crashes the reader" (at: u8, new_byte: u8?, name: Text) {
  var text =
    concat([header, "2026-01-01,1,2,0.5,1.5,5,2026-01-20\n2026-01-02,1,1,1,1,5,2026-01-20"])
  index = Int(at) % text.size
  if new_byte is some(byte) { text[index] = byte } else { text.truncate(index) }
  expect not problem(text.utf8_lossy()).is_empty()
  if root("{name}.csv") is some(found) { expect name.trim_start().starts_with(found) }
}

test "a contract's header is told from a series' or a history's first line" {
  expect has_header(each(header, "\u{feff}Expiry, Date\r\n", "\n\"date\",\"expiry\"\r\n"))
  expect not has_header(
    each("", "date,contract\n2026-01-01,expiry\n", "roll crude 5 expiry-only\n")
  )
}
