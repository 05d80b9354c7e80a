import random
import ./delivery { month_codes }

fn root(file_name: Str) -> Text? { parse_name(file_name)?.root }

expect parse_name("crude_2026H.csv")
  == FileName { file: "crude_2026H.csv", root: "crude", contract: "crude_2026H", month: 'H' }

expect root("natural_gas_2026-03.CSV") == "natural_gas"
expect root("café_H26.csv") == "café"
expect root(each(" a_.csv", "a _H26.csv")) == "a"  // Spaces around a root couldn't be typed.
expect root("CLH26.csv") == "CL"
expect root("6ez2026.csv") == "6e"
expect root(each("notes.csv", "CLH.csv", "CLA26.csv", "H26.csv", "2026.csv", "é26.csv")) is none
expect root(each("_H26.csv", "._crude_H26.csv", "crude_H26.txt", "crude_H26", "")) is none

expect parse_name(each("CLH26.csv", "CL h6.csv", "Z26_h26.csv", "a_M_2026h.CSV"))?.month == 'H'
expect parse_name(each("CLH26_.csv", "H26_202603.csv", "crude_march.csv"))?.month is none

expect month_in(each("H26", "h6", "2026h", "H2026", "26H")) == 'H'
expect month_in(each("", "H", "26", "202603", "A26", "HM26", "H 26", "2026-H", "é26")) is none
expect month_in(each("2026Q1", "2026M03")) is none

test "a name gives its own market's root or none, and never one that another could share" (
  letters: [u8; 3],
  length: u8,
  years_on: u8,
  months_on: u8,
) {
  var market = ""
  for letter in letters[..1 + Int(length) % 3] { market.push('A' + letter % 26) }
  market = each(market, market.lower_ascii())
  year = 1950 + Int(years_on) % 150
  month = 1 + Int(months_on) % 12
  code = "FGHJKMNQUVXZ"[month - 1..month]
  (y, yy, mm) = (year % 10, (year % 100).zero_pad(2), month.zero_pad(2))

  for ending in ["{code}{y}", "{code}{yy}", "{code}{year}", "_{code}{yy}", "_{yy}{mm}"] {
    expect root("{market}{ending}.csv") == market
  }

  for ending in ["{y}{mm}", "{year}{mm}", "{year}{mm}20", "{yy}{mm}20"] {
    expect root("{market}{ending}.csv") is none
  }

  // No reader of names can tell au2012, December 2020, from the root a in September 2012.
  if year % 100 is not 19 | 20 { expect root("{market}{yy}{mm}.csv") is none }
}

test "an odd name never crashes the reader" (name: Text) {
  found = root("{name}.csv") else return
  expect name.trim_start().starts_with(found)
}

// It's built from its parts, so its symbol is known without reading it. "" is no symbol.
data DrawnName { file: Text, symbol: Text }

const symbols: List<Text> = ["CL", "cl", "NG", "B", "6E", "brent", "junk", "Marchx", "原油"]

const english_months =
  "January February March April May June July August September October November December"

fn pick(choices: [Text], edit rng: random.Rng) -> Text { choices[rng.below(choices.size)] }

fn name_with(symbol: Str, edit rng: random.Rng) -> DrawnName {
  month = rng.below(12)
  code = month_codes[month..month + 1]
  english = english_months.words().list()[month]
  year = pick(["6", "26", "1999", "2026"], edit rng)
  endings: List<Text> = if symbol.is_empty() {
    [
      "{code}{year}",
      "{year}{code}",
      "{year}Q1",
      "-{code}{year}",
      "{year}03",
      "{english}{year}",
      "{english[..3]}{year}",
      "CL{english[..3]}{year}",
      "CL{code}",
      "CL{code}2604",
      "CLA{year}",
    ]
  } else {
    ["{code}{year}"]
  }

  ending = pick(endings, edit rng)
  cased = pick([ending, ending.lower_ascii(), ending.upper_ascii()], edit rng)
  DrawnName { file: "a_b_{symbol}{cased}.csv", symbol }
}

test "a root's files are chosen just if their names are all of one market" {
  var rng = random.new(9), accepted = 0, refused = 0
  for _ in 0..3000 {
    markets = [pick(symbols, edit rng), pick(symbols, edit rng), "", ""]
    drawn = List.filled_by(1 + rng.below(4), _ => name_with(pick(markets, edit rng), edit rng))
    files: List<Text> = ["a_NGH26.csv"] + drawn.map(name => name.file)
    is_one_market = drawn.all(name => name.symbol == drawn[0].symbol)

    chosen = choose(files.filter_map(file => parse_name(file)), "a_b", none) catch e {
      named = drawn.filter(name => "{e}".contains(name.file))
      expect named.any(name => name.symbol != named[0].symbol)
      refused += 1
      continue
    }

    expect is_one_market and chosen.map(name => name.file) == files[1..]
    if drawn.size > 1 { accepted += 1 }
  }

  expect accepted > 300 and refused > 300
}
