// Reads the names of contracts' files, and chooses those of one root.
import unicode
import ./delivery { Months, month_of }

// `month` is a capital letter, or none if the name gives no month. `symbol` is a market that's
// named after the root, as CL is in CME_CLH2026.csv.
pub data FileName { file: Text, root: Text, contract: Text, month: u8?, symbol: Text? = none }

const digits = ascii_set("0123456789")

const month_names: List<Text> = [
  "january", "february", "march", "april", "may", "june", "july", "august", "september", "october",
  "november", "december",
]

// Hidden files don't count, since editors and file systems leave them beside the real ones.
pub fn is_csv(file_name: Str) -> Bool {
  file_name.lower_ascii().ends_with(".csv") and not file_name.starts_with(".")
}

// Reads a name such as crude_2026H.csv, or an exchange's code such as CLH26.csv.
pub fn parse_name(file_name: Str) -> FileName? {
  // Once a name is in a calendar, its line break couldn't be told from the calendar's own.
  if not is_csv(file_name) or file_name.has('\n') { return none }
  (contract, _) = file_name.cut_last('.')
  (before, after) = contract.cut_last('_')
  root = if after is none { try before_month(contract) } else { before }
  if root.is_blank() { return none }
  month = month_in(after else contract.trim_prefix(root))
  symbol = if after is some(ending) { symbol_in(ending) } else { none }
  FileName { file: file_name, root: root.trim(), contract, month, symbol }
}

// Finds where a root or a symbol ends, when only a month's letter and a year mark the place, as in
// CLH26. A wrong guess would cut a market's name short and could join two markets, so this is
// stricter than `month_in`: the letter has to come first, and the digits have to be a likely year.
fn before_month(code: Str) -> Str? {
  month_at = try code.bytes.find_last_where(byte => not digits.has(byte))
  if is_year(code.bytes[month_at + 1..]) and month_of(code[month_at]) is not none {
    code[..month_at]
  } else {
    none
  }
}

// Reads the month in all that follows a root, such as H26 or 2026h. The root's end is known by now,
// so any digits will do, on either side. With digits on both, as in 2026Q1 or 2026M03, the letter
// is unlikely to be a month.
fn month_in(ending: Str) -> u8? {
  [letter] = ending.bytes.filter(byte => not byte.is_digit()) else return none
  has_digits_on_one_side =
    ending.size > 1 and (ending[0] == letter or ending[ending.size - 1] == letter)
  if has_digits_on_one_side { month_of(letter) } else { none }
}

// Reads what follows a name's last _. JUN26 is June, and not the market JU in July.
fn symbol_in(ending: Str) -> Str? {
  symbol = try before_month(ending)
  if not symbol.chars.any(char => unicode.is_letter(char)) { return none }
  before_year = ending[..symbol.size + 1].lower_ascii()
  is_month_name =
    month_names.any(name => before_year.ends_with(name) or before_year.ends_with(name[..3]))
  if is_month_name { none } else { symbol }
}

// The 2604 of au2604 isn't one. It's a year and a month, so the u is part of the root.
fn is_year(number: [u8]) -> Bool {
  number.size is 1 | 2
    or (number.size == 4 and (number.starts_with("19") or number.starts_with("20")))
}

pub type NoFiles = for_root(Text) | in_months(root: Text, months: Text) | without_month(file: Text)

NoFiles is Shown {
  fn text(self) -> Text {
    match self {
      :for_root(root) => "there are no files for {root}"
      :in_months(root, months) => "{root} has no file in the months {months}; choose others"
      :without_month(file) =>
        "{file}: its name gives no month; end it like _H26.csv or _2026H.csv, or leave out months"
    }
  }
}

// Two of a root's names that differ in their symbols.
pub data MixedMarkets { first: FileName, second: FileName }

MixedMarkets is Shown {
  fn text(self) -> Text {
    example = @first.renamed() else @second.renamed() else panic("one of them has a symbol")
    "{@first.file} and {@second.file} may be different markets; put a _ between each name's symbol"
      + " and its month, as in {example}"
  }
}

// The name that would make its symbol part of its root.
fn FileName.renamed(self) -> Text? {
  symbol = try @symbol
  (root, ending) = @file.cut_last('_')
  "{root}_{symbol}_{(try ending).trim_prefix(symbol)}"
}

spec fn is_one_market(names: [FileName], root: Str) -> Bool {
  every a in names {
    every b in names {
      if a.root == root and b.root == root { a.symbol == b.symbol }
    }
  }
}

spec fn is_wanted(name: FileName, root: Str, months: Months?) -> Bool {
  name.root == root
    and if months is some(letters) {
      any letter in letters.bytes { name.month == letter }
    }
}

// Returns the root's files that a rule with these months reads.
pub fn choose(names: [FileName], root: Str, months: Months?) -> List<FileName> {
  claim if succeeds {
    every name: FileName {
      result.has(name) == (names.has(name) and is_wanted(name, root, months))
    }
  }

  claim succeeds
    == (names.any(name => is_wanted(name, root, months))
      and (months is none or names.all(name => name.root != root or name.month is not none))
      and is_one_market(names, root))

  of_root = names.filter(name => name.root == root)
  first = of_root.first() else fail NoFiles.for_root(root)
  if months is not none and of_root.first_where(name => name.month is none) is some(name) {
    fail NoFiles.without_month(name.file)
  }

  if of_root.first_where(name => name.symbol != first.symbol) is some(second) {
    fail MixedMarkets { first, second }
  }

  letters = months else return of_root
  chosen = of_root.filter(name => name.month is some(month) and letters.has(month))
  if chosen.is_empty() { fail NoFiles.in_months(root, letters) }
  chosen
}
