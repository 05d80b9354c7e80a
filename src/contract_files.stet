// What a contract's file is called, and what it holds.
import csv
import time { Date }
import ./contracts { Bar, BadContract, Contract, Price, Volume }

pub data FileName { root: Text, contract: Text }

// The letters that exchanges use for January to December.
const month_codes = ascii_set("FGHJKMNQUVXZ")
const digits = ascii_set("0123456789")

// Hidden files don't count, since editors and file systems leave them beside the real ones.
pub fn is_csv(file_name: Str) -> Bool {
  file_name.lower_ascii().ends_with(".csv") and not file_name.starts_with(".")
}

// Reads a name such as crude_2026H.csv, or an exchange's symbol such as CLH26.csv.
pub fn parse_name(file_name: Str) -> FileName? {
  // Once a name is in a calendar, its line break couldn't be told from the calendar's own.
  if not is_csv(file_name) or file_name.has('\n') { return none }
  (contract, _) = file_name.cut_last('.')
  (before, after) = contract.cut_last('_')
  root = if after is none { try root_of_symbol(contract) } else { before }
  if root.is_blank() { none } else { FileName { root: root.trim(), contract } }
}

fn root_of_symbol(symbol: Str) -> Str? {
  month_at = try symbol.bytes.find_last_where(byte => not digits.has(byte))
  if is_year(symbol.bytes[month_at + 1..]) and month_codes.has(symbol[month_at].upper_ascii()) {
    symbol[..month_at]
  } else {
    none
  }
}

// The 2604 of au2604 isn't one. It's a year and a month, so the u is part of the root.
fn is_year(number: [u8]) -> Bool {
  number.size is 1 | 2
    or (number.size == 4 and (number.starts_with("19") or number.starts_with("20")))
}

data Row {
  date: Date,
  open: Price,
  high: Price,
  low: Price,
  close: Price,
  volume: Volume,
  expiry: Date,
}

Row is csv.Csv

pub data ExpiryChanges { line: Int }

ExpiryChanges is Shown {
  fn text(self) -> Text { "expiry: differs from the first row's, on line {@line}" }
}

pub fn parse_contract(name: Str, text: Str) -> Contract {
  claim if succeeds { result.name == name }

  var reader = csv.named_reader(text, ',')
  reader.rename_columns(column => column.trim().lower_ascii())

  var bars = List<Bar>(), first_expiry: Date? = none
  while reader.next() {
    Row { date, open, high, low, close, volume, expiry } =
      reader.decode<Row>(csv.RecordOptions { trim_cells: true })
    if first_expiry is none { first_expiry = expiry }
    if first_expiry != expiry { fail ExpiryChanges { line: reader.line } }
    bars.push(Bar { date, open, high, low, close, volume })
  }

  Contract(name, first_expiry else fail BadContract.no_rows, bars)
}
