// Reads the rows of a contract's file.
import csv
import time { Date }
import ./contracts { Bar, BadContract, Contract, Price, Volume }

data Row {
  date: Date,
  open: Price,
  high: Price,
  low: Price,
  close: Price,
  volume: Volume,
  expiry: Date,
}

Row is csv.Csv

// A contract's file has this column, and neither a series nor the history does.
pub fn has_expiry_column(contents: [u8]) -> Bool {
  text = contents.utf8_lossy()
  (header, _) = text.trim_prefix("\u{feff}").trim_start().cut('\n')
  header.lower_ascii().split(',').any(column => column.trim().trim_chars("\"") == "expiry")
}

pub data ExpiryChanges { line: Int }

ExpiryChanges is Shown {
  fn text(self) -> Text { "expiry: differs from the first row's, on line {@line}" }
}

pub fn parse_contract(name: Str, text: Str) -> Contract {
  claim if succeeds { result.name == name }

  // A row of zeros never becomes a day's prices.
  claim if succeeds {
    every bar in result.bars {
      bar.open != 0 or bar.high != 0 or bar.low != 0 or bar.close != 0 or bar.volume != 0
    }
  }

  var reader = csv.named_reader(text, ',')
  reader.rename_columns(column => column.trim().lower_ascii())

  var bars = List<Bar>(), first_expiry: Date? = none
  while reader.next() {
    Row { date, open, high, low, close, volume, expiry } =
      reader.decode<Row>(csv.RecordOptions { trim_cells: true })

    // Some vendors write a row of zeros for a day with no trades. Not even its expiry counts.
    if open == 0 and high == 0 and low == 0 and close == 0 and volume == 0 { continue }
    if first_expiry is none { first_expiry = expiry }
    if first_expiry != expiry { fail ExpiryChanges { line: reader.line } }
    bars.push(Bar { date, open, high, low, close, volume })
  }

  Contract(name, first_expiry else fail BadContract.no_rows, bars)
}
