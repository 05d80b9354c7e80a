import ./samples { day }

const header = "date,open,high,low,close,volume,expiry\n"

fn problem(text: Str) -> Text {
  _ = parse_contract("H", text) catch e { return "{e}" }
  "none"
}

test "columns are found by name, in any order and case, among others" {
  text = "\u{feff}Expiry, Date,Close,Low,High,Open,Volume,Open Interest\r\n"
    + "2026-01-20, 2026-01-02,-37.63,-40.32,17.85,17.73,247947,n/a\r\n"
    + "2026-01-20, 2026-01-01,0.00390625,1,2,3,0,n/a\r\n"
  contract = parse_contract("K", text)
  expect contract.expiry == day(20)
  expect contract.bars == [
    Bar { date: day(1), open: 3, high: 2, low: 1, close: 0.00390625, volume: 0 },
    Bar { date: day(2), open: 17.73, high: 17.85, low: -40.32, close: -37.63, volume: 247947 },
  ]
}

test "a bad file is refused with the reason" {
  row = "2026-01-01,1,1,1,1,5,2026-01-20\n"
  expect problem(header + row) == "none"
  expect problem(each("", header)) == "it has no rows"
  expect problem(header + row + row) == "it has two rows for 2026-01-01"
  expect problem(header + row + "2026-01-02,1,1,1,1,5,2026-01-{each(19, 21)}\n")
    == "expiry: differs from the first row's, on line 3"
  expect problem(header + "2026-01-01,1,1,1,1,-5,2026-01-20\n")
    == "volume: can't be negative, on line 2"
  expect problem(header + "2026-02-30,1,1,1,1,5,2026-03-20\n")
    == "date: must be a date, such as 2026-01-02, on line 2"
  expect problem(header + "2026-01-01,1,1,1,,5,2026-03-20\n")
    == "close: is empty, but must be a number with at most 8 decimal places, on line 2"
  expect problem("date,close\n2026-01-01,1\n")
    == "open: there's no column with this name, on line 2"
}

test "a cell is never taken from the wrong column" {
  expect problem(header + "2026-01-01,1,1,1,1,234,5,2026-01-20\n")
    == "a row has a different number of cells than the header, on line 2"
  expect problem("Close,{header}2,2026-01-01,1,1,1,1,5,2026-01-20\n")
    == "two columns have the same name, on line 1"
}

test "a row counts unless its four prices and its volume are all zero" {
  prices = List.filled_by(4, _ => each("0", "0.00000001", "-1"))
  cells = prices + [each("0", "1")]
  text = "{header}2026-01-01,1,1,1,1,5,2026-01-20\n2026-01-02,{cells.join(",")},2026-01-20\n"
  expect (parse_contract("H", text).bar_on(day(2)) is none) == cells.all(cell => cell == "0")
}

test "a row of zeros still needs cells that can be read" {
  text = header + "2026-01-01,1,1,1,1,5,2026-01-20\n"
  expect problem(text + "2026-02-30,0,0,0,0,0,2026-01-20\n")
    == "date: must be a date, such as 2026-01-02, on line 3"
  expect problem(text + "2026-01-02,0,0,0,0,0,0\n")
    == "expiry: must be a date, such as 2026-01-02, on line 3"
  expect problem(text + "2026-01-02,0,0,0,,0,2026-01-20\n")
    == "close: is empty, but must be a number with at most 8 decimal places, on line 3"
}

test "a price is never rounded" {
  expect problem(header + "2026-01-01,1,1,1,0.123456789,5,2026-01-20\n")
    == "close: must be a number with at most 8 decimal places, on line 2"
}

test "a damaged file never crashes the reader" (at: u8, new_byte: u8?) {
  var text =
    concat([header, "2026-01-01,1,2,0.5,1.5,5,2026-01-20\n2026-01-02,1,1,1,1,5,2026-01-20"])
  index = Int(at) % text.size
  if new_byte is some(byte) { text[index] = byte } else { text.truncate(index) }
  expect not problem(text.utf8_lossy()).is_empty()
}

test "a contract's header is told from a series' or a history's first line" {
  expect has_expiry_column(each(header, "\u{feff}Expiry, Date\r\n", "\n\"date\",\"expiry\"\r\n"))
  expect not has_expiry_column(
    each("", "date,contract\n2026-01-01,expiry\n", "roll crude 5 expiry-only\n")
  )
}
