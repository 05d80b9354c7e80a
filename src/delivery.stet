// Delivery months, by the letters that exchanges use for them.

// January to December, which is also the order of the alphabet.
pub const month_codes = "FGHJKMNQUVXZ"

// A choice of months has one spelling, so two are the same just if their texts are.
pub type Months = Text where is_spelled_right(it)

fn is_spelled_right(letters: Str) -> Bool {
  letters.size > 0
    and letters.bytes.all(letter => month_codes.has(letter))
    and every i in 1..letters.size { letters[i - 1] < letters[i] }
}

// Returns the capital letter, if this is a month's in either case.
pub fn month_of(letter: u8) -> u8? {
  capital = letter.upper_ascii()
  if month_codes.has(capital) { capital } else { none }
}

// The letters can be in any order or case, or repeated.
pub fn parse_months(typed: Str) -> Months? {
  capitals = typed.upper_ascii()
  if not capitals.bytes.all(letter => month_codes.has(letter)) { return none }

  var letters = ""
  for code in month_codes.chars {
    if capitals.contains("{code}") { letters.push_char(code) }
  }

  Months.of(letters)
}

expect parse_months(each("HMUZ", "zUmH", "HHZuMz")) == "HMUZ"
expect parse_months("zxvuqnmkjhgf") == "FGHJKMNQUVXZ"
expect parse_months(each("", "HA", "H,M", "H6", "Hé", "3")) is none
