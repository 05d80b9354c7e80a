// Delivery months, by the letters that exchanges use for them.

// January to December, which is also the order of the alphabet.
pub const month_codes = "FGHJKMNQUVXZ"

// A choice of months has one spelling, so two are the same just if their texts are.
pub type Months = Text where is_spelled_right(it)

fn is_spelled_right(letters: Str) -> Bool {
  letters.size > 0
    and letters.bytes.all(letter => month_codes.has(letter))
    and every i in 1..letters.size { letters[i - 1] < letters[i] }
}

// The letters can be in any order or case, or repeated.
pub fn parse_months(typed: Str) -> Months? {
  capitals = typed.upper_ascii()
  if not capitals.bytes.all(letter => month_codes.has(letter)) { return none }

  var letters = ""
  for code in month_codes.chars {
    if capitals.contains("{code}") { letters.push_char(code) }
  }

  Months.of(letters)
}

// Reads what follows the root in a file's name, such as H26 or 2026h. With digits on both sides, as
// in 2026Q1 or 2026M03, the letter is unlikely to be a month.
pub fn month_in(ending: Str) -> u8? {
  [letter] = ending.bytes.filter(byte => not byte.is_digit()) else return none
  has_digits_on_one_side =
    ending.size > 1 and (ending[0] == letter or ending[ending.size - 1] == letter)
  if has_digits_on_one_side and month_codes.has(letter.upper_ascii()) {
    letter.upper_ascii()
  } else {
    none
  }
}

expect parse_months(each("HMUZ", "zUmH", "HHZuMz")) == "HMUZ"
expect parse_months("zxvuqnmkjhgf") == "FGHJKMNQUVXZ"
expect parse_months(each("", "HA", "H,M", "H6", "Hé", "3")) is none

expect month_in(each("H26", "h6", "2026h", "H2026", "26H")) == 'H'
expect month_in(each("", "H", "26", "202603", "A26", "HM26", "H 26", "2026-H", "é26")) is none
expect month_in(each("2026Q1", "2026M03")) is none
