// Prices and gaps as text. None is ever rounded.
import ./calendar { Roll }
import ./contracts { Amount }

// The fewest decimal places that show every close at these rolls exactly.
pub fn close_places(rolls: [Roll]) -> Size {
  rolls.map(roll => max(places_of(roll.old_close), places_of(roll.new_close))).max() else 0
}

pub fn shortest(amount: Amount) -> Text { amount.text().without_trailing_zeros() }

fn places_of(amount: Amount) -> Size {
  text = shortest(amount)
  text.cut('.').1?.size else 0
}

// Pads the amount with zeros to at least this many places.
pub fn fixed(amount: Amount, places: Size) -> Text {
  has = places_of(amount)
  point = if has == 0 and places > 0 { "." } else { "" }
  "{shortest(amount)}{point}{"0".repeat(max(places - has, 0))}"
}

pub fn signed(amount: Amount, places: Size) -> Text {
  "{if amount > 0 { "+" } else { "" }}{fixed(amount, places)}"
}

test "an amount that's shown reads back the same" (amount: Amount, places: u8) {
  expect Amount.read(shortest(amount)) == amount
  expect Amount.read(signed(amount, places % 9)) == amount
}
