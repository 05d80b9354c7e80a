// Lemmas for the claims in series.stet.
part of series

// The adjusted close at a roll is a price of the series, even if the roll's own leg is empty.
proof fn roll_close_fits(market: Market, calendar: Calendar, at: Int) {
  require is_chain(market, calendar), has_true_closes(market, calendar)
  require series_fits(market, calendar), 0 <= at < calendar.rolls.size
  claim price_fits(calendar.rolls[at].old_close, later_gaps(calendar, at))
  decreases at

  // A contract that's passed through in a day is entered and left at the same close.
  if at > 0 and calendar.rolls[at - 1].date == calendar.rolls[at].date {
    roll_close_fits(market, calendar, at - 1)
  }
}

// So the range of an Adjustment never refuses a series whose prices fit.
proof fn adjustments_fit(market: Market, calendar: Calendar) {
  require is_chain(market, calendar), has_true_closes(market, calendar)
  claim if series_fits(market, calendar) {
    every at in 0..calendar.rolls.size { later_gaps(calendar, at).abs() <= 2 * price_limit }
  }

  if series_fits(market, calendar) {
    prove every at in 0..calendar.rolls.size {
      later_gaps(calendar, at).abs() <= 2 * price_limit
    } by {
      roll_close_fits(market, calendar, at)
    }
  }
}

// The roll's day ends its own leg. If that's empty, the roll before has the same day and the same
// adjusted close.
pub proof fn roll_has_no_jump(market: Market, calendar: Calendar, legs: [Leg], at: Int) {
  require is_chain(market, calendar), has_true_closes(market, calendar)
  require legs.size == calendar.rolls.size + 1, 0 <= at < calendar.rolls.size
  require every i, leg in legs {
    is_cut_from(market.contracts[calendar.first + i], calendar, i, leg)
  }

  require every i, roll in calendar.rolls {
    legs[i].adjustment - legs[i + 1].adjustment == roll.new_close - roll.old_close
  }

  claim has_close(
    legs,
    calendar.rolls[at].date,
    calendar.rolls[at].new_close.units + legs[at + 1].adjustment.units,
  )
  decreases at

  if at > 0 and calendar.rolls[at - 1].date == calendar.rolls[at].date {
    roll_has_no_jump(market, calendar, legs, at - 1)
  }
}
