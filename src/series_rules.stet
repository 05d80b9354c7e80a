// What a right series is, in the terms that the claims in series.stet and study.stet use.
part of series

pub spec fn is_shifted(raw: Bar, adjustment: Adjustment, bar: Bar) -> Bool {
  bar.date == raw.date
    and bar.volume == raw.volume
    and bar.open - raw.open == adjustment
    and bar.high - raw.high == adjustment
    and bar.low - raw.low == adjustment
    and bar.close - raw.close == adjustment
}

// The date is after the roll into this leg, and not after the roll out of it.
pub spec fn is_held(calendar: Calendar, at: Int, date: Date) -> Bool {
  (if 0 < at <= calendar.rolls.size { calendar.rolls[at - 1].date < date })
    and (if 0 <= at < calendar.rolls.size { date <= calendar.rolls[at].date })
}

pub spec fn is_in_order(bars: [Bar]) -> Bool {
  every i in 0..bars.size {
    every j in 0..i { bars[j].date < bars[i].date }
  }
}

// The leg has the contract's bars for just the days that it's held, all moved by the same amount.
pub spec fn is_cut_from(contract: Contract, calendar: Calendar, at: Int, leg: Leg) -> Bool {
  leg.contract == contract.name
    and is_in_order(leg.bars)
    and (every bar in leg.bars {
      is_held(calendar, at, bar.date)
        and any raw in contract.bars { is_shifted(raw, leg.adjustment, bar) }
    })
    and every raw in contract.bars {
      if is_held(calendar, at, raw.date) {
        any bar in leg.bars { is_shifted(raw, leg.adjustment, bar) }
      }
    }
}

// Ten billion, in an amount's units. Proofs add amounts in those, so that a sum has no limit.
const price_limit = 1_000_000_000_000_000_000

// The sum of the gaps at the roll out of this leg and at all later ones.
pub spec fn later_gaps(calendar: Calendar, at: Int) -> Int {
  if not 0 <= at <= calendar.rolls.size { return 0 }
  calendar.rolls[at..].sum(roll => roll.new_close.units - roll.old_close.units)
}

pub spec fn price_fits(price: Price, adjustment: Int) -> Bool {
  -price_limit <= price.units + adjustment <= price_limit
}

pub spec fn leg_fits(contract: Contract, calendar: Calendar, at: Int, adjustment: Int) -> Bool {
  every raw in contract.bars {
    if is_held(calendar, at, raw.date) {
      price_fits(raw.open, adjustment)
        and price_fits(raw.high, adjustment)
        and price_fits(raw.low, adjustment)
        and price_fits(raw.close, adjustment)
    }
  }
}

// Every price that belongs in the series is within the limit once it's adjusted.
pub spec fn series_fits(market: Market, calendar: Calendar) -> Bool {
  calendar.first + calendar.rolls.size < market.contracts.size
    and every at in 0..=calendar.rolls.size {
      leg_fits(market.contracts[calendar.first + at], calendar, at, later_gaps(calendar, at))
    }
}

// Each roll has its two contracts' closes for its day.
pub spec fn has_true_closes(market: Market, calendar: Calendar) -> Bool {
  calendar.first + calendar.rolls.size < market.contracts.size
    and every at, roll in calendar.rolls {
      closed_at(market.contracts[calendar.first + at], roll.date, roll.old_close)
        and closed_at(market.contracts[calendar.first + at + 1], roll.date, roll.new_close)
    }
}

// The series has this close on this day, in an amount's units.
pub spec fn has_close(legs: [Leg], date: Date, close: Int) -> Bool {
  any leg in legs {
    any bar in leg.bars { bar.date == date and bar.close.units == close }
  }
}

// Some file has this day, which is after the series' first, and the series doesn't.
pub spec fn is_left_out(market: Market, calendar: Calendar, legs: [Leg], date: Date) -> Bool {
  calendar.first < market.contracts.size
    and date > market.contracts[calendar.first].first_day()
    and (any contract in market.contracts {
      any bar in contract.bars { bar.date == date }
    })
    and not has_day(legs, date)
}

pub spec fn has_day(legs: [Leg], date: Date) -> Bool {
  any leg in legs {
    any bar in leg.bars { bar.date == date }
  }
}
