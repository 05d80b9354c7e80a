// Joins a market's contracts into one back-adjusted series.
part series_proofs

import time { Date }
import ./calendar { Calendar, closed_at, is_chain }
import ./contracts { Amount, Bar, Contract, Market, Price }

// The difference between an adjusted price and a raw one, which can be twice as large as either.
pub type Adjustment = Amount where -20_000_000_000 <= it <= 20_000_000_000

// The days that come from one contract, with `adjustment` already added to their prices. A contract
// that's passed through in a day has none.
pub data Leg { contract: Text, adjustment: Adjustment, bars: List<Bar> }

pub data OutOfRange {}

OutOfRange is Shown {
  fn text(self) -> Text { "an adjusted price would be beyond 10,000,000,000" }
}

fn add(price: Price, adjustment: Adjustment) -> Price {
  Price.of(price + adjustment) else fail OutOfRange {}
}

fn shifted(bar: Bar, adjustment: Adjustment) -> Bar {
  Bar {
    ..bar,
    open: add(bar.open, adjustment),
    high: add(bar.high, adjustment),
    low: add(bar.low, adjustment),
    close: add(bar.close, adjustment),
  }
}

// A roll happens at the close, so its day belongs to the contract that's being left.
fn is_in_leg(calendar: Calendar, leg: Size, date: Date) -> Bool {
  has_begun = leg == 0 or date > calendar.rolls[leg - 1].date
  has_begun and (leg == calendar.rolls.size or date <= calendar.rolls[leg].date)
}

fn make_leg(contract: Contract, calendar: Calendar, leg: Size, adjustment: Adjustment) -> Leg {
  require leg <= calendar.rolls.size
  claim if succeeds {
    result.adjustment == adjustment and is_cut_from(contract, calendar, leg, result)
  }

  claim succeeds == leg_fits(contract, calendar, leg, adjustment.units)

  held = contract.bars.filter(bar => is_in_leg(calendar, leg, bar.date))
  Leg { contract: contract.name, adjustment, bars: held.map(bar => shifted(bar, adjustment)) }
}

// Returns one adjustment for each leg: the sum of the gaps at all later rolls.
fn adjustments(calendar: Calendar) -> List<Adjustment> {
  claim if succeeds {
    result.size == calendar.rolls.size + 1 and result[calendar.rolls.size] == 0
  }

  claim if succeeds {
    every at, roll in calendar.rolls {
      result[at] - result[at + 1] == roll.new_close - roll.old_close
    }
  }

  claim if succeeds {
    every at, sum in result { sum.units == later_gaps(calendar, at) }
  }

  claim if fails {
    any at in 0..calendar.rolls.size { later_gaps(calendar, at).abs() > 2 * price_limit }
  }

  var sums = List<Adjustment>.filled(calendar.rolls.size + 1, 0)
  for at, roll in reverse calendar.rolls {
    sums[at] = Adjustment.of(sums[at + 1] + roll.gap()) else fail OutOfRange {}
  }

  sums
}

// Returns the legs, oldest first. The newest keeps its raw prices.
pub fn back_adjust(market: Market, calendar: Calendar) -> List<Leg> {
  proved require is_chain(market, calendar) and has_true_closes(market, calendar)
  claim succeeds == series_fits(market, calendar)
  claim if succeeds { result.size == calendar.rolls.size + 1 }
  claim if succeeds {
    every at, leg in result {
      is_cut_from(market.contracts[calendar.first + at], calendar, at, leg)
    }
  }

  // The adjustment changes at each roll by the gap between the closes, and ends at nothing.
  claim if succeeds {
    result[calendar.rolls.size].adjustment == 0 and every at, roll in calendar.rolls {
      result[at].adjustment - result[at + 1].adjustment == roll.new_close - roll.old_close
    }
  }

  proof adjustments_fit(market, calendar)
  var legs = List<Leg>()
  for leg, adjustment in adjustments(calendar) {
    legs.push(make_leg(market.contracts[calendar.first + leg], calendar, leg, adjustment))
  }

  legs
}

// Returns the days after the series' start that some file has, but the held contract's doesn't.
pub fn days_left_out(market: Market, calendar: Calendar, legs: [Leg]) -> List<Date> {
  claim every date: Date {
    result.has(date) == is_left_out(market, calendar, legs, date)
  }

  claim result.is_sorted() and result.all_distinct(date => date)

  start = market.contracts[calendar.first].first_day()
  var seen = Set.of(legs.flat_map(leg => leg.bars.map(bar => bar.date))), left_out = List<Date>()
  prove every date: Date { seen.has(date) == has_day(legs, date) }
  for at, contract in market.contracts {
    invariant every date: Date {
      seen.has(date) == (has_day(legs, date) or left_out.has(date))
    }

    invariant every date in left_out { is_left_out(market, calendar, legs, date) }
    invariant left_out.all_distinct(date => date)
    invariant every i in 0..at {
      every bar in market.contracts[i].bars { bar.date <= start or seen.has(bar.date) }
    }

    for row, bar in contract.bars {
      invariant every date: Date {
        seen.has(date) == (has_day(legs, date) or left_out.has(date))
      }

      invariant left_out.all_distinct(date => date)
      invariant every i in 0..at {
        every done in market.contracts[i].bars { done.date <= start or seen.has(done.date) }
      }

      invariant every i in 0..row {
        contract.bars[i].date <= start or seen.has(contract.bars[i].date)
      }

      if bar.date > start and not seen.has(bar.date) {
        seen.add(bar.date)
        left_out.push(bar.date)
      }
    }
  }

  left_out.sorted()
}

pub spec fn is_shifted(raw: Bar, adjustment: Adjustment, bar: Bar) -> Bool {
  bar.date == raw.date
    and bar.volume == raw.volume
    and bar.open - raw.open == adjustment
    and bar.high - raw.high == adjustment
    and bar.low - raw.low == adjustment
    and bar.close - raw.close == adjustment
}

// The date is after the roll into this leg, and not after the roll out of it.
pub spec fn is_held(calendar: Calendar, at: Int, date: Date) -> Bool {
  (if 0 < at <= calendar.rolls.size { calendar.rolls[at - 1].date < date })
    and (if 0 <= at < calendar.rolls.size { date <= calendar.rolls[at].date })
}

pub spec fn is_in_order(bars: [Bar]) -> Bool {
  every i in 0..bars.size {
    every j in 0..i { bars[j].date < bars[i].date }
  }
}

// The leg has the contract's bars for just the days that it's held, all moved by the same amount.
pub spec fn is_cut_from(contract: Contract, calendar: Calendar, at: Int, leg: Leg) -> Bool {
  leg.contract == contract.name
    and is_in_order(leg.bars)
    and (every bar in leg.bars {
      is_held(calendar, at, bar.date)
        and any raw in contract.bars { is_shifted(raw, leg.adjustment, bar) }
    })
    and every raw in contract.bars {
      if is_held(calendar, at, raw.date) {
        any bar in leg.bars { is_shifted(raw, leg.adjustment, bar) }
      }
    }
}

// Ten billion, in an amount's units. Proofs add amounts in those, so that a sum has no limit.
const price_limit = 1_000_000_000_000_000_000

// The sum of the gaps at the roll out of this leg and at all later ones.
pub spec fn later_gaps(calendar: Calendar, at: Int) -> Int {
  if not 0 <= at <= calendar.rolls.size { return 0 }
  calendar.rolls[at..].sum(roll => roll.new_close.units - roll.old_close.units)
}

pub spec fn price_fits(price: Price, adjustment: Int) -> Bool {
  -price_limit <= price.units + adjustment <= price_limit
}

pub spec fn leg_fits(contract: Contract, calendar: Calendar, at: Int, adjustment: Int) -> Bool {
  every raw in contract.bars {
    if is_held(calendar, at, raw.date) {
      price_fits(raw.open, adjustment)
        and price_fits(raw.high, adjustment)
        and price_fits(raw.low, adjustment)
        and price_fits(raw.close, adjustment)
    }
  }
}

// Every price that belongs in the series is within the limit once it's adjusted.
pub spec fn series_fits(market: Market, calendar: Calendar) -> Bool {
  calendar.first + calendar.rolls.size < market.contracts.size
    and every at in 0..=calendar.rolls.size {
      leg_fits(market.contracts[calendar.first + at], calendar, at, later_gaps(calendar, at))
    }
}

// Each roll has its two contracts' closes for its day.
pub spec fn has_true_closes(market: Market, calendar: Calendar) -> Bool {
  calendar.first + calendar.rolls.size < market.contracts.size
    and every at, roll in calendar.rolls {
      closed_at(market.contracts[calendar.first + at], roll.date, roll.old_close)
        and closed_at(market.contracts[calendar.first + at + 1], roll.date, roll.new_close)
    }
}

// The series has this close on this day, in an amount's units.
pub spec fn has_close(legs: [Leg], date: Date, close: Int) -> Bool {
  any leg in legs {
    any bar in leg.bars { bar.date == date and bar.close.units == close }
  }
}

// Some file has this day, which is after the series' first, and the series doesn't.
pub spec fn is_left_out(market: Market, calendar: Calendar, legs: [Leg], date: Date) -> Bool {
  calendar.first < market.contracts.size
    and date > market.contracts[calendar.first].first_day()
    and (any contract in market.contracts {
      any bar in contract.bars { bar.date == date }
    })
    and not has_day(legs, date)
}

pub spec fn has_day(legs: [Leg], date: Date) -> Bool {
  any leg in legs {
    any bar in leg.bars { bar.date == date }
  }
}
