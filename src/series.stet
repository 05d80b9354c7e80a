// Joins a market's contracts into one back-adjusted series.
part series_rules, series_proofs

import time { Date }
import ./calendar { Calendar, closed_at, is_chain }
import ./contracts { Amount, Bar, Contract, Market, Price }

// The difference between an adjusted price and a raw one, which can be twice as large as either.
pub type Adjustment = Amount where -20_000_000_000 <= it <= 20_000_000_000

// The days that come from one contract, with `adjustment` already added to their prices. A contract
// that's passed through in a day has none.
pub data Leg { contract: Text, adjustment: Adjustment, bars: List<Bar> }

pub data OutOfRange {}

OutOfRange is Shown {
  fn text(self) -> Text { "an adjusted price would be beyond 10,000,000,000" }
}

fn add(price: Price, adjustment: Adjustment) -> Price {
  Price.of(price + adjustment) else fail OutOfRange {}
}

fn shifted(bar: Bar, adjustment: Adjustment) -> Bar {
  Bar {
    ..bar,
    open: add(bar.open, adjustment),
    high: add(bar.high, adjustment),
    low: add(bar.low, adjustment),
    close: add(bar.close, adjustment),
  }
}

// A roll happens at the close, so its day belongs to the contract that's being left.
fn is_in_leg(calendar: Calendar, leg: Size, date: Date) -> Bool {
  has_begun = leg == 0 or date > calendar.rolls[leg - 1].date
  has_begun and (leg == calendar.rolls.size or date <= calendar.rolls[leg].date)
}

fn make_leg(contract: Contract, calendar: Calendar, leg: Size, adjustment: Adjustment) -> Leg {
  require leg <= calendar.rolls.size
  claim if succeeds {
    result.adjustment == adjustment and is_cut_from(contract, calendar, leg, result)
  }

  claim succeeds == leg_fits(contract, calendar, leg, adjustment.units)

  held = contract.bars.filter(bar => is_in_leg(calendar, leg, bar.date))
  Leg { contract: contract.name, adjustment, bars: held.map(bar => shifted(bar, adjustment)) }
}

// Returns one adjustment for each leg: the sum of the gaps at all later rolls.
fn adjustments(calendar: Calendar) -> List<Adjustment> {
  claim if succeeds {
    result.size == calendar.rolls.size + 1 and result[calendar.rolls.size] == 0
  }

  claim if succeeds {
    every at, roll in calendar.rolls {
      result[at] - result[at + 1] == roll.new_close - roll.old_close
    }
  }

  claim if succeeds {
    every at, sum in result { sum.units == later_gaps(calendar, at) }
  }

  claim if fails {
    any at in 0..calendar.rolls.size { later_gaps(calendar, at).abs() > 2 * price_limit }
  }

  var sums = List<Adjustment>.filled(calendar.rolls.size + 1, 0)
  for at, roll in reverse calendar.rolls {
    sums[at] = Adjustment.of(sums[at + 1] + roll.gap()) else fail OutOfRange {}
  }

  sums
}

// Returns the legs, oldest first. The newest keeps its raw prices.
pub fn back_adjust(market: Market, calendar: Calendar) -> List<Leg> {
  proved require is_chain(market, calendar) and has_true_closes(market, calendar)
  claim succeeds == series_fits(market, calendar)
  claim if succeeds { result.size == calendar.rolls.size + 1 }
  claim if succeeds {
    every at, leg in result {
      is_cut_from(market.contracts[calendar.first + at], calendar, at, leg)
    }
  }

  // The adjustment changes at each roll by the gap between the closes, and ends at nothing.
  claim if succeeds {
    result[calendar.rolls.size].adjustment == 0 and every at, roll in calendar.rolls {
      result[at].adjustment - result[at + 1].adjustment == roll.new_close - roll.old_close
    }
  }

  proof adjustments_fit(market, calendar)
  var legs = List<Leg>()
  for leg, adjustment in adjustments(calendar) {
    legs.push(make_leg(market.contracts[calendar.first + leg], calendar, leg, adjustment))
  }

  legs
}

// Returns the days after the series' start that some file has, but the held contract's doesn't.
pub fn days_left_out(market: Market, calendar: Calendar, legs: [Leg]) -> List<Date> {
  claim every date: Date {
    result.has(date) == is_left_out(market, calendar, legs, date)
  }

  claim result.is_sorted() and result.all_distinct(date => date)

  start = market.contracts[calendar.first].first_day()
  var seen = Set.of(legs.flat_map(leg => leg.bars.map(bar => bar.date))), left_out = List<Date>()
  prove every date: Date { seen.has(date) == has_day(legs, date) }
  for at, contract in market.contracts {
    invariant every date: Date {
      seen.has(date) == (has_day(legs, date) or left_out.has(date))
    }

    invariant every date in left_out { is_left_out(market, calendar, legs, date) }
    invariant left_out.all_distinct(date => date)
    invariant every i in 0..at {
      every bar in market.contracts[i].bars { bar.date <= start or seen.has(bar.date) }
    }

    for row, bar in contract.bars {
      invariant every date: Date {
        seen.has(date) == (has_day(legs, date) or left_out.has(date))
      }

      invariant left_out.all_distinct(date => date)
      invariant every i in 0..at {
        every done in market.contracts[i].bars { done.date <= start or seen.has(done.date) }
      }

      invariant every i in 0..row {
        contract.bars[i].date <= start or seen.has(contract.bars[i].date)
      }

      if bar.date > start and not seen.has(bar.date) {
        seen.add(bar.date)
        left_out.push(bar.date)
      }
    }
  }

  left_out.sorted()
}
