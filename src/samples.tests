// Short ways to write test data. A day is a number, and day 1 is 2026-01-01.
import time { Date }
import ./contracts { Amount, Bar, Contract, Price, Volume }

pub const sample_march: Str = embed "../sample/crude_H26.csv"
pub const sample_april: Str = embed "../sample/crude_J26.csv"

// What the program gives for the sample.
pub const five_day_output = """
  crude, rolled on volume crossover or 5 days before expiry
  date        from       to         reason  days left  old close  new close    gap
  2026-02-13  crude_H26  crude_J26  volume          7      71.00      72.75  +1.75
  Wrote 4 days to continuous/crude-5d.csv

  """

pub const five_day_series = """
  date,open,high,low,close,volume,contract,adjustment
  2026-02-11,71.75,72.75,70.75,72.25,900,crude_H26,1.75
  2026-02-12,72.25,73.75,71.75,73,800,crude_H26,1.75
  2026-02-13,72.75,73.75,71.75,72.75,400,crude_H26,1.75
  2026-02-17,72,73,70,71,950,crude_J26,0

  """

pub const five_against_eight = """
  A: crude, rolled on volume crossover or 5 days before expiry
  B: crude, rolled on volume crossover or 8 days before expiry
  from       to         date A      reason    gap  date B      reason      gap  B - A
  crude_H26  crude_J26  2026-02-13  volume  +1.75  2026-02-12  deadline  +1.25    -1d
  They differ on 1 of 1 roll.

  """

pub fn day(number: Int) -> Date {
  Date.of(2025, 12, 31)?.plus_days(number) else panic("the day is in range")
}

pub fn bar(number: Int, close: Price, volume: Volume) -> Bar {
  Bar { date: day(number), open: close - 1, high: close + 2, low: close - 3, close, volume }
}

// A contract that trades on these days, at a close of `base` plus the day's number.
pub fn contract(
  name: Str,
  expiry: Int,
  days: [Int],
  base: Price = 0,
  volume: Volume = 0,
) -> Contract {
  Contract(name, day(expiry), days.map(number => bar(number, base + Amount(number), volume)))
}
