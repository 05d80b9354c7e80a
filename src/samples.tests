// Short ways to write test data. A day is a number, and day 1 is 2026-01-01.
import time { Date }
import ./contracts { Amount, Bar, Contract, Price, Volume }

pub const sample_march: Str = embed "../sample/crude_H26.csv"
pub const sample_april: Str = embed "../sample/crude_J26.csv"

pub fn day(number: Int) -> Date {
  Date.of(2025, 12, 31)?.plus_days(number) else panic("the day is in range")
}

pub fn bar(number: Int, close: Price, volume: Volume) -> Bar {
  Bar { date: day(number), open: close - 1, high: close + 2, low: close - 3, close, volume }
}

// A contract that trades on these days, at a close of `base` plus the day's number.
pub fn contract(
  name: Str,
  expiry: Int,
  days: [Int],
  base: Price = 0,
  volume: Volume = 0,
) -> Contract {
  Contract(name, day(expiry), days.map(number => bar(number, base + Amount(number), volume)))
}
