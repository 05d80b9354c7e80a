// Decides when to roll from each contract to the next.
part calendar_rules, calendar_proofs

import time { Date }
import ./contracts { Amount, Bar, Contract, Market, Price }
import ./delivery { Months }

pub type RunLength = Size where it >= 1

// Roll `days` calendar days before expiry, or on a volume crossover if that's used and comes first.
// rule_words.stet has the words that set the other fields.
pub data Rule {
  days: Size,
  uses_volume: Bool,
  window: Size? = none,  // Volume counts only with this many days left, or fewer.
  confirm: RunLength = 1,  // The next contract's volume has to be higher on this many days running.
  months: Months? = none,  // Only these months' files are read, so a market has no others.
  is_next_day: Bool = false,  // A volume roll waits for the next day that both contracts have.
}

pub type Reason = volume | deadline

// A roll happens at the day's close. `from` and `to` are positions among the market's contracts.
pub data Roll {
  date: Date,
  from: Size,
  to: Size,
  old_close: Price,
  new_close: Price,
  reason: Reason,
}

pub fn Roll.gap(self) -> Amount { @new_close - @old_close }

// `first` is the position of the contract that's held before any roll. If the one that's held after
// them all has been overtaken, and its roll waits for the next day, `overtaken_on` says when.
pub data Calendar { first: Size, rolls: List<Roll>, overtaken_on: Date? = none }

// The position of the contract that's held after every roll.
pub fn Calendar.last(self) -> Size { @rolls.last()?.to else @first }

pub type NoCalendar = no_start | no_shared_day(held: Text, next: Text)

NoCalendar is Shown {
  fn text(self) -> Text {
    match self {
      :no_start => "no contract has a row that many days before its expiry"
      :no_shared_day(held, next) =>
        "can't roll from {held} to {next}: no day from when {held} is first held to its deadline"
          + " is in both files"
    }
  }
}

pub fn Rule.may_hold(self, contract: Contract, date: Date) -> Bool {
  time.days_between(date, contract.expiry) >= @days
}

fn Rule.is_due(self, contract: Contract, date: Date) -> Bool {
  time.days_between(date, contract.expiry) <= @days
}

fn Rule.counts_volume(self, contract: Contract, date: Date) -> Bool {
  window = @window else return @uses_volume
  @uses_volume and time.days_between(date, contract.expiry) <= window
}

// A contract is still held if the data ends before the rule calls for a roll.
type Outcome = rolled(Roll) | still_held(overtaken_on: Date?)

// Looks for the roll out of the contract at `from`, which has been held from the day `since`.
fn find_roll(market: Market, rule: Rule, from: Size, since: Date, data_end: Date) -> Outcome {
  require from + 1 < market.contracts.size
  proved require market.last_day() == data_end
  claim if succeeds and result is :rolled(roll) {
    roll.from == from and is_sound(market, rule, roll) and is_first_due(market, rule, since, roll)
  }

  claim if succeeds and result is :still_held(day) {
    is_not_yet_due(market, rule, from, since) and is_waiting_from(market, rule, from, since, day)
  }

  claim if fails { has_no_chance(market, rule, from, since) }

  held = market.contracts[from]
  next = market.contracts[from + 1]

  // If volume calls for no roll, the deadline falls back on the last day so far that allows one.
  var fallback: Roll? = none
  var run = 0  // The next contract's volume has been higher on this many days running.
  var overtaken_on: Date? = none  // With next-day, the crossover that's waiting for its roll.
  for at, bar in held.bars {
    invariant run >= 0 and if rule.confirm > 1 { run == run_after(held, next, rule, at) }
    invariant if fallback is some(roll) {
      roll.from == from
        and roll.reason is :deadline
        and since <= roll.date
        and is_sound(market, rule, roll)
    }

    invariant every i in 0..at {
      every theirs in next.bars {
        if is_chance(held, rule, since, held.bars[i], theirs) {
          not is_called_for(held, next, rule, since, i)
            and fallback is some(roll)
            and held.bars[i].date <= roll.date
        }
      }
    }

    invariant every i in 0..at {
      is_crossover(held, next, rule, since, i) == (overtaken_on == held.bars[i].date)
    }

    invariant if overtaken_on is some(date) {
      rule.is_next_day and any i in 0..at { held.bars[i].date == date }
    }

    // A day that's too early for a roll is looked up only if it can be part of a longer run.
    is_possible = since <= bar.date and rule.may_hold(held, bar.date)
    if not is_possible and rule.confirm == 1 { continue }
    other = next.bar_on(bar.date) else continue
    proof run_is_in_window(held, next, rule, at)
    run = if rule.counts_volume(held, bar.date) and other.volume > bar.volume { run + 1 } else { 0 }
    if not is_possible { continue }
    roll = Roll {
      date: bar.date,
      from,
      to: from + 1,
      old_close: bar.close,
      new_close: other.close,
      reason: :volume,
    }

    if overtaken_on is not none { return :rolled(roll) }
    if run >= rule.confirm {
      if not rule.is_next_day { return :rolled(roll) }
      overtaken_on = bar.date
    }

    fallback = Roll { ..roll, reason: :deadline }
  }

  // The deadline doesn't wait for the day after a crossover.
  if not rule.is_due(held, data_end) { return :still_held(overtaken_on) }
  :rolled(fallback else fail NoCalendar.no_shared_day(held.name, next.name))
}

pub fn plan(market: Market, rule: Rule) -> Calendar {
  claim if succeeds { is_right(market, rule, result) }

  // Whatever the rule, volume never moves the series into a contract that hasn't been the busier,
  // or sooner than the window allows.
  claim if succeeds {
    every roll in result.rolls {
      if roll.reason is :volume { is_into_busier(market, rule, roll) }
    }
  }

  // It refuses only if no calendar is right, and no calendar but its own is.
  claim every other: Calendar {
    if is_right(market, rule, other) { succeeds and result == other }
  }

  first = market.contracts.find_where(contract => rule.may_hold(contract, contract.first_day()))
    else fail NoCalendar.no_start
  prove every other: Calendar {
    if is_right(market, rule, other) { other.first == first }
  } by {
    starts_at(market, rule, other, first)
  }

  data_end = market.last_day() else panic("the market has a contract")

  var rolls = List<Roll>(), since = market.contracts[first].first_day()
  var overtaken_on: Date? = none
  for from in first..market.contracts.size - 1 {
    invariant from == first + rolls.size and since == held_since(market, first, rolls, rolls.size)
    invariant every at, roll in rolls { roll.from == first + at and roll.date <= since }
    invariant every i in 0..rolls.size {
      every j in 0..i { rolls[j].date <= rolls[i].date }
    }

    invariant every at, roll in rolls {
      is_first_due(market, rule, held_since(market, first, rolls, at), roll)
    }

    invariant every other: Calendar {
      if is_right(market, rule, other) { rolls.is_prefix_of(other.rolls) }
    }

    prove every other: Calendar {
      if is_right(market, rule, other) { goes_on(market, rule, other, rolls.size, since) }
    } by {
      goes_on_from(market, rule, other, rolls, since)
    }

    match find_roll(market, rule, from, since, data_end) {
      :rolled(roll) => {
        since = roll.date
        rolls.push(roll)
      }
      :still_held(crossover) => {
        overtaken_on = crossover
        break
      }
    }
  }

  spec planned = Calendar { first, rolls, overtaken_on }
  prove is_chain(market, planned) and planned.last() == first + rolls.size
  prove every at in 0..=first { starts_in_time(market.contracts[at], rule) == (at == first) }
  prove every roll in rolls { is_sound(market, rule, roll) }
  prove every at, roll in rolls {
    if roll.reason is :volume { is_into_busier(market, rule, roll) }
  } by {
    volume_roll_is_into_busier(market, rule, held_since(market, first, rolls, at), roll)
  }

  Calendar { first, rolls, overtaken_on }
}
