// Decides when to roll from each contract to the next.
import time { Date }
import ./contracts { Amount, Contract, Market, Price }

// Roll `days` calendar days before expiry, or on a volume crossover if that's used and comes first.
pub data Rule { days: Size, uses_volume: Bool }

pub type Reason = volume | deadline

// A roll happens at the day's close. `from` and `to` are positions among the market's contracts.
pub data Roll {
  date: Date,
  from: Size,
  to: Size,
  old_close: Price,
  new_close: Price,
  reason: Reason,
}

pub fn Roll.gap(self) -> Amount { @new_close - @old_close }

// `first` is the position of the contract that's held before any roll.
pub data Calendar { first: Size, rolls: List<Roll> }

// The position of the contract that's held after every roll.
pub fn Calendar.last(self) -> Size { @rolls.last()?.to else @first }

pub type NoCalendar = no_start | no_shared_day(held: Text, next: Text)

NoCalendar is Shown {
  fn text(self) -> Text {
    match self {
      :no_start => "no contract has a row that many days before its expiry"
      :no_shared_day(held, next) =>
        "can't roll from {held} to {next}: no day from when {held} is first held to its deadline"
          + " is in both files"
    }
  }
}

pub fn Rule.may_hold(self, contract: Contract, date: Date) -> Bool {
  time.days_between(date, contract.expiry) >= @days
}

fn Rule.is_due(self, contract: Contract, date: Date) -> Bool {
  time.days_between(date, contract.expiry) <= @days
}

// Returns the roll out of the contract at `from`, which has been held from the day `since`. It's
// none if the data ends before the rule calls for one.
fn find_roll(market: Market, rule: Rule, from: Size, since: Date, data_end: Date) -> Roll? {
  require from + 1 < market.contracts.size

  held = market.contracts[from]
  next = market.contracts[from + 1]
  var latest: Roll? = none
  for bar in held.bars {
    if bar.date < since or not rule.may_hold(held, bar.date) { continue }
    other = next.bar_on(bar.date) else continue
    is_overtaken = rule.uses_volume and other.volume > bar.volume
    latest = Roll {
      date: bar.date,
      from,
      to: from + 1,
      old_close: bar.close,
      new_close: other.close,
      reason: if is_overtaken { :volume } else { :deadline },
    }

    if is_overtaken { return latest }
  }

  if not rule.is_due(held, data_end) { return none }
  if latest is none { fail NoCalendar.no_shared_day(held.name, next.name) }
  latest
}

pub fn plan(market: Market, rule: Rule) -> Calendar {
  first = market.contracts.find_where(contract => rule.may_hold(contract, contract.first_day()))
    else fail NoCalendar.no_start
  data_end = market.last_day() else panic("the market has a contract")

  var rolls = List<Roll>(), since = market.contracts[first].first_day()
  for from in first..market.contracts.size - 1 {
    roll = find_roll(market, rule, from, since, data_end) else break
    since = roll.date
    rolls.push(roll)
  }

  Calendar { first, rolls }
}
