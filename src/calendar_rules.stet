// What a right calendar is, in the terms that the claims in calendar.stet use.
part of calendar

// It starts with the first contract that's in time, each roll is the first that's due, and it stops
// only at the last contract or where no roll is due yet.
pub spec fn is_right(market: Market, rule: Rule, planned: Calendar) -> Bool {
  if not is_chain(market, planned) { return false }
  first = planned.first
  rolls = planned.rolls
  planned.last() == first + rolls.size
    and (every at in 0..=first { starts_in_time(market.contracts[at], rule) == (at == first) })
    and (every roll in rolls { is_sound(market, rule, roll) })
    and (every at, roll in rolls {
      is_first_due(market, rule, held_since(market, first, rolls, at), roll)
    })
    and if planned.last() + 1 < market.contracts.size {
      since = held_since(market, first, rolls, rolls.size)
      is_not_yet_due(market, rule, planned.last(), since)
        and is_waiting_from(market, rule, planned.last(), since, planned.overtaken_on)
    } else {
      planned.overtaken_on is none
    }
}

pub spec fn days_left(contract: Contract, date: Date) -> Int {
  time.days_between(date, contract.expiry)
}

pub spec fn closed_at(contract: Contract, date: Date, close: Price) -> Bool {
  any bar in contract.bars { bar.date == date and bar.close == close }
}

spec fn starts_in_time(contract: Contract, rule: Rule) -> Bool {
  days_left(contract, contract.first_day()) >= rule.days
}

// Each roll leaves the contract that the one before it entered, and none goes back in time.
pub spec fn is_chain(market: Market, planned: Calendar) -> Bool {
  planned.first + planned.rolls.size < market.contracts.size
    and (every at, roll in planned.rolls {
      roll.from == planned.first + at and roll.to == roll.from + 1
    })
    and every i in 0..planned.rolls.size {
      every j in 0..i { planned.rolls[j].date <= planned.rolls[i].date }
    }
}

// The roll goes to a later expiry, isn't late, and has both contracts' closes for its day.
pub spec fn is_sound(market: Market, rule: Rule, roll: Roll) -> Bool {
  roll.to == roll.from + 1
    and roll.to < market.contracts.size
    and market.contracts[roll.from].expiry < market.contracts[roll.to].expiry
    and days_left(market.contracts[roll.from], roll.date) >= rule.days
    and closed_at(market.contracts[roll.from], roll.date, roll.old_close)
    and closed_at(market.contracts[roll.to], roll.date, roll.new_close)
}

// A bar of the held contract and one of the next are on a day when a roll is possible.
spec fn is_chance(held: Contract, rule: Rule, since: Date, ours: Bar, theirs: Bar) -> Bool {
  ours.date == theirs.date and since <= ours.date and days_left(held, ours.date) >= rule.days
}

spec fn is_in_window(held: Contract, rule: Rule, date: Date) -> Bool {
  if rule.window is some(window) { days_left(held, date) <= window }
}

// The number of days running on which the next contract's volume was higher, as of the held one's
// first `rows` rows. A day that the next lacks, or that's outside the window, changes nothing.
spec fn run_after(held: Contract, next: Contract, rule: Rule, rows: Int) -> Int {
  claim result >= 0

  if not rule.uses_volume or not 0 < rows <= held.bars.size { return 0 }
  ours = held.bars[rows - 1]
  before = run_after(held, next, rule, rows - 1)
  is_shared = any theirs in next.bars { theirs.date == ours.date }
  if not is_shared or not is_in_window(held, rule, ours.date) { return before }
  if is_outtraded(ours, next) { before + 1 } else { 0 }
}

spec fn is_outtraded(ours: Bar, next: Contract) -> Bool {
  any theirs in next.bars { theirs.date == ours.date and theirs.volume > ours.volume }
}

// The run is long enough on the day of the held contract's row `at`.
spec fn overtakes(held: Contract, next: Contract, rule: Rule, at: Int) -> Bool {
  run_after(held, next, rule, at + 1) >= rule.confirm
}

// The run is long enough on the day of row `at`, which is one when a roll is possible.
spec fn is_crossover(held: Contract, next: Contract, rule: Rule, since: Date, at: Int) -> Bool {
  0 <= at < held.bars.size
    and overtakes(held, next, rule, at)
    and any theirs in next.bars { is_chance(held, rule, since, held.bars[at], theirs) }
}

// Volume calls for a roll on the day of row `at`. With next-day, only an earlier crossover does.
spec fn is_called_for(held: Contract, next: Contract, rule: Rule, since: Date, at: Int) -> Bool {
  if not rule.is_next_day { return overtakes(held, next, rule, at) }
  any earlier in 0..at { is_crossover(held, next, rule, since, earlier) }
}

// The new contract was the busier, inside the window, on the roll's day or with next-day before it.
spec fn is_into_busier(market: Market, rule: Rule, roll: Roll) -> Bool {
  if roll.from >= market.contracts.size or roll.to >= market.contracts.size { return false }
  held = market.contracts[roll.from]
  rule.uses_volume and is_in_window(held, rule, roll.date) and any ours in held.bars {
    (if rule.is_next_day { ours.date < roll.date } else { ours.date == roll.date })
      and is_in_window(held, rule, ours.date)
      and is_outtraded(ours, market.contracts[roll.to])
  }
}

// The two have the same expiry, and the same rows up to this day. After it they can differ at will.
spec fn agree_until(a: Contract, b: Contract, date: Date) -> Bool {
  a.expiry == b.expiry
    and (every at, bar in a.bars {
      if bar.date <= date { at < b.bars.size and b.bars[at] == bar }
    })
    and (every at, bar in b.bars {
      if bar.date <= date { at < a.bars.size and a.bars[at] == bar }
    })
}

// The two markets are the same, except perhaps for their volumes after the day `known`.
spec fn differ_in_later_volume(a: Market, b: Market, known: Date) -> Bool {
  a.contracts.size == b.contracts.size and every at, contract in a.contracts {
    agree_until(contract, b.contracts[at], known) and has_same_closes(contract, b.contracts[at])
  }
}

spec fn has_same_closes(a: Contract, b: Contract) -> Bool {
  a.bars.size == b.bars.size and every at, bar in a.bars {
    b.bars[at].date == bar.date and b.bars[at].close == bar.close
  }
}

spec fn data_reaches_deadline(market: Market, rule: Rule, held: Contract) -> Bool {
  any contract in market.contracts { days_left(held, contract.last_day()) <= rule.days }
}

// The roll is at the first chance that volume calls for, or if there's none, at the last chance
// before the deadline.
spec fn is_first_due(market: Market, rule: Rule, since: Date, roll: Roll) -> Bool {
  if roll.from + 1 >= market.contracts.size { return false }
  held = market.contracts[roll.from]
  next = market.contracts[roll.from + 1]
  since <= roll.date
    and (roll.reason is :volume or data_reaches_deadline(market, rule, held))
    and every at, ours in held.bars {
      every theirs in next.bars {
        if is_chance(held, rule, since, ours, theirs) {
          if ours.date < roll.date {
            not is_called_for(held, next, rule, since, at)
          } else if ours.date == roll.date {
            is_called_for(held, next, rule, since, at) == (roll.reason is :volume)
          } else {
            roll.reason is :volume
          }
        }
      }
    }
}

// No file has reached the deadline of the contract at `from`, and volume hasn't called for a roll.
spec fn is_not_yet_due(market: Market, rule: Rule, from: Int, since: Date) -> Bool {
  if not 0 <= from < market.contracts.size - 1 { return false }
  held = market.contracts[from]
  next = market.contracts[from + 1]
  not data_reaches_deadline(market, rule, held) and every at, ours in held.bars {
    every theirs in next.bars {
      not (is_chance(held, rule, since, ours, theirs)
        and is_called_for(held, next, rule, since, at))
    }
  }
}

// The contract at `from` has had a crossover on this day and no other, or none if there's no day.
spec fn is_waiting_from(market: Market, rule: Rule, from: Int, since: Date, day: Date?) -> Bool {
  if not 0 <= from < market.contracts.size - 1 { return false }
  held = market.contracts[from]
  next = market.contracts[from + 1]
  (if day is some(date) {
    any ours in held.bars { ours.date == date }
  })
    and every at, ours in held.bars {
      is_crossover(held, next, rule, since, at) == (day == ours.date)
    }
}

// The deadline has come, and there was no day on which to roll.
spec fn has_no_chance(market: Market, rule: Rule, from: Int, since: Date) -> Bool {
  if not 0 <= from < market.contracts.size - 1 { return false }
  held = market.contracts[from]
  data_reaches_deadline(market, rule, held) and every ours in held.bars {
    every theirs in market.contracts[from + 1].bars {
      not is_chance(held, rule, since, ours, theirs)
    }
  }
}

// The day on which the contract that's held after `count` rolls was entered.
spec fn held_since(market: Market, first: Int, rolls: [Roll], count: Int) -> Date {
  require 0 <= first < market.contracts.size, 0 <= count <= rolls.size

  if count == 0 { market.contracts[first].first_day() } else { rolls[count - 1].date }
}
