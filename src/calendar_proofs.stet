// Lemmas for the claim that `plan` finds the only right calendar, if there's one, and about runs.
part of calendar

// Every right calendar starts with the earliest contract that's in time.
proof fn starts_at(market: Market, rule: Rule, other: Calendar, first: Int) {
  require is_right(market, rule, other), 0 <= first < market.contracts.size
  require every at in 0..first { not starts_in_time(market.contracts[at], rule) }
  require starts_in_time(market.contracts[first], rule)
  claim other.first == first
}

proof fn due_roll_is_a_chance(market: Market, rule: Rule, since: Date, roll: Roll) {
  require is_sound(market, rule, roll), is_first_due(market, rule, since, roll)
  claim not has_no_chance(market, rule, roll.from, since)
  claim not is_not_yet_due(market, rule, roll.from, since)
}

proof fn only_one_roll_is_due(market: Market, rule: Rule, since: Date, a: Roll, b: Roll) {
  require a.from == b.from, is_sound(market, rule, a), is_sound(market, rule, b)
  require is_first_due(market, rule, since, a), is_first_due(market, rule, since, b)
  claim a == b
}

// After `count` rolls, the calendar agrees with each answer that `find_roll` could give.
spec fn goes_on(market: Market, rule: Rule, other: Calendar, count: Int, since: Date) -> Bool {
  from = other.first + count
  not has_no_chance(market, rule, from, since)
    and (if is_not_yet_due(market, rule, from, since) { other.rolls.size == count })
    and every roll: Roll {
      if roll.from == from
          and is_sound(market, rule, roll)
          and is_first_due(market, rule, since, roll) {
        0 <= count < other.rolls.size and other.rolls[count] == roll
      }
    }
}

proof fn goes_on_from(market: Market, rule: Rule, other: Calendar, rolls: [Roll], since: Date) {
  require is_right(market, rule, other), rolls.is_prefix_of(other.rolls)
  require other.first + rolls.size + 1 < market.contracts.size
  require since == held_since(market, other.first, rolls, rolls.size)
  claim goes_on(market, rule, other, rolls.size, since)

  spec from = other.first + rolls.size
  if rolls.size < other.rolls.size {
    due_roll_is_a_chance(market, rule, since, other.rolls[rolls.size])
  }

  prove every roll: Roll {
    if roll.from == from
        and is_sound(market, rule, roll)
        and is_first_due(market, rule, since, roll) {
      rolls.size < other.rolls.size and other.rolls[rolls.size] == roll
    }
  } by {
    due_roll_is_a_chance(market, rule, since, roll)
    only_one_roll_is_due(market, rule, since, roll, other.rolls[rolls.size])
  }
}

// There's no run before the window opens.
proof fn run_is_in_window(held: Contract, next: Contract, rule: Rule, at: Int) {
  require 0 <= at < held.bars.size
  claim if not is_in_window(held, rule, held.bars[at].date) {
    run_after(held, next, rule, at + 1) == 0
  }

  decreases at

  if at > 0 { run_is_in_window(held, next, rule, at - 1) }
}

proof fn volume_roll_is_into_busier(market: Market, rule: Rule, since: Date, roll: Roll) {
  require is_sound(market, rule, roll), is_first_due(market, rule, since, roll)
  claim if roll.reason is :volume { is_into_busier(market, rule, roll) }

  spec held = market.contracts[roll.from]
  spec next = market.contracts[roll.to]
  prove every at, ours in held.bars {
    if overtakes(held, next, rule, at) { is_in_window(held, rule, ours.date) }
  } by {
    run_is_in_window(held, next, rule, at)
  }
}

// Whether a day is a crossover depends on no later day's rows.
pub proof fn run_ignores_later_days(
  a: Contract,
  next_a: Contract,
  b: Contract,
  next_b: Contract,
  rule: Rule,
  date: Date,
  rows: Int,
) {
  require agree_until(a, b, date), agree_until(next_a, next_b, date)
  require 0 <= rows <= a.bars.size, if rows > 0 { a.bars[rows - 1].date <= date }
  claim run_after(a, next_a, rule, rows) == run_after(b, next_b, rule, rows)
  decreases rows

  if rows > 0 {
    run_ignores_later_days(a, next_a, b, next_b, rule, date, rows - 1)
  }
}

// Without a window or a confirmation, any day of higher volume is a crossover, and no other is.
pub proof fn one_day_is_enough(held: Contract, next: Contract, rule: Rule, at: Int, theirs: Bar) {
  require rule.window is none, rule.confirm == 1
  require 0 <= at < held.bars.size, next.bars.has(theirs), theirs.date == held.bars[at].date
  claim overtakes(held, next, rule, at)
    == (rule.uses_volume and theirs.volume > held.bars[at].volume)
}
