// Lemmas for the claim that `plan` finds the only right calendar, if there's one, and about runs.
part of calendar

// Every right calendar starts with the earliest contract that's in time.
proof fn starts_at(market: Market, rule: Rule, other: Calendar, first: Int) {
  require is_right(market, rule, other), 0 <= first < market.contracts.size
  require every at in 0..first { not starts_in_time(market.contracts[at], rule) }
  require starts_in_time(market.contracts[first], rule)
  claim other.first == first
}

proof fn due_roll_is_a_chance(market: Market, rule: Rule, since: Date, roll: Roll) {
  require is_sound(market, rule, roll), is_first_due(market, rule, since, roll)
  claim not has_no_chance(market, rule, roll.from, since)
  claim not is_not_yet_due(market, rule, roll.from, since)
}

proof fn only_one_roll_is_due(market: Market, rule: Rule, since: Date, a: Roll, b: Roll) {
  require a.from == b.from, is_sound(market, rule, a), is_sound(market, rule, b)
  require is_first_due(market, rule, since, a), is_first_due(market, rule, since, b)
  claim a == b
}

// After `count` rolls, the calendar agrees with each answer that `find_roll` could give.
spec fn goes_on(market: Market, rule: Rule, other: Calendar, count: Int, since: Date) -> Bool {
  from = other.first + count
  not has_no_chance(market, rule, from, since)
    and (if is_not_yet_due(market, rule, from, since) { other.rolls.size == count })
    and every roll: Roll {
      if roll.from == from
          and is_sound(market, rule, roll)
          and is_first_due(market, rule, since, roll) {
        0 <= count < other.rolls.size and other.rolls[count] == roll
      }
    }
}

proof fn goes_on_from(market: Market, rule: Rule, other: Calendar, rolls: [Roll], since: Date) {
  require is_right(market, rule, other), rolls.is_prefix_of(other.rolls)
  require other.first + rolls.size + 1 < market.contracts.size
  require since == held_since(market, other.first, rolls, rolls.size)
  claim goes_on(market, rule, other, rolls.size, since)

  spec from = other.first + rolls.size
  if rolls.size < other.rolls.size {
    due_roll_is_a_chance(market, rule, since, other.rolls[rolls.size])
  }

  prove every roll: Roll {
    if roll.from == from
        and is_sound(market, rule, roll)
        and is_first_due(market, rule, since, roll) {
      rolls.size < other.rolls.size and other.rolls[rolls.size] == roll
    }
  } by {
    due_roll_is_a_chance(market, rule, since, roll)
    only_one_roll_is_due(market, rule, since, roll, other.rolls[rolls.size])
  }
}

// There's no run before the window opens.
proof fn run_is_in_window(held: Contract, next: Contract, rule: Rule, at: Int) {
  require 0 <= at < held.bars.size
  claim if not is_in_window(held, rule, held.bars[at].date) {
    run_after(held, next, rule, at + 1) == 0
  }

  decreases at

  if at > 0 { run_is_in_window(held, next, rule, at - 1) }
}

proof fn volume_roll_is_into_busier(market: Market, rule: Rule, since: Date, roll: Roll) {
  require is_sound(market, rule, roll), is_first_due(market, rule, since, roll)
  claim if roll.reason is :volume { is_into_busier(market, rule, roll) }

  spec held = market.contracts[roll.from]
  spec next = market.contracts[roll.to]
  prove every at, ours in held.bars {
    if overtakes(held, next, rule, at) { is_in_window(held, rule, ours.date) }
  } by {
    run_is_in_window(held, next, rule, at)  // Before the window, there's no run at all.
  }
}

// Whether a day is a crossover depends on no later day's rows.
pub proof fn run_ignores_later_days(
  a: Contract,
  next_a: Contract,
  b: Contract,
  next_b: Contract,
  rule: Rule,
  date: Date,
  rows: Int,
) {
  require agree_until(a, b, date), agree_until(next_a, next_b, date)
  require 0 <= rows <= a.bars.size, if rows > 0 { a.bars[rows - 1].date <= date }
  claim run_after(a, next_a, rule, rows) == run_after(b, next_b, rule, rows)
  decreases rows

  if rows > 0 {
    run_ignores_later_days(a, next_a, b, next_b, rule, date, rows - 1)
  }
}

// With next-day, the rolls up to the day after `known` are the same, with the same reasons,
// whatever the volumes after `known` turn out to be.
pub proof fn next_day_ignores_unpublished_volume(
  a: Market,
  b: Market,
  rule: Rule,
  known: Date,
  x: Calendar,
  y: Calendar,
  at: Int,
) {
  require rule.is_next_day, differ_in_later_volume(a, b, known)
  require is_right(a, rule, x), is_right(b, rule, y)
  require 0 <= at < x.rolls.size, time.days_between(known, x.rolls[at].date) <= 1
  claim at < y.rolls.size and y.rolls[at] == x.rolls[at]
  decreases at

  starts_at(b, rule, y, x.first)
  if at > 0 {
    next_day_ignores_unpublished_volume(a, b, rule, known, x, y, at - 1)
  }

  spec since = held_since(a, x.first, x.rolls, at)
  prove at <= y.rolls.size and since == held_since(b, y.first, y.rolls, at)
  is_due_in_both(a, b, rule, known, since, x.rolls[at])
  due_roll_is_a_chance(b, rule, since, x.rolls[at])
  only_one_roll_is_due(b, rule, since, x.rolls[at], y.rolls[at])
}

proof fn is_due_in_both(a: Market, b: Market, rule: Rule, known: Date, since: Date, roll: Roll) {
  require rule.is_next_day, differ_in_later_volume(a, b, known)
  require time.days_between(known, roll.date) <= 1
  require is_sound(a, rule, roll), is_first_due(a, rule, since, roll)
  claim is_sound(b, rule, roll) and is_first_due(b, rule, since, roll)

  spec held_a = a.contracts[roll.from]
  spec held_b = b.contracts[roll.from]
  spec next_a = a.contracts[roll.to]
  spec next_b = b.contracts[roll.to]
  prove every at, ours in held_a.bars {
    if ours.date < roll.date {
      is_crossover(held_a, next_a, rule, since, at) == is_crossover(held_b, next_b, rule, since, at)
    }
  } by {
    run_ignores_later_days(held_a, next_a, held_b, next_b, rule, known, at + 1)
  }
}

// Without a window or a confirmation, any day of higher volume is a crossover, and no other is.
pub proof fn one_day_is_enough(held: Contract, next: Contract, rule: Rule, at: Int, theirs: Bar) {
  require rule.window is none, rule.confirm == 1
  require 0 <= at < held.bars.size, next.bars.has(theirs), theirs.date == held.bars[at].date
  claim overtakes(held, next, rule, at)
    == (rule.uses_volume and theirs.volume > held.bars[at].volume)
}
