// Lemmas for the claim that `plan` finds the only right calendar, if there's one.
part of calendar

// Every right calendar starts with the earliest contract that's in time.
proof fn starts_at(market: Market, rule: Rule, other: Calendar, first: Int) {
  require is_right(market, rule, other), 0 <= first < market.contracts.size
  require every at in 0..first { not starts_in_time(market.contracts[at], rule) }
  require starts_in_time(market.contracts[first], rule)
  claim other.first == first
}

proof fn due_roll_is_a_chance(market: Market, rule: Rule, since: Date, roll: Roll) {
  require is_sound(market, rule, roll), is_first_due(market, rule, since, roll)
  claim not has_no_chance(market, rule, roll.from, since)
  claim not is_not_yet_due(market, rule, roll.from, since)
}

proof fn only_one_roll_is_due(market: Market, rule: Rule, since: Date, a: Roll, b: Roll) {
  require a.from == b.from, is_sound(market, rule, a), is_sound(market, rule, b)
  require is_first_due(market, rule, since, a), is_first_due(market, rule, since, b)
  claim a == b
}

// After `count` rolls, the calendar agrees with each answer that `find_roll` could give.
spec fn goes_on(market: Market, rule: Rule, other: Calendar, count: Int, since: Date) -> Bool {
  from = other.first + count
  not has_no_chance(market, rule, from, since)
    and (if is_not_yet_due(market, rule, from, since) { other.rolls.size == count })
    and every roll: Roll {
      if roll.from == from
          and is_sound(market, rule, roll)
          and is_first_due(market, rule, since, roll) {
        0 <= count < other.rolls.size and other.rolls[count] == roll
      }
    }
}

proof fn goes_on_from(market: Market, rule: Rule, other: Calendar, rolls: [Roll], since: Date) {
  require is_right(market, rule, other), rolls.is_prefix_of(other.rolls)
  require other.first + rolls.size + 1 < market.contracts.size
  require since == held_since(market, other.first, rolls, rolls.size)
  claim goes_on(market, rule, other, rolls.size, since)

  spec from = other.first + rolls.size
  if rolls.size < other.rolls.size {
    due_roll_is_a_chance(market, rule, since, other.rolls[rolls.size])
  }

  prove every roll: Roll {
    if roll.from == from
        and is_sound(market, rule, roll)
        and is_first_due(market, rule, since, roll) {
      rolls.size < other.rolls.size and other.rolls[rolls.size] == roll
    }
  } by {
    due_roll_is_a_chance(market, rule, since, roll)
    only_one_roll_is_due(market, rule, since, roll, other.rolls[rolls.size])
  }
}
