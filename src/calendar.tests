import ./samples { bar, contract, day }

fn by_volume(days: Size) -> Rule { Rule { days, uses_volume: true } }

fn next_day(days: Size) -> Rule { Rule { ..by_volume(days), is_next_day: true } }

// A contract that trades on days 1, 2, 3 and so on, with these volumes.
fn trading(name: Str, expiry: Int, volumes: [Size]) -> Contract {
  Contract(name, day(expiry), List.filled_by(volumes.size, at => bar(at + 1, 50, volumes[at])))
}

// The day and the reason of each roll.
fn rolls(contracts: List<Contract>, rule: Rule) -> List<(Int, Reason)> {
  plan(Market(contracts), rule).rolls
    .map(roll => (time.days_between(day(0), roll.date), roll.reason))
}

test "volume or the deadline, whichever comes first" {
  pair: List<Contract> = [
    trading("H", 10, [9, 9, 5, 4, 3, 2]),
    trading("J", 40, [1, 2, 5, 6, 7, 8]),
  ]
  expect rolls(pair, by_volume(0)) == [(4, :volume)]  // Day 3 is a tie.
  expect rolls(pair, by_volume(6)) == [(4, :volume)]
  expect rolls(pair, by_volume(7)) == [(3, :deadline)]
  expect rolls(pair, Rule { days: 5, uses_volume: false }) == [(5, :deadline)]
}

test "a roll records both closes" {
  market = Market([contract("H", 5, [1, 2, 3], base: 70), contract("J", 9, [2, 3], base: 68.5)])
  expect plan(market, by_volume(3)).rolls
    == [Roll { date: day(2), from: 0, to: 1, old_close: 72, new_close: 70.5, reason: :deadline }]
}

test "it doesn't roll back when the volume does" {
  pair: List<Contract> = [trading("H", 10, [9, 1, 9, 9]), trading("J", 40, [5, 5, 5, 5])]
  expect rolls(pair, by_volume(0)) == [(2, :volume)]
}

test "one lot against none is a crossover, even years before expiry" {
  pair: List<Contract> = [trading("H", 700, [0, 0, 900]), trading("J", 730, [0, 1, 0])]
  expect rolls(pair, by_volume(5)) == [(2, :volume)]
}

test "volume counts from the window's first day, and not before" {
  pair: List<Contract> = [
    trading("H", 10, [1, 1, 1, 9, 9, 9]),
    trading("J", 40, [5, 5, 5, 5, 5, 5]),
  ]
  expect rolls(pair, Rule { ..by_volume(4), window: each(9, 700) }) == [(1, :volume)]
  expect rolls(pair, Rule { ..by_volume(4), window: 8 }) == [(2, :volume)]
  expect rolls(pair, Rule { ..by_volume(4), window: 7 }) == [(3, :volume)]
  expect rolls(pair, Rule { ..by_volume(4), window: 6 }) == [(6, :deadline)]
}

test "a deadline can fall back to a day before the window" {
  pair: List<Contract> = [contract("H", 9, [1, 2, 5]), contract("J", 40, [1, 2, 5], volume: 9)]
  expect rolls(pair, Rule { ..by_volume(5), window: 5 }) == [(2, :deadline)]
}

test "a tie or lower volume breaks a run, and the deadline doesn't wait for one" {
  pair: List<Contract> = [
    trading("H", 10, [1, 1, each(5, 6), 1, 1, 1, 1]),
    trading("J", 40, [5, 5, 5, 5, 5, 5, 5]),
  ]
  expect rolls(pair, Rule { ..by_volume(3), confirm: 2 }) == [(2, :volume)]
  expect rolls(pair, Rule { ..by_volume(3), confirm: 3 }) == [(6, :volume)]
  expect rolls(pair, Rule { ..by_volume(3), confirm: 4 }) == [(7, :volume)]
  expect rolls(pair, Rule { ..by_volume(4), confirm: 4 }) == [(6, :deadline)]
}

test "a day that either file lacks neither breaks a run nor adds to it" {
  pair: List<Contract> = [
    contract("H", 30, [1, 2, 4, 6]),
    contract("J", 40, [1, 3, 4, 6], volume: 9),
  ]
  expect rolls(pair, Rule { ..by_volume(5), confirm: 2 }) == [(4, :volume)]
  expect rolls(pair, Rule { ..by_volume(5), confirm: 4 }) == []
}

test "a run starts no earlier than the window" {
  days = [1, 2, 3, 4, 5]
  pair: List<Contract> = [contract("H", 10, days), contract("J", 40, days, volume: 9)]
  expect rolls(pair, Rule { ..by_volume(0), window: 7, confirm: 2 }) == [(4, :volume)]
}

test "days before entry count toward a run, which has to last until a day that both files have" {
  held: List<Contract> = [trading("G", 5, [9, 9, 9]), trading("H", 30, [1, 1, 1, 1, 1])]
  rule = Rule { ..by_volume(2), confirm: 2 }
  expect rolls(held + [trading("J", 60, [5, 5, 5, 5, 5])], rule) == [(3, :deadline), (3, :volume)]
  expect rolls(held + [trading("J", 60, [5, 5, 1, 5, 5])], rule) == [(3, :deadline), (5, :volume)]
  expect rolls(held + [contract("J", 60, [1, 2, 4], volume: 5)], rule)
    == [(3, :deadline), (4, :volume)]
}

test "a deadline on a day that either contract misses rolls earlier" {
  every_day = [1, 2, 3, 4, 5, 6]
  expect rolls([contract("H", 9, [1, 2, 5]), contract("J", 40, every_day)], by_volume(5))
    == [(2, :deadline)]
  expect rolls([contract("H", 9, every_day), contract("J", 40, [1, 3, 5])], by_volume(5))
    == [(3, :deadline)]
}

test "the end of the data isn't a deadline" {
  pair: List<Contract> = [contract("H", 9, [1, 2, 3]), contract("J", 40, [1, 2, 3])]
  expect rolls(pair, by_volume(5)) == []
  expect rolls(pair, by_volume(6)) == [(3, :deadline)]
}

test "a month that hardly trades is passed through in a day" {
  months: List<Contract> = [
    trading("G", 5, [9, 9, 9, 9]),
    trading("H", 30, [1, 1, 1, 1]),
    trading("J", 60, [5, 5, 5, 5]),
  ]
  expect rolls(months, by_volume(2)) == [(3, :deadline), (3, :volume)]
}

test "a contract that's already past its deadline isn't the first" {
  market = Market([contract("H", 4, [2, 3]), contract("J", 40, [2, 3])])
  expect plan(market, by_volume(3)) == Calendar { first: 1, rolls: [] }
  expect plan(market, by_volume(39)) fails :no_start
  expect plan(Market([]), by_volume(0)) fails :no_start
}

test "with no shared day in time, it fails and doesn't roll late" {
  market = Market([contract("H", 9, [1, 2, 5]), contract("J", 40, [5, 6])])
  expect plan(market, by_volume(5)) fails :no_shared_day("H", "J")
}

test "next-day rolls a day later whatever that day's volume, but never past the deadline" {
  pair: List<Contract> = [
    trading("H", 10, [9, 9, 1, each(1, 5, 9), 9]),
    trading("J", 40, [5, 5, 5, 5, 5]),
  ]
  expect rolls(pair, next_day(each(0, 5, 6))) == [(4, :volume)]
  expect rolls(pair, next_day(7)) == [(3, :deadline)]
  expect rolls(pair, next_day(8)) == [(2, :deadline)]
}

test "if the next day that both have is too late or never comes, the deadline rolls on the crossover" {
  held = contract("H", 9, [1, 2, 3, 4, 5])
  expect rolls([held, contract("J", 40, [2, 5], volume: 9)], next_day(5)) == [(2, :deadline)]
  expect rolls([held, contract("J", 40, [2], volume: 9)], next_day(5)) == [(2, :deadline)]
}

test "with next-day, a crossover is on the day of entry or later, though its run can start before" {
  held: List<Contract> = [trading("G", 5, [9, 9, 9]), trading("H", 30, [1, 1, 1, 1, 1])]
  rule = Rule { ..next_day(2), confirm: each(1, 2, 3) }
  expect rolls(held + [trading("J", 60, [5, 5, 5, 1, 1])], rule) == [(3, :deadline), (4, :volume)]
  expect rolls(held + [trading("J", 60, [5, 5, 1, 1, 1])], rule) == [(3, :deadline)]
}

test "a crossover waits for a next day until some file reaches the deadline" {
  market = Market([
    contract("G", 6, [1, 2]),
    contract("H", 9, [1, 2, 3], volume: 5),
    contract("J", 40, [3, 4], volume: 9),
  ])
  waiting = plan(market, next_day(4))
  expect waiting.last() == 1 and waiting.overtaken_on == day(3)

  for rule in [next_day(5), by_volume(4)] {
    rolled = plan(market, rule)
    expect rolled.last() == 2 and rolled.rolls[1].date == day(3) and rolled.overtaken_on is none
  }
}
