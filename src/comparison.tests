import ./samples { contract }

fn days(count: Size) -> Rule { Rule { days: count, uses_volume: true } }

test "rolls are matched by contract, even where only one calendar has them" {
  week = [1, 2, 3, 4, 5, 6, 7]
  market = Market([
    contract("F", 2, [1, 2], base: 70, volume: 9),
    contract("G", 7, week, base: 71.5, volume: 8),
    contract("H", 8, week, base: 71, volume: 1),
    contract("J", 10, week, base: 73, volume: 2),
    contract("K", 40, week, base: 73, volume: 1),
  ])
  expect compare("crude", market, days(1), days(3)) == """
    A: crude, rolled on volume crossover or 1 day before expiry
    B: crude, rolled on volume crossover or 3 days before expiry
    from  to  date A      reason     gap  date B      reason     gap  B - A
    F     G   2026-01-01  deadline  +1.5  no roll     -            -      -
    G     H   2026-01-06  deadline  -0.5  2026-01-04  deadline  -0.5    -2d
    H     J   2026-01-06  volume    +2.0  2026-01-04  volume    +2.0    -2d
    J     K   no roll     -            -  2026-01-07  deadline   0.0      -
    They differ on 4 of 4 rolls.

    """
  expect compare("crude", market, days(3), days(2)).contains("  +1d\n")
  expect compare("crude", market, days(1), days(1))
    .ends_with("same\nThey differ on 0 of 3 rolls.\n")
}

test "a single contract has nothing to compare" {
  market = Market([contract("F", 9, [1])])
  expect compare("crude", market, days(1), days(2)).ends_with("expiry\nNeither has any rolls.\n")
}
