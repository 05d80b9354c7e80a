import ./samples { contract }

fn days(count: Size, market: Market) -> Side {
  Side { rule: Rule { days: count, uses_volume: true }, market }
}

test "rolls are matched by contract, even where only one calendar has them" {
  week = [1, 2, 3, 4, 5, 6, 7]
  market = Market([
    contract("F", 2, [1, 2], base: 70, volume: 9),
    contract("G", 7, week, base: 71.5, volume: 8),
    contract("H", 8, week, base: 71, volume: 1),
    contract("J", 10, week, base: 73, volume: 2),
    contract("K", 40, week, base: 73, volume: 1),
  ])
  expect compare("crude", days(1, market), days(3, market)) == """
    A: crude, rolled on volume crossover or 1 day before expiry
    B: crude, rolled on volume crossover or 3 days before expiry
    from  to  date A      reason     gap  date B      reason     gap  B - A
    F     G   2026-01-01  deadline  +1.5  no roll     -            -      -
    G     H   2026-01-06  deadline  -0.5  2026-01-04  deadline  -0.5    -2d
    H     J   2026-01-06  volume    +2.0  2026-01-04  volume    +2.0    -2d
    J     K   no roll     -            -  2026-01-07  deadline   0.0      -
    They differ on 4 of 4 rolls.

    """
  expect compare("crude", days(3, market), days(2, market)).contains("  +1d\n")
  expect compare("crude", days(1, market), days(1, market))
    .ends_with("same\nThey differ on 0 of 3 rolls.\n")
}

test "a single contract has nothing to compare" {
  market = Market([contract("F", 9, [1])])
  expect compare("crude", days(1, market), days(2, market))
    .ends_with("expiry\nNeither has any rolls.\n")
}

test "with different contracts, rows go by the old one's expiry, the new one's, and then names" {
  week = [1, 2, 3, 4, 5, 6, 7]
  (first, last) = (contract("Z", 3, [1, 2]), contract("A", 40, week))
  a = Market([
    first,
    contract("Y", 5, [2, 4]),
    contract("X", 6, [4, 5]),
    contract("K", 8, week),
    last,
  ])
  b = Market([first, contract("W", 5, [2, 4]), contract("K", 8, week), last])
  expect compare("crude", days(1, a), days(1, b)).lines()[2..].join("\n") == """
    from  to  date A      reason    gap  date B      reason    gap  B - A
    Z     W   no roll     -           -  2026-01-02  deadline    0      -
    Z     Y   2026-01-02  deadline    0  no roll     -           -      -
    Y     X   2026-01-04  deadline    0  no roll     -           -      -
    W     K   no roll     -           -  2026-01-04  deadline    0      -
    X     K   2026-01-05  deadline    0  no roll     -           -      -
    K     A   2026-01-07  deadline    0  2026-01-07  deadline    0   same
    They differ on 5 of 6 rolls.
    """
}
