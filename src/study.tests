import ./samples { contract }

const three_days = Rule { days: 3, uses_volume: true }

fn crude() -> Market {
  Market([
    contract("H", 5, [1, 2, 3], base: 70, volume: 9),
    contract("J", 9, [2, 3, 4, 5], base: 72.25, volume: 8),
    contract("K", 40, [4, 5], base: 67, volume: 10),
  ])
}

test "the calendar lists each roll" {
  expect Study("crude", three_days, crude()).calendar_text() == """
    crude, rolled on volume crossover or 3 days before expiry
    date        from  to  reason    days left  old close  new close    gap
    2026-01-02  H     J   deadline          3      72.00      74.25  +2.25
    2026-01-04  J     K   volume            5      76.25      71.00  -5.25

    """
}

test "the series names each day's contract and adjustment" {
  expect Study("crude", three_days, crude()).series_csv() == """
    date,open,high,low,close,volume,contract,adjustment
    2026-01-01,67,70,65,68,9,H,-3
    2026-01-02,68,71,66,69,9,H,-3
    2026-01-03,69,72,67,70,8,J,-5.25
    2026-01-04,70,73,68,71,8,J,-5.25
    2026-01-05,71,74,69,72,10,K,0

    """
}

test "the calendar says what's unusual" {
  market = Market([contract("H", 3, [3]), contract("J", 6, [1, 2, 6])])
  expect Study("crude", Rule { days: 1, uses_volume: false }, market).calendar_text() == """
    crude, rolled 1 day before expiry, ignoring volume
    There are no rolls.
    Note: H isn't used, since its rows all come after its deadline.
    Note: J is held past its deadline, since there's no later contract.
    Note: 1 day is left out because the held contract has no row, first on 2026-01-03.

    """
}

test "each rule has its own file" {
  expect Study("crude", three_days, crude()).file_name() == "crude-3d.csv"
  expect Study("crude", Rule { ..three_days, uses_volume: false }, crude()).file_name()
    == "crude-3d-expiry-only.csv"
}
