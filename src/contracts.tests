import ./samples { bar, contract, day }

test "a contract's bars are put in order, and found by date" {
  march = contract("H", 9, [5, 1, 3])
  expect march.bars.map(each => each.date) == [day(1), day(3), day(5)]
  expect (march.first_day(), march.last_day()) == (day(1), day(5))
  expect march.bar_on(day(3)) == bar(3, 3, 0)
  expect march.bar_on(day(each(0, 2, 6))) is none
}

test "a contract is refused if its rows can't all be right" {
  expect contract("H", 9, []) fails :no_rows
  expect contract("H", 9, [2, 1, 2]) fails :repeated_date(_)
  expect contract("H", 9, [10, 1]) fails :row_after_expiry(_)
  expect contract("H", 9, [9]).bars.size == 1
}

test "a market is ordered by expiry, and not by name" {
  market = Market([contract("a", 30, [1]), contract("b", 10, [1]), contract("c", 20, [1])])
  expect market.contracts.map(each => each.name) == ["b", "c", "a"]
}

test "two contracts that expire together are refused" {
  expect Market([
    contract("a", 9, [1]),
    contract("b", 5, [1]),
    contract("c", 9, [2]),
  ]) fails SameExpiry { first: "a", second: "c", .. }
}
