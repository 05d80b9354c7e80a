import ./calendar { Rule }
import ./samples { bar, contract, day }

const three_days = Rule { days: 3, uses_volume: true }

fn legs_of(contracts: List<Contract>) -> List<Leg> {
  market = Market(contracts)
  back_adjust(market, calendar.plan(market, three_days))
}

test "earlier prices move by the gaps at all later rolls" {
  legs = legs_of([
    contract("H", 5, [1, 2, 3], base: 70, volume: 9),
    contract("J", 7, [1, 2, 3, 4, 5], base: 72.5, volume: 8),
    contract("K", 40, [4, 5], base: 71, volume: 7),
  ])
  expect legs == [
    Leg { contract: "H", adjustment: 1, bars: [bar(1, 72, 9), bar(2, 73, 9)] },
    Leg { contract: "J", adjustment: -1.5, bars: [bar(3, 74, 8), bar(4, 75, 8)] },
    Leg { contract: "K", adjustment: 0, bars: [bar(5, 76, 7)] },
  ]
}

test "an adjusted price can be negative" {
  legs = legs_of([
    Contract("H", day(5), [bar(1, 10, 0), bar(2, 50, 0)]),
    Contract("J", day(40), [bar(2, 20, 0)]),
  ])
  expect legs[0].bars.map(each => each.close) == [-20, 20]
}

test "an adjustment can be larger than any price" {
  legs = legs_of([
    contract("H", 5, [1, 2], base: -9_000_000_000),
    contract("J", 40, [2], base: 9_000_000_000),
  ])
  expect legs[0].adjustment == 18_000_000_000
  expect legs[0].bars == [bar(1, 9_000_000_001, 0), bar(2, 9_000_000_002, 0)]
}

fn flat_bar(number: Int, price: Price) -> Bar {
  Bar { date: day(number), open: price, high: price, low: price, close: price, volume: 0 }
}

test "an adjusted price can reach 10 billion, and fails beyond that" {
  sign = each(1, -1)
  (limit, tick) = (Amount(10_000_000_000) * sign, Amount.units(sign))
  next = Contract("J", day(40), [flat_bar(2, limit)])
  expect legs_of([Contract("H", day(5), [flat_bar(1, -limit), flat_bar(2, -limit)]), next])[0].bars
    == [flat_bar(1, limit), flat_bar(2, limit)]
  expect legs_of([
    Contract("H", day(5), [flat_bar(1, tick - limit), flat_bar(2, -limit)]),
    next,
  ]) fails OutOfRange {}
}

test "gaps that add up to more than an amount can hold fail, and don't overflow" {
  contracts = List.filled_by(9, at => {
    bars: List<Bar> = [flat_bar(at, 10_000_000_000), flat_bar(at + 1, -10_000_000_000)]
    Contract("c{at}", day(at + 4), bars)
  })

  expect legs_of(contracts) fails OutOfRange {}
}

test "a day that the held contract misses is left out, and reported once" {
  market = Market([
    contract("H", 7, [2, 4]),
    contract("J", 40, [1, 3, 4, 6]),
    contract("K", 70, [3, 5, 7]),
  ])
  planned = calendar.plan(market, three_days)
  legs = back_adjust(market, planned)
  expect legs.flat_map(leg => leg.bars.map(each => each.date)) == [day(2), day(4), day(6)]
  expect days_left_out(market, planned, legs) == [day(3), day(5), day(7)]
}
