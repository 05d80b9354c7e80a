// The raw data: daily bars, contracts, and the contracts of one market in order of expiry.
import time { Date }

// Eight places hold the smallest ticks in use, such as 1/256.
pub type Amount = Decimal(8)

// A price can be negative. Its range leaves room in an Amount for the gap between any two.
pub type Price = Amount where -10_000_000_000 <= it <= 10_000_000_000
pub type Volume = Int where it >= 0, "can't be negative"

pub data Bar { date: Date, open: Price, high: Price, low: Price, close: Price, volume: Volume }

pub type Contract {
  pub readonly name: Text,
  pub readonly expiry: Date,
  pub readonly bars: List<Bar>,
}
  claim @bars.size > 0
  claim every i in 0..@bars.size {
    every j in 0..i { @bars[j].date < @bars[i].date }
  }

pub type Market { pub readonly contracts: List<Contract> }
  claim every i in 0..@contracts.size {
    every j in 0..i { @contracts[j].expiry < @contracts[i].expiry }
  }

pub type BadContract = no_rows | repeated_date(Date) | row_after_expiry(Date)

BadContract is Shown {
  fn text(self) -> Text {
    match self {
      :no_rows => "it has no rows"
      :repeated_date(date) => "it has two rows for {date}"
      :row_after_expiry(date) => "it has a row for {date}, which is after its expiry"
    }
  }
}

pub data SameExpiry { first: Text, second: Text, expiry: Date }

SameExpiry is Shown {
  fn text(self) -> Text { "{@first} and {@second} both expire on {@expiry}" }
}

// The bars can be in any order.
pub fn Contract.new(name: Str, expiry: Date, take bars: List<Bar>) -> Contract {
  claim if succeeds {
    result.name == name and result.expiry == expiry and is_permutation(result.bars, old bars)
  }

  claim succeeds
    == (old bars.size > 0
      and (old bars).all(bar => bar.date <= expiry)
      and (old bars).all_distinct(bar => bar.date))

  bars.sort_by(bar => bar.date)
  last = bars.last() else fail BadContract.no_rows
  if last.date > expiry { fail BadContract.row_after_expiry(last.date) }
  for i in 1..bars.size {
    if bars[i - 1].date >= bars[i].date { fail BadContract.repeated_date(bars[i].date) }
  }

  Contract { name, expiry, bars }
}

pub fn Contract.first_day(self) -> Date {
  claim @bars.any(bar => bar.date == result) and @bars.all(bar => bar.date >= result)

  @bars[0].date
}

pub fn Contract.last_day(self) -> Date {
  claim @bars.any(bar => bar.date == result) and @bars.all(bar => bar.date <= result)

  @bars[@bars.size - 1].date
}

pub fn Contract.bar_on(self, date: Date) -> Bar? {
  claim if result is some(found) { found.date == date and @bars.has(found) }
  claim every bar in @bars {
    if bar.date == date { result == bar }
  }

  bar = try @bars.get(@bars.partition_point(each => each.date < date))
  if bar.date == date { bar } else { none }
}

// The contracts can be in any order.
pub fn Market.new(take contracts: List<Contract>) -> Market {
  claim if succeeds { is_permutation(result.contracts, old contracts) }
  claim succeeds == (old contracts).all_distinct(contract => contract.expiry)

  contracts.sort_by(contract => contract.expiry)
  for i in 1..contracts.size {
    first = contracts[i - 1]
    second = contracts[i]
    if first.expiry >= second.expiry {
      fail SameExpiry { first: first.name, second: second.name, expiry: first.expiry }
    }
  }

  Market { contracts }
}

// The latest day in any of the files, or none if there are no files.
pub fn Market.last_day(self) -> Date? {
  claim (result is none) == @contracts.is_empty()
  claim if result is some(end) {
    @contracts.any(contract => contract.last_day() == end) and every contract in @contracts {
      every bar in contract.bars { bar.date <= end }
    }
  }

  @contracts.map(contract => contract.last_day()).max()
}
