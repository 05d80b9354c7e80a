// One root rolled by one rule, and the name of its series' file.
part study_proofs, study_text

import csv
import time
import unicode
import ./amounts { close_places, fixed, shortest, signed }
import ./calendar { Calendar, Rule }
import ./contracts { Market }
import ./rule_words { describe }
import ./series { Leg }

pub type Study {
  pub readonly root: Text,
  pub readonly rule: Rule,
  pub readonly market: Market,
  calendar: Calendar,
  legs: List<Leg>,
}

pub fn Study.new(root: Str, rule: Rule, take market: Market) -> Study {
  claim if succeeds { result.root == root and result.rule == rule }

  // The claims of `plan` and `back_adjust` hold of this calendar and these legs.
  claim if succeeds {
    result.market == old market
      and result.calendar == calendar.plan(old market, rule)
      and result.legs == series.back_adjust(old market, result.calendar)
  }

  // It refuses only if no calendar keeps the rule, or an adjusted price would be out of range.
  claim every right: Calendar {
    if calendar.is_right(old market, rule, right) {
      succeeds == series.series_fits(old market, right)
    }
  }

  // No day is in the series twice, and time never runs backward.
  claim if succeeds {
    every i, leg in result.legs {
      series.is_in_order(leg.bars) and every j in 0..i {
        every earlier in result.legs[j].bars {
          every bar in leg.bars { earlier.date < bar.date }
        }
      }
    }
  }

  // No price comes from a contract that's past its deadline, unless there's no later contract.
  claim if succeeds {
    every at, leg in result.legs {
      if result.calendar.first + at + 1 < result.market.contracts.size {
        every bar in leg.bars {
          calendar.days_left(result.market.contracts[result.calendar.first + at], bar.date)
            >= rule.days
        }
      }
    }
  }

  // No roll puts a jump in the series. Its day is there, at the new contract's close moved as that
  // contract's prices are, so the next day's change is the new contract's own.
  claim if succeeds {
    every at, roll in result.calendar.rolls {
      calendar.closed_at(
        result.market.contracts[result.calendar.first + at + 1],
        roll.date,
        roll.new_close,
      )
        and series.has_close(
          result.legs,
          roll.date,
          roll.new_close.units + result.legs[at + 1].adjustment.units,
        )
    }
  }

  planned = calendar.plan(market, rule)
  legs = series.back_adjust(market, planned)
  prove every at, roll in planned.rolls {
    series.has_close(legs, roll.date, roll.new_close.units + legs[at + 1].adjustment.units)
  } by {
    series.roll_has_no_jump(market, planned, legs, at)
  }

  Study { root, rule, market, calendar: planned, legs }
}

// Each rule has its own file, so that a rerun doesn't replace the series that it's compared with.
pub fn Study.file_name(self) -> Text {
  claim result.bytes == series_name(@root.bytes, @rule) + ".csv"

  "{rule_words.file_stem(@root, @rule)}.csv"
}

pub fn Study.day_count(self) -> Int { @legs.sum(leg => leg.bars.size) }

// No roll replaces the series of another root or another rule.
pub proof fn files_are_apart(a: Study, b: Study) {
  claim if a.file_name() == b.file_name() { a.root == b.root and a.rule == b.rule }

  if a.file_name() == b.file_name() { names_are_apart(a.root.bytes, a.rule, b.root.bytes, b.rule) }
}
