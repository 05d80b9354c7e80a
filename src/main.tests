// Tries starting, rolling and refusing through the real main, on a simulated machine.
import random
import server/scenarios { CommandResult, read_file, run_command, write_file }
import ./audit
import ./drawn_markets { random_files, random_rule, series_file, typed_rule }
import ./machine { history_file, session, with_files, with_sample }
import ./samples { five_day_output, five_day_series, sample_april, sample_march }

test "roll prints the calendar and writes the series" with scenarios {
  with_sample(() => {
    expect session("roll crude 5\n") == CommandResult { stdout: five_day_output }
    expect read_file("continuous/crude-5d.csv") == five_day_series
    expect read_file("data/crude_H26.csv") == sample_march
    expect run_command("data --out a/b", input: "roll crude 5").exit_code == 0
    expect read_file("a/b/crude-5d.csv") == five_day_series
  })
}

test "on drawn markets, the printed calendar explains the series beside it" with scenarios {
  with_sample(() => {
    var rng = random.new(3), roll_count = 0
    for number in 0..150 {
      (files, rule) = (random_files(edit rng), random_rule(edit rng))
      for file in files { write_file("drawn{number}/{file.name}.csv", file.text()) }
      result = run_command("drawn{number} --out out{number}", input: "roll c {typed_rule(rule)}")
      written = read_file("out{number}/{series_file(rule)}")
      expect (result.exit_code == 0) == (written is not none)
      if written is some(series) {
        roll_count += audit.check_roll(files, rule.days, result.stdout, series)
      }

      for file in files {
        expect read_file("drawn{number}/{file.name}.csv") == file.text()
      }
    }

    expect roll_count > 100
  })
}

const corn_january = """
  date,open,high,low,close,volume,expiry
  2026-01-13,439.75,441,439,440,10,2026-01-14
  2026-01-14,440.75,442,440,441,5,2026-01-14
  """

const corn_february = """
  date,open,high,low,close,volume,expiry
  2026-01-13,444.75,446,444,445,90,2026-01-23
  2026-01-15,446.25,447.5,445.5,446.5,80,2026-01-23
  2026-01-20,446.75,448,446,447,70,2026-01-23
  2026-01-21,447.75,449,447,448,60,2026-01-23
  """

const corn_march = """
  date,open,high,low,close,volume,expiry
  2026-01-13,449.75,451,449,450,20,2026-01-30
  2026-01-16,450.75,452,450,451,30,2026-01-30
  2026-01-20,452.00,453.25,451.25,452.25,40,2026-01-30
  2026-01-21,452.75,454,452,453,50,2026-01-30
  2026-01-29,454.75,456,454,455,60,2026-01-30
  """

test "the notes come between the calendar and the series' name" with scenarios {
  files: List<(Text, Text)> = [
    ("corn_F26", corn_january),
    ("corn_G26", corn_february),
    ("corn_H26", corn_march),
  ]
  with_files(files, () => {
    expect session("roll corn 3\n") == CommandResult {
      stdout: """
        corn, rolled on volume crossover or 3 days before expiry
        date        from      to        reason    days left  old close  new close    gap
        2026-01-20  corn_G26  corn_H26  deadline          3     447.00     452.25  +5.25
        Note: corn_F26 isn't used, since its rows all come after its deadline.
        Note: corn_H26 is held past its deadline, since there's no later contract.
        Note: 2 days are left out because the held contract has no row, first on 2026-01-14.
        Wrote 5 days to continuous/corn-3d.csv

        """,
    }
  })
}

// It has a byte-order mark, CR LF, its own order of columns and one more column.
fn vendor_file(rows: [Str]) -> Text {
  header = "\u{feff}Expiry,Date,Volume,Close,Low,High,Open,Open Interest\r\n"
  header + rows.map(row => "{row},n/a\r\n").join("")
}

test "a vendor's own layout rolls from a negative close to one of eight places" with scenarios {
  may_file = vendor_file([
    "2026-04-21,2026-04-20,800,-37.63,-38.63,-36.63,-37.88",
    "2026-04-21,2026-04-17,900,18.27,17.27,19.27,18.02",
  ])
  june_file = vendor_file([
    "2026-05-19,2026-04-21,990,11.57,10.57,12.57,11.32",
    "2026-05-19,2026-04-20,850,20.00390625,19.00390625,21.00390625,19.75390625",
    "2026-05-19,2026-04-17,700,25.03,24.03,26.03,24.78",
  ])
  with_files([("CLK26", may_file), ("CLM26", june_file)], () => {
    expect session("roll CL 1\n") == CommandResult {
      stdout: """
        CL, rolled on volume crossover or 1 day before expiry
        date        from   to     reason  days left     old close    new close           gap
        2026-04-20  CLK26  CLM26  volume          1  -37.63000000  20.00390625  +57.63390625
        Wrote 3 days to continuous/CL-1d.csv

        """,
    }
  })
}

test "a command that fails doesn't end the session, but quit does" with scenarios {
  with_sample(() => {
    expect session("roll crude 99\n\nroll crude 5\nquit\nhelp\n") == CommandResult {
      exit_code: 1,
      stdout: five_day_output,
      stderr: "error: no contract has a row that many days before its expiry\n",
    }

    expect read_file("continuous/crude-99d.csv") is none
  })
}

test "a bad file is named, and spoils only its own root" with scenarios {
  with_sample(() => {
    write_file("data/corn_H26.csv", sample_march.replace("900", "-1"))
    write_file("data/notes.csv", "")
    expect session("roll corn 5\nroll crude 5\n") == CommandResult {
      exit_code: 1,
      stdout: five_day_output,
      stderr: """
        warning: notes.csv is ignored, since it isn't named like crude_H26.csv or CLH26.csv
        error: corn_H26.csv: volume: can't be negative, on line 2

        """,
    }
  })
}

test "a refusal says why, and leaves the earlier series alone" with scenarios {
  with_sample(() => {
    (text, reason): (Text, Text) = each(
      (sample_april.replace("03-20", "02-20"), "crude_H26 and crude_J26 both expire on 2026-02-20"),
      (
        sample_april.replace("03-20", "02-13"),
        "crude_J26.csv: it has a row for 2026-02-17, which is after its expiry",
      ),
      (
        sample_april.replace("2026-02-1", "2026-03-1"),
        "can't roll from crude_H26 to crude_J26: no day from when crude_H26 is first held to its"
          + " deadline is in both files",
      ),
      (
        sample_april.replace("72.75", "10000000000"),
        "an adjusted price would be beyond 10,000,000,000",
      ),
    )
    _ = session("roll crude 5\n")
    write_file("data/crude_J26.csv", text)
    expect session("roll crude 5\n") == CommandResult { exit_code: 1, stderr: "error: {reason}\n" }
    expect read_file("continuous/crude-5d.csv") == five_day_series
  })
}

test "it doesn't start without contracts, or if it would write among them" with scenarios {
  with_sample(() => {
    expect run_command("nowhere")
      == CommandResult { exit_code: 2, stderr: "rollcal: \"nowhere\": no such file or folder\n" }
    expect run_command(".")
      == CommandResult { exit_code: 2, stderr: "rollcal: . has no contract files\n" }
    expect run_command("data --out {each("data", "./data")}", input: "roll crude 5\n")
      == CommandResult {
        exit_code: 2,
        stderr: "rollcal: series can't be written among the contracts; choose another --out\n",
      }
  })
}

test "whatever fails, a series is whole or missing" with scenarios {
  with_sample(() => {
    scenarios.check_all_or_nothing("data", input: "roll crude 5\n", ignored_files: [history_file])
  })
}
