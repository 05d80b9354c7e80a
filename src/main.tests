// Tries starting, rolling and refusing through the real main, on a simulated machine.
import random
import server/scenarios { CommandResult, read_file, run_command, write_file }
import ./audit
import ./drawn_markets { random_files, random_rule, series_file, typed_rule }
import ./machine { history_file, session, with_sample }
import ./samples { five_day_output, five_day_series, sample_april, sample_march }

test "roll prints the calendar and writes the series" with scenarios {
  with_sample(() => {
    expect session("roll crude 5\n") == CommandResult { stdout: five_day_output }
    expect read_file("continuous/crude-5d.csv") == five_day_series
    expect read_file("data/crude_H26.csv") == sample_march
    expect run_command("data --out a/b", input: "roll crude 5").exit_code == 0
    expect read_file("a/b/crude-5d.csv") == five_day_series
  })
}

test "on drawn markets, the printed calendar explains the series beside it" with scenarios {
  with_sample(() => {
    var rng = random.new(3), roll_count = 0
    for number in 0..150 {
      (files, rule) = (random_files(edit rng), random_rule(edit rng))
      for file in files { write_file("drawn{number}/{file.name}.csv", file.text()) }
      result = run_command("drawn{number} --out out{number}", input: "roll c {typed_rule(rule)}")
      written = read_file("out{number}/{series_file(rule)}")
      expect (result.exit_code == 0) == (written is not none)
      if written is some(series) {
        roll_count += audit.check_roll(files, rule.days, result.stdout, series)
      }

      for file in files {
        expect read_file("drawn{number}/{file.name}.csv") == file.text()
      }
    }

    expect roll_count > 100
  })
}

test "a command that fails doesn't end the session, but quit does" with scenarios {
  with_sample(() => {
    expect session("roll crude 99\n\nroll crude 5\nquit\nhelp\n") == CommandResult {
      exit_code: 1,
      stdout: five_day_output,
      stderr: "error: no contract has a row that many days before its expiry\n",
    }

    expect read_file("continuous/crude-99d.csv") is none
  })
}

test "a bad file is named, and spoils only its own root" with scenarios {
  with_sample(() => {
    write_file("data/corn_H26.csv", sample_march.replace("900", "-1"))
    write_file("data/notes.csv", "")
    expect session("roll corn 5\nroll crude 5\n") == CommandResult {
      exit_code: 1,
      stdout: five_day_output,
      stderr: """
        warning: notes.csv is ignored, since it isn't named like crude_H26.csv or CLH26.csv
        error: corn_H26.csv: volume: can't be negative, on line 2

        """,
    }
  })
}

test "a refusal says why, and leaves the earlier series alone" with scenarios {
  with_sample(() => {
    (text, reason): (Text, Text) = each(
      (sample_april.replace("03-20", "02-20"), "crude_H26 and crude_J26 both expire on 2026-02-20"),
      (
        sample_april.replace("03-20", "02-13"),
        "crude_J26.csv: it has a row for 2026-02-17, which is after its expiry",
      ),
      (
        sample_april.replace("2026-02-1", "2026-03-1"),
        "can't roll from crude_H26 to crude_J26: no day from when crude_H26 is first held to its"
          + " deadline is in both files",
      ),
      (
        sample_april.replace("72.75", "10000000000"),
        "an adjusted price would be beyond 10,000,000,000",
      ),
    )
    _ = session("roll crude 5\n")
    write_file("data/crude_J26.csv", text)
    expect session("roll crude 5\n") == CommandResult { exit_code: 1, stderr: "error: {reason}\n" }
    expect read_file("continuous/crude-5d.csv") == five_day_series
  })
}

test "it doesn't start without contracts, or if it would write among them" with scenarios {
  with_sample(() => {
    expect run_command("nowhere")
      == CommandResult { exit_code: 2, stderr: "rollcal: \"nowhere\": no such file or folder\n" }
    expect run_command(".")
      == CommandResult { exit_code: 2, stderr: "rollcal: . has no contract files\n" }
    expect run_command("data --out ./data") == CommandResult {
      exit_code: 2,
      stderr: "rollcal: series can't be written among the contracts; choose another --out\n",
    }
  })
}

test "whatever fails, a series is whole or missing" with scenarios {
  with_sample(() => {
    scenarios.check_all_or_nothing("data", input: "roll crude 5\n", ignored_files: [history_file])
  })
}
