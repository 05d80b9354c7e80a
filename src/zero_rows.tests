// Tries rows of zeros through the real main, on a simulated machine.
import random
import server/scenarios { CommandResult, read_file, run_command, write_file }
import ./drawn_markets { File, random_files, random_rule, series_file, typed_rule }
import ./machine { history_file, session, with_files }
import ./samples { day, sample_april, sample_march }

test "no roll is made at a row of zeros" with scenarios {
  april = sample_april.replace("72.00,73.00,71.00,72.75,700", "0,0,0,0,0")
  with_files([("crude_H26", sample_march), ("crude_J26", april)], () => {
    expect session("roll crude 5\n") == CommandResult {
      stdout: """
        crude, rolled on volume crossover or 5 days before expiry
        date        from       to         reason    days left  old close  new close    gap
        2026-02-12  crude_H26  crude_J26  deadline          8      71.25      72.50  +1.25
        Note: 1 day is left out because the held contract has no row, first on 2026-02-13.
        Wrote 3 days to continuous/crude-5d.csv

        """,
    }

    expect read_file("continuous/crude-5d.csv") == """
      date,open,high,low,close,volume,contract,adjustment
      2026-02-11,71.25,72.25,70.25,71.75,900,crude_H26,1.25
      2026-02-12,71.75,73.25,71.25,72.5,800,crude_H26,1.25
      2026-02-17,72,73,70,71,950,crude_J26,0

      """
  })
}

const only_zeros = """
  date,open,high,low,close,volume,expiry
  2026-02-11,0,0,0,0,0,2026-03-20
  2026-02-12,0,0,0,0,0,2026-03-20
  """

test "a row of zeros is no crossover, can follow the expiry, and doesn't fill a file"
    with scenarios {
  march = sample_march.replace("70.50,72.00,70.00,71.25,800", "0.00,0.00,0.00,0.00,0")
    + "2026-02-23,0,0,0,0,0,2026-02-20\n"
  files: List<(Text, Text)> = [
    ("crude_H26", march),
    ("crude_J26", sample_april),
    ("gold_H26", sample_march),
    ("gold_J26", only_zeros),
  ]
  with_files(files, () => {
    expect session("roll crude 5\nroll gold 5\n") == CommandResult {
      exit_code: 1,
      stdout: """
        crude, rolled on volume crossover or 5 days before expiry
        date        from       to         reason  days left  old close  new close    gap
        2026-02-13  crude_H26  crude_J26  volume          7      71.00      72.75  +1.75
        Note: 1 day is left out because the held contract has no row, first on 2026-02-12.
        Wrote 3 days to continuous/crude-5d.csv

        """,
      stderr: "error: gold_J26.csv: it has no rows\n",
    }
  })
}

const spread_march = """
  date,open,high,low,close,volume,expiry
  2026-02-11,0.25,0.50,0,0.25,900,2026-02-20
  2026-02-12,0,0,0,0,500,2026-02-20
  2026-02-13,0,0,0,-0.25,0,2026-02-20
  """

const spread_april = """
  date,open,high,low,close,volume,expiry
  2026-02-11,0.50,0.75,0.25,0.50,300,2026-03-20
  2026-02-12,0.50,0.75,0.25,0.75,600,2026-03-20
  2026-02-13,0,0,0,0.50,0,2026-03-20
  """

test "a price can really be zero" with scenarios {
  with_files([("spread_H26", spread_march), ("spread_J26", spread_april)], () => {
    expect session("roll spread 5\n") == CommandResult {
      stdout: """
        spread, rolled on volume crossover or 5 days before expiry
        date        from        to          reason  days left  old close  new close    gap
        2026-02-12  spread_H26  spread_J26  volume          8       0.00       0.75  +0.75
        Wrote 3 days to continuous/spread-5d.csv

        """,
    }
  })
}

const zeros: List<Text> = ["0", "0.00", "-0", "+0.0", "00", ".0", " 0 ", `"0"`, "0.000000000"]

// They can go on any line, repeat a date, follow the expiry or give another expiry.
fn with_zero_rows(file: File, edit rng: random.Rng) -> Text {
  var lines: List<Text> = file.text().lines().map(line => "{line}\n")
  for _ in 0..rng.below(6) {
    cells = List.filled_by(5, _ => zeros[rng.below(zeros.size)]).join(",")
    (today, expiry) = (rng.below(file.expiry + 9), file.expiry + rng.below(4) / 3)
    lines.insert(1 + rng.below(lines.size), "{day(today)},{cells},{day(expiry)}\n")
  }

  lines.join("")
}

test "rows of zeros change no calendar, series, comparison or refusal" with scenarios {
  with_files([], () => {
    var rng = random.new(8), with_rolls = 0
    for number in 0..100 {
      for file in random_files(edit rng) {
        write_file("plain{number}/{file.name}.csv", file.text())
        write_file("padded{number}/{file.name}.csv", with_zero_rows(file, edit rng))
      }

      rule = random_rule(edit rng)
      input = "roll c 2\nroll c {typed_rule(rule)}\ncompare\n"
      [plain, padded] = ["plain", "padded"].map(folder => {
        write_file(history_file, "")
        result = run_command("{folder}{number} --out {folder}{number}/out", input: input)
        shown = CommandResult { ..result, stdout: result.stdout.replace(folder, "") }
        (shown, read_file("{folder}{number}/out/{series_file(rule)}"))
      }) else panic("there are two folders")

      expect padded == plain
      if plain.1 is not none and plain.0.stdout.contains("old close") { with_rolls += 1 }
    }

    expect with_rolls > 20
  })
}
