// Tries rows of zeros through the real main, on a simulated machine.
import server/scenarios { CommandResult, read_file }
import ./rule_words { session, with_files }
import ./samples { sample_april, sample_march }

test "no roll is made at a row of zeros" with scenarios {
  april = sample_april.replace("72.00,73.00,71.00,72.75,700", "0,0,0,0,0")
  with_files([("crude_H26", sample_march), ("crude_J26", april)], () => {
    expect session("roll crude 5\n") == CommandResult {
      stdout: """
        crude, rolled on volume crossover or 5 days before expiry
        date        from       to         reason    days left  old close  new close    gap
        2026-02-12  crude_H26  crude_J26  deadline          8      71.25      72.50  +1.25
        Note: 1 day is left out because the held contract has no row, first on 2026-02-13.
        Wrote 3 days to continuous/crude-5d.csv

        """,
    }

    expect read_file("continuous/crude-5d.csv") == """
      date,open,high,low,close,volume,contract,adjustment
      2026-02-11,71.25,72.25,70.25,71.75,900,crude_H26,1.25
      2026-02-12,71.75,73.25,71.25,72.5,800,crude_H26,1.25
      2026-02-17,72,73,70,71,950,crude_J26,0

      """
  })
}

const only_zeros = """
  date,open,high,low,close,volume,expiry
  2026-02-11,0,0,0,0,0,2026-03-20
  2026-02-12,0,0,0,0,0,2026-03-20
  """

test "a row of zeros is no crossover, can follow the expiry, and doesn't fill a file"
    with scenarios {
  march = sample_march.replace("70.50,72.00,70.00,71.25,800", "0.00,0.00,0.00,0.00,0")
    + "2026-02-23,0,0,0,0,0,2026-02-20\n"
  files: List<(Text, Text)> = [
    ("crude_H26", march),
    ("crude_J26", sample_april),
    ("gold_H26", sample_march),
    ("gold_J26", only_zeros),
  ]
  with_files(files, () => {
    expect session("roll crude 5\nroll gold 5\n") == CommandResult {
      exit_code: 1,
      stdout: """
        crude, rolled on volume crossover or 5 days before expiry
        date        from       to         reason  days left  old close  new close    gap
        2026-02-13  crude_H26  crude_J26  volume          7      71.00      72.75  +1.75
        Note: 1 day is left out because the held contract has no row, first on 2026-02-12.
        Wrote 3 days to continuous/crude-5d.csv

        """,
      stderr: "error: gold_J26.csv: it has no rows\n",
    }
  })
}

const spread_march = """
  date,open,high,low,close,volume,expiry
  2026-02-11,0.25,0.50,0,0.25,900,2026-02-20
  2026-02-12,0,0,0,0,500,2026-02-20
  2026-02-13,0,0,0,-0.25,0,2026-02-20
  """

const spread_april = """
  date,open,high,low,close,volume,expiry
  2026-02-11,0.50,0.75,0.25,0.50,300,2026-03-20
  2026-02-12,0.50,0.75,0.25,0.75,600,2026-03-20
  2026-02-13,0,0,0,0.50,0,2026-03-20
  """

test "a price can really be zero" with scenarios {
  with_files([("spread_H26", spread_march), ("spread_J26", spread_april)], () => {
    expect session("roll spread 5\n") == CommandResult {
      stdout: """
        spread, rolled on volume crossover or 5 days before expiry
        date        from        to          reason  days left  old close  new close    gap
        2026-02-12  spread_H26  spread_J26  volume          8       0.00       0.75  +0.75
        Wrote 3 days to continuous/spread-5d.csv

        """,
    }
  })
}
