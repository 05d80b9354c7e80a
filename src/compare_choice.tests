// Tries which rolls compare chooses, through the real main.
import server/scenarios { CommandResult, read_file, write_file }
import ./machine { history_file, session, with_files, with_sample }
import ./samples { five_against_eight, sample_march }

test "compare takes the last two rules that worked, or two numbers" with scenarios {
  with_sample(() => {
    write_file("data/corn_H26.csv", sample_march)
    _ = session("roll crude 5\nroll crude 99\nroll crude 8\nroll corn 3\nrerun 3\n")
    expect session(each("compare\n", "compare 1 3\n"))
      == CommandResult { stdout: five_against_eight }
    expect session("compare 1 4\n").stderr == "error: crude and corn are different roots\n"
  })
}

test "compare takes the latest of several other rules, past lines that aren't rolls"
    with scenarios {
  with_sample(() => {
    write_file(history_file, "roll crude 3\nroll crude 5\nroll crude soon\nroll crude 8\nxyz\n")
    expect session("compare\n") == CommandResult { stdout: five_against_eight }
    expect read_file("continuous/crude-8d.csv") is none
  })
}

test "the same days without volume are another rule to compare" with scenarios {
  with_sample(() => {
    write_file(history_file, "roll crude 8\nroll crude 3\nroll crude 3 expiry-only\n")
    expect session("compare\n").stdout == """
      A: crude, rolled on volume crossover or 3 days before expiry
      B: crude, rolled 3 days before expiry, ignoring volume
      from       to         date A      reason    gap  date B      reason      gap  B - A
      crude_H26  crude_J26  2026-02-13  volume  +1.75  2026-02-17  deadline  +1.50    +4d
      They differ on 1 of 1 roll.

      """
  })
}

test "compare doesn't pass over a latest roll that can't be done" with scenarios {
  with_sample(() => {
    write_file(history_file, "roll crude 5\nroll crude 8\nroll crude 99\n")
    expect session("compare\n").stderr
      == "error: no contract has a row that many days before its expiry\n"
    write_file(history_file, "roll crude 5\nroll crude 8\nroll corn 5\n")
    expect session("compare\n").stderr == "error: there are no files for corn\n"
  })
}

test "compare needs two rules" with scenarios {
  with_sample(() => {
    expect session("compare\nroll crude 5\ncompare\n").stderr
      == "error: there's no roll to compare yet\nerror: roll crude with another rule first\n"
  })
}

const late_april = """
  date,open,high,low,close,volume,expiry
  2026-02-17,70.75,72.00,70.00,71.00,950,2026-03-20
  """

const lone_gold = """
  date,open,high,low,close,volume,expiry
  2026-02-11,2920.25,2921.5,2919.5,2920.5,600,2026-04-28
  2026-02-12,2925.75,2927,2925,2926,700,2026-04-28
  """

test "a root of one contract has no rolls to compare, after another root's refusal" with scenarios {
  files: List<(Text, Text)> = [
    ("crude_H26", sample_march),
    ("crude_J26", late_april),
    ("gold_J26", lone_gold),
  ]
  with_files(files, () => {
    expect session("roll crude 5\nroll gold 5\nroll gold 0\ncompare\nquit\nroll gold 9\n")
      == CommandResult {
        exit_code: 1,
        stdout: """
          gold, rolled on volume crossover or 5 days before expiry
          There are no rolls.
          Wrote 2 days to continuous/gold-5d.csv
          gold, rolled on volume crossover or 0 days before expiry
          There are no rolls.
          Wrote 2 days to continuous/gold-0d.csv
          A: gold, rolled on volume crossover or 5 days before expiry
          B: gold, rolled on volume crossover or 0 days before expiry
          Neither has any rolls.

          """,
        stderr: "error: can't roll from crude_H26 to crude_J26: no day from when crude_H26 is first"
          + " held to its deadline is in both files\n",
      }
  })
}

const gold_february = """
  date,open,high,low,close,volume,expiry
  2026-02-18,2900.25,2901.5,2899.5,2900.5,900,2026-02-25
  2026-02-19,2905.25,2906.5,2904.5,2905.5,800,2026-02-25
  2026-02-20,2909.75,2911,2909,2910,300,2026-02-25
  2026-02-23,2911.75,2913,2911,2912,50,2026-02-25
  """

const gold_april = """
  date,open,high,low,close,volume,expiry
  2026-02-18,2920.25,2921.5,2919.5,2920.5,600,2026-03-27
  2026-02-19,2925.75,2927,2925,2926,700,2026-03-27
  2026-02-20,2931.25,2932.5,2930.5,2931.5,1200,2026-03-27
  2026-02-23,2933.75,2935,2933,2934,1500,2026-03-27
  2026-03-20,2949.75,2951,2949,2950,900,2026-03-27
  2026-03-23,2955.25,2956.5,2954.5,2955.5,400,2026-03-27
  """

const gold_june = """
  date,open,high,low,close,volume,expiry
  2026-02-18,2939.75,2941,2939,2940,10,2026-05-27
  2026-02-19,2945.75,2947,2945,2946,20,2026-05-27
  2026-02-20,2951.75,2953,2951,2952,30,2026-05-27
  2026-02-23,2954.75,2956,2954,2955,40,2026-05-27
  2026-03-20,2970.75,2972,2970,2971,950,2026-05-27
  2026-03-23,2976.75,2978,2976,2977,990,2026-05-27
  """

test "compare alone goes back past each kind of failure, to a rule of other months" with scenarios {
  files: List<(Text, Text)> = [
    ("GCG26", gold_february),
    ("GCH26", "date,open,high,low,close,volume,expiry\n"),
    ("GCJ26", gold_april),
    ("GCM26", gold_june),
  ]
  rules = ["6 months=GJM", "5", "200 months=GJMZ", "5 months=Z", "4 months=GJMZ"]
  with_files(files, () => {
    expect session(rules.map(rule => "roll GC {rule}\n").join("") + "compare\n") == CommandResult {
      exit_code: 1,
      stdout: """
        GC, rolled on volume crossover or 6 days before expiry (months=GJM)
        date        from   to     reason    days left  old close  new close    gap
        2026-02-19  GCG26  GCJ26  deadline          6     2905.5     2926.0  +20.5
        2026-03-20  GCJ26  GCM26  volume            7     2950.0     2971.0  +21.0
        Wrote 6 days to continuous/GC-6d-monthsGJM.csv
        GC, rolled on volume crossover or 4 days before expiry (months=GJMZ)
        date        from   to     reason  days left  old close  new close    gap
        2026-02-20  GCG26  GCJ26  volume          5     2910.0     2931.5  +21.5
        2026-03-20  GCJ26  GCM26  volume          7     2950.0     2971.0  +21.0
        Wrote 6 days to continuous/GC-4d-monthsGJMZ.csv
        A: GC, rolled on volume crossover or 6 days before expiry (months=GJM)
        B: GC, rolled on volume crossover or 4 days before expiry (months=GJMZ)
        from   to     date A      reason      gap  date B      reason    gap  B - A
        GCG26  GCJ26  2026-02-19  deadline  +20.5  2026-02-20  volume  +21.5    +1d
        GCJ26  GCM26  2026-03-20  volume    +21.0  2026-03-20  volume  +21.0   same
        They differ on 1 of 2 rolls.

        """,
      stderr: """
        error: GCH26.csv: it has no rows
        error: no contract has a row that many days before its expiry
        error: GC has no file in the months Z; choose others

        """,
    }
  })
}
