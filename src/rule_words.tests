// Tries a rule's optional words through the real main, on a simulated machine.
import random
import server/scenarios { CommandResult, read_file, run_command, write_file }
import ./drawn_markets { only_months, random_files, random_months }
import ./machine { session, with_files, with_sample }
import ./samples { sample_april, sample_march }

// April trades one stray lot in November.
const early_march = """
  date,open,high,low,close,volume,expiry
  2025-11-03,68.00,69.00,67.00,68.00,0,2026-02-20
  2026-02-09,70.00,71.00,69.00,70.00,500,2026-02-20
  2026-02-10,70.50,71.50,69.50,70.50,480,2026-02-20
  2026-02-11,71.00,72.00,70.00,71.00,300,2026-02-20
  """

const early_april = """
  date,open,high,low,close,volume,expiry
  2025-11-03,68.25,69.25,67.25,68.25,1,2026-03-20
  2026-02-09,71.00,72.00,70.00,71.00,510,2026-03-20
  2026-02-10,71.75,72.75,70.75,71.75,520,2026-03-20
  2026-02-11,72.50,73.50,71.50,72.50,800,2026-03-20
  """

const stray_lot: List<(Text, Text)> = [("crude_H26", early_march), ("crude_J26", early_april)]

test "a window keeps a stray lot from setting off a roll" with scenarios {
  with_files(stray_lot, () => {
    expect session("roll crude 5\nroll crude 5 within=10\ncompare\n") == CommandResult {
      stdout: """
        crude, rolled on volume crossover or 5 days before expiry
        date        from       to         reason  days left  old close  new close    gap
        2025-11-03  crude_H26  crude_J26  volume        109      68.00      68.25  +0.25
        Wrote 4 days to continuous/crude-5d.csv
        crude, rolled on volume crossover or 5 days before expiry (within=10)
        date        from       to         reason  days left  old close  new close    gap
        2026-02-10  crude_H26  crude_J26  volume         10      70.50      71.75  +1.25
        Wrote 4 days to continuous/crude-5d-within10.csv
        A: crude, rolled on volume crossover or 5 days before expiry
        B: crude, rolled on volume crossover or 5 days before expiry (within=10)
        from       to         date A      reason    gap  date B      reason    gap  B - A
        crude_H26  crude_J26  2025-11-03  volume  +0.25  2026-02-10  volume  +1.25   +99d
        They differ on 1 of 1 roll.

        """,
    }
  })
}

// April leads on the 5th, ties on the 6th and the 12th, and has no row for the 10th.
const close_march = """
  date,open,high,low,close,volume,expiry
  2026-02-05,70.00,71.00,69.00,70.00,500,2026-02-20
  2026-02-06,70.25,71.25,69.25,70.25,500,2026-02-20
  2026-02-09,70.50,71.50,69.50,70.50,450,2026-02-20
  2026-02-10,70.75,71.75,69.75,70.75,440,2026-02-20
  2026-02-11,71.00,72.00,70.00,71.00,400,2026-02-20
  2026-02-12,71.25,72.25,70.25,71.25,390,2026-02-20
  2026-02-13,71.50,72.50,70.50,71.50,380,2026-02-20
  2026-02-17,71.00,72.00,70.00,71.00,100,2026-02-20
  """

const close_april = """
  date,open,high,low,close,volume,expiry
  2026-02-05,71.00,72.00,70.00,71.00,600,2026-03-20
  2026-02-06,71.25,72.25,70.25,71.25,500,2026-03-20
  2026-02-09,71.75,72.75,70.75,71.75,550,2026-03-20
  2026-02-11,72.50,73.50,71.50,72.50,700,2026-03-20
  2026-02-12,73.00,74.00,72.00,73.00,380,2026-03-20
  2026-02-13,73.50,74.50,72.50,73.50,900,2026-03-20
  2026-02-17,73.25,74.25,72.25,73.25,950,2026-03-20
  """

test "a crossover waits to be confirmed, but not past the deadline" with scenarios {
  with_files([("crude_H26", close_march), ("crude_J26", close_april)], () => {
    expect session("roll crude 5 confirm=2\nroll crude 5 confirm=3\ncompare\n") == CommandResult {
      stdout: """
        crude, rolled on volume crossover or 5 days before expiry (confirm=2)
        date        from       to         reason  days left  old close  new close   gap
        2026-02-11  crude_H26  crude_J26  volume          9       71.0       72.5  +1.5
        Wrote 8 days to continuous/crude-5d-confirm2.csv
        crude, rolled on volume crossover or 5 days before expiry (confirm=3)
        date        from       to         reason    days left  old close  new close   gap
        2026-02-13  crude_H26  crude_J26  deadline          7       71.5       73.5  +2.0
        Wrote 8 days to continuous/crude-5d-confirm3.csv
        A: crude, rolled on volume crossover or 5 days before expiry (confirm=2)
        B: crude, rolled on volume crossover or 5 days before expiry (confirm=3)
        from       to         date A      reason   gap  date B      reason     gap  B - A
        crude_H26  crude_J26  2026-02-11  volume  +1.5  2026-02-13  deadline  +2.0    +2d
        They differ on 1 of 1 roll.

        """,
    }
  })
}

test "the words can answer the question, and are shown in one spelling" with scenarios {
  with_files(stray_lot, () => {
    expect session("crd\n1\n5 confirm=2 within=10\nroll crude 5 confirm=1\n") == CommandResult {
      stdout: """
        1  crude  2 contracts
        Which root? [1]
        How many days before expiry? Add expiry-only to ignore volume. [5]
        crude, rolled on volume crossover or 5 days before expiry (within=10 confirm=2)
        date        from       to         reason  days left  old close  new close   gap
        2026-02-11  crude_H26  crude_J26  volume          9       71.0       72.5  +1.5
        Wrote 4 days to continuous/crude-5d-within10-confirm2.csv
        crude, rolled on volume crossover or 5 days before expiry
        date        from       to         reason  days left  old close  new close    gap
        2025-11-03  crude_H26  crude_J26  volume        109      68.00      68.25  +0.25
        Wrote 4 days to continuous/crude-5d.csv

        """,
    }
  })
}

// March hardly trades.
const gold_february = """
  date,open,high,low,close,volume,expiry
  2026-02-18,2900.5,2901.5,2899.5,2900.5,900,2026-02-25
  2026-02-19,2905.5,2906.5,2904.5,2905.5,800,2026-02-25
  2026-02-20,2910.0,2911.0,2909.0,2910.0,300,2026-02-25
  2026-02-23,2912.0,2913.0,2911.0,2912.0,50,2026-02-25
  """

const gold_march = """
  date,open,high,low,close,volume,expiry
  2026-02-18,2910.0,2911.0,2909.0,2910.0,8,2026-03-27
  2026-02-19,2915.5,2916.5,2914.5,2915.5,9,2026-03-27
  2026-02-20,2920.5,2921.5,2919.5,2920.5,7,2026-03-27
  2026-02-23,2923.0,2924.0,2922.0,2923.0,5,2026-03-27
  """

const gold_april = """
  date,open,high,low,close,volume,expiry
  2026-02-18,2920.5,2921.5,2919.5,2920.5,600,2026-04-28
  2026-02-19,2926.0,2927.0,2925.0,2926.0,700,2026-04-28
  2026-02-20,2931.5,2932.5,2930.5,2931.5,1200,2026-04-28
  2026-02-23,2934.0,2935.0,2933.0,2934.0,1500,2026-04-28
  """

const gold: List<(Text, Text)> = [
  ("GCG26", gold_february),
  ("GCH26", gold_march),
  ("GCJ26", gold_april),
]

test "a run from before entry passes through a dead month in a day" with scenarios {
  with_files(gold, () => {
    expect session("roll GC 5 confirm=2\n") == CommandResult {
      stdout: """
        GC, rolled on volume crossover or 5 days before expiry (confirm=2)
        date        from   to     reason    days left  old close  new close    gap
        2026-02-20  GCG26  GCH26  deadline          5     2910.0     2920.5  +10.5
        2026-02-20  GCH26  GCJ26  volume           35     2920.5     2931.5  +11.0
        Wrote 4 days to continuous/GC-5d-confirm2.csv

        """,
    }
  })
}

test "months skips the dead ones, and compare shows each pair of contracts" with scenarios {
  with_files(gold, () => {
    expect session("roll GC 5 expiry-only\nroll GC 5 months=jGg expiry-only\ncompare\n")
      == CommandResult {
        stdout: """
          GC, rolled 5 days before expiry, ignoring volume
          date        from   to     reason    days left  old close  new close    gap
          2026-02-20  GCG26  GCH26  deadline          5     2910.0     2920.5  +10.5
          Wrote 4 days to continuous/GC-5d-expiry-only.csv
          GC, rolled 5 days before expiry, ignoring volume (months=GJ)
          date        from   to     reason    days left  old close  new close    gap
          2026-02-20  GCG26  GCJ26  deadline          5     2910.0     2931.5  +21.5
          Wrote 4 days to continuous/GC-5d-expiry-only-monthsGJ.csv
          A: GC, rolled 5 days before expiry, ignoring volume
          B: GC, rolled 5 days before expiry, ignoring volume (months=GJ)
          from   to     date A      reason      gap  date B      reason      gap  B - A
          GCG26  GCH26  2026-02-20  deadline  +10.5  no roll     -             -      -
          GCG26  GCJ26  no roll     -             -  2026-02-20  deadline  +21.5      -
          They differ on 2 of 2 rolls.

          """,
      }
  })
}

const quarter_june = """
  date,open,high,low,close,volume,expiry
  2026-02-11,72.00,73.00,71.00,72.00,850,2026-05-19
  2026-02-12,73.00,74.00,72.00,73.00,810,2026-05-19
  2026-02-13,73.25,74.25,72.25,73.25,700,2026-05-19
  2026-02-17,72.00,73.00,71.00,72.00,950,2026-05-19
  """

const broken_april: List<(Text, Text)> = [
  ("crude_2026h", sample_march),
  ("crude_J26", "date,open,high,low,close,volume,expiry\n"),
  ("crude_M26", quarter_june),
]

test "a broken file of another month stops nothing" with scenarios {
  with_files(broken_april, () => {
    expect session("roll crude 5 months=ZUMH confirm=2 within=30\n") == CommandResult {
      stdout: """
        crude, rolled on volume crossover or 5 days before expiry (within=30 confirm=2 months=HMUZ)
        date        from         to         reason  days left  old close  new close    gap
        2026-02-13  crude_2026h  crude_M26  volume          7      71.00      73.25  +2.25
        Wrote 4 days to continuous/crude-5d-within30-confirm2-monthsHMUZ.csv

        """,
    }
  })
}

test "a name that gives no month stops only a rule with months" with scenarios {
  with_files([("crude_H26", early_march), ("crude_202604", early_april)], () => {
    expect session("roll crude 5 months=HJ\nroll crude 5 within=10\n") == CommandResult {
      exit_code: 1,
      stderr: "error: crude_202604.csv: its name gives no month; end it like _H26.csv or _2026H.csv,"
        + " or leave out months\n",
      stdout: """
        crude, rolled on volume crossover or 5 days before expiry (within=10)
        date        from       to            reason  days left  old close  new close    gap
        2026-02-10  crude_H26  crude_202604  volume         10      70.50      71.75  +1.25
        Wrote 4 days to continuous/crude-5d-within10.csv

        """,
    }
  })
}

test "a rule that's refused says what to correct, and writes nothing" with scenarios {
  with_files(stray_lot, () => {
    refused = [
      "within=4",
      "confirm=0",
      "within=10 within=10",
      "expiry-only confirm=2",
      "within=10 expiry-only",
      "months=HA",
      "months=",
      "within=ten",
      "months=Z",
    ]
    lines = refused.map(words => "roll crude 5 {words}\n").join("")
    expect session(lines + "roll crude 9 within=9\n") == CommandResult {
      exit_code: 1,
      stdout: """
        crude, rolled on volume crossover or 9 days before expiry (within=9)
        date        from       to         reason  days left  old close  new close   gap
        2026-02-11  crude_H26  crude_J26  volume          9       71.0       72.5  +1.5
        Wrote 4 days to continuous/crude-9d-within9.csv

        """,
      stderr: """
        error: within has to be at least the rule's days, which are 5
        error: confirm needs a number of days from 1 up, as in confirm=2
        error: within is given twice; give it once
        error: confirm is about volume, which expiry-only ignores; drop one of them
        error: within is about volume, which expiry-only ignores; drop one of them
        error: months needs letters from FGHJKMNQUVXZ, as in months=GJMQZ
        error: months needs letters from FGHJKMNQUVXZ, as in months=GJMQZ
        error: within needs a number of days, as in within=30
        error: crude has no file in the months Z; choose others

        """,
    }

    for ending in [
      "", "-within4", "-within10", "-confirm0", "-expiry-only", "-monthsH", "-monthsZ",
    ] {
      expect read_file("continuous/crude-5d{ending}.csv") is none
    }
  })
}

test "a word that's set apart from its value, or before the days, is pointed out" with scenarios {
  with_files(stray_lot, () => {
    root = each(
      "crude 5 confirm",
      "crude 5 within=",
      "crude 5 within =",
      "crude months=H",
      "crude next-day",
      "crude 5 next-day",
    )
    expect session("roll {root} 9\n") == CommandResult {
      exit_code: 1,
      stderr: "error: no root matches \"{root}\"; a rule's words follow its days, with no space"
        + " around =, as in roll crude 5 confirm=2\n",
    }
  })
}

test "expiry-only before the days gets the plain advice, and a root can end in a number"
    with scenarios {
  with_sample(() => {
    write_file("data/sp 500_H26.csv", sample_march)
    write_file("data/sp 500_J26.csv", sample_april)
    expect session("roll crude expiry-only 5\nroll sp 500 3 expiry-only\n") == CommandResult {
      exit_code: 1,
      stdout: """
        sp 500, rolled 3 days before expiry, ignoring volume
        date        from        to          reason    days left  old close  new close   gap
        2026-02-17  sp 500_H26  sp 500_J26  deadline          3       69.5       71.0  +1.5
        Wrote 4 days to continuous/sp 500-3d-expiry-only.csv

        """,
      stderr: "error: no root matches \"crude expiry-only\"; find lists them all\n",
    }
  })
}

test "the history has one spelling, and rerun replaces the whole rule" with scenarios {
  with_files(gold, () => {
    _ = session(
      "roll GC 5 months=jg confirm=2 within=030\nroll GC 5 within=30 confirm=2 months=GJJ\n"
    )
    _ = session("rerun 1 4 confirm=1\nrerun 1\nrerun 2 4 months=g expiry-only\n")
    expect session("history\n").stdout == """
      1  roll GC 5 within=30 confirm=2 months=GJ
      2  roll GC 4
      3  roll GC 5 within=30 confirm=2 months=GJ
      4  roll GC 4 expiry-only months=G

      """
  })
}

test "a roll that's left at its root has the one spelling too, and a refused rule is as typed"
    with scenarios {
  with_files(gold, () => {
    _ = session("roll xyz 5 months=jg confirm=1 within=9\nroll GC 5 months=jg confirm=0\n")
    expect session("history\n").stdout
      == "1  roll xyz 5 within=9 months=GJ\n2  roll GC 5 months=jg confirm=0\n"
  })
}

test "compare alone passes over a rule whose files are refused, and by number doesn't"
    with scenarios {
  with_files(broken_april, () => {
    _ = session("roll crude 4 months=H\nroll crude 5\nroll crude 6\nroll crude 5 months=Z\n")
    _ = session("roll crude 99 months=H\nroll crude 99 months=HM\nroll crude 5 months=HM\n")
    expect session(each("compare\n", "compare 1 7\n")) == CommandResult {
      stdout: """
        A: crude, rolled on volume crossover or 4 days before expiry (months=H)
        B: crude, rolled on volume crossover or 5 days before expiry (months=HM)
        from         to         date A   reason  gap  date B      reason    gap  B - A
        crude_2026h  crude_M26  no roll  -         -  2026-02-12  volume  +1.75      -
        They differ on 1 of 1 roll.

        """,
    }

    expect session(each("compare 2 7\n", "compare 7 2\n", "roll crude 5\ncompare\n")).stderr
      .ends_with("error: crude_J26.csv: it has no rows\n")
  })
}

test "months gives what a folder of only those months would" with scenarios {
  with_files([], () => {
    var rng = random.new(5), with_rolls = 0
    for number in 0..150 {
      (files, months) = (random_files(edit rng), random_months(edit rng))
      kept = only_months(files, months)
      if kept.is_empty() { continue }
      for file in files { write_file("all{number}/{file.name}.csv", file.text()) }
      write_file("all{number}/c_X1.csv", "broken")
      for file in kept { write_file("kept{number}/{file.name}.csv", file.text()) }

      days = rng.below(4)
      chosen = run_command("all{number} --out out{number}", input: "roll c {days} months={months}")
      plain = run_command("kept{number} --out out{number}", input: "roll c {days}")
      stdout = chosen.stdout.replace(" (months={months})", "").replace("-months{months}", "")
      expect CommandResult { ..chosen, stdout } == plain
      expect read_file("out{number}/c-{days}d-months{months}.csv")
        == read_file("out{number}/c-{days}d.csv")
      if kept.size < files.size and stdout.contains("old close") { with_rolls += 1 }
    }

    expect with_rolls > 10
  })
}
