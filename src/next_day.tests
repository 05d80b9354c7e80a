// Tries next-day through the real main, on a simulated machine.
import server/scenarios { CommandResult, read_file }
import ./machine { session, with_files }

// April leads from the 10th on.
const steady_march = """
  date,open,high,low,close,volume,expiry
  2026-02-09,70.25,71.50,69.50,70.50,900,2026-02-20
  2026-02-10,71.00,72.25,70.25,71.25,500,2026-02-20
  2026-02-11,70.75,72.00,70.00,71.00,400,2026-02-20
  2026-02-12,70.00,71.25,69.25,70.25,300,2026-02-20
  2026-02-13,69.25,70.50,68.50,69.50,200,2026-02-20
  """

const steady_april = """
  date,open,high,low,close,volume,expiry
  2026-02-09,71.25,72.50,70.50,71.50,300,2026-03-20
  2026-02-10,72.25,73.50,71.50,72.50,600,2026-03-20
  2026-02-11,72.50,73.75,71.75,72.75,700,2026-03-20
  2026-02-12,72.00,73.25,71.25,72.25,800,2026-03-20
  2026-02-13,71.50,72.75,70.75,71.75,950,2026-03-20
  """

const steady: List<(Text, Text)> = [("crude_H26", steady_march), ("crude_J26", steady_april)]

test "the roll, its closes and its gap are those of the day after the crossover" with scenarios {
  with_files(steady, () => {
    expect session("roll crude 5\nroll crude 5 next-day\ncompare\n") == CommandResult {
      stdout: """
        crude, rolled on volume crossover or 5 days before expiry
        date        from       to         reason  days left  old close  new close    gap
        2026-02-10  crude_H26  crude_J26  volume         10      71.25      72.50  +1.25
        Wrote 5 days to continuous/crude-5d.csv
        crude, rolled on volume crossover or 5 days before expiry (next-day)
        date        from       to         reason  days left  old close  new close    gap
        2026-02-11  crude_H26  crude_J26  volume          9      71.00      72.75  +1.75
        Wrote 5 days to continuous/crude-5d-next-day.csv
        A: crude, rolled on volume crossover or 5 days before expiry
        B: crude, rolled on volume crossover or 5 days before expiry (next-day)
        from       to         date A      reason    gap  date B      reason    gap  B - A
        crude_H26  crude_J26  2026-02-10  volume  +1.25  2026-02-11  volume  +1.75    +1d
        They differ on 1 of 1 roll.

        """,
    }

    expect read_file("continuous/crude-5d-next-day.csv") == """
      date,open,high,low,close,volume,contract,adjustment
      2026-02-09,72,73.25,71.25,72.25,900,crude_H26,1.75
      2026-02-10,72.75,74,72,73,500,crude_H26,1.75
      2026-02-11,72.5,73.75,71.75,72.75,400,crude_H26,1.75
      2026-02-12,72,73.25,71.25,72.25,800,crude_J26,0
      2026-02-13,71.5,72.75,70.75,71.75,950,crude_J26,0

      """
  })
}

test "next-day is refused twice, with a value or beside expiry-only" with scenarios {
  with_files(steady, () => {
    expect session(
      "roll crude 5 next-day next-day\nroll crude 5 next-day=2\nroll crude 5 expiry-only next-day\nroll crude 5 next-day expiry-only\nroll crude 3 next-day\n"
    )
      == CommandResult {
        exit_code: 1,
        stdout: """
          crude, rolled on volume crossover or 3 days before expiry (next-day)
          date        from       to         reason  days left  old close  new close    gap
          2026-02-11  crude_H26  crude_J26  volume          9      71.00      72.75  +1.75
          Wrote 5 days to continuous/crude-3d-next-day.csv

          """,
        stderr: """
          error: next-day is given twice; give it once
          error: next-day takes no value; write it by itself
          error: next-day is about volume, which expiry-only ignores; drop one of them
          error: next-day is about volume, which expiry-only ignores; drop one of them

          """,
      }

    expect read_file("continuous/crude-5d{each("", "-expiry-only")}-next-day.csv") is none
  })
}

test "the history has next-day last, and rerun keeps it or replaces it" with scenarios {
  with_files(steady, () => {
    first = session("roll crude 5 next-day within=30\n")
    expect first.stdout.ends_with("Wrote 5 days to continuous/crude-5d-within30-next-day.csv\n")
    _ = session("rerun 1 4\nrerun 2 4 next-day\n")
    expect session("rerun 1\n") == first
    expect session("history\n").stdout == """
      1  roll crude 5 within=30 next-day
      2  roll crude 4
      3  roll crude 4 next-day
      4  roll crude 5 within=30 next-day

      """
  })
}

test "help explains next-day" with scenarios {
  with_files(steady, () => {
    expect session("help\n").stdout.contains("\nnext-day         roll on the first day after")
  })
}

// April leads only on the 6th, and has no row for the 9th.
const swinging_march = """
  date,open,high,low,close,volume,expiry
  2026-02-05,70.25,71.50,69.50,70.50,900,2026-02-20
  2026-02-06,71.00,72.25,70.25,71.25,500,2026-02-20
  2026-02-09,70.75,72.00,70.00,71.00,400,2026-02-20
  2026-02-10,70.00,71.25,69.25,70.25,800,2026-02-20
  2026-02-11,69.25,70.50,68.50,69.50,700,2026-02-20
  2026-02-12,69.50,70.75,68.75,69.75,600,2026-02-20
  """

const swinging_april = """
  date,open,high,low,close,volume,expiry
  2026-02-05,71.25,72.50,70.50,71.50,300,2026-03-20
  2026-02-06,72.25,73.50,71.50,72.50,600,2026-03-20
  2026-02-10,71.75,73.00,71.00,72.00,450,2026-03-20
  2026-02-11,70.75,72.00,70.00,71.00,500,2026-03-20
  2026-02-12,71.25,72.50,70.50,71.50,550,2026-03-20
  """

test "it waits for a day that both files have, and rolls even if volume swings back"
    with scenarios {
  with_files([("crude_H26", swinging_march), ("crude_J26", swinging_april)], () => {
    expect session("roll crude 5 next-day\n") == CommandResult {
      stdout: """
        crude, rolled on volume crossover or 5 days before expiry (next-day)
        date        from       to         reason  days left  old close  new close    gap
        2026-02-10  crude_H26  crude_J26  volume         10      70.25      72.00  +1.75
        Wrote 6 days to continuous/crude-5d-next-day.csv

        """,
    }
  })
}

// June leads from the 4th, two days before a window of 14 days opens.
const windowed_march = """
  date,open,high,low,close,volume,expiry
  2026-02-04,69.75,71.00,69.00,70.00,10,2026-02-20
  2026-02-05,70.25,71.50,69.50,70.50,400,2026-02-20
  2026-02-06,71.00,72.25,70.25,71.25,500,2026-02-20
  2026-02-09,70.75,72.00,70.00,71.00,400,2026-02-20
  2026-02-10,70.00,71.25,69.25,70.25,300,2026-02-20
  2026-02-11,69.25,70.50,68.50,69.50,200,2026-02-20
  """

const windowed_april = """
  date,open,high,low,close,volume,expiry
  2026-02-04,70.25,71.50,69.50,70.50,5,2026-03-20
  2026-02-10,70.75,72.00,70.00,71.00,9,2026-03-20
  """

const windowed_june = """
  date,open,high,low,close,volume,expiry
  2026-02-04,71.75,73.00,71.00,72.00,20,2026-05-19
  2026-02-05,72.25,73.50,71.50,72.50,450,2026-05-19
  2026-02-06,73.25,74.50,72.50,73.50,600,2026-05-19
  2026-02-09,73.00,74.25,72.25,73.25,700,2026-05-19
  2026-02-10,72.75,74.00,72.00,73.00,800,2026-05-19
  2026-02-11,71.75,73.00,71.00,72.00,900,2026-05-19
  """

test "the crossover is found with the other words, and next-day is shown after them"
    with scenarios {
  with_files(
    [("crude_H26", windowed_march), ("crude_J26", windowed_april), ("crude_M26", windowed_june)],
    () => {
      expect session("crd\n1\n5 next-day months=mh confirm=2 within=14\n") == CommandResult {
        stdout: """
          1  crude  3 contracts
          Which root? [1]
          How many days before expiry? Add expiry-only to ignore volume. [5]
          crude, rolled on volume crossover or 5 days before expiry (within=14 confirm=2 months=HM next-day)
          date        from       to         reason  days left  old close  new close    gap
          2026-02-10  crude_H26  crude_M26  volume         10      70.25      73.00  +2.75
          Wrote 6 days to continuous/crude-5d-within14-confirm2-monthsHM-next-day.csv

          """,
      }
    },
  )
}

// March leads February from the 28th, and April leads March throughout.
const gold_february = """
  date,open,high,low,close,volume,expiry
  2026-01-27,2899.75,2901.0,2899.0,2900.0,900,2026-02-25
  2026-01-28,2904.75,2906.0,2904.0,2905.0,40,2026-02-25
  2026-01-29,2909.75,2911.0,2909.0,2910.0,30,2026-02-25
  2026-01-30,2907.75,2909.0,2907.0,2908.0,20,2026-02-25
  2026-02-02,2914.75,2916.0,2914.0,2915.0,10,2026-02-25
  """

const gold_march = """
  date,open,high,low,close,volume,expiry
  2026-01-27,2909.25,2910.5,2908.5,2909.5,50,2026-03-27
  2026-01-28,2914.75,2916.0,2914.0,2915.0,60,2026-03-27
  2026-01-29,2920.25,2921.5,2919.5,2920.5,55,2026-03-27
  2026-01-30,2918.75,2920.0,2918.0,2919.0,45,2026-03-27
  2026-02-02,2925.25,2926.5,2924.5,2925.5,40,2026-03-27
  """

const gold_april = """
  date,open,high,low,close,volume,expiry
  2026-01-27,2919.75,2921.0,2919.0,2920.0,800,2026-04-28
  2026-01-28,2925.25,2926.5,2924.5,2925.5,1500,2026-04-28
  2026-01-29,2931.25,2932.5,2930.5,2931.5,1600,2026-04-28
  2026-01-30,2930.25,2931.5,2929.5,2930.5,1700,2026-04-28
  2026-02-02,2936.75,2938.0,2936.0,2937.0,1800,2026-04-28
  """

test "a contract's own crossover can be on the day that it's entered" with scenarios {
  with_files([("GCG26", gold_february), ("GCH26", gold_march), ("GCJ26", gold_april)], () => {
    expect session("roll GC 5\nroll GC 5 next-day\ncompare\n") == CommandResult {
      stdout: """
        GC, rolled on volume crossover or 5 days before expiry
        date        from   to     reason  days left  old close  new close    gap
        2026-01-28  GCG26  GCH26  volume         28     2905.0     2915.0  +10.0
        2026-01-28  GCH26  GCJ26  volume         58     2915.0     2925.5  +10.5
        Wrote 5 days to continuous/GC-5d.csv
        GC, rolled on volume crossover or 5 days before expiry (next-day)
        date        from   to     reason  days left  old close  new close    gap
        2026-01-29  GCG26  GCH26  volume         27     2910.0     2920.5  +10.5
        2026-01-30  GCH26  GCJ26  volume         56     2919.0     2930.5  +11.5
        Wrote 5 days to continuous/GC-5d-next-day.csv
        A: GC, rolled on volume crossover or 5 days before expiry
        B: GC, rolled on volume crossover or 5 days before expiry (next-day)
        from   to     date A      reason    gap  date B      reason    gap  B - A
        GCG26  GCH26  2026-01-28  volume  +10.0  2026-01-29  volume  +10.5    +1d
        GCH26  GCJ26  2026-01-28  volume  +10.5  2026-01-30  volume  +11.5    +2d
        They differ on 2 of 2 rolls.

        """,
    }
  })
}

// April never leads.
const quiet_march = """
  date,open,high,low,close,volume,expiry
  2026-02-11,70.25,71.50,69.50,70.50,900,2026-02-20
  2026-02-12,71.00,72.25,70.25,71.25,800,2026-02-20
  2026-02-13,70.75,72.00,70.00,71.00,700,2026-02-20
  2026-02-17,69.25,70.50,68.50,69.50,600,2026-02-20
  """

const quiet_april = """
  date,open,high,low,close,volume,expiry
  2026-02-11,71.25,72.50,70.50,71.50,300,2026-03-20
  2026-02-12,72.25,73.50,71.50,72.50,400,2026-03-20
  2026-02-13,72.50,73.75,71.75,72.75,500,2026-03-20
  2026-02-17,70.75,72.00,70.00,71.00,550,2026-03-20
  """

test "a roll with no crossover isn't put off" with scenarios {
  with_files([("crude_H26", quiet_march), ("crude_J26", quiet_april)], () => {
    expect session("roll crude 5 next-day\n") == CommandResult {
      stdout: """
        crude, rolled on volume crossover or 5 days before expiry (next-day)
        date        from       to         reason    days left  old close  new close    gap
        2026-02-13  crude_H26  crude_J26  deadline          7      71.00      72.75  +1.75
        Wrote 4 days to continuous/crude-5d-next-day.csv

        """,
    }
  })
}

test "a crossover on the Friday before a Sunday's deadline isn't put off either" with scenarios {
  april = quiet_april.replace(",500,", ",701,")
  with_files([("crude_H26", quiet_march), ("crude_J26", april)], () => {
    expect session("roll crude 5\n").stdout.contains("\n2026-02-13  crude_H26  crude_J26  volume ")
    expect session("roll crude 5 next-day\n") == CommandResult {
      stdout: """
        crude, rolled on volume crossover or 5 days before expiry (next-day)
        date        from       to         reason    days left  old close  new close    gap
        2026-02-13  crude_H26  crude_J26  deadline          7      71.00      72.75  +1.75
        Wrote 4 days to continuous/crude-5d-next-day.csv

        """,
    }
  })
}

// April leads on the files' last day, and March has no row for the 6th.
const recent_march = """
  date,open,high,low,close,volume,expiry
  2026-02-05,70.25,71.50,69.50,70.50,900,2026-02-20
  2026-02-09,71.00,72.25,70.25,71.25,700,2026-02-20
  2026-02-10,70.75,72.00,70.00,71.00,500,2026-02-20
  """

const recent_april = """
  date,open,high,low,close,volume,expiry
  2026-02-05,71.25,72.50,70.50,71.50,300,2026-03-20
  2026-02-06,71.75,73.00,71.00,72.00,350,2026-03-20
  2026-02-09,72.25,73.50,71.50,72.50,600,2026-03-20
  2026-02-10,72.50,73.75,71.75,72.75,650,2026-03-20
  """

test "with no next day yet, the old contract is held, and the last note says so" with scenarios {
  with_files([("crude_H26", recent_march), ("crude_J26", recent_april)], () => {
    expect session("roll crude 5 next-day\n") == CommandResult {
      stdout: """
        crude, rolled on volume crossover or 5 days before expiry (next-day)
        There are no rolls.
        Note: 1 day is left out because the held contract has no row, first on 2026-02-06.
        Note: crude_H26 was overtaken on 2026-02-10, and rolls on the next day that both files have.
        Wrote 3 days to continuous/crude-5d-next-day.csv

        """,
    }
  })
}
