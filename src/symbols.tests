// Tries roots whose names may be of several markets, through the real main.
import server/scenarios { CommandResult, read_file }
import ./machine { session, with_files }
import ./samples { sample_april, sample_march }

const gas = """
  date,open,high,low,close,volume,expiry
  2026-02-11,3.10,3.20,3.00,3.10,5000,2026-02-25
  2026-02-12,3.10,3.20,3.00,3.10,5000,2026-02-25
  2026-02-13,3.10,3.20,3.00,3.10,5000,2026-02-25
  2026-02-17,3.10,3.20,3.00,3.10,5000,2026-02-25
  """

const mixed: List<(Text, Text)> = [
  ("CME_CLH2026", sample_march),
  ("CME_CLJ2026", sample_april),
  ("CME_NGH2026", gas),
  ("crude_H26", sample_march),
  ("crude_J26", sample_april),
  ("crude_brentK26", sample_april.replace("03-20", "04-20")),
  ("ICE_BH2026", sample_march),
  ("ICE_BJ2026", sample_april),
]

const mixed_cme = "error: CME_CLH2026.csv and CME_NGH2026.csv may be different markets; put a _"
  + " between each name's symbol and its month, as in CME_CL_H2026.csv\n"

const mixed_crude = "error: crude_H26.csv and crude_brentK26.csv may be different markets; put a _"
  + " between each name's symbol and its month, as in crude_brent_K26.csv\n"

test "crude isn't rolled into natural gas or Brent" with scenarios {
  with_files(mixed, () => {
    expect session("roll CME 5\nroll crude 5\nroll ICE 5\n") == CommandResult {
      exit_code: 1,
      stdout: """
        ICE, rolled on volume crossover or 5 days before expiry
        date        from        to          reason  days left  old close  new close    gap
        2026-02-13  ICE_BH2026  ICE_BJ2026  volume          7      71.00      72.75  +1.75
        Wrote 4 days to continuous/ICE-5d.csv

        """,
      stderr: mixed_cme + mixed_crude,
    }

    expect read_file("continuous/{each("CME", "crude")}-5d.csv") is none
  })
}

test "nor are two markets compared as one, or rolled with months" with scenarios {
  with_files(mixed, () => {
    _ = session("roll CME 5\nroll CME 8\n")
    expect session(each("compare\n", "compare 1 2\n"))
      == CommandResult { exit_code: 1, stderr: mixed_cme }
    expect session("roll crude 5 months=HJ\n") == CommandResult {
      exit_code: 1,
      stderr: "error: crude_brentK26.csv: its name gives no month; end it like _H26.csv or"
        + " _2026H.csv, or leave out months\n",
    }
  })
}

test "a month's name or a quarter's year isn't a market" with scenarios {
  june = sample_april
    .replace("03-20", "06-19")
    .replace(",300,", ",3,")
    .replace(",600,", ",6,")
    .replace(",700,", ",7,")
    .replace(",950,", ",9,")
  files: List<(Text, Text)> = [
    ("gold_Feb26", sample_march),
    ("gold_March2026", sample_april),
    ("gold_JUN26", june),
    ("power_2026Q1", sample_march),
    ("power_2027Q1", sample_april.replace("2026-03-20", "2027-02-19")),
  ]
  with_files(files, () => {
    expect session("roll gold 5\nroll power 5\n") == CommandResult {
      stdout: """
        gold, rolled on volume crossover or 5 days before expiry
        date        from        to              reason  days left  old close  new close    gap
        2026-02-13  gold_Feb26  gold_March2026  volume          7      71.00      72.75  +1.75
        Wrote 4 days to continuous/gold-5d.csv
        power, rolled on volume crossover or 5 days before expiry
        date        from          to            reason  days left  old close  new close    gap
        2026-02-13  power_2026Q1  power_2027Q1  volume          7      71.00      72.75  +1.75
        Wrote 4 days to continuous/power-5d.csv

        """,
    }
  })
}
