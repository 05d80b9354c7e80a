// Tries picking a root and a rule from a pipe, through the real main.
import server/scenarios { CommandResult, read_file, remove_file, run_command, write_file }
import ./machine { history_file, session, with_sample }
import ./samples { five_day_output, sample_april, sample_march }

const root_question = "1  crude  2 contracts\nWhich root? [1]\n"
const rule_question = "How many days before expiry? Add expiry-only to ignore volume. [5]\n"

test "a few letters lead to a root, and then to a rule" with scenarios {
  with_sample(() => {
    expect session(each("crd\n1\n5\n", "CRD\n\n\n", "find\ncrude\n5\n"))
      == CommandResult { stdout: root_question + rule_question + five_day_output }
  })
}

const lone_gold = """
  date,open,high,low,close,volume,expiry
  2026-02-11,2920.25,2921.5,2919.5,2920.5,600,2026-04-28
  """

test "find alone lists every root, and one can be picked by its name" with scenarios {
  with_sample(() => {
    write_file("data/gold_J26.csv", lone_gold)
    write_file("data/readme.csv", "notes\n")
    expect run_command("data --out series", input: "find\ncrude\n\n") == CommandResult {
      stdout: "1  crude  2 contracts\n2  gold   1 contract\nWhich root? [1]\n"
        + rule_question
        + five_day_output.replace("continuous/", "series/"),
      stderr: "warning: readme.csv is ignored, since it isn't named like crude_H26.csv or CLH26.csv\n",
    }
  })
}

fn inexact(typed: Str, nearest: Str) -> Text {
  "error: no root is named \"{typed}\", and piped commands need the exact name; the nearest is"
    + " {nearest}\n"
}

test "a script whose root is missing rolls no other in its place, and goes on" with scenarios {
  with_sample(() => {
    for (month, text) in [("H26", sample_march), ("J26", sample_april)] {
      remove_file("data/crude_{month}.csv")
      for root in ["crude_brent", "gold"] { write_file("data/{root}_{month}.csv", text) }
    }

    expect session("roll crude 5\n{each("\n", "")}roll gold 5\n") == CommandResult {
      exit_code: 1,
      stdout: """
        gold, rolled on volume crossover or 5 days before expiry
        date        from      to        reason  days left  old close  new close    gap
        2026-02-13  gold_H26  gold_J26  volume          7      71.00      72.75  +1.75
        Wrote 4 days to continuous/gold-5d.csv

        """,
      stderr: inexact("crude", "crude_brent"),
    }

    expect read_file("continuous/crude_brent-5d.csv") is none
  })
}

test "a script's inexact roll is a roll that failed, and bare letters still ask" with scenarios {
  with_sample(() => {
    expect session("roll crd 7\nroll crude 5\nroll crude 8\nroll crud 6\ncompare\ncrd\n1\n9\n")
      == CommandResult {
        exit_code: 1,
        stdout: five_day_output + """
          crude, rolled on volume crossover or 8 days before expiry
          date        from       to         reason    days left  old close  new close    gap
          2026-02-12  crude_H26  crude_J26  deadline          8      71.25      72.50  +1.25
          Wrote 4 days to continuous/crude-8d.csv
          {root_question}{rule_question}crude, rolled on volume crossover or 9 days before expiry
          date        from       to         reason    days left  old close  new close   gap
          2026-02-11  crude_H26  crude_J26  deadline          9       70.5       71.5  +1.0
          Wrote 4 days to continuous/crude-9d.csv

          """,
        stderr: inexact("crd", "crude")
          + inexact("crud", "crude")
          + "error: there are no files for crud\n",
      }

    expect read_file(history_file)
      == "roll crd 7\nroll crude 5\nroll crude 8\nroll crud 6\ncompare\nroll crude 9\n"
  })
}

test "the best match is first, and another can be picked" with scenarios {
  with_sample(() => {
    write_file("data/brent_crude_H26.csv", sample_march)
    write_file("data/corn_H26.csv", sample_march)
    shown = session("crd\n2\n3 expiry-only\n").stdout
    expect shown.starts_with("1  crude        2 contracts\n2  brent_crude  1 contract\nWhich")
    expect shown.ends_with("Wrote 4 days to continuous/brent_crude-3d-expiry-only.csv\n")
  })
}

test "without a good answer, nothing is written" with scenarios {
  with_sample(() => {
    expect session("xyz\n").stderr == "error: no root matches \"xyz\"; find lists them all\n"
    expect session("crd\n2\n").stderr == "error: \"2\" isn't in the list\n"
    expect session("crd\n1\n").stderr == "error: the input ended before an answer\n"
    expect session("crd\n1\n-5\n").stderr
      == "error: a rule is a number of days, as in 5 or 5 expiry-only\n"
    expect read_file("continuous/crude-5d.csv") is none
  })
}
