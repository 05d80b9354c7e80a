// These tests run the real main on a simulated machine.
import random
import server/scenarios { CommandResult, read_file, remove_file, run_command, write_file }
import ./audit
import ./drawn_markets { later_words, random_files, random_rule }
import ./machine { history_file, press, quiet_pager, session, start_at_terminal, with_sample }
import ./samples { sample_april, sample_march }

const five_day_output = """
  crude, rolled on volume crossover or 5 days before expiry
  date        from       to         reason  days left  old close  new close    gap
  2026-02-13  crude_H26  crude_J26  volume          7      71.00      72.75  +1.75
  Wrote 4 days to continuous/crude-5d.csv

  """

const five_day_series = """
  date,open,high,low,close,volume,contract,adjustment
  2026-02-11,71.75,72.75,70.75,72.25,900,crude_H26,1.75
  2026-02-12,72.25,73.75,71.75,73,800,crude_H26,1.75
  2026-02-13,72.75,73.75,71.75,72.75,400,crude_H26,1.75
  2026-02-17,72,73,70,71,950,crude_J26,0

  """

test "roll prints the calendar and writes the series" with scenarios {
  with_sample(() => {
    expect session("roll crude 5\n") == CommandResult { stdout: five_day_output }
    expect read_file("continuous/crude-5d.csv") == five_day_series
    expect read_file("data/crude_H26.csv") == sample_march
    expect run_command("data --out a/b", input: "roll crude 5").exit_code == 0
    expect read_file("a/b/crude-5d.csv") == five_day_series
  })
}

test "on drawn markets, the printed calendar explains the series beside it" with scenarios {
  with_sample(() => {
    var rng = random.new(3), roll_count = 0
    for number in 0..150 {
      (files, rule) = (random_files(edit rng), random_rule(edit rng))
      for file in files { write_file("drawn{number}/{file.name}.csv", file.text()) }
      typed = (if rule.uses_volume { "" } else { " expiry-only" })
        + later_words(rule).map(word => " {word}").join("")
      suffix = typed.replace(" ", "-").replace("=", "")
      result = run_command("drawn{number} --out out{number}", input: "roll c {rule.days}{typed}")
      written = read_file("out{number}/c-{rule.days}d{suffix}.csv")
      expect (result.exit_code == 0) == (written is not none)
      if written is some(series) {
        roll_count += audit.check_roll(files, rule.days, result.stdout, series)
      }

      for file in files {
        expect read_file("drawn{number}/{file.name}.csv") == file.text()
      }
    }

    expect roll_count > 100
  })
}

const root_question = "1  crude  2 contracts\nWhich root? [1]\n"
const rule_question = "How many days before expiry? Add expiry-only to ignore volume. [5]\n"

test "a few letters lead to a root, and then to a rule" with scenarios {
  with_sample(() => {
    expect session(each("crd\n1\n5\n", "CRD\n\n\n", "find\ncrude\n5\n"))
      == CommandResult { stdout: root_question + rule_question + five_day_output }
  })
}

fn inexact(typed: Str, nearest: Str) -> Text {
  "error: no root is named \"{typed}\", and piped commands need the exact name; the nearest is"
    + " {nearest}\n"
}

test "a script whose root is missing rolls no other in its place, and goes on" with scenarios {
  with_sample(() => {
    for (month, text) in [("H26", sample_march), ("J26", sample_april)] {
      remove_file("data/crude_{month}.csv")
      for root in ["crude_brent", "gold"] { write_file("data/{root}_{month}.csv", text) }
    }

    expect session("roll crude 5\n{each("\n", "")}roll gold 5\n") == CommandResult {
      exit_code: 1,
      stdout: """
        gold, rolled on volume crossover or 5 days before expiry
        date        from      to        reason  days left  old close  new close    gap
        2026-02-13  gold_H26  gold_J26  volume          7      71.00      72.75  +1.75
        Wrote 4 days to continuous/gold-5d.csv

        """,
      stderr: inexact("crude", "crude_brent"),
    }

    expect read_file("continuous/crude_brent-5d.csv") is none
  })
}

test "a script's inexact roll is a roll that failed, and bare letters still ask" with scenarios {
  with_sample(() => {
    expect session("roll crd 7\nroll crude 5\nroll crude 8\nroll crud 6\ncompare\ncrd\n1\n9\n")
      == CommandResult {
        exit_code: 1,
        stdout: five_day_output + """
          crude, rolled on volume crossover or 8 days before expiry
          date        from       to         reason    days left  old close  new close    gap
          2026-02-12  crude_H26  crude_J26  deadline          8      71.25      72.50  +1.25
          Wrote 4 days to continuous/crude-8d.csv
          {root_question}{rule_question}crude, rolled on volume crossover or 9 days before expiry
          date        from       to         reason    days left  old close  new close   gap
          2026-02-11  crude_H26  crude_J26  deadline          9       70.5       71.5  +1.0
          Wrote 4 days to continuous/crude-9d.csv

          """,
        stderr: inexact("crd", "crude")
          + inexact("crud", "crude")
          + "error: there are no files for crud\n",
      }

    expect read_file(history_file)
      == "roll crd 7\nroll crude 5\nroll crude 8\nroll crud 6\ncompare\nroll crude 9\n"
  })
}

test "the best match is first, and another can be picked" with scenarios {
  with_sample(() => {
    write_file("data/brent_crude_H26.csv", sample_march)
    write_file("data/corn_H26.csv", sample_march)
    shown = session("crd\n2\n3 expiry-only\n").stdout
    expect shown.starts_with("1  crude        2 contracts\n2  brent_crude  1 contract\nWhich")
    expect shown.ends_with("Wrote 4 days to continuous/brent_crude-3d-expiry-only.csv\n")
  })
}

test "without a good answer, nothing is written" with scenarios {
  with_sample(() => {
    expect session("xyz\n").stderr == "error: no root matches \"xyz\"; find lists them all\n"
    expect session("crd\n2\n").stderr == "error: \"2\" isn't in the list\n"
    expect session("crd\n1\n").stderr == "error: the input ended before an answer\n"
    expect session("crd\n1\n-5\n").stderr
      == "error: a rule is a number of days, as in 5 or 5 expiry-only\n"
    expect read_file("continuous/crude-5d.csv") is none
  })
}

test "a command that fails doesn't end the session, but quit does" with scenarios {
  with_sample(() => {
    expect session("roll crude 99\n\nroll crude 5\nquit\nhelp\n") == CommandResult {
      exit_code: 1,
      stdout: five_day_output,
      stderr: "error: no contract has a row that many days before its expiry\n",
    }

    expect read_file("continuous/crude-99d.csv") is none
  })
}

test "a bad file is named, and spoils only its own root" with scenarios {
  with_sample(() => {
    write_file("data/corn_H26.csv", sample_march.replace("900", "-1"))
    write_file("data/notes.csv", "")
    expect session("roll corn 5\nroll crude 5\n") == CommandResult {
      exit_code: 1,
      stdout: five_day_output,
      stderr: """
        warning: notes.csv is ignored, since it isn't named like crude_H26.csv or CLH26.csv
        error: corn_H26.csv: volume: can't be negative, on line 2

        """,
    }
  })
}

test "a refusal says why, and leaves the earlier series alone" with scenarios {
  with_sample(() => {
    (text, reason): (Text, Text) = each(
      (sample_april.replace("03-20", "02-20"), "crude_H26 and crude_J26 both expire on 2026-02-20"),
      (
        sample_april.replace("03-20", "02-13"),
        "crude_J26.csv: it has a row for 2026-02-17, which is after its expiry",
      ),
      (
        sample_april.replace("2026-02-1", "2026-03-1"),
        "can't roll from crude_H26 to crude_J26: no day from when crude_H26 is first held to its"
          + " deadline is in both files",
      ),
      (
        sample_april.replace("72.75", "10000000000"),
        "an adjusted price would be beyond 10,000,000,000",
      ),
    )
    _ = session("roll crude 5\n")
    write_file("data/crude_J26.csv", text)
    expect session("roll crude 5\n") == CommandResult { exit_code: 1, stderr: "error: {reason}\n" }
    expect read_file("continuous/crude-5d.csv") == five_day_series
  })
}

test "a roll takes all of its root's files, and no others" with scenarios {
  with_sample(() => {
    for name in ["crude_oil_H26.csv", "Crude_K26.csv", "cru_H26.csv", "crude_K26.csv.bak"] {
      write_file("data/{name}", "not a contract")
    }

    expect session("roll crude 5\n") == CommandResult { stdout: five_day_output }

    write_file("data/CLH26.csv", sample_march)
    write_file("data/CL_april.CSV", sample_april)
    expect session("roll CL 5\n").exit_code == 0
    expect read_file("continuous/CL-5d.csv")
      == five_day_series.replace("crude_H26", "CLH26").replace("crude_J26", "CL_april")
  })
}

test "silver and gold, named by year and month, aren't joined in one series" with scenarios {
  with_sample(() => {
    write_file("data/ag2602.csv", sample_march)
    write_file("data/au2604.csv", sample_april)
    expect session("roll a 5\n") == CommandResult {
      exit_code: 1,
      stderr: """
        warning: ag2602.csv is ignored, since it isn't named like crude_H26.csv or CLH26.csv
        warning: au2604.csv is ignored, since it isn't named like crude_H26.csv or CLH26.csv
        error: no root matches "a"; find lists them all

        """,
    }
  })
}

test "a file's name can't drive the terminal or break the series' columns" with scenarios {
  with_sample(() => {
    write_file("data/a\u{1b}[2J,b_H26.csv", sample_march)
    shown = session("ab\n1\n5\n").stdout
    expect shown.contains("a\u{fffd}[2J,b, rolled") and not shown.has('\u{1b}')
    series = read_file("continuous/a\u{1b}[2J,b-5d.csv") else panic("there's a series")
    expect series.ends_with(",200,\"a\u{1b}[2J,b_H26\",0\n")
  })
}

test "a file's name can't hide an error" with scenarios {
  with_sample(() => {
    write_file("data/crude_\u{1b}[8m.csv", "")
    expect session("roll crude 5\n").stderr == "error: crude_\u{fffd}[8m.csv: it has no rows\n"
    write_file("data/crude_\u{1b}[8mK26.csv", "")
    expect session("roll crude 5\n").stderr
      == "error: crude_\u{fffd}[8m.csv and crude_\u{fffd}[8mK26.csv may be different markets; put a _"
        + " between each name's symbol and its month, as in crude_\u{fffd}[8m_K26.csv\n"
  })
}

test "a file whose name would add a line to the calendar is ignored" with scenarios {
  with_sample(() => {
    write_file(
      "data/crude_\nG26.csv",
      sample_march.replace("02-20", "02-17").replace("02-11", "02-15"),
    )
    expect session("roll crude 5\n") == CommandResult {
      stdout: five_day_output,
      stderr: "warning: crude_\u{fffd}G26.csv is ignored, since it isn't named like crude_H26.csv"
        + " or CLH26.csv\n",
    }
  })
}

test "whatever a file is called, all that's shown is plain text in the program's own lines"
    with scenarios {
  with_sample(() => {
    odd = each("\u{1b}[8m", "\u{1b}]0;", "\n", "\r", "\r\n", "\t", "\u{8}", "\u{9b}", "\u{202e}")
    name = each("a{odd}!", "a{odd}!_K26", "crude_{odd}!")
    text = each(
      sample_april,
      sample_april.replace("03-20", "04-20"),
      sample_march.replace("02-20", "02-17"),
      "",
    )
    write_file("data/{name}.csv", text)
    result = session("a\n1\n7\nroll crude 7\nroll crude 6\ncompare\nhistory\n")
    for line in (result.stdout + result.stderr).split('\n') {
      for char in line.chars { expect not char.is_unsafe_to_print() and char != '\t' }
      expect not line.starts_with("!")
    }
  })
}

test "it doesn't start without contracts, or if it would write among them" with scenarios {
  with_sample(() => {
    expect run_command("nowhere")
      == CommandResult { exit_code: 2, stderr: "rollcal: \"nowhere\": no such file or folder\n" }
    expect run_command(".")
      == CommandResult { exit_code: 2, stderr: "rollcal: . has no contract files\n" }
    expect run_command("data --out ./data") == CommandResult {
      exit_code: 2,
      stderr: "rollcal: series can't be written among the contracts; choose another --out\n",
    }
  })
}

test "history has each roll in full, and lasts from one session to the next" with scenarios {
  with_sample(() => {
    _ = session("crd\n1\n5\nroll crude 5\nroll crude soon\nhelp\ncrd\n1\n8 expiry-only\nquit\n")
    expect session("history\n") == CommandResult {
      stdout: "1  roll crude 5\n2  roll crude soon\n3  roll crude 8 expiry-only\n",
    }
  })
}

test "rerun does a roll again, with the same rule or another" with scenarios {
  with_sample(() => {
    write_file(history_file, "roll crude 8 expiry-only\nxyz\n")
    expect session("rerun 1 5\n") == CommandResult { stdout: five_day_output }
    expect session("rerun 1\n").stdout.ends_with("continuous/crude-8d-expiry-only.csv\n")
    expect session("rerun 2\nrerun 0\nrerun 99\n").stderr == """
      error: command 2 isn't a roll
      error: history has no command 0
      error: history has no command 99

      """
    expect read_file(history_file)?.ends_with("\nrerun 2\nrerun 0\nrerun 99\n") == true
  })
}

test "rerun does just what typing the roll would, whatever its root, rule and answer"
    with scenarios {
  with_sample(() => {
    write_file("data/corn_H26.csv", sample_march)
    root = each("crude", "crd", "CRUDE", "cr", "xyz")
    (new_rule, rule) = each(("", "8 expiry-only"), ("5", "5"), ("99", "99"))
    answer = each("", "2\n", "crude\n")

    [rerun, roll] = ["rerun 1 {new_rule}", "roll {root} {rule}"].map(line => {
      write_file(history_file, "roll {root} 8 expiry-only\nroll crude 3\nroll crude 4\n")
      (session("{line}\n{answer}"), read_file(history_file), session("compare\n"))
    }) else panic("there are two lines")

    expect rerun == roll
  })
}

const five_against_eight = """
  A: crude, rolled on volume crossover or 5 days before expiry
  B: crude, rolled on volume crossover or 8 days before expiry
  from       to         date A      reason    gap  date B      reason      gap  B - A
  crude_H26  crude_J26  2026-02-13  volume  +1.75  2026-02-12  deadline  +1.25    -1d
  They differ on 1 of 1 roll.

  """

test "compare takes the last two rules that worked, or two numbers" with scenarios {
  with_sample(() => {
    write_file("data/corn_H26.csv", sample_march)
    _ = session("roll crude 5\nroll crude 99\nroll crude 8\nroll corn 3\nrerun 3\n")
    expect session(each("compare\n", "compare 1 3\n"))
      == CommandResult { stdout: five_against_eight }
    expect session("compare 1 4\n").stderr == "error: crude and corn are different roots\n"
  })
}

test "rerun and compare read the files as they are now, and only rerun writes" with scenarios {
  with_sample(() => {
    Exec.register("sh", quiet_pager())
    process = start_at_terminal()
    press(process, "roll crude 5\r", "crude-5d.csv")
    press(process, "roll crude 8\r", "crude-8d.csv")
    write_file("data/crude_J26.csv", sample_april.replace("72.75", "73.75"))
    press(process, "compare\rhelp\r", "show this")
    expect Exec.stdin_of(2) == five_against_eight.replace("+1.75", "+2.75").bytes
    expect read_file("continuous/crude-5d.csv") == five_day_series

    press(process, "rerun 1\r", "crude-5d.csv")
    expect read_file("continuous/crude-5d.csv")?.contains(",73.75,400,crude_H26,2.75\n") == true
    process.type_text("quit\r")
    expect process.wait_for_exit(5s) == 0
  })
}

test "compare takes the latest of several other rules, past lines that aren't rolls"
    with scenarios {
  with_sample(() => {
    write_file(history_file, "roll crude 3\nroll crude 5\nroll crude soon\nroll crude 8\nxyz\n")
    expect session("compare\n") == CommandResult { stdout: five_against_eight }
    expect read_file("continuous/crude-8d.csv") is none
  })
}

test "the same days without volume are another rule to compare" with scenarios {
  with_sample(() => {
    write_file(history_file, "roll crude 8\nroll crude 3\nroll crude 3 expiry-only\n")
    expect session("compare\n").stdout == """
      A: crude, rolled on volume crossover or 3 days before expiry
      B: crude, rolled 3 days before expiry, ignoring volume
      from       to         date A      reason    gap  date B      reason      gap  B - A
      crude_H26  crude_J26  2026-02-13  volume  +1.75  2026-02-17  deadline  +1.50    +4d
      They differ on 1 of 1 roll.

      """
  })
}

test "compare doesn't pass over a latest roll that can't be done" with scenarios {
  with_sample(() => {
    write_file(history_file, "roll crude 5\nroll crude 8\nroll crude 99\n")
    expect session("compare\n").stderr
      == "error: no contract has a row that many days before its expiry\n"
    write_file(history_file, "roll crude 5\nroll crude 8\nroll corn 5\n")
    expect session("compare\n").stderr == "error: there are no files for corn\n"
  })
}

test "compare needs two rules" with scenarios {
  with_sample(() => {
    expect session("compare\nroll crude 5\ncompare\n").stderr
      == "error: there's no roll to compare yet\nerror: roll crude with another rule first\n"
  })
}

test "a history that can't be saved is kept for the session" with scenarios {
  with_sample(() => {
    write_file("/home/ann/.local", "a file in the place of a folder")
    result = session("roll crude 5\nhistory\n")
    expect result.exit_code == 0 and result.stdout == five_day_output + "1  roll crude 5\n"
    expect result.stderr.starts_with("warning: history won't be saved: ")
  })
}

test "two sessions at once lose neither a series nor a command" with scenarios {
  with_sample(() => {
    first = scenarios.start_command("data", piped_input: "roll crude 5\nroll crude 6\n")
    second = scenarios.start_command("data", piped_input: "roll crude 7\nroll crude 5\n")
    expect first.wait_for_exit(1m) == 0 and second.wait_for_exit(1m) == 0
    expect read_file("continuous/crude-5d.csv") == five_day_series
    saved = read_file(history_file) else panic("there's a history")
    expect saved.lines().sorted().join(",") == "roll crude 5,roll crude 5,roll crude 6,roll crude 7"
  })
}

test "at a terminal, Up recalls a picked roll in full, to be given another rule" with scenarios {
  with_sample(() => {
    Exec.register("sh", quiet_pager())
    process = start_at_terminal()
    press(process, "crd\r", "Which root?")
    press(process, "\r", "How many days")
    press(process, "5\r", "crude-5d.csv")
    press(process, "\u{1b}[A\u{7f}8\r", "crude-8d.csv")
    process.type_text("compare\r\u{4}")
    expect process.wait_for_exit(5s) == 0
    expect Exec.stdin_of(2) == five_against_eight.bytes
    expect read_file(history_file) == "roll crude 5\nroll crude 8\ncompare\n"
  })
}

test "at a terminal, roll and rerun ask for a root that isn't exact" with scenarios {
  with_sample(() => {
    Exec.register("sh", quiet_pager())
    _ = session("roll crd 8\n")
    process = start_at_terminal()
    press(process, each("roll crd 5\r", "rerun 1 5\r"), "Which root? [1]")
    expect process.terminal_output().contains("1  crude  2 contracts")
    press(process, "1\r", "Wrote 4 days to continuous/crude-5d.csv")
    expect Exec.stdin_of(0) == five_day_output.cut_text("Wrote").0.bytes
    expect read_file("continuous/crude-5d.csv") == five_day_series
    expect read_file(history_file) == "roll crd 8\nroll crude 5\n"
    process.type_text("quit\r")
    expect process.wait_for_exit(5s) == 0
  })
}

test "a rerun that's left at its root is kept as a roll, and compare then fails" with scenarios {
  with_sample(() => {
    Exec.register("sh", quiet_pager())
    answer = each("\u{3}", "2\r")
    process = start_at_terminal()
    press(process, "roll crd 7\r", "Which root?")
    press(process, answer, ">")
    press(process, "roll crude 5\r", "crude-5d.csv")
    press(process, "roll crude 8\r", "crude-8d.csv")
    press(process, "rerun 1 6\r", "Which root?")
    press(process, answer, ">")
    process.type_text("compare\rquit\r")
    expect process.wait_for_exit(5s) == 0
    expect read_file(history_file)
      == "roll crd 7\nroll crude 5\nroll crude 8\nroll crd 6\ncompare\n"
    expect process.terminal_output().contains("error: there are no files for crd")
  })
}

test "however its question ends, a roll or a rerun is in the history in full" with scenarios {
  with_sample(() => {
    Exec.register("sh", quiet_pager())
    write_file("data/corn_H26.csv", sample_march)
    write_file(history_file, "roll cr 8 expiry-only\nxyz\n")
    (line, rule) = each(("roll cr 05", "5"), ("rerun 1 05", "5"), ("rerun 1", "8 expiry-only"))
    (answer, root) = each(
      ("\r", "crude"),
      ("2\r", "corn"),
      ("corn\r", "corn"),
      ("3\r", "cr"),
      ("\u{3}", "cr"),
      ("\u{4}", "cr"),
    )
    process = start_at_terminal()
    press(process, "{line}\r", "Which root?")
    process.type_text("{answer}quit\r")
    expect process.wait_for_exit(5s) == 0
    expect read_file(history_file) == "roll cr 8 expiry-only\nxyz\nroll {root} {rule}\n"
  })
}

test "Ctrl-C leaves a question, and a paste can hold several commands" with scenarios {
  with_sample(() => {
    Exec.register("sh", quiet_pager())
    process = start_at_terminal()
    press(process, "crd\r", "Which root?")
    press(process, "\u{3}", ">")
    press(process, "\u{1b}[200~roll crude 5\nroll crude 8\u{1b}[201~\r", "crude-8d.csv")
    expect read_file("continuous/crude-5d.csv") == five_day_series
    expect not process.terminal_output().contains("error")
    press(process, "xyz\r", "error: no root matches")
    process.type_text("quit\r")
    expect process.wait_for_exit(5s) == 0
  })
}

test "SIGTERM ends a session that's waiting for an answer" with scenarios {
  with_sample(() => {
    process = start_at_terminal()
    press(process, "crd\r", "Which root?")
    scenarios.wait(100ms)
    process.signal(:term)
    expect process.wait_for_exit(1s) == 143
  })
}

test "whatever fails, a series is whole or missing" with scenarios {
  with_sample(() => {
    scenarios.check_all_or_nothing("data", input: "roll crude 5\n", ignored_files: [history_file])
  })
}
