// Tries the real main at a simulated terminal.
import server/scenarios { read_file, write_file }
import ./machine { history_file, press, quiet_pager, session, start_at_terminal, with_sample }
import ./samples {
  five_against_eight, five_day_output, five_day_series, sample_april, sample_march,
}

test "at a terminal, Up recalls a picked roll in full, to be given another rule" with scenarios {
  with_sample(() => {
    Exec.register("sh", quiet_pager())
    process = start_at_terminal()
    press(process, "crd\r", "Which root?")
    press(process, "\r", "How many days")
    press(process, "5\r", "crude-5d.csv")
    press(process, "\u{1b}[A\u{7f}8\r", "crude-8d.csv")
    process.type_text("compare\r\u{4}")
    expect process.wait_for_exit(5s) == 0
    expect Exec.stdin_of(2) == five_against_eight.bytes
    expect read_file(history_file) == "roll crude 5\nroll crude 8\ncompare\n"
  })
}

test "at a terminal, roll and rerun ask for a root that isn't exact" with scenarios {
  with_sample(() => {
    Exec.register("sh", quiet_pager())
    _ = session("roll crd 8\n")
    process = start_at_terminal()
    press(process, each("roll crd 5\r", "rerun 1 5\r"), "Which root? [1]")
    expect process.terminal_output().contains("1  crude  2 contracts")
    press(process, "1\r", "Wrote 4 days to continuous/crude-5d.csv")
    expect Exec.stdin_of(0) == five_day_output.cut_text("Wrote").0.bytes
    expect read_file("continuous/crude-5d.csv") == five_day_series
    expect read_file(history_file) == "roll crd 8\nroll crude 5\n"
    process.type_text("quit\r")
    expect process.wait_for_exit(5s) == 0
  })
}

test "a rerun that's left at its root is kept as a roll, and compare then fails" with scenarios {
  with_sample(() => {
    Exec.register("sh", quiet_pager())
    answer = each("\u{3}", "2\r")
    process = start_at_terminal()
    press(process, "roll crd 7\r", "Which root?")
    press(process, answer, ">")
    press(process, "roll crude 5\r", "crude-5d.csv")
    press(process, "roll crude 8\r", "crude-8d.csv")
    press(process, "rerun 1 6\r", "Which root?")
    press(process, answer, ">")
    process.type_text("compare\rquit\r")
    expect process.wait_for_exit(5s) == 0
    expect read_file(history_file)
      == "roll crd 7\nroll crude 5\nroll crude 8\nroll crd 6\ncompare\n"
    expect process.terminal_output().contains("error: there are no files for crd")
  })
}

test "however its question ends, a roll or a rerun is in the history in full" with scenarios {
  with_sample(() => {
    Exec.register("sh", quiet_pager())
    write_file("data/corn_H26.csv", sample_march)
    write_file(history_file, "roll cr 8 expiry-only\nxyz\n")
    (line, rule) = each(("roll cr 05", "5"), ("rerun 1 05", "5"), ("rerun 1", "8 expiry-only"))
    (answer, root) = each(
      ("\r", "crude"),
      ("2\r", "corn"),
      ("corn\r", "corn"),
      ("3\r", "cr"),
      ("\u{3}", "cr"),
      ("\u{4}", "cr"),
    )
    process = start_at_terminal()
    press(process, "{line}\r", "Which root?")
    process.type_text("{answer}quit\r")
    expect process.wait_for_exit(5s) == 0
    expect read_file(history_file) == "roll cr 8 expiry-only\nxyz\nroll {root} {rule}\n"
  })
}

test "Ctrl-C leaves a question, and a paste can hold several commands" with scenarios {
  with_sample(() => {
    Exec.register("sh", quiet_pager())
    process = start_at_terminal()
    press(process, "crd\r", "Which root?")
    press(process, "\u{3}", ">")
    press(process, "\u{1b}[200~roll crude 5\nroll crude 8\u{1b}[201~\r", "crude-8d.csv")
    expect read_file("continuous/crude-5d.csv") == five_day_series
    expect not process.terminal_output().contains("error")
    press(process, "xyz\r", "error: no root matches")
    process.type_text("quit\r")
    expect process.wait_for_exit(5s) == 0
  })
}

test "SIGTERM ends a session that's waiting for an answer" with scenarios {
  with_sample(() => {
    process = start_at_terminal()
    press(process, "crd\r", "Which root?")
    scenarios.wait(100ms)
    process.signal(:term)
    expect process.wait_for_exit(1s) == 143
  })
}

test "rerun and compare read the files as they are now, and only rerun writes" with scenarios {
  with_sample(() => {
    Exec.register("sh", quiet_pager())
    process = start_at_terminal()
    press(process, "roll crude 5\r", "crude-5d.csv")
    press(process, "roll crude 8\r", "crude-8d.csv")
    write_file("data/crude_J26.csv", sample_april.replace("72.75", "73.75"))
    press(process, "compare\rhelp\r", "show this")
    expect Exec.stdin_of(2) == five_against_eight.replace("+1.75", "+2.75").bytes
    expect read_file("continuous/crude-5d.csv") == five_day_series

    press(process, "rerun 1\r", "crude-5d.csv")
    expect read_file("continuous/crude-5d.csv")?.contains(",73.75,400,crude_H26,2.75\n") == true
    process.type_text("quit\r")
    expect process.wait_for_exit(5s) == 0
  })
}
