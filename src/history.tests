// Tries the history and rerun, through the real main.
import server/scenarios { CommandResult, read_file, write_file }
import ./machine { history_file, session, with_sample }
import ./samples { five_day_output, five_day_series, sample_march }

test "history has each roll in full, and lasts from one session to the next" with scenarios {
  with_sample(() => {
    _ = session("crd\n1\n5\nroll crude 5\nroll crude soon\nhelp\ncrd\n1\n8 expiry-only\nquit\n")
    expect session("history\n") == CommandResult {
      stdout: "1  roll crude 5\n2  roll crude soon\n3  roll crude 8 expiry-only\n",
    }
  })
}

test "rerun does a roll again, with the same rule or another" with scenarios {
  with_sample(() => {
    write_file(history_file, "roll crude 8 expiry-only\nxyz\n")
    expect session("rerun 1 5\n") == CommandResult { stdout: five_day_output }
    expect session("rerun 1\n").stdout.ends_with("continuous/crude-8d-expiry-only.csv\n")
    expect session("rerun 2\nrerun 0\nrerun 99\n").stderr == """
      error: command 2 isn't a roll
      error: history has no command 0
      error: history has no command 99

      """
    expect read_file(history_file)?.ends_with("\nrerun 2\nrerun 0\nrerun 99\n") == true
  })
}

test "rerun does just what typing the roll would, whatever its root, rule and answer"
    with scenarios {
  with_sample(() => {
    write_file("data/corn_H26.csv", sample_march)
    root = each("crude", "crd", "CRUDE", "cr", "xyz")
    (new_rule, rule) = each(("", "8 expiry-only"), ("5", "5"), ("99", "99"))
    answer = each("", "2\n", "crude\n")

    [rerun, roll] = ["rerun 1 {new_rule}", "roll {root} {rule}"].map(line => {
      write_file(history_file, "roll {root} 8 expiry-only\nroll crude 3\nroll crude 4\n")
      (session("{line}\n{answer}"), read_file(history_file), session("compare\n"))
    }) else panic("there are two lines")

    expect rerun == roll
  })
}

test "a history that can't be saved is kept for the session" with scenarios {
  with_sample(() => {
    write_file("/home/ann/.local", "a file in the place of a folder")
    result = session("roll crude 5\nhistory\n")
    expect result.exit_code == 0 and result.stdout == five_day_output + "1  roll crude 5\n"
    expect result.stderr.starts_with("warning: history won't be saved: ")
  })
}

test "two sessions at once lose neither a series nor a command" with scenarios {
  with_sample(() => {
    first = scenarios.start_command("data", piped_input: "roll crude 5\nroll crude 6\n")
    second = scenarios.start_command("data", piped_input: "roll crude 7\nroll crude 5\n")
    expect first.wait_for_exit(1m) == 0 and second.wait_for_exit(1m) == 0
    expect read_file("continuous/crude-5d.csv") == five_day_series
    saved = read_file(history_file) else panic("there's a history")
    expect saved.lines().sorted().join(",") == "roll crude 5,roll crude 5,roll crude 6,roll crude 7"
  })
}
