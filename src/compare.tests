// Tries which rolls compare chooses, through the real main.
import server/scenarios { CommandResult, read_file, write_file }
import ./machine { history_file, session, with_sample }
import ./samples { five_against_eight, sample_march }

test "compare takes the last two rules that worked, or two numbers" with scenarios {
  with_sample(() => {
    write_file("data/corn_H26.csv", sample_march)
    _ = session("roll crude 5\nroll crude 99\nroll crude 8\nroll corn 3\nrerun 3\n")
    expect session(each("compare\n", "compare 1 3\n"))
      == CommandResult { stdout: five_against_eight }
    expect session("compare 1 4\n").stderr == "error: crude and corn are different roots\n"
  })
}

test "compare takes the latest of several other rules, past lines that aren't rolls"
    with scenarios {
  with_sample(() => {
    write_file(history_file, "roll crude 3\nroll crude 5\nroll crude soon\nroll crude 8\nxyz\n")
    expect session("compare\n") == CommandResult { stdout: five_against_eight }
    expect read_file("continuous/crude-8d.csv") is none
  })
}

test "the same days without volume are another rule to compare" with scenarios {
  with_sample(() => {
    write_file(history_file, "roll crude 8\nroll crude 3\nroll crude 3 expiry-only\n")
    expect session("compare\n").stdout == """
      A: crude, rolled on volume crossover or 3 days before expiry
      B: crude, rolled 3 days before expiry, ignoring volume
      from       to         date A      reason    gap  date B      reason      gap  B - A
      crude_H26  crude_J26  2026-02-13  volume  +1.75  2026-02-17  deadline  +1.50    +4d
      They differ on 1 of 1 roll.

      """
  })
}

test "compare doesn't pass over a latest roll that can't be done" with scenarios {
  with_sample(() => {
    write_file(history_file, "roll crude 5\nroll crude 8\nroll crude 99\n")
    expect session("compare\n").stderr
      == "error: no contract has a row that many days before its expiry\n"
    write_file(history_file, "roll crude 5\nroll crude 8\nroll corn 5\n")
    expect session("compare\n").stderr == "error: there are no files for corn\n"
  })
}

test "compare needs two rules" with scenarios {
  with_sample(() => {
    expect session("compare\nroll crude 5\ncompare\n").stderr
      == "error: there's no roll to compare yet\nerror: roll crude with another rule first\n"
  })
}
