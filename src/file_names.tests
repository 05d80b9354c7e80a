// Tries which files a root takes, and names that could do harm, through the real main.
import server/scenarios { CommandResult, read_file, write_file }
import ./machine { session, with_sample }
import ./samples { five_day_output, five_day_series, sample_april, sample_march }

test "a roll takes all of its root's files, and no others" with scenarios {
  with_sample(() => {
    for name in ["crude_oil_H26.csv", "Crude_K26.csv", "cru_H26.csv", "crude_K26.csv.bak"] {
      write_file("data/{name}", "not a contract")
    }

    expect session("roll crude 5\n") == CommandResult { stdout: five_day_output }

    write_file("data/CLH26.csv", sample_march)
    write_file("data/CL_april.CSV", sample_april)
    expect session("roll CL 5\n").exit_code == 0
    expect read_file("continuous/CL-5d.csv")
      == five_day_series.replace("crude_H26", "CLH26").replace("crude_J26", "CL_april")
  })
}

test "silver and gold, named by year and month, aren't joined in one series" with scenarios {
  with_sample(() => {
    write_file("data/ag2602.csv", sample_march)
    write_file("data/au2604.csv", sample_april)
    expect session("roll a 5\n") == CommandResult {
      exit_code: 1,
      stderr: """
        warning: ag2602.csv is ignored, since it isn't named like crude_H26.csv or CLH26.csv
        warning: au2604.csv is ignored, since it isn't named like crude_H26.csv or CLH26.csv
        error: no root matches "a"; find lists them all

        """,
    }
  })
}

test "a file's name can't drive the terminal or break the series' columns" with scenarios {
  with_sample(() => {
    write_file("data/a\u{1b}[2J,b_H26.csv", sample_march)
    shown = session("ab\n1\n5\n").stdout
    expect shown.contains("a\u{fffd}[2J,b, rolled") and not shown.has('\u{1b}')
    series = read_file("continuous/a\u{1b}[2J,b-5d.csv") else panic("there's a series")
    expect series.ends_with(",200,\"a\u{1b}[2J,b_H26\",0\n")
  })
}

test "a file's name can't hide an error" with scenarios {
  with_sample(() => {
    write_file("data/crude_\u{1b}[8m.csv", "")
    expect session("roll crude 5\n").stderr == "error: crude_\u{fffd}[8m.csv: it has no rows\n"
    write_file("data/crude_\u{1b}[8mK26.csv", "")
    expect session("roll crude 5\n").stderr
      == "error: crude_\u{fffd}[8m.csv and crude_\u{fffd}[8mK26.csv may be different markets; put a _"
        + " between each name's symbol and its month, as in crude_\u{fffd}[8m_K26.csv\n"
  })
}

test "a file whose name would add a line to the calendar is ignored" with scenarios {
  with_sample(() => {
    write_file(
      "data/crude_\nG26.csv",
      sample_march.replace("02-20", "02-17").replace("02-11", "02-15"),
    )
    expect session("roll crude 5\n") == CommandResult {
      stdout: five_day_output,
      stderr: "warning: crude_\u{fffd}G26.csv is ignored, since it isn't named like crude_H26.csv"
        + " or CLH26.csv\n",
    }
  })
}

test "whatever a file is called, all that's shown is plain text in the program's own lines"
    with scenarios {
  with_sample(() => {
    odd = each("\u{1b}[8m", "\u{1b}]0;", "\n", "\r", "\r\n", "\t", "\u{8}", "\u{9b}", "\u{202e}")
    name = each("a{odd}!", "a{odd}!_K26", "crude_{odd}!")
    text = each(
      sample_april,
      sample_april.replace("03-20", "04-20"),
      sample_march.replace("02-20", "02-17"),
      "",
    )
    write_file("data/{name}.csv", text)
    result = session("a\n1\n7\nroll crude 7\nroll crude 6\ncompare\nhistory\n")
    for line in (result.stdout + result.stderr).split('\n') {
      for char in line.chars { expect not char.is_unsafe_to_print() and char != '\t' }
      expect not line.starts_with("!")
    }
  })
}
