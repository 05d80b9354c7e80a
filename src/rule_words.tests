// Tries a rule's optional words through the real main, on a simulated machine.
import server/scenarios { CommandResult, run_command, write_file }
import ./main

fn with_files(files: List<(Text, Text)>, scene: fn()) {
  scenarios.run(main.main, autostart: false, settings: ["HOME=/home/ann"], () => {
    for (name, text) in files { write_file("data/{name}.csv", text) }
    scene()
  })
}

fn session(lines: Str) -> CommandResult { run_command("data", input: lines) }

// April trades one stray lot in November.
const early_march = """
  date,open,high,low,close,volume,expiry
  2025-11-03,68.00,69.00,67.00,68.00,0,2026-02-20
  2026-02-09,70.00,71.00,69.00,70.00,500,2026-02-20
  2026-02-10,70.50,71.50,69.50,70.50,480,2026-02-20
  2026-02-11,71.00,72.00,70.00,71.00,300,2026-02-20
  """

const early_april = """
  date,open,high,low,close,volume,expiry
  2025-11-03,68.25,69.25,67.25,68.25,1,2026-03-20
  2026-02-09,71.00,72.00,70.00,71.00,510,2026-03-20
  2026-02-10,71.75,72.75,70.75,71.75,520,2026-03-20
  2026-02-11,72.50,73.50,71.50,72.50,800,2026-03-20
  """

const stray_lot: List<(Text, Text)> = [("crude_H26", early_march), ("crude_J26", early_april)]

test "a window keeps a stray lot from setting off a roll" with scenarios {
  with_files(stray_lot, () => {
    expect session("roll crude 5\nroll crude 5 within=10\ncompare\n") == CommandResult {
      stdout: """
        crude, rolled on volume crossover or 5 days before expiry
        date        from       to         reason  days left  old close  new close    gap
        2025-11-03  crude_H26  crude_J26  volume        109      68.00      68.25  +0.25
        Wrote 4 days to continuous/crude-5d.csv
        crude, rolled on volume crossover or 5 days before expiry (within=10)
        date        from       to         reason  days left  old close  new close    gap
        2026-02-10  crude_H26  crude_J26  volume         10      70.50      71.75  +1.25
        Wrote 4 days to continuous/crude-5d-within10.csv
        A: crude, rolled on volume crossover or 5 days before expiry
        B: crude, rolled on volume crossover or 5 days before expiry (within=10)
        from       to         date A      reason    gap  date B      reason    gap  B - A
        crude_H26  crude_J26  2025-11-03  volume  +0.25  2026-02-10  volume  +1.25   +99d
        They differ on 1 of 1 roll.

        """,
    }
  })
}
