// Runs the real main on a simulated machine, for the tests of whole sessions.
import exec { Script }
import server/scenarios { CommandResult, HostProcess, run_command, write_file }
import ./main
import ./samples { sample_april, sample_march }

pub const history_file = "/home/ann/.local/state/rollcal/history"

// Runs a test's commands on a machine whose folder `data` has these contracts, by name and text.
pub fn with_files(files: List<(Text, Text)>, scene: fn()) {
  scenarios.run(main.main, autostart: false, settings: ["HOME=/home/ann"], () => {
    for (name, text) in files { write_file("data/{name}.csv", text) }
    scene()
  })
}

// The same, with the two contracts of crude that are in sample/.
pub fn with_sample(scene: fn()) {
  with_files([("crude_H26", sample_march), ("crude_J26", sample_april)], scene)
}

// Pipes the lines to the program.
pub fn session(lines: Str) -> CommandResult { run_command("data", input: lines) }

// A pager that reads what it's given, and shows nothing.
pub fn quiet_pager() -> Script { Script { steps: [:read_to_end] } }

pub fn start_at_terminal() -> HostProcess { scenarios.start_command("data", has_terminal: true) }

// Types the keys, and waits for the text to be shown after that.
pub fn press(process: HostProcess, keys: Str, expected: Str) {
  before = process.terminal_output().size
  process.type_text(keys)
  expect scenarios.becomes_true(5s, () => process.terminal_output()[before..].contains(expected))
}
