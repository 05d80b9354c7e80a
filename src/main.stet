// rollcal FOLDER [--out FOLDER]
//
// Exits with 1 if a command from a pipe or a file failed, and with 2 if it couldn't start or read
// its input.
import cli
import io
import system
import user
import ./folders { Folders }
import ./history
import ./output
import ./refusal { Refusal }
import ./session { Session }

// It changes no file but a series and the history, and only a roll saves a series. What the user's
// own pager does is beyond any claim.
claim never uses files except [
  files.read,
  Folders.save_series,
  history.History.load,
  history.History.add,
  user.any_pager,
]

claim never uses Folders.save_series except [Session.roll]

// Prints roll calendars and writes back-adjusted series, from a folder of futures contracts. Type
// help at its prompt.
data Options {
  folder: cli.File,
  out: cli.File?,  // write series to this folder, in place of ./continuous
}

Options is cli.Cli { folder as "FOLDER", out as "-o --out FOLDER" }

fn open_folders(options: Options) -> Folders {
  out: Path = if options.out is some(named) { named.path() } else { "continuous" }
  opened = Folders { data: options.folder.path(), out }
  opened.check_apart()
  for file in opened.misnamed_files() {
    output.warn("{file} is ignored, since it isn't named like crude_H26.csv or CLH26.csv")
  }

  if opened.roots().is_empty() {
    fail Refusal { message: "{opened.data} has no contract files" }
  }

  opened
}

fn run(options: Options) -> u8 {
  var prompt = Session(open_folders(options))
  if prompt.run() { 0 } else { 1 }
}

fn main() -> u8 {
  options = cli.read<Options>("rollcal") catch e { return cli.report(e) }
  run(options) catch e { io.report(2, "rollcal: {system.unquoted_line("{e}")}") }
}
