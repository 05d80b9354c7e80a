// Reads commands and carries them out.
import io
import printf
import ./commands { Refusal, Request }
import ./folders { Folders }
import ./study { Study }

pub type Session { folders: Folders, input: io.Reader }

pub fn Session.new(take folders: Folders) -> Session { Session { folders, input: io.stdin() } }

// Runs until `quit` or the end of the input, and returns whether every command succeeded.
pub fn Session.run(edit self) -> Bool {
  var all_succeeded = true
  while @input.read_line() is some(bytes) {
    line = bytes.utf8_lossy()
    if line.is_blank() { continue }
    goes_on = @obey(line) catch e {
      io.print_error("error: {e}")
      all_succeeded = false
      true
    }

    if not goes_on { break }
  }

  all_succeeded
}

// Returns false if the session is over.
fn Session.obey(edit self, line: Str) -> Bool {
  match commands.parse(line) {
    :roll(request) => @roll(request)
    :help => print(commands.help_text)
    :quit => return false
  }

  true
}

fn Session.roll(self, request: Request) {
  result = Study(request.root, request.rule, @folders.read_market(request.root))
  path = @folders.save_series(result)
  print(result.calendar_text())
  print("Wrote {result.day_count().with_noun("day", "days")} to {path}")
}

// File names come from vendors, so they aren't trusted to be safe for a terminal.
fn print(text: Str) {
  for line in text.lines() { Console.print(printf.replace_control_chars(line)) }
}
