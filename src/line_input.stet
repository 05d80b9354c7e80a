// Lines from the analyst: through a line editor at a terminal, and plainly from a pipe or a file.
import io
import screen_io
import system
import terminal
import extra/prompt { LineResult }

pub type LineInput {
  pub readonly is_terminal: Bool,
  plain: io.Reader,
  pasted: Deque<Text> = Deque(),  // The lines of a paste that haven't been returned yet.
  is_stopping: Bool = false,      // A signal has asked the program to end.
}

pub fn LineInput.new() -> LineInput {
  LineInput { is_terminal: Terminal.is_terminal(:input), plain: io.stdin() }
}

// `history` is what the arrow keys and Ctrl-R recall, oldest first.
pub fn LineInput.read(edit self, label: Str, history: [Text]) -> LineResult {
  if @is_stopping { return :eof }
  if @pasted.pop_front() is some(line) { return :text(line) }
  if not @is_terminal { return @read_plain() }

  result = edit_line(label, history) catch e {
    match e {
      terminal.NoTerminal(_) => {  // TERM is "dumb", or there's nowhere to draw.
        _ = Stderr.write(label.bytes)
        return @read_plain()
      }
      screen_io.Interrupted(_) => {
        @is_stopping = true
        return :eof
      }
      system.FsError(failure) => fail failure
    }
  }

  :text(typed) = result else return result
  for line in typed.lines() { @pasted.push_back(line) }
  :text(@pasted.pop_front() else "")
}

// The editor is new for each line, since the history has a roll in full and not as it was typed.
fn edit_line(label: Str, history: [Text]) -> LineResult {
  var editor = prompt.Input.new(label, history)
  terminal.prompt(screen => with screen_io.ScreenIo = screen { editor.read() })
}

fn LineInput.read_plain(edit self) -> LineResult {
  bytes = @plain.read_line() else return :eof
  :text(bytes.utf8_lossy())
}
