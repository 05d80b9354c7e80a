// Text for the analyst to read.
import io
import printf
import user

// File names come from vendors, so they aren't trusted to be safe for a terminal.
fn safe_lines(text: Str) -> Text {
  text.lines().map(line => printf.replace_control_chars(line)).join("\n")
}

pub fn print(text: Str) {
  if not text.is_empty() { Console.print(safe_lines(text)) }
}

pub fn warn(message: Str) {
  io.print_error("warning: {printf.replace_control_chars(message)}")
}

pub fn print_error(message: Str) {
  io.print_error("error: {printf.replace_control_chars(message)}")
}

// Shows text that may be long. If the pager is missing or breaks, the text is printed.
pub fn page(text: Str) {
  if text.is_empty() or not Terminal.is_terminal(:output) { return print(text) }
  user.any_pager(add => add("{safe_lines(text)}\n")) catch e {
    warn("the pager failed: {e}")
    print(text)
  }
}
