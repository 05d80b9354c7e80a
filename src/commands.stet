// The commands that the analyst types.
import ./calendar { Rule }

pub data Request { root: Text, rule: Rule }

pub type Command = roll(Request) | help | quit

// A command that can't be done, with the reason in the analyst's words.
pub data Refusal { message: Text }

Refusal is Shown {
  fn text(self) -> Text { @message }
}

pub const help_text = """
  roll ROOT RULE   print the root's roll calendar, and write its series
  help             show this
  quit             leave
  A RULE is a number of calendar days before expiry. "5" rolls then, or on volume crossover if that
  comes first. "5 expiry-only" ignores volume.
  """

const expiry_only = "expiry-only"

// Returns what comes before the last word, and that word.
fn split_last_word(text: Str) -> (Str, Str) {
  (before, last) = text.trim().cut_last(' ')
  if last is some(word) { (before.trim(), word) } else { ("", before) }
}

// Takes a rule off the end of the text, so that a root can have spaces and digits in it.
fn split_rule(text: Str) -> (Str, Rule)? {
  (before, last) = split_last_word(text)
  uses_volume = last != expiry_only
  (rest, days) = if uses_volume { (before, last) } else { split_last_word(before) }
  (rest, Rule { days: try Size.of(try days.parse_digits(10)), uses_volume })
}

fn usage(form: Str) -> Refusal { Refusal { message: "write it as {form}" } }

fn parse_roll(arguments: Str) -> Request {
  if split_rule(arguments) is some((root, rule)) and not root.is_empty() {
    return Request { root, rule }
  }

  fail usage("roll ROOT DAYS, or roll ROOT DAYS {expiry_only}")
}

pub fn parse(line: Str) -> Command {
  (word, rest) = line.trim().cut(' ')
  arguments = (rest else "").trim()
  match word {
    "roll" => :roll(parse_roll(arguments))
    "help" | "?" => :help
    "quit" | "exit" => :quit
    else => fail Refusal { message: "there's no such command; type help" }
  }
}
