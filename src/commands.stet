// The commands that the analyst types.
import ./calendar { Rule }

pub data Request { root: Text, rule: Rule }

pub type Command =
  | find(Text)
  | roll(Request)
  | history
  | rerun(number: Size, rule: Rule?)
  | compare(numbers: (Size, Size)?)
  | help
  | quit

// A command that can't be done, with the reason in the analyst's words.
pub data Refusal { message: Text }

Refusal is Shown {
  fn text(self) -> Text { @message }
}

pub const help_text = """
  LETTERS          show the roots that match, then pick one and a rule
  find [LETTERS]   the same, for letters that spell a command, or for every root
  roll ROOT RULE   print the root's roll calendar, and write its series
  history          list earlier commands, with their numbers
  rerun N [RULE]   do roll command N again, with another rule if one is given
  compare [N M]    compare the calendars of the last two rules for a root, or of commands N and M
  help             show this
  quit             leave
  A RULE is a number of calendar days before expiry. "5" rolls then, or on volume crossover if that
  comes first. "5 expiry-only" ignores volume.
  """

const expiry_only = "expiry-only"

// Returns what comes before the last word, and that word.
fn split_last_word(text: Str) -> (Str, Str) {
  (before, last) = text.trim().cut_last(' ')
  if last is some(word) { (before.trim(), word) } else { ("", before) }
}

// Takes a rule off the end of the text, so that a root can have spaces and digits in it.
fn split_rule(text: Str) -> (Str, Rule)? {
  (before, last) = split_last_word(text)
  uses_volume = last != expiry_only
  (rest, days) = if uses_volume { (before, last) } else { split_last_word(before) }
  (rest, Rule { days: try parse_number(days), uses_volume })
}

fn usage(form: Str) -> Refusal { Refusal { message: "write it as {form}" } }

pub fn parse_rule(text: Str) -> Rule {
  if split_rule(text) is some((rest, rule)) and rest.is_empty() { return rule }
  fail Refusal { message: "a rule is a number of days, as in 5 or 5 {expiry_only}" }
}

fn parse_roll(arguments: Str) -> Request {
  if split_rule(arguments) is some((root, rule)) and not root.is_empty() {
    return Request { root, rule }
  }

  fail usage("roll ROOT DAYS, or roll ROOT DAYS {expiry_only}")
}

fn parse_number(word: Str) -> Size? { Size.of(try word.parse_digits(10)) }

fn parse_rerun(arguments: Str) -> Command {
  (first, rest) = arguments.cut(' ')
  number = parse_number(first) else fail usage("rerun N, or rerun N RULE")
  :rerun(number, if rest is some(rule) { parse_rule(rule) } else { none })
}

fn parse_compare(arguments: Str) -> Command {
  match arguments.words().map(word => parse_number(word)) {
    [] => :compare(none)
    [some(first), some(second)] => :compare((first, second))
    else => fail usage("compare, or compare N M")
  }
}

pub fn parse(line: Str) -> Command {
  (word, rest) = line.trim().cut(' ')
  arguments = (rest else "").trim()
  match word {
    "find" => :find(arguments)
    "roll" => :roll(parse_roll(arguments))
    "history" => :history
    "rerun" => parse_rerun(arguments)
    "compare" => parse_compare(arguments)
    "help" | "?" => :help
    "quit" | "exit" => :quit
    else => :find(line.trim())
  }
}

// The command that makes this request, as the history keeps it.
pub fn Request.line(self) -> Text {
  "roll {@root} {@rule.days}{if @rule.uses_volume { "" } else { " {expiry_only}" }}"
}

// Returns none if the line isn't a well-formed roll command.
pub fn as_request(line: Str) -> Request? {
  command = parse(line) catch Refusal(_) { return none }
  if command is :roll(request) { request } else { none }
}
