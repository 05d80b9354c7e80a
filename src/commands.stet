// The commands that the analyst types.
import ./calendar { Rule }
import ./delivery { month_codes }
import ./refusal { Refusal }
import ./rule_words { Word, parse_number, parse_rule }

pub data Request { root: Text, rule: Rule }

pub type Command =
  | find(Text)
  | roll(Request)
  | history
  | rerun(number: Size, rule: Rule?)
  | compare(numbers: (Size, Size)?)
  | help
  | quit

pub const help_text = """
  LETTERS          show the roots that match, then pick one and a rule
  find [LETTERS]   the same, for letters that spell a command, or for every root
  roll ROOT RULE   print the root's roll calendar, and write its series
  history          list earlier commands, with their numbers
  rerun N [RULE]   do roll command N again, with another rule if one is given
  compare [N M]    compare the calendars of the last two rules for a root, or of commands N and M
  help             show this
  quit             leave
  A RULE is a number of calendar days before expiry. "5" rolls then, or on volume crossover if that
  comes first. These words can follow the number, in any order:
  expiry-only      ignore volume
  within=W         count volume only with W or fewer calendar days left to expiry
  confirm=K        wait until the next contract's volume has been higher on K days running
  months=GJMQZ     use only the files of these delivery months ({month_codes} are January to December)
  next-day         roll on the first day after the crossover that both files have, since a day's
                   volume is published after its close. The deadline doesn't wait for that day.
  within, confirm and next-day can't go with expiry-only.
  An example is roll crude 5 within=30 confirm=2.
  """

// Returns what comes before the last word, and that word.
fn split_last_word(text: Str) -> (Str, Str) {
  (before, last) = text.trim().cut_last(' ')
  if last is some(word) { (before.trim(), word) } else { ("", before) }
}

fn usage(form: Str) -> Refusal { Refusal { message: "write it as {form}" } }

// The rule starts at the last number, so that a root can have spaces and digits in it.
fn parse_roll(arguments: Str) -> Request {
  var rest = arguments
  loop {
    (root, word) = split_last_word(rest)
    if root.is_empty() {
      fail usage("roll ROOT DAYS, or roll ROOT DAYS {Word.expiry_only.spelling}")
    }

    if parse_number(word) is not none {
      return Request { root, rule: parse_rule(arguments.trim_prefix(root)) }
    }

    rest = root
  }
}

// `roll crude 5 confirm 2` reads as the root "crude 5 confirm". A root could have that name, so the
// mistake shows only when none matches.
pub fn no_match(letters: Str) -> Refusal {
  advice = if rule_words.has_stray_word(letters) {
    "a rule's words follow its days, with no space around =, as in roll crude 5 confirm=2"
  } else {
    "find lists them all"
  }

  Refusal { message: "no root matches \"{letters}\"; {advice}" }
}

fn parse_rerun(arguments: Str) -> Command {
  (first, rest) = arguments.cut(' ')
  number = parse_number(first) else fail usage("rerun N, or rerun N RULE")
  :rerun(number, if rest is some(rule) { parse_rule(rule) } else { none })
}

fn parse_compare(arguments: Str) -> Command {
  match arguments.words().map(word => parse_number(word)) {
    [] => :compare(none)
    [some(first), some(second)] => :compare((first, second))
    else => fail usage("compare, or compare N M")
  }
}

pub fn parse(line: Str) -> Command {
  (word, rest) = line.trim().cut(' ')
  arguments = (rest else "").trim()
  match word {
    "find" => :find(arguments)
    "roll" => :roll(parse_roll(arguments))
    "history" => :history
    "rerun" => parse_rerun(arguments)
    "compare" => parse_compare(arguments)
    "help" | "?" => :help
    "quit" | "exit" => :quit
    else => :find(line.trim())
  }
}

// The command that makes this request, as the history keeps it.
pub fn Request.line(self) -> Text { "roll {@root} {rule_words.spell(@rule)}" }

// Returns none if the line isn't a well-formed roll command.
pub fn as_request(line: Str) -> Request? {
  command = parse(line) catch Refusal(_) { return none }
  if command is :roll(request) { request } else { none }
}
