// The commands that the analyst types.
import ./calendar { Rule, RunLength }
import ./delivery { Months, month_codes }
import ./refusal { Refusal }

pub data Request { root: Text, rule: Rule }

pub type Command =
  | find(Text)
  | roll(Request)
  | history
  | rerun(number: Size, rule: Rule?)
  | compare(numbers: (Size, Size)?)
  | help
  | quit

pub const help_text = """
  LETTERS          show the roots that match, then pick one and a rule
  find [LETTERS]   the same, for letters that spell a command, or for every root
  roll ROOT RULE   print the root's roll calendar, and write its series
  history          list earlier commands, with their numbers
  rerun N [RULE]   do roll command N again, with another rule if one is given
  compare [N M]    compare the calendars of the last two rules for a root, or of commands N and M
  help             show this
  quit             leave
  A RULE is a number of calendar days before expiry. "5" rolls then, or on volume crossover if that
  comes first. These words can follow the number, in any order:
  expiry-only      ignore volume
  within=W         count volume only with W or fewer calendar days left to expiry
  confirm=K        wait until the next contract's volume has been higher on K days running
  months=GJMQZ     use only the files of these delivery months ({month_codes} are January to December)
  next-day         roll on the first day after the crossover that both files have, since a day's
                   volume is published after its close. The deadline doesn't wait for that day.
  within, confirm and next-day can't go with expiry-only.
  An example is roll crude 5 within=30 confirm=2.
  """

const expiry_only = "expiry-only"

const rule_form =
  "the days can be followed by expiry-only, within=W, confirm=K, months=GJMQZ or next-day"

// Returns what comes before the last word, and that word.
fn split_last_word(text: Str) -> (Str, Str) {
  (before, last) = text.trim().cut_last(' ')
  if last is some(word) { (before.trim(), word) } else { ("", before) }
}

fn usage(form: Str) -> Refusal { Refusal { message: "write it as {form}" } }

pub fn parse_rule(text: Str) -> Rule {
  words = text.words().list()
  days = parse_number(words.first() else "")
    else fail Refusal { message: "a rule is a number of days, as in 5 or 5 {expiry_only}" }

  var rule = Rule { days, uses_volume: true }, given = Set<Text>()
  for word in words[1..] {
    (name, value) = word.cut('=')
    if given.has(name) {
      fail Refusal { message: "{name} is given twice; give it once" }
    }

    given.add(name)
    match name {
      "expiry-only" if value is none => rule.uses_volume = false
      "within" => rule.window = parse_window(value else "", days)
      "confirm" => rule.confirm = parse_confirm(value else "")
      "months" => rule.months = parse_months(value else "")
      "next-day" if value is none => rule.is_next_day = true
      "next-day" => fail Refusal { message: "next-day takes no value; write it by itself" }
      else => fail Refusal { message: "\"{word}\" isn't part of a rule; {rule_form}" }
    }
  }

  for name in ["within", "confirm", "next-day"] {
    if not rule.uses_volume and given.has(name) {
      fail Refusal {
        message: "{name} is about volume, which {expiry_only} ignores; drop one of them",
      }
    }
  }

  rule
}

fn parse_window(value: Str, days: Size) -> Size {
  window = parse_number(value)
    else fail Refusal { message: "within needs a number of days, as in within=30" }
  if window < days {
    fail Refusal { message: "within has to be at least the rule's days, which are {days}" }
  }

  window
}

fn parse_confirm(value: Str) -> RunLength {
  RunLength.of(parse_number(value) else 0)
    else fail Refusal { message: "confirm needs a number of days from 1 up, as in confirm=2" }
}

fn parse_months(value: Str) -> Months {
  delivery.parse_months(value)
    else fail Refusal { message: "months needs letters from {month_codes}, as in months=GJMQZ" }
}

// The rule starts at the last number, so that a root can have spaces and digits in it.
fn parse_roll(arguments: Str) -> Request {
  var rest = arguments
  loop {
    (root, word) = split_last_word(rest)
    if root.is_empty() {
      fail usage("roll ROOT DAYS, or roll ROOT DAYS {expiry_only}")
    }

    if parse_number(word) is not none {
      return Request { root, rule: parse_rule(arguments.trim_prefix(root)) }
    }

    rest = root
  }
}

// `roll crude 5 confirm 2` reads as the root "crude 5 confirm". A root could have that name, so the
// mistake shows only when none matches.
pub fn no_match(letters: Str) -> Refusal {
  has_rule_word =
    letters.words().any(word => word.cut('=').0 is "within" | "confirm" | "months" | "next-day")
  advice = if has_rule_word {
    "a rule's words follow its days, with no space around =, as in roll crude 5 confirm=2"
  } else {
    "find lists them all"
  }

  Refusal { message: "no root matches \"{letters}\"; {advice}" }
}

fn parse_number(word: Str) -> Size? { Size.of(try word.parse_digits(10)) }

fn parse_rerun(arguments: Str) -> Command {
  (first, rest) = arguments.cut(' ')
  number = parse_number(first) else fail usage("rerun N, or rerun N RULE")
  :rerun(number, if rest is some(rule) { parse_rule(rule) } else { none })
}

fn parse_compare(arguments: Str) -> Command {
  match arguments.words().map(word => parse_number(word)) {
    [] => :compare(none)
    [some(first), some(second)] => :compare((first, second))
    else => fail usage("compare, or compare N M")
  }
}

pub fn parse(line: Str) -> Command {
  (word, rest) = line.trim().cut(' ')
  arguments = (rest else "").trim()
  match word {
    "find" => :find(arguments)
    "roll" => :roll(parse_roll(arguments))
    "history" => :history
    "rerun" => parse_rerun(arguments)
    "compare" => parse_compare(arguments)
    "help" | "?" => :help
    "quit" | "exit" => :quit
    else => :find(line.trim())
  }
}

// The command that makes this request, as the history keeps it.
pub fn Request.line(self) -> Text {
  start = "roll {@root} {@rule.days}{if @rule.uses_volume { "" } else { " {expiry_only}" }}"
  ([start] + @rule.words()).join(" ")
}

// Returns none if the line isn't a well-formed roll command.
pub fn as_request(line: Str) -> Request? {
  command = parse(line) catch Refusal(_) { return none }
  if command is :roll(request) { request } else { none }
}
