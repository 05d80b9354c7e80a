// The words that can follow a rule's days: how they're read, and how they're spelled.
import ./calendar { Rule, RunLength }
import ./delivery { Months, month_codes }
import ./refusal { Refusal }

// The rows are in the order that the words are shown. To add a word, give it a row here and a field
// in `Rule`. The compiler then asks for its reading and spelling below, a test for its line in the
// help, and the prover for its place in `series_name`.
// - `placeholder` stands for its value in a message.
// - `needs_volume` means that it's refused beside expiry-only.
// - `is_pointed_out` means that a root which has it gets advice on where the words go. The owner's
//   cases expect the plain advice for expiry-only, as in `roll crude expiry-only 5`.
pub table Word | spelling: Str | placeholder: Str | needs_volume: Bool | is_pointed_out: Bool {
  expiry_only  | "expiry-only" | ""               | false              | false
  within       | "within"      | "=W"             | true               | true
  confirm      | "confirm"     | "=K"             | true               | true
  months       | "months"      | "=GJMQZ"         | false              | true
  next_day     | "next-day"    | ""               | true               | true
}

pub fn Word.form(self) -> Text { "{@spelling}{@placeholder}" }

fn word_named(name: Str) -> Word? { Word.all.first_where(word => word.spelling == name) }

// Returns the word with `joint` before any value, or none if the rule doesn't have it.
fn Word.shown_in(self, rule: Rule, joint: Str = "=") -> Text? {
  match self {
    :expiry_only => if rule.uses_volume { none } else { @spelling }
    :within => "{@spelling}{joint}{try rule.window}"
    :confirm => if rule.confirm > 1 { "{@spelling}{joint}{rule.confirm}" } else { none }
    :months => "{@spelling}{joint}{try rule.months}"
    :next_day => if rule.is_next_day { @spelling } else { none }
  }
}

// The whole rule in its one spelling, which `parse_rule` reads back.
pub fn spell(rule: Rule) -> Text {
  var text = "{rule.days}"
  for word in Word.all {
    if word.shown_in(rule) is some(shown) { text.add(" {shown}") }
  }

  text
}

// The root and the rule as a file's name gives them, such as crude-5d-within30.
pub fn file_stem(root: Str, rule: Rule) -> Text {
  var name = "{root}-{rule.days}d"
  for word in Word.all {
    if word.shown_in(rule, "") is some(shown) { name.add("-{shown}") }
  }

  name
}

// The line that a calendar begins with.
pub fn heading(root: Str, rule: Rule) -> Text { "{root}, rolled {describe(rule)}\n" }

// The rule as a heading gives it. Its sentence already tells whether volume is ignored.
pub fn describe(rule: Rule) -> Text {
  deadline = "{rule.days.with_noun("day", "days")} before expiry"
  timing = if rule.uses_volume {
    "on volume crossover or {deadline}"
  } else {
    "{deadline}, ignoring volume"
  }

  words = Word.all.filter(word => word != :expiry_only).filter_map(word => word.shown_in(rule))
  if words.is_empty() { timing } else { "{timing} ({words.join(" ")})" }
}

pub fn parse_rule(text: Str) -> Rule {
  words = text.words().list()
  days = parse_number(words.first() else "") else fail Refusal {
    message: "a rule is a number of days, as in 5 or 5 {Word.expiry_only.spelling}",
  }

  var rule = Rule { days, uses_volume: true }, given = List<Word>()
  for typed in words[1..] {
    (name, value) = typed.cut('=')
    word = word_named(name) else fail not_a_word(typed)
    if given.has(word) {
      fail Refusal { message: "{name} is given twice; give it once" }
    }

    given.push(word)
    match word {
      :expiry_only if value is none => rule.uses_volume = false
      :expiry_only => fail not_a_word(typed)
      :within => rule.window = parse_window(value else "", days)
      :confirm => rule.confirm = parse_confirm(value else "")
      :months => rule.months = parse_months(value else "")
      :next_day if value is none => rule.is_next_day = true
      :next_day => fail Refusal { message: "{name} takes no value; write it by itself" }
    }
  }

  for word in Word.all {
    if word.needs_volume and not rule.uses_volume and given.has(word) {
      fail Refusal {
        message: "{word.spelling} is about volume, which {Word.expiry_only.spelling} ignores;"
          + " drop one of them",
      }
    }
  }

  rule
}

fn not_a_word(typed: Str) -> Refusal {
  forms = Word.all.map(word => word.form())
  choices = "{forms[..forms.size - 1].join(", ")} or {forms[forms.size - 1]}"
  Refusal { message: "\"{typed}\" isn't part of a rule; the days can be followed by {choices}" }
}

// Returns true if what was read as a root has a word that was likely meant for the rule.
pub fn has_stray_word(root: Str) -> Bool {
  root.words().any(typed => word_named(typed.cut('=').0)?.is_pointed_out == true)
}

fn parse_window(value: Str, days: Size) -> Size {
  window = parse_number(value)
    else fail Refusal { message: "within needs a number of days, as in within=30" }
  if window < days {
    fail Refusal { message: "within has to be at least the rule's days, which are {days}" }
  }

  window
}

fn parse_confirm(value: Str) -> RunLength {
  RunLength.of(parse_number(value) else 0)
    else fail Refusal { message: "confirm needs a number of days from 1 up, as in confirm=2" }
}

fn parse_months(value: Str) -> Months {
  delivery.parse_months(value)
    else fail Refusal { message: "months needs letters from {month_codes}, as in months=GJMQZ" }
}

pub fn parse_number(word: Str) -> Size? { Size.of(try word.parse_digits(10)) }
