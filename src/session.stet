// Reads commands and carries them out.
import unicode
import ./calendar { Rule }
import ./commands { Command, Request }
import ./compare_choice
import ./folders { Folders }
import ./history { History }
import ./line_input { LineInput }
import ./output { page, print, print_error }
import ./refusal { Refusal }
import ./rule_words
import ./search
import ./study { Study }

const usual_rule = "5"

pub type Session { folders: Folders, history: History, input: LineInput }

// The analyst pressed Ctrl-C at a question.
data Canceled {}

// What a line comes to, once there's nothing left to ask or look up.
type Action =
  | roll(Request)
  | compare(numbers: (Size, Size)?)
  | history
  | help
  | quit
  | cancel
  | refuse(message: Text)

pub fn Session.new(take folders: Folders) -> Session {
  Session { history: History.load(folders.data), folders, input: LineInput() }
}

// Runs until `quit` or the end of the input. Returns false if a script's command failed. At a
// terminal, the analyst has seen each error already.
pub fn Session.run(edit self) -> Bool {
  if @input.is_terminal { print("Type a few letters of a root, or help.") }
  var has_failed = false
  loop {
    line = match @input.read("> ", @history.entries) {
      :text(typed) => typed
      :interrupted => continue
      :eof => break
    }

    if line.is_blank() { continue }
    goes_on = @obey(line.trim()) catch e {
      print_error("{e}")
      has_failed = true
      continue
    }

    if not goes_on { break }
  }

  @input.is_terminal or not has_failed
}

// Returns false if the session is over.
fn Session.obey(edit self, line: Str) -> Bool {
  // The only roll is the one that this line's command comes to.
  claim before Session.roll(_, request) {
    any Session.complete(_, command, _) returned completed {
      command == commands.parse(line) and completed == :roll(request)
    }
  }

  var named: Request? = none
  action: Action = @complete(commands.parse(line), edit named) catch e {
    if e is Canceled(_) { :cancel } else { :refuse("{e}") }
  }

  if history_entry(line, named, action) is some(entry) { @history.add(entry) }
  match action {
    :roll(request) => @roll(request)
    :compare(none) => page(compare_choice.latest(@folders, @history))
    :compare(some((first, second))) =>
      page(compare_choice.numbered(@folders, @history, first, second))
    :history => page(@history.listing())
    :help => print(commands.help_text)
    :quit => return false
    :cancel => {}
    :refuse(message) => fail Refusal { message }
  }

  true
}

// However a roll was reached, the history gets it in full, so that it can be recalled and given
// another rule. A line that came to nothing is kept too, since the analyst may want to mend it.
fn history_entry(line: Str, named: Request?, action: Action) -> Text? {
  match action {
    :roll(request) => request.line()
    :compare(_) => line
    :cancel | :refuse(_) => named?.line() else line
    :history | :help | :quit => none
  }
}

// Asks for whatever the command leaves open. `named` is set to the roll that a `roll` or a `rerun`
// names, so that the caller has it even if its root is never settled.
fn Session.complete(edit self, command: Command, edit named: Request?) -> Action {
  // A piped roll or rerun is of just the root that it names.
  claim if succeeds and not old @input.is_terminal {
    match command {
      :roll(typed) => result == :roll(typed)
      :rerun(number, _) =>
        result is :roll(request) and request.root == (old @history).request(number).root
      else => true
    }
  }

  // It asks nothing, so the next line is still a command.
  claim if not old @input.is_terminal and command is :roll(_) | :rerun(_, _) {
    LineInput.read never called and print never called
  }

  match command {
    :find(letters) => {
      root = @pick_root(letters)
      :roll(Request { root, rule: @choose_rule() })
    }
    :roll(request) => {
      named = request
      :roll(Request { ..request, root: @settle_root(request.root) })
    }
    :rerun(number, rule) => {
      request = @history.rerun(number, rule)
      named = request
      :roll(Request { ..request, root: @settle_root(request.root) })
    }
    :compare(numbers) => :compare(numbers)
    :history => :history
    :help => :help
    :quit => :quit
  }
}

// Returns the answer, or `default` if it's blank.
fn Session.ask(edit self, question: Str, default: Str) -> Text {
  print("{question} [{default}]")
  match @input.read("? ", []) {
    :text(answer) => if answer.is_blank() { default } else { answer.trim() }
    :interrupted => fail Canceled {}
    :eof => fail Refusal { message: "the input ended before an answer" }
  }
}

// Searches and asks only if no root has just this name, and only at a terminal. A script's next
// line wasn't written as an answer.
fn Session.settle_root(edit self, name: Str) -> Text {
  roots = @folders.roots()
  if roots.has(name) { return name }
  if @input.is_terminal { return @pick_root(name) }

  nearest = search.best_roots(roots.keys(), name).first() else fail commands.no_match(name)
  fail Refusal {
    message: "no root is named \"{name}\", and piped commands need the exact name; the nearest is"
      + " {nearest}",
  }
}

fn Session.pick_root(edit self, letters: Str) -> Text {
  roots = @folders.roots()
  matches = search.best_roots(roots.keys(), letters)
  if matches.is_empty() { fail commands.no_match(letters) }

  var rows = List<List<Text>>()
  for at, root in matches {
    count = roots.get(root) else panic("a match is one of the roots")
    rows.push(["{at + 1}", root, count.with_noun("contract", "contracts")])
  }

  print(unicode.format_table(rows, [:right]))
  answer = @ask("Which root?", "1")
  if answer.to_int() is some(number) and 1 <= number <= matches.size { return matches[number - 1] }
  matches.first_where(root => root == answer)
    else fail Refusal { message: "\"{answer}\" isn't in the list" }
}

fn Session.choose_rule(edit self) -> Rule {
  question = "How many days before expiry? Add expiry-only to ignore volume."
  rule_words.parse_rule(@ask(question, usual_rule))
}

fn Session.roll(self, request: Request) {
  // What's saved is the root and the rule that were asked for, on the files as they were just read.
  claim before Folders.save_series(folders, saved) {
    folders == @folders
      and saved.root == request.root
      and saved.rule == request.rule
      and any Folders.read_market(source, root, months) returned market {
        source == @folders
          and root == request.root
          and months == request.rule.months
          and saved.market == market
      }
  }

  // The calendar that's shown is the one of the series that was saved.
  claim before page(text) {
    any Folders.save_series(_, saved) returned _ { text == saved.calendar_text() }
  }

  claim if succeeds { page called }

  market = @folders.read_market(request.root, request.rule.months)
  result = Study(request.root, request.rule, market)
  path = @folders.save_series(result)
  page(result.calendar_text())
  print("Wrote {result.day_count().with_noun("day", "days")} to {path}")
}
