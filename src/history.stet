// The commands of this session and earlier ones, numbered from 1.
import io
import settings
import system
import unicode
import extra/prompt
import ./calendar { Rule }
import ./commands { Request }
import ./links
import ./output
import ./refusal { Refusal }

// `file` is none if the history can't be kept, which never stops the analyst's work.
pub type History { pub readonly entries: List<Text> = [], file: Path? = none }

pub fn History.load(contracts: Path) -> History {
  claim never uses files except [files.read, io.make_private_folders]

  read_saved(contracts) catch e {
    warn_unsaved("{e}")
    History {}
  }
}

fn read_saved(contracts: Path) -> History {
  folder = settings.path("XDG_STATE_HOME/rollcal")
    else settings.path("LOCALAPPDATA/rollcal")
    else settings.path("HOME/.local/state/rollcal")
    else fail settings.invalid("HOME", "it isn't set")
  io.make_private_folders(folder)
  file: Path = "{folder}/history"
  links.spare_contracts(contracts, file)
  saved = io.read(file) catch io.Error { reason: :missing, .. } { [] }

  // Every entry is read, so that a command keeps its number from one session to the next.
  History { entries: prompt.parse_history(saved, system.no_limit), file }
}

fn warn_unsaved(reason: Str) { output.warn("history won't be saved: {reason}") }

pub fn History.add(edit self, line: Str) {
  claim never uses files except [io.append_lines]
  claim before io.append_lines(target, _) { old @file == target }

  if @entries.last() == line { return }
  @entries.push(line)
  file = @file else return
  io.append_lines(file, prompt.encode_history_entry(line)) catch e {
    warn_unsaved("{e}")
    @file = none
  }
}

pub fn History.listing(self) -> Text {
  unicode.format_table(List.filled_by(@entries.size, at => ["{at + 1}", @entries[at]]), [:right])
}

// Returns the roll command that has this number.
pub fn History.request(self, number: Size) -> Request {
  line = @entries.get(number - 1) else fail Refusal { message: "history has no command {number}" }
  commands.as_request(line) else fail Refusal { message: "command {number} isn't a roll" }
}

// Returns the roll that `rerun` stands for.
pub fn History.rerun(self, number: Size, rule: Rule?) -> Request {
  earlier = @request(number)
  Request { ..earlier, rule: rule else earlier.rule }
}

// Returns the roll commands, oldest first.
pub fn History.requests(self) -> List<Request> {
  @entries.filter_map(line => commands.as_request(line))
}
