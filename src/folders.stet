// The analyst's folder of contract files, and the folder that series are written to.
import io
import ./contract_names
import ./contract_rows
import ./contracts { Contract, Market }
import ./delivery { Months }
import ./links
import ./refusal { Refusal }
import ./study { Study }

pub data Folders { data: Path, out: Path }

// Returns each root with its number of files, in order of name. The folder is listed on every call,
// so that files which arrive during a session are seen.
pub fn Folders.roots(self) -> Map<Text, Int> {
  var roots = Map<Text, Int>()
  for file in io.list_names(@data) {
    if contract_names.parse_name(file) is some(name) { roots.increment(name.root) }
  }

  roots
}

// Returns the CSV files whose names give no root.
pub fn Folders.misnamed_files(self) -> List<Text> {
  io.list_names(@data)
    .filter(file => contract_names.is_csv(file) and contract_names.parse_name(file) is none)
}

// Files of other months aren't opened, so a broken one stops nothing.
pub fn Folders.read_market(self, root: Str, months: Months?) -> Market {
  claim never uses files except [io.list_names, io.read_text]
  claim before io.read_text(path, _) {
    any contract_names.choose(_, for_root, for_months) returned chosen {
      for_root == root
        and for_months == months
        and any name in chosen { path == file_in(@data, name.file) }
    }
  }

  names = io.list_names(@data).filter_map(file => contract_names.parse_name(file))
  var found = List<Contract>()
  for name in contract_names.choose(names, root, months) {
    text = io.read_text(file_in(@data, name.file))
    contract = contract_rows.parse_contract(name.contract, text) catch e {
      fail Refusal { message: "{name.file}: {e}" }
    }

    found.push(contract)
  }

  Market(found)
}

fn file_in(folder: Path, name: Str) -> Path { "{folder}/{name}" }

pub fn Folders.check_apart(self) {
  if io.is_same_file(@data, @out) {
    fail Refusal { message: "series can't be written among the contracts; choose another --out" }
  }
}

// Returns the path that it wrote.
pub fn Folders.save_series(self, rolled: Study) -> Path {
  claim never uses files except [files.read, io.make_folders, io.save]
  claim before io.save(target, contents, _) {
    target == file_in(@out, rolled.file_name()) and contents == rolled.series_csv().bytes
  }

  // Links can change during a session, so each save has its own checks.
  claim before io.save(target, _, _) {
    Folders.check_apart(self) returned _ and links.spare_contracts(@data, target) returned _
  }

  claim if succeeds {
    result == file_in(@out, rolled.file_name()) and io.save returned _
  }

  path = file_in(@out, rolled.file_name())
  @check_apart()
  links.spare_contracts(@data, path)
  io.make_folders(@out)
  io.save(path, rolled.series_csv())
  path
}
