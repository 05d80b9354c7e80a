// Finds a contract's file that's a link to where the program is about to write.
import file_details
import file_trees
import io
import system
import ./contract_names
import ./contract_rows

// A contract's link that surely leads to `path`, or that can't be followed and might.
pub type InTheWay = surely(link: Text, path: Path) | perhaps(link: Text, path: Path)

InTheWay is Shown {
  fn text(self) -> Text {
    finding = match self {
      :surely(link, path) => "{link} is a link to {path}"
      :perhaps(link, path) => "{link} may be a link to {path}"
    }

    "{finding}, and a contract is never changed"
  }
}

// Fails if writing `path` would, or might, change a contract of any root or month in `folder`.
pub fn spare_contracts(folder: Path, path: Path) {
  var unfollowed: Text? = none
  for link in linked_contracts(folder) {
    stored = system.decode_file_name(file_details.link_target("{folder}/{link}"))
    if follow(folder, link, stored) is some(end) {
      if io.is_same_file(end, path) { fail InTheWay.surely(link, path) }
      continue
    }

    if ends_in_name_of(stored, path) { fail InTheWay.perhaps(link, path) }
    unfollowed = link
  }

  if unfollowed is some(link) and holds_a_contract(path) { fail InTheWay.perhaps(link, path) }
}

// The first guess at a link that can't be followed is that it leads to the file that it names.
fn ends_in_name_of(stored: Str, path: Path) -> Bool {
  last_name(stored) == last_name(path.display())
}

// The second is that it gets there by way of another link, if what's there looks like a contract.
fn holds_a_contract(path: Path) -> Bool {
  io.exists(path) and contract_rows.has_expiry_column(io.read(path))
}

// On most disks a walk tells links from files without looking each one up, as `io.list` would.
fn linked_contracts(folder: Path) -> List<Text> {
  var names = List<Text>()
  file_trees.walk_in(io.Folder.open_to_read(folder), entry => {
    match entry.event {
      :found(:link | :unknown) => names.push(system.decode_file_name(entry.name))
      :failed(reason) => fail file_trees.error_at(entry, reason)
      else => {}
    }

    :skip
  })

  names.filter(name => {
    contract_names.parse_name(name) is not none
      and io.stat_no_follow("{folder}/{name}")?.kind == :link
  })
}

fn last_name(path: Str) -> Str { path.cut_last('/').1 else path }

// Returns none if the link leads to nothing, or out of the folder, where the program may not look.
// Any other failure is taken the same way, which only makes the caller more careful. The runtime
// complains of any try to leave the folder, so a link that plainly does isn't tried.
fn follow(folder: Path, link: Str, stored: Str) -> Path? {
  if stored.starts_with("../") { return none }
  if stored.starts_with("/") and not stored.starts_with("{io.real_path(folder)}/") { return none }
  file_details.resolve_inside(folder, link, :follow) catch _ { none }
}
