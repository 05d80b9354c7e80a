// Finds a contract's file that's a link to where the program is about to write.
import file_details
import file_trees
import io
import system
import ./contract_names
import ./contract_rows
import ./refusal { Refusal }

// Fails if writing `path` would, or might, change a contract of any root or month in `folder`.
pub fn spare_contracts(folder: Path, path: Path) {
  name = last_name(path.display())
  var unfollowed: Text? = none
  for link in linked_contracts(folder) {
    stored = system.decode_file_name(file_details.link_target("{folder}/{link}"))
    if follow(folder, link, stored) is some(end) {
      if io.is_same_file(end, path) { fail in_the_way(link, "is", path) }
    } else if last_name(stored) == name {
      fail in_the_way(link, "may be", path)
    } else {
      unfollowed = link
    }
  }

  // It could get there by way of another link, which can't be seen from here.
  if unfollowed is some(file) and io.exists(path) and contract_rows.has_header(io.read(path)) {
    fail in_the_way(file, "may be", path)
  }
}

// On most disks a walk tells links from files without looking each one up, as `io.list` would.
fn linked_contracts(folder: Path) -> List<Text> {
  var names = List<Text>()
  file_trees.walk_in(io.Folder.open_to_read(folder), entry => {
    match entry.event {
      :found(:link | :unknown) => names.push(system.decode_file_name(entry.name))
      :failed(reason) => fail file_trees.error_at(entry, reason)
      else => {}
    }

    :skip
  })

  names.filter(name => {
    contract_names.parse_name(name) is not none
      and io.stat_no_follow("{folder}/{name}")?.kind == :link
  })
}

fn last_name(path: Str) -> Str { path.cut_last('/').1 else path }

// Returns none if the link leads to nothing, or out of the folder, where the program may not look.
// Any other failure is taken the same way, which only makes the caller more careful. The runtime
// complains of any try to leave the folder, so a link that plainly does isn't tried.
fn follow(folder: Path, link: Str, stored: Str) -> Path? {
  if stored.starts_with("../") { return none }
  if stored.starts_with("/") and not stored.starts_with("{io.real_path(folder)}/") { return none }
  file_details.resolve_inside(folder, link, :follow) catch _ { none }
}

fn in_the_way(file: Str, verb: Str, path: Path) -> Refusal {
  Refusal { message: "{file} {verb} a link to {path}, and a contract is never changed" }
}
