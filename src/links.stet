// Finds out whether a link leads out of a folder, without following it there. Any call that tried
// to would be denied, and the runtime would then print a message that's meant for programmers.
import file_details
import io
import system

// As on Linux. A longer chain is taken for a loop, which reading the file reports.
const max_links = 40

// Whether the way from this name to its file ever leaves the folder.
pub fn leads_outside(folder: Path, name: Str) -> Bool {
  var reached = List<Text>(), ahead = names_in(name), followed = 0

  // A link that only seemed to be into the folder isn't, if that way leads to no file.
  var has_guessed = false
  while not ahead.is_empty() {
    next = ahead.remove(0)
    if next == ".." {
      if reached.pop() is none { return true }
      continue
    }

    here = reached + [next]
    path = folder.inside(here.join("/")) else panic("each name is a plain one")
    stat = (io.stat_no_follow(path) catch _ { none }) else return has_guessed  // The read says why.
    if stat.kind is not :link {
      reached = here
      continue
    }

    followed += 1
    if followed > max_links { return has_guessed }
    target = system.decode_file_name(file_details.link_target(path))
    if not target.starts_with("/") {
      ahead = names_in(target) + ahead
      continue
    }

    known = after(names_in(io.real_path(folder)), names_in(target))
    if known is none { has_guessed = true }
    ahead = (known else after_typed_path(folder, names_in(target)) else return true) + ahead
    reached.clear()
  }

  false
}

// An absolute link may also begin with the folder's path as it was typed, which can have links of
// its own. A relative one follows the working folder's, and this program may not look that up. So
// it counts anywhere in the target, and reading the file has the last word.
fn after_typed_path(folder: Path, target: [Text]) -> List<Text>? {
  typed = names_in(folder.display())
  if folder.display().starts_with("/") { return after(typed, target) }
  if typed.is_empty() { return none }
  for start in reverse 0..target.size {
    if after(typed, target[start..]) is some(rest) { return rest }
  }

  none
}

fn after(prefix: [Text], path: [Text]) -> List<Text>? {
  if path.first_items(prefix.size) == prefix { copy path[prefix.size..] } else { none }
}

fn names_in(path: Str) -> List<Text> {
  path.split('/').filter(name => name != "" and name != ".").map(name => "{name}")
}
