// Finds out whether a link leads out of a folder, without following it there. Any call that tried
// to would be denied, and the runtime would then print a message that's meant for programmers.
import file_details
import io
import system

// As on Linux. A longer chain is taken for a loop, which reading the file reports.
const max_links = 40

// Where the way from a name in the folder ends.
table End          | is_outside: Bool {
  inside           | false
  outside          | true
  nowhere          | false  // It's a missing file or a loop, and reading it says which.
  nowhere_by_guess | true   // A link only seemed to be into the folder, since no file is there.
}

// Whether the way from this name to its file ever leaves the folder.
pub fn leads_outside(folder: Path, name: Str) -> Bool { follow(folder, name).is_outside }

fn follow(folder: Path, name: Str) -> End {
  var reached = List<Text>(), ahead = path_parts(name), followed = 0
  var dead_end = End.nowhere
  while not ahead.is_empty() {
    next = ahead.remove(0)
    if next == ".." {
      if reached.pop() is none { return :outside }
      continue
    }

    here = reached + [next]
    path = folder.inside(here.join("/")) else panic("each part is a plain name")
    stat = (io.stat_no_follow(path) catch _ { none }) else return dead_end
    if stat.kind is not :link {
      reached = here
      continue
    }

    followed += 1
    if followed > max_links { return dead_end }
    target = system.decode_file_name(file_details.link_target(path))
    parts = path_parts(target)
    if not target.starts_with("/") {
      ahead = parts + ahead
      continue
    }

    known = parts_below(path_parts(io.real_path(folder)), parts)
    if known is none { dead_end = :nowhere_by_guess }
    ahead = (known else guess_parts_below(folder, parts) else return :outside) + ahead
    reached.clear()
  }

  :inside
}

// An absolute link may also begin with the folder's path as it was typed, which can have links of
// its own. A relative one follows the working folder's, and this program may not look that up. So
// it counts anywhere in the target, and reading the file has the last word.
fn guess_parts_below(folder: Path, target: [Text]) -> List<Text>? {
  typed = path_parts(folder.display())
  if folder.display().starts_with("/") { return parts_below(typed, target) }
  if typed.is_empty() { return none }
  for start in reverse 0..target.size {
    if parts_below(typed, target[start..]) is some(rest) { return rest }
  }

  none
}

// The rest of a path, if it begins with this folder's parts.
fn parts_below(folder: [Text], path: [Text]) -> List<Text>? {
  if path.first_items(folder.size) == folder { copy path[folder.size..] } else { none }
}

fn path_parts(path: Str) -> List<Text> {
  path.split('/').filter(name => name != "" and name != ".").map(name => "{name}")
}
