import ../screens { Changes, Screen, give_ines, how_to_keep, keys_for, saved, shows }
import ../sheets/by_hand_sheet
import ../worlds { ByHandDraw, World, by_hand_in, course_of, crowded, example, places_of }

with screens

test "s saves the final allocation, whichever step is showing" {
  expect shows(
    "  s",
    "Saved the final allocation and each person's explanation in the folder allocation-1,",
  )
  expect saved("allocation.csv").contains("Dana,River Sensors,Dr Mehta,4,")
}

test "s saves a place by hand, whichever step is showing" {
  expect shows("{give_ines}bs", "Saved")
  expect saved("allocation.csv").contains("Ines,Music Search,Dr Mehta,by hand,")
  expect saved("by-hand.csv") == "\u{feff}student,project\r\nInes,Music Search\r\n"
}

test "added places are saved only after a yes" {
  expect shows("2+s", "Save with the added places?") and shows("2+s", "Dr Okafor +1")
  expect not shows("2+sn", "Save with the added places?")
  expect Fs.files.is_empty()
  expect shows("2+sy", "Saved")
  expect saved("allocation.csv").contains("Chloe,Drone Swarms,Dr Okafor,1,")
  expect saved("limits.csv").contains("supervisor,Dr Okafor,3,1,4")
}

test "Esc closes the question before a save, and the place is still added" {
  screen = Screen(example(), "2=s\x1b")
  expect not screen.shows("Save with") and screen.shows("Dr Okafor 4/4 +1 full")
  expect Fs.files.is_empty()
}

test "a save that fails says so" {
  Fs.free_bytes = 100
  expect shows("s", "The save failed") and Fs.files.is_empty()
}

test "the question before a save says how to keep added places, if there are any" {
  question = Screen(example(), "2+{give_ines}s").question()
  expect question.contains(how_to_keep) and question.contains("Dr Okafor +1")
  words = Screen(crowded(), "s", by_hand_in(crowded(), "Pia,Maps")).words()
  expect words.contains("Save without what's set aside?") and not words.contains("forgotten")
}

// All of a save but limits.csv, which tells loaded limits from added places.
fn results_in(folder: Str) -> Map<Text, List<u8>> {
  Map.of_pairs(Fs.files.filter_map((path, bytes) => {
    file = try path.strip_prefix("{folder}/")
    if file == "limits.csv" { none } else { (copy file, copy bytes) }
  }))
}

test "whatever was changed, doing as she's told gives the same projects and letters the next day" (
  world: World,
  draw: ByHandDraw,
  changes: Changes,
) {
  var course = course_of(world)
  keys = changes.map(change => keys_for(change, course)).join("")
  var screen = Screen(course, "{keys}s", places_of(draw))
  question = screen.question()
  screen.press("y")

  if question.contains(how_to_keep) {
    for row in saved("limits.csv").lines()[1..] {
      [_, name, limit, added, _] = row.split(',').list() else panic("it has five columns")
      owner = course.owners().first_where(each => course.name_of(each) == name) else panic("known")
      course.set_limit(owner, [limit, added].sum(cell => cell.to_int() else panic("a number")))
    }
  }

  given = by_hand_sheet.parse_all(course, saved("by-hand.csv"))
  expect Screen(course, "s", given).shows("allocation-2")
  expect results_in("allocation-2") == results_in("allocation-1")
}
