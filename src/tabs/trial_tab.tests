import ../course { Course }
import ../matching { Matching }
import ../screens { Screen, down, follow_dana, give_sam_then_raj, left, shows, wide }
import ../sheets/course_sheets
import ../worlds { World, course_of, crowded }

with screens

test "places add up, and the Trial tab leads to each student who moves" {
  keys = "{follow_dana}2++{down}{down}+"
  expect shows(keys, "3 better off, 0 worse off. Dana: 4th River Sensors → 2nd Drone Swarms.")
  expect shows("{keys}4", "Added: Dr Okafor +2, Drone Swarms +1.")
  expect shows("{keys}4", "Ines better no place 2nd River Sensors")
  expect shows("{keys}4{down}{down}\r", "Ines's wishes")
}

// A student's final choice, which is the size of their list if they have no place, and its wording.
fn final_place(course: Course, student: Size) -> (Size, Text) {
  wishes = course.students[student].wishes
  choice = Matching.finished(Frozen.of(course)).progress[student].losses.size
  wish = wishes.get(choice) else return (choice, "no place")
  (choice, "{wording.ordinal(choice)} {course.projects[wish.project].name}")
}

test "the Trial tab has just the students who move, each marked better or worse" (world: World) {
  loaded = course_of(world)
  row = each(0..6)
  owner = loaded.owners()[row]
  var tried = copy loaded
  tried.set_limit(owner, loaded.limit_of(owner) + 1)

  var expected = List<Text>()
  for id, student in loaded.students {
    (was, now) = (final_place(loaded, id), final_place(tried, id))
    if now == was { continue }
    expected.push("{student.name} {if now.0 < was.0 { "better" } else { "worse" }} {was.1} {now.1}")
  }

  listed = Screen(loaded, "2{down.repeat(row)}+4", size: wide)
    .lines()
    .filter(line => loaded.students.any(student => line.starts_with(student.name)))
    .filter(line => not line.contains("applies for"))
  expect listed == expected
}

test "the Trial tab shows a student whom an added place leaves worse off" {
  course = course_sheets.parse(
    "supervisor,limit\nDr Ng,2,Ann,Bo,Cy",
    "project,supervisor,limit\nMaps,Dr Ng,1\nBees,Dr Ng,1",
    "student\nAnn,Maps\nBo,Maps\nCy,Bees",
  )
  lines = Screen(course, "2{down}+4", size: wide).lines()
  expect lines.has("Bo better no place 1st Maps") and lines.has("Cy worse 1st Bees no place")
}

test "a move to a later choice is marked worse, and a trial compares final places at any step" {
  course = course_sheets.parse(
    "supervisor,limit\nDr Ng,3,Ann,Bo,Cy,Di,Ed\nDr Oz,1,Di",
    "project,supervisor,limit\nMaps,Dr Ng,1\nBees,Dr Ng,2\nAnts,Dr Oz,1",
    "student\nAnn,Maps\nBo,Maps\nCy,Maps\nDi,Bees,Ants\nEd,Bees",
  )
  lines = Screen(course, "2{down}++4{each("", "b", left)}", size: wide).lines()
  expect lines.has("Added: Maps +2. 2 better off, 2 worse off.")
  expect lines.has("Di worse 1st Bees 2nd Ants")
}

test "Enter in the Trial tab follows the student who's chosen in either panel" {
  keys = "{give_sam_then_raj}2{down}+4"
  expect Screen(crowded(), "{keys}\r").shows("Quin's wishes")
  expect Screen(crowded(), "{keys}\t\r").shows("Raj's wishes")
}
