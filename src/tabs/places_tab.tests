import ../screens { Screen, down, follow_dana, shows, wide }
import ../worlds { example, one_team }

with screens

test "the places show who holds what at this step, and how many each limit has turned away" {
  expect shows("2  ", "Dr Okafor 2/3 0 Robot Vision 2/2 full 0 1st Ben, Amir Drone Swarms 0/2 0")
  expect shows(
    "{follow_dana}2e",
    "Dr Okafor 3/3 full 3 Robot Vision 2/2 full 2 1st Hana, Ben Drone Swarms 1/2 0 2nd Farid",
  )
}

test "the holders of a large project can be seen, though they don't fit in its row" {
  course = one_team(15, "Maximiliana-Featherstone")
  expect Screen(course, "e2{down}").shows("… Lost: applications")
  expect Screen(course, "e2{down}\r{down.repeat(15)}").shows("Featherstone-13x")
}

test "Enter lists who holds a limit's places at this step, the furthest ahead first" {
  lines = Screen(example(), "2  \r", size: wide).lines()
  title = lines.find_where(line => line.contains("Places under Dr Okafor")) else panic("no dialog")
  expect lines[title + 1].ends_with("Ben (ranked 2nd), for Robot Vision")
  expect lines[title + 2].ends_with("Amir (ranked 6th), for Robot Vision")
  expect lines.count(line => line.contains(", for ")) == 2
  expect shows("2\r", "Nobody holds one.")
  expect not shows("2\r{each("\r", "\x1b")}", "Places under")
}

type TeamSize = Int where 1 <= it <= 30
type NameLength = Int where 1 <= it <= 30

test "Places leads to every holder of a limit, however many there are" (
  students: TeamSize,
  name_length: NameLength,
) {
  set_time_limit(120s)  // Each course draws up to 60 screens.
  course = one_team(students, "N".repeat(name_length))
  var screen = Screen(course, "e2{each("", down)}\r"), seen = ""
  for _ in 0..students {
    seen.add(screen.frame.text())
    screen.press(down)
  }

  for student in course.students { expect seen.contains(student.name) }
}

test "an added place goes to whoever is next in line, and the screen says it's a trial" {
  keys = "{follow_dana}2+"
  expect shows(keys, "With Dr Okafor +1: 1 better off, 0 worse off. Dana doesn't move.")
  expect shows(keys, "TRIAL") and shows(keys, "Dr Okafor 4/4 +1 full")
  expect shows("{keys}4", "Chloe better 3rd Music Search 1st Drone Swarms")
}

test "= adds a place as + does" {
  expect shows("2=", "With Dr Okafor +1: 1 better off, 0 worse off. Amir doesn't move.")
}

test "a place on a project changes nothing while its supervisor is full of better students" {
  expect shows("2{down}+", "With Robot Vision +1: Nobody moves.")
}

test "added places can be taken away, but loaded ones can't" {
  keys = each("2+-", "2++{down}+u")
  expect shows(keys, "The limits are as they were loaded.") and not shows(keys, "TRIAL")
  expect shows("2-", "Dr Okafor has no added place to take away.")
}

test "a limit isn't raised past the size of the class" {
  expect shows("2++++++++", "Dr Okafor already has room for the whole class.")
}
