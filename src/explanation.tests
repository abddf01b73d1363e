import extra/tui { Frame }
import ./course { Course }
import ./screens { Screen, down, follow_dana, give_ines, saved, shows, wide }
import ./worlds { World, among_strangers, course_of, example, roomy, strangers, unwanted }

with screens

test "l shows the final explanation at any step, with nobody else on the screen" {
  keys = "{follow_dana}  l"
  expect shows(keys, "You have River Sensors, with Dr Mehta. It was your 4th choice.")
  for student in example().students { expect shows(keys, student.name) == (student.name == "Dana") }
  expect shows("{keys}l", "Dana's wishes")
}

test "q closes the explanation, and doesn't quit" {
  var screen = Screen(example(), "2=s\x1bl")
  expect screen.shows("Private to Amir")
  screen.press("q")
  expect screen.shows("Held by") and not screen.shows("Private to") and not screen.has_quit()
}

test "a letter says so if it counts on added places" {
  keys = "{down}{down}2+l"
  expect shows(keys, "with the trial's added places") and shows(keys, "You have Drone Swarms")
  expect not shows("2+ul", "added places")
}

// Opens a student's letter from the Log, where other students are showing, and scrolls through it.
fn letter_frames(take course: Course, student: Size, size: (Int, Int)) -> List<Frame> {
  var screen = Screen(course, "{down.repeat(student)}3  l", size: size)
  var frames: List<Frame> = [screen.frame]
  for _ in 0..3 {
    screen.press("{down}{down}n1/")
    frames.push(screen.frame)
  }

  frames
}

test "the screen with a letter on it is the same whoever else is in the course" (world: World) {
  set_time_limit(120s)  // Each course draws 80 screens.
  course = course_of(world)
  (student, size) = (each(0..5), each((80, 24), (40, 8)))
  frames = letter_frames(course, student, size)
  expect frames[0].text().contains("Private to {course.students[student].name}")
  expect frames.map(frame => frame.runs())
    == letter_frames(among_strangers(course, student), student + strangers, size)
      .map(frame => frame.runs())
}

// The projects that the letter on the screen points to.
fn pointed_to(take course: Course, keys: Str) -> List<Text> {
  Screen(course, "{keys}l", size: wide).lines().filter(line => line.starts_with("- "))
}

test "l and a save say where there's room, at any step, unless the student has a place by hand" {
  expect pointed_to(example(), each("o", "oe", "{give_ines}x")) == ["- Music Search, with Dr Mehta"]
  expect pointed_to(example(), give_ines).is_empty()
  expect shows("s", "Saved")
  expect saved("students/009-Ines.txt").contains("you'd like.\n- Music Search, with Dr Mehta\n\n")
}

test "the projects with room change with the added places" {
  (quin, sam) = ("/quin\r", "/sam\r")
  more_bees = "2{down}{down}+"
  more_ash = "{down.repeat(5)}+"
  expect pointed_to(roomy(), "{more_bees}{quin}").is_empty()
  expect pointed_to(roomy(), "{more_bees}{sam}") == ["- Owls, with Dr Fox"]
  expect pointed_to(roomy(), "{more_bees}{more_ash}{sam}")
    == ["- Owls, with Dr Fox", "- Moss, with Dr Ash"]
  expect pointed_to(roomy(), "{more_bees}{more_ash}u{each(quin, sam)}")
    == ["- Maps, with Dr Wu", "- Owls, with Dr Fox", "- Ants, with Dr Wu"]
}

test "the arrows reach the end of the longest list of projects" {
  expect Screen(unwanted(201), "l{down.repeat(220)}")
    .shows("- P200, with Dr Wu There are more. Ask the coordinator. How the places were given")
}
