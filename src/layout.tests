// What has to stay in sight on a crowded screen.
import ./allocation { PlaceByHand }
import ./course { Course, Entry, Project, Supervisor }
import ./screens { Change, Changes, Screen, down, how_to_keep, keys_for, left, opening }
import ./sheets/course_sheets
import ./wording
import ./worlds {
  ByHandDraw, Tail, TitleWords, World, all_closed, by_hand_in, course_of, places_of,
}

with screens

test "a dozen added places don't hide who moves" {
  course =
    all_closed(12, "Machine learning for the detection of anomalies in sensor networks, part")
  expect Screen(course, "{opening(12)}4").shows("Student 0 better no place")
}

test "a long list of added places is counted, and the question before a save has all of it" {
  course = all_closed(12, "Machine learning for sensor networks, part")
  keys = "{opening(12)}+4"
  expect Screen(course, keys).shows("Added: 13 extra places. 12 better off")
  expect not Screen(course, "{keys}s").shows("11 +2")
  expect Screen(course, "{keys}s{down.repeat(9)}").shows("11 +2")
}

type Added = Int where 1 <= it <= 20

test "however much is added, the result, the moves and the way to save stay in sight" (
  added: Added,
  title_words: TitleWords,
) {
  set_time_limit(120s)  // Each course draws up to 40 screens.
  var screen = Screen(all_closed(added, "Lengthy ".repeat(title_words).trim()), opening(added))
  result = "{added} better off, 0 worse off."
  expect screen.shows("{result} Student 0: no place → 1st") and screen.shows("1/1 +1 full")

  screen.press("4")
  expect screen.shows(result) and screen.shows("Student 0 better no place")

  screen.press("s")
  expect screen.question().contains("y save n go back") and screen.question().contains(how_to_keep)
}

test "the fullest question before a save still has all of its advice, and its keys" {
  given = List.filled_by(30, id => PlaceByHand { student: id, project: 0 })
  question = Screen(all_closed(30, "Topic"), "{opening(20)}s", given).question()
  expect question.contains("{how_to_keep} 30 places by hand are set aside, and won't be saved.")
  expect question.contains("y save n go back")
}

type SetAsideCount = Int where 1 <= it <= 30

test "the Trial tab and the question before a save lead to every place that's set aside" (
  students: SetAsideCount,
  title_words: TitleWords,
  has_trial: Bool,
) {
  set_time_limit(120s)  // Each course draws up to 120 screens.
  given = List.filled_by(students, student => PlaceByHand { student, project: 0 })
  course = all_closed(students, "Lengthy ".repeat(title_words).trim())
  keys = (if has_trial { opening(1) } else { "" }) + each("4\t", "s")
  var screen = Screen(course, keys, given), seen = ""
  for _ in 0..students * 4 {
    seen.add(screen.words())
    screen.press(down)
  }

  for student in 0..students { expect seen.contains("Student {student}, Lengthy") }
}

const long_title = "River Sensors for Early Warning of Flash Floods in Upland Catchments: Design and Evaluation of a Low-Power Radio Network"

test "a long title doesn't hide who moves, what's set aside or the chosen limit" {
  title = each(long_title, "{long_title} ".repeat(4).first_bytes(400))
  course = course_sheets.parse(
    worlds.example_supervisors,
    worlds.example_projects.replace("River Sensors", title),
    worlds.example_students.replace("River Sensors", title),
  )
  given = by_hand_in(course, "Amir,Music Search")
  var screen = Screen(course, "2+{down}+{down}+", given)
  expect screen.chosen().contains("Drone Swarms")

  screen.press("4")
  expect screen.shows("Chloe better") and screen.shows("Amir, Music Search: the student has")
}

fn with_tails(course: Course, titles: [Tail; 4], people: Tail) -> Course {
  Course.new(
    course.supervisors.map(each => Supervisor { ..each, name: people.after(each.name) }),
    List.filled_by(4, id => {
      Project { ..course.projects[id], name: titles[id].after(course.projects[id].name) }
    }),
    course.students.map(each => Entry {
      name: people.after(each.name),
      projects: each.wishes.map(wish => wish.project),
    }),
  )
}

// `plain` is the course before its names were lengthened.
fn expect_chosen_rows(screen: Screen, plain: Course) {
  (app, chosen, words) = (screen.app, screen.chosen(), screen.words())
  match app.tab {
    :students => {
      student = plain.students[app.followed else panic("there are students")]
      expect chosen.contains(student.name)
      expect student.wishes.is_empty()
        or student.wishes.any(wish => words.contains("{wording.ordinal(wish.choice)} Topic"))
    }
    :places => {
      owner = plain.owners()[app.selected_owner]
      expect chosen.contains(plain.name_of(owner))
      expect chosen.contains("{app.shown().taken(owner)}/{app.course().limit_of(owner)}")
    }
    :log => {
      latest = app.timeline.now.log.last()
      expect chosen.contains(latest.map(it => plain.student_name(it.wish.student)) else "(start)")
    }
    :trial => {
      if app.moves().get(app.selected_move) is some(move) {
        name = plain.students[move.student].name
        expect screen.lines().any(
          line => line.contains(name)
            and line.contains(if move.is_gain() { "better" } else { "worse" })
        )
      }

      if app.allocation().set_aside.get(app.selected_set_aside) is some(aside) {
        panel = words.cut_text("set aside").1 else panic("the panel has a title")
        expect panel.cut_text("Latest application").0
          .contains(plain.students[aside.place.student].name)
      }
    }
  }
}

fn expect_room_in_every_tab(
  plain: Course,
  take course: Course,
  given: [PlaceByHand],
  changes: [Change],
) {
  var screen = Screen(course, by_hand: given)
  expect_chosen_rows(screen, plain)

  // Each tab is seen with and without a notice, and under more than one application.
  in_each_tab = ["1", "2", "3", "4"].flat_map(tab => [tab, "x", down, left].map(key => "{key}"))
  for keys in changes.map(change => keys_for(change, plain)) + in_each_tab {
    screen.press(keys)
    expect_chosen_rows(screen, plain)
  }
}

test "however long the names are, each list and table shows its chosen row" (
  world: World,
  titles: [Tail; 4],
  people: Tail,
  draw: ByHandDraw,
  changes: Changes,
) {
  set_time_limit(120s)  // Each course draws over 20 screens.
  plain = course_of(world)
  expect_room_in_every_tab(plain, with_tails(plain, titles, people), places_of(draw), changes)
}

test "each tab shows its chosen row with moves between long titles, and places set aside" {
  set_time_limit(120s)
  plain = course_sheets.parse(
    "supervisor,limit\nDr 0,3,Qadir,Xenia,Yusuf\nDr 1,0",
    "project,supervisor,limit\nTopic 0,Dr 0,0\nTopic 1,Dr 0,1\nTopic 2,Dr 0,1\nTopic 3,Dr 1,0",
    "student\nQadir,Topic 3,Topic 0,Topic 1\nYusuf,Topic 2\nXenia,Topic 3,Topic 2\nZelda\nWanjiru",
  )
  course = with_tails(plain, [each(Tail.all); 4], each(Tail.all))
  given = List.filled_by(5, student => PlaceByHand { student, project: 1 })
  changes: List<Change> = [:add_place(5), :add_place(1), :take_back(3), :give(0), :add_place(0)]
  expect_room_in_every_tab(plain, course, given, changes)
}
