import unicode
import ./allocation { Gift }
import ./course { Course, Entry, Project, Supervisor }
import ./screens {
  Change, Changes, Screen, down, follow_dana, give_ines, give_sam_then_raj, how_to_keep, keys_for,
  left, opening, right, saved, shows, wide,
}
import ./sheets
import ./worlds {
  Gifts, Tail, TitleWords, World, all_closed, by_hand_in, course_of, crowded, example, gifts_of,
}

with screens

test "the arrows step through each application, provisional place and displacement" {
  expect shows("", "Nobody has applied yet.")
  expect shows(right, "Amir applies for Robot Vision (1st choice), ranked 6th by Dr Okafor.")
  expect shows(right, "the place is held for now")
  expect shows(
    "    ",
    "Amir (ranked 6th) is displaced from Robot Vision by the project limit (Robot Vision, 2 places).",
  )
  expect shows(
    "      ",
    "Dana (ranked 5th) is displaced from Robot Vision by the supervisor limit (Dr Okafor, 3 students).",
  )
  expect shows("]]", "Refused by the project limit (Robot Vision, 2 places).")
  expect shows("  {left}", "Round 1 of 4 · application 1 of 20")
}

test "the brackets stop at the end of each round" {
  expect shows(" ]", "Round 1 of 4 · application 10 of 20")
  expect shows("]]", "Round 2 of 4 · application 15 of 20")
  expect shows(each("]][", "] ["), "application 10 of 20")
}

test "stepping stops at both ends" {
  expect shows(each(left, "[", "eb"), "application 0 of 20")
  expect shows(each("e", "e ", "e]"), "Finished in round 4 · 9 of 10 placed")
}

test "n and p go between the applications that involve the followed student" {
  expect shows("{follow_dana}n", "Dana applies for Robot Vision")
  expect shows("{follow_dana}nn", "Dana (ranked 5th) is displaced")
  expect shows("{follow_dana}nnn", "Dana applies for Drone Swarms")
  expect shows("{follow_dana}nnnp", "Dana (ranked 5th) is displaced")
  expect shows("{follow_dana}nnnnnn", "Finished")
  expect shows("{follow_dana}npp", "Nobody has applied yet.")
}

test "a dozen added places don't hide who moves" {
  course =
    all_closed(12, "Machine learning for the detection of anomalies in sensor networks, part")
  expect Screen(course, "{opening(12)}4").shows("Student 0 better no place")
}

test "a long list of added places is counted, and the question before a save has all of it" {
  course = all_closed(12, "Machine learning for sensor networks, part")
  keys = "{opening(12)}+4"
  expect Screen(course, keys).shows("Added: 13 extra places. 12 better off")
  expect not Screen(course, "{keys}s").shows("11 +2")
  expect Screen(course, "{keys}s{down.repeat(9)}").shows("11 +2")
}

type Added = Int where 1 <= it <= 20

test "however much is added, the result, the moves and the way to save stay in sight" (
  added: Added,
  title_words: TitleWords,
) {
  set_time_limit(120s)  // Each course draws up to 40 screens.
  var screen = Screen(all_closed(added, "Lengthy ".repeat(title_words).trim()), opening(added))
  result = "{added} better off, 0 worse off."
  expect screen.shows("{result} Student 0: no place → 1st") and screen.shows("1/1 +1 full")

  screen.press("4")
  expect screen.shows(result) and screen.shows("Student 0 better no place")

  screen.press("s")
  expect screen.question().contains("y save n go back") and screen.question().contains(how_to_keep)
}

test "a notice lasts until the next key, but outlasts a redraw" {
  expect not shows("2-{down}", "no added place") and shows("2-\x0c", "no added place")
}

test "she's warned at the start if a supervisor left out a student who wants their project" {
  course = sheets.parse(
    "supervisor,limit\nDr Ng,1,Ann",
    "project,supervisor,limit\nMaps,Dr Ng,1",
    "student\nAnn,Maps\nBo,Maps\nCy,Maps\nDi",
  )
  expect Screen(course)
    .shows("2 wishes have no rank (Dr Ng didn't rank Bo). Unranked students come last")
  expect not shows("", "no rank")
}

test "she's warned at the start if a pasted row has left a student without their wishes" {
  course = sheets.parse(
    "supervisor,limit\nDr Ng,2,Ann",
    "project,supervisor,limit\nMaps,Dr Ng,1\nBees,Dr Ng,1",
    "student,1st,2nd\nAnn,Maps\nKim\tBees\tMaps",
  )
  expect Screen(course).shows(`1 student has no wishes ("Kim Bees Maps")`)
  expect not shows("", "no wishes")
}

test "rows with the wrong separator don't push the other warnings off the first screen" {
  titles = List.filled_by(6, id => "Machine learning approaches to the detection of topic {id}")
  course = sheets.parse(
    "supervisor,limit\nW,5",
    "project,supervisor,limit" + titles.map(title => "\n{title},W,1").join(""),
    "student,1st\nAnn,{titles[0]}" + List.filled_by(3, id => "\nS{id};{titles.join(";")}").join(""),
  )
  given = sheets.parse_by_hand(course, "student,project" + each("", "\nAnn,{titles[1]}"))
  words = Screen(course, by_hand: given).words()

  expect words.contains(`3 students have no wishes ("S0;Machine learning`)
  expect words.contains("and will get no place.") and words.contains("Nobody has applied yet.")
  expect words.contains(
    "1 wish has no rank (W didn't rank Ann). Unranked students come last, in the order of students.csv."
  )
  expect words.contains("1 place by hand is set aside. The Trial tab says why.") == (given.size > 0)
}

type Typing = commas | semicolons | tabs | spaces | one_cell

test "however the rows are typed, she's told how many students came out with no wishes" (
  world: World,
  typings: [Typing; 5],
) {
  meant = course_of(world)
  var students_csv = "student,1st", without_wishes = 0
  for id, student in meant.students {
    cells = [student.name] + student.wishes.map(wish => meant.projects[wish.project].name)
    students_csv.add(match typings[id] {
      :commas => "\n{cells.join(",")}"
      :semicolons => "\n{cells.join(";")}"
      :tabs => "\n{cells.join("\t")}"
      :spaces => "\n{cells.join(" ")}"
      :one_cell => "\n\"{cells.join(",")}\""
    })

    if typings[id] is not :commas or student.wishes.is_empty() { without_wishes += 1 }
  }

  project_rows = meant.projects.map(project => "\n{project.name},Dr Ng,1").join("")
  course = sheets.parse(
    "supervisor,limit\nDr Ng,1",
    "project,supervisor,limit{project_rows}",
    students_csv,
  )
  screen = Screen(course)
  if without_wishes == 0 {
    expect not screen.shows("no wishes")
  } else {
    expect screen.shows("{without_wishes.with_noun("student has", "students have")} no wishes")
  }
}

test "a place by hand counts at the end, and is marked" {
  expect shows(give_ines, "10 of 10 placed")
  expect Screen(example(), give_ines).class_list() == ["Ines by hand"]
  expect shows(give_ines, "Has Music Search, with Dr Mehta, by hand.")
  expect shows("{give_ines}2", "Dr Mehta 4/4 full")
  expect shows("{give_ines}2", "Music Search 2/2 full 0 Chloe, Ines (by hand)")
  expect shows(
    "{give_ines}2{down.repeat(each(6, 8))}\r",
    "Ines (ranked 4th), for Music Search (by hand)",
  )
  expect shows("{give_ines}bl", "You have Music Search, with Dr Mehta. The coordinator gave")
}

test "earlier steps and the Log don't show a place by hand" {
  expect Screen(example(), "{give_ines}{left}").class_list() == ["Ines 2nd"]
  expect shows("{give_ines}{left}2", "Music Search 1/2")
  keys = each("{left}1", "{left}2", "{left}2{down.repeat(8)}\r", "3")
  expect Screen(example(), "{give_ines}{keys}", size: wide).lines()[1..]
    == Screen(example(), "oe{keys}", size: wide).lines()[1..]
}

test "x takes back the followed student's place by hand, and no other" {
  expect shows("{give_ines}x", "9 of 10 placed")
  expect shows("{give_ines}/dana\rx", "Dana has no place by hand to take back.")
  expect Screen(crowded(), "{give_sam_then_raj}x").class_list()
    == ["Quin no place", "Raj no place", "Sam by hand"]
}

test "a place by hand is set aside while its student has a matched place" {
  keys = "{give_ines}2{down.repeat(7)}+"
  expect shows(keys, "Ines: no place → 2nd River Sensors. 1 place by hand is set aside.")
  expect shows(keys, "Music Search 1/2")
  expect shows("{keys}4", "Ines better no place 2nd River Sensors")
  expect shows("{keys}4", "Ines, Music Search: the student has a matched place")
  expect shows("{keys}1", "A place by hand on Music Search is set aside: the student has a")
  expect shows("{keys}u1", "Has Music Search, with Dr Mehta, by hand.")
  expect shows("{keys}{each("ux", "xu")}", "9 of 10 placed")

  expect Screen(example(), "{keys}s")
    .question()
    .contains("River Sensors +1 Ines, Music Search: the student has a matched place")
  expect Fs.files.is_empty()
  expect shows("{keys}sy", "Saved") and saved("by-hand.csv").lines()[1..].is_empty()
  expect saved("allocation.csv").contains("Ines,River Sensors,Dr Mehta,2,")
}

fn set_aside_after(take course: Course, keys: Str) -> List<Text> {
  Screen(course, "{keys}4", size: wide).lines().filter(line => line.contains(": the "))
}

test "places by hand give way to the matching, the latest first, and stand again after u" {
  keys = "{give_sam_then_raj}2{down}+"
  expect set_aside_after(crowded(), keys) == ["Raj, Maps: the supervisor is full"]
  expect Screen(crowded(), "{keys}1").class_list() == ["Raj no place", "Sam by hand"]
  expect set_aside_after(crowded(), "{keys}+")
    == ["Sam, Maps: the supervisor is full", "Raj, Maps: the student has a matched place"]
  expect set_aside_after(crowded(), "{keys}+u").is_empty()
  expect Screen(crowded(), "{keys}+us").shows("Saved")
  expect saved("by-hand.csv").lines()[1..] == ["Sam,Maps", "Raj,Maps"]
}

test "a place that's set aside is still the student's one, and stands when another is taken back" {
  keys = "{give_sam_then_raj}2{down}+"
  expect Screen(crowded(), "{keys}g").shows("Raj already has a place by hand")
  expect Screen(crowded(), "{keys}/sam\rx").shows("is taken back. Raj's now stands.")
}

test "a save asks about a place that's set aside, even with no added places" {
  // The place is given on an added one, which is then taken away.
  var course = crowded()
  course.set_limit(:supervisor(0), 1)
  keys = "2+og\ru"
  expect set_aside_after(course, keys) == ["Quin, Maps: the supervisor is full"]
  expect Screen(course, "{keys}s").shows("Quin, Maps: the supervisor is full")
  expect Screen(course, "{keys}sn").shows("1 of 4 placed") and Fs.files.is_empty()
}

type SetAsideCount = Int where 1 <= it <= 30

test "the Trial tab and the question before a save lead to every place that's set aside" (
  students: SetAsideCount,
  title_words: TitleWords,
  has_trial: Bool,
) {
  set_time_limit(120s)  // Each course draws up to 120 screens.
  given = List.filled_by(students, student => Gift { student, project: 0 })
  course = all_closed(students, "Lengthy ".repeat(title_words).trim())
  keys = (if has_trial { opening(1) } else { "" }) + each("4\t", "s")
  var screen = Screen(course, keys, given), seen = ""
  for _ in 0..students * 4 {
    seen.add(screen.words())
    screen.press(down)
  }

  for student in 0..students { expect seen.contains("Student {student}, Lengthy") }
}

const long_title = "River Sensors for Early Warning of Flash Floods in Upland Catchments: Design and Evaluation of a Low-Power Radio Network"

test "a long title doesn't hide who moves, what's set aside or the chosen limit" {
  title = each(long_title, "{long_title} ".repeat(4).first_bytes(400))
  course = sheets.parse(
    worlds.example_supervisors,
    worlds.example_projects.replace("River Sensors", title),
    worlds.example_students.replace("River Sensors", title),
  )
  given = by_hand_in(course, "Amir,Music Search")
  var screen = Screen(course, "2+{down}+{down}+", given)
  expect screen.chosen().contains("Drone Swarms")

  screen.press("4")
  expect screen.shows("Chloe better") and screen.shows("Amir, Music Search: the student has")
}

test "loaded places that can't stand are set aside, and the first screen says how many" {
  given = by_hand_in(crowded(), "Pia,Maps\nQuin,Bees\nSam,Maps\nRaj,Maps")
  expect Screen(crowded(), by_hand: given).shows("2 places by hand are set aside.")
  expect Screen(crowded(), "4", given)
    .shows("Pia, Maps: the student has a matched place Quin, Bees: the project is full")
  expect Screen(crowded(), "e", given).shows("3 of 4 placed")
  expect Screen(crowded(), "2e", given).shows("1st Pia Maps 2/3 0 Raj (by hand), Sam (by hand)")
  expect not Screen(crowded(), "q", given).shows("Quit without")
  expect Screen(crowded(), "xq", given).shows("Quit without")
  expect not Screen(crowded(), by_hand: by_hand_in(crowded(), "Sam,Maps")).shows("set aside")
}

test "the first screen doesn't say that a student with a place by hand will have none" {
  expect Screen(crowded(), by_hand: by_hand_in(crowded(), "Sam,Maps"))
    .shows("will get no place from the matching.")
  expect Screen(crowded(), by_hand: by_hand_in(crowded(), "Raj,Maps")).shows("will get no place.")
}

test "the fullest question before a save still has all of its advice, and its keys" {
  given = List.filled_by(30, id => Gift { student: id, project: 0 })
  question = Screen(all_closed(30, "Topic"), "{opening(20)}s", given).question()
  expect question.contains("{how_to_keep} 30 places by hand are set aside, and won't be saved.")
  expect question.contains("y save n go back")
}

fn with_tails(course: Course, titles: [Tail; 4], people: Tail) -> Course {
  Course.new(
    course.supervisors.map(each => Supervisor { ..each, name: people.after(each.name) }),
    List.filled_by(4, id => {
      Project { ..course.projects[id], name: titles[id].after(course.projects[id].name) }
    }),
    course.students.map(each => Entry {
      name: people.after(each.name),
      projects: each.wishes.map(wish => wish.project),
    }),
  )
}

// `plain` is the course before its names were lengthened.
fn expect_chosen_rows(screen: Screen, plain: Course) {
  (app, chosen, words) = (screen.app, screen.chosen(), screen.words())
  match app.tab {
    :students => {
      student = plain.students[app.followed else panic("there are students")]
      expect chosen.contains(student.name)
      expect student.wishes.is_empty()
        or student.wishes.any(wish => words.contains("{wording.ordinal(wish.choice)} Topic"))
    }
    :places => {
      owner = plain.owners()[app.selected_owner]
      expect chosen.contains(plain.name_of(owner))
      expect chosen.contains("{app.shown().taken(owner)}/{app.course().limit_of(owner)}")
    }
    :log => {
      latest = app.timeline.now.log.last()
      expect chosen.contains(latest.map(it => wording.student_name(plain, it.wish)) else "(start)")
    }
    :trial => {
      if app.moves().get(app.selected_move) is some(move) {
        name = plain.students[move.student].name
        expect screen.lines().any(
          line => line.contains(name)
            and line.contains(if move.is_gain() { "better" } else { "worse" })
        )
      }

      if app.allocation().set_aside.get(app.selected_set_aside) is some(aside) {
        panel = words.cut_text("set aside").1 else panic("the panel has a title")
        expect panel.cut_text("Latest application").0
          .contains(plain.students[aside.gift.student].name)
      }
    }
  }
}

fn expect_room_in_every_tab(plain: Course, take course: Course, given: [Gift], changes: [Change]) {
  var screen = Screen(course, by_hand: given)
  expect_chosen_rows(screen, plain)

  // Each tab is seen with and without a notice, and under more than one application.
  in_each_tab = ["1", "2", "3", "4"].flat_map(tab => [tab, "x", down, left].map(key => "{key}"))
  for keys in changes.map(change => keys_for(change, plain)) + in_each_tab {
    screen.press(keys)
    expect_chosen_rows(screen, plain)
  }
}

test "however long the names are, each list and table shows its chosen row" (
  world: World,
  titles: [Tail; 4],
  people: Tail,
  gifts: Gifts,
  changes: Changes,
) {
  set_time_limit(120s)  // Each course draws over 20 screens.
  plain = course_of(world)
  expect_room_in_every_tab(plain, with_tails(plain, titles, people), gifts_of(gifts), changes)
}

test "each tab shows its chosen row with moves between long titles, and places set aside" {
  set_time_limit(120s)
  plain = sheets.parse(
    "supervisor,limit\nDr 0,3,Qadir,Xenia,Yusuf\nDr 1,0",
    "project,supervisor,limit\nTopic 0,Dr 0,0\nTopic 1,Dr 0,1\nTopic 2,Dr 0,1\nTopic 3,Dr 1,0",
    "student\nQadir,Topic 3,Topic 0,Topic 1\nYusuf,Topic 2\nXenia,Topic 3,Topic 2\nZelda\nWanjiru",
  )
  course = with_tails(plain, [each(Tail.all); 4], each(Tail.all))
  given = List.filled_by(5, student => Gift { student, project: 1 })
  changes: List<Change> = [:add_place(5), :add_place(1), :take_back(3), :give(0), :add_place(0)]
  expect_room_in_every_tab(plain, course, given, changes)
}

test "however long the names are, each warning is shown to its last word" (tails: [Tail; 5]) {
  names = List.filled_by(5, id => tails[id].after("Name{id}"))
  course = Course.new(
    [Supervisor { name: names[4], limit: 2, ranking: [] }],
    [Project { name: "Maps", supervisor: 0, limit: 2 }],
    List.filled_by(4, id => Entry { name: names[id], projects: if id == 3 { [0] } else { [] } })
      + [Entry { name: "Di", projects: [] }],
  )
  given = [Gift { student: 3, project: 0 }, Gift { student: 4, project: 0 }]
  screen = Screen(course, by_hand: given)
  warnings = screen.words().cut_text("1 place by hand is set aside. The Trial tab says why. ").1
    else panic("the first warning is missing")

  expect warnings.starts_with("4 students have no wishes (")
  expect warnings.contains("and others), and will get no place from the matching. 1 wish has no")
  expect warnings.contains("). Unranked students come last, in the order of students.csv.")
  expect screen.chosen().contains("Name0")

  // A line may break anywhere in a name. One that's 31 columns wide has a wide 30th character.
  for name in names {
    start = unicode.truncate(name, 31, ellipsis: "")
    expect warnings.replace(" ", "").contains(start.replace(" ", ""))
  }
}

type Choices = List<u8> where it.size <= 30

fn explore(take course: Course, size: (Int, Int), choices: Choices, given: [Gift] = []) {
  var screen = Screen(course, by_hand: given, size: size)
  for choice in choices {
    screen.press_any(choice)
    app = screen.app
    expect app.timeline.now.course == app.timeline.whole.course
    expect app.timeline.now.log == app.timeline.whole.log[..app.timeline.position()]
    expect app.as_loaded.course.value == course

    var without_additions = copy app.course()
    for addition in app.additions() {
      without_additions.set_limit(addition.owner, course.limit_of(addition.owner))
    }

    expect without_additions == course
  }
}

test "whatever is pressed, the step on screen belongs to the run that would be saved" (
  world: World,
  choices: Choices,
) {
  explore(course_of(world), (80, 24), choices)
}

test "the step on screen belongs to the saved run with any places by hand and any screen size" (
  world: World,
  gifts: Gifts,
  size: (u8, u8),
  choices: Choices,
) {
  explore(course_of(world), (Int(size.0) / 2, Int(size.1) / 6), choices, gifts_of(gifts))
}

test "a screen of any size can be drawn" (columns: u8, rows: u8, choices: Choices) {
  explore(example(), (Int(columns) / 2, Int(rows) / 6), choices)
}

test "every key works on every tab of an empty course" {
  keys = "{each("1", "2", "3", "4")}{down} {left}][npbe+-uogxl\r/\r\x1b"
  expect Screen(Course.new([], [], []), keys).shows("No student has a wish")
}
