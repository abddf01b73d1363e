import unicode
import ./allocation { PlaceByHand }
import ./course { Course, Entry, Project, Supervisor }
import ./screens { Screen, shows }
import ./sheets/by_hand_sheet
import ./sheets/course_sheets
import ./worlds { Tail, World, by_hand_in, course_of, crowded }

with screens

test "she's warned at the start if a supervisor left out a student who wants their project" {
  course = course_sheets.parse(
    "supervisor,limit\nDr Ng,1,Ann",
    "project,supervisor,limit\nMaps,Dr Ng,1",
    "student\nAnn,Maps\nBo,Maps\nCy,Maps\nDi",
  )
  expect Screen(course)
    .shows("2 wishes have no rank (Dr Ng didn't rank Bo). Unranked students come last")
  expect not shows("", "no rank")
}

test "she's warned at the start if a pasted row has left a student without their wishes" {
  course = course_sheets.parse(
    "supervisor,limit\nDr Ng,2,Ann",
    "project,supervisor,limit\nMaps,Dr Ng,1\nBees,Dr Ng,1",
    "student,1st,2nd\nAnn,Maps\nKim\tBees\tMaps",
  )
  expect Screen(course).shows(`1 student has no wishes ("Kim Bees Maps")`)
  expect not shows("", "no wishes")
}

test "the first screen doesn't say that a student with a place by hand will have none" {
  expect Screen(crowded(), by_hand: by_hand_in(crowded(), "Sam,Maps"))
    .shows("will get no place from the matching.")
  expect Screen(crowded(), by_hand: by_hand_in(crowded(), "Raj,Maps")).shows("will get no place.")
}

type Typing = commas | semicolons | tabs | spaces | one_cell

test "however the rows are typed, she's told how many students came out with no wishes" (
  world: World,
  typings: [Typing; 5],
) {
  meant = course_of(world)
  var students_csv = "student,1st", without_wishes = 0
  for id, student in meant.students {
    cells = [student.name] + student.wishes.map(wish => meant.projects[wish.project].name)
    students_csv.add(match typings[id] {
      :commas => "\n{cells.join(",")}"
      :semicolons => "\n{cells.join(";")}"
      :tabs => "\n{cells.join("\t")}"
      :spaces => "\n{cells.join(" ")}"
      :one_cell => "\n\"{cells.join(",")}\""
    })

    if typings[id] is not :commas or student.wishes.is_empty() { without_wishes += 1 }
  }

  project_rows = meant.projects.map(project => "\n{project.name},Dr Ng,1").join("")
  course = course_sheets.parse(
    "supervisor,limit\nDr Ng,1",
    "project,supervisor,limit{project_rows}",
    students_csv,
  )
  screen = Screen(course)
  if without_wishes == 0 {
    expect not screen.shows("no wishes")
  } else {
    expect screen.shows("{without_wishes.with_noun("student has", "students have")} no wishes")
  }
}

test "rows with the wrong separator don't push the other warnings off the first screen" {
  titles = List.filled_by(6, id => "Machine learning approaches to the detection of topic {id}")
  course = course_sheets.parse(
    "supervisor,limit\nW,5",
    "project,supervisor,limit" + titles.map(title => "\n{title},W,1").join(""),
    "student,1st\nAnn,{titles[0]}" + List.filled_by(3, id => "\nS{id};{titles.join(";")}").join(""),
  )
  given = by_hand_sheet.parse_all(course, "student,project" + each("", "\nAnn,{titles[1]}"))
  words = Screen(course, by_hand: given).words()

  expect words.contains(`3 students have no wishes ("S0;Machine learning`)
  expect words.contains("and will get no place.") and words.contains("Nobody has applied yet.")
  expect words.contains(
    "1 wish has no rank (W didn't rank Ann). Unranked students come last, in the order of students.csv."
  )
  expect words.contains("1 place by hand is set aside. The Trial tab says why.") == (given.size > 0)
}

test "however long the names are, each warning is shown to its last word" (tails: [Tail; 5]) {
  names = List.filled_by(5, id => tails[id].after("Name{id}"))
  course = Course.new(
    [Supervisor { name: names[4], limit: 2, ranking: [] }],
    [Project { name: "Maps", supervisor: 0, limit: 2 }],
    List.filled_by(4, id => Entry { name: names[id], projects: if id == 3 { [0] } else { [] } })
      + [Entry { name: "Di", projects: [] }],
  )
  given = [PlaceByHand { student: 3, project: 0 }, PlaceByHand { student: 4, project: 0 }]
  screen = Screen(course, by_hand: given)
  warnings = screen.words().cut_text("1 place by hand is set aside. The Trial tab says why. ").1
    else panic("the first warning is missing")

  expect warnings.starts_with("4 students have no wishes (")
  expect warnings.contains("and others), and will get no place from the matching. 1 wish has no")
  expect warnings.contains("). Unranked students come last, in the order of students.csv.")
  expect screen.chosen().contains("Name0")

  // A line may break anywhere in a name. One that's 31 columns wide has a wide 30th character.
  for name in names {
    start = unicode.truncate(name, 31, ellipsis: "")
    expect warnings.replace(" ", "").contains(start.replace(" ", ""))
  }
}
