import unicode
import ../allocation { PlaceByHand }
import ../app { students_named }
import ../course { Student, Wish }
import ../worlds { World, course_of }
import ./by_hand_sheet

const supervisors = "supervisor,limit,ranking\nDr Ng,2,Bo,Ann\nDr Oz,1,Ann\n"
const projects = "project,supervisor,limit\nMaps,Dr Ng,1\nBees,Dr Oz,0\n"
const students = "student,1st,2nd\nAnn,Maps\nBo,Bees,Maps\nCy\n"

const expected_supervisors: List<Supervisor> = [
  Supervisor { name: "Dr Ng", limit: 2, ranking: [1, 0] },
  Supervisor { name: "Dr Oz", limit: 1, ranking: [0] },
]

const expected_projects: List<Project> = [
  Project { name: "Maps", supervisor: 0, limit: 1 },
  Project { name: "Bees", supervisor: 1, limit: 0 },
]

const expected_students: List<Student> = [
  Student { name: "Ann", wishes: [Wish { student: 0, choice: 0, project: 0, rank: 1 }] },
  Student {
    name: "Bo",
    wishes: [
      Wish { student: 1, choice: 0, project: 1, rank: none },
      Wish { student: 1, choice: 1, project: 0, rank: 0 },
    ],
  },
  Student { name: "Cy", wishes: [] },
]

fn expect_the_course(course: Course) {
  expect course.supervisors == expected_supervisors
  expect course.projects == expected_projects
  expect course.students == expected_students
}

fn mistakes_in(
  supervisors_csv: Str = supervisors,
  projects_csv: Str = projects,
  students_csv: Str = students,
) -> List<Text> {
  _ = parse(supervisors_csv, projects_csv, students_csv) catch e {
    return e.mistakes.map(mistake => "{mistake.sheet.file} {mistake.line}: {mistake.message}")
  }

  []
}

test "each wish carries its supervisor's rank of the student" {
  expect_the_course(parse(supervisors, projects, students))
}

test "a spreadsheet's marks, separators, blank cells and stray spaces don't matter" {
  untidy = "\u{feff}Student,First,Second,\r\n Ann ,MAPS,,\r\n,,,\r\n\r\n\"Bo\",bees, Maps\r\nCy,,,"
  separator = each(",", ";", "\t")
  expect_the_course(
    parse(supervisors, projects.replace("Dr Ng", "dr  ng"), untidy.replace(",", separator))
  )
}

test "a comma in a name isn't taken for the separator when there's only one heading" {
  sheet = each(
    "student\nLee, Ann;Maps\nYu, Bo;Bees;Maps",
    "student\n\"Lee, Ann\"\tMaps\n\"Yu, Bo\"\tBees\tMaps",
    "student\n\"Oz, Cy\"\nAnn Lee\tMaps\nBo Yu\tBees\tMaps",
  )
  course = parse("supervisor,limit\nDr Ng,2\nDr Oz,1", projects, sheet)
  expect course.students.last_items(2).map(student => student.wishes.map(wish => wish.project))
    == [[0], [1, 0]]
}

test "any course is read back from its sheets" (world: World) {
  course = course_of(world)
  var supervisors_csv = "supervisor,limit", projects_csv = "project,supervisor,limit"
  var students_csv = "student"
  for supervisor in course.supervisors {
    supervisors_csv.add("\n{supervisor.name},{supervisor.limit}")
    for student in supervisor.ranking { supervisors_csv.add(",{course.students[student].name}") }
  }

  for project in course.projects {
    projects_csv.add(
      "\n{project.name},{course.supervisors[project.supervisor].name},{project.limit}"
    )
  }

  for student in course.students {
    students_csv.add("\n{student.name}")
    for wish in student.wishes { students_csv.add(",{course.projects[wish.project].name}") }
  }

  expect parse(supervisors_csv, projects_csv, students_csv) == course
}

test "a class list with one heading still has its mistakes reported" {
  separator = each(",", ";", "\t")
  expect mistakes_in(students_csv: "student\nAnn{separator}Mops\nBo")
    == ["students.csv 2: \"Mops\" isn't in projects.csv"]
}

type Mark = Int where 0 <= it <= 3

// What may come between the two words of a name.
const marks: List<Text> = [" ", ", ", "; ", ","]

// Cells are quoted only where they have to be, unless `quotes_all`.
fn sheet_of(rows: [List<Text>], separator: Str, quotes_all: Bool) -> Text {
  rows
    .map(
      cells => cells
        .map(cell => if quotes_all or cell.contains(separator) { "\"{cell}\"" } else { cell })
        .join(separator)
    )
    .join("\n")
}

test "every student's wishes are read, whatever the separator, the headings and the names" (
  world: World,
  student_marks: [Mark; 5],
  project_marks: [Mark; 4],
  quotes_all: Bool,
) {
  separator = each(",", ";", "\t")
  titles = List.filled_by(4, id => "Topic{marks[project_marks[id]]}{id}")
  var project_rows: List<List<Text>> = [["project", "supervisor", "limit"]]
  for title in titles { project_rows.push([title, "Dr Ng", "1"]) }

  // Someone has a wish, since otherwise the sheet has no separator to find.
  var class_rows = List<List<Text>>()
  for id, student in course_of(world).students {
    name: List<Text> = ["{student.name}{marks[student_marks[id]]}J"]
    class_rows.push(name + student.wishes.map(wish => titles[wish.project]))
  }

  class_rows.push(["Last", titles[0]])
  headings: List<List<Text>> = if each(true, false) { [["student"]] } else { [["student", "1st"]] }
  course = parse(
    "supervisor,limit\nDr Ng,1",
    sheet_of(project_rows, each(",", ";"), quotes_all),
    sheet_of(headings + class_rows, separator, quotes_all),
  )

  expect course.students.size == class_rows.size
  for id, student in course.students {
    expect student.name == class_rows[id][0]
    expect student.wishes.map(wish => titles[wish.project]) == class_rows[id][1..]
  }
}

test "a sheet without its headings is refused, so that its first row isn't lost" {
  expect mistakes_in(students_csv: each("Ann,Maps\n", ""))
    == ["students.csv 1: the first row has to begin with the headings student"]
  expect mistakes_in(projects_csv: "project,limit,supervisor\n")
    == ["projects.csv 1: the first row has to begin with the headings project,supervisor,limit"]
}

test "names have to be there, printable and different" {
  expect mistakes_in(students_csv: "{students}ANN\n,Maps\nD\x1b[2J\n") == [
    "students.csv 5: \"ANN\" is already on line 2",
    "students.csv 6: the student has no name",
    "students.csv 7: the student's name has a control character in it",
  ]
}

fn mistakes_in_class(first: Str, second: Str) -> List<Text> {
  mistakes_in(
    "supervisor,limit\nW,2",
    "project,supervisor,limit\nA,W,1\nB,W,1",
    "student\n{first},A,B\n{second},A,B",
  )
}

test "I, ı, İ and i are one letter in the class list, but other accents make another name" {
  (first, second) = each(("Işık", "IŞIK"), ("İpek", "ipek"), ("Sıla", "Sila"))
  expect mistakes_in_class(first, second) == ["students.csv 3: \"{second}\" is already on line 2"]
  expect mistakes_in_class("Zoe", "Zoé").is_empty()
}

test "nobody can be listed in both capitals and small letters, in any alphabet" {
  for code in 0..0x20000 {  // No later character has a case.
    char = Char.of(u32(code)) else continue
    name = "A{char}"
    if unicode.upper(name) == name and unicode.lower(name) == "a{char}" { continue }
    for other in [unicode.upper(name), unicode.lower(name), unicode.nfd(name)] {
      expect mistakes_in_class(name, other) == ["students.csv 3: \"{other}\" is already on line 2"]
    }
  }
}

// Each row has the ways to write one letter.
const spellings: List<List<Text>> = [
  ["i", "I", "ı", "İ", "I\u{307}", "i\u{307}"],
  ["í", "Í", "ı\u{301}", "İ\u{301}"],
  ["į", "Į", "ı\u{328}", "İ\u{328}"],
  ["î", "Î"],
  ["z", "Z"],
  ["ż", "Ż", "z\u{307}"],
]

type Letter = Int where 0 <= it < 6
type Word = List<Letter> where 1 <= it.size <= 3

fn spell(word: Word, way: u8) -> Text {
  var name = "N"
  for at, letter in word {
    name.add(spellings[letter][(Int(way) + at) % spellings[letter].size])
  }

  name
}

test "two names are the same just if their letters are" (one: Word, other: Word, ways: [u8; 2]) {
  second = each(one, other)
  expect mistakes_in_class(spell(one, ways[0]), spell(second, ways[1])).size == Int(one == second)
}

test "each sheet and the search may spell a name their own way" (word: Word, ways: [u8; 9]) {
  typed = ways.map(way => spell(word, way))
  course = parse(
    "supervisor,limit\nDr {typed[0]},1,\"Lee, {typed[1]}\"",
    "project,supervisor,limit\nOn {typed[2]},Dr {typed[3]},1",
    "student\nLee, {typed[4]};On {typed[5]}",
  )
  expect course.supervisors == [Supervisor { name: "Dr {typed[0]}", limit: 1, ranking: [0] }]
  expect course.projects == [Project { name: "On {typed[2]}", supervisor: 0, limit: 1 }]
  wish = Wish { student: 0, choice: 0, project: 0, rank: 0 }
  expect course.students == [Student { name: "Lee, {typed[4]}", wishes: [wish] }]

  expect by_hand_sheet.parse_all(course, "student;project\nLee, {typed[6]};On {typed[7]}")
    == [PlaceByHand { student: 0, project: 0 }]
  expect students_named(course, typed[8]) == [0]
}

test "a wish with another kind of i decides the separator only if nothing loads without it" {
  (titles, class_list) = ("project,supervisor,limit\nIşık,W,1", "student\n\"Oz, Cy\"\nAnn;IŞIK")
  expect parse("supervisor,limit\nW,1", titles, class_list).students[1].name == "Ann;IŞIK"
  expect parse("supervisor,limit\nW,1,Ann", titles, class_list).students[1].wishes.size == 1

  // If neither way loads, Ann isn't among the mistakes, since the second way finds her.
  expect mistakes_in("supervisor,limit\nW,1,Ann,Di", titles, class_list)
    == [`supervisors.csv 2: "Di" isn't in students.csv`]
}

test "every wrong reference is reported at once" {
  expect mistakes_in(
    "{supervisors}Dr Po,1,Ann,Di,ann\n",
    "{projects}Ants,Dr Who,1\n",
    "{students}Ed,Mops,,Bees,Bees\n",
  )
    == [
      "supervisors.csv 4: \"Di\" isn't in students.csv",
      "supervisors.csv 4: \"ann\" is listed twice",
      "projects.csv 4: \"Dr Who\" isn't in supervisors.csv",
      "students.csv 5: \"Mops\" isn't in projects.csv",
      "students.csv 5: column 3 is blank, where a project should be",
      "students.csv 5: \"Bees\" is listed twice",
    ]
}

test "a limit is a whole number that isn't negative" {
  limit = each("", "-1", "1.5", "two", "99999999999999999999")
  expect mistakes_in(projects_csv: "{projects}Ants,Dr Ng,{limit}\n")
    == ["projects.csv 4: the limit has to be a number of places, and not \"{limit}\""]
  expect mistakes_in(supervisors_csv: "{supervisors}Dr Po,{limit}\n").size == 1
}

test "broken quoting is reported with its line" {
  found = mistakes_in(students_csv: "{students}\"Di,Maps\n")
  expect found.size == 1 and found[0].starts_with("students.csv 5: ")
}
