import ../worlds { example }
import ./course_sheets

test "places by hand are read in order, with separators and names as in the other sheets" {
  text = "\u{feff}Student,Project\r\n INES ,music  search,a note\r\n,\r\n\"Ben\",Robot Vision,\r\n"
  expect parse_all(example(), text.replace(",", each(",", ";", "\t")))
    == [PlaceByHand { student: 8, project: 5 }, PlaceByHand { student: 1, project: 0 }]
  expect parse_all(example(), "student,project").is_empty()
}

fn mistakes_in(text: Str, course: Course = example()) -> List<Text> {
  _ = parse_all(course, text) catch e {
    return e.mistakes.map(mistake => "{mistake.sheet.file} {mistake.line}: {mistake.message}")
  }

  []
}

test "a by-hand.csv is refused with the line of each mistake" {
  expect mistakes_in("student,project\nines,music search\nInes,Drone Swarms")
    == [`by-hand.csv 3: "Ines" is already on line 2`]
  expect mistakes_in("student,project\nInes,Chess")
    == [`by-hand.csv 2: "Chess" isn't in projects.csv`]
  expect mistakes_in("student,project\nKim,Music Search\nInes\n,Music Search\nBen,,Music Search")
    == [
      `by-hand.csv 2: "Kim" isn't in students.csv`,
      "by-hand.csv 3: column 2 is blank, where a project should be",
      "by-hand.csv 4: the student has no name",
      "by-hand.csv 5: column 2 is blank, where a project should be",
    ]
  expect mistakes_in(each("", "Ines,Music Search"))
    == ["by-hand.csv 1: the first row has to begin with the headings student,project"]
}

test "a name in by-hand.csv may be as it's typed or as it's saved, but not both" {
  course = course_sheets.parse(
    "supervisor,limit\nDr Ng,1\nDr Oz,1",
    "project,supervisor,limit\nMaps,Dr Ng,1\nBees,Dr Oz,0\n",
    "student\n=x\n'007",
  )
  expect parse_all(
    course,
    "student,project\n{each("'007", "''007")},Maps\n{each("=x", "'=x")},Bees",
  ) == [PlaceByHand { student: 1, project: 0 }, PlaceByHand { student: 0, project: 1 }]
  expect mistakes_in("student,project\n=x,Maps\n'=x,Bees", course)
    == [`by-hand.csv 3: "'=x" is already on line 2`]
}
