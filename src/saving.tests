import sim
import system { FakeDisk, FakeLog }
import tasks
import unix { FakeProcess }
import ./allocation { PlaceByHand }
import ./course { Entry, Project, Supervisor }
import ./sheets/by_hand_sheet
import ./sheets/course_sheets
import ./worlds {
  World, allocation_of, among_strangers, course_of, crowded, delayed, example, strangers, vacated,
}

fn disk_with_folder() -> FakeDisk {
  var disk = FakeDisk.new()
  disk.write_file("term/students.csv", "as loaded")
  disk
}

with Fs, Disk, FileInfo, FileControl = disk_with_folder(),
  Log = FakeLog.new(),
  Process = FakeProcess.new()

fn rows_of(text: Str) -> List<Str> { text.trim_prefix("\u{feff}").lines() }

// Whether this folder has exactly the files that saving the course gives.
fn holds_whole(folder: Str, course: Course) -> Bool {
  expected = contents(allocation_of(course), course)
  file_count(folder) == expected.size
    and expected.all(
      ((file, text)) => Fs.files.get("term/{folder}/{file}") is some(saved) and saved == text.bytes
    )
}

fn file_count(folder: Str) -> Int {
  Fs.files.count((path, _) => path.starts_with("term/{folder}/"))
}

test "the sheets have the allocation and each limit that was responsible" {
  allocation = allocation_of(vacated())
  expect rows_of(places(allocation)) == [
    "student,project,supervisor,choice,explanation",
    "Ann,,,,students/001-Ann.txt",
    "Bo,,,,students/002-Bo.txt",
    "Cy,Bees,Dr Ng,1,students/003-Cy.txt",
  ]
  expect rows_of(applications(allocation.matching)) == [
    "round,student,choice,project,result,displaced student,displaced from,limit,limit of",
    "1,Ann,1,Maps,held,,,,",
    "1,Bo,1,Maps,held,Ann,Maps,project,Maps",
    "1,Cy,1,Bees,held,Bo,Maps,supervisor,Dr Ng",
  ]
  expect rows_of(applications(allocation_of(example()).matching))
    .has("2,Dana,2,Drone Swarms,refused,,,supervisor,Dr Okafor")
}

test "the sheets have each application's own round, and the places that were really taken" {
  allocation = allocation_of(delayed())
  expect rows_of(applications(allocation.matching))[4..] == [
    "2,Bo,2,Maps,held,Ann,Maps,project,Maps",
    "3,Ann,2,Bees,refused,,,project,Bees",
    "4,Ann,3,Ants,refused,,,supervisor,Dr Oz",
  ]
  expect rows_of(limits(allocation, delayed()))[1..] == [
    "supervisor,Dr Ng,3,0,2",
    "project,Maps,1,0,1",
    "project,Bees,1,0,1",
    "supervisor,Dr Oz,0,0,0",
    "project,Ants,1,0,0",
  ]
}

test "added places are kept apart from the loaded limits" {
  var tried = vacated()
  tried.set_limit(:supervisor(0), 2)
  expect rows_of(limits(allocation_of(tried), vacated())) == [
    "kind,name,loaded limit,added places,taken",
    "supervisor,Dr Ng,1,1,2",
    "project,Maps,1,0,1",
    "project,Bees,1,0,1",
  ]
}

test "a place by hand is saved, and changes just the files that concern it" {
  before = Map.of_pairs(contents(allocation_of(example()), example()))
  after = Map.of_pairs(
    contents(allocation_of(example(), [PlaceByHand { student: 8, project: 5 }]), example())
  )
  expect after.keys().filter(file => before.get(file) != after[file]) == [
    "allocation.csv", "limits.csv", "by-hand.csv", "students/009-Ines.txt",
    "supervisors/003-Dr-Mehta.txt",
  ]
  expect rows_of(before["by-hand.csv"]) == ["student,project"]
  expect rows_of(after["by-hand.csv"]) == ["student,project", "Ines,Music Search"]
  expect rows_of(after["allocation.csv"])
    .has("Ines,Music Search,Dr Mehta,by hand,students/009-Ines.txt")
  expect rows_of(after["limits.csv"]).last_items(3)
    == ["supervisor,Dr Mehta,4,0,4", "project,River Sensors,2,0,2", "project,Music Search,2,0,2"]
  expect after["supervisors/003-Dr-Mehta.txt"].contains("You have 4 students")
  expect after["supervisors/003-Dr-Mehta.txt"].contains(
    "Music Search has 2 students, with a limit of 2. That limit turned away 0 applications.\n- Chloe\n- Ines\n"
  )
}

test "only the places by hand that stand are saved, in the order given" {
  matched = PlaceByHand { student: 0, project: 1 }
  given = [PlaceByHand { student: 3, project: 1 }, matched, PlaceByHand { student: 2, project: 1 }]
  expect rows_of(by_hand(allocation_of(crowded(), given)))
    == ["student,project", "Sam,Maps", "Raj,Maps"]
  expect contents(allocation_of(crowded(), [matched]), crowded())
    == contents(allocation_of(crowded()), crowded())
}

const name_parts: List<Text> = ["'", "=", "-", "+", "@", ",", ";", "\"", "a b", "é", "007", "true"]

type NamePart = Int where 0 <= it < 12
type OddName = List<NamePart> where 1 <= it.size <= 4

test "a saved by-hand.csv loads again, whatever the names" (parts: OddName) {
  name = parts.map(part => name_parts[part]).join("")
  names: List<Text> = [name, "'{name}"]  // A save may write the first as the second.
  course = Course.new(
    [Supervisor { name: "Dr Ng", limit: 2, ranking: [] }],
    names.map(title => Project { name: title, supervisor: 0, limit: 1 }),
    names.map(student => Entry { name: student, projects: [] }),
  )

  given = [PlaceByHand { student: 1, project: 0 }, PlaceByHand { student: 0, project: 1 }]
  expect by_hand_sheet.parse_all(course, by_hand(allocation_of(course, given))) == given
}

test "each person's file has their own letter" {
  course = example()
  _ = save("term", allocation_of(course), course)
  for id, student in course.students {
    letter = io.read_text("term/allocation-1/students/{(id + 1).zero_pad(3)}-{student.name}.txt")
    expect letter.contains("Private to {student.name}\n")
  }

  expect io.read_text("term/allocation-1/supervisors/003-Dr-Mehta.txt")
    .contains("Private to Dr Mehta")
}

fn saved_letter(course: Course, student: Size) -> Text {
  file = letter_file("students", student, course.students[student].name)
  (_, text) = contents(allocation_of(course), course).first_where(((path, _)) => path == file)
    else panic("each student has a file")
  text
}

test "a saved letter is the same whoever else is in the course" (world: World) {
  course = course_of(world)
  for student in 0..course.students.size {
    expect saved_letter(course, student)
      == saved_letter(among_strangers(course, student), student + strangers)
  }
}

test "odd names can't choose a path, share a file or run as a formula" {
  course = course_sheets.parse(
    "supervisor,limit",
    "project,supervisor,limit",
    "student\n../../x\nx\n=1+1\nZoë O'Neil\n{"é".repeat(300)}",
  )
  _ = save("term", allocation_of(course), course)
  expect io.list_names("term/allocation-1/students")
    == ["001-x.txt", "002-x.txt", "003-1-1.txt", "004-Zoë-O-Neil.txt", "005-{"é".repeat(100)}.txt"]
  expect io.read_text("term/allocation-1/allocation.csv").contains("'=1+1")
}

test "a later save gets a higher number, and leaves the rest alone" {
  expect save("term", allocation_of(vacated()), vacated()) == "allocation-1"
  expect save("term", allocation_of(example()), example()) == "allocation-2"
  expect holds_whole("allocation-1", vacated()) and holds_whole("allocation-2", example())
  expect Fs.files["term/students.csv"] == "as loaded"
  expect next_name(["allocation-9", "allocation-10", "allocation-old"]) == "allocation-11"
}

test "whatever fails, a save is whole or isn't there, and one that succeeded survives" {
  // One student is few enough files for every fault to be tried.
  course = course_sheets.parse("supervisor,limit", "project,supervisor,limit", "student\nAnn")
  simulate(() => sim.with_crashes(() => {
    _ = save("term", allocation_of(course), course) catch _ { return }
    Log.line("saved")
  }))

  Disk.restart(Sim.below(9))
  folders = io.list_names("term").filter(name => name.starts_with("allocation-"))
  expect folders.all(folder => holds_whole(folder, course))
  expect Log.lines.is_empty() or not folders.is_empty()
  expect Fs.files["term/students.csv"] == "as loaded"
}

test "two saves at once never share a folder" {
  courses = [vacated(), example()]
  simulate(only: [], () => {
    names = tasks.map(courses, course => {
      name = save("term", allocation_of(course), course) catch _ { return none }
      some(name)
    })

    expect names.any(name => name is not none)
    for at, name in names {
      if name is some(folder) { expect holds_whole(folder, courses[at]) }
    }
  })
}
