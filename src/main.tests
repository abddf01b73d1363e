// These tests run the real main on a fake terminal. Time is simulated, so waiting takes no time.
import file_details
import sockets { FakeSignals }
import system { FakeDisk, FakeEnv, FakeLog, FakeStdin, FakeStdout }
import unix { FakeProcess, FakeTerminal }
import ./worlds

fn disk_with_example() -> FakeDisk {
  var disk = FakeDisk.new()
  disk.write_file("term/supervisors.csv", worlds.example_supervisors)
  disk.write_file("term/projects.csv", worlds.example_projects)
  disk.write_file("term/students.csv", worlds.example_students)
  disk
}

with Env = FakeEnv { vars: Map(), arguments: ["term"] },
  Fs, Disk, FileInfo, FileControl = disk_with_example(),
  Log = FakeLog.new(),
  Process = FakeProcess.new(),
  Signals = FakeSignals.new(),
  Stdin = FakeStdin { input: [], stays_open: true },
  Stdout, Console = FakeStdout.new(),
  Terminal = FakeTerminal.new()

// Starts the program, presses these keys, and quits.
fn use_for_a_day(keys: Str) {
  Stdin.after(1s, keys)
  Stdin.after(5s, "q")
  expect main() == 0
}

fn saved(number: Int, file: Str) -> Text {
  path = "term/allocation-{number}/{file}"
  expect Fs.files.has(path)
  Fs.files[path].utf8_lossy()
}

test "README.md's example runs as far as Dana's saved explanation" {
  run_as_written()
  steps = [
    ("\x1b[B".repeat(3), "Following Dana"),
    ("nnnnn", "Dana applies for River Sensors"),
    ("l", "Private to Dana"),
    ("\x1b", "Dana's wishes"),
    ("2+4", "1 better off"),
    ("u", "The limits are as they were loaded."),
    ("og\r", "Ines has Music Search, by hand."),
    ("s", "Saved the final allocation"),
  ]

  // Only changed cells are sent, so Ctrl-L asks for the whole screen after each step.
  for at, (keys, _) in steps {
    Stdin.after(2s * at + 1s, keys)
    Stdin.after(2s * at + 2s, "\x0c")
  }

  Stdin.after(20s, "q")
  expect main() == 0
  for (_, shown) in steps { expect Stdout.out.contains(shown) }
  expect saved(1, "students/004-Dana.txt").starts_with("""
    Your project allocation
    Private to Dana

    You have River Sensors, with Dr Mehta. It was your 4th choice.

    1st choice: Robot Vision, with Dr Okafor
    You held a place, but were displaced in round 1 by the supervisor limit (Dr Okafor, 3 students).
    """)
}

test "q quits, and the terminal is put back" {
  // If the q were lost, the program would rightly keep running.
  run_as_written()
  Stdin.after(1s, " ")
  Stdin.after(2s, "q")
  expect main() == 0 and Terminal.mode is :normal
  expect Stdout.out.contains("Amir applies for Robot Vision")
}

test "Ctrl-C isn't a success" {
  run_as_written()
  Stdin.after(1s, "\x03")
  expect main() == 130
}

test "Ctrl-C neither asks nor saves, even after a place was given by hand" {
  run_as_written()
  Stdin.after(1s, "og\r")
  Stdin.after(2s, "\x03")
  expect main() == 130 and Stdout.out.contains("Ines has Music Search, by hand.")
  expect not Stdout.out.contains("Quit without")
  expect io.list_names("term") == ["projects.csv", "students.csv", "supervisors.csv"]
}

test "the terminal is put back after SIGTERM" {
  run_as_written()  // If the signal were lost, the program would rightly keep running.
  Signals.after(1s, :term)
  _ = main()
  expect Terminal.mode is :normal and Signals.exit_signal == :term
}

test "it says so if there's no terminal" {
  Terminal.attached = false
  expect main() == 1 and Log.lines.any(line => line.contains("can't use the terminal"))
}

test "a missing sheet is named" {
  _ = Fs.files.swap_remove("term/projects.csv")
  expect main() == 1 and Log.lines.any(line => line.contains("term/projects.csv"))
}

test "mistakes in the sheets are listed, and the screen isn't opened" {
  Fs.write_file("term/students.csv", "{worlds.example_students}Kim,Robot Vison\nLee,,Music Search")
  Stdin.after(1s, "q")  // A damaged copy of the sheet may be valid.
  expect main() == 1 and Stdout.out.is_empty()
  expect Log.lines == [
    `missed: students.csv, line 12: "Robot Vison" isn't in projects.csv`,
    "missed: students.csv, line 13: column 2 is blank, where a project should be",
  ]
}

test "a trial is saved in the folder, and the loaded sheets stay as they were" {
  run_as_written()
  use_for_a_day("2+sy")
  expect saved(1, "students/003-Chloe.txt").contains("You have Drone Swarms")
  expect Fs.files["term/supervisors.csv"] == worlds.example_supervisors
  expect Fs.files["term/projects.csv"] == worlds.example_projects
  expect Fs.files["term/students.csv"] == worlds.example_students
}

test "a saved by-hand.csv carries the places over to another day" {
  run_as_written()
  use_for_a_day("og\rs")
  Fs.write_file("term/by-hand.csv", saved(1, "by-hand.csv"))
  use_for_a_day("s")
  expect saved(2, "allocation.csv").contains("Ines,Music Search,Dr Mehta,by hand,")
}

test "raising a limit by its added places, with the saved by-hand.csv, gives the same save" {
  run_as_written()
  use_for_a_day("2+og\rsy")
  Fs.write_file("term/by-hand.csv", saved(1, "by-hand.csv"))
  Fs.write_file("term/supervisors.csv", worlds.example_supervisors.replace("Okafor,3", "Okafor,4"))
  use_for_a_day("s")

  expect saved(2, "allocation.csv").contains("Chloe,Drone Swarms,")
  expect saved(2, "allocation.csv").contains("Ines,Music Search,")
  for path in Fs.files.keys() {
    file = path.strip_prefix("term/allocation-1/") else continue
    expect saved(2, file) == saved(1, file).replace("Dr Okafor,3,1,4", "Dr Okafor,4,0,4")
  }
}

test "a place by hand that was taken back doesn't come back the next day" {
  run_as_written()
  Fs.write_file("term/by-hand.csv", "student,project\nInes,Music Search")
  use_for_a_day("oxs")
  expect saved(1, "by-hand.csv") == "\u{feff}student,project\r\n"

  Fs.write_file("term/by-hand.csv", saved(1, "by-hand.csv"))
  use_for_a_day("s")
  expect saved(2, "allocation.csv").contains("Ines,,,,")
}

test "a save's by-hand.csv has only its headings if the one place is set aside" {
  run_as_written()
  Fs.write_file("term/by-hand.csv", "student,project\nAmir,Music Search")
  use_for_a_day("sy")
  expect saved(1, "by-hand.csv") == "\u{feff}student,project\r\n"
}

test "a student whose loaded place by hand is set aside is still told where there's room" {
  run_as_written()
  Fs.write_file("term/by-hand.csv", "student,project\nInes,Robot Vision")
  use_for_a_day("sy")
  expect saved(1, "students/009-Ines.txt").contains(
    "Tell the coordinator which you'd like.\n- Music Search, with Dr Mehta\n\nHow the places"
  )
}

test "a withdrawal can move another student, and renumber their file, without a warning" {
  run_as_written()
  use_for_a_day("s")
  expect saved(1, "students/003-Chloe.txt").contains("You have Music Search")

  Fs.write_file(
    "term/students.csv",
    worlds.example_students.replace("Ben,Robot Vision,Tiny Compilers\n", ""),
  )
  expect main() == 1
  expect Log.lines == [
    `missed: supervisors.csv, line 2: "Ben" isn't in students.csv`,
    `missed: supervisors.csv, line 3: "Ben" isn't in students.csv`,
  ]

  Fs.write_file("term/supervisors.csv", worlds.example_supervisors.replace(",Ben", ""))
  expect load("term").notice.is_empty()
  use_for_a_day("s")
  expect saved(2, "students/002-Chloe.txt").contains("You have Drone Swarms")
}

test "names that differ by an invisible character are two students" {
  run_as_written()
  Fs.write_file("term/supervisors.csv", "supervisor,limit\nW,2")
  Fs.write_file("term/projects.csv", "project,supervisor,limit\nA,W,1\nB,W,1")
  Fs.write_file("term/students.csv", "student\nAnn,A,B\nAnn\u{200b},A,B")
  use_for_a_day("s")
  expect saved(1, "students/001-Ann.txt").contains("You have A, with W.")
  expect saved(1, "students/002-Ann\u{200b}.txt").contains("You have B, with W.")
}

test "a heading may be in capitals, but not with a dotted İ" {
  run_as_written()
  rows = worlds.example_supervisors.trim_prefix("supervisor,limit")
  Fs.write_file("term/supervisors.csv", "SUPERVISOR,LIMIT{rows}")
  use_for_a_day("")

  Fs.write_file("term/supervisors.csv", "SUPERVİSOR,LİMİT{rows}")
  expect main() == 1
  expect Log.lines == [
    "missed: supervisors.csv, line 1: the first row has to begin with the headings supervisor,limit",
  ]
}

test "a mistake in by-hand.csv is listed, and the screen isn't opened" {
  run_as_written()
  Fs.write_file("term/by-hand.csv", "student,project\nInes,Chess")
  expect main() == 1 and Stdout.out.is_empty()
  expect Log.lines == [`missed: by-hand.csv, line 2: "Chess" isn't in projects.csv`]
}

test "a by-hand.csv that can't be read isn't taken for a missing one" {
  run_as_written()
  Fs.files["term/by-hand.csv"] = [0xff]
  expect main() == 1 and Log.lines.any(line => line.contains("term/by-hand.csv"))
}

test "a sheet that's a link out of the folder is refused in plain words" {
  run_as_written()
  sheet = each(Sheet.all)
  Fs.write_file("elsewhere.csv", sheet.headings)
  _ = Fs.files.swap_remove("term/{sheet.file}")
  file_details.make_symlink("../elsewhere.csv", "term/{sheet.file}")
  expect main() == 1 and Stdout.out.is_empty()
  expect Log.lines == [
    "missed: {sheet.file} is a link to a file outside the folder. Put a copy of that file in its place.",
  ]
}

test "a link within the folder loads, and isn't said to be outside if its file can't be read" {
  run_as_written()
  io.rename("term/students.csv", "term/class.csv")
  file_details.make_symlink("class.csv", "term/students.csv")
  use_for_a_day("s")
  expect saved(1, "allocation.csv").contains("Dana,River Sensors,")

  file_details.chmod("term/class.csv", 0)
  expect main() == 1 and Log.lines == [`missed: "term/students.csv": access is denied`]
}

test "a by-hand.csv that's a broken link within the folder is taken for none" {
  run_as_written()
  file_details.make_symlink("allocation-1/by-hand.csv", "term/by-hand.csv")
  expect load("term").notice.is_empty()
  use_for_a_day("e\x0c")  // Only changed cells are sent, so Ctrl-L asks for the whole screen.
  expect Stdout.out.contains("9 of 10 placed") and Log.lines.is_empty()
}

test "links that form a loop are reported" {
  run_as_written()
  file_details.make_symlink("by-hand.csv", "term/by-hand.csv")
  expect main() == 1
    and Log.lines == [`missed: "term/by-hand.csv": the path or the operation is invalid`]
}
