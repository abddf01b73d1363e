import ../screens { Screen, down, give_ines, saved, shows }
import ../sheets/course_sheets
import ../worlds { by_hand_in }

with screens

test "/ finds a student by part of a name, in any case" {
  expect shows("2/DAN\r", "Dana's wishes")
  expect shows("/ana{down}\r", "Hana's wishes")
  expect shows("/{down}{down}ana\r", "Dana's wishes")
  expect shows("/qqq\r", "Follow which student?")
  expect shows("/dan\x1b", "Amir's wishes") and not shows("/dan\x1b", "Follow which student?")
}

test "/ finds a student by their name as the sheet spaces it" {
  name = "Ann{each(" ", "  ", "\u{a0}", "\u{3000}")}Lee"
  course =
    course_sheets.parse("supervisor,limit", "project,supervisor,limit", "student\nBo\n{name}")
  expect Screen(course, "/{name}\r").shows("Following Ann Lee")
}

test "a Turkish name is loaded and found in any case, and saved as the class list spells it" {
  course = course_sheets.parse(
    worlds.example_supervisors.replace("Ines", "İPEK IŞIK"),
    worlds.example_projects,
    worlds.example_students.replace("Ines", "İpek Işık"),
  )
  expect Screen(course, "/{each("ipek", "ışık", "IŞIK")}\r").shows("Following İpek Işık")

  given = by_hand_in(course, "ipek ışık,MUSİC SEARCH")
  var screen = Screen(course, by_hand: given)
  expect screen.app.notice.is_empty()
  screen.press("s")
  expect shows("{give_ines}s", "allocation-2")
  expect saved("allocation.csv").contains("İpek Işık,Music Search,Dr Mehta,by hand,")
  expect saved("allocation.csv").replace("İpek Işık", "Ines").replace("İpek-Işık", "Ines")
    == Fs.files["allocation-2/allocation.csv"].utf8_lossy()
}
