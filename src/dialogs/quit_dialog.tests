import ../screens { Screen, down, give_ines, saved, shows }
import ../worlds { example }

with screens

test "q asks first if a place has been given or taken back since the last save" {
  keys = give_ines + each("", "x", "sx", "2+sn")
  expect shows("{keys}q", "Quit without saving?") and not Screen(example(), "{keys}q").has_quit()
  expect Screen(example(), "{keys}qy").has_quit()
  expect not Screen(example(), "{keys}qn").has_quit()
    and not shows("{keys}q{each("n", "\x1b")}", "Quit without")
}

test "q doesn't ask after a save, or after keys that gave and took nothing" {
  expect Screen(example(), each("{give_ines}s", "{give_ines}sg", "og\x1b", "ox", "g", "2+") + "q")
    .has_quit()
}

test "q doesn't ask about a place by hand that was set aside at the last save and stands again" {
  var screen = Screen(example(), "{give_ines}2{down.repeat(7)}+sy")
  expect saved("allocation.csv").contains("Ines,River Sensors,")
  expect saved("by-hand.csv") == "\u{feff}student,project\r\n"

  screen.press("u1")
  expect screen.shows("Has Music Search, with Dr Mehta, by hand.")
  screen.press("q")
  expect screen.has_quit()
}

test "q still asks after a save that failed" {
  Fs.free_bytes = 100
  expect shows("{give_ines}sq", "Quit without saving?")
}
