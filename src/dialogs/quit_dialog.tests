import ../screens { Screen, give_ines, shows }
import ../worlds { example }

with screens

test "q asks first if a place has been given or taken back since the last save" {
  keys = give_ines + each("", "x", "sx", "2+sn")
  expect shows("{keys}q", "Quit without saving?") and not Screen(example(), "{keys}q").has_quit()
  expect Screen(example(), "{keys}qy").has_quit()
  expect not Screen(example(), "{keys}qn").has_quit()
    and not shows("{keys}q{each("n", "\x1b")}", "Quit without")
}

test "q doesn't ask after a save, or after keys that gave and took nothing" {
  expect Screen(example(), each("{give_ines}s", "{give_ines}sg", "og\x1b", "ox", "g", "2+") + "q")
    .has_quit()
}

test "q still asks after a save that failed" {
  Fs.free_bytes = 100
  expect shows("{give_ines}sq", "Quit without saving?")
}
