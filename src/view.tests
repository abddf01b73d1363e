// A Session runs the view with no terminal.
import extra/tui { Frame }
import ./worlds { example }

const down = "\x1b[B"
const right = "\x1b[C"
const left = "\x1b[D"

fn render(edit session: ui.Session, edit app: App) -> Frame {
  session.render((edit provider) => with ui.View = edit provider { show(edit app) })
}

fn frame_after(keys: Str) -> Frame {
  var app = App.new(example()), session = ui.Session.new((80, 24))
  session.send_keys(keys)
  render(edit session, edit app)
}

// Whether the example's screen has this text after these keys, whatever its spacing and wrapping.
fn shows(keys: Str, text: Str) -> Bool {
  frame_after(keys).text().replace("│", " ").words().list().join(" ").contains(text)
}

test "the arrows step through each application, provisional place and displacement" {
  expect shows("", "Nobody has applied yet.")
  expect shows(right, "Amir applies for Robot Vision (1st choice), ranked 6th by Dr Okafor.")
  expect shows(right, "the place is held for now")
  expect shows(
    "    ",
    "Amir (ranked 6th) is displaced from Robot Vision by the project limit (Robot Vision, 2 places).",
  )
  expect shows(
    "      ",
    "Dana (ranked 5th) is displaced from Robot Vision by the supervisor limit (Dr Okafor, 3 students).",
  )
  expect shows("]]", "Refused by the project limit (Robot Vision, 2 places).")
  expect shows("  {left}", "Round 1 of 4 · application 1 of 20")
}

test "the brackets stop at the end of each round" {
  expect shows(" ]", "Round 1 of 4 · application 10 of 20")
  expect shows("]]", "Round 2 of 4 · application 15 of 20")
  expect shows(each("]][", "] ["), "application 10 of 20")
}

test "stepping stops at both ends" {
  expect shows(each(left, "[", "eb"), "application 0 of 20")
  expect shows(each("e", "e ", "e]"), "Finished in round 4 · 9 of 10 placed")
}

test "moving in the log moves the matching" {
  expect shows("{down}{down}", "Ben applies for Robot Vision")
  expect ui.highlighted_text(frame_after("   ")).contains("Chloe")
}
