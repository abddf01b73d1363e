// Runs the view with no terminal, and reads back what it shows.
import unicode
import extra/term_ui as ui
import extra/tui { Frame }
import ./allocation { PlaceByHand }
import ./app { App }
import ./course { Course }
import ./view
import ./worlds { example }

with screens

pub const down = "\x1b[B"
pub const home = "\x1b[H"
pub const right = "\x1b[C"
pub const left = "\x1b[D"

// Keys for the example.
pub const follow_dana = "\x1b[B\x1b[B\x1b[B"
pub const give_ines = "og\r"

// Keys for `worlds.crowded`.
pub const give_sam_then_raj = "o/sam\rg\r/raj\rg\r"

// The keys that add a place to each of the first projects.
pub fn opening(projects: Size) -> Text { "2" + "{down}+".repeat(projects) }

// What she may do to a World.
type LimitRow = Int where 0 <= it < 6
type Student = Int where 0 <= it < 5
pub type Change = add_place(LimitRow) | give(Student) | take_back(Student)
pub type Changes = List<Change> where it.size <= 6

pub fn keys_for(change: Change, course: Course) -> Text {
  match change {
    :add_place(row) => "2{home}{down.repeat(row)}+"
    :give(student) => "/{course.students[student].name}\rg\r"
    :take_back(student) => "/{course.students[student].name}\rx"
  }
}

// The advice in the question before a save.
pub const how_to_keep =
  "They're forgotten when you quit. To keep them, raise these limits in the sheets."

// This is large enough for nothing to wrap.
pub const wide: (Int, Int) = (160, 30)

pub type Screen { pub readonly app: App, session: ui.Session, pub readonly frame: Frame }

// Starts the program on this course and these places by hand, and presses these keys.
pub fn Screen.new(
  take course: Course,
  keys: Str = "",
  by_hand: [PlaceByHand] = [],
  size: (Int, Int) = (80, 24),
) -> Screen {
  var screen = Screen {
    app: App.new(course, by_hand),
    session: ui.Session.new(size),
    frame: Frame.new(size),
  }

  screen.press(keys)
  screen
}

pub fn Screen.press(edit self, keys: Str) {
  @session.send_keys(keys, uses_alt: false)
  @draw()
}

// Sends one of the keys and clicks that the screen is listening for.
pub fn Screen.press_any(edit self, choice: u8) {
  events = @session.active_events()
  @session.send_event(events[choice % events.size])
  @draw()
}

fn Screen.draw(edit self) {
  @frame =
    @session.render((edit provider) => with ui.View = edit provider { view.show(edit @app, ".") })
}

pub fn Screen.has_quit(self) -> Bool { @session.has_quit() }

fn without_borders(text: Str) -> Text { text.replace("│", " ").words().list().join(" ") }

// The screen's words with single spaces, and a right-hand panel's after all the others.
pub fn Screen.words(self) -> Text {
  var main_side = "", right_side = ""
  for line in @frame.text().lines() {
    (first, second) = line.cut_text("││")
    main_side.add("{first} ")
    right_side.add("{second else ""} ")
  }

  without_borders((main_side + right_side).replace("┃", " "))
}

// Whether the screen has this text, however it's wrapped.
pub fn Screen.shows(self, text: Str) -> Bool { @words().contains(text) }

// The same, for the example after these keys.
pub fn shows(keys: Str, text: Str) -> Bool { Screen(example(), keys).shows(text) }

// The screen's lines, without borders or extra spaces.
pub fn Screen.lines(self) -> List<Text> { @frame.text().lines().map(line => without_borders(line)) }

// The text of whatever is highlighted.
pub fn Screen.chosen(self) -> Text { ui.highlighted_text(@frame) }

// The rows of the Students tab's list, such as "Dana 4th".
pub fn Screen.class_list(self) -> List<Text> {
  @frame.text()
    .lines()
    .filter(line => line.contains("││"))
    .map(line => without_borders(line.cut_text("││").0))
    .filter(row => not row.is_empty())
}

// The words in the columns that a question covers, without those of the tab on either side of it.
pub fn Screen.question(self) -> Text {
  @frame.text()
    .lines()
    .map(line => unicode.first_graphemes(line, 64).trim_prefix(unicode.first_graphemes(line, 16)))
    .join(" ")
    .words()
    .list()
    .join(" ")
}

// A file from the first save.
pub fn saved(file: Str) -> Text { Fs.files["allocation-1/{file}"].utf8_lossy() }
