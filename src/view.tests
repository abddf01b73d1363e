import ./allocation { PlaceByHand }
import ./course { Course }
import ./screens { Screen, down, left, shows }
import ./worlds { ByHandDraw, World, course_of, example, places_of }

with screens

test "a notice lasts until the next key, but outlasts a redraw" {
  expect not shows("2-{down}", "no added place") and shows("2-\x0c", "no added place")
}

type Choices = List<u8> where it.size <= 30

fn explore(take course: Course, size: (Int, Int), choices: Choices, given: [PlaceByHand] = []) {
  var screen = Screen(course, by_hand: given, size: size)
  for choice in choices {
    screen.press_any(choice)
    app = screen.app
    expect app.timeline.now.course == app.timeline.whole.course
    expect app.timeline.now.log == app.timeline.whole.log[..app.timeline.position()]
    expect app.as_loaded.course.value == course

    var without_additions = copy app.course()
    for addition in app.additions() {
      without_additions.set_limit(addition.owner, course.limit_of(addition.owner))
    }

    expect without_additions == course
  }
}

test "whatever is pressed, the step on screen belongs to the run that would be saved" (
  world: World,
  choices: Choices,
) {
  explore(course_of(world), (80, 24), choices)
}

test "the step on screen belongs to the saved run with any places by hand and any screen size" (
  world: World,
  draw: ByHandDraw,
  size: (u8, u8),
  choices: Choices,
) {
  explore(course_of(world), (Int(size.0) / 2, Int(size.1) / 6), choices, places_of(draw))
}

test "a screen of any size can be drawn" (columns: u8, rows: u8, choices: Choices) {
  explore(example(), (Int(columns) / 2, Int(rows) / 6), choices)
}

test "every key works on every tab of an empty course" {
  keys = "{each("1", "2", "3", "4")}{down} {left}][npbe+-uogxl\r/\r\x1b"
  expect Screen(Course.new([], [], []), keys).shows("No student has a wish")
}
