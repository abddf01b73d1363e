// Reads the places by hand from by-hand.csv.
import csv
import ../allocation { PlaceByHand }
import ../course { Course, StudentId }
import ../names
import ./named { Index, read_sheet }
import ./rows { Invalid, Mistake, Row, read_rows }
import ./separators { first_separator }

// Whether this cell has this name, as it's typed or as it's saved.
spec fn has_name(row: Row, column: Size, name: Str) -> Bool {
  names.key(name) == names.key(row.cell(column))
    or names.key(name) == names.key(csv.unescape_formula(row.cell(column)))
}

spec fn gives_place(row: Row, course: Course, place: PlaceByHand) -> Bool {
  place.student < course.students.size
    and place.project < course.projects.size
    and has_name(row, 0, course.students[place.student].name)
    and has_name(row, 1, course.projects[place.project].name)
}

// Every place in the sheet, in the order of its rows. Which of them stand isn't known yet.
pub fn parse_all(course: Course, text: Str) -> List<PlaceByHand> {
  claim if succeeds { result.all_distinct(place => place.student) }

  // There's one for each row below the headings, with the student and the project that it names.
  claim if succeeds {
    rows = read_rows(:by_hand, text, first_separator(text))[1..]
    result.size == rows.size and every at, place in result { gives_place(rows[at], course, place) }
  }

  var mistakes = List<Mistake>(), all_by_hand = List<PlaceByHand>(), lines = Map<StudentId, Size>()
  sheet = read_sheet(:by_hand, text, first_separator(text), edit mistakes)
  students = Index(:students, course.students.map(student => student.name))
  projects = Index(:projects, course.projects.map(project => project.name))
  spec was_read = mistakes.is_empty()
  for at, row in sheet.rows {
    invariant every place in all_by_hand { lines.has(place.student) }
    invariant if mistakes.is_empty() {
      was_read
        and all_by_hand.size == at
        and every done, place in all_by_hand { gives_place(sheet.rows[done], course, place) }
    }

    student = look_up_saved(students, row, 0, edit mistakes) else continue
    project = look_up_saved(projects, row, 1, edit mistakes) else continue
    if lines.get(student) is some(earlier) {
      mistakes.push(row.repeats(earlier))
    } else {
      lines[student] = row.line
      all_by_hand.push(PlaceByHand { student, project })
    }
  }

  if not mistakes.is_empty() {
    fail Invalid { mistakes: mistakes.sorted_by(mistake => mistake.line) }
  }

  all_by_hand
}

// A save puts ' before a name that a spreadsheet would run as a formula. A typed name may begin
// with a ' of its own.
fn look_up_saved(among: Index, row: Row, column: Size, edit mistakes: List<Mistake>) -> Size? {
  among.find(csv.unescape_formula(row.cell(column))) else among.look_up(row, column, edit mistakes)
}
