// Reads a Course from the coordinator's three spreadsheets, and any places by hand from a fourth.
import csv
import ../allocation { PlaceByHand }
import ../course { Course, Entry, Project, StudentId, Supervisor, is_preference }
import ../names
import ./rows { Invalid, Mistake, Row, Sheet, has_headings, read_rows }
import ./separators { class_list_separator, first_separator }

// A sheet's rows below its header, and the position of each by its name's key.
type Named { sheet: Sheet, rows: List<Row>, ids: Map<Text, Size> }
  claim every key, id in @ids { id < @rows.size and names.key(@rows[id].cell(0)) == key }
  claim every id, row in @rows { @ids.get(names.key(row.cell(0))) == id }

// Whether this cell has the name that the row at `id` begins with.
spec fn refers_to(row: Row, column: Size, among: [Row], id: Size) -> Bool {
  id < among.size and names.key(row.cell(column)) == names.key(among[id].cell(0))
}

// Whether the rest of a row names just these, in this order.
spec fn lists(row: Row, first_column: Size, among: [Row], ids: [Size]) -> Bool {
  ids.size == max(row.cells.size - first_column, 0)
    and every column in first_column..row.cells.size {
      refers_to(row, column, among, ids[column - first_column])
    }
}

spec fn gives_supervisor(row: Row, students: [Row], supervisor: Supervisor) -> Bool {
  supervisor.name == row.cell(0)
    and row.cell(1).to_int() == supervisor.limit
    and lists(row, 2, students, supervisor.ranking)
}

spec fn gives_project(row: Row, supervisors: [Row], project: Project) -> Bool {
  project.name == row.cell(0)
    and refers_to(row, 1, supervisors, project.supervisor)
    and row.cell(2).to_int() == project.limit
}

// Whether the course is what these rows say, with none left out or out of order.
spec fn gives_course(supervisors: [Row], projects: [Row], students: [Row], course: Course) -> Bool {
  course.supervisors.size == supervisors.size
    and course.projects.size == projects.size
    and course.students.size == students.size
    and every id, row in supervisors { gives_supervisor(row, students, course.supervisors[id]) }
    and every id, row in projects { gives_project(row, supervisors, course.projects[id]) }
    and every id, row in students {
      student = course.students[id]
      student.name == row.cell(0)
        and lists(row, 1, projects, student.wishes.map(wish => wish.project))
    }
}

spec fn is_read_from(
  supervisors_csv: Str,
  projects_csv: Str,
  students_csv: Str,
  class_separator: csv.Separator,
  course: Course,
) -> Bool {
  read_rows(:supervisors, supervisors_csv, first_separator(supervisors_csv)) returns supervisors
    and read_rows(:projects, projects_csv, first_separator(projects_csv)) returns projects
    and read_rows(:students, students_csv, class_separator) returns students
    and supervisors.size > 0
    and projects.size > 0
    and students.size > 0
    and gives_course(supervisors[1..], projects[1..], students[1..], course)
}

pub fn parse(supervisors_csv: Str, projects_csv: Str, students_csv: Str) -> Course {
  // What's loaded is what the cells below the headings say.
  // - Splitting the text into cells, and that good sheets are accepted, are only tested.
  claim if succeeds {
    any is_any_i in [false, true] {
      separator = class_list_separator(students_csv, projects_csv, is_any_i)
      is_read_from(supervisors_csv, projects_csv, students_csv, separator, result)
    }
  }

  claim if succeeds { result.projects.all_distinct(project => project.name) }

  // A wish that matches its title only by another kind of i mustn't change how sheets are split if
  // they load without it, since letters may have gone out from that reading.
  strict = class_list_separator(students_csv, projects_csv, is_any_i: false)
  parse_with(supervisors_csv, projects_csv, students_csv, strict) catch _ {
    loose = class_list_separator(students_csv, projects_csv, is_any_i: true)
    parse_with(supervisors_csv, projects_csv, students_csv, loose)
  }
}

fn parse_with(
  supervisors_csv: Str,
  projects_csv: Str,
  students_csv: Str,
  class_separator: csv.Separator,
) -> Course {
  claim if succeeds {
    is_read_from(supervisors_csv, projects_csv, students_csv, class_separator, result)
  }

  claim if succeeds { result.projects.all_distinct(project => project.name) }

  var mistakes = List<Mistake>()
  supervisor_sheet =
    read_sheet(:supervisors, supervisors_csv, first_separator(supervisors_csv), edit mistakes)
  project_sheet = read_sheet(:projects, projects_csv, first_separator(projects_csv), edit mistakes)
  student_sheet = read_sheet(:students, students_csv, class_separator, edit mistakes)

  // If a sheet couldn't be read, every name from it would look unknown.
  if not mistakes.is_empty() { fail Invalid { mistakes } }

  supervisors = read_supervisors(supervisor_sheet, student_sheet, edit mistakes)
  projects = read_projects(project_sheet, supervisor_sheet, edit mistakes)
  entries = read_entries(student_sheet, project_sheet, edit mistakes)
  if not mistakes.is_empty() { fail Invalid { mistakes } }
  Course.new(supervisors, projects, entries)
}

// Whether this cell has this name, as it's typed or as it's saved.
spec fn has_name(row: Row, column: Size, name: Str) -> Bool {
  names.key(name) == names.key(row.cell(column))
    or names.key(name) == names.key(csv.unescape_formula(row.cell(column)))
}

spec fn gives_place(row: Row, course: Course, place: PlaceByHand) -> Bool {
  place.student < course.students.size
    and place.project < course.projects.size
    and has_name(row, 0, course.students[place.student].name)
    and has_name(row, 1, course.projects[place.project].name)
}

// Every place in the sheet, in the order of its rows. Which of them stand isn't known yet.
pub fn parse_all_by_hand(course: Course, text: Str) -> List<PlaceByHand> {
  claim if succeeds { result.all_distinct(place => place.student) }

  // There's one for each row below the headings, with the student and the project that it names.
  claim if succeeds {
    rows = read_rows(:by_hand, text, first_separator(text))[1..]
    result.size == rows.size and every at, place in result { gives_place(rows[at], course, place) }
  }

  var mistakes = List<Mistake>(), all_by_hand = List<PlaceByHand>(), lines = Map<StudentId, Size>()
  sheet = read_sheet(:by_hand, text, first_separator(text), edit mistakes)
  students = ids_by_name(course.students.map(student => student.name))
  projects = ids_by_name(course.projects.map(project => project.name))
  spec was_read = mistakes.is_empty()
  for at, row in sheet.rows {
    invariant every place in all_by_hand { lines.has(place.student) }
    invariant if mistakes.is_empty() {
      was_read
        and all_by_hand.size == at
        and every done, place in all_by_hand { gives_place(sheet.rows[done], course, place) }
    }

    student = look_up_saved(row, 0, :students, students, edit mistakes) else continue
    project = look_up_saved(row, 1, :projects, projects, edit mistakes) else continue
    if lines.get(student) is some(earlier) {
      mistakes.push(row.repeats(earlier))
    } else {
      lines[student] = row.line
      all_by_hand.push(PlaceByHand { student, project })
    }
  }

  if not mistakes.is_empty() {
    fail Invalid { mistakes: mistakes.sorted_by(mistake => mistake.line) }
  }

  all_by_hand
}

fn ids_by_name(listed: [Text]) -> Map<Text, Size> {
  claim every key, id in result { id < listed.size and names.key(listed[id]) == key }

  var ids = Map<Text, Size>()
  for id, name in listed { ids[names.key(name)] = id }
  ids
}

// A save puts ' before a name that a spreadsheet would run as a formula. A typed name may begin
// with a ' of its own.
fn look_up_saved(
  row: Row,
  column: Size,
  among: Sheet,
  ids: Map<Text, Size>,
  edit mistakes: List<Mistake>,
) -> Size? {
  name = row.cell(column)
  found = ids.get(names.key(csv.unescape_formula(name))) else ids.get(names.key(name))
  if found is none { mistakes.push(row.names_nothing(column, among)) }
  found
}

fn read_supervisors(
  sheet: Named,
  students: Named,
  edit mistakes: List<Mistake>,
) -> List<Supervisor> {
  claim every supervisor in result { is_preference(supervisor.ranking, students.rows.size) }
  claim if mistakes.is_empty() {
    (old mistakes).is_empty()
      and result.size == sheet.rows.size
      and every id, supervisor in result {
        gives_supervisor(sheet.rows[id], students.rows, supervisor)
      }
  }

  var supervisors = List<Supervisor>()
  for at, row in sheet.rows {
    invariant if mistakes.is_empty() {
      (old mistakes).is_empty() and supervisors.size == at and every id, supervisor in supervisors {
        gives_supervisor(sheet.rows[id], students.rows, supervisor)
      }
    }

    ranking = read_list(row, 2, students, edit mistakes)
    limit = read_limit(row, 1, edit mistakes) else continue
    supervisors.push(Supervisor { name: row.cell(0), limit, ranking })
  }

  supervisors
}

fn read_projects(sheet: Named, supervisors: Named, edit mistakes: List<Mistake>) -> List<Project> {
  claim if mistakes.is_empty() {
    (old mistakes).is_empty()
      and result.size == sheet.rows.size
      and every id, project in result { gives_project(sheet.rows[id], supervisors.rows, project) }
  }

  var projects = List<Project>()
  for at, row in sheet.rows {
    invariant if mistakes.is_empty() {
      (old mistakes).is_empty() and projects.size == at and every id, project in projects {
        gives_project(sheet.rows[id], supervisors.rows, project)
      }
    }

    supervisor = look_up(row, 1, supervisors, edit mistakes) else continue
    limit = read_limit(row, 2, edit mistakes) else continue
    projects.push(Project { name: row.cell(0), supervisor, limit })
  }

  projects
}

fn read_entries(sheet: Named, projects: Named, edit mistakes: List<Mistake>) -> List<Entry> {
  claim result.size == sheet.rows.size
  claim every entry in result { is_preference(entry.projects, projects.rows.size) }
  claim if mistakes.is_empty() {
    (old mistakes).is_empty() and every id, entry in result {
      entry.name == sheet.rows[id].cell(0)
        and lists(sheet.rows[id], 1, projects.rows, entry.projects)
    }
  }

  var entries = List<Entry>()
  for row in sheet.rows {
    entries.push(Entry { name: row.cell(0), projects: read_list(row, 1, projects, edit mistakes) })
  }

  entries
}

fn read_sheet(
  sheet: Sheet,
  text: Str,
  separator: csv.Separator,
  edit mistakes: List<Mistake>,
) -> Named {
  claim if mistakes.is_empty() {
    (old mistakes).is_empty()
      and read_rows(sheet, text, separator) returns rows
      and rows.size > 0
      and result.rows == rows[1..]
  }

  var named = Named { sheet, rows: [], ids: Map() }
  rows = read_rows(sheet, text, separator) catch e {
    mistakes.push(Mistake { sheet, line: e.line, message: "{e.kind.message()}" })
    return named
  }

  if not (rows.first() is some(header) and has_headings(header)) {
    message = "the first row has to begin with the headings {sheet.headings}"
    mistakes.push(Mistake { sheet, line: rows.first()?.line else 1, message })
    return named
  }

  for at, row in rows[1..] {
    invariant if mistakes.is_empty() { (old mistakes).is_empty() and named.rows == rows[1..at + 1] }

    name = row.cell(0)
    key = names.key(name)
    if name.is_empty() {
      mistakes.push(row.mistake("the {sheet.noun} has no name"))
    } else if name.chars.any(char => char.is_unsafe_to_print()) {
      mistakes.push(row.mistake("the {sheet.noun}'s name has a control character in it"))
    } else if named.ids.get(key) is some(earlier) {
      mistakes.push(row.repeats(named.rows[earlier].line))
    } else {
      named.rows.push(row)
      named.ids[key] = named.rows.size - 1
    }
  }

  named
}

fn read_limit(row: Row, column: Size, edit mistakes: List<Mistake>) -> Size? {
  if row.cell(column).to_int() is some(number) and Size.of(number) is some(limit) { return limit }
  mistakes.push(
    row.mistake("the limit has to be a number of places, and not \"{row.cell(column)}\"")
  )
  none
}

fn look_up(row: Row, column: Size, among: Named, edit mistakes: List<Mistake>) -> Size? {
  if among.ids.get(names.key(row.cell(column))) is some(id) { return id }
  mistakes.push(row.names_nothing(column, among.sheet))
  none
}

// Reads the rest of a row as names in order of preference.
fn read_list(
  row: Row,
  first_column: Size,
  among: Named,
  edit mistakes: List<Mistake>,
) -> List<Size> {
  claim is_preference(result, among.rows.size)
  claim if mistakes.is_empty() {
    (old mistakes).is_empty() and lists(row, first_column, among.rows, result)
  }

  var ids = Set<Size>()
  for column in first_column..row.cells.size {
    invariant if mistakes.is_empty() {
      (old mistakes).is_empty()
        and ids.size == column - first_column
        and every done in first_column..column {
          refers_to(row, done, among.rows, ids.key_at(done - first_column))
        }
    }

    id = look_up(row, column, among, edit mistakes) else continue
    if not ids.add(id) {
      mistakes.push(row.mistake("\"{row.cell(column)}\" is listed twice"))
    }
  }

  ids.keys()
}
