// Reads a Course from the coordinator's three spreadsheets.
import csv
import ../course { Course, Entry, Project, Supervisor, is_preference }
import ../names
import ./named { Named, read_sheet }
import ./rows { Invalid, Mistake, Row, read_rows }
import ./separators { class_list_separators, first_separator }

// Whether this cell has the name that the row at `id` begins with.
spec fn refers_to(row: Row, column: Size, among: [Row], id: Size) -> Bool {
  id < among.size and names.key(row.cell(column)) == names.key(among[id].cell(0))
}

// Whether the rest of a row names just these, in this order.
spec fn lists(row: Row, first_column: Size, among: [Row], ids: [Size]) -> Bool {
  ids.size == max(row.cells.size - first_column, 0)
    and every column in first_column..row.cells.size {
      refers_to(row, column, among, ids[column - first_column])
    }
}

spec fn gives_supervisor(row: Row, students: [Row], supervisor: Supervisor) -> Bool {
  supervisor.name == row.cell(0)
    and row.cell(1).to_int() == supervisor.limit
    and lists(row, 2, students, supervisor.ranking)
}

spec fn gives_project(row: Row, supervisors: [Row], project: Project) -> Bool {
  project.name == row.cell(0)
    and refers_to(row, 1, supervisors, project.supervisor)
    and row.cell(2).to_int() == project.limit
}

// Whether the course is what these rows say, with none left out or out of order.
spec fn gives_course(supervisors: [Row], projects: [Row], students: [Row], course: Course) -> Bool {
  course.supervisors.size == supervisors.size
    and course.projects.size == projects.size
    and course.students.size == students.size
    and every id, row in supervisors { gives_supervisor(row, students, course.supervisors[id]) }
    and every id, row in projects { gives_project(row, supervisors, course.projects[id]) }
    and every id, row in students {
      student = course.students[id]
      student.name == row.cell(0)
        and lists(row, 1, projects, student.wishes.map(wish => wish.project))
    }
}

spec fn is_read_from(
  supervisors_csv: Str,
  projects_csv: Str,
  students_csv: Str,
  class_separator: csv.Separator,
  course: Course,
) -> Bool {
  read_rows(:supervisors, supervisors_csv, first_separator(supervisors_csv)) returns supervisors
    and read_rows(:projects, projects_csv, first_separator(projects_csv)) returns projects
    and read_rows(:students, students_csv, class_separator) returns students
    and supervisors.size > 0
    and projects.size > 0
    and students.size > 0
    and gives_course(supervisors[1..], projects[1..], students[1..], course)
}

pub fn parse(supervisors_csv: Str, projects_csv: Str, students_csv: Str) -> Course {
  // What's loaded is what the cells below the headings say.
  // - Splitting the text into cells, and that good sheets are accepted, are only tested.
  claim if succeeds {
    any separator in class_list_separators(students_csv, projects_csv) {
      is_read_from(supervisors_csv, projects_csv, students_csv, separator, result)
    }
  }

  claim if succeeds { result.projects.all_distinct(project => project.name) }

  // If no way of splitting the class list loads, the mistakes are those of the last.
  var mistakes = List<Mistake>()
  for separator in class_list_separators(students_csv, projects_csv) {
    mistakes.clear()
    supervisor_sheet =
      read_sheet(:supervisors, supervisors_csv, first_separator(supervisors_csv), edit mistakes)
    project_sheet =
      read_sheet(:projects, projects_csv, first_separator(projects_csv), edit mistakes)
    student_sheet = read_sheet(:students, students_csv, separator, edit mistakes)

    // If a sheet couldn't be read, every name from it would look unknown.
    if not mistakes.is_empty() { continue }

    supervisors = read_supervisors(supervisor_sheet, student_sheet, edit mistakes)
    projects = read_projects(project_sheet, supervisor_sheet, edit mistakes)
    entries = read_entries(student_sheet, project_sheet, edit mistakes)
    if not mistakes.is_empty() { continue }

    course = Course.new(supervisors, projects, entries)
    prove gives_course(supervisor_sheet.rows, project_sheet.rows, student_sheet.rows, course)
    prove is_read_from(supervisors_csv, projects_csv, students_csv, separator, course)
    return course
  }

  fail Invalid { mistakes }
}

fn read_supervisors(
  sheet: Named,
  students: Named,
  edit mistakes: List<Mistake>,
) -> List<Supervisor> {
  claim every supervisor in result { is_preference(supervisor.ranking, students.rows.size) }
  claim if mistakes.is_empty() {
    (old mistakes).is_empty()
      and result.size == sheet.rows.size
      and every id, supervisor in result {
        gives_supervisor(sheet.rows[id], students.rows, supervisor)
      }
  }

  var supervisors = List<Supervisor>()
  for at, row in sheet.rows {
    invariant if mistakes.is_empty() {
      (old mistakes).is_empty() and supervisors.size == at and every id, supervisor in supervisors {
        gives_supervisor(sheet.rows[id], students.rows, supervisor)
      }
    }

    ranking = read_list(row, 2, students, edit mistakes)
    limit = read_limit(row, 1, edit mistakes) else continue
    supervisors.push(Supervisor { name: row.cell(0), limit, ranking })
  }

  supervisors
}

fn read_projects(sheet: Named, supervisors: Named, edit mistakes: List<Mistake>) -> List<Project> {
  claim if mistakes.is_empty() {
    (old mistakes).is_empty()
      and result.size == sheet.rows.size
      and every id, project in result { gives_project(sheet.rows[id], supervisors.rows, project) }
  }

  var projects = List<Project>()
  for at, row in sheet.rows {
    invariant if mistakes.is_empty() {
      (old mistakes).is_empty() and projects.size == at and every id, project in projects {
        gives_project(sheet.rows[id], supervisors.rows, project)
      }
    }

    supervisor = supervisors.index.look_up(row, 1, edit mistakes) else continue
    limit = read_limit(row, 2, edit mistakes) else continue
    projects.push(Project { name: row.cell(0), supervisor, limit })
  }

  projects
}

fn read_entries(sheet: Named, projects: Named, edit mistakes: List<Mistake>) -> List<Entry> {
  claim result.size == sheet.rows.size
  claim every entry in result { is_preference(entry.projects, projects.rows.size) }
  claim if mistakes.is_empty() {
    (old mistakes).is_empty() and every id, entry in result {
      entry.name == sheet.rows[id].cell(0)
        and lists(sheet.rows[id], 1, projects.rows, entry.projects)
    }
  }

  var entries = List<Entry>()
  for row in sheet.rows {
    entries.push(Entry { name: row.cell(0), projects: read_list(row, 1, projects, edit mistakes) })
  }

  entries
}

fn read_limit(row: Row, column: Size, edit mistakes: List<Mistake>) -> Size? {
  if row.cell(column).to_int() is some(number) and Size.of(number) is some(limit) { return limit }
  mistakes.push(
    row.mistake("the limit has to be a number of places, and not \"{row.cell(column)}\"")
  )
  none
}

// Reads the rest of a row as names in order of preference.
fn read_list(
  row: Row,
  first_column: Size,
  among: Named,
  edit mistakes: List<Mistake>,
) -> List<Size> {
  claim is_preference(result, among.rows.size)
  claim if mistakes.is_empty() {
    (old mistakes).is_empty() and lists(row, first_column, among.rows, result)
  }

  var ids = Set<Size>()
  for column in first_column..row.cells.size {
    invariant if mistakes.is_empty() {
      (old mistakes).is_empty()
        and ids.size == column - first_column
        and every done in first_column..column {
          refers_to(row, done, among.rows, ids.key_at(done - first_column))
        }
    }

    id = among.index.look_up(row, column, edit mistakes) else continue
    if not ids.add(id) {
      mistakes.push(row.mistake("\"{row.cell(column)}\" is listed twice"))
    }
  }

  ids.keys()
}
