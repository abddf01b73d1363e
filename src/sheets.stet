// Reads a Course from the coordinator's three spreadsheets.
import csv
import unicode
import ./course { Course, Entry, Project, Supervisor, is_preference }

// `headings` are the columns that a sheet has to begin with. `noun` is what each row describes.
pub table Sheet | file: Str         | noun: Str    | headings: Str {
  supervisors   | "supervisors.csv" | "supervisor" | "supervisor,limit"
  projects      | "projects.csv"    | "project"    | "project,supervisor,limit"
  students      | "students.csv"    | "student"    | "student"
}

pub data Mistake { sheet: Sheet, line: Size, message: Text }

// Holds all the mistakes that were found, so that they can be mended in one go.
pub data Invalid { mistakes: List<Mistake> }

// A row's cells, up to the last one that isn't blank. There's always at least one.
type Row { sheet: Sheet, line: Size, cells: List<Text> }

fn Row.cell(self, column: Size) -> Str { @cells.get(column) else "" }

fn Row.mistake(self, message: Str) -> Mistake { Mistake { sheet: @sheet, line: @line, message } }

// A sheet's rows below its header, and the position of each by its name's key.
type Named { sheet: Sheet, rows: List<Row>, ids: Map<Text, Size> }
  claim every _, id in @ids { id < @rows.size }

pub fn parse(supervisors_csv: Str, projects_csv: Str, students_csv: Str) -> Course {
  var mistakes = List<Mistake>()
  supervisor_sheet = read_sheet(:supervisors, supervisors_csv, edit mistakes)
  project_sheet = read_sheet(:projects, projects_csv, edit mistakes)
  student_sheet = read_sheet(:students, students_csv, edit mistakes)

  // If a sheet couldn't be read, every name from it would look unknown.
  if not mistakes.is_empty() { fail Invalid { mistakes } }

  var supervisors = List<Supervisor>()
  for row in supervisor_sheet.rows {
    invariant every supervisor in supervisors {
      is_preference(supervisor.ranking, student_sheet.rows.size)
    }

    ranking = read_list(row, 2, student_sheet, edit mistakes)
    limit = read_limit(row, 1, edit mistakes) else continue
    supervisors.push(Supervisor { name: row.cell(0), limit, ranking })
  }

  var projects = List<Project>()
  for at, row in project_sheet.rows {
    invariant if mistakes.is_empty() { projects.size == at }

    supervisor = look_up(row, 1, supervisor_sheet, edit mistakes) else continue
    limit = read_limit(row, 2, edit mistakes) else continue
    projects.push(Project { name: row.cell(0), supervisor, limit })
  }

  var entries = List<Entry>()
  for at, row in student_sheet.rows {
    invariant entries.size == at
    invariant every entry in entries { is_preference(entry.projects, project_sheet.rows.size) }
    invariant if mistakes.is_empty() { projects.size == project_sheet.rows.size }

    entries.push(Entry {
      name: row.cell(0),
      projects: read_list(row, 1, project_sheet, edit mistakes),
    })
  }

  if not mistakes.is_empty() { fail Invalid { mistakes } }
  Course.new(supervisors, projects, entries)
}

fn read_sheet(sheet: Sheet, text: Str, edit mistakes: List<Mistake>) -> Named {
  var named = Named { sheet, rows: [], ids: Map() }
  rows = read_rows(sheet, text) catch e {
    mistakes.push(Mistake { sheet, line: e.line, message: "{e.kind.message()}" })
    return named
  }

  if not (rows.first() is some(header) and has_headings(header)) {
    message = "the first row has to begin with the headings {sheet.headings}"
    mistakes.push(Mistake { sheet, line: rows.first()?.line else 1, message })
    return named
  }

  for row in rows[1..] {
    name = row.cell(0)
    key = unicode.name_key(name)
    if name.is_empty() {
      mistakes.push(row.mistake("the {sheet.noun} has no name"))
    } else if name.chars.any(char => char.is_unsafe_to_print()) {
      mistakes.push(row.mistake("the {sheet.noun}'s name has a control character in it"))
    } else if named.ids.get(key) is some(earlier) {
      mistakes.push(row.mistake("\"{name}\" is already on line {named.rows[earlier].line}"))
    } else {
      named.rows.push(row)
      named.ids[key] = named.rows.size - 1
    }
  }

  named
}

fn read_rows(sheet: Sheet, text: Str) -> List<Row> {
  var reader = csv.reader(text, separator_of(text)), rows = List<Row>()
  while reader.next() {
    var cells = reader.row.map(cell => unicode.words(cell).join(" "))
    while cells.last() is some(last) and last.is_empty() { _ = cells.pop() }
    if not cells.is_empty() { rows.push(Row { sheet, line: reader.line, cells }) }
  }

  rows
}

// Rows are often longer than the header, which misleads `csv.guess_separator`. But the first
// heading is one known word, so what follows it is the separator.
fn separator_of(text: Str) -> csv.Separator {
  match text.bytes.first_where(byte => byte is ',' | ';' | '\t') {
    some(';') => ';'
    some('\t') => '\t'
    else => ','
  }
}

fn has_headings(header: Row) -> Bool {
  headings = header.sheet.headings.split(',').list()
  header.cells.first_items(headings.size).map(cell => unicode.name_key(cell)).join(",")
    == header.sheet.headings
}

fn read_limit(row: Row, column: Size, edit mistakes: List<Mistake>) -> Size? {
  if row.cell(column).to_int() is some(number) and Size.of(number) is some(limit) { return limit }
  mistakes.push(
    row.mistake("the limit has to be a number of places, and not \"{row.cell(column)}\"")
  )
  none
}

fn look_up(row: Row, column: Size, among: Named, edit mistakes: List<Mistake>) -> Size? {
  name = row.cell(column)
  if among.ids.get(unicode.name_key(name)) is some(id) { return id }
  mistakes.push(
    row.mistake(
      if name.is_empty() {
        "column {column + 1} is blank, where a {among.sheet.noun} should be"
      } else {
        "\"{name}\" isn't in {among.sheet.file}"
      }
    )
  )
  none
}

// Reads the rest of a row as names in order of preference.
fn read_list(
  row: Row,
  first_column: Size,
  among: Named,
  edit mistakes: List<Mistake>,
) -> List<Size> {
  claim is_preference(result, among.rows.size)

  var ids = Set<Size>()
  for column in first_column..row.cells.size {
    id = look_up(row, column, among, edit mistakes) else continue
    if not ids.add(id) {
      mistakes.push(row.mistake("\"{row.cell(column)}\" is listed twice"))
    }
  }

  ids.keys()
}
