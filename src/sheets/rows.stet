// The four sheets, their rows, and what can be wrong with one.
import csv
import unicode

// `headings` are the columns that a sheet has to begin with. `noun` is what each row describes.
pub table Sheet | file: Str         | noun: Str    | headings: Str {
  supervisors   | "supervisors.csv" | "supervisor" | "supervisor,limit"
  projects      | "projects.csv"    | "project"    | "project,supervisor,limit"
  students      | "students.csv"    | "student"    | "student"
  by_hand       | "by-hand.csv"     | "student"    | "student,project"
}

pub data Mistake { sheet: Sheet, line: Size, message: Text }

// Holds all the mistakes that were found, so that they can be mended in one go.
pub data Invalid { mistakes: List<Mistake> }

// A row's cells, up to the last one that isn't blank. There's always at least one.
internal data Row { sheet: Sheet, line: Size, cells: List<Text> }

internal fn Row.cell(self, column: Size) -> Str { @cells.get(column) else "" }

internal fn Row.mistake(self, message: Str) -> Mistake {
  Mistake { sheet: @sheet, line: @line, message }
}

internal fn Row.repeats(self, line: Size) -> Mistake {
  @mistake("\"{@cell(0)}\" is already on line {line}")
}

internal fn Row.names_nothing(self, column: Size, among: Sheet) -> Mistake {
  name = @cell(column)
  if name.is_empty() {
    return @mistake("column {column + 1} is blank, where a {among.noun} should be")
  }

  @mistake("\"{name}\" isn't in {among.file}")
}

internal fn read_rows(sheet: Sheet, text: Str, separator: csv.Separator) -> List<Row> {
  var reader = csv.reader(text, separator), rows = List<Row>()
  while reader.next() {
    var cells = reader.row.map(cell => unicode.words(cell).join(" "))
    while cells.last() is some(last) and last.is_empty() { _ = cells.pop() }
    if not cells.is_empty() { rows.push(Row { sheet, line: reader.line, cells }) }
  }

  rows
}

// Headings are compared in any case, but not by `names.key`. They're fixed English words and not
// anyone's names, so Turkish has no say in them: LIMIT is a heading, and LİMİT isn't.
internal fn has_headings(header: Row) -> Bool {
  headings = header.sheet.headings.split(',').list()
  header.cells.first_items(headings.size).map(cell => unicode.name_key(cell)).join(",")
    == header.sheet.headings
}
