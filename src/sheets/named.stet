// Each row of a sheet begins with a name, by which the other sheets refer to it.
import csv
import ../names
import ./rows { Mistake, Row, Sheet, has_headings, read_rows }

// The position of each of a sheet's names, by its key.
internal type Index { sheet: Sheet, ids: Map<Text, Size> }

internal fn Index.new(sheet: Sheet, listed: [Text]) -> Index {
  claim every key, id in result.ids { id < listed.size and names.key(listed[id]) == key }

  var ids = Map<Text, Size>()
  for id, name in listed { ids[names.key(name)] = id }
  Index { sheet, ids }
}

internal fn Index.find(self, name: Str) -> Size? { @ids.get(names.key(name)) }

// Finds the name in this cell, or else adds a mistake. It's inline since it runs for every cell.
internal inline fn Index.look_up(
  self,
  row: Row,
  column: Size,
  edit mistakes: List<Mistake>,
) -> Size? {
  found = @find(row.cell(column))
  if found is none { mistakes.push(row.names_nothing(column, @sheet)) }
  found
}

// A sheet's rows below its header, each with a name of its own.
internal type Named { internal readonly rows: List<Row>, internal readonly index: Index }
  claim every key, id in @index.ids { id < @rows.size and names.key(@rows[id].cell(0)) == key }
  claim every id, row in @rows { @index.ids.get(names.key(row.cell(0))) == id }

internal fn read_sheet(
  sheet: Sheet,
  text: Str,
  separator: csv.Separator,
  edit mistakes: List<Mistake>,
) -> Named {
  claim if mistakes.is_empty() {
    (old mistakes).is_empty()
      and read_rows(sheet, text, separator) returns rows
      and rows.size > 0
      and result.rows == rows[1..]
  }

  var named = Named { rows: [], index: Index { sheet, ids: Map() } }
  rows = read_rows(sheet, text, separator) catch e {
    mistakes.push(Mistake { sheet, line: e.line, message: "{e.kind.message()}" })
    return named
  }

  if not (rows.first() is some(header) and has_headings(header)) {
    message = "the first row has to begin with the headings {sheet.headings}"
    mistakes.push(Mistake { sheet, line: rows.first()?.line else 1, message })
    return named
  }

  for at, row in rows[1..] {
    invariant if mistakes.is_empty() { (old mistakes).is_empty() and named.rows == rows[1..at + 1] }

    name = row.cell(0)
    key = names.key(name)
    if name.is_empty() {
      mistakes.push(row.mistake("the {sheet.noun} has no name"))
    } else if name.chars.any(char => char.is_unsafe_to_print()) {
      mistakes.push(row.mistake("the {sheet.noun}'s name has a control character in it"))
    } else if named.index.ids.get(key) is some(earlier) {
      mistakes.push(row.repeats(named.rows[earlier].line))
    } else {
      named.rows.push(row)
      named.index.ids[key] = named.rows.size - 1
    }
  }

  named
}
