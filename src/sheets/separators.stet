// Works out whether a sheet has commas, semicolons or tabs.
import csv
import unicode
import ../names
import ./rows { has_headings, read_rows }

const separators: [csv.Separator; 3] = [',', ';', '\t']

// Rows are often longer than the header, which misleads `csv.guess_separator`. But the first
// heading is one known word, so if there's a second, the separator is what comes between them.
internal fn first_separator(text: Str) -> csv.Separator {
  match text.bytes.first_where(byte => byte is ',' | ';' | '\t') {
    some(';') => ';'
    some('\t') => '\t'
    else => ','
  }
}

// The class list needs only one heading, so its first comma may be in a name such as "Lee, Ann".
// Its separator is the one that finds the most wishes.
//
// A wish that matches its title only by another kind of i mustn't change how sheets are split if
// they load without it, since letters may have gone out from that reading. So if such wishes point
// to another separator, that one comes second, to be tried if the first gives mistakes.
internal fn class_list_separators(students_csv: Str, projects_csv: Str) -> List<csv.Separator> {
  first = first_separator(students_csv)
  projects = read_rows(:projects, projects_csv, first_separator(projects_csv)) catch _ {
    return [first]
  }

  titles = Titles {
    same_i: Set.of(projects.map(row => unicode.name_key(row.cell(0)))),
    any_i: Set.of(projects.map(row => names.key(row.cell(0)))),
  }

  counts = separators.map(separator => count_wishes(students_csv, separator, titles))
  strict =
    counts.max_by(count => (count.same_i, count.separator == first)) else panic("there are three")
  loose =
    counts.max_by(count => (count.any_i, count.separator == first)) else panic("there are three")
  if strict == loose { [strict.separator] } else { [strict.separator, loose.separator] }
}

// The keys of the projects' titles, with I, ı, İ and i paired as in English, and as one letter.
type Titles { same_i: Set<Text>, any_i: Set<Text> }

// How many wishes a separator finds by each kind of key. `any_i` includes those in `same_i`.
type WishCount { separator: csv.Separator, same_i: Int = 0, any_i: Int = 0 }

// A sheet that can't be split finds none here, and `read_sheet` reports it.
fn count_wishes(students_csv: Str, separator: csv.Separator, titles: Titles) -> WishCount {
  var count = WishCount { separator }

  // Every row would be a single cell, so there's no need to split them.
  if not students_csv.bytes.has(separator) { return count }
  rows = read_rows(:students, students_csv, separator) catch _ { return count }
  if not (rows.first() is some(header) and has_headings(header)) { return count }
  for row in rows[1..] {
    for cell in row.cells[1..] {
      has_same_i = titles.same_i.has(unicode.name_key(cell))
      if has_same_i { count.same_i += 1 }
      if has_same_i or titles.any_i.has(names.key(cell)) { count.any_i += 1 }
    }
  }

  count
}
