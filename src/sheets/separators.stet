// Works out whether a sheet has commas, semicolons or tabs.
import csv
import unicode
import ../names
import ./rows { has_headings, read_rows }

const separators: [csv.Separator; 3] = [',', ';', '\t']

// Rows are often longer than the header, which misleads `csv.guess_separator`. But the first
// heading is one known word, so if there's a second, the separator is what comes between them.
internal fn first_separator(text: Str) -> csv.Separator {
  match text.bytes.first_where(byte => byte is ',' | ';' | '\t') {
    some(';') => ';'
    some('\t') => '\t'
    else => ','
  }
}

// The class list needs only one heading, so its first comma may be in a name such as "Lee, Ann".
// Its separator is the one that finds the most wishes. A sheet that can't be split finds none here,
// and `read_sheet` reports it.
internal fn class_list_separator(
  students_csv: Str,
  projects_csv: Str,
  is_any_i: Bool,
) -> csv.Separator {
  first = first_separator(students_csv)
  projects = read_rows(:projects, projects_csv, first_separator(projects_csv)) catch _ {
    return first
  }

  titles = Set.of(projects.map(row => title_key(row.cell(0), is_any_i)))
  separators.max_by(
    separator => (count_wishes(students_csv, separator, titles, is_any_i), separator == first)
  ) else panic("there are three separators")
}

fn count_wishes(
  students_csv: Str,
  separator: csv.Separator,
  titles: Set<Text>,
  is_any_i: Bool,
) -> Int {
  rows = read_rows(:students, students_csv, separator) catch _ { return 0 }
  if not (rows.first() is some(header) and has_headings(header)) { return 0 }
  rows[1..].sum(row => row.cells[1..].count(cell => titles.has(title_key(cell, is_any_i))))
}

fn title_key(title: Str, is_any_i: Bool) -> Text {
  if is_any_i { names.key(title) } else { unicode.name_key(title) }
}
