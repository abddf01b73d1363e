// Saves a finished allocation as a new folder beside the loaded sheets.
import csv
import file_trees
import io
import system
import unicode
import ./allocation { Allocation }
import ./course { Course }
import ./letters
import ./matching { Matching, owner_of }

const folder_prefix = "allocation-"

// Most disks allow 255 bytes in a name, and this leaves room for the number and the extension.
const max_name_bytes = 200

// Returns the new folder's name. It appears whole or not at all, only its owner can read it, and
// it never takes the place of another. `loaded` is the course without any added places.
pub fn save(parent: Path, allocation: Allocation, loaded: Course) -> Text {
  proved require allocation.matching.is_finished()
  claim before file_trees.save_tree_with(_, options, _) {
    not options.replace_target and options.durable and options.mode == 0o600
  }

  name = next_name(io.list_names(parent))
  options = system.TreeOptions { max_total_bytes: Size.largest(), max_entries: Size.largest() }
  file_trees.save_tree_with("{parent}/{name}", options, (edit tree) => {
    for (file, text) in contents(allocation, loaded) { tree.add_file(file, add => add(text)) }
  })

  name
}

// The latest save has the highest number, even if earlier ones have been deleted.
fn next_name(taken: [Text]) -> Text {
  numbers = taken.filter_map(name => (try name.strip_prefix(folder_prefix)).to_u64())
  "{folder_prefix}{i128(numbers.max() else 0) + 1}"
}

fn contents(allocation: Allocation, loaded: Course) -> List<(Text, Text)> {
  require loaded.students.size == allocation.matching.course.students.size

  // After the four sheets come the letters, each in the file that's named for its own person.
  claim result.size == 4 + loaded.students.size + loaded.supervisors.size

  // by-hand.csv is there even if it has no rows, to be copied over an older one.
  claim result[..4].has(("by-hand.csv", by_hand(allocation)))
  claim every id, student in loaded.students {
    result[4 + id]
      == (letter_file("students", id, student.name), letters.for_student(allocation, id))
  }

  claim every id, supervisor in loaded.supervisors {
    result[4 + loaded.students.size + id]
      == (letter_file("supervisors", id, supervisor.name), letters.for_supervisor(allocation, id))
  }

  var files: List<(Text, Text)> = [
    ("allocation.csv", places(allocation)),
    ("applications.csv", applications(allocation.matching)),
    ("limits.csv", limits(allocation, loaded)),
    ("by-hand.csv", by_hand(allocation)),
  ]
  student_letters = letters.for_all_students(allocation)
  for id, letter in take student_letters {
    files.push((letter_file("students", id, loaded.students[id].name), letter))
  }

  for id, supervisor in loaded.supervisors {
    files.push(
      (letter_file("supervisors", id, supervisor.name), letters.for_supervisor(allocation, id))
    )
  }

  files
}

// The number keeps two people's files apart even if their names come out the same.
fn letter_file(folder: Str, id: Size, name: Str) -> Text {
  words = unicode.split_where(
    name,
    char => Int(char) < 128 and not (unicode.is_letter(char) or char.is_digit()),
  )
  safe = words.filter(word => not word.is_empty()).join("-")
  "{folder}/{(id + 1).zero_pad(3)}-{safe.first_bytes(max_name_bytes)}.txt"
}

fn places(allocation: Allocation) -> Text {
  course = allocation.matching.course
  var rows: List<List<Text>> = [["student", "project", "supervisor", "choice", "explanation"]]
  for id, student in course.students {
    file = letter_file("students", id, student.name)
    rows.push(match allocation.matching.place_of(id) {
      some(wish) => [
        student.name,
        course.project_name(wish.project),
        course.supervisor_name_for(wish.project),
        "{wish.choice + 1}",
        file,
      ]
      none if allocation.by_hand_for(id) is some(project) => [
        student.name,
        course.project_name(project),
        course.supervisor_name_for(project),
        "by hand",
        file,
      ]
      none => [student.name, "", "", "", file]
    })
  }

  spreadsheet(rows)
}

fn by_hand(allocation: Allocation) -> Text {
  course = allocation.matching.course
  var rows: List<List<Text>> = [["student", "project"]]
  for place in allocation.standing_by_hand {
    rows.push([course.student_name(place.student), course.project_name(place.project)])
  }

  spreadsheet(rows)
}

fn applications(matching: Matching) -> Text {
  course = matching.course
  var rows: List<List<Text>> = [
    [
      "round", "student", "choice", "project", "result", "displaced student", "displaced from",
      "limit", "limit of",
    ],
  ]
  for application in matching.log {
    wish = application.wish
    made: List<Text> = [
      "{application.round}",
      course.student_name(wish.student),
      "{wish.choice + 1}",
      course.project_name(wish.project),
    ]
    result: List<Text> = match application.outcome {
      :placed => ["held", "", ""]
      :refused(_) => ["refused", "", ""]
      :displaced(other, _) => [
        "held",
        course.student_name(other.student),
        course.project_name(other.project),
      ]
    }

    responsible: List<Text> = match application.loss() {
      some((lost, limit)) => [limit.name, course.name_of(owner_of(course, lost, limit))]
      none => ["", ""]
    }

    rows.push(made + result + responsible)
  }

  spreadsheet(rows)
}

fn limits(allocation: Allocation, loaded: Course) -> Text {
  var rows: List<List<Text>> = [["kind", "name", "loaded limit", "added places", "taken"]]
  for owner in loaded.owners() {
    rows.push([
      if owner is :project(_) { "project" } else { "supervisor" },
      loaded.name_of(owner),
      "{loaded.limit_of(owner)}",
      "{allocation.matching.course.limit_of(owner) - loaded.limit_of(owner)}",
      "{allocation.taken(owner)}",
    ])
  }

  spreadsheet(rows)
}

// Excel needs the byte-order mark to read accents.
fn spreadsheet(rows: [List<Text>]) -> Text {
  var writer = csv.Writer.for_people(',')
  for row in rows { writer.write_row(row) }
  "\u{feff}{writer.take_text()}"
}
