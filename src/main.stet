// missed FOLDER
//
// Steps through the matching of students to projects, from the spreadsheets in FOLDER.
import cli
import file_trees
import io
import screen_io { ScreenIo }
import system
import terminal
import extra/term_ui as ui
import ./app { App }
import ./links
import ./saving
import ./sheets/by_hand_sheet
import ./sheets/course_sheets
import ./sheets/rows { Invalid, Sheet }
import ./view

// The only way to change a file is to save a new folder whole.
claim never uses files except [
  files.read,
  file_trees.save_tree_with,
  file_trees.TreeWriter.add_file,
]

claim never uses file_trees.save_tree_with except [saving.save]

// Steps through the matching of students to course projects. FOLDER holds three spreadsheets, each
// with a row of headings:
//
//   supervisors.csv  supervisor, limit, and then students, the best first
//   projects.csv     project, supervisor, limit
//   students.csv     student, and then projects, the favorite first
//
// It may also hold the by-hand.csv from a save, with a student and a project in each row.
data Options { folder: cli.File }

Options is cli.Cli { folder as "FOLDER" }

// How long the program has to finish after a signal such as SIGTERM.
const time_to_stop = 5s

type LinkedOutside { sheet: Sheet }

fn read_file(folder: Path, sheet: Sheet) -> Text {
  if links.leads_outside(folder, sheet.file) { fail LinkedOutside { sheet } }
  io.read_text("{folder}/{sheet.file}")
}

fn load(folder: Path) -> App {
  course = course_sheets.parse(
    read_file(folder, :supervisors),
    read_file(folder, :projects),
    read_file(folder, :students),
  )

  by_hand_csv = read_file(folder, :by_hand) catch io.Error { reason: :missing, .. } {
    return App.new(course)
  }

  all_by_hand = by_hand_sheet.parse_all(course, by_hand_csv)
  App.new(course, all_by_hand)
}

fn report_mistakes(invalid: Invalid) -> u8 {
  for mistake in invalid.mistakes {
    Log.line(
      "missed: {mistake.sheet.file}, line {mistake.line}: {system.unquoted_line(mistake.message)}"
    )
  }

  1
}

// Takes over the terminal, runs the view until it ends, and then puts the terminal back.
fn run_on_screen(edit app: App, folder: Path) -> ui.Ending {
  (ending, received) = terminal.full_screen(time_to_stop, screen => with ScreenIo = screen.io() {
    ui.run(edit app, (edit draft, edit provider) => with ui.View = edit provider {
      view.show(edit draft, folder)
    })
  })

  // If a signal stopped the program, it exits by that signal once main has returned.
  if received is some(signal) { Signals.exit_with_signal(signal) }
  ending
}

fn main() -> u8 {
  options = cli.read<Options>("missed") catch e { return cli.report(e) }
  folder = options.folder.path()
  var app = load(folder) catch e {
    return match e {
      io.Error(problem) => io.report(1, "missed: {problem}")
      LinkedOutside(link) => io.report(
        1,
        "missed: {link.sheet.file} is a link to a file outside the folder. Put a copy of that file in its place.",
      )
      Invalid(invalid) => report_mistakes(invalid)
    }
  }

  ending = run_on_screen(edit app, folder) catch e {
    return io.report(1, "missed: can't use the terminal: {e}")
  }

  match ending {
    :quit => 0
    :interrupted => 130  // as a shell reports Ctrl-C
  }
}
