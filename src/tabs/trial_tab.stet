// The places that are being tried, whose final project they change, and the places by hand that are
// set aside.
import extra/term_ui as ui
import ../allocation { SetAside }
import ../app { App }
import ../styles
import ../wording

const columns = [
  ui.TableColumn { title: "Student", width: :weighted(2) },
  ui.TableColumn { title: "Change", width: :fixed(6) },
  ui.TableColumn { title: "As loaded", width: :weighted(3) },
  ui.TableColumn { title: "With the added places", width: :weighted(3) },
]

pub fn show(edit app: App) {
  set_aside = app.allocation().set_aside
  if set_aside.is_empty() {
    return ui.panel("", height: :fill, () => added_places(edit app))
  }

  has_moves = not app.moves().is_empty()
  if not app.additions().is_empty() {
    ui.panel("", height: if has_moves { :fill } else { :fit }, () => added_places(edit app))
  }

  title = wording.set_aside_count(set_aside.size)
    + if has_moves { " · Tab other panel" } else { "" }
  ui.panel(title, () => set_aside_list(edit app, set_aside))
}

fn set_aside_list(edit app: App, set_aside: [SetAside]) {
  app.selected_set_aside = ui.list("set aside", set_aside.size, app.selected_set_aside, row => {
    ui.text(wording.set_aside(app.course(), set_aside[row], :in_sentence))
  })

  if ui.is_pressed(:enter) { app.follow(set_aside[app.selected_set_aside].place.student) }
}

fn added_places(edit app: App) {
  added = app.additions()
  if added.is_empty() {
    return ui.text(
      "No place has been added. In Places, choose a project or a supervisor and press + to see who would move."
    )
  }

  moves = app.moves()
  ui.text(
    "Added: {wording.additions_or_count(app.course(), added)}. {wording.moves_summary(moves)}",
    style: styles.strong,
  )
  if moves.is_empty() { return }

  ui.row(() => {
    // This keeps room for the headings and one row, however much the summary takes.
    ui.column(width: :fixed(0), height: :fixed(2), () => {})
    app.selected_move = ui.table_list(
      "moves",
      columns,
      moves.size,
      app.selected_move,
      (row, column) => {
        move = moves[row]
        match column {
          0 => ui.label(app.course().student_name(move.student))
          1 if move.is_gain() => ui.label("better", style: styles.good)
          1 => ui.label("worse", style: styles.bad)
          2 => ui.label(wording.place(app.course(), move.from))
          else => ui.label(wording.place(app.course(), move.to))
        }
      },
    )
  })

  if ui.is_pressed(:enter) { app.follow(moves[app.selected_move].student) }
}
