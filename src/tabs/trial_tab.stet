// The places that are being tried, and whose final project they change.
import extra/term_ui as ui
import ../app { App }
import ../styles
import ../trial
import ../wording

const columns = [
  ui.TableColumn { title: "Student", width: :weighted(2) },
  ui.TableColumn { title: "Change", width: :fixed(6) },
  ui.TableColumn { title: "As loaded", width: :weighted(3) },
  ui.TableColumn { title: "With the added places", width: :weighted(3) },
]

pub fn show(edit app: App) {
  added = app.additions()
  if added.is_empty() {
    return ui.text(
      "No place has been added. In Places, choose a project or a supervisor and press + to see who would move."
    )
  }

  moves = app.moves()
  ui.text(
    "Added: {wording.brief_additions(app.course(), added)}. {trial.summary(moves)}",
    style: styles.strong,
  )
  if moves.is_empty() { return }

  app.selected_move = ui.table_list(
    "moves",
    columns,
    moves.size,
    app.selected_move,
    (row, column) => {
      move = moves[row]
      match column {
        0 => ui.label(app.course().students[move.student].name)
        1 if move.is_gain() => ui.label("better", style: styles.good)
        1 => ui.label("worse", style: styles.bad)
        2 => ui.label(wording.place(app.course(), move.from))
        else => ui.label(wording.place(app.course(), move.to))
      }
    },
  )

  if ui.is_pressed(:enter) { app.follow(moves[app.selected_move].student) }
}
