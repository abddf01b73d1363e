// Quitting, and the question before it.
import extra/term_ui as ui
import ../app { App }

pub fn quit_or_ask(edit app: App) {
  if app.has_unsaved_by_hand { app.mode = :confirming_quit } else { ui.quit() }
}

pub fn show(edit app: App) {
  ui.dialog("quit", "Quit without saving?", gap: 1, () => {
    ui.text("Your changes to the places by hand will be lost.")
    if ui.is_pressed(:char('y'), help: "quit") { ui.quit() }
    if ui.is_pressed(:char('n'), help: "go back") or ui.is_pressed(:escape) { app.mode = :browsing }
    ui.key_help()
  })
}
