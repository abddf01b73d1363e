// The keys that work in every tab.
import extra/term_ui as ui
import ./app { App, Search, Tab }
import ./dialogs/quit_dialog
import ./dialogs/save_dialog

pub fn help(tab: Tab) -> Text {
  "←→ step  [ ] round  n/p this student  b/e begin/end  1-4 tabs  o left out\n"
    + "{tab.keys}  g/x by hand  / find  l letter  s save  q quit"
}

pub fn clear_notice_on_press(edit app: App) {
  ui.intercept_keys(event => {
    // Ctrl-L and Ctrl-Z aren't a sign that she has read it.
    if event is :key(_, :plain) { app.notice.clear() }
    false
  })
}

// While a dialog is open, it has the keys, and none of these is pressed.
pub fn handle(edit app: App, folder: Path) {
  for tab in Tab.all {
    if ui.is_pressed(:char(tab.key)) { app.tab = tab }
  }

  stepping_keys(edit app)
  if app.followed is not none and ui.is_pressed(:char('l')) { app.mode = :reading_letter }
  if ui.is_pressed(:char('/')) { app.mode = :finding(Search {}) }
  if ui.is_pressed(:char('s')) { save_dialog.save_or_ask(edit app, folder) }
  if app.followed is some(student) {
    if ui.is_pressed(:char('g')) { app.offer_places(student) }
    if ui.is_pressed(:char('x')) { app.take_back(student) }
  }

  if ui.is_pressed(:char('o')) { app.toggle_left_out() }
  if ui.is_pressed(:char('u')) { app.undo_additions() }
  if ui.is_pressed(:char('q')) { quit_dialog.quit_or_ask(edit app) }
}

fn stepping_keys(edit app: App) {
  if ui.is_pressed(:right) or ui.is_pressed(:char(' ')) { app.timeline.forward() }
  if ui.is_pressed(:left) { app.timeline.back() }
  if ui.is_pressed(:char(']')) { app.timeline.forward_a_round() }
  if ui.is_pressed(:char('[')) { app.timeline.back_a_round() }
  if ui.is_pressed(:char('b')) { app.timeline.go_to(0) }
  if ui.is_pressed(:char('e')) { app.timeline.go_to_end() }

  student = app.followed else return
  if ui.is_pressed(:char('n')) { app.timeline.forward_for(student) }
  if ui.is_pressed(:char('p')) { app.timeline.back_for(student) }
}
