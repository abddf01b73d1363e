// The followed student's explanation.
import extra/term_ui as ui
import ./app { App }
import ./letters
import ./styles

// This fills the screen, so that it can be turned toward the student without showing anyone else.
pub fn show(edit app: App) {
  claim before ui.text(content, _, _, _) {
    old app.followed is some(student)
      and content == letters.for_student((old app).allocation(), student)
  }

  student = app.followed else panic("a letter is opened only for a followed student")
  title = if app.additions().is_empty() {
    "Explanation"
  } else {
    "Explanation, with the trial's added places"
  }

  ui.panel(title, padding: (1, 0), () => {
    ui.scroll("letter", () => ui.text(letters.for_student(app.allocation(), student)))
  })

  ui.label(" ↑↓ scroll  Esc back", style: styles.muted)
  if ui.is_pressed(:escape) or ui.is_pressed(:char('l')) or ui.is_pressed(:char('q')) {
    app.mode = :browsing
  }
}
