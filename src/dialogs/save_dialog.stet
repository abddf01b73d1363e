// Saving from the screen, and the question before it.
import extra/term_ui as ui
import ../app { App }
import ../notices
import ../saving
import ../styles
import ../wording

// A place that was only being tried shouldn't be given away by accident, nor one by hand be lost.
pub fn save_or_ask(edit app: App, folder: Path) {
  is_plain = app.additions().is_empty() and app.allocation().set_aside.is_empty()
  if is_plain { save(edit app, folder) } else { app.mode = :confirming_save }
}

pub fn show(edit app: App, folder: Path) {
  (added, set_aside) = (app.additions(), app.allocation().set_aside)
  title = if added.is_empty() {
    "Save without what's set aside?"
  } else {
    "Save with the added places?"
  }

  var items = set_aside.map(aside => wording.set_aside(app.course(), aside, :unlimited))
  if not added.is_empty() { items.insert(0, wording.additions(app.course(), added)) }

  ui.dialog("save", title, gap: 1, () => {
    if not added.is_empty() {
      ui.text("The allocation and the explanations will count on them.")
      ui.text("They're forgotten when you quit. To keep them, raise these limits in the sheets.")
    }

    if not set_aside.is_empty() {
      ui.text("{wording.set_aside_count(set_aside.size)}, and won't be saved.")
    }

    ui.scroll_list("items", items.size, height: :at_most(10), row => {
      ui.text(items[row], style: styles.notable)
    })

    if ui.is_pressed(:char('y'), help: "save") { save(edit app, folder) }
    if ui.is_pressed(:char('n'), help: "go back") or ui.is_pressed(:escape) { app.mode = :browsing }
    ui.key_help()
  })
}

fn save(edit app: App, folder: Path) {
  // What's saved is the run on the screen, with any added places and places by hand.
  claim before saving.save(_, allocation, loaded) {
    identical(allocation.matching, old app.timeline.whole)
      and identical(allocation, (old app).allocation())
      and loaded == old app.as_loaded.course.value
  }

  app.mode = :browsing
  name = saving.save(folder, app.allocation(), app.as_loaded.course) catch e {
    app.notice = notices.save_failed("{e}")
    return
  }

  app.has_unsaved_by_hand = false
  app.notice = notices.saved(name)
}
