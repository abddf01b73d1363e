// What surrounds the tabs, and the keys that work everywhere.
import extra/term_ui as ui
import extra/tui { Run }
import ./app { App, Search, Tab }
import ./dialogs/find_dialog
import ./dialogs/offer_dialog
import ./dialogs/quit_dialog
import ./dialogs/save_dialog
import ./explanation
import ./styles
import ./tabs/log_tab
import ./tabs/places_tab
import ./tabs/students_tab
import ./tabs/trial_tab
import ./wording

pub fn show(edit app: App, folder: Path) {
  ui.intercept_keys(event => {
    // Ctrl-L and Ctrl-Z aren't a sign that she has read it.
    if event is :key(_, :plain) { app.notice.clear() }
    false
  })

  match app.mode {
    :browsing => browse(edit app, folder)
    :confirming_save => {
      browse(edit app, folder)
      save_dialog.show(edit app, folder)
    }
    :confirming_quit => {
      browse(edit app, folder)
      quit_dialog.show(edit app)
    }
    :finding(_) => {
      browse(edit app, folder)
      find_dialog.show(edit app)
    }
    :listing_holders(owner) => {
      browse(edit app, folder)
      places_tab.holders_dialog(edit app, owner)
    }
    :offering(student, selected) => {
      browse(edit app, folder)
      offer_dialog.show(edit app, student, selected)
    }
    :reading_letter => explanation.show(edit app)
  }
}

fn browse(edit app: App, folder: Path) {
  ui.row(gap: 2, padding: (1, 0), () => {
    ui.label("Why I Missed My Project", style: styles.strong)
    if not app.additions().is_empty() { ui.label("TRIAL", style: styles.notable) }
    ui.label(progress(app), align: :right, width: :fill)
  })

  tab_bar(edit app)
  ui.with_size((columns, rows) => {
    match app.tab {
      :students => students_tab.show(edit app)
      :places => ui.panel("", () => places_tab.show(edit app))
      :log => ui.panel("", () => log_tab.show(edit app))
      :trial => trial_tab.show(edit app)
    }

    last = footer(app)
    latest_application(app, rows - app.tab.min_rows - tui.wrap([last], max(columns - 2, 1)).size)
    ui.column(padding: (1, 0), () => ui.text(last.text, style: last.style))
  })

  stepping_keys(edit app)
  if app.followed is not none and ui.is_pressed(:char('l')) { app.mode = :reading_letter }
  if ui.is_pressed(:char('/')) { app.mode = :finding(Search {}) }
  if ui.is_pressed(:char('s')) { save_dialog.save_or_ask(edit app, folder) }
  if app.followed is some(student) {
    if ui.is_pressed(:char('g')) { app.offer_places(student) }
    if ui.is_pressed(:char('x')) { app.take_back(student) }
  }

  if ui.is_pressed(:char('o')) { app.toggle_left_out() }
  if ui.is_pressed(:char('u')) { app.undo_additions() }
  if ui.is_pressed(:char('q')) { quit_dialog.quit_or_ask(edit app) }
}

fn progress(app: App) -> Text {
  timeline = app.timeline
  whole = timeline.whole
  if timeline.is_at_end() {
    placed = app.allocation().placed()
    return "Finished in round {whole.round()} · {placed} of {whole.progress.size} placed"
  }

  if timeline.position() == 0 { return "Before round 1 · application 0 of {whole.log.size}" }
  "Round {timeline.now.round()} of {whole.round()} · application {timeline.position()} of {whole.log.size}"
}

fn tab_bar(edit app: App) {
  ui.row(gap: 1, padding: (1, 0), () => {
    for tab in Tab.all {
      ui.label(
        " {tab.key} {tab.title} ",
        style: if tab == app.tab { styles.chosen } else { styles.plain },
      )
      if ui.is_pressed(:char(tab.key)) { app.tab = tab }
    }

    if app.followed is some(student) {
      ui.label(
        "Following {app.course().student_name(student)}",
        style: styles.followed,
        align: :right,
        width: :fill,
      )
    }
  })
}

// The panel grows past its usual height only into `spare_rows`, which include its border.
fn latest_application(app: App, spare_rows: Int) {
  rows = max(spare_rows - 2, 3)
  ui.panel("Latest application", () => ui.row(() => {
    // This margin holds the panel at its usual height, so the tab above doesn't jump at each step.
    ui.column(width: :fixed(1), height: :fixed(3), () => {})
    ui.column(width: :fill, height: :at_most(rows), () => narrate(app, rows))
  }))
}

fn narrate(app: App, rows: Size) {
  if app.timeline.now.log.last() is some(latest) {
    // However long the title is, this leaves some rows for the result.
    ui.column(height: :at_most(rows - rows / 3), () => {
      ui.text(wording.application_made(app.course(), latest.wish))
    })

    ui.text(
      wording.application_result(app.course(), latest),
      style: styles.of_outcome(latest.outcome),
    )
  } else if app.timeline.is_at_end() {
    ui.text("No student has a wish, so there are no applications.")
  } else {
    ui.text("Nobody has applied yet. Press → to step, or e to go to the end.")
  }
}

fn footer(app: App) -> Run {
  if not app.notice.is_empty() { return Run { text: app.notice, style: styles.notable } }
  Run {
    text: "←→ step  [ ] round  n/p this student  b/e begin/end  1-4 tabs  o left out\n"
      + "{app.tab.keys}  g/x by hand  / find  l letter  s save  q quit",
    style: styles.muted,
  }
}

fn stepping_keys(edit app: App) {
  if ui.is_pressed(:right) or ui.is_pressed(:char(' ')) { app.timeline.forward() }
  if ui.is_pressed(:left) { app.timeline.back() }
  if ui.is_pressed(:char(']')) { app.timeline.forward_a_round() }
  if ui.is_pressed(:char('[')) { app.timeline.back_a_round() }
  if ui.is_pressed(:char('b')) { app.timeline.go_to(0) }
  if ui.is_pressed(:char('e')) { app.timeline.go_to_end() }

  student = app.followed else return
  if ui.is_pressed(:char('n')) { app.timeline.forward_for(student) }
  if ui.is_pressed(:char('p')) { app.timeline.back_for(student) }
}
