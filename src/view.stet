// The whole screen: the frame around the tabs, and whatever has been opened over it.
import extra/term_ui as ui
import extra/tui { Run }
import ./app { App, Tab }
import ./dialogs/find_dialog
import ./dialogs/offer_dialog
import ./dialogs/quit_dialog
import ./dialogs/save_dialog
import ./explanation
import ./keys
import ./layout { ApplicationRows }
import ./styles
import ./tabs/log_tab
import ./tabs/places_tab
import ./tabs/students_tab
import ./tabs/trial_tab
import ./wording

pub fn show(edit app: App, folder: Path) {
  keys.clear_notice_on_press(edit app)
  if app.mode is :reading_letter { return explanation.show(edit app) }

  // A key may change the mode, and what it opens is drawn on the next pass.
  mode = app.mode
  frame(edit app)
  keys.handle(edit app, folder)
  match mode {
    :browsing | :reading_letter => {}
    :confirming_save => save_dialog.show(edit app, folder)
    :confirming_quit => quit_dialog.show(edit app)
    :finding(_) => find_dialog.show(edit app)
    :listing_holders(owner) => places_tab.holders_dialog(edit app, owner)
    :offering(student, selected) => offer_dialog.show(edit app, student, selected)
  }
}

fn frame(edit app: App) {
  ui.row(gap: 2, padding: (1, 0), () => {
    ui.label("Why I Missed My Project", style: styles.strong)
    if not app.additions().is_empty() { ui.label("TRIAL", style: styles.notable) }
    ui.label(position(app), align: :right, width: :fill)
  })

  tab_bar(app)
  ui.with_size((columns, rows) => {
    match app.tab {
      :students => students_tab.show(edit app)
      :places => ui.panel("", () => places_tab.show(edit app))
      :log => ui.panel("", () => log_tab.show(edit app))
      :trial => trial_tab.show(edit app)
    }

    last = footer(app)
    latest_application(app, layout.application_rows(app.tab, last, columns, rows))
    ui.column(padding: (1, 0), () => ui.text(last.text, style: last.style))
  })
}

fn position(app: App) -> Text {
  timeline = app.timeline
  whole = timeline.whole
  if timeline.is_at_end() {
    placed = app.allocation().placed()
    return "Finished in round {whole.round()} · {placed} of {whole.progress.size} placed"
  }

  if timeline.position() == 0 { return "Before round 1 · application 0 of {whole.log.size}" }
  "Round {timeline.now.round()} of {whole.round()} · application {timeline.position()} of {whole.log.size}"
}

fn tab_bar(app: App) {
  ui.row(gap: 1, padding: (1, 0), () => {
    for tab in Tab.all {
      ui.label(
        " {tab.key} {tab.title} ",
        style: if tab == app.tab { styles.chosen } else { styles.plain },
      )
    }

    if app.followed is some(student) {
      ui.label(
        "Following {app.course().student_name(student)}",
        style: styles.followed,
        align: :right,
        width: :fill,
      )
    }
  })
}

fn latest_application(app: App, rows: ApplicationRows) {
  ui.panel("Latest application", () => ui.row(() => {
    // This margin holds the panel at its usual height.
    ui.column(width: :fixed(1), height: :fixed(layout.usual_application_rows), () => {})
    ui.column(width: :fill, height: :at_most(rows.total), () => narrate(app, rows))
  }))
}

fn narrate(app: App, rows: ApplicationRows) {
  if app.timeline.now.log.last() is some(latest) {
    ui.column(height: :at_most(rows.for_wish), () => {
      ui.text(wording.application_made(app.course(), latest.wish))
    })

    ui.text(
      wording.application_result(app.course(), latest),
      style: styles.of_outcome(latest.outcome),
    )
  } else if app.timeline.is_at_end() {
    ui.text("No student has a wish, so there are no applications.")
  } else {
    ui.text("Nobody has applied yet. Press → to step, or e to go to the end.")
  }
}

fn footer(app: App) -> Run {
  if not app.notice.is_empty() { return Run { text: app.notice, style: styles.notable } }
  Run { text: keys.help(app.tab), style: styles.muted }
}
