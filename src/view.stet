// What surrounds the tabs, and the keys that work everywhere.
import extra/term_ui as ui
import extra/tui { Run }
import ./app { App, Search, Tab, students_named }
import ./course { StudentId }
import ./letters
import ./notices
import ./saving
import ./styles
import ./tabs/log_tab
import ./tabs/places_tab
import ./tabs/students_tab
import ./tabs/trial_tab
import ./wording

pub fn show(edit app: App, folder: Path) {
  ui.intercept_keys(event => {
    // Ctrl-L and Ctrl-Z aren't a sign that she has read it.
    if event is :key(_, :plain) { app.notice.clear() }
    false
  })

  match app.mode {
    :browsing => browse(edit app, folder)
    :confirming_save => {
      browse(edit app, folder)
      save_dialog(edit app, folder)
    }
    :confirming_quit => {
      browse(edit app, folder)
      quit_dialog(edit app)
    }
    :finding(_) => {
      browse(edit app, folder)
      find_dialog(edit app)
    }
    :listing_holders(owner) => {
      browse(edit app, folder)
      places_tab.holders_dialog(edit app, owner)
    }
    :offering(student, selected) => {
      browse(edit app, folder)
      offer_dialog(edit app, student, selected)
    }
    :reading_letter => letter(edit app)
  }
}

// This fills the screen, so that it can be turned toward the student without showing anyone else.
fn letter(edit app: App) {
  claim before ui.text(content, _, _, _) {
    old app.followed is some(student)
      and content == letters.for_student((old app).allocation(), student)
  }

  student = app.followed else panic("a letter is opened only for a followed student")
  title = if app.additions().is_empty() {
    "Explanation"
  } else {
    "Explanation, with the trial's added places"
  }

  ui.panel(title, padding: (1, 0), () => {
    ui.scroll("letter", () => ui.text(letters.for_student(app.allocation(), student)))
  })

  ui.label(" ↑↓ scroll  Esc back", style: styles.muted)
  if ui.is_pressed(:escape) or ui.is_pressed(:char('l')) or ui.is_pressed(:char('q')) {
    app.mode = :browsing
  }
}

fn browse(edit app: App, folder: Path) {
  ui.row(gap: 2, padding: (1, 0), () => {
    ui.label("Why I Missed My Project", style: styles.strong)
    if not app.additions().is_empty() { ui.label("TRIAL", style: styles.notable) }
    ui.label(progress(app), align: :right, width: :fill)
  })

  tab_bar(edit app)
  ui.with_size((columns, rows) => {
    match app.tab {
      :students => students_tab.show(edit app)
      :places => ui.panel("", () => places_tab.show(edit app))
      :log => ui.panel("", () => log_tab.show(edit app))
      :trial => trial_tab.show(edit app)
    }

    last = footer(app)
    latest_application(app, rows - app.tab.min_rows - tui.wrap([last], max(columns - 2, 1)).size)
    ui.column(padding: (1, 0), () => ui.text(last.text, style: last.style))
  })

  stepping_keys(edit app)
  if app.followed is not none and ui.is_pressed(:char('l')) { app.mode = :reading_letter }
  if ui.is_pressed(:char('/')) { app.mode = :finding(Search {}) }
  if ui.is_pressed(:char('s')) {
    is_plain = app.additions().is_empty() and app.allocation().set_aside.is_empty()
    if is_plain { save(edit app, folder) } else { app.mode = :confirming_save }
  }

  if app.followed is some(student) {
    if ui.is_pressed(:char('g')) { app.offer_places(student) }
    if ui.is_pressed(:char('x')) { app.take_back(student) }
  }

  if ui.is_pressed(:char('o')) { app.toggle_left_out() }
  if ui.is_pressed(:char('u')) { app.undo_additions() }
  if ui.is_pressed(:char('q')) {
    if app.has_unsaved_by_hand { app.mode = :confirming_quit } else { ui.quit() }
  }
}

fn find_dialog(edit app: App) {
  ui.dialog("find", "Follow which student?", () => {
    course = app.as_loaded.course
    :finding(search) = edit app.mode else return
    is_chosen = ui.text_input("name", edit search.typed, placeholder: "part of a name")
    found = students_named(course, search.typed)
    if ui.has_changed("typed", search.typed) { search.selected = 0 }
    search.selected = ui.list(
      "found",
      found.size,
      search.selected,
      takes_focus: false,
      height: :fixed(8),
      row => ui.label(course.student_name(found[row])),
    )

    if is_chosen and found.get(search.selected) is some(student) {
      app.follow(student)
      app.mode = :browsing
    }

    if ui.is_pressed(:escape) { app.mode = :browsing }
  })
}

fn offer_dialog(edit app: App, student: StudentId, selected: Size) {
  course = app.timeline.whole.course
  offers = app.allocation().offers()
  ui.dialog("offers", "Give {course.student_name(student)} a place", width: :percent(90), () => {
    chosen = ui.list("offers", offers.size, selected, height: :at_most(12), row => {
      offer = offers[row]
      supervisor = course.supervisor_name_for(offer.project)
      ui.text("{course.project_name(offer.project)}, with {supervisor}, can take {offer.room} more")
    })

    ui.label("↑↓ choose  Enter give  Esc cancel", style: styles.muted)
    if chosen != selected { app.mode = :offering(student, chosen) }
    if ui.is_pressed(:enter) {
      // allow(slow-guard): it runs once for each place that she gives.
      app.give(student, offers[chosen].project)
      app.mode = :browsing
    }

    if ui.is_pressed(:escape) { app.mode = :browsing }
  })
}

// A place that was only being tried shouldn't be given away by accident, nor one by hand be lost.
fn save_dialog(edit app: App, folder: Path) {
  (added, set_aside) = (app.additions(), app.allocation().set_aside)
  title = if added.is_empty() {
    "Save without what's set aside?"
  } else {
    "Save with the added places?"
  }

  var items = set_aside.map(aside => wording.set_aside(app.course(), aside, :unlimited))
  if not added.is_empty() { items.insert(0, wording.additions(app.course(), added)) }

  ui.dialog("save", title, gap: 1, () => {
    if not added.is_empty() {
      ui.text("The allocation and the explanations will count on them.")
      ui.text("They're forgotten when you quit. To keep them, raise these limits in the sheets.")
    }

    if not set_aside.is_empty() {
      ui.text("{wording.set_aside_count(set_aside.size)}, and won't be saved.")
    }

    ui.scroll_list("items", items.size, height: :at_most(10), row => {
      ui.text(items[row], style: styles.notable)
    })

    if ui.is_pressed(:char('y'), help: "save") { save(edit app, folder) }
    if ui.is_pressed(:char('n'), help: "go back") or ui.is_pressed(:escape) { app.mode = :browsing }
    ui.key_help()
  })
}

fn quit_dialog(edit app: App) {
  ui.dialog("quit", "Quit without saving?", gap: 1, () => {
    ui.text("Your changes to the places by hand will be lost.")
    if ui.is_pressed(:char('y'), help: "quit") { ui.quit() }
    if ui.is_pressed(:char('n'), help: "go back") or ui.is_pressed(:escape) { app.mode = :browsing }
    ui.key_help()
  })
}

fn save(edit app: App, folder: Path) {
  // What's saved is the run on the screen, with any added places and places by hand.
  claim before saving.save(_, allocation, loaded) {
    identical(allocation.matching, old app.timeline.whole)
      and identical(allocation, (old app).allocation())
      and loaded == old app.as_loaded.course.value
  }

  app.mode = :browsing
  name = saving.save(folder, app.allocation(), app.as_loaded.course) catch e {
    app.notice = notices.save_failed("{e}")
    return
  }

  app.has_unsaved_by_hand = false
  app.notice = notices.saved(name)
}

fn progress(app: App) -> Text {
  timeline = app.timeline
  whole = timeline.whole
  if timeline.is_at_end() {
    placed = app.allocation().placed()
    return "Finished in round {whole.round()} · {placed} of {whole.progress.size} placed"
  }

  if timeline.position() == 0 { return "Before round 1 · application 0 of {whole.log.size}" }
  "Round {timeline.now.round()} of {whole.round()} · application {timeline.position()} of {whole.log.size}"
}

fn tab_bar(edit app: App) {
  ui.row(gap: 1, padding: (1, 0), () => {
    for tab in Tab.all {
      ui.label(
        " {tab.key} {tab.title} ",
        style: if tab == app.tab { styles.chosen } else { styles.plain },
      )
      if ui.is_pressed(:char(tab.key)) { app.tab = tab }
    }

    if app.followed is some(student) {
      ui.label(
        "Following {app.course().student_name(student)}",
        style: styles.followed,
        align: :right,
        width: :fill,
      )
    }
  })
}

// The panel grows past its usual height only into `spare_rows`, which include its border.
fn latest_application(app: App, spare_rows: Int) {
  rows = max(spare_rows - 2, 3)
  ui.panel("Latest application", () => ui.row(() => {
    // This margin holds the panel at its usual height, so the tab above doesn't jump at each step.
    ui.column(width: :fixed(1), height: :fixed(3), () => {})
    ui.column(width: :fill, height: :at_most(rows), () => narrate(app, rows))
  }))
}

fn narrate(app: App, rows: Size) {
  if app.timeline.now.log.last() is some(latest) {
    // However long the title is, this leaves some rows for the result.
    ui.column(height: :at_most(rows - rows / 3), () => {
      ui.text(wording.application_made(app.course(), latest.wish))
    })

    ui.text(
      wording.application_result(app.course(), latest),
      style: styles.of_outcome(latest.outcome),
    )
  } else if app.timeline.is_at_end() {
    ui.text("No student has a wish, so there are no applications.")
  } else {
    ui.text("Nobody has applied yet. Press → to step, or e to go to the end.")
  }
}

fn footer(app: App) -> Run {
  if not app.notice.is_empty() { return Run { text: app.notice, style: styles.notable } }
  Run {
    text: "←→ step  [ ] round  n/p this student  b/e begin/end  1-4 tabs  o left out\n"
      + "{app.tab.keys}  g/x by hand  / find  l letter  s save  q quit",
    style: styles.muted,
  }
}

fn stepping_keys(edit app: App) {
  if ui.is_pressed(:right) or ui.is_pressed(:char(' ')) { app.timeline.forward() }
  if ui.is_pressed(:left) { app.timeline.back() }
  if ui.is_pressed(:char(']')) { app.timeline.forward_a_round() }
  if ui.is_pressed(:char('[')) { app.timeline.back_a_round() }
  if ui.is_pressed(:char('b')) { app.timeline.go_to(0) }
  if ui.is_pressed(:char('e')) { app.timeline.go_to_end() }

  student = app.followed else return
  if ui.is_pressed(:char('n')) { app.timeline.forward_for(student) }
  if ui.is_pressed(:char('p')) { app.timeline.back_for(student) }
}
