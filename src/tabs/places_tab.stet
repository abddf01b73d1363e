// Each supervisor and their projects: how full they are, and who holds the places.
import extra/term_ui as ui
import extra/tui { Run }
import ../allocation { Allocation, Holder }
import ../app { App }
import ../course { Owner, StudentId }
import ../matching { Matching }
import ../styles
import ../wording { ordinal, ranking }

const columns = [
  ui.TableColumn { title: "Supervisor / project", width: :weighted(5) },
  ui.TableColumn { title: "Taken", width: :fixed(14) },
  ui.TableColumn { title: "Lost", width: :fixed(4), align: :right },
  ui.TableColumn { title: "Wish", width: :fixed(4) },
  ui.TableColumn { title: "Held by", width: :weighted(6) },
]

pub fn show(edit app: App) {
  owners = app.course().owners()
  (now, shown) = (app.timeline.now, app.shown())
  ui.with_size((_, height) => {
    // A row can't be scrolled within, so one that's taller than the table ends in an ellipsis.
    row_height = ui.Length.at_most(max(height - 1, 1))
    app.selected_owner = ui.table_list(
      "places",
      columns,
      owners.size,
      app.selected_owner,
      (row, column) => {
        owner = owners[row]
        match column {
          0 => ui.column(height: row_height, () => name_cell(now, owner))
          1 => taken_cell(app, shown, owner)
          2 => ui.label("{now.losses_to(owner)}", align: :right)
          3 => wish_cell(now, owner, app.followed)
          else => ui.column(height: row_height, () => holders_cell(shown, owner, app.followed))
        }
      },
    )
  })

  ui.label(
    "Lost: applications that this limit ended. Wish: the followed student's.",
    style: styles.muted,
  )

  selected = owners.get(app.selected_owner) else return
  if ui.is_pressed(:char('+')) or ui.is_pressed(:char('=')) { app.add_place(selected) }
  if ui.is_pressed(:char('-')) { app.remove_place(selected) }
  if ui.is_pressed(:enter) { app.mode = :listing_holders(selected) }
}

pub fn holders_dialog(edit app: App, owner: Owner) {
  course = app.timeline.now.course
  holders = app.shown().holders(owner)
  ui.dialog("holders", "Places under {course.name_of(owner)}", width: :percent(90), () => {
    if holders.is_empty() { ui.text("Nobody holds one.") }
    ui.scroll_list("holders", holders.size, height: :fixed(12), row => {
      held = holders[row]
      (student, project) = (course.student_name(held.student), course.project_name(held.project))
      ui.text(
        "{student} ({ranking(held.rank)}), for {project}{mark(held)}",
        style: if app.followed == held.student { styles.followed } else { styles.plain },
      )
    })

    ui.label("↑↓ scroll  Esc back", style: styles.muted)
    if ui.is_pressed(:escape) or ui.is_pressed(:enter) { app.mode = :browsing }
  })
}

// Long titles often begin alike, so they wrap.
fn name_cell(now: Matching, owner: Owner) {
  name = now.course.name_of(owner)
  match owner {
    :supervisor(_) => ui.text(name, style: styles.strong)
    :project(_) => ui.column(padding: (2, 0), () => ui.text(name))
  }
}

fn taken_cell(app: App, shown: Allocation, owner: Owner) {
  (taken, limit) = (shown.taken(owner), app.course().limit_of(owner))
  var runs: List<Run> = [Run { text: "{taken}/{limit}" }]
  added = app.added_to(owner)
  if added > 0 { runs.push(Run { text: " +{added}", style: styles.notable }) }
  if taken == limit { runs.push(Run { text: " full", style: styles.bad }) }
  ui.styled_text(runs, wraps: false)
}

fn wish_cell(now: Matching, owner: Owner, followed: StudentId?) {
  student = followed else return
  wish = now.course.students[student].wishes.first_where(
    listed => owner == :project(listed.project)
  ) else return
  ui.label(ordinal(wish.choice), style: styles.followed)
}

fn holders_cell(shown: Allocation, owner: Owner, followed: StudentId?) {
  if owner is :supervisor(_) { return }
  var runs = List<Run>()
  for held in shown.holders(owner) {
    if not runs.is_empty() { runs.push(Run { text: ", " }) }
    style = if followed == held.student { styles.followed } else { styles.plain }
    runs.push(Run { text: "{shown.matching.course.student_name(held.student)}{mark(held)}", style })
  }

  ui.styled_text(runs)
}

fn mark(holder: Holder) -> Str {
  if holder.is_by_hand { " (by hand)" } else { "" }
}
