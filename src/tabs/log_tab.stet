// Every application, in order. The selected row is the one that the timeline is at.
import extra/term_ui as ui
import ../app { App }
import ../course { Course }
import ../matching { Application }
import ../styles
import ../wording { place }

const columns = [
  ui.TableColumn { title: "Round", width: :fixed(5), align: :right },
  ui.TableColumn { title: "Student", width: :weighted(2) },
  ui.TableColumn { title: "Applies for", width: :weighted(3) },
  ui.TableColumn { title: "Result", width: :weighted(3) },
  ui.TableColumn { title: "Limit", width: :fixed(10) },
]

pub fn show(edit app: App) {
  log = app.timeline.whole.log
  position = app.timeline.position()
  selected = ui.table_list("log", columns, log.size + 1, position, (row, column) => {
    if row == 0 {
      return ui.label(if column == 1 { "(start)" } else { "" }, style: styles.muted)
    }

    application = log[row - 1]
    style = if row > position {
      styles.muted
    } else if column >= 3 {
      styles.of_outcome(application.outcome)
    } else if app.followed is some(student) and application.involves(student) {
      styles.followed
    } else {
      styles.plain
    }

    ui.label(cell(app.course(), application, column), style: style, align: columns[column].align)
  })

  if selected != position { app.timeline.go_to(selected) }
}

fn cell(course: Course, application: Application, column: Size) -> Text {
  wish = application.wish
  match column {
    0 => "{application.round}"
    1 => course.student_name(wish.student)
    2 => place(course, wish)
    3 => match application.outcome {
      :placed => "held"
      :refused(_) => "refused"
      :displaced(other, _) => "displaces {course.student_name(other.student)}"
    }
    else => if application.loss() is some((_, limit)) { limit.name } else { "" }
  }
}
