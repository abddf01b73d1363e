// Offers the projects that a student can be given by hand.
import extra/term_ui as ui
import ../app { App }
import ../course { StudentId }
import ../styles

pub fn show(edit app: App, student: StudentId, selected: Size) {
  course = app.timeline.whole.course
  offers = app.allocation().offers()
  ui.dialog("offers", "Give {course.student_name(student)} a place", width: :percent(90), () => {
    chosen = ui.list("offers", offers.size, selected, height: :at_most(12), row => {
      offer = offers[row]
      supervisor = course.supervisor_name_for(offer.project)
      ui.text("{course.project_name(offer.project)}, with {supervisor}, can take {offer.room} more")
    })

    ui.label("↑↓ choose  Enter give  Esc cancel", style: styles.muted)
    if chosen != selected { app.mode = :offering(student, chosen) }
    if ui.is_pressed(:enter) {
      // allow(slow-guard): it runs once for each place that she gives.
      app.give(student, offers[chosen].project)
      app.mode = :browsing
    }

    if ui.is_pressed(:escape) { app.mode = :browsing }
  })
}
