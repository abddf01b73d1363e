// Finds a student to follow, by part of their name.
import extra/term_ui as ui
import ../app { App, students_named }

pub fn show(edit app: App) {
  ui.dialog("find", "Follow which student?", () => {
    course = app.as_loaded.course
    :finding(search) = edit app.mode else return
    is_chosen = ui.text_input("name", edit search.typed, placeholder: "part of a name")
    found = students_named(course, search.typed)
    if ui.has_changed("typed", search.typed) { search.selected = 0 }
    search.selected = ui.list(
      "found",
      found.size,
      search.selected,
      takes_focus: false,
      height: :fixed(8),
      row => ui.label(course.student_name(found[row])),
    )

    if is_chosen and found.get(search.selected) is some(student) {
      app.follow(student)
      app.mode = :browsing
    }

    if ui.is_pressed(:escape) { app.mode = :browsing }
  })
}
