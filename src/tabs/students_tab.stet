// The class list, beside the story so far of the student who's being followed.
import extra/term_ui as ui
import extra/tui { Style }
import ../allocation { Allocation }
import ../app { App }
import ../course { StudentId, Wish }
import ../matching { Matching, owner_of }
import ../misses { Miss }
import ../roster { Limit }
import ../space { cut }
import ../styles
import ../wording { limit_name, ordinal, ranking }

pub fn show(edit app: App) {
  student = app.followed
    else return ui.panel("Students", height: :fill, () => ui.text("There are no students."))
  (now, shown) = (app.timeline.now, app.shown())
  listed = app.listed_students()
  selected = listed.find(student) else panic("the followed student is always listed")
  title = if app.is_narrowed { "Left out: {listed.size}" } else { "Students" }
  ui.row(() => {
    ui.panel(title, width: :percent(32), padding: (1, 0), () => {
      chosen = ui.list("students", listed.size, selected, row => class_row(shown, listed[row]))
      if chosen != selected { app.followed = listed[chosen] }
    })

    ui.panel("{now.course.student_name(student)}'s wishes", width: :fill, padding: (1, 0), () => {
      place_by_hand(shown, student)
      ui.component("{student}", () => story(now, student))
    })
  })
}

fn class_row(shown: Allocation, student: StudentId) {
  now = shown.matching
  (state, style): (Text, Style) = match now.place_of(student) {
    some(wish) =>
      (ordinal(wish.choice), if wish.choice == 0 { styles.good } else { styles.notable })
    none if now.can_apply(student) => ("waiting", styles.muted)
    none if shown.by_hand_for(student) is not none => ("by hand", styles.notable)
    none => ("no place", styles.bad)
  }

  ui.row(gap: 1, () => {
    ui.label(now.course.student_name(student), width: :fill)
    ui.label(state, style: style)
  })
}

fn place_by_hand(shown: Allocation, student: StudentId) {
  course = shown.matching.course
  if shown.set_aside.first_where(each => each.place.student == student) is some(aside) {
    title = cut(course.project_name(aside.place.project), :in_sentence)
    return ui.text(
      "A place by hand on {title} is set aside: {aside.obstacle.reason}.",
      style: styles.notable,
    )
  }

  project = shown.by_hand_for(student) else return
  title = cut(course.project_name(project), :in_sentence)
  supervisor = cut(course.supervisor_name_for(project), :in_sentence)
  ui.text("Has {title}, with {supervisor}, by hand.", style: styles.good)
}

fn story(now: Matching, student: StudentId) {
  wishes = now.course.students[student].wishes
  if wishes.is_empty() { return ui.text("No wishes were listed.") }

  missed = misses.of(now, student)
  if ui.has_changed("current", "{missed.size}") {
    ui.scroll_to("story", min(missed.size, wishes.size - 1))
  }

  ui.scroll_list("story", wishes.size, choice => ui.row(gap: 1, () => {
    wish = wishes[choice]
    style = if choice > missed.size { styles.muted } else { styles.strong }
    ui.label(ordinal(choice), style: style, width: :fixed(4))
    ui.column(width: :fill, () => {
      ui.text(
        "{now.course.project_name(wish.project)} · {ranking(wish.rank)} by {now.course.supervisor_name_for(wish.project)}",
        style: style,
      )
      if missed.get(choice) is some(miss) {
        explain(now, miss)
      } else if now.place_of(student) == wish {
        ui.text("Holds this place.", style: styles.good)
      } else if choice == missed.size {
        ui.text("Will apply for this next.")
      }
    })
  }))
}

fn explain(now: Matching, miss: Miss) {
  limit = limit_name(now.course, miss.wish, miss.limit)
  if miss.was_displaced {
    rival = now.course.student_name(now.log[miss.log_position].wish.student)
    ui.text("Displaced by {rival} in round {miss.round}, under {limit}.", style: styles.notable)
  } else {
    ui.text("Refused in round {miss.round} by {limit}.", style: styles.bad)
  }

  ui.text(obstacle_now(now, miss), style: styles.muted)
}

// Says whether the other limit would stop the student too, since a new place wouldn't help then.
fn obstacle_now(now: Matching, miss: Miss) -> Text {
  if not miss.still_against.has(miss.limit) {
    return "The project has room now, but its supervisor is full. {who_fills(now, miss.wish, :supervisor)}"
  }

  ahead = who_fills(now, miss.wish, miss.limit)
  other = miss.still_against.first_where(limit => limit != miss.limit) else return ahead
  "{ahead} Full {other.name} too."
}

fn who_fills(now: Matching, wish: Wish, limit: Limit) -> Text {
  rivals = now.holders(owner_of(now.course, wish, limit))
  if rivals.is_empty() { return "There are no places." }
  "Ahead: {rivals.map(held => now.course.student_name(held.student)).join(", ")}."
}
