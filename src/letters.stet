// The private explanations, one for each student and each supervisor.
import ./course { Course, Owner, StudentId, SupervisorId }
import ./matching { Matching }
import ./misses { Miss }
import ./wording { limit_name, ordinal, project_name, supervisor_name }

const method = "How the places were given: students applied for their choices in order, in rounds, and held each place provisionally. When a project or a supervisor had too many students, the one who came last in that supervisor's order went on to their next choice."

// This mustn't name another student or give a position in a ranking. So it doesn't read the log or
// the rosters, but only the student's own place and misses.
pub fn for_student(matching: Matching, student: StudentId) -> Text {
  course = matching.course
  missed = misses.of(matching, student)
  var paragraphs: List<Text> = [
    "Your project allocation\nPrivate to {course.students[student].name}",
  ]

  paragraphs.push(match matching.place_of(student) {
    some(wish) => "You have {project_name(course, wish)}, with {supervisor_name(course, wish)}. It was your {ordinal(wish.choice)} choice."
    none if missed.is_empty() => "You don't have a project, because no choices were listed for you."
    none => "You don't have a project, because none of your choices had a place for you."
  })

  for miss in missed { paragraphs.push(explain(course, miss)) }
  paragraphs.push(method)
  paragraphs.join("\n\n") + "\n"
}

fn explain(course: Course, miss: Miss) -> Text {
  wish = miss.wish
  supervisor = supervisor_name(course, wish)
  limit = limit_name(course, wish, miss.limit)
  var sentences = List<Text>()
  sentences.push(
    if miss.was_displaced {
      "You held a place, but were displaced in round {miss.round} by {limit}."
    } else {
      "You were refused in round {miss.round} by {limit}."
    }
  )

  limits = course.limits_on(wish)
  if limits.project == 0 {
    sentences.push("The project had no places to offer.")
  } else if limits.supervisor == 0 {
    sentences.push("{supervisor} had no places to offer.")
  } else {
    sentences.push(who_got_it(miss, supervisor))
    if wish.rank is none {
      sentences.push(
        "{supervisor}'s ranking didn't include you. Students who weren't ranked came after those who were, in the order of the class list."
      )
    }
  }

  heading = "{ordinal(wish.choice)} choice: {project_name(course, wish)}, with {supervisor}"
  "{heading}\n{sentences.join(" ")}"
}

// A student may hear that their project ended up with a free place, so this accounts for that.
fn who_got_it(miss: Miss, supervisor: Str) -> Text {
  ahead = "students who came ahead of you in {supervisor}'s order"
  match miss.still_against {
    [:project] => "In the end, every place on the project went to {ahead}."
    [:supervisor] => "In the end, every place with {supervisor}, across all of their projects, went to {ahead}. That's why you couldn't have this project, although it has room."
    else => "In the end, both the project and its supervisor were full of {ahead}."
  }
}

// This names only the supervisor's own students, and doesn't say which choice they got.
pub fn for_supervisor(matching: Matching, supervisor: SupervisorId) -> Text {
  course = matching.course
  var paragraphs: List<Text> = [
    "Your project students\nPrivate to {course.supervisors[supervisor].name}",
  ]

  paragraphs.push("You have {usage(matching, :supervisor(supervisor))}")
  for id, project in course.projects {
    if project.supervisor != supervisor { continue }
    var lines: List<Text> = ["{project.name} has {usage(matching, :project(id))}"]
    for held in matching.holders(:project(id)) {
      lines.push("- {course.students[held.student].name}")
    }

    paragraphs.push(lines.join("\n"))
  }

  paragraphs.push(method)
  paragraphs.join("\n\n") + "\n"
}

fn usage(matching: Matching, owner: Owner) -> Text {
  students = matching.holders(owner).size.with_noun("student", "students")
  lost = matching.losses_to(owner).with_noun("application", "applications")
  "{students}, with a limit of {matching.course.limit_of(owner)}. That limit turned away {lost}."
}
