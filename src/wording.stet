// Phrases about wishes, limits and applications.
import ./allocation { SetAside }
import ./course { Course, Limits, Wish }
import ./matching { Application }
import ./roster { Limit }
import ./space { Space, cut, fits }
import ./trial { Addition, Move }

// Counts from 0, as choices and ranks do.
pub fn ordinal(position: Size) -> Text {
  number = position + 1
  suffix = match number % 10 {
    _ if 11 <= number % 100 <= 13 => "th"
    1 => "st"
    2 => "nd"
    3 => "rd"
    else => "th"
  }

  "{number}{suffix}"
}

test ordinal {
  0   => "1st"
  1   => "2nd"
  2   => "3rd"
  3   => "4th"
  10  => "11th"
  20  => "21st"
  112 => "113th"
}

// One under another, without those that are empty.
pub fn lines_of(texts: [Text]) -> Text { texts.filter(text => not text.is_empty()).join("\n") }

pub fn ranking(rank: Size?) -> Text {
  if rank is some(position) { "ranked {ordinal(position)}" } else { "not ranked" }
}

pub fn place(course: Course, held: Wish?) -> Text {
  if held is some(wish) {
    "{ordinal(wish.choice)} {course.project_name(wish.project)}"
  } else {
    "no place"
  }
}

pub fn additions(course: Course, added: [Addition]) -> Text {
  added.map(addition => "{course.name_of(addition.owner)} +{addition.places}").join(", ")
}

pub fn additions_or_count(course: Course, added: [Addition]) -> Text {
  listed = additions(course, added)
  if fits(listed, :for_additions) { return listed }
  added.sum(addition => addition.places).with_noun("extra place", "extra places")
}

pub fn moves_summary(moves: [Move]) -> Text {
  if moves.is_empty() { return "Nobody moves." }
  gains = moves.count(move => move.is_gain())
  "{gains} better off, {moves.size - gains} worse off."
}

pub fn set_aside_count(count: Size) -> Text {
  "{count.with_noun("place by hand is", "places by hand are")} set aside"
}

pub fn set_aside(course: Course, aside: SetAside, each_name: Space) -> Text {
  student = cut(course.student_name(aside.place.student), each_name)
  project = cut(course.project_name(aside.place.project), each_name)
  "{student}, {project}: {aside.obstacle.reason}"
}

// Names one of the limits on a wish: its kind, whose it is, and its size.
pub fn limit_name(course: Course, wish: Wish, limit: Limit) -> Text {
  limit_among(
    course.project_name(wish.project),
    course.supervisor_name_for(wish.project),
    course.limits_on(wish),
    limit,
  )
}

pub fn limit_among(project: Str, supervisor: Str, limits: Limits, limit: Limit) -> Text {
  match limit {
    :project => "the project limit ({project}, {limits.project.with_noun("place", "places")})"
    :supervisor =>
      "the supervisor limit ({supervisor}, {limits.supervisor.with_noun("student", "students")})"
  }
}

pub fn application_made(course: Course, wish: Wish) -> Text {
  name = course.student_name(wish.student)
  "{name} applies for {course.project_name(wish.project)} ({ordinal(wish.choice)} choice), {ranking(wish.rank)} by {course.supervisor_name_for(wish.project)}."
}

pub fn application_result(course: Course, application: Application) -> Text {
  wish = application.wish
  match application.outcome {
    :placed => "There's room under both limits, so the place is held for now."
    :refused(limit) => "Refused by {limit_name(course, wish, limit)}."
    :displaced(other, limit) => {
      loser = "{course.student_name(other.student)} ({ranking(other.rank)})"
      "Held for now. {loser} is displaced from {course.project_name(other.project)} by {limit_name(course, other, limit)}."
    }
  }
}
