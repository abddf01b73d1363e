// Why a student doesn't have each of their higher choices.
import ./course { StudentId, Wish }
import ./matching { Matching }
import ./roster { Limit, shuts_out }

pub data Miss {
  wish: Wish,
  log_position: Size,
  round: Size,
  was_displaced: Bool,  // Otherwise it was refused.
  limit: Limit,
  // The limits that students ahead of this one fill now. These can differ from `limit`, since a
  // full supervisor can take a student off a project that used to be full.
  still_against: List<Limit>,
}

pub fn of(matching: Matching, student: StudentId) -> List<Miss> {
  // There's one for each choice above the student's current one. It gives the limit that the log
  // does, and at least one limit that's still in the way.
  claim result.size == matching.standings[student].losses.size
  claim every choice, miss in result {
    miss.wish == matching.course.students[student].wishes[choice]
      and matching.log[miss.log_position].loss() == (miss.wish, miss.limit)
      and not miss.still_against.is_empty()
  }

  var found = List<Miss>()
  for log_position in matching.standings[student].losses {
    application = matching.log[log_position]
    (wish, limit) = application.loss() else panic("a recorded loss is a refusal or a displacement")
    found.push(Miss {
      wish,
      log_position,
      round: application.round,
      was_displaced: application.outcome is :displaced(_, _),
      limit,
      still_against: limits_against(matching, wish),
    })
  }

  found
}

fn limits_against(matching: Matching, wish: Wish) -> List<Limit> {
  holders = matching.rosters[matching.course.supervisor_of(wish)]
  limits = matching.course.limits_on(wish)
  var against = List<Limit>()
  if shuts_out(:project, holders, wish, limits) { against.push(:project) }
  if shuts_out(:supervisor, holders, wish, limits) { against.push(:supervisor) }
  against
}
