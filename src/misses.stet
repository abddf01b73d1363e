// Why a student doesn't have each of their higher choices.
import ./course { Owner, StudentId, Wish }
import ./matching { Matching, was_held }
import ./roster { Limit, is_shut_out, shuts_out }

pub data Miss {
  wish: Wish,
  log_position: Size,
  round: Size,
  was_displaced: Bool,  // Otherwise it was refused.
  limit: Limit,
  // The limits that students ahead of this one fill now. These can differ from `limit`, since a
  // full supervisor can take a student off a project that used to be full.
  still_against: List<Limit>,
}

// The log has this loss, in this round and under this limit. It's a displacement if the student
// ever held the place, and otherwise a refusal of their own application.
pub spec fn Miss.is_in_log_of(self, matching: Matching) -> Bool {
  matching.log.get(@log_position) is some(application)
    and application.loss() == (@wish, @limit)
    and application.round == @round
    and @was_displaced == was_held(matching.log, @wish)
    and @was_displaced == (application.wish != @wish)
}

// `still_against` has just the limits that are filled by students ahead of this one, and there's
// always one. If that's the supervisor's alone, the project has room.
pub spec fn Miss.is_current_in(self, matching: Matching) -> Bool {
  project = matching.course.projects[@wish.project]
  by_project = matching.is_filled_against(:project(@wish.project), @wish)
  by_supervisor = matching.is_filled_against(:supervisor(project.supervisor), @wish)
  match @still_against {
    [:project] => by_project and not by_supervisor and @limit is :project
    [:supervisor] => by_supervisor and matching.taken(:project(@wish.project)) < project.limit
    [:project, :supervisor] => by_project and by_supervisor
    else => false
  }
}

pub fn of(matching: Matching, student: StudentId) -> List<Miss> {
  require student < matching.progress.size
  claim never panics

  // There's one for each choice above the student's current one.
  claim result.size == matching.progress[student].losses.size
  claim every choice, miss in result {
    miss.wish == matching.course.students[student].wishes[choice]
  }

  // It gives the limit that the log does, and at least one limit that's still in the way.
  claim every miss in result { miss.is_in_log_of(matching) }
  claim every miss in result { miss.is_current_in(matching) }

  var found = List<Miss>()
  for log_position in matching.progress[student].losses {
    application = matching.log[log_position]
    (wish, limit) = application.loss() else panic("a recorded loss is a refusal or a displacement")
    found.push(Miss {
      wish,
      log_position,
      round: application.round,
      was_displaced: application.outcome is :displaced(_, _),
      limit,
      still_against: limits_against(matching, wish),
    })
  }

  found
}

fn limits_against(matching: Matching, wish: Wish) -> List<Limit> {
  proved require matching.course.has(wish)
  spec project = matching.course.projects[wish.project]
  spec by_project = matching.is_filled_against(:project(wish.project), wish)
  spec by_supervisor = matching.is_filled_against(:supervisor(project.supervisor), wish)
  claim match result {
    [] => not is_shut_out(
      matching.rosters[project.supervisor],
      wish,
      matching.course.limits_on(wish),
    )
    [:project] => by_project and not by_supervisor
    [:supervisor] => by_supervisor and matching.taken(:project(wish.project)) < project.limit
    [:project, :supervisor] => by_project and by_supervisor
    else => false
  }

  holders = matching.rosters[matching.course.supervisor_of(wish)]
  limits = matching.course.limits_on(wish)
  var against = List<Limit>()
  if shuts_out(:project, holders, wish, limits) { against.push(:project) }
  if shuts_out(:supervisor, holders, wish, limits) { against.push(:supervisor) }
  against
}

// The harm to rule out, without the log or the rosters: a student would rather have a project, and
// it has room that its supervisor could give them, or it's held by someone whom they're ahead of.
pub proof fn nobody_is_passed_over(matching: Matching, missed: Wish, held: Wish) {
  require matching.course.has(missed), missed.choice < matching.progress[missed.student].losses.size

  spec project = matching.course.projects[missed.project]
  spec supervisor = Owner.supervisor(project.supervisor)
  spec has_room = matching.taken(:project(missed.project)) < project.limit

  claim if has_room {
    matching.taken(supervisor) == matching.course.limit_of(supervisor)
  }

  claim if matching.holds(held) and held.project == missed.project { held.is_ahead_of(missed) }
  claim if has_room and matching.holds(held) and matching.course.is_under(supervisor, held) {
    held.is_ahead_of(missed)
  }
}
