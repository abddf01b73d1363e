// The decision on one application. A *roster* is the wishes that one supervisor holds for now,
// across all of their projects.
import ./course { Limits, Wish }

pub type Limit = project | supervisor

pub type Outcome =
  | placed
  | refused(Limit)
  | displaced(Wish, Limit)  // The applicant has a place, and this other wish has lost its own.

// Whether students who are ahead of this wish take every place under the limit.
pub fn shuts_out(limit: Limit, roster: [Wish], wish: Wish, limits: Limits) -> Bool {
  match limit {
    :project => roster.count(held => held.project == wish.project and held.is_ahead_of(wish))
      >= limits.project
    :supervisor => roster.count(held => held.is_ahead_of(wish)) >= limits.supervisor
  }
}

pub spec fn is_shut_out(roster: [Wish], wish: Wish, limits: Limits) -> Bool {
  shuts_out(:project, roster, wish, limits) or shuts_out(:supervisor, roster, wish, limits)
}

pub fn places_taken(roster: [Wish], project: Size) -> Size {
  roster.count(held => held.project == project)
}

// The project's limit comes first. If it's full, only a place on that project can make room, and
// such a swap leaves the supervisor's total as it was.
fn full_limit(roster: [Wish], wish: Wish, limits: Limits) -> Limit? {
  if places_taken(roster, wish.project) >= limits.project { return :project }
  if roster.size >= limits.supervisor { return :supervisor }
  none
}

// Whether a held wish takes up a place under this limit of another wish.
fn competes(limit: Limit, held: Wish, wish: Wish) -> Bool {
  limit is :supervisor or held.project == wish.project
}

spec fn is_last_rival(roster: [Wish], wish: Wish, limit: Limit, found: Size?) -> Bool {
  at = found else return every held in roster { not competes(limit, held, wish) }
  at < roster.size and competes(limit, roster[at], wish) and every held in roster {
    if competes(limit, held, wish) { not roster[at].is_ahead_of(held) }
  }
}

// Finds the holder who is furthest back, of those who compete with the wish under this limit.
fn find_last_rival(roster: [Wish], wish: Wish, limit: Limit) -> Size? {
  claim is_last_rival(roster, wish, limit, result)

  var last: Size? = none
  for at, held in roster {
    if not competes(limit, held, wish) { continue }
    if last is some(so_far) and held.is_ahead_of(roster[so_far]) { continue }
    last = at
  }

  last
}

pub spec fn has_one_each(roster: [Wish]) -> Bool {
  every i, a in roster {
    every j, b in roster { i == j or a.student != b.student }
  }
}

pub fn apply(edit roster: List<Wish>, wish: Wish, limits: Limits) -> Outcome {
  proved require has_one_each(roster)
  proved require every held in roster { held.student != wish.student }
  claim has_one_each(roster)

  // The outcome says exactly how the roster changed.
  claim match result {
    :placed => roster == old roster + [wish]
    :refused(_) => roster == old roster
    :displaced(other, _) => any at, held in old roster {
      held == other and roster == (old roster).with_item_at(at, wish)
    }
  }

  // Nobody loses out while there's room, and the project's limit decides if both are full.
  spec is_project_full = places_taken(old roster, wish.project) >= limits.project
  claim match result {
    :placed => not is_project_full and (old roster).size < limits.supervisor
    :refused(limit) | :displaced(_, limit) => if is_project_full {
      limit is :project
    } else {
      limit is :supervisor and (old roster).size >= limits.supervisor
    }
  }

  claim if result is :displaced(other, _) { wish.is_ahead_of(other) }

  // No count grows past its limit.
  claim roster.size <= max((old roster).size, limits.supervisor)
  claim places_taken(roster, wish.project)
    <= max(places_taken(old roster, wish.project), limits.project)
  claim every project: Size {
    project == wish.project or places_taken(roster, project) <= places_taken(old roster, project)
  }

  // The limit that's named is filled by students who are ahead of the one who lost.
  claim if result is :refused(limit) { shuts_out(limit, roster, wish, limits) }
  claim if result is :displaced(other, limit) {
    shuts_out(limit, roster, other, limits)
      and (limit is :supervisor or other.project == wish.project)
  }

  // Whoever was shut out stays so, though the supervisor's limit may take over from the project's.
  claim every missed: Wish, project_limit: Size {
    theirs = Limits { project: project_limit, supervisor: limits.supervisor }
    if is_shut_out(old roster, missed, theirs) { is_shut_out(roster, missed, theirs) }
  }

  // A supervisor who was full of students ahead of someone stays so.
  claim every missed: Wish {
    if (old roster).size <= limits.supervisor
        and shuts_out(:supervisor, old roster, missed, limits) {
      shuts_out(:supervisor, roster, missed, limits)
    }
  }

  limit = full_limit(roster, wish, limits) else {
    roster.push(wish)
    return :placed
  }

  at = find_last_rival(roster, wish, limit) else return :refused(limit)
  if not wish.is_ahead_of(roster[at]) { return :refused(limit) }
  :displaced(replace(edit roster[at], wish), limit)
}
