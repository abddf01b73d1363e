// The decision on one application. A *roster* is the wishes that one supervisor holds for now,
// across all of their projects.
import ./course { Limits, Wish }

pub type Limit = project | supervisor

pub type Outcome =
  | placed
  | refused(Limit)
  | displaced(Wish, Limit)  // The applicant has a place, and this other wish has lost its own.

// Whether students who are ahead of this wish take every place under the limit.
pub fn shuts_out(limit: Limit, roster: [Wish], wish: Wish, limits: Limits) -> Bool {
  match limit {
    :project => roster.count(held => held.project == wish.project and held.is_ahead_of(wish))
      >= limits.project
    :supervisor => roster.count(held => held.is_ahead_of(wish)) >= limits.supervisor
  }
}

pub spec fn is_shut_out(roster: [Wish], wish: Wish, limits: Limits) -> Bool {
  shuts_out(:project, roster, wish, limits) or shuts_out(:supervisor, roster, wish, limits)
}

pub fn places_taken(roster: [Wish], project: Size) -> Size {
  roster.count(held => held.project == project)
}

// The project's limit comes first. If it's full, only a place on that project can make room, and
// such a swap leaves the supervisor's total as it was.
fn full_limit(roster: [Wish], wish: Wish, limits: Limits) -> Limit? {
  if places_taken(roster, wish.project) >= limits.project { return :project }
  if roster.size >= limits.supervisor { return :supervisor }
  none
}

fn competes(limit: Limit, held: Wish, wish: Wish) -> Bool {
  limit is :supervisor or held.project == wish.project
}

// Finds the holder who is furthest back, of those who compete with the wish under this limit.
fn find_last_rival(roster: [Wish], wish: Wish, limit: Limit) -> Size? {
  var last: Size? = none
  for at, held in roster {
    if not competes(limit, held, wish) { continue }
    if last is some(so_far) and held.is_ahead_of(roster[so_far]) { continue }
    last = at
  }

  last
}

pub fn apply(edit roster: List<Wish>, wish: Wish, limits: Limits) -> Outcome {
  limit = full_limit(roster, wish, limits) else {
    roster.push(wish)
    return :placed
  }

  at = find_last_rival(roster, wish, limit) else return :refused(limit)
  if not wish.is_ahead_of(roster[at]) { return :refused(limit) }
  :displaced(replace(edit roster[at], wish), limit)
}
