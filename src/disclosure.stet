// All that a student is told. Their explanation is written from this alone, so it holds no ids, no
// ranks and nothing about anyone else.
import ./allocation { Allocation }
import ./course { Course, Limits, ProjectId, StudentId, Wish }
import ./matching { Matching }
import ./misses { Miss }
import ./roster { Limit }

const max_listed = 200

pub data Disclosure {
  name: Text,
  place: Choice?,
  by_hand: NamedProject?,
  missed: List<MissedChoice>,
  room: RoomLeft?,  // Only a student who has no project is told.
}

pub data NamedProject { project: Text, supervisor: Text }

// The projects that a student who has none is pointed to.
pub data RoomLeft { listed: List<NamedProject>, has_more: Bool }

// `position` is in the student's own list.
pub data Choice { position: Size, project: Text, supervisor: Text }

pub data MissedChoice {
  choice: Choice,
  limits: Limits,
  was_ranked: Bool,
  round: Size,
  was_displaced: Bool,
  limit: Limit,
  still_against: List<Limit>,
}

spec fn Choice.describes(self, course: Course, wish: Wish) -> Bool {
  project = course.projects[wish.project]
  @position == wish.choice
    and @project == project.name
    and @supervisor == course.supervisors[project.supervisor].name
}

spec fn NamedProject.describes(self, course: Course, id: ProjectId) -> Bool {
  project = course.projects[id]
  @project == project.name and @supervisor == course.supervisors[project.supervisor].name
}

spec fn MissedChoice.describes(self, course: Course, miss: Miss) -> Bool {
  project = course.projects[miss.wish.project]
  @choice.describes(course, miss.wish)
    and @limits.project == project.limit
    and @limits.supervisor == course.supervisors[project.supervisor].limit
    and @was_ranked == (miss.wish.rank is not none)
    and (@round, @was_displaced, @limit) == (miss.round, miss.was_displaced, miss.limit)
    and @still_against == miss.still_against
}

// Finding the room goes through every project, so a caller with many students passes it in.
pub fn of(allocation: Allocation, student: StudentId, known_room: RoomLeft? = none) -> Disclosure {
  spec matching = allocation.matching

  // It has the student's own name and place, and each of their misses.
  claim result.name == matching.course.students[student].name
  claim match matching.place_of(student) {
    some(wish) => result.place is some(place) and place.describes(matching.course, wish)
    none => result.place is none
  }

  claim match allocation.by_hand_for(student) {
    some(project) => result.by_hand is some(place) and place.describes(matching.course, project)
    none => result.by_hand is none
  }

  claim result.missed.size == misses.of(matching, student).size
  claim every at, miss in misses.of(matching, student) {
    result.missed[at].describes(matching.course, miss)
  }

  course = allocation.matching.course
  Disclosure {
    name: course.students[student].name,
    place: allocation.matching.place_of(student).map(wish => choice_of(course, wish)),
    by_hand: allocation.by_hand_for(student).map(project => names_of(course, project)),
    missed: misses.of(allocation.matching, student).map(miss => MissedChoice {
      choice: choice_of(course, miss.wish),
      limits: course.limits_on(miss.wish),
      was_ranked: miss.wish.rank is not none,
      round: miss.round,
      was_displaced: miss.was_displaced,
      limit: miss.limit,
      still_against: miss.still_against,
    }),
    room: if allocation.has_project(student) {
      none
    } else {
      known_room else room_left(allocation.matching)
    },
  }
}

// Places by hand aren't counted, or giving one would change other students' explanations.
pub fn room_left(matching: Frozen<Matching>) -> RoomLeft {
  offers = Allocation.new(matching, []).offers()
  RoomLeft {
    listed: offers.first_items(max_listed).map(offer => names_of(matching.course, offer.project)),
    has_more: offers.size > max_listed,
  }
}

fn names_of(course: Course, id: ProjectId) -> NamedProject {
  project = course.projects[id]
  NamedProject { project: project.name, supervisor: course.supervisors[project.supervisor].name }
}

fn choice_of(course: Course, wish: Wish) -> Choice {
  Choice {
    position: wish.choice,
    project: course.projects[wish.project].name,
    supervisor: course.supervisors[course.supervisor_of(wish)].name,
  }
}
