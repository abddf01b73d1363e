// All that a student is told. Their explanation is written from this alone, so it holds no ids, no
// ranks and nothing about anyone else.
import ./allocation { Allocation, with_room_before }
import ./course { Course, Limits, ProjectId, StudentId, Wish }
import ./matching { Matching }
import ./misses { Miss }
import ./roster { Limit }

const max_listed = 200

pub data Disclosure {
  name: Text,
  place: Choice?,
  by_hand: NamedProject?,
  missed: List<MissedChoice>,
  room: RoomLeft?,  // Only a student who has no project is told.
}

pub data NamedProject { project: Text, supervisor: Text }

// The projects that a student who has none is pointed to.
pub data RoomLeft { listed: List<NamedProject>, has_more: Bool }

// `position` is in the student's own list.
pub data Choice { position: Size, project: Text, supervisor: Text }

pub data MissedChoice {
  choice: Choice,
  limits: Limits,
  was_ranked: Bool,
  round: Size,
  was_displaced: Bool,
  limit: Limit,
  still_against: List<Limit>,
}

spec fn Choice.describes(self, course: Course, wish: Wish) -> Bool {
  project = course.projects[wish.project]
  @position == wish.choice
    and @project == project.name
    and @supervisor == course.supervisors[project.supervisor].name
}

spec fn NamedProject.describes(self, course: Course, id: ProjectId) -> Bool {
  project = course.projects[id]
  @project == project.name and @supervisor == course.supervisors[project.supervisor].name
}

spec fn MissedChoice.describes(self, course: Course, miss: Miss) -> Bool {
  project = course.projects[miss.wish.project]
  @choice.describes(course, miss.wish)
    and @limits.project == project.limit
    and @limits.supervisor == course.supervisors[project.supervisor].limit
    and @was_ranked == (miss.wish.rank is not none)
    and (@round, @was_displaced, @limit) == (miss.round, miss.was_displaced, miss.limit)
    and @still_against == miss.still_against
}

// The projects that the matching leaves with room under both limits, in the order of their sheet.
pub spec fn with_room(matching: Matching) -> [Int] {
  with_room_before(matching, [], matching.course.projects.size)
}

spec fn RoomLeft.describes(self, matching: Matching) -> Bool {
  ids = with_room(matching)
  @listed.size == min(ids.size, 200)
    and @has_more == (ids.size > 200)
    and every at, listed in @listed { listed.describes(matching.course, ids[at]) }
}

// Finding the room goes through every project, so a caller with many students passes it in.
pub fn of(allocation: Allocation, student: StudentId, known_room: RoomLeft? = none) -> Disclosure {
  spec matching = allocation.matching

  proved require if known_room is some(room) { room.describes(matching) }

  // It has the student's own name and place, and each of their misses.
  claim result.name == matching.course.students[student].name
  claim match matching.place_of(student) {
    some(wish) => result.place is some(place) and place.describes(matching.course, wish)
    none => result.place is none
  }

  claim match allocation.by_hand_for(student) {
    some(project) => result.by_hand is some(place) and place.describes(matching.course, project)
    none => result.by_hand is none
  }

  claim result.missed.size == misses.of(matching, student).size
  claim every at, miss in misses.of(matching, student) {
    result.missed[at].describes(matching.course, miss)
  }

  // It says where there's room just if they have no project.
  claim if result.place is none and result.by_hand is none {
    result.room is some(room) and room.describes(matching)
  } else {
    result.room is none
  }

  course = allocation.matching.course
  Disclosure {
    name: course.student_name(student),
    place: allocation.matching.place_of(student).map(wish => choice_of(course, wish)),
    by_hand: allocation.by_hand_for(student).map(project => names_of(course, project)),
    missed: misses.of(allocation.matching, student).map(miss => MissedChoice {
      choice: choice_of(course, miss.wish),
      limits: course.limits_on(miss.wish),
      was_ranked: miss.wish.rank is not none,
      round: miss.round,
      was_displaced: miss.was_displaced,
      limit: miss.limit,
      still_against: miss.still_against,
    }),
    room: if allocation.has_project(student) {
      none
    } else {
      known_room else room_left(allocation.matching)
    },
  }
}

// Places by hand aren't counted, or giving one would change other students' explanations.
pub fn room_left(matching: Frozen<Matching>) -> RoomLeft {
  claim result.describes(matching)

  offers = Allocation.new(matching, []).offers()
  RoomLeft {
    listed: offers.first_items(max_listed).map(offer => names_of(matching.course, offer.project)),
    has_more: offers.size > max_listed,
  }
}

// A harm to rule out: a student is sent to ask for a project that they've been told they missed.
// Sheets that load never have two projects of one name.
pub proof fn nobody_is_pointed_to_a_miss(allocation: Allocation, student: StudentId) {
  require student < allocation.matching.progress.size
  require allocation.matching.course.projects.all_distinct(project => project.name)
  claim if of(allocation, student) returns told {
    if told.room is some(room) {
      every listed in room.listed {
        every miss in told.missed { listed.project != miss.choice.project }
      }
    }
  }
}

fn names_of(course: Course, id: ProjectId) -> NamedProject {
  NamedProject { project: course.project_name(id), supervisor: course.supervisor_name_for(id) }
}

fn choice_of(course: Course, wish: Wish) -> Choice {
  Choice {
    position: wish.choice,
    project: course.project_name(wish.project),
    supervisor: course.supervisor_name_for(wish.project),
  }
}
