// The private explanations, one for each student and each supervisor.
import ./allocation { Allocation, PlaceByHand, standing_of }
import ./course { Course, Owner, ProjectId, StudentId, SupervisorId, Wish }
import ./disclosure { Disclosure, MissedChoice, RoomLeft, with_room }
import ./matching { Matching }
import ./misses
import ./wording { limit_among, ordinal }

const method = "How the places were given: students applied for their choices in order, in rounds, and held each place provisionally. When a project or a supervisor had too many students, the one who came last in that supervisor's order went on to their next choice."

pub fn for_student(allocation: Allocation, student: StudentId) -> Text {
  write(disclosure.of(allocation, student))
}

// In the order of the class list.
pub fn for_all_students(allocation: Allocation) -> List<Text> {
  claim result.size == allocation.matching.course.students.size
  claim every student, letter in result { letter == for_student(allocation, student) }

  room = disclosure.room_left(allocation.matching)
  var written = List<Text>()
  for student in 0..allocation.matching.course.students.size {
    written.push(write(disclosure.of(allocation, student, room)))
  }

  written
}

// Two students get the same letter if they have the same name and the same things happened to them,
// even in different courses. So a letter doesn't depend on who else is in the class, on what they
// asked for or got, or on anyone's position in a ranking or in the class list. The one
// exception is that a student who has no project is told which projects have room.
pub proof fn letters_are_private(
  one: Allocation,
  in_a: StudentId,
  other: Allocation,
  in_b: StudentId,
) {
  spec a = one.matching
  spec b = other.matching

  require in_a < a.progress.size, in_b < b.progress.size
  require a.course.students[in_a].name == b.course.students[in_b].name
  require match (a.place_of(in_a), b.place_of(in_b)) {
    (some(x), some(y)) => is_same_choice(a.course, x, b.course, y)
    (none, none) => true
    else => false
  }

  require match (one.by_hand_for(in_a), other.by_hand_for(in_b)) {
    (some(x), some(y)) => has_same_names(a.course, x, b.course, y)
    (none, none) => true
    else => false
  }

  require if a.place_of(in_a) is none and one.by_hand_for(in_a) is none { has_same_room(a, b) }

  require misses.of(a, in_a).size == misses.of(b, in_b).size
  require every at, x in misses.of(a, in_a) {
    y = misses.of(b, in_b)[at]
    is_same_choice(a.course, x.wish, b.course, y.wish)
      and (x.wish.rank is none) == (y.wish.rank is none)
      and (x.round, x.was_displaced, x.limit) == (y.round, y.was_displaced, y.limit)
      and x.still_against == y.still_against
  }

  claim if for_student(one, in_a) returns letter_a {
    if for_student(other, in_b) returns letter_b { letter_a == letter_b }
  }

  // Both letters are written from the same Disclosure.
  if disclosure.of(one, in_a) returns told_a {
    if disclosure.of(other, in_b) returns told_b {
      prove told_a.place == told_b.place
      prove every at, miss in told_a.missed { miss == told_b.missed[at] }
      prove identical(told_a, told_b)
    }
  }
}

// Giving a place by hand changes neither another student's place nor a word of their letter.
pub proof fn giving_affects_nobody_else(
  before: Allocation,
  all_by_hand: [PlaceByHand],
  place: PlaceByHand,
  after: Allocation,
  other: StudentId,
) {
  require identical(after.matching, before.matching)
  require before.standing_by_hand == standing_of(before.matching, all_by_hand)
  require after.standing_by_hand == standing_of(before.matching, all_by_hand + [place])
  require other != place.student, other < before.matching.progress.size
  claim after.by_hand_for(other) == before.by_hand_for(other)
  claim if for_student(before, other) returns was {
    if for_student(after, other) returns now { now == was }
  }

  // All that their letter depends on is as it was.
  letters_are_private(before, other, after, other)
}

// Whether two wishes come at the same point in their lists, with the same names and limits.
spec fn is_same_choice(a: Course, x: Wish, b: Course, y: Wish) -> Bool {
  (p, q) = (a.projects[x.project], b.projects[y.project])
  (s, t) = (a.supervisors[p.supervisor], b.supervisors[q.supervisor])
  x.choice == y.choice
    and p.name == q.name
    and p.limit == q.limit
    and s.name == t.name
    and s.limit == t.limit
}

spec fn has_same_names(a: Course, x: ProjectId, b: Course, y: ProjectId) -> Bool {
  (p, q) = (a.projects[x], b.projects[y])
  p.name == q.name and a.supervisors[p.supervisor].name == b.supervisors[q.supervisor].name
}

// Whether the first 200 projects with room have the same names, and both or neither have more.
spec fn has_same_room(a: Matching, b: Matching) -> Bool {
  (xs, ys) = (with_room(a), with_room(b))
  min(xs.size, 201) == min(ys.size, 201)
    and every at in 0..min(xs.size, 200) { has_same_names(a.course, xs[at], b.course, ys[at]) }
}

fn write(told: Disclosure) -> Text {
  var paragraphs: List<Text> = ["Your project allocation\nPrivate to {told.name}", outcome(told)]
  for miss in told.missed { paragraphs.push(explain(miss)) }
  if told.room is some(room) { paragraphs.push(where_to_go(room)) }
  paragraphs.push(method)
  paragraphs.join("\n\n") + "\n"
}

fn outcome(told: Disclosure) -> Text {
  if told.place is some(place) {
    return "You have {place.project}, with {place.supervisor}. It was your {ordinal(place.position)} choice."
  }

  why = if told.missed.is_empty() {
    "no choices were listed for you"
  } else {
    "none of your choices had a place for you"
  }

  given = told.by_hand else return "You don't have a project, because {why}."
  "You have {given.project}, with {given.supervisor}. The coordinator gave it to you after the matching, because {why}."
}

fn explain(miss: MissedChoice) -> Text {
  (project, supervisor) = (miss.choice.project, miss.choice.supervisor)
  limit = limit_among(project, supervisor, miss.limits, miss.limit)
  var sentences = List<Text>()
  sentences.push(
    if miss.was_displaced {
      "You held a place, but were displaced in round {miss.round} by {limit}."
    } else {
      "You were refused in round {miss.round} by {limit}."
    }
  )

  if miss.limits.project == 0 {
    sentences.push("The project had no places to offer.")
  } else if miss.limits.supervisor == 0 {
    sentences.push("{supervisor} had no places to offer.")
  } else {
    sentences.push(who_got_it(miss))
    if not miss.was_ranked {
      sentences.push(
        "{supervisor}'s ranking didn't include you. Students who weren't ranked came after those who were, in the order of the class list."
      )
    }
  }

  heading = "{ordinal(miss.choice.position)} choice: {project}, with {supervisor}"
  "{heading}\n{sentences.join(" ")}"
}

// A student may hear that their project ended up with a free place, so this accounts for that.
fn who_got_it(miss: MissedChoice) -> Text {
  supervisor = miss.choice.supervisor
  ahead = "students who came ahead of you in {supervisor}'s order"
  match miss.still_against {
    [:project] => "In the end, every place on the project went to {ahead}."
    [:supervisor] => "In the end, every place with {supervisor}, across all of their projects, went to {ahead}. That's why you couldn't have this project, although it has room."
    else => "In the end, both the project and its supervisor were full of {ahead}."
  }
}

fn where_to_go(room: RoomLeft) -> Text {
  if room.listed.is_empty() {
    return "No project had room left at the end of the matching. Please contact the coordinator."
  }

  var paragraph = "These projects had room left at the end of the matching. Tell the coordinator which you'd like."
  for listed in room.listed {
    paragraph.add("\n- {listed.project}, with {listed.supervisor}")
  }

  if room.has_more { paragraph.add("\nThere are more. Ask the coordinator.") }
  paragraph
}

// This names only the supervisor's own students, and doesn't say which choice they got, or who was
// placed by hand.
pub fn for_supervisor(allocation: Allocation, supervisor: SupervisorId) -> Text {
  course = allocation.matching.course
  var paragraphs: List<Text> = [
    "Your project students\nPrivate to {course.supervisors[supervisor].name}",
  ]

  paragraphs.push("You have {usage(allocation, :supervisor(supervisor))}")
  for id, project in course.projects {
    if project.supervisor != supervisor { continue }
    var lines: List<Text> = ["{project.name} has {usage(allocation, :project(id))}"]
    for held in allocation.holders(:project(id)) {
      lines.push("- {course.student_name(held.student)}")
    }

    paragraphs.push(lines.join("\n"))
  }

  paragraphs.push(method)
  paragraphs.join("\n\n") + "\n"
}

fn usage(allocation: Allocation, owner: Owner) -> Text {
  matching = allocation.matching
  students = allocation.taken(owner).with_noun("student", "students")
  lost = matching.losses_to(owner).with_noun("application", "applications")
  "{students}, with a limit of {matching.course.limit_of(owner)}. That limit turned away {lost}."
}
