// Runs the applications in turn, and records each one.
//
// A round is one pass down the class list, in which each student who has no place when their turn
// comes applies for their next choice.
import ./course { Course, StudentId, Wish }
import ./roster { Limit, Outcome }

pub data Application { round: Size, wish: Wish, outcome: Outcome }

// The wish that this application put an end to, if any, and the limit responsible.
pub fn Application.loss(self) -> (Wish, Limit)? {
  match @outcome {
    :placed => none
    :refused(limit) => (@wish, limit)
    :displaced(other, limit) => (other, limit)
  }
}

// How far a student has got. `losses` has a position in the log for each choice that they've
// missed, so the choice that they hold, or will try next, is the one at `losses.size`.
pub data Standing { losses: List<Size> = [], is_placed: Bool = false }

pub type Matching {
  pub readonly course: Frozen<Course>,
  pub readonly rosters: List<List<Wish>>,  // by supervisor
  pub readonly standings: List<Standing>,  // by student
  pub readonly log: List<Application>,
}

fn Matching.new(course: Frozen<Course>) -> Matching {
  Matching {
    course,
    rosters: List.filled(course.supervisors.size, List<Wish>()),
    standings: List.filled(course.students.size, Standing {}),
    log: [],
  }
}

// The matching as it stands after this many applications, or at its end if that comes first.
pub fn Matching.after(course: Frozen<Course>, applications: Size) -> Matching {
  var matching = Matching.new(course)
  while matching.log.size < applications and matching.step() {}
  matching
}

pub fn Matching.finished(course: Frozen<Course>) -> Matching {
  var matching = Matching.new(course)
  while matching.step() {}
  matching
}

pub fn Matching.place_of(self, student: StudentId) -> Wish? {
  standing = @standings[student]
  if standing.is_placed { @course.students[student].wishes[standing.losses.size] } else { none }
}

pub fn Matching.can_apply(self, student: StudentId) -> Bool {
  standing = @standings[student]
  not standing.is_placed and standing.losses.size < @course.students[student].wishes.size
}

// The round of the latest application, which is 0 before the first.
pub fn Matching.round(self) -> Size { @log.last()?.round else 0 }

fn Matching.first_applicant_from(self, start: StudentId) -> StudentId? {
  for student in start..@standings.size {
    if @can_apply(student) { return student }
  }

  none
}

// Makes the next application, or returns false if nobody is left to apply.
fn Matching.step(edit self) -> Bool {
  if @log.last() is some(latest) and @first_applicant_from(latest.wish.student + 1) is some(next) {
    @apply(next, latest.round)
    return true
  }

  first = @first_applicant_from(0) else return false
  @apply(first, @round() + 1)
  true
}

fn Matching.apply(edit self, student: StudentId, round: Size) {
  wish = @course.students[student].wishes[@standings[student].losses.size]
  supervisor = @course.supervisor_of(wish)
  outcome = roster.apply(edit @rosters[supervisor], wish, @course.limits_on(wish))
  application = Application { round, wish, outcome }

  @standings[student].is_placed = true
  if application.loss() is some((lost, _)) {
    edit standing = @standings[lost.student]
    standing.is_placed = false
    standing.losses.push(@log.size)
  }

  @log.push(application)
}
