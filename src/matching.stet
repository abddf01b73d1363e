// Runs the applications in turn, and records each one.
//
// A round is one pass down the class list, in which each student who has no place when their turn
// comes applies for their next choice.
import ./course { Course, Limits, Owner, StudentId, Wish }
import ./roster { Limit, Outcome, has_one_each, is_shut_out, places_taken, shuts_out }

pub data Application { round: Size, wish: Wish, outcome: Outcome }

// The wish that this application put an end to, if any, and the limit responsible.
pub fn Application.loss(self) -> (Wish, Limit)? {
  match @outcome {
    :placed => none
    :refused(limit) => (@wish, limit)
    :displaced(other, limit) => (other, limit)
  }
}

pub fn Application.involves(self, student: StudentId) -> Bool {
  @wish.student == student or (@outcome is :displaced(other, _) and other.student == student)
}

// How far a student has got. `losses` has a position in the log for each choice that they've
// missed, so the choice that they hold, or will try next, is the one at `losses.size`.
pub data Progress { losses: List<Size> = [], is_placed: Bool = false }

// How many of their choices the student has applied for.
spec fn Progress.tried(self) -> Int { @losses.size + Int(@is_placed) }

// Whether one of these applications gave this wish a place.
pub spec fn was_held(log: [Application], wish: Wish) -> Bool {
  any application in log {
    application.wish == wish and application.outcome is not :refused(_)
  }
}

// A round goes down the class list, and the next begins on going back up it.
spec fn round_of(earlier: [Application], student: StudentId) -> Int {
  latest = earlier.last() else return 1
  if student > latest.wish.student { latest.round } else { latest.round + 1 }
}

pub type Matching {
  pub readonly course: Frozen<Course>,
  pub readonly rosters: List<List<Wish>>,  // by supervisor
  pub readonly progress: List<Progress>,   // by student
  pub readonly log: List<Application>,
  loss_counts: Map<Owner, Int>,
}
  claim @rosters.size == @course.supervisors.size and @progress.size == @course.students.size
  claim every student, progress in @progress {
    progress.tried() <= @course.students[student].wishes.size
  }

  // No student holds two projects, or one that they didn't ask for: whatever a roster holds is the
  // student's current wish, it's held once, and it's with that project's supervisor.
  claim every supervisor, holders in @rosters {
    has_one_each(holders) and every held in holders {
      held.student < @progress.size
        and @progress[held.student].is_placed
        and held == @course.students[held.student].wishes[@progress[held.student].losses.size]
        and @course.projects[held.project].supervisor == supervisor
    }
  }

  // Every place that a student has is on a roster, so it counts toward the limits.
  claim every student, progress in @progress {
    if progress.is_placed {
      wish = @course.students[student].wishes[progress.losses.size]
      @rosters[@course.projects[wish.project].supervisor].has(wish)
    }
  }

  // No supervisor or project is over its limit.
  claim every id, supervisor in @course.supervisors { @rosters[id].size <= supervisor.limit }
  claim every id, project in @course.projects {
    places_taken(@rosters[project.supervisor], id) <= project.limit
  }

  // Every higher choice that a student missed has a refusal or a displacement in the log.
  claim every student, progress in @progress {
    every choice, at in progress.losses {
      at < @log.size
        and @log[at].loss() is some((lost, _))
        and lost == @course.students[student].wishes[choice]
    }
  }

  // The log has nothing else: each application is for a wish that its student has got to, none is
  // made twice, and each loss is the one that its student's progress points to.
  claim every application in @log {
    @course.has(application.wish)
      and application.wish.choice < @progress[application.wish.student].tried()
  }

  claim @log.all_distinct(application => application.wish)
  claim @log.size == @progress.sum(progress => progress.tried())
  claim every at, application in @log {
    if application.loss() is some((lost, _)) {
      @course.has(lost) and @progress[lost.student].losses.get(lost.choice) == at
    }
  }

  // Whoever has a place was given it, and whoever was displaced had one, and lost it to a student
  // who's ahead of them.
  claim every holders in @rosters {
    every held in holders { was_held(@log, held) }
  }
  claim every at, application in @log {
    if application.outcome is :displaced(other, _) {
      was_held(@log[..at], other) and application.wish.is_ahead_of(other)
    }
  }

  claim every at, application in @log {
    application.round == round_of(@log[..at], application.wish.student)
      and application.round <= at + 1
  }

  claim every owner: Owner {
    (@loss_counts.get(owner) else 0)
      == @log.count(application => blames(@course, application, owner))
  }

  // Nobody is passed over: students who are ahead of them still fill one of its limits.
  claim every student, progress in @progress {
    every choice in 0..progress.losses.size {
      missed = @course.students[student].wishes[choice]
      project = @course.projects[missed.project]
      limits = Limits {
        project: project.limit,
        supervisor: @course.supervisors[project.supervisor].limit,
      }

      is_shut_out(@rosters[project.supervisor], missed, limits)
    }
  }

  // If the supervisor's limit was responsible, it's still in the way.
  claim every application in @log {
    if application.loss() is some((lost, :supervisor)) {
      supervisor = @course.projects[lost.project].supervisor
      @rosters[supervisor].count(held => held.is_ahead_of(lost))
        >= @course.supervisors[supervisor].limit
    }
  }

fn Matching.new(course: Frozen<Course>) -> Matching {
  Matching {
    course,
    rosters: List.filled(course.supervisors.size, List<Wish>()),
    progress: List.filled(course.students.size, Progress {}),
    log: [],
    loss_counts: Map(),
  }
}

// Nobody is left to apply, so a student has no place only after missing every choice.
pub spec fn Matching.is_finished(self) -> Bool {
  every student, progress in @progress {
    progress.is_placed or progress.losses.size == @course.students[student].wishes.size
  }
}

// There's at most one application for each wish, which is why the matching ends.
spec fn Matching.untried_wishes(self) -> Int {
  claim result >= 0

  @course.students.sum(student => student.wishes.size) - @log.size
}

// A course has one run, and this is its matching after this many applications, if it has that many.
spec fn step_of_run(course: Frozen<Course>, applications: Int) -> Matching? {
  if applications <= 0 { return start_of_run(course) }
  (try step_of_run(course, applications - 1)).stepped()
}

// Only proofs call these two. Their results are optional, so that a proof needn't show they return.
fn start_of_run(course: Frozen<Course>) -> Matching? { Matching.new(course) }

fn Matching.stepped(self) -> Matching? {
  var next = copy self
  if next.step() { next } else { none }
}

pub spec fn Matching.is_on_the_run(self) -> Bool {
  identical(step_of_run(@course, @log.size), some(self))
}

// Every step is a beginning of the finished run.
pub proof fn steps_lead_to_the_end(now: Matching, whole: Matching) {
  require now.is_on_the_run(),
    whole.is_on_the_run(),
    whole.is_finished(),
    now.course == whole.course
  claim now.log.is_prefix_of(whole.log)
  claim now.is_finished() == (now.log.size == whole.log.size)
  claim if now.log.size == whole.log.size { identical(now, whole) }

  later_steps_extend(now.course, now.log.size, whole.log.size)
  later_steps_extend(now.course, whole.log.size, now.log.size)
}

proof fn later_steps_extend(course: Frozen<Course>, earlier: Int, later: Int) {
  decreases later
  require earlier >= 0, later >= 0
  claim if earlier < later and step_of_run(course, later) is some(b) {
    step_of_run(course, earlier) is some(a) and not a.is_finished() and a.log.is_prefix_of(b.log)
  }

  if earlier < later { later_steps_extend(course, earlier, later - 1) }
}

// The matching as it stands after this many applications, or at its end if that comes first.
pub fn Matching.after(course: Frozen<Course>, applications: Size) -> Matching {
  claim terminates
  claim result.course == course
  claim result.is_on_the_run()
  claim result.log.size == applications or (result.log.size < applications and result.is_finished())

  var matching = Matching.new(course)
  while matching.log.size < applications and matching.step() {}
  matching
}

pub fn Matching.finished(course: Frozen<Course>) -> Matching {
  claim terminates
  claim never panics
  claim result.course == course
  claim result.is_on_the_run() and result.is_finished()

  var matching = Matching.new(course)
  while matching.step() {
    decreases matching.untried_wishes()
  }

  matching
}

pub fn Matching.place_of(self, student: StudentId) -> Wish? {
  // The place that's shown and saved is the one that counts toward the limits, and the only one.
  claim if result is some(wish) {
    wish.student == student and @rosters[@course.projects[wish.project].supervisor].has(wish)
  }

  claim every holders in @rosters {
    every held in holders { held.student != student or result == held }
  }

  progress = @progress[student]
  if progress.is_placed { @course.students[student].wishes[progress.losses.size] } else { none }
}

// The students who have no place, in the order of the class list.
pub fn Matching.unplaced(self) -> List<StudentId> {
  claim every student in result {
    student < @progress.size and not @progress[student].is_placed
  }

  claim every student, progress in @progress { progress.is_placed or result.has(student) }

  var found = List<StudentId>()
  for student, progress in @progress {
    if not progress.is_placed { found.push(student) }
  }

  found
}

pub fn Matching.can_apply(self, student: StudentId) -> Bool {
  progress = @progress[student]
  not progress.is_placed and progress.losses.size < @course.students[student].wishes.size
}

// Whether this wish is its student's place.
pub spec fn Matching.holds(self, wish: Wish) -> Bool {
  @course.has(wish)
    and @progress[wish.student].is_placed
    and @progress[wish.student].losses.size == wish.choice
}

// How many of this owner's places are held.
pub spec fn Matching.taken(self, owner: Owner) -> Int {
  match owner {
    :project(id) => places_taken(@rosters[@course.projects[id].supervisor], id)
    :supervisor(id) => @rosters[id].size
  }
}

pub fn Matching.count_holders(self, owner: Owner) -> Size {
  claim result == @taken(owner)

  match owner {
    :project(id) => places_taken(@rosters[@course.projects[id].supervisor], id)
    :supervisor(id) => @rosters[id].size
  }
}

// Whether all of this owner's places are held, and all by students who are ahead of the wish.
pub spec fn Matching.is_filled_against(self, owner: Owner, wish: Wish) -> Bool {
  @taken(owner) == @course.limit_of(owner)
    and every held in @rosters[@course.projects[wish.project].supervisor] {
      if @course.is_under(owner, held) { held.is_ahead_of(wish) }
    }
}

// The wishes that count toward this owner's limit, the furthest ahead first.
pub fn Matching.holders(self, owner: Owner) -> List<Wish> {
  claim every held in result { @holds(held) and @course.is_under(owner, held) }
  claim every wish: Wish {
    if @holds(wish) and @course.is_under(owner, wish) { result.has(wish) }
  }

  claim has_one_each(result) and result.size == @taken(owner) <= @course.limit_of(owner)
  claim every at in 1..result.size { result[at - 1].is_ahead_of(result[at]) }

  var found = match owner {
    :project(id) => @rosters[@course.projects[id].supervisor].filter(held => held.project == id)
    :supervisor(id) => copy @rosters[id]
  }

  found.sort_with((a, b) => a.is_ahead_of(b))
  found
}

// How many refusals and displacements this owner's limit has been responsible for.
pub fn Matching.losses_to(self, owner: Owner) -> Int {
  claim result == @log.count(application => blames(@course, application, owner))

  @loss_counts.get(owner) else 0
}

// Whether this application ended a wish, and names this owner's limit for it.
spec fn blames(course: Course, application: Application, owner: Owner) -> Bool {
  application.loss() is some((lost, limit))
    and course.is_under(owner, lost)
    and (limit is :project) == (owner is :project(_))
}

pub fn owner_of(course: Course, wish: Wish, limit: Limit) -> Owner {
  match limit {
    :project => :project(wish.project)
    :supervisor => :supervisor(course.supervisor_of(wish))
  }
}

// The round of the latest application, which is 0 before the first.
pub fn Matching.round(self) -> Size { @log.last()?.round else 0 }

fn Matching.first_applicant_from(self, start: StudentId) -> StudentId? {
  for student in start..@progress.size {
    if @can_apply(student) { return student }
  }

  none
}

// Makes the next application, or returns false if nobody is left to apply.
fn Matching.step(edit self) -> Bool {
  claim @course == old @course
  claim result == not (old self).is_finished()
  claim if result {
    @log.size == (old @log).size + 1 and (old @log).is_prefix_of(@log)
  } else {
    identical(self, old self)
  }

  // Nobody's turn is skipped: whoever else could have applied comes later in this round or the
  // next.
  claim if result {
    made = @log[@log.size - 1]
    every other in 0..@progress.size {
      if (old self).can_apply(other) {
        round = round_of(old @log, other)
        made.round < round or (made.round == round and made.wish.student <= other)
      }
    }
  }

  if @log.last() is some(latest) and @first_applicant_from(latest.wish.student + 1) is some(next) {
    @apply(next, latest.round)
    return true
  }

  first = @first_applicant_from(0) else return false
  @apply(first, @round() + 1)
  true
}

fn Matching.apply(edit self, student: StudentId, round: Size) {
  proved require student < @progress.size and @can_apply(student)
  proved require round == round_of(@log, student)
  claim @course == old @course
  claim @log.size == (old @log).size + 1 and (old @log).is_prefix_of(@log)
  claim @log[@log.size - 1].wish.student == student

  // The limit that's recorded is filled, at that moment, by students ahead of the one who lost.
  claim if @log[@log.size - 1].loss() is some((lost, limit)) {
    project = @course.projects[lost.project]
    limits = Limits {
      project: project.limit,
      supervisor: @course.supervisors[project.supervisor].limit,
    }

    shuts_out(limit, @rosters[project.supervisor], lost, limits)
  }

  wish = @course.students[student].wishes[@progress[student].losses.size]
  supervisor = @course.supervisor_of(wish)
  outcome = roster.apply(edit @rosters[supervisor], wish, @course.limits_on(wish))
  application = Application { round, wish, outcome }

  @progress[student].is_placed = true
  if application.loss() is some((lost, limit)) {
    @loss_counts.increment(owner_of(@course, lost, limit))
    edit progress = @progress[lost.student]
    progress.is_placed = false
    progress.losses.push(@log.size)
  }

  @log.push(application)
}
