// A position in the matching, which can move both ways.
import ./course { Course, StudentId }
import ./matching { Application, Matching, steps_lead_to_the_end }

// `now` is a real Matching and not a replay of the log, so all that's proved of one holds of every
// step on the screen. It's run again from the start at each move, which is quick.
pub type Timeline { pub readonly whole: Frozen<Matching>, pub readonly now: Frozen<Matching> }
  claim @whole.is_on_the_run() and @whole.is_finished()

  // The step on the screen belongs to the run that would be saved, which no move changes.
  claim @now.course == @whole.course and @now.is_on_the_run() and @now.log.is_prefix_of(@whole.log)
  claim every method { identical(@whole, old @whole) }

pub fn Timeline.new(course: Frozen<Course>) -> Timeline {
  claim result.whole.course == course and result.position() == 0

  Timeline {
    whole: Frozen.of(Matching.finished(course)),
    now: Frozen.of(Matching.after(course, 0)),
  }
}

// How many applications have been made.
pub fn Timeline.position(self) -> Size { @now.log.size }

pub fn Timeline.is_at_end(self) -> Bool {
  claim result == identical(@now, @whole)

  @position() == @whole.log.size
}

pub fn Timeline.go_to(edit self, position: Size) {
  claim @position() == min(position, @whole.log.size)

  now = Matching.after(@whole.course, position)
  proof steps_lead_to_the_end(now, @whole)
  @now = Frozen.of(now)
}

pub fn Timeline.go_to_end(edit self) {
  claim @is_at_end()

  @now = @whole
}

pub fn Timeline.forward(edit self) {
  claim @position() == min(old @position() + 1, @whole.log.size)

  @go_to(@position() + 1)
}

pub fn Timeline.back(edit self) {
  claim @position() == max(old @position() - 1, 0)

  if @position() > 0 { @go_to(@position() - 1) }
}

// Whether this many applications make up just the rounds that come before this one.
spec fn is_start_of_round(log: [Application], round: Int, position: Int) -> Bool {
  every at, application in log { (at < position) == (application.round < round) }
}

// Goes to the end of the round that the next application is in.
pub fn Timeline.forward_a_round(edit self) {
  claim if @whole.log.get(old @position()) is some(next) {
    is_start_of_round(@whole.log, next.round + 1, @position())
  } else {
    @is_at_end()
  }

  next = @whole.log.get(@position()) else return
  proof counting_finds_a_round(@whole.log, next.round + 1)
  @go_to(@whole.log.count(application => application.round <= next.round))
}

// Goes to the end of the round before this one.
pub fn Timeline.back_a_round(edit self) {
  claim is_start_of_round(@whole.log, old @now.round(), @position())

  round = @now.round()
  proof counting_finds_a_round(@whole.log, round)
  @go_to(@whole.log.count(application => application.round < round))
}

proof fn counting_finds_a_round(log: [Application], round: Int) {
  require every at in 1..log.size { log[at - 1].round <= log[at].round }
  claim is_start_of_round(log, round, log.count(application => application.round < round))
}

// Goes to the next application in which the student applies or is displaced, or else to the end.
pub fn Timeline.forward_for(edit self, student: StudentId) {
  claim @is_at_end()
    or (@position() > old @position() and @whole.log[@position() - 1].involves(student))
  claim every at in old @position()..@position() - 1 { not @whole.log[at].involves(student) }

  ahead = @whole.log[@position()..].find_where(application => application.involves(student))
    else return @go_to_end()
  @go_to(@position() + ahead + 1)
}

// Goes to the previous such application, or else to the start.
pub fn Timeline.back_for(edit self, student: StudentId) {
  claim @position() == 0
    or (@position() < old @position() and @whole.log[@position() - 1].involves(student))
  claim every at in @position()..old @position() - 1 { not @whole.log[at].involves(student) }

  if @position() == 0 { return }
  earlier = @whole.log[..@position() - 1].find_last_where(
    application => application.involves(student)
  ) else return @go_to(0)
  @go_to(earlier + 1)
}
