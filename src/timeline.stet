// A position in the matching, which can move both ways.
import ./course { Course, StudentId }
import ./matching { Matching }

// `now` is a real Matching and not a replay of the log, so all that's proved of one holds of every
// step on the screen. It's run again from the start at each move, which is quick.
pub type Timeline { pub readonly whole: Frozen<Matching>, pub readonly now: Frozen<Matching> }

pub fn Timeline.new(course: Frozen<Course>) -> Timeline {
  Timeline {
    whole: Frozen.of(Matching.finished(course)),
    now: Frozen.of(Matching.after(course, 0)),
  }
}

// How many applications have been made.
pub fn Timeline.position(self) -> Size { @now.log.size }

pub fn Timeline.is_at_end(self) -> Bool { @position() == @whole.log.size }

pub fn Timeline.go_to(edit self, position: Size) {
  @now = Frozen.of(Matching.after(@whole.course, position))
}

pub fn Timeline.go_to_end(edit self) { @now = @whole }

pub fn Timeline.forward(edit self) { @go_to(@position() + 1) }

pub fn Timeline.back(edit self) {
  if @position() > 0 { @go_to(@position() - 1) }
}

// Goes to the end of the round that the next application is in.
pub fn Timeline.forward_a_round(edit self) {
  next = @whole.log.get(@position()) else return
  @go_to(@whole.log.count(application => application.round <= next.round))
}

// Goes to the end of the round before this one.
pub fn Timeline.back_a_round(edit self) {
  round = @now.round()
  @go_to(@whole.log.count(application => application.round < round))
}

// Goes to the next application in which the student applies or is displaced, or else to the end.
pub fn Timeline.forward_for(edit self, student: StudentId) {
  ahead = @whole.log[@position()..].find_where(application => application.involves(student))
    else return @go_to_end()
  @go_to(@position() + ahead + 1)
}

// Goes to the previous such application, or else to the start.
pub fn Timeline.back_for(edit self, student: StudentId) {
  if @position() == 0 { return }
  earlier = @whole.log[..@position() - 1].find_last_where(
    application => application.involves(student)
  ) else return @go_to(0)
  @go_to(earlier + 1)
}
