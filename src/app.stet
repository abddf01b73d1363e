// The state of the interface, and what the coordinator can do to it.
import ./course { Course, StudentId }
import ./timeline { Timeline }

pub table Tab | key: Char | title: Str {
  students    | '1'       | "Students"
  places      | '2'       | "Places"
  log         | '3'       | "Log"
}

pub data App {
  timeline: Timeline,
  followed: StudentId?,  // This is none only if there are no students.
  tab: Tab = :students,
  selected_owner: Size = 0,  // a position in the course's `owners()`
}

pub fn App.new(take course: Course) -> App {
  followed: StudentId? = if course.students.is_empty() { none } else { 0 }
  App { timeline: Timeline.new(Frozen.of(course)), followed }
}

pub fn App.course(self) -> read Course { @timeline.whole.course.value }
