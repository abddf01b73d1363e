// The state of the interface, and what the coordinator can do to it.
import ./course { Course }
import ./timeline { Timeline }

pub data App { timeline: Timeline }

pub fn App.new(take course: Course) -> App { App { timeline: Timeline.new(Frozen.of(course)) } }

pub fn App.course(self) -> read Course { @timeline.whole.course.value }
