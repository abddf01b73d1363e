// What the foot of the screen says in answer to a key.
import ./allocation { Allocation, PlaceByHand }
import ./course { Course, Owner, ProjectId, StudentId, Wish }
import ./matching { Matching }
import ./space { cut }
import ./trial
import ./warnings
import ./wording { lines_of }

pub const nobody_left_out = "The matching leaves nobody out."

pub const nothing_to_offer = "Nothing has room under both its own and its supervisor's limit."

fn name_of(course: Course, student: StudentId) -> Text {
  cut(course.student_name(student), :in_sentence)
}

fn title_of(course: Course, project: ProjectId) -> Text {
  cut(course.project_name(project), :in_sentence)
}

pub fn already_matched(course: Course, wish: Wish) -> Text {
  "{name_of(course, wish.student)} has a matched place in the end, on {title_of(course, wish.project)}."
}

pub fn already_by_hand(course: Course, student: StudentId) -> Text {
  "{name_of(course, student)} already has a place by hand. Press x to take it back."
}

pub fn given(course: Course, place: PlaceByHand) -> Text {
  "{name_of(course, place.student)} has {title_of(course, place.project)}, by hand."
}

pub fn nothing_to_take_back(course: Course, student: StudentId) -> Text {
  "{name_of(course, student)} has no place by hand to take back."
}

// `now_standing` are the students whose places were set aside until this one was taken back.
pub fn taken_back(course: Course, place: PlaceByHand, now_standing: [StudentId]) -> Text {
  (name, title) = (name_of(course, place.student), title_of(course, place.project))
  var notice = "{name}'s place by hand on {title} is taken back."
  for student in now_standing { notice.add(" {name_of(course, student)}'s now stands.") }
  notice
}

pub fn has_room_for_all(course: Course, owner: Owner) -> Text {
  "{cut(course.name_of(owner), :in_sentence)} already has room for the whole class."
}

pub fn nothing_to_remove(course: Course, owner: Owner) -> Text {
  "{cut(course.name_of(owner), :in_sentence)} has no added place to take away."
}

// What the added places change, for the class and for the followed student.
pub fn after_trial(loaded: Matching, tried: Allocation, followed: StudentId?) -> Text {
  lines_of([trial_result(loaded, tried.matching, followed), warnings.set_aside(tried)])
}

fn trial_result(loaded: Matching, tried: Matching, followed: StudentId?) -> Text {
  course = tried.course
  added = trial.additions(loaded.course, course)
  if added.is_empty() { return "The limits are as they were loaded." }

  moves = trial.moves(loaded, tried)
  overall = "With {wording.additions_or_count(course, added)}: {wording.moves_summary(moves)}"
  student = followed else return overall
  if moves.is_empty() { return overall }

  name = name_of(course, student)
  move =
    moves.first_where(each => each.student == student) else return "{overall} {name} doesn't move."
  (from, to) = (wording.place(course, move.from), wording.place(course, move.to))
  "{overall} {name}: {cut(from, :in_sentence)} → {cut(to, :in_sentence)}."
}

pub fn saved(folder_name: Str) -> Text {
  "Saved the final allocation and each person's explanation in the folder {folder_name}, beside the sheets."
}

pub fn save_failed(problem: Str) -> Text { "The save failed: {problem}" }
