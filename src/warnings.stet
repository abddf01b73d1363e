// What the first screen says about sheets that load, but may not be what the coordinator meant.
import ./allocation { Allocation }
import ./course { Course }
import ./space { cut }
import ./wording { lines_of }

pub fn at_start(allocation: Allocation) -> Text {
  lines_of([set_aside(allocation), no_wishes(allocation), unranked(allocation.matching.course)])
}

pub fn set_aside(allocation: Allocation) -> Text {
  if allocation.set_aside.is_empty() { return "" }
  "{wording.set_aside_count(allocation.set_aside.size)}. The Trial tab says why."
}

// A row that's typed with another separator is read as one long name, which she'll see here.
fn no_wishes(allocation: Allocation) -> Text {
  course = allocation.matching.course
  without = course.students.filter(student => student.wishes.is_empty())
  if without.is_empty() { return "" }
  examples =
    without.first_items(3).map(student => "\"{cut(student.name, :in_warning)}\"").join(", ")
  more = if without.size > 3 { " and others" } else { "" }
  has_place =
    allocation.standing_by_hand.any(place => course.students[place.student].wishes.is_empty())
  source = if has_place { " from the matching" } else { "" }
  "{without.size.with_noun("student has", "students have")} no wishes ({examples}{more}), and will get no place{source}."
}

// The order of the class list can decide these wishes, which she may not have meant it to.
fn unranked(course: Course) -> Text {
  wishes = course.students.flat_map(student => student.wishes.filter(wish => wish.rank is none))
  first = wishes.first() else return ""
  supervisor = cut(course.supervisor_name_for(first.project), :in_warning)
  example = "{supervisor} didn't rank {cut(course.student_name(first.student), :in_warning)}"
  "{wishes.size.with_noun("wish has", "wishes have")} no rank ({example}). Unranked students come last, in the order of students.csv."
}
