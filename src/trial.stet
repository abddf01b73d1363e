// Compares the matching under the loaded limits with the one under limits that are being tried.
import ./course { Course, Owner, StudentId, Wish }
import ./matching { Matching }

pub data Addition { owner: Owner, places: Size }

pub fn additions(loaded: Course, tried: Course) -> List<Addition> {
  // These are just the limits that have been raised, and by how much.
  claim every addition in result {
    addition.places == tried.limit_of(addition.owner) - loaded.limit_of(addition.owner)
      and addition.places > 0
  }

  claim every owner: Owner {
    if loaded.has_owner(owner) and tried.limit_of(owner) > loaded.limit_of(owner) {
      any addition in result { addition.owner == owner }
    }
  }

  loaded.owners()
    .map(owner => Addition { owner, places: tried.limit_of(owner) - loaded.limit_of(owner) })
    .filter(addition => addition.places > 0)
}

pub data Move { student: StudentId, from: Wish?, to: Wish? }

// An extra place can be a loss for someone: it can let in a student who then counts against the
// supervisor's limit.
pub fn Move.is_gain(self) -> Bool {
  to = @to else return false
  from = @from else return true
  to.choice < from.choice
}

pub fn moves(before: Matching, after: Matching) -> List<Move> {
  // These are just the students whose place differs, once each and in the order of the class list.
  claim every move in result {
    move.from == before.place_of(move.student)
      and move.to == after.place_of(move.student)
      and move.from != move.to
  }

  claim every student in 0..before.progress.size {
    before.place_of(student) == after.place_of(student)
      or any move in result { move.student == student }
  }

  claim every at in 1..result.size { result[at - 1].student < result[at].student }

  // Whoever is marked better misses fewer of their choices, and each of the others misses more.
  claim if before.is_finished()
      and after.is_finished()
      and before.course.students == after.course.students {
    every move in result {
      had_missed = before.progress[move.student].losses.size
      has_missed = after.progress[move.student].losses.size
      if move.is_gain() { has_missed < had_missed } else { has_missed > had_missed }
    }
  }

  var found = List<Move>()
  for student in 0..before.progress.size {
    move = Move { student, from: before.place_of(student), to: after.place_of(student) }
    if move.from != move.to { found.push(move) }
  }

  found
}
