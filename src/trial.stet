// Compares the matching under the loaded limits with the one under limits that are being tried.
import ./course { Course, Owner, StudentId, Wish }
import ./matching { Matching }

pub data Addition { owner: Owner, places: Size }

pub fn additions(loaded: Course, tried: Course) -> List<Addition> {
  loaded.owners()
    .map(owner => Addition { owner, places: tried.limit_of(owner) - loaded.limit_of(owner) })
    .filter(addition => addition.places > 0)
}

pub data Move { student: StudentId, from: Wish?, to: Wish? }

// An extra place can be a loss for someone: it can let in a student who then counts against the
// supervisor's limit.
pub fn Move.is_gain(self) -> Bool {
  to = @to else return false
  from = @from else return true
  to.choice < from.choice
}

pub fn moves(before: Matching, after: Matching) -> List<Move> {
  var found = List<Move>()
  for student in 0..before.standings.size {
    move = Move { student, from: before.place_of(student), to: after.place_of(student) }
    if move.from != move.to { found.push(move) }
  }

  found
}

pub fn summary(found: [Move]) -> Text {
  if found.is_empty() { return "Nobody moves." }
  gains = found.count(move => move.is_gain())
  "{gains} better off, {found.size - gains} worse off."
}
