import ./sheets/course_sheets
import ./wording

test "an added place can leave another student worse off" {
  loaded = course_sheets.parse(
    "supervisor,limit\nDr Ng,2,Ann,Bo,Cy",
    "project,supervisor,limit\nMaps,Dr Ng,1\nBees,Dr Ng,1",
    "student\nAnn,Maps\nBo,Maps\nCy,Bees",
  )
  var tried = copy loaded
  tried.set_limit(:project(0), 2)

  expect additions(loaded, tried) == [Addition { owner: :project(0), places: 1 }]
  found = moves(Matching.finished(Frozen.of(loaded)), Matching.finished(Frozen.of(tried)))
  expect found.map(move => (move.student, move.is_gain())) == [(1, true), (2, false)]
  expect wording.moves_summary(found) == "1 better off, 1 worse off."
}

test "a move to a later choice is a loss" {
  first = Wish { student: 0, choice: 0, project: 0, rank: none }
  second = Wish { ..first, choice: 1, project: 1 }
  expect Move { student: 0, from: second, to: first }.is_gain()
  expect not Move { student: 0, from: first, to: second }.is_gain()
}
