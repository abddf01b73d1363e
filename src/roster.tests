// Here a student's id is also their rank.
fn wish_of(student: Size, project: Size) -> Wish {
  Wish { student, choice: 0, project, rank: student }
}

// Student 2 is on project 0, and student 4 is on project 1.
fn outcome_of(wish: Wish, project: Size, supervisor: Size) -> (Outcome, List<Size>) {
  var roster: List<Wish> = [wish_of(2, 0), wish_of(4, 1)]
  outcome = apply(edit roster, wish, Limits { project, supervisor })
  (outcome, roster.map(held => held.student).sorted())
}

test "an applicant is placed if there's room under both limits" {
  expect outcome_of(wish_of(9, 0), project: 2, supervisor: 3) == (:placed, [2, 4, 9])
}

test "a full project refuses, even if its supervisor holds someone worse elsewhere" {
  expect outcome_of(wish_of(3, 0), project: 1, supervisor: each(2, 3))
    == (:refused(:project), [2, 4])
}

test "a full project gives up its own last student, and not the supervisor's" {
  expect outcome_of(wish_of(1, 0), project: 1, supervisor: each(2, 3))
    == (:displaced(wish_of(2, 0), :project), [1, 4])
}

test "a full supervisor refuses a worse applicant to a project that has room" {
  expect outcome_of(wish_of(5, 0), project: 2, supervisor: 2) == (:refused(:supervisor), [2, 4])
}

test "a full supervisor gives up their last student, from any of their projects" {
  expect outcome_of(wish_of(3, 0), project: 2, supervisor: 2)
    == (:displaced(wish_of(4, 1), :supervisor), [2, 3])
}

test "a limit of 0 refuses even the best student" {
  var roster = List<Wish>()
  expect apply(edit roster, wish_of(0, 0), Limits { project: 0, supervisor: 1 })
    == :refused(:project)
  expect apply(edit roster, wish_of(0, 0), Limits { project: 1, supervisor: 0 })
    == :refused(:supervisor)
  expect roster.is_empty()
}
