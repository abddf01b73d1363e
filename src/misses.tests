import ./worlds { example }

const dana = 3

test "Dana's fourth choice comes of a displacement and two refusals" {
  found = of(Matching.finished(Frozen.of(example())), dana)
  expect found.map(miss => (miss.round, miss.was_displaced, miss.limit))
    == [(1, true, :supervisor), (2, false, :supervisor), (3, false, :project)]
}

test "a limit that fills later is added to the one that was responsible" {
  course = Frozen.of(example())
  expect of(Matching.after(course, 6), dana)[0].still_against == [:supervisor]
  expect of(Matching.finished(course), dana)[0].still_against == [:project, :supervisor]
}
