import ../screens { Screen, down, follow_dana, shows, wide }
import ../worlds { crowded, delayed, example, one_team, vacated }

with screens

test "a student's story goes only as far as the timeline" {
  expect shows("{follow_dana}n", "Holds this place.")
    and not shows("{follow_dana}n", "Displaced by Farid")
  expect shows("{follow_dana}nn", "Displaced by Farid in round 1")
  expect shows("{follow_dana}nn", "Ahead: Ben, Farid, Chloe.")
  expect shows("{follow_dana}e", "(Tiny Compilers, 1 place). Ahead: Eli. Full supervisor too.")
  expect shows("{follow_dana}nn", "Will apply for this next.")
}

test "a story has each wish's rank, and the round, the rival and the limit of each loss" {
  expect Screen(delayed(), "e", size: wide).shows(
    [
      "1st Maps · not ranked by Dr Ng",
      "Displaced by Bo in round 2, under the project limit (Maps, 1 place). Ahead: Bo.",
      "2nd Bees · not ranked by Dr Ng",
      "Refused in round 3 by the project limit (Bees, 1 place). Ahead: Cy.",
      "3rd Ants · ranked 1st by Dr Oz",
      "Refused in round 4 by the supervisor limit (Dr Oz, 0 students). There are no places.",
    ].join(" ")
  )
}

test "a story says so when a project that was full has room again" {
  words = Screen(vacated(), "e").words()
  expect words.contains("Displaced by Bo in round 1, under the project limit (Maps, 1 place).")
  expect words.contains("The project has room now, but its supervisor is full. Ahead: Cy.")
}

test "the class list has each student's state" {
  expect shows(" ", "Amir 1st") and shows(" ", "Ben waiting")
  expect shows("e", "Dana 4th") and shows("e", "Ines no place")
}

test "o lists those whom the finished matching leaves out, from any tab and at any step" {
  expect Screen(example(), each("eo", "e3o")).class_list() == ["Ines no place"]
  expect Screen(example(), "o").class_list() == ["Ines waiting"] and shows("o", "Following Ines")
  expect Screen(crowded(), "eo").class_list() == ["Quin no place", "Raj no place", "Sam no place"]
  expect Screen(crowded(), each("o{down}", "{down}{down}o")).shows("Raj's wishes")
}

test "o again shows everyone, as does following someone who isn't left out" {
  keys = each("oo", "o/dana\r", "o2+4\r")
  expect Screen(example(), keys).class_list().size == 10
  expect Screen(crowded(), "o/sam\r").class_list().size == 3
}

test "the students who are left out change with the added places" {
  expect Screen(crowded(), "o{down}2{down}+1").class_list() == ["Raj no place", "Sam no place"]
  expect Screen(crowded(), "o2{down}+1").class_list().size == 4  // She was following Quin.
}

test "o just says so if nobody is left out" {
  words = Screen(one_team(2, "Ann"), "2o").words()
  expect words.contains("The matching leaves nobody out.") and words.contains("Held by")
  expect Screen(one_team(2, "Ann"), "o").class_list().size == 2
}
