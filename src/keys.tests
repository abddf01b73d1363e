import ./screens { follow_dana, left, right, shows }

with screens

test "the arrows step through each application, provisional place and displacement" {
  expect shows("", "Nobody has applied yet.")
  expect shows(right, "Amir applies for Robot Vision (1st choice), ranked 6th by Dr Okafor.")
  expect shows(right, "the place is held for now")
  expect shows(
    "    ",
    "Amir (ranked 6th) is displaced from Robot Vision by the project limit (Robot Vision, 2 places).",
  )
  expect shows(
    "      ",
    "Dana (ranked 5th) is displaced from Robot Vision by the supervisor limit (Dr Okafor, 3 students).",
  )
  expect shows("]]", "Refused by the project limit (Robot Vision, 2 places).")
  expect shows("  {left}", "Round 1 of 4 · application 1 of 20")
}

test "the brackets stop at the end of each round" {
  expect shows(" ]", "Round 1 of 4 · application 10 of 20")
  expect shows("]]", "Round 2 of 4 · application 15 of 20")
  expect shows(each("]][", "] ["), "application 10 of 20")
}

test "stepping stops at both ends" {
  expect shows(each(left, "[", "eb"), "application 0 of 20")
  expect shows(each("e", "e ", "e]"), "Finished in round 4 · 9 of 10 placed")
}

test "n and p go between the applications that involve the followed student" {
  expect shows("{follow_dana}n", "Dana applies for Robot Vision")
  expect shows("{follow_dana}nn", "Dana (ranked 5th) is displaced")
  expect shows("{follow_dana}nnn", "Dana applies for Drone Swarms")
  expect shows("{follow_dana}nnnp", "Dana (ranked 5th) is displaced")
  expect shows("{follow_dana}nnnnnn", "Finished")
  expect shows("{follow_dana}npp", "Nobody has applied yet.")
}
