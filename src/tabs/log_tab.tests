import ../screens { Screen, down, shows, wide }
import ../worlds { delayed, example }

with screens

test "moving in the log moves the matching" {
  expect shows("3{down}{down}", "Ben applies for Robot Vision")
  expect Screen(example(), "3   ").chosen().contains("Chloe")
}

test "the log has each application's round, student, choice, result and limit" {
  expect Screen(delayed(), "3", size: wide)
      .lines()
      .filter(line => line.bytes.first() is some('1'..='9') and not line.contains("Students"))
    == [
      "1 Ann 1st Maps held",
      "1 Bo 1st Bees held",
      "1 Cy 1st Bees displaces Bo project",
      "2 Bo 2nd Maps displaces Ann project",
      "3 Ann 2nd Bees refused project",
      "4 Ann 3rd Ants refused supervisor",
    ]
}
