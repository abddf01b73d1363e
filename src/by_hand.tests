// Places by hand, as they show across the tabs and in a save.
import ./course { Course }
import ./screens { Screen, down, give_ines, give_sam_then_raj, left, saved, shows, wide }
import ./worlds { by_hand_in, crowded, example }

with screens

test "a place by hand counts at the end, and is marked" {
  expect shows(give_ines, "10 of 10 placed")
  expect Screen(example(), give_ines).class_list() == ["Ines by hand"]
  expect shows(give_ines, "Has Music Search, with Dr Mehta, by hand.")
  expect shows("{give_ines}2", "Dr Mehta 4/4 full")
  expect shows("{give_ines}2", "Music Search 2/2 full 0 Chloe, Ines (by hand)")
  expect shows(
    "{give_ines}2{down.repeat(each(6, 8))}\r",
    "Ines (ranked 4th), for Music Search (by hand)",
  )
  expect shows("{give_ines}bl", "You have Music Search, with Dr Mehta. The coordinator gave")
}

test "earlier steps and the Log don't show a place by hand" {
  expect Screen(example(), "{give_ines}{left}").class_list() == ["Ines 2nd"]
  expect shows("{give_ines}{left}2", "Music Search 1/2")
  keys = each("{left}1", "{left}2", "{left}2{down.repeat(8)}\r", "3")
  expect Screen(example(), "{give_ines}{keys}", size: wide).lines()[1..]
    == Screen(example(), "oe{keys}", size: wide).lines()[1..]
}

test "x takes back the followed student's place by hand, and no other" {
  expect shows("{give_ines}x", "9 of 10 placed")
  expect shows("{give_ines}/dana\rx", "Dana has no place by hand to take back.")
  expect Screen(crowded(), "{give_sam_then_raj}x").class_list()
    == ["Quin no place", "Raj no place", "Sam by hand"]
}

test "in the Trial tab, x acts on the followed student, and not on the chosen row" {
  screen = Screen(example(), "o4x", by_hand_in(example(), "Ines,Music Search\nAmir,Music Search"))
  expect screen.app.notice == "Ines's place by hand on Music Search is taken back."
  expect screen.shows("Amir, Music Search: the student has a matched place")
}

test "a place by hand is set aside while its student has a matched place" {
  keys = "{give_ines}2{down.repeat(7)}+"
  expect shows(keys, "Ines: no place → 2nd River Sensors. 1 place by hand is set aside.")
  expect shows(keys, "Music Search 1/2")
  expect shows("{keys}4", "Ines better no place 2nd River Sensors")
  expect shows("{keys}4", "Ines, Music Search: the student has a matched place")
  expect shows("{keys}1", "A place by hand on Music Search is set aside: the student has a")
  expect shows("{keys}u1", "Has Music Search, with Dr Mehta, by hand.")
  expect shows("{keys}{each("ux", "xu")}", "9 of 10 placed")

  expect Screen(example(), "{keys}s")
    .question()
    .contains("River Sensors +1 Ines, Music Search: the student has a matched place")
  expect Fs.files.is_empty()
  expect shows("{keys}sy", "Saved") and saved("by-hand.csv").lines()[1..].is_empty()
  expect saved("allocation.csv").contains("Ines,River Sensors,Dr Mehta,2,")
}

fn set_aside_after(take course: Course, keys: Str) -> List<Text> {
  Screen(course, "{keys}4", size: wide).lines().filter(line => line.contains(": the "))
}

test "places by hand give way to the matching, the latest first, and stand again after u" {
  keys = "{give_sam_then_raj}2{down}+"
  expect set_aside_after(crowded(), keys) == ["Raj, Maps: the supervisor is full"]
  expect Screen(crowded(), "{keys}1").class_list() == ["Raj no place", "Sam by hand"]
  expect set_aside_after(crowded(), "{keys}+")
    == ["Sam, Maps: the supervisor is full", "Raj, Maps: the student has a matched place"]
  expect set_aside_after(crowded(), "{keys}+u").is_empty()
  expect Screen(crowded(), "{keys}+us").shows("Saved")
  expect saved("by-hand.csv").lines()[1..] == ["Sam,Maps", "Raj,Maps"]
}

test "a place that's set aside is still the student's one, and stands when another is taken back" {
  keys = "{give_sam_then_raj}2{down}+"
  expect Screen(crowded(), "{keys}g").shows("Raj already has a place by hand")
  expect Screen(crowded(), "{keys}/sam\rx").shows("is taken back. Raj's now stands.")
}

test "a save asks about a place that's set aside, even with no added places" {
  // The place is given on an added one, which is then taken away.
  var course = crowded()
  course.set_limit(:supervisor(0), 1)
  keys = "2+og\ru"
  expect set_aside_after(course, keys) == ["Quin, Maps: the supervisor is full"]
  expect Screen(course, "{keys}s").shows("Quin, Maps: the supervisor is full")
  expect Screen(course, "{keys}sn").shows("1 of 4 placed") and Fs.files.is_empty()
}

test "loaded places that can't stand are set aside, and the first screen says how many" {
  given = by_hand_in(crowded(), "Pia,Maps\nQuin,Bees\nSam,Maps\nRaj,Maps")
  expect Screen(crowded(), by_hand: given).shows("2 places by hand are set aside.")
  expect Screen(crowded(), "4", given)
    .shows("Pia, Maps: the student has a matched place Quin, Bees: the project is full")
  expect Screen(crowded(), "e", given).shows("3 of 4 placed")
  expect Screen(crowded(), "2e", given).shows("1st Pia Maps 2/3 0 Raj (by hand), Sam (by hand)")
  expect not Screen(crowded(), "q", given).shows("Quit without")
  expect Screen(crowded(), "xq", given).shows("Quit without")
  expect not Screen(crowded(), by_hand: by_hand_in(crowded(), "Sam,Maps")).shows("set aside")
}
