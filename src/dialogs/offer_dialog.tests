import ../course { Course }
import ../screens { Screen, down, give_ines, give_sam_then_raj, left, shows, wide }
import ../worlds { crowded, example, unwanted }

with screens

fn offers_after(take course: Course, keys: Str) -> List<Text> {
  Screen(course, keys, size: wide).lines().filter(line => line.contains("can take"))
}

test "g goes to the end, and offers just the projects with room under both limits" {
  offers = offers_after(example(), "og")
  expect offers.size == 1 and offers[0].contains("Music Search, with Dr Mehta, can take 1 more")
  expect shows("og", "Give Ines a place") and shows("og", "Finished in round 4")
  expect shows("og\x1b", "9 of 10 placed") and not shows("og\x1b", "Give Ines")
}

test "g says why it has nothing to offer, and changes nothing" {
  expect shows("{give_ines}{left}/dana\rg", "Dana has a matched place")
  expect shows("{give_ines}{left}g", "Ines already has a place by hand")
  expect shows("{give_ines}{left}{each("", "/dana\r")}g", "application 19 of 20")
  words = Screen(crowded(), "{give_sam_then_raj}/quin\rg").words()
  expect words.contains("Nothing has room") and words.contains("3 of 4 placed")
}

test "each place by hand leaves less to offer" {
  expect Screen(crowded(), "o/sam\rg").shows("Maps, with Dr Wu, can take 2 more")
  expect Screen(crowded(), "o/sam\rg\r/raj\rg").shows("Maps, with Dr Wu, can take 1 more")
}

test "the arrows reach every offer, in the sheet's order" {
  row = each(0, 1, 29)
  expect Screen(unwanted(30), "g{down.repeat(row)}").shows("P{row + 1}, with Dr Wu")
  expect Screen(unwanted(30), "g{down.repeat(row)}\r").shows("Has P{row + 1},")
}
