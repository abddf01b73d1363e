import ./allocation { PlaceByHand }
import ./course { Entry, Project, Supervisor }
import ./sheets/course_sheets
import ./worlds {
  ByHandDraw, World, allocation_of, course_of, crowded, delayed, example, places_of, roomy,
  unwanted, vacated,
}

const some_room =
  "These projects had room left at the end of the matching. Tell the coordinator which you'd like."

const no_room =
  "No project had room left at the end of the matching. Please contact the coordinator."

test "a fourth choice is explained by three limits" {
  expect for_student(allocation_of(example()), 3) == """
    Your project allocation
    Private to Dana

    You have River Sensors, with Dr Mehta. It was your 4th choice.

    1st choice: Robot Vision, with Dr Okafor
    You held a place, but were displaced in round 1 by the supervisor limit (Dr Okafor, 3 students). In the end, both the project and its supervisor were full of students who came ahead of you in Dr Okafor's order.

    2nd choice: Drone Swarms, with Dr Okafor
    You were refused in round 2 by the supervisor limit (Dr Okafor, 3 students). In the end, every place with Dr Okafor, across all of their projects, went to students who came ahead of you in Dr Okafor's order. That's why you couldn't have this project, although it has room.

    3rd choice: Tiny Compilers, with Prof Lindqvist
    You were refused in round 3 by the project limit (Tiny Compilers, 1 place). In the end, both the project and its supervisor were full of students who came ahead of you in Prof Lindqvist's order.

    {method}

    """
}

test "each loss is told with its own round, and a missing rank with each that it bears on" {
  ahead = "In the end, every place on the project went to students who came ahead of you in Dr Ng's order."
  unranked = "Dr Ng's ranking didn't include you. Students who weren't ranked came after those who were, in the order of the class list."
  expect for_student(allocation_of(delayed()), 0) == """
    Your project allocation
    Private to Ann

    You don't have a project, because none of your choices had a place for you.

    1st choice: Maps, with Dr Ng
    You held a place, but were displaced in round 2 by the project limit (Maps, 1 place). {ahead} {unranked}

    2nd choice: Bees, with Dr Ng
    You were refused in round 3 by the project limit (Bees, 1 place). {ahead} {unranked}

    3rd choice: Ants, with Dr Oz
    You were refused in round 4 by the supervisor limit (Dr Oz, 0 students). Dr Oz had no places to offer.

    {no_room}

    {method}

    """
}

test "a full project alone is named if its supervisor has room" {
  expect for_student(allocation_of(example()), 8)
    .contains("(River Sensors, 2 places). In the end, every place on the project went to")
}

test "a project that was full and ended up empty is accounted for" {
  letter = for_student(allocation_of(vacated()), 0)
  expect letter.contains("You don't have a project, because none of your choices")
  expect letter.contains("displaced in round 1 by the project limit (Maps, 1 place)")
  expect letter.contains("every place with Dr Ng") and letter.contains("although it has room")
}

test "a limit of 0, a missing rank and an empty list aren't blamed on better students" {
  allocation = allocation_of(
    course_sheets.parse(
      "supervisor,limit\nDr Ng,1\nDr Oz,0",
      "project,supervisor,limit\nMaps,Dr Ng,1\nBees,Dr Ng,0\nAnts,Dr Oz,1",
      "student\nAnn,Maps\nBo,Bees,Ants,Maps\nCy",
    )
  )
  letter = for_student(allocation, 1)
  expect letter.contains("(Bees, 0 places). The project had no places to offer.\n")
  expect letter.contains("(Dr Oz, 0 students). Dr Oz had no places to offer.\n")
  expect letter.contains("Dr Ng's ranking didn't include you.")
  expect for_student(allocation, 2).contains("no choices were listed for you")
}

test "a supervisor is told who they have, and what each limit did" {
  expect for_supervisor(allocation_of(example()), 0) == """
    Your project students
    Private to Dr Okafor

    You have 3 students, with a limit of 3. That limit turned away 3 applications.

    Robot Vision has 2 students, with a limit of 2. That limit turned away 2 applications.
    - Hana
    - Ben

    Drone Swarms has 1 student, with a limit of 2. That limit turned away 0 applications.
    - Farid

    {method}

    """
}

test "a student's letter names a limit for each higher choice, and no other student" (
  world: World,
  draw: ByHandDraw,
) {
  allocation = allocation_of(course_of(world), places_of(draw))
  matching = allocation.matching
  for id, student in matching.course.students {
    letter = for_student(allocation, id)
    higher = matching.place_of(id)?.choice else student.wishes.size
    expect letter.count("by the project limit") + letter.count("by the supervisor limit") == higher
    expect not letter.contains("ranked 1st") and not letter.contains("ranked 2nd")
    for other_id, other in matching.course.students {
      expect letter.contains(other.name) == (other_id == id)
    }
  }
}

test "a letter says that a project has room only if it has" (world: World, draw: ByHandDraw) {
  allocation = allocation_of(course_of(world), places_of(draw))
  matching = allocation.matching
  for id in 0..matching.course.students.size {
    told = disclosure.of(allocation, id)
    for at, miss in misses.of(matching, id) {
      taken = allocation.holders(:project(miss.wish.project)).size
      has_room = taken < matching.course.projects[miss.wish.project].limit
      expect has_room or not explain(told.missed[at]).contains("it has room")
    }
  }
}

test "a supervisor's letter names just their own students" (world: World, draw: ByHandDraw) {
  allocation = allocation_of(course_of(world), places_of(draw))
  matching = allocation.matching
  supervisor = each(0, 1)
  letter = for_supervisor(allocation, supervisor)
  for id, student in matching.course.students {
    place = matching.place_of(id)?.project else allocation.by_hand_for(id)
    is_theirs =
      place is some(project) and matching.course.projects[project].supervisor == supervisor
    expect letter.contains(student.name) == is_theirs
  }
}

test "a supervisor's letter doesn't show which choice they were" (world: World) {
  // Everyone first asks for a project that has no places, so each other choice is one lower.
  course = course_of(world)
  lowered = Course.new(
    course.supervisors + [Supervisor { name: "Dr Away", limit: 0, ranking: [] }],
    course.projects + [Project { name: "Closed", supervisor: course.supervisors.size, limit: 0 }],
    course.students.map(student => Entry {
      name: student.name,
      projects: [course.projects.size] + student.wishes.map(wish => wish.project),
    }),
  )

  supervisor = each(0, 1)
  expect for_supervisor(allocation_of(lowered), supervisor)
    == for_supervisor(allocation_of(course), supervisor)
}

test "a place by hand is told, and every missed choice is still explained" {
  letter = for_student(allocation_of(example(), [PlaceByHand { student: 8, project: 5 }]), 8)
  expect letter
    == for_student(allocation_of(example()), 8)
      .replace(
        "You don't have a project, because",
        "You have Music Search, with Dr Mehta. The coordinator gave it to you after the matching, because",
      )
      .replace("{some_room}\n- Music Search, with Dr Mehta\n\n", "")
  expect letter.contains(
    "Secure Voting, with Prof Lindqvist\nYou held a place, but were displaced in round 2 by the supervisor limit"
  )
  expect letter.contains(
    "River Sensors, with Dr Mehta\nYou held a place, but were displaced in round 4 by the project limit"
  )
}

test "a student with no wishes is told of a place by hand" {
  expect for_student(allocation_of(crowded(), [PlaceByHand { student: 3, project: 1 }]), 3) == """
    Your project allocation
    Private to Sam

    You have Maps, with Dr Wu. The coordinator gave it to you after the matching, because no choices were listed for you.

    {method}

    """
}

test "a place by hand changes only its own student's letter, and only if it stands" (
  world: World,
  draw: ByHandDraw,
) {
  (without, given) =
    (allocation_of(course_of(world)), allocation_of(course_of(world), places_of(draw)))
  for id in 0..5 {
    expect (for_student(given, id) != for_student(without, id))
      == given.standing_by_hand.any(place => place.student == id)
  }
}

test "a supervisor's letter reads as if those who were placed by hand had been matched" {
  two_matched = course_sheets.parse(
    "supervisor,limit\nDr Ng,4,Di,Bo",
    "project,supervisor,limit\nMaps,Dr Ng,4",
    "student\nAnn\nBo,Maps\nCy,Maps\nDi",
  )
  all_matched = course_sheets.parse(
    "supervisor,limit\nDr Ng,4,Di,Bo",
    "project,supervisor,limit\nMaps,Dr Ng,4",
    "student\nAnn,Maps\nBo,Maps\nCy,Maps\nDi,Maps",
  )
  given = [PlaceByHand { student: 0, project: 0 }, PlaceByHand { student: 3, project: 0 }]
  letter = for_supervisor(allocation_of(two_matched, given), 0)
  expect letter == for_supervisor(allocation_of(all_matched), 0)
  expect letter.contains("- Di\n- Bo\n- Ann\n- Cy\n")
}

test "a student who's left out is told where there's room, after their missed choices" {
  // Her place by hand on Robot Vision is set aside.
  given: List<PlaceByHand> = each([], [PlaceByHand { student: 8, project: 0 }])
  paragraphs = for_student(allocation_of(example(), given), 8).split_text("\n\n").list()
  expect paragraphs[3].starts_with("2nd choice: River Sensors")
  expect paragraphs[4..] == ["{some_room}\n- Music Search, with Dr Mehta", "{method}\n"]
}

test "a student with no wishes is told where there's room, and one who has a project isn't" {
  allocation = allocation_of(roomy())
  list = "{some_room}\n- Maps, with Dr Wu\n- Owls, with Dr Fox\n- Ants, with Dr Wu"
  expect for_student(allocation, 2) == """
    Your project allocation
    Private to Sam

    You don't have a project, because no choices were listed for you.

    {list}

    {method}

    """
  expect for_student(allocation, 1).ends_with("\n\n{list}\n\n{method}\n")
  expect not for_student(allocation, 0).contains("room left")
}

test "a student who's left out is told if no project has room" {
  var course = roomy()
  course.set_limit(:supervisor(0), 1)
  course.set_limit(:supervisor(1), 0)
  expect for_student(allocation_of(course), each(1, 2)).ends_with("\n\n{no_room}\n\n{method}\n")
}

test "after 200 projects, a line says if there are more" {
  lines = List.filled_by(200, id => "- P{id + 1}, with Dr Wu").join("\n")
  expect for_student(allocation_of(unwanted(200)), 0)
    .ends_with("\n\n{some_room}\n{lines}\n\n{method}\n")
  expect for_student(allocation_of(unwanted(201)), 0)
    .ends_with("\n\n{some_room}\n{lines}\nThere are more. Ask the coordinator.\n\n{method}\n")
}

test "a project stays on other students' lists after it's been filled by hand" {
  quin_has_owls = allocation_of(roomy(), [PlaceByHand { student: 1, project: 1 }])
  expect quin_has_owls.offers().all(offer => offer.project != 1)
  expect for_student(quin_has_owls, 2).contains("- Owls, with Dr Fox")
  expect for_student(quin_has_owls, 2) == for_student(allocation_of(roomy()), 2)
}

test "just those with no project are told of room, and never on a project that they asked for" (
  world: World,
  draw: ByHandDraw,
) {
  course = course_of(world)
  allocation = allocation_of(course, places_of(draw))
  held = List.filled_by(5, id => allocation.matching.place_of(id)?.project).filter_map(id => id)
  var expected = List<Text>()
  for id, project in course.projects {
    supervisor = course.supervisors[project.supervisor]
    supervised = held.count(other => course.projects[other].supervisor == project.supervisor)
    if held.count(other => other == id) < project.limit and supervised < supervisor.limit {
      expected.push("- {project.name}, with {supervisor.name}")
    }
  }

  for id, student in course.students {
    letter = for_student(allocation, id)
    listed = letter.lines().filter(line => line.starts_with("- "))
    if letter.contains("You don't have a project") {
      expect listed.join("\n") == expected.join("\n")
      expect letter.contains(if expected.is_empty() { no_room } else { some_room })
      for wish in student.wishes {
        expect not letter.contains("- {course.projects[wish.project].name},")
      }
    } else {
      expect listed.is_empty() and not letter.contains("room left")
    }
  }
}

test "letters that are written together are the same as one at a time" (
  world: World,
  draw: ByHandDraw,
) {
  allocation = allocation_of(course_of(world), places_of(draw))
  expect for_all_students(allocation) == List.filled_by(5, id => for_student(allocation, id))
}
