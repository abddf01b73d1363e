import ./worlds { allocation_of, example, roomy, unwanted }

fn room_in(take course: Course) -> RoomLeft { room_left(allocation_of(course).matching) }

test "a project has room left only if its supervisor has too" {
  expect room_in(example()).listed
    == [NamedProject { project: "Music Search", supervisor: "Dr Mehta" }]
}

test "the projects with room are in the sheet's order, and not by supervisor" {
  expect room_in(roomy()).listed.map(listed => listed.project) == ["Maps", "Owls", "Ants"]
}

test "only the first 200 are listed" {
  projects = each(0, 199, 200, 201)
  room = room_in(unwanted(projects))
  expect room.listed.map(listed => listed.project)
    == List.filled_by(min(projects, 200), id => "P{id + 1}")
  expect room.has_more == (projects == 201)
}
