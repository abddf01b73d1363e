import ./worlds { ByHandDraw, World, allocation_of, course_of, crowded, example, places_of }

const pia = 0
const quin = 1
const raj = 2
const sam = 3
const bees = 0
const maps = 1

const sam_then_raj: List<PlaceByHand> = [
  PlaceByHand { student: sam, project: maps },
  PlaceByHand { student: raj, project: maps },
]

fn obstacles(allocation: Allocation) -> List<(StudentId, Obstacle)> {
  allocation.set_aside.map(aside => (aside.place.student, aside.obstacle))
}

test "a project with room isn't offered if its supervisor is full" {
  expect allocation_of(example()).offers() == [Offer { project: 5, room: 1 }]
}

test "an offer has the room under the tighter limit, counting the places by hand" {
  expect allocation_of(crowded()).offers() == [Offer { project: maps, room: 2 }]
  expect allocation_of(crowded(), sam_then_raj[..1]).offers() == [Offer { project: maps, room: 1 }]
  expect allocation_of(crowded(), sam_then_raj).offers().is_empty()
}

test "the matching comes first, and then the places by hand in the order given" {
  var course = crowded()
  course.set_limit(:project(bees), 2)
  expect allocation_of(course, sam_then_raj).standing_by_hand == sam_then_raj[..1]
  expect obstacles(allocation_of(course, sam_then_raj)) == [(raj, :supervisor_full)]

  course.set_limit(:project(bees), 3)
  expect obstacles(allocation_of(course, sam_then_raj))
    == [(sam, :supervisor_full), (raj, :matched)]
}

test "the first reason that applies is given, and a place that's set aside takes no room" {
  too_late = [
    PlaceByHand { student: pia, project: bees },
    PlaceByHand { student: quin, project: bees },
  ]
  allocation = allocation_of(crowded(), each(too_late + sam_then_raj, sam_then_raj + too_late))
  expect allocation.standing_by_hand == sam_then_raj
  expect obstacles(allocation) == [(pia, :matched), (quin, :project_full)]
}

// The model has just each student's project, and counts them afresh each time.
fn model_room(course: Course, places: [Size?], project: Size) -> (Int, Int) {
  supervisor = course.projects[project].supervisor
  held = places.filter_map(place => place)
  (
    course.projects[project].limit - held.count(other => other == project),
    course.supervisors[supervisor].limit
      - held.count(other => course.projects[other].supervisor == supervisor),
  )
}

test "what stands, what's set aside and what's offered match a plain model" (
  world: World,
  draw: ByHandDraw,
) {
  (course, given) = (course_of(world), places_of(draw))
  matching = Matching.finished(Frozen.of(course))
  var places: List<Size?> = List.filled_by(5, student => matching.place_of(student)?.project)
  var standing = List<PlaceByHand>(), set_aside = List<(StudentId, Obstacle)>()
  for place in given {
    match model_room(course, places, place.project) {
      _ if places[place.student] is not none => set_aside.push((place.student, :matched))
      (0, _) => set_aside.push((place.student, :project_full))
      (_, 0) => set_aside.push((place.student, :supervisor_full))
      else => {
        places[place.student] = place.project
        standing.push(place)
      }
    }
  }

  allocation = allocation_of(course, given)
  expect allocation.standing_by_hand == standing and obstacles(allocation) == set_aside
  expect allocation.offers()
    == List
      .filled_by(4, project => {
        (own, supervisors) = model_room(course, places, project)
        Offer { project, room: min(own, supervisors) }
      })
      .filter(offer => offer.room != 0)
}
