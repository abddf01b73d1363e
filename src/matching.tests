import ./course { Entry, Project, Supervisor }
import ./worlds { World, course_of }

// One supervisor, with a limit of 2, has projects 0 and 1, which have one place and two. Each
// student is given as their rank and their projects.
fn small_course(entrants: [(Size, List<Size>)]) -> Frozen<Course> {
  ranking = List
    .filled_by(entrants.size, student => Size(student))
    .sorted_by(student => entrants[student].0)
  Frozen.of(
    Course.new(
      [Supervisor { name: "Dr", limit: 2, ranking }],
      [
        Project { name: "A", supervisor: 0, limit: 1 },
        Project { name: "B", supervisor: 0, limit: 2 },
      ],
      List.filled_by(entrants.size, student => Entry {
        name: "{student}",
        projects: entrants[student].1,
      }),
    )
  )
}

fn turns(matching: Matching) -> List<(Size, Size)> {
  matching.log.map(application => (application.round, application.wish.student))
}

fn places(matching: Matching) -> List<Size?> {
  List.filled_by(matching.progress.size, student => matching.place_of(student)?.project)
}

test "a displaced student applies again in the next round, and can displace another" {
  matching = Matching.finished(small_course([(1, [0, 1]), (0, [0]), (2, [1])]))
  expect turns(matching) == [(1, 0), (1, 1), (1, 2), (2, 0)]
  expect places(matching) == [1, 0, none]
  expect matching.progress.map(progress => progress.losses) == [[1], [], [3]]
}

test "a student who's displaced before their turn applies in the same round" {
  matching = Matching.finished(small_course([(1, [0, 1]), (0, [0]), (2, [1, 0])]))
  expect turns(matching) == [(1, 0), (1, 1), (1, 2), (2, 0), (2, 2)]
}

test "a place is provisional partway through" {
  course = small_course([(1, [0, 1]), (0, [0])])
  expect places(Matching.after(course, 0)) == [none, none]
  expect places(Matching.after(course, 1)) == [0, none]
  expect places(Matching.after(course, 2)) == [none, 0]
  expect places(Matching.after(course, 99)) == [1, 0]
}

test "a course with no students, or with no wishes, has no applications" {
  expect Matching.finished(small_course([])).log.is_empty()
  expect Matching.finished(small_course([(0, [])])).log.is_empty()
}

// The model knows nothing of applications. It tries every allocation, and judges each by the usual
// definition of stability. An allocation has each student's choice, which is the size of their list
// if they have no place.

fn model_wish(course: Course, allocation: [Size], student: Size) -> Wish? {
  course.students[student].wishes.get(allocation[student])
}

// A smaller number is a student whom the supervisor would rather have.
fn model_order(wish: Wish) -> Int { (wish.rank else 100) * 100 + wish.student }

fn model_holders(course: Course, allocation: [Size], supervisor: Size) -> List<Wish> {
  List
    .filled_by(allocation.size, student => student)
    .filter_map(student => model_wish(course, allocation, student))
    .filter(wish => course.projects[wish.project].supervisor == supervisor)
}

fn model_is_stable(course: Course, allocation: [Size]) -> Bool {
  for id, project in course.projects {
    supervised = model_holders(course, allocation, project.supervisor)
    on_project = supervised.filter(held => held.project == id)
    supervisor_limit = course.supervisors[project.supervisor].limit
    if on_project.size > project.limit or supervised.size > supervisor_limit { return false }

    for student, choice in allocation {
      wish = course.students[student].wishes[..choice].first_where(missed => missed.project == id)
        else continue
      beats_one_here = on_project.any(held => model_order(wish) < model_order(held))
      supervisor_agrees = supervised.size < supervisor_limit
        or supervised.any(held => model_order(wish) <= model_order(held))
      if beats_one_here or (on_project.size < project.limit and supervisor_agrees) { return false }
    }
  }

  true
}

fn model_allocations(course: Course) -> List<List<Size>> {
  var allocations: List<List<Size>> = [[]]
  for student in course.students {
    allocations = allocations.flat_map(
      start => List.filled_by(student.wishes.size + 1, choice => start + [Size(choice)])
    )
  }

  allocations
}

test "each student gets the best choice that any stable allocation gives them" (world: World) {
  course = course_of(world)
  matching = Matching.finished(Frozen.of(course))
  ours: List<Size> = List.filled_by(
    course.students.size,
    student => matching.place_of(student)?.choice else course.students[student].wishes.size,
  )

  expect model_is_stable(course, ours)
  for other in model_allocations(course) {
    is_better_for_someone = List.filled_by(ours.size, i => other[i] < ours[i]).has(true)
    expect not (is_better_for_someone and model_is_stable(course, other))
  }
}

test "each step is the start of the whole run, and nobody applies twice in a round" (world: World) {
  course = Frozen.of(course_of(world))
  whole = Matching.finished(course)
  for count in 0..=whole.log.size {
    expect Matching.after(course, count).log == whole.log[..count]
  }

  order = turns(whole)
  for i in 1..order.size {
    expect order[i - 1] < order[i] and order[i].0 <= order[i - 1].0 + 1
  }
}
