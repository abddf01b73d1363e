// Courses for tests: the example, and small generated ones for what has to hold of any course.
import ./allocation { Allocation, PlaceByHand }
import ./course { Course, Entry, Project, StudentId, Supervisor }
import ./matching { Matching }
import ./sheets/by_hand_sheet
import ./sheets/course_sheets

pub const example_supervisors: Str = embed "../example/supervisors.csv"
pub const example_projects: Str = embed "../example/projects.csv"
pub const example_students: Str = embed "../example/students.csv"

pub fn example() -> Course {
  course_sheets.parse(example_supervisors, example_projects, example_students)
}

// Bo takes Maps from Ann, and then loses it to Dr Ng's limit, so that it ends up empty.
pub fn vacated() -> Course {
  course_sheets.parse(
    "supervisor,limit\nDr Ng,1,Cy,Bo,Ann",
    "project,supervisor,limit\nMaps,Dr Ng,1\nBees,Dr Ng,1",
    "student\nAnn,Maps\nBo,Maps\nCy,Bees",
  )
}

// Ann, whom Dr Ng didn't rank, keeps her first choice into round 2. So unlike in the example, the
// round of each of her losses differs from the number of the choice.
pub fn delayed() -> Course {
  course_sheets.parse(
    "supervisor,limit\nDr Ng,3,Cy,Bo\nDr Oz,0,Ann",
    "project,supervisor,limit\nMaps,Dr Ng,1\nBees,Dr Ng,1\nAnts,Dr Oz,1",
    "student\nAnn,Maps,Bees,Ants\nBo,Bees,Maps\nCy,Bees",
  )
}

// Pia gets Bees, and the other three are left out. Dr Wu has room for two of them, on Maps.
pub fn crowded() -> Course {
  course_sheets.parse(
    "supervisor,limit\nDr Wu,3,Pia,Quin,Raj,Sam",
    "project,supervisor,limit\nBees,Dr Wu,1\nMaps,Dr Wu,3",
    "student\nPia,Bees\nQuin,Bees\nRaj,Bees\nSam",
  )
}

// Pia gets Bees, and Quin and Sam are left out. Kelp has no places, and nor has Moss's supervisor.
pub fn roomy() -> Course {
  course_sheets.parse(
    "supervisor,limit\nDr Wu,2,Pia,Quin\nDr Fox,1\nDr Ash,0",
    "project,supervisor,limit\nMaps,Dr Wu,3\nOwls,Dr Fox,1\nBees,Dr Wu,1\nAnts,Dr Wu,1\nKelp,Dr Fox,0\nMoss,Dr Ash,2",
    "student\nPia,Bees\nQuin,Bees\nSam",
  )
}

// Sam has no wishes, so P1, P2 and the rest all have room.
pub fn unwanted(projects: Size) -> Course {
  Course.new(
    [Supervisor { name: "Dr Wu", limit: 1, ranking: [] }],
    List.filled_by(projects, id => Project { name: "P{id + 1}", supervisor: 0, limit: 1 }),
    [Entry { name: "Sam", projects: [] }],
  )
}

// Everyone gets the one project.
pub fn one_team(students: Size, first_name: Str) -> Course {
  Course.new(
    [Supervisor { name: "Dr Ng", limit: students, ranking: [] }],
    [Project { name: "Maps", supervisor: 0, limit: students }],
    List.filled_by(students, id => Entry { name: "{first_name}-{id}x", projects: [0] }),
  )
}

// Each student wants a project of their own, which has no places.
pub fn all_closed(students: Size, title: Str) -> Course {
  Course.new(
    [Supervisor { name: "Dr Ng", limit: students, ranking: [] }],
    List.filled_by(students, id => Project { name: "{title} {id}", supervisor: 0, limit: 0 }),
    List.filled_by(students, id => Entry { name: "Student {id}", projects: [id] }),
  )
}

// How many words a long title has.
pub type TitleWords = Int where 1 <= it <= 12

// The places that these rows of a by-hand.csv give.
pub fn by_hand_in(course: Course, rows: Str) -> List<PlaceByHand> {
  by_hand_sheet.parse_all(course, "student,project\n{rows}")
}

// What follows a name. The longer ones wrap badly, or take two columns for each character.
pub table Tail | text: Str    | times: Size {
  nothing      | ""           | 0
  ordinary     | " and so on" | 11
  endless      | " and so on" | 200
  ragged       | " pneumonoultramicroscopicsilicovolcanosis" | 10
  wide         | "洪水"       | 50
}

pub fn Tail.after(self, name: Str) -> Text { name + @text.repeat(@times) }

type Small = Int where 0 <= it <= 3
type Rank = Int where 0 <= it <= 5
type Wishes = List<Small> where it.size <= 4

// A student's wishes, and where each of the two supervisors ranks them.
data Entrant { projects: Wishes, ranks: [Rank?; 2] }

// Four projects and two supervisors, with so few places that most runs have a contest.
pub data World {
  supervisor_limits: [Small; 2],
  project_limits: [Small; 4],
  is_second_supervisors: [Bool; 4],
  entrants: [Entrant; 5],
}

// No student's name is part of another name, or of any wording.
const student_names: List<Text> = ["Qadir", "Xenia", "Yusuf", "Zelda", "Wanjiru"]

// Students who drew the same rank come in the order of the class list.
fn ranking_by(world: World, supervisor: Size) -> List<StudentId> {
  List
    .filled_by(world.entrants.size, student => Size(student))
    .filter(student => world.entrants[student].ranks[supervisor] is not none)
    .sorted_by(student => world.entrants[student].ranks[supervisor] else 0)
}

pub fn course_of(world: World) -> Course {
  supervisors = List.filled_by(2, id => Supervisor {
    name: "Dr {id}",
    limit: world.supervisor_limits[id],
    ranking: ranking_by(world, id),
  })

  projects = List.filled_by(4, id => Project {
    name: "Topic {id}",
    supervisor: Int(world.is_second_supervisors[id]),
    limit: world.project_limits[id],
  })

  entries = List.filled_by(world.entrants.size, student => Entry {
    name: student_names[student],
    projects: Set.of(world.entrants[student].projects.map(project => Size(project))).keys(),
  })

  Course.new(supervisors, projects, entries)
}

// For each of a World's students, a project that may be given by hand, and when in the order.
pub data ByHandDraw { projects: [Small?; 5], turns: [Rank; 5] }

pub fn places_of(draw: ByHandDraw) -> List<PlaceByHand> {
  List
    .filled_by(5, student => Size(student))
    .sorted_by(student => draw.turns[student])
    .filter_map(student => PlaceByHand { student, project: try draw.projects[student] })
}

pub fn allocation_of(take course: Course, given: [PlaceByHand] = []) -> Allocation {
  Allocation.new(Frozen.of(Matching.finished(Frozen.of(course))), given)
}

// How many strangers `among_strangers` puts at the top of the class list.
pub const strangers = 3

// A course in which the same things happen to this student, though all that they mustn't learn is
// different. Their classmates have other names and further wishes, and strangers who want another
// supervisor's project come first in the class list and in every ranking.
pub fn among_strangers(course: Course, student: StudentId) -> Course {
  first_ranked = List.filled_by(strangers, id => Size(id))
  supervisors = course.supervisors.map(supervisor => Supervisor {
    ..supervisor,
    ranking: first_ranked + supervisor.ranking.map(id => Size(id + strangers)),
  })

  elsewhere = course.projects.size
  var entries = first_ranked.map(id => Entry { name: "Stranger {id}", projects: [elsewhere] })
  for id, classmate in course.students {
    projects = classmate.wishes.map(wish => wish.project)
    entries.push(
      if id == student {
        Entry { name: classmate.name, projects }
      } else {
        Entry { name: "Somebody {id}", projects: projects + [elsewhere] }
      }
    )
  }

  // If no classmate takes its last place, this one does. Otherwise it would be listed as having
  // room.
  entries.push(Entry { name: "Latecomer", projects: [elsewhere] })

  Course.new(
    supervisors + [Supervisor { name: "Dr Else", limit: 4, ranking: [] }],
    course.projects + [Project { name: "Elsewhere", supervisor: supervisors.size, limit: 4 }],
    entries,
  )
}
