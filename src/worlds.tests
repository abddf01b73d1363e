// Courses for tests: the example, and small generated ones for what has to hold of any course.
import ./course { Course, Project, Student, Supervisor, Wish }
import ./sheets

pub const example_supervisors: Str = embed "../example/supervisors.csv"
pub const example_projects: Str = embed "../example/projects.csv"
pub const example_students: Str = embed "../example/students.csv"

pub fn example() -> Course {
  sheets.parse(example_supervisors, example_projects, example_students)
}

// Bo takes Maps from Ann, and then loses it to Dr Ng's limit, so that it ends up empty.
pub fn vacated() -> Course {
  sheets.parse(
    "supervisor,limit\nDr Ng,1,Cy,Bo,Ann",
    "project,supervisor,limit\nMaps,Dr Ng,1\nBees,Dr Ng,1",
    "student\nAnn,Maps\nBo,Maps\nCy,Bees",
  )
}

type Small = Int where 0 <= it <= 3
type Rank = Int where 0 <= it <= 5
type Wishes = List<Small> where it.size <= 4

// A student's wishes, and where each of the two supervisors ranks them.
data Entrant { projects: Wishes, ranks: [Rank?; 2] }

// Four projects and two supervisors, with so few places that most runs have a contest.
pub data World {
  supervisor_limits: [Small; 2],
  project_limits: [Small; 4],
  is_second_supervisors: [Bool; 4],
  entrants: [Entrant; 5],
}

// No student's name is part of another name, or of any wording.
const student_names: List<Text> = ["Qadir", "Xenia", "Yusuf", "Zelda", "Wanjiru"]

pub fn course_of(world: World) -> Course {
  supervisors =
    List.filled_by(2, id => Supervisor { name: "Dr {id}", limit: world.supervisor_limits[id] })
  projects = List.filled_by(4, id => Project {
    name: "Topic {id}",
    supervisor: Int(world.is_second_supervisors[id]),
    limit: world.project_limits[id],
  })

  var students = List<Student>()
  for student, entrant in world.entrants {
    var wishes = List<Wish>()

    for project in entrant.projects {
      if wishes.any(wish => wish.project == project) { continue }
      rank = entrant.ranks[projects[project].supervisor].map(position => Size(position))
      wishes.push(Wish { student, choice: wishes.size, project, rank })
    }

    students.push(Student { name: student_names[student], wishes })
  }

  Course { supervisors, projects, students }
}
