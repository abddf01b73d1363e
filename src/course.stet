// What the coordinator loads: who wants what, how supervisors rank them, and the limits.

// Each id is a position in one of the Course's lists.
pub type StudentId = Size
pub type ProjectId = Size
pub type SupervisorId = Size

pub data Supervisor { name: Text, limit: Size }
pub data Project { name: Text, supervisor: SupervisorId, limit: Size }
pub data Student { name: Text, wishes: List<Wish> }

// One line of one student's list.
pub data Wish {
  student: StudentId,
  choice: Size,  // 0 is the student's first choice.
  project: ProjectId,
  rank: Size?,  // Where the project's supervisor ranks the student, if at all. 0 is the best.
}

pub data Course { supervisors: List<Supervisor>, projects: List<Project>, students: List<Student> }
  where every project in projects { project.supervisor < supervisors.size },
    every id, student in students {
      every choice, wish in student.wishes {
        wish.student == id and wish.choice == choice and wish.project < projects.size
      }
    }

// The two limits that apply to a wish: its project's, and that project's supervisor's.
pub data Limits { project: Size, supervisor: Size }

pub fn Course.supervisor_of(self, wish: Wish) -> SupervisorId { @projects[wish.project].supervisor }

pub fn Course.limits_on(self, wish: Wish) -> Limits {
  Limits {
    project: @projects[wish.project].limit,
    supervisor: @supervisors[@supervisor_of(wish)].limit,
  }
}

// Whatever has a limit.
pub type Owner = project(ProjectId) | supervisor(SupervisorId)

// Each supervisor, followed by their projects.
pub fn Course.owners(self) -> List<Owner> {
  var groups = List.filled_by(@supervisors.size, id => List.filled(1, Owner.supervisor(id)))
  for id, project in @projects { groups[project.supervisor].push(:project(id)) }
  groups.flat_map(group => group)
}

pub fn Course.name_of(self, owner: Owner) -> Str {
  match owner {
    :project(id) => @projects[id].name
    :supervisor(id) => @supervisors[id].name
  }
}

pub fn Course.limit_of(self, owner: Owner) -> Size {
  match owner {
    :project(id) => @projects[id].limit
    :supervisor(id) => @supervisors[id].limit
  }
}

pub fn Course.set_limit(edit self, owner: Owner, limit: Size) {
  match owner {
    :project(id) => @projects[id].limit = limit
    :supervisor(id) => @supervisors[id].limit = limit
  }
}

// Compares two wishes for projects of one supervisor. Ranked students come first, and the class
// list settles the order of the rest.
pub fn Wish.is_ahead_of(self, other: Wish) -> Bool {
  match (@rank, other.rank) {
    (some(mine), some(theirs)) if mine != theirs => mine < theirs
    (some(_), none) => true
    (none, some(_)) => false
    else => @student < other.student
  }
}

test "a better rank is ahead, then any rank, then the class list" {
  first = Wish { student: 9, choice: 0, project: 0, rank: 0 }
  second = Wish { ..first, student: 5, rank: 1 }
  unranked = Wish { ..first, student: 1, rank: none }
  later_unranked = Wish { ..first, student: 2, rank: none }
  in_order = [first, second, unranked, later_unranked]
  (a, b) = (each(0..4), each(0..4))
  expect in_order[a].is_ahead_of(in_order[b]) == (a < b)
}
