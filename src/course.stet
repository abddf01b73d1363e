// What the coordinator loads: who wants what, how supervisors rank them, and the limits.

// Each id is a position in one of the Course's lists.
pub type StudentId = Size
pub type ProjectId = Size
pub type SupervisorId = Size

pub data Supervisor { name: Text, limit: Size, ranking: List<StudentId> }  // the best first
pub data Project { name: Text, supervisor: SupervisorId, limit: Size }
pub data Student { name: Text, wishes: List<Wish> }

// One line of one student's list.
pub data Wish {
  student: StudentId,
  choice: Size,  // 0 is the student's first choice.
  project: ProjectId,
  rank: Size?,  // Where the project's supervisor ranks the student, if at all. 0 is the best.
}

pub type Course {
  pub readonly supervisors: List<Supervisor>,
  pub readonly projects: List<Project>,
  pub readonly students: List<Student>,
}
  where every project in projects { project.supervisor < supervisors.size },
    every id, student in students {
      every choice, wish in student.wishes {
        wish.student == id and wish.choice == choice and wish.project < projects.size
      }
    }
  // A ranking has each student at most once, and a student's list has each project at most once.
  claim every supervisor in @supervisors { is_preference(supervisor.ranking, @students.size) }
  claim every student in @students { student.wishes.all_distinct(wish => wish.project) }

  // A wish's rank is the student's position in the ranking of that project's supervisor.
  claim every student in @students {
    every wish in student.wishes {
      is_rank_in(@supervisors[@projects[wish.project].supervisor].ranking, wish.student, wish.rank)
    }
  }

// Whether these are positions in a list of this size, with none repeated.
pub spec fn is_preference(ids: [Size], size: Int) -> Bool {
  ids.all_distinct(id => id) and every id in ids { id < size }
}

pub spec fn is_rank_in(ranking: [StudentId], student: StudentId, rank: Size?) -> Bool {
  if rank is some(at) {
    at < ranking.size and ranking[at] == student
  } else {
    not ranking.has(student)
  }
}

// A student as the class list gives them, with their favorite project first.
pub data Entry { name: Text, projects: List<ProjectId> }

pub fn Course.new(
  take supervisors: List<Supervisor>,
  take projects: List<Project>,
  entries: [Entry],
) -> Course {
  proved require every supervisor in supervisors { is_preference(supervisor.ranking, entries.size) }
  proved require every entry in entries { is_preference(entry.projects, projects.size) }
  claim result.supervisors == old supervisors and result.projects == old projects
  claim result.students.size == entries.size
  claim every id, student in result.students {
    student.name == entries[id].name
      and student.wishes.size == entries[id].projects.size
      and every choice, wish in student.wishes { wish.project == entries[id].projects[choice] }
  }

  ranks = supervisors.map(supervisor => ranks_in(supervisor.ranking))
  var students = List<Student>()
  for student, entry in entries {
    var wishes = List<Wish>()
    for choice, project in entry.projects {
      rank = ranks[projects[project].supervisor].get(student)
      wishes.push(Wish { student, choice, project, rank })
    }

    students.push(Student { name: entry.name, wishes })
  }

  Course { supervisors, projects, students }
}

fn ranks_in(ranking: [StudentId]) -> Map<StudentId, Size> {
  claim every student: StudentId { is_rank_in(ranking, student, result.get(student)) }

  var ranks = Map<StudentId, Size>()
  for rank, student in ranking { ranks[student] = rank }
  ranks
}

// Whether this is one of the wishes that were loaded.
pub spec fn Course.has(self, wish: Wish) -> Bool {
  wish.student < @students.size and @students[wish.student].wishes.get(wish.choice) == wish
}

// The two limits that apply to a wish: its project's, and that project's supervisor's.
pub data Limits { project: Size, supervisor: Size }

pub fn Course.supervisor_of(self, wish: Wish) -> SupervisorId { @projects[wish.project].supervisor }

pub fn Course.limits_on(self, wish: Wish) -> Limits {
  Limits {
    project: @projects[wish.project].limit,
    supervisor: @supervisors[@supervisor_of(wish)].limit,
  }
}

pub fn Course.student_name(self, id: StudentId) -> Str { @students[id].name }

pub fn Course.project_name(self, id: ProjectId) -> Str { @projects[id].name }

// The name of this project's supervisor.
pub fn Course.supervisor_name_for(self, project: ProjectId) -> Str {
  @supervisors[@projects[project].supervisor].name
}

// Whatever has a limit.
pub type Owner = project(ProjectId) | supervisor(SupervisorId)

// Whether a place for this wish would count toward this owner's limit.
pub spec fn Course.is_under(self, owner: Owner, wish: Wish) -> Bool {
  match owner {
    :project(id) => wish.project == id
    :supervisor(id) => @projects.get(wish.project)?.supervisor == id
  }
}

pub spec fn Course.has_owner(self, owner: Owner) -> Bool {
  match owner {
    :project(id) => id < @projects.size
    :supervisor(id) => id < @supervisors.size
  }
}

// Each supervisor, followed by their projects.
pub fn Course.owners(self) -> List<Owner> {
  claim every owner in result { @has_owner(owner) }
  claim every id in 0..@supervisors.size { result.has(:supervisor(id)) }
  claim every id in 0..@projects.size { result.has(:project(id)) }

  var groups = List.filled_by(@supervisors.size, id => List.filled(1, Owner.supervisor(id)))
  for id, project in @projects {
    invariant every supervisor, group in groups { group.has(:supervisor(supervisor)) }
    invariant every done in 0..id { groups[@projects[done].supervisor].has(:project(done)) }

    groups[project.supervisor].push(:project(id))
  }

  groups.flat_map(group => group)
}

pub fn Course.name_of(self, owner: Owner) -> Str {
  match owner {
    :project(id) => @projects[id].name
    :supervisor(id) => @supervisors[id].name
  }
}

// The project's supervisor, or else the supervisor themself.
pub fn Course.supervisor_over(self, owner: Owner) -> SupervisorId {
  match owner {
    :project(id) => @projects[id].supervisor
    :supervisor(id) => id
  }
}

pub fn Course.limit_of(self, owner: Owner) -> Size {
  match owner {
    :project(id) => @projects[id].limit
    :supervisor(id) => @supervisors[id].limit
  }
}

// Whether this is the other course with this one limit, and nothing else, changed.
pub spec fn Course.is_with_limit(self, other: Course, owner: Owner, limit: Int) -> Bool {
  @students == other.students
    and @projects.size == other.projects.size
    and @supervisors.size == other.supervisors.size
    and every id, was in other.projects {
      now = @projects[id]
      (now.name, now.supervisor) == (was.name, was.supervisor)
        and now.limit == if owner == :project(id) { limit } else { was.limit }
    }
    and every id, was in other.supervisors {
      now = @supervisors[id]
      (now.name, now.ranking) == (was.name, was.ranking)
        and now.limit == if owner == :supervisor(id) { limit } else { was.limit }
    }
}

pub fn Course.set_limit(edit self, owner: Owner, limit: Size) {
  claim @is_with_limit(old self, owner, limit)

  match owner {
    :project(id) => @projects[id].limit = limit
    :supervisor(id) => @supervisors[id].limit = limit
  }
}

// Compares two wishes for projects of one supervisor. Ranked students come first, and the class
// list settles the order of the rest.
pub fn Wish.is_ahead_of(self, other: Wish) -> Bool {
  match (@rank, other.rank) {
    (some(mine), some(theirs)) if mine != theirs => mine < theirs
    (some(_), none) => true
    (none, some(_)) => false
    else => @student < other.student
  }
}

// Where a student comes in a supervisor's order, which goes on through the class list where the
// ranking ends.
pub spec fn position_in(ranking: [StudentId], student: StudentId) -> Int {
  ranking.find(student) else ranking.size + student
}

// Being ahead means coming earlier in that supervisor's order, whichever of their projects the two
// wishes are for. So a student has one rank with a supervisor, and two students never tie.
pub proof fn ahead_follows_the_ranking(course: Course, a: Wish, b: Wish) {
  require course.has(a), course.has(b)
  require course.projects[a.project].supervisor == course.projects[b.project].supervisor

  spec ranking = course.supervisors[course.projects[a.project].supervisor].ranking
  claim a.is_ahead_of(b) == (position_in(ranking, a.student) < position_in(ranking, b.student))
  claim if a.student == b.student { a.rank == b.rank } else { a.is_ahead_of(b) != b.is_ahead_of(a) }
}

test "a better rank is ahead, then any rank, then the class list" {
  first = Wish { student: 9, choice: 0, project: 0, rank: 0 }
  second = Wish { ..first, student: 5, rank: 1 }
  unranked = Wish { ..first, student: 1, rank: none }
  later_unranked = Wish { ..first, student: 2, rank: none }
  in_order = [first, second, unranked, later_unranked]
  (a, b) = (each(0..4), each(0..4))
  expect in_order[a].is_ahead_of(in_order[b]) == (a < b)
}
