// A matching, with the places that the coordinator has given by hand after it.
import ./course { Course, Owner, ProjectId, StudentId, is_rank_in, position_in }
import ./matching { Matching }

// A place given by hand.
pub data Gift { student: StudentId, project: ProjectId }

// Whether this place would count toward this owner's limit.
pub fn Gift.is_under(self, course: Course, owner: Owner) -> Bool {
  match owner {
    :project(id) => @project == id
    :supervisor(id) =>
      @project < course.projects.size and course.projects[@project].supervisor == id
  }
}

// Why a place by hand can't stand.
pub table Obstacle | reason: Str {
  matched          | "the student has a matched place"
  project_full     | "the project is full"
  supervisor_full  | "the supervisor is full"
}

pub data SetAside { gift: Gift, obstacle: Obstacle }

// A project, and how many more students it can take under both limits.
pub data Offer { project: ProjectId, room: Int }

// A student who has a place, with their rank from its supervisor.
pub data Holder { student: StudentId, project: ProjectId, rank: Size?, is_by_hand: Bool }

pub type Allocation {
  pub readonly matching: Frozen<Matching>,
  pub readonly by_hand: List<Gift>,  // The places that stand, in the order given.
  pub readonly set_aside: List<SetAside>,
  by_hand_counts: Map<Owner, Int>,
}
  // Nobody holds two projects.
  claim @by_hand.all_distinct(gift => gift.student)
  claim every gift in @by_hand {
    gift.student < @matching.standings.size
      and gift.project < @matching.course.projects.size
      and not @matching.standings[gift.student].is_placed
  }

  // No limit is exceeded.
  claim every id, project in @matching.course.projects {
    taken_with(@matching, @by_hand, :project(id)) <= project.limit
  }

  claim every id, supervisor in @matching.course.supervisors {
    taken_with(@matching, @by_hand, :supervisor(id)) <= supervisor.limit
  }

  claim every owner: Owner {
    (@by_hand_counts.get(owner) else 0)
      == @by_hand.count(gift => gift.is_under(@matching.course, owner))
  }

// How many of this owner's places are held, counting these ones by hand.
pub spec fn taken_with(matching: Matching, by_hand: [Gift], owner: Owner) -> Int {
  matching.taken(owner) + by_hand.count(gift => gift.is_under(matching.course, owner))
}

// Takes the places by hand in order, and sets aside each one that can't stand.
pub fn Allocation.new(matching: Frozen<Matching>, given: [Gift]) -> Allocation {
  proved require given.all_distinct(gift => gift.student)

  var allocation = Allocation { matching, by_hand: [], set_aside: [], by_hand_counts: Map() }
  for gift in given { allocation.add(gift) }
  allocation
}

fn Allocation.add(edit self, gift: Gift) {
  proved require every earlier in @by_hand { earlier.student != gift.student }

  if @obstacle_to(gift) is some(obstacle) { return @set_aside.push(SetAside { gift, obstacle }) }

  @by_hand_counts.increment(:project(gift.project))
  @by_hand_counts.increment(:supervisor(@matching.course.projects[gift.project].supervisor))
  @by_hand.push(gift)
}

fn Allocation.obstacle_to(self, gift: Gift) -> Obstacle? {
  supervisor = @matching.course.projects[gift.project].supervisor
  if @matching.standings[gift.student].is_placed { return :matched }
  if @room_under(:project(gift.project)) <= 0 { return :project_full }
  if @room_under(:supervisor(supervisor)) <= 0 { return :supervisor_full }
  none
}

// The project that this student has by hand, if that place stands.
pub fn Allocation.by_hand_for(self, student: StudentId) -> ProjectId? {
  claim if result is some(project) { @by_hand.has(Gift { student, project }) }
  claim every gift in @by_hand { gift.student != student or result == gift.project }

  @by_hand.first_where(gift => gift.student == student)?.project
}

pub fn Allocation.placed(self) -> Int {
  @matching.standings.count(standing => standing.is_placed) + @by_hand.size
}

// All who count toward this owner's limit. They're in the supervisor's order however they got their
// places, so that the order doesn't show who was placed by hand.
pub fn Allocation.holders(self, owner: Owner) -> List<Holder> {
  course = @matching.course
  ranking = course.supervisors[course.supervisor_over(owner)].ranking
  var found = @matching.holders(owner).map(held => Holder {
    student: held.student,
    project: held.project,
    rank: held.rank,
    is_by_hand: false,
  })

  for gift in @by_hand {
    if not gift.is_under(course, owner) { continue }
    rank = ranking.find(gift.student)
    found.push(Holder { student: gift.student, project: gift.project, rank, is_by_hand: true })
  }

  found.sort_by(holder => holder.rank else ranking.size + holder.student)
  found
}

pub fn Allocation.taken(self, owner: Owner) -> Int {
  claim result == taken_with(@matching, @by_hand, owner)

  @matching.count_holders(owner) + (@by_hand_counts.get(owner) else 0)
}

fn Allocation.room_under(self, owner: Owner) -> Int {
  @matching.course.limit_of(owner) - @taken(owner)
}

// The projects that have room, in the order of their sheet.
pub fn Allocation.offers(self) -> List<Offer> {
  var offers = List<Offer>()
  for id, project in @matching.course.projects {
    room = min(@room_under(:project(id)), @room_under(:supervisor(project.supervisor)))
    if room > 0 { offers.push(Offer { project: id, room }) }
  }

  offers
}
