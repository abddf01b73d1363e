// A matching, with the places that the coordinator has given by hand after it.
import ./course { Course, Owner, ProjectId, StudentId, Wish, is_rank_in, position_in }
import ./matching { Matching }

// A place that the coordinator has given. It either stands or is set aside.
pub data PlaceByHand { student: StudentId, project: ProjectId }

// Whether this place would count toward this owner's limit.
pub fn PlaceByHand.is_under(self, course: Course, owner: Owner) -> Bool {
  match owner {
    :project(id) => @project == id
    :supervisor(id) =>
      @project < course.projects.size and course.projects[@project].supervisor == id
  }
}

// Why a place by hand can't stand.
pub table Obstacle | reason: Str {
  matched          | "the student has a matched place"
  project_full     | "the project is full"
  supervisor_full  | "the supervisor is full"
}

pub data SetAside { place: PlaceByHand, obstacle: Obstacle }

// A project, and how many more students it can take under both limits.
pub data Offer { project: ProjectId, room: Int }

// A student who has a place, with their rank from its supervisor.
pub data Holder { student: StudentId, project: ProjectId, rank: Size?, is_by_hand: Bool }

pub type Allocation {
  pub readonly matching: Frozen<Matching>,
  pub readonly standing_by_hand: List<PlaceByHand>,  // in the order given
  pub readonly set_aside: List<SetAside>,
  standing_counts: Map<Owner, Int>,
}
  // Nobody holds two projects.
  claim @standing_by_hand.all_distinct(place => place.student)
  claim every place in @standing_by_hand {
    place.student < @matching.progress.size
      and place.project < @matching.course.projects.size
      and not @matching.progress[place.student].is_placed
  }

  // No limit is exceeded.
  claim every id, project in @matching.course.projects {
    taken_with(@matching, @standing_by_hand, :project(id)) <= project.limit
  }

  claim every id, supervisor in @matching.course.supervisors {
    taken_with(@matching, @standing_by_hand, :supervisor(id)) <= supervisor.limit
  }

  claim every owner: Owner {
    (@standing_counts.get(owner) else 0)
      == @standing_by_hand.count(place => place.is_under(@matching.course, owner))
  }

// How many of this owner's places are held, counting these places by hand that stand.
pub spec fn taken_with(matching: Matching, standing: [PlaceByHand], owner: Owner) -> Int {
  matching.taken(owner) + standing.count(place => place.is_under(matching.course, owner))
}

// How many more students a project can take under both limits.
pub spec fn room_on(matching: Matching, standing: [PlaceByHand], id: ProjectId) -> Int {
  project = matching.course.projects.get(id) else return 0
  supervisor = matching.course.supervisors[project.supervisor]
  min(
    project.limit - taken_with(matching, standing, :project(id)),
    supervisor.limit - taken_with(matching, standing, :supervisor(project.supervisor)),
  )
}

// The projects that have room under both limits, of those that come before `end` in their sheet.
pub spec fn with_room_before(matching: Matching, standing: [PlaceByHand], end: Int) -> [Int] {
  range_list(0, end).filter(id => room_on(matching, standing, id) > 0)
}

// The first reason, if any, why a place can't stand after the ones that do so far.
pub spec fn obstacle_after(
  matching: Matching,
  standing: [PlaceByHand],
  place: PlaceByHand,
) -> Obstacle? {
  if matching.progress.get(place.student)?.is_placed == true { return :matched }
  if room_on(matching, standing, place.project) > 0 { return none }
  project = matching.course.projects.get(place.project) else return :project_full
  is_full = taken_with(matching, standing, :project(place.project)) >= project.limit
  if is_full { :project_full } else { :supervisor_full }
}

// Of the places that were given in this order, those that stand, and those that don't.
pub spec fn standing_of(matching: Matching, all_by_hand: [PlaceByHand]) -> [PlaceByHand] {
  claim every place in result { all_by_hand.has(place) }

  last = all_by_hand.last() else return []
  earlier = standing_of(matching, all_by_hand[..all_by_hand.size - 1])
  if obstacle_after(matching, earlier, last) is none { earlier + [last] } else { earlier }
}

pub spec fn set_aside_of(matching: Matching, all_by_hand: [PlaceByHand]) -> [SetAside] {
  place = all_by_hand.last() else return []
  earlier = all_by_hand[..all_by_hand.size - 1]
  obstacle = obstacle_after(matching, standing_of(matching, earlier), place)
    else return set_aside_of(matching, earlier)
  set_aside_of(matching, earlier) + [SetAside { place, obstacle }]
}

// Takes the places by hand in order, and sets aside each one that can't stand.
pub fn Allocation.new(matching: Frozen<Matching>, all_by_hand: [PlaceByHand]) -> Allocation {
  proved require all_by_hand.all_distinct(place => place.student)
  claim identical(result.matching, matching)
  claim result.standing_by_hand == standing_of(matching, all_by_hand)
  claim result.set_aside == set_aside_of(matching, all_by_hand)

  var allocation = Allocation {
    matching,
    standing_by_hand: [],
    set_aside: [],
    standing_counts: Map(),
  }

  for at, place in all_by_hand {
    invariant allocation.standing_by_hand == standing_of(matching, all_by_hand[..at])

    allocation.add(place)
  }

  allocation
}

fn Allocation.add(edit self, place: PlaceByHand) {
  proved require every earlier in @standing_by_hand { earlier.student != place.student }
  claim identical(@matching, old @matching)
  claim match obstacle_after(@matching, old @standing_by_hand, place) {
    some(obstacle) => @standing_by_hand == old @standing_by_hand
      and @set_aside == old @set_aside + [SetAside { place, obstacle }]
    none => @standing_by_hand == old @standing_by_hand + [place] and @set_aside == old @set_aside
  }

  if @obstacle_to(place) is some(obstacle) { return @set_aside.push(SetAside { place, obstacle }) }

  @standing_counts.increment(:project(place.project))
  @standing_counts.increment(:supervisor(@matching.course.projects[place.project].supervisor))
  @standing_by_hand.push(place)
}

fn Allocation.obstacle_to(self, place: PlaceByHand) -> Obstacle? {
  supervisor = @matching.course.projects[place.project].supervisor
  if @matching.progress[place.student].is_placed { return :matched }
  if @room_under(:project(place.project)) <= 0 { return :project_full }
  if @room_under(:supervisor(supervisor)) <= 0 { return :supervisor_full }
  none
}

// The project that this student has by hand, if that place stands.
pub fn Allocation.by_hand_for(self, student: StudentId) -> ProjectId? {
  claim if result is some(project) { @standing_by_hand.has(PlaceByHand { student, project }) }
  claim every place in @standing_by_hand { place.student != student or result == place.project }

  @standing_by_hand.first_where(place => place.student == student)?.project
}

pub fn Allocation.has_project(self, student: StudentId) -> Bool {
  @matching.progress[student].is_placed or @by_hand_for(student) is not none
}

pub fn Allocation.placed(self) -> Int {
  @matching.progress.count(progress => progress.is_placed) + @standing_by_hand.size
}

// All who count toward this owner's limit. They're in the supervisor's order however they got their
// places, so that the order doesn't show who was placed by hand.
pub fn Allocation.holders(self, owner: Owner) -> List<Holder> {
  claim every holder in result {
    if holder.is_by_hand {
      place = PlaceByHand { student: holder.student, project: holder.project }
      @standing_by_hand.has(place) and place.is_under(@matching.course, owner)
    } else {
      any held in @matching.holders(owner) {
        (held.student, held.project) == (holder.student, holder.project)
      }
    }
  }

  claim result.size == taken_with(@matching, @standing_by_hand, owner)

  // Each comes later in the supervisor's order than the one before, so none is there twice.
  spec order = @matching.course.supervisors[@matching.course.supervisor_over(owner)].ranking
  claim every holder in result { is_rank_in(order, holder.student, holder.rank) }
  claim every at in 1..result.size {
    position_in(order, result[at - 1].student) < position_in(order, result[at].student)
  }

  course = @matching.course
  ranking = course.supervisors[course.supervisor_over(owner)].ranking
  var found = @matching.holders(owner).map(held => Holder {
    student: held.student,
    project: held.project,
    rank: held.rank,
    is_by_hand: false,
  })

  for at, place in @standing_by_hand {
    invariant found.all_distinct(holder => holder.student)
    invariant every holder in found {
      is_rank_in(ranking, holder.student, holder.rank)
        and every later in @standing_by_hand[at..] { later.student != holder.student }
    }

    if not place.is_under(course, owner) { continue }
    rank = ranking.find(place.student)
    found.push(Holder { student: place.student, project: place.project, rank, is_by_hand: true })
  }

  found.sort_by(holder => holder.rank else ranking.size + holder.student)
  found
}

pub fn Allocation.taken(self, owner: Owner) -> Int {
  claim result == taken_with(@matching, @standing_by_hand, owner)

  @matching.count_holders(owner) + (@standing_counts.get(owner) else 0)
}

fn Allocation.room_under(self, owner: Owner) -> Int {
  @matching.course.limit_of(owner) - @taken(owner)
}

// The projects that have room, in the order of their sheet.
pub fn Allocation.offers(self) -> List<Offer> {
  claim every offer in result {
    0 < offer.room == room_on(@matching, @standing_by_hand, offer.project)
  }

  spec ids = with_room_before(@matching, @standing_by_hand, @matching.course.projects.size)
  claim result.size == ids.size and every at, offer in result { offer.project == ids[at] }

  var offers = List<Offer>()
  for id, project in @matching.course.projects {
    invariant offers.size == with_room_before(@matching, @standing_by_hand, id).size
    invariant every at, offer in offers {
      offer.project == with_room_before(@matching, @standing_by_hand, id)[at]
    }

    room = min(@room_under(:project(id)), @room_under(:supervisor(project.supervisor)))
    if room > 0 { offers.push(Offer { project: id, room }) }
  }

  offers
}

// A save keeps just the places that stand. Given again after the same matching, they all still do.
pub proof fn saved_places_stand_again(matching: Matching, all_by_hand: [PlaceByHand]) {
  spec saved = standing_of(matching, all_by_hand)
  claim standing_of(matching, saved) == saved and set_aside_of(matching, saved).is_empty()

  if not all_by_hand.is_empty() {
    saved_places_stand_again(matching, all_by_hand[..all_by_hand.size - 1])
  }
}

// A harm to rule out: a project goes by hand to one student, though another was told that it had no
// place for them.
pub proof fn nobody_is_passed_over_by_hand(allocation: Allocation, missed: Wish) {
  require allocation.matching.course.has(missed)
  require missed.choice < allocation.matching.progress[missed.student].losses.size
  claim every place in allocation.standing_by_hand { place.project != missed.project }
}
