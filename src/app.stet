// The state of the interface, and what the coordinator can do to it.
import unicode
import ./allocation { Allocation, PlaceByHand, set_aside_of, standing_of }
import ./course { Course, Owner, ProjectId, StudentId }
import ./matching { Matching, steps_lead_to_the_end }
import ./names
import ./notices
import ./timeline { Timeline }
import ./trial { Addition, Move }
import ./warnings

pub table Tab | key: Char | title: Str | keys: Str {
  students    | '1'       | "Students" | "↑↓ follow  Tab other panel"
  places      | '2'       | "Places"   | "+/- try a place  Enter holders"
  log         | '3'       | "Log"      | "↑↓ go to"
  trial       | '4'       | "Trial"    | "Enter follow  u undo added"
}

pub data Search { typed: Text = "", selected: Size = 0 }

// What has the keys: the tabs, or something that's been opened over them.
pub type Mode =
  | browsing
  | reading_letter
  | confirming_save
  | confirming_quit
  | finding(Search)
  | listing_holders(Owner)
  | offering(StudentId, selected: Size)

pub type App {
  pub readonly as_loaded: Frozen<Matching>,  // The result without any added places.
  pub timeline: Timeline,

  // In the order given, whether or not they stand.
  pub readonly all_by_hand: List<PlaceByHand> = [],
  pub has_unsaved_by_hand: Bool = false,  // since loading or the last save
  pub followed: StudentId?,               // This is none only if there are no students.

  // Whether the Students tab lists just those who are left out. `followed` is then one of them.
  pub readonly is_narrowed: Bool = false,
  pub mode: Mode = :browsing,
  pub tab: Tab = :students,
  pub selected_owner: Size = 0,  // a position in the course's `owners()`
  pub selected_move: Size = 0,
  pub selected_set_aside: Size = 0,
  pub notice: Text = "",  // It's shown until the next key.
}
  // A trial is always compared with the end of the run that was loaded.
  claim @as_loaded.is_on_the_run() and @as_loaded.is_finished()
  claim every method { identical(@as_loaded, old @as_loaded) }
  claim @all_by_hand.all_distinct(place => place.student)

pub fn App.new(take course: Course, take all_by_hand: List<PlaceByHand> = []) -> App {
  proved require all_by_hand.all_distinct(place => place.student)
  claim result.all_by_hand == old all_by_hand
  claim result.as_loaded.course.value == old course and result.course() == old course

  followed: StudentId? = if course.students.is_empty() { none } else { 0 }
  timeline = Timeline.new(Frozen.of(course))
  notice = warnings.at_start(Allocation.new(timeline.whole, all_by_hand))
  App { as_loaded: timeline.whole, timeline, all_by_hand, followed, notice }
}

// The course with any added places.
pub fn App.course(self) -> read Course { @timeline.whole.course.value }

// The end of the run, with the places by hand. It's worked out afresh, so call it once for a whole
// table.
pub fn App.allocation(self) -> Allocation {
  claim identical(result.matching, @timeline.whole)
  claim result.standing_by_hand == standing_of(@timeline.whole, @all_by_hand)
  claim result.set_aside == set_aside_of(@timeline.whole, @all_by_hand)

  Allocation.new(@timeline.whole, @all_by_hand)
}

// The step on the screen. Places by hand come after the last application.
pub fn App.shown(self) -> Allocation {
  claim identical(result.matching, @timeline.now)
  claim result.standing_by_hand
    == if @timeline.is_at_end() { standing_of(@timeline.whole, @all_by_hand) } else { [] }

  if @timeline.is_at_end() { @allocation() } else { Allocation.new(@timeline.now, []) }
}

pub fn App.additions(self) -> List<Addition> { trial.additions(@as_loaded.course, @course()) }

pub fn App.added_to(self, owner: Owner) -> Size {
  @course().limit_of(owner) - @as_loaded.course.limit_of(owner)
}

pub fn App.moves(self) -> List<Move> { trial.moves(@as_loaded, @timeline.whole) }

pub fn App.follow(edit self, student: StudentId) {
  (@followed, @tab) = (student, :students)
  @keep_followed_listed()
}

// The rows of the Students tab.
pub fn App.listed_students(self) -> List<StudentId> {
  if @is_narrowed { return @timeline.whole.unplaced() }
  List.filled_by(@course().students.size, student => StudentId(student))
}

pub fn App.toggle_left_out(edit self) {
  left_out = @timeline.whole.unplaced()
  if left_out.is_empty() {
    @notice = notices.nobody_left_out
    return
  }

  (@is_narrowed, @tab) = (not @is_narrowed, :students)
  if not left_out.any(student => @followed == student) { @followed = left_out[0] }
}

fn App.keep_followed_listed(edit self) {
  if @followed is some(student) and @timeline.whole.place_of(student) is not none {
    @is_narrowed = false
  }
}

pub fn students_named(course: Course, typed: Str) -> List<StudentId> {
  key = names.key(unicode.words(typed).join(" "))
  var found = List<StudentId>()
  for id, student in course.students {
    if names.key(student.name).contains(key) { found.push(id) }
  }

  found
}

// Offers the projects that have room, or says why the student can't be given one.
pub fn App.offer_places(edit self, student: StudentId) {
  course = @timeline.whole.course
  if @timeline.whole.place_of(student) is some(wish) {
    @notice = notices.already_matched(course, wish)
  } else if @all_by_hand.any(place => place.student == student) {
    @notice = notices.already_by_hand(course, student)
  } else if @allocation().offers().is_empty() {
    @notice = notices.nothing_to_offer
  } else {
    @timeline.go_to_end()
    @mode = :offering(student, 0)
  }
}

pub fn App.give(edit self, student: StudentId, project: ProjectId) {
  require every place in @all_by_hand { place.student != student }
  claim @all_by_hand == old @all_by_hand + [PlaceByHand { student, project }]
  claim identical(@timeline, old @timeline)

  place = PlaceByHand { student, project }
  @all_by_hand.push(place)
  @has_unsaved_by_hand = true
  @notice = notices.given(@course(), place)
}

pub fn App.take_back(edit self, student: StudentId) {
  claim @all_by_hand == (old @all_by_hand).filter(place => place.student != student)
  claim identical(@timeline, old @timeline)

  taken = @all_by_hand.first_where(place => place.student == student) else {
    @notice = notices.nothing_to_take_back(@course(), student)
    return
  }

  were_set_aside = @allocation().set_aside.map(aside => aside.place.student)
  @all_by_hand.retain(place => place.student != student)
  @has_unsaved_by_hand = true

  // The room that it leaves may go to a place that was set aside.
  allocation = @allocation()
  now_standing = were_set_aside.filter(other => allocation.by_hand_for(other) is not none)
  @notice = notices.taken_back(@course(), taken, now_standing)
}

pub fn App.add_place(edit self, owner: Owner) {
  claim @all_by_hand == old @all_by_hand
  spec before = old @course()
  claim if before.limit_of(owner) < before.students.size {
    @course().is_with_limit(before, owner, before.limit_of(owner) + 1) and @timeline.is_at_end()
  } else {
    identical(@timeline, old @timeline)
  }

  limit = @course().limit_of(owner)
  if limit >= @course().students.size {
    @notice = notices.has_room_for_all(@course(), owner)
  } else {
    @try_limit(owner, limit + 1)
  }
}

pub fn App.remove_place(edit self, owner: Owner) {
  claim @all_by_hand == old @all_by_hand
  spec before = old @course()
  claim if before.limit_of(owner) > @as_loaded.course.limit_of(owner) {
    @course().is_with_limit(before, owner, before.limit_of(owner) - 1) and @timeline.is_at_end()
  } else {
    identical(@timeline, old @timeline)
  }

  if @added_to(owner) == 0 {
    @notice = notices.nothing_to_remove(@course(), owner)
  } else {
    @try_limit(owner, @course().limit_of(owner) - 1)
  }
}

pub fn App.undo_additions(edit self) {
  claim @all_by_hand == old @all_by_hand
  claim if (old self).additions().is_empty() {
    identical(@timeline, old @timeline)
  } else {
    identical(@timeline.now, @as_loaded) and identical(@timeline.whole, @as_loaded)
  }

  if @additions().is_empty() { return }
  @rerun(@as_loaded.course)
  proof steps_lead_to_the_end(@timeline.whole, @as_loaded)
}

fn App.try_limit(edit self, owner: Owner, limit: Size) {
  var tried = copy @course()
  tried.set_limit(owner, limit)
  @rerun(Frozen.of(tried))
}

// Other limits give other applications, so the old position means nothing. The end is what she's
// asking about.
fn App.rerun(edit self, course: Frozen<Course>) {
  claim @timeline.whole.course == course and @timeline.is_at_end()

  @timeline = Timeline.new(course)
  @timeline.go_to_end()
  @keep_followed_listed()
  @notice = notices.after_trial(@as_loaded, @allocation(), @followed)
}
