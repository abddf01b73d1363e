// The state of the interface, and what the coordinator can do to it.
import unicode
import ./allocation { Allocation, PlaceByHand, set_aside_of, standing_of }
import ./course { Course, Owner, ProjectId, StudentId }
import ./matching { Matching, steps_lead_to_the_end }
import ./names
import ./timeline { Timeline }
import ./trial { Addition, Move }
import ./wording { brief }

// The latest application is cut short if it would leave the tab fewer than `min_rows`.
pub table Tab | key: Char | title: Str | min_rows: Size | keys: Str {
  students    | '1'       | "Students" | 10             | "↑↓ follow  Tab other panel"
  places      | '2'       | "Places"   | 8              | "+/- try a place  Enter holders"
  log         | '3'       | "Log"      | 8              | "↑↓ go to"
  trial       | '4'       | "Trial"    | 13             | "Enter follow  u undo added"
}

pub data Search { typed: Text = "", selected: Size = 0 }

// What has the keys: the tabs, or something that's been opened over them.
pub type Mode =
  | browsing
  | reading_letter
  | confirming_save
  | confirming_quit
  | finding(Search)
  | listing_holders(Owner)
  | offering(StudentId, selected: Size)

pub type App {
  pub readonly as_loaded: Frozen<Matching>,  // The result without any added places.
  pub timeline: Timeline,
  // in order, whether or not they stand
  pub readonly all_by_hand: List<PlaceByHand> = [],
  pub has_unsaved_by_hand: Bool = false,  // since loading or the last save
  pub followed: StudentId?,               // This is none only if there are no students.

  // Whether the Students tab lists just those who are left out. `followed` is then one of them.
  pub readonly is_narrowed: Bool = false,
  pub mode: Mode = :browsing,
  pub tab: Tab = :students,
  pub selected_owner: Size = 0,  // a position in the course's `owners()`
  pub selected_move: Size = 0,
  pub selected_set_aside: Size = 0,
  pub notice: Text = "",  // It's shown until the next key.
}
  // A trial is always compared with the end of the run that was loaded.
  claim @as_loaded.is_on_the_run() and @as_loaded.is_finished()
  claim every method { identical(@as_loaded, old @as_loaded) }
  claim @all_by_hand.all_distinct(place => place.student)

pub fn App.new(take course: Course, take all_by_hand: List<PlaceByHand> = []) -> App {
  proved require all_by_hand.all_distinct(place => place.student)
  claim result.all_by_hand == old all_by_hand
  claim result.as_loaded.course.value == old course and result.course() == old course

  followed: StudentId? = if course.students.is_empty() { none } else { 0 }
  timeline = Timeline.new(Frozen.of(course))
  notice = warnings(Allocation.new(timeline.whole, all_by_hand))
  App { as_loaded: timeline.whole, timeline, all_by_hand, followed, notice }
}

fn warnings(allocation: Allocation) -> Text {
  lines_of([
    set_aside_warning(allocation),
    no_wishes_warning(allocation),
    unranked_warning(allocation.matching.course),
  ])
}

fn lines_of(texts: [Text]) -> Text { texts.filter(text => not text.is_empty()).join("\n") }

// The warnings may have five names between them, and all have to fit on the first screen.
fn in_warning(name: Str) -> Text { unicode.truncate(name, 40) }

fn set_aside_warning(allocation: Allocation) -> Text {
  if allocation.set_aside.is_empty() { return "" }
  "{wording.set_aside_count(allocation.set_aside.size)}. The Trial tab says why."
}

// A row that's typed with another separator is read as one long name, which she'll see here.
fn no_wishes_warning(allocation: Allocation) -> Text {
  course = allocation.matching.course
  without = course.students.filter(student => student.wishes.is_empty())
  if without.is_empty() { return "" }
  examples = without.first_items(3).map(student => "\"{in_warning(student.name)}\"").join(", ")
  more = if without.size > 3 { " and others" } else { "" }
  has_place =
    allocation.standing_by_hand.any(place => course.students[place.student].wishes.is_empty())
  source = if has_place { " from the matching" } else { "" }
  "{without.size.with_noun("student has", "students have")} no wishes ({examples}{more}), and will get no place{source}."
}

// The order of the class list can decide these wishes, which she may not have meant it to.
fn unranked_warning(course: Course) -> Text {
  unranked = course.students.flat_map(student => student.wishes.filter(wish => wish.rank is none))
  first = unranked.first() else return ""
  supervisor = in_warning(course.supervisor_name_for(first.project))
  example = "{supervisor} didn't rank {in_warning(course.student_name(first.student))}"
  "{unranked.size.with_noun("wish has", "wishes have")} no rank ({example}). Unranked students come last, in the order of students.csv."
}

// The course with any added places.
pub fn App.course(self) -> read Course { @timeline.whole.course.value }

// The end of the run, with the places by hand. It's worked out afresh, so call it once for a whole
// table.
pub fn App.allocation(self) -> Allocation {
  claim identical(result.matching, @timeline.whole)
  claim result.standing_by_hand == standing_of(@timeline.whole, @all_by_hand)
  claim result.set_aside == set_aside_of(@timeline.whole, @all_by_hand)

  Allocation.new(@timeline.whole, @all_by_hand)
}

// The step on the screen. Places by hand come after the last application.
pub fn App.shown(self) -> Allocation {
  claim identical(result.matching, @timeline.now)
  claim result.standing_by_hand
    == if @timeline.is_at_end() { standing_of(@timeline.whole, @all_by_hand) } else { [] }

  if @timeline.is_at_end() { @allocation() } else { Allocation.new(@timeline.now, []) }
}

pub fn App.additions(self) -> List<Addition> { trial.additions(@as_loaded.course, @course()) }

pub fn App.added_to(self, owner: Owner) -> Size {
  @course().limit_of(owner) - @as_loaded.course.limit_of(owner)
}

pub fn App.moves(self) -> List<Move> { trial.moves(@as_loaded, @timeline.whole) }

pub fn App.follow(edit self, student: StudentId) {
  (@followed, @tab) = (student, :students)
  @keep_followed_listed()
}

// The rows of the Students tab.
pub fn App.listed_students(self) -> List<StudentId> {
  if @is_narrowed { return @timeline.whole.unplaced() }
  List.filled_by(@course().students.size, student => StudentId(student))
}

pub fn App.toggle_left_out(edit self) {
  left_out = @timeline.whole.unplaced()
  if left_out.is_empty() {
    @notice = "The matching leaves nobody out."
    return
  }

  (@is_narrowed, @tab) = (not @is_narrowed, :students)
  if not left_out.any(student => @followed == student) { @followed = left_out[0] }
}

fn App.keep_followed_listed(edit self) {
  if @followed is some(student) and @timeline.whole.place_of(student) is not none {
    @is_narrowed = false
  }
}

pub fn students_named(course: Course, typed: Str) -> List<StudentId> {
  key = names.key(unicode.words(typed).join(" "))
  var found = List<StudentId>()
  for id, student in course.students {
    if names.key(student.name).contains(key) { found.push(id) }
  }

  found
}

// Offers the projects that have room, or says why the student can't be given one.
pub fn App.offer_places(edit self, student: StudentId) {
  course = @timeline.whole.course
  name = brief(course.student_name(student))
  if @timeline.whole.place_of(student) is some(wish) {
    @notice =
      "{name} has a matched place in the end, on {brief(course.project_name(wish.project))}."
  } else if @all_by_hand.any(place => place.student == student) {
    @notice = "{name} already has a place by hand. Press x to take it back."
  } else if @allocation().offers().is_empty() {
    @notice = "Nothing has room under both its own and its supervisor's limit."
  } else {
    @timeline.go_to_end()
    @mode = :offering(student, 0)
  }
}

pub fn App.give(edit self, student: StudentId, project: ProjectId) {
  require every place in @all_by_hand { place.student != student }
  claim @all_by_hand == old @all_by_hand + [PlaceByHand { student, project }]
  claim identical(@timeline, old @timeline)

  @all_by_hand.push(PlaceByHand { student, project })
  @has_unsaved_by_hand = true
  name = brief(@course().student_name(student))
  @notice = "{name} has {brief(@course().project_name(project))}, by hand."
}

pub fn App.take_back(edit self, student: StudentId) {
  claim @all_by_hand == (old @all_by_hand).filter(place => place.student != student)
  claim identical(@timeline, old @timeline)

  name = brief(@course().student_name(student))
  at = @all_by_hand.find_where(place => place.student == student) else {
    @notice = "{name} has no place by hand to take back."
    return
  }

  title = brief(@course().project_name(@all_by_hand[at].project))
  @notice = "{name}'s place by hand on {title} is taken back."
  was_set_aside = @allocation().set_aside
  @all_by_hand.retain(place => place.student != student)
  @has_unsaved_by_hand = true

  // The room that it leaves may go to a place that was set aside.
  allocation = @allocation()
  for aside in was_set_aside {
    if allocation.by_hand_for(aside.place.student) is not none {
      @notice.add(" {brief(@course().student_name(aside.place.student))}'s now stands.")
    }
  }
}

pub fn App.add_place(edit self, owner: Owner) {
  claim @all_by_hand == old @all_by_hand
  spec before = old @course()
  claim if before.limit_of(owner) < before.students.size {
    @course().is_with_limit(before, owner, before.limit_of(owner) + 1) and @timeline.is_at_end()
  } else {
    identical(@timeline, old @timeline)
  }

  limit = @course().limit_of(owner)
  if limit >= @course().students.size {
    @notice = "{brief(@course().name_of(owner))} already has room for the whole class."
  } else {
    @try_limit(owner, limit + 1)
  }
}

pub fn App.remove_place(edit self, owner: Owner) {
  claim @all_by_hand == old @all_by_hand
  spec before = old @course()
  claim if before.limit_of(owner) > @as_loaded.course.limit_of(owner) {
    @course().is_with_limit(before, owner, before.limit_of(owner) - 1) and @timeline.is_at_end()
  } else {
    identical(@timeline, old @timeline)
  }

  if @added_to(owner) == 0 {
    @notice = "{brief(@course().name_of(owner))} has no added place to take away."
  } else {
    @try_limit(owner, @course().limit_of(owner) - 1)
  }
}

pub fn App.undo_additions(edit self) {
  claim @all_by_hand == old @all_by_hand
  claim if (old self).additions().is_empty() {
    identical(@timeline, old @timeline)
  } else {
    identical(@timeline.now, @as_loaded) and identical(@timeline.whole, @as_loaded)
  }

  if @additions().is_empty() { return }
  @rerun(@as_loaded.course)
  proof steps_lead_to_the_end(@timeline.whole, @as_loaded)
}

fn App.try_limit(edit self, owner: Owner, limit: Size) {
  var tried = copy @course()
  tried.set_limit(owner, limit)
  @rerun(Frozen.of(tried))
}

// Other limits give other applications, so the old position means nothing. The end is what she's
// asking about.
fn App.rerun(edit self, course: Frozen<Course>) {
  claim @timeline.whole.course == course and @timeline.is_at_end()

  @timeline = Timeline.new(course)
  @timeline.go_to_end()
  @keep_followed_listed()
  @notice = lines_of([@trial_result(), set_aside_warning(@allocation())])
}

fn App.trial_result(self) -> Text {
  added = @additions()
  if added.is_empty() { return "The limits are as they were loaded." }

  moves = @moves()
  overall = "With {wording.brief_additions(@course(), added)}: {trial.summary(moves)}"
  student = @followed else return overall
  if moves.is_empty() { return overall }

  name = brief(@course().student_name(student))
  move =
    moves.first_where(each => each.student == student) else return "{overall} {name} doesn't move."
  (from, to) = (wording.place(@course(), move.from), wording.place(@course(), move.to))
  "{overall} {name}: {brief(from)} → {brief(to)}."
}
