// What the server saves, and the rules that it follows. Rows are held in memory, and each change is
// synced to a log on disk before the reply is sent.
import calls
import server/members
import server/private_rows { Private }
import server/saved_state
import server/store
import ../share/areas { Area }
import ../share/lottery { Urn }
import ../share/marks { Mark }
import ../share/paper { Details, Format, Topic }
import ../share/progress { Progress, Stage }
import ./area_list
import ./earlier_releases
import ./invariants
import ./roles { Role }
import ./rules

// A form shows the message that follows each `where`.
pub type UserName = Text
  where not it.is_blank() and it.char_count() <= 100, "Enter a name of up to 100 characters."

pub data Exam {
  professor_id: Text,
  code: Text,
  details: Details,
  format: Format,
  topics: List<Topic> = [],
  stage: Stage = :preparing,
} where stage is :preparing or format.drawn <= topics.size

// A whole list has these too, with no numbers.
pub fn Exam.areas_on_list(self) -> List<Area> {
  claim area_list.divide(result, @topics)

  earlier_releases.adjust_areas(self, area_list.of(@topics, @format.quotas))
}

// There are none if it draws from the whole list, where areas are only headings.
pub fn Exam.areas_in_draw(self) -> List<Area> {
  if @format.is_by_area() { @areas_on_list() } else { [] }
}

pub fn Exam.urns(self) -> List<Urn> {
  lottery.urns_for(@areas_in_draw(), @topics.size, @format.drawn)
}

pub fn Exam.areas_allow_start(self) -> Bool {
  not @format.is_by_area() or areas.fit(area_list.of(@topics, @format.quotas), @format)
}

pub fn Exam.is_full_draw(self, numbers: [Int]) -> Bool {
  claim result
    == (@is_from_list(numbers)
      and (every area in @areas_in_draw() { area.count_in(numbers) == area.drawn }))

  @is_from_list(numbers) and @areas_in_draw().all(area => area.count_in(numbers) == area.drawn)
}

pub fn Exam.is_from_list(self, numbers: [Int]) -> Bool {
  claim result
    == (numbers.size == @format.drawn
      and lottery.are_different(numbers)
      and (every number in numbers { 1 <= number <= @topics.size }))

  numbers.size == @format.drawn
    and lottery.are_different(numbers)
    and numbers.all(number => 1 <= number <= @topics.size)
}

pub fn Exam.meets_minimums(self, chosen: [Int]) -> Bool {
  claim result == (every area in @areas_in_draw() { area.count_in(chosen) >= area.minimum })

  areas.short_of(@areas_in_draw(), chosen).is_empty()
}

pub fn Exam.check_started(self) {
  if @stage is :preparing { fail calls.invalid("The exam hasn't started yet.") }
}

pub fn Exam.position_of(self, topic_id: Str) -> Int {
  @topics.find_where(topic => topic.id == topic_id)
    else fail calls.not_found("That topic is no longer on the list.")
}

pub data ExamIndexes { professor: store.Index<Text>, code: store.Index<Text> }

pub ExamIndexes is store.Indexes<Text, Exam> {
  fn add_keys(edit self, _id: Text, exam: Exam) {
    @professor.add(exam.professor_id)
    @code.add_unique(exam.code)
  }
}

// The ids of an exam and a student. All that's saved about their exam is under this key.
pub type SeatKey = (Text, Text)

// A student's place in an exam. The address tells the professor which Anna this is.
pub data Seat { email: Text, is_called: Bool = false, is_absent: Bool = false }
  where not (is_called and is_absent)

pub fn Seat.is_waiting(self) -> Bool { not @is_called and not @is_absent }

pub data SeatIndexes { student: store.Index<Text> }

pub SeatIndexes is store.Indexes<SeatKey, Seat> {
  fn add_keys(edit self, key: SeatKey, _seat: Seat) { @student.add(key.1) }
}

// The topics that a student has prepared. One that has since left the list counts for nothing.
pub data Ticks { topic_ids: List<Text> }

// The topics' numbers, in the order that they came. A list that's been drawn from never changes, so
// a number always means the same topic.
pub type Draw { pub readonly numbers: List<Int>, pub readonly made_at: Moment }

pub Draw is store.Row

// Other modules can only make a draw by calling this, and main.stet says who may.
pub fn Draw.new(numbers: List<Int>, made_at: Moment) -> Draw { Draw { numbers, made_at } }

pub fn Draw.allows(self, chosen: [Int], format: Format) -> Bool {
  claim result
    == (chosen.size == format.answered
      and lottery.are_different(chosen)
      and (every number in chosen { @numbers.has(number) }))

  chosen.size == format.answered
    and lottery.are_different(chosen)
    and chosen.all(number => @numbers.has(number))
}

// The numbers of the drawn topics that a student will answer.
pub data Choice { numbers: List<Int> }

pub fn Choice.is_covered_by(self, given: [Mark]) -> Bool {
  claim result
    == (given.size == @numbers.size
      and (every i in 0..given.size { given[i].number == @numbers[i] }))

  given.map(mark => mark.number) == @numbers
}

// It has a mark for each chosen topic, in the same order.
pub data MarkSheet { marks: List<Mark> }

pub type State {
  // By user id. Show these to others, and not email addresses.
  pub names: store.Table<Text, UserName> = store.Table(),
  pub exams: store.Table<Text, Exam, store.InMemory, ExamIndexes> = store.Table(),  // by id
  pub seats: store.Table<SeatKey, Seat, store.InMemory, SeatIndexes> = store.Table(),
  pub ticks: store.Table<SeatKey, Private<Ticks>> = store.Table(),
  pub draws: store.Table<SeatKey, Draw> = store.Table(),
  pub draw_names: store.Table<SeatKey, Text> = store.Table(),  // the student's, when they drew
  pub choices: store.Table<SeatKey, Choice> = store.Table(),
  pub marks: store.Table<SeatKey, Private<MarkSheet>> = store.Table(),
}

pub State is store.Tables

pub fn State.students_in(self, exam_id: Str) -> List<Text> {
  @seats.all().under(exam_id).keys().map(key => key.1)
}

// What the professor sees, and what namesakes are found by.
pub fn State.name_in_exam(self, key: SeatKey) -> Text {
  claim result == (@draw_names.row(key) else @names.row(key.1) else "")

  @draw_names.get(key) else @names.get(key.1) else ""
}

pub fn State.is_absent(self, key: SeatKey) -> Bool { @seats.get(key)?.is_absent == true }

// `visible_marks` is what the person who asks may see of the student's marks.
pub fn State.progress(self, key: SeatKey, visible_marks: [Mark]) -> Progress {
  if @is_absent(key) { return :absent }
  if marks.mean(visible_marks) is not none { return :marked }
  if @choices.has(key) { return :chosen }
  if @draws.has(key) { return :drawn }
  if @seats.get(key)?.is_called == true { :called } else { :waiting }
}

pub const database = saved_state.Database<State>.new()

// Users sign in with an email address that they've shown is theirs. Their session is in a cookie.
pub const store_options: saved_state.Options = saved_state.Options {
  members: members.Options {
    token_transport: :cookie,
    names: :confirmed_emails,
    // Any admin can demote or disable another, so that one who leaves can be removed.
    top_role: Role.admin.rank(),
  },
}

pub State is saved_state.Stored {
  keeps_members = true
  keeps_jobs = true
  staff_role = Role.professor.rank()  // The lowest rank for an export that takes `Staff`.

  // This runs after every change, whichever mutation, job or sign-up made it. If a rule is broken,
  // nothing is saved. Each `proved require` says that no mutation can break that rule.
  fn rules(before: State, after: State, edit tx: saved_state.Tx) {
    // A new table won't compile until it's listed here, so that it isn't left without a rule.
    State {
      names: _,
      exams: _,
      seats: _,
      ticks: _,
      draws: _,
      draw_names: _,
      choices: _,
      marks: _,
    } = after

    kept_names =
      tx.keeps_rule("only staff can set someone else's name", rules.own_names(before, after, tx))
    proved require kept_names

    kept_legible = tx.keeps_rule(
      "a new name shows something, and has no direction mark",
      rules.legible_names(before, after),
    )
    proved require kept_legible

    kept_own_exams = tx.keeps_rule(
      "only a professor sets an exam, and only they can change it",
      rules.own_exams(before, after, tx),
    )
    proved require kept_own_exams

    kept_seats = tx.keeps_rule(
      "a student joins by themselves, and only they or the professor can undo that",
      rules.own_seats(before, after, tx),
    )
    proved require kept_seats

    kept_calls = tx.keeps_rule(
      "only the professor calls a student in",
      rules.called_by_professor(before, after, tx),
    )
    proved require kept_calls

    kept_absences = tx.keeps_rule(
      "only the professor records a student as absent, or ends that",
      rules.absent_by_professor(before, after, tx),
    )
    proved require kept_absences

    kept_while_absent = tx.keeps_rule(
      "an absent student doesn't draw, and isn't marked",
      rules.no_oral_while_absent(before, after),
    )
    proved require kept_while_absent

    kept_paper = tx.keeps_rule(
      "the topics and the numbers don't change while an exam is under way",
      rules.fixed_paper(before, after),
    )
    proved require kept_paper

    kept_topics = tx.keeps_rule(
      "no topic is put on a list twice, and no exam starts with one that is",
      rules.different_topics(before, after),
    )
    proved require kept_topics

    kept_areas = tx.keeps_rule(
      "an exam by area only starts if its numbers fit its list",
      rules.fitting_areas(before, after),
    )
    proved require kept_areas

    kept_ticks =
      tx.keeps_rule("nobody else can change a student's ticks", rules.own_ticks(before, after, tx))
    proved require kept_ticks

    kept_draws =
      tx.keeps_rule("a draw is never changed or removed", rules.final_draws(before, after))
    proved require kept_draws

    kept_fair_draws = tx.keeps_rule(
      "a student who is called in draws for themselves, and gets the right number of different topics",
      rules.full_draws(before, after, tx),
    )
    proved require kept_fair_draws

    kept_draw_names = tx.keeps_rule(
      "a draw is saved with its student's name, which is never changed or removed",
      rules.final_draw_names(before, after),
    )
    proved require kept_draw_names

    kept_after_draw = tx.keeps_rule(
      "once a student has drawn, their seat stays and the exam can't go back to preparing",
      rules.no_way_back(before, after),
    )
    proved require kept_after_draw

    kept_choices = tx.keeps_rule(
      "a student chooses once, and chooses the right number of their own drawn topics",
      rules.own_choices(before, after, tx),
    )
    proved require kept_choices

    kept_minimums =
      tx.keeps_rule("a choice meets every area's minimum", rules.met_minimums(before, after))
    proved require kept_minimums

    kept_marks = tx.keeps_rule(
      "only the professor marks a student, on the topics that they chose and on the exam's scale",
      rules.fair_marks(before, after, tx),
    )
    proved require kept_marks
  }

  // These are about the rows themselves, so a release also tests them on all that it starts with.
  fn invariants(before: State, after: State, edit checks: saved_state.Checks) {
    kept_ids = checks.keeps_rule(
      "an exam has up to 300 topics, and no two have the same id",
      invariants.different_ids(before, after),
    )
    proved require kept_ids

    kept_owners = checks.keeps_rule(
      "seats and ticks belong to an exam, and go when it does",
      invariants.nothing_left_over(before, after),
    )
    proved require kept_owners

    kept_draws = checks.keeps_rule(
      "a draw is a full one from the list of an exam that has started",
      invariants.fitting_draws(before, after),
    )
    proved require kept_draws

    // That only looks at new draws. This says that no change to an exam spoils an old
    // one.
    proved require if invariants.all_draws_fit(before) and checks.have_passed() {
      invariants.all_draws_fit(after)
    }
  }
}
