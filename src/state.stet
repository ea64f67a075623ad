// What the server saves. Rows are held in memory, and each change is synced to a log on disk before
// the reply is sent.
import calls
import server/members
import server/private_rows { Private }
import server/saved_state
import server/store
import ../share/areas { Area }
import ../share/lottery { Urn }
import ../share/marks { Mark }
import ../share/paper { Details, Format, Topic }
import ../share/progress { Progress, Stage }
import ./area_list
import ./earlier_releases
import ./invariants
import ./roles { Role }
import ./rules

part exam_logic, rule_list

// A form shows the message that follows each `where`.
pub type UserName = Text
  where not it.is_blank() and it.char_count() <= 100, "Enter a name of up to 100 characters."

pub data Exam {
  professor_id: Text,
  code: Text,
  details: Details,
  format: Format,
  topics: List<Topic> = [],
  stage: Stage = :preparing,
} where stage is :preparing or format.drawn <= topics.size

pub data ExamIndexes { professor: store.Index<Text>, code: store.Index<Text> }

pub ExamIndexes is store.Indexes<Text, Exam> {
  fn add_keys(edit self, _id: Text, exam: Exam) {
    @professor.add(exam.professor_id)
    @code.add_unique(exam.code)
  }
}

// The ids of an exam and a student. All that's saved about their exam is under this key.
pub type SeatKey = (Text, Text)

// A student's place in an exam. The address tells the professor which Anna this is.
pub data Seat { email: Text, is_called: Bool = false, is_absent: Bool = false }
  where not (is_called and is_absent)

pub fn Seat.is_waiting(self) -> Bool { not @is_called and not @is_absent }

pub data SeatIndexes { student: store.Index<Text> }

pub SeatIndexes is store.Indexes<SeatKey, Seat> {
  fn add_keys(edit self, key: SeatKey, _seat: Seat) { @student.add(key.1) }
}

// The topics that a student has prepared. One that has since left the list counts for nothing.
pub data Ticks { topic_ids: List<Text> }

// The topics' numbers, in the order that they came. A list that's been drawn from never changes, so
// a number always means the same topic.
pub type Draw { pub readonly numbers: List<Int>, pub readonly made_at: Moment }

pub Draw is store.Row

// Other modules can only make a draw by calling this, and main.stet says who may.
pub fn Draw.new(numbers: List<Int>, made_at: Moment) -> Draw { Draw { numbers, made_at } }

// The numbers of the drawn topics that a student will answer.
pub data Choice { numbers: List<Int> }

// It has a mark for each chosen topic, in the same order.
pub data MarkSheet { marks: List<Mark> }

pub type State {
  // Each account's name, by user id. In an exam, a professor sees `name_in_exam` instead.
  pub names: store.Table<Text, UserName> = store.Table(),
  pub exams: store.Table<Text, Exam, store.InMemory, ExamIndexes> = store.Table(),  // by id
  pub seats: store.Table<SeatKey, Seat, store.InMemory, SeatIndexes> = store.Table(),
  pub ticks: store.Table<SeatKey, Private<Ticks>> = store.Table(),
  pub draws: store.Table<SeatKey, Draw> = store.Table(),
  pub draw_names: store.Table<SeatKey, Text> = store.Table(),  // the student's, when they drew
  pub choices: store.Table<SeatKey, Choice> = store.Table(),
  pub marks: store.Table<SeatKey, Private<MarkSheet>> = store.Table(),
}

pub State is store.Tables

pub fn State.students_in(self, exam_id: Str) -> List<Text> {
  @seats.all().under(exam_id).keys().map(key => key.1)
}

// What the professor sees, and what namesakes are found by.
pub fn State.name_in_exam(self, key: SeatKey) -> Text {
  claim result == (@draw_names.row(key) else @names.row(key.1) else "")

  @draw_names.get(key) else @names.get(key.1) else ""
}

pub fn State.is_absent(self, key: SeatKey) -> Bool { @seats.get(key)?.is_absent == true }

// `visible_marks` is what the person who asks may see of the student's marks.
pub fn State.progress(self, key: SeatKey, visible_marks: [Mark]) -> Progress {
  if @is_absent(key) { return :absent }
  if marks.mean(visible_marks) is not none { return :marked }
  if @choices.has(key) { return :chosen }
  if @draws.has(key) { return :drawn }
  if @seats.get(key)?.is_called == true { :called } else { :waiting }
}

pub const database = saved_state.Database<State>.new()

// Users sign in with an email address that they've shown is theirs. Their session is in a cookie.
pub const store_options: saved_state.Options = saved_state.Options {
  members: members.Options {
    token_transport: :cookie,
    names: :confirmed_emails,
    // Any admin can demote or disable another, so that one who leaves can be removed.
    top_role: Role.admin.rank(),
  },
}
