// Brings students into an exam, and takes them through it.
import calls { Edit }
import server/scenarios { TestClient }
import ../../share/marks { Mark, Points }
import ../../share/paper { Format }
import ../exam_day
import ../marking
import ../orals
import ../roster { Candidate }
import ../seats
import ../study
import ./accounts { joined, professor, rename }
import ./exam_setup { code_of, five_topics, set_exam, set_exam_by_area }

// Creates a student who has joined the exam, and returns them with their id.
pub fn enrolled(owner: TestClient, exam_id: Str, name: Str) -> (TestClient, Text) {
  student = joined(name)
  _ = student.send(Server.seats.join(code_of(owner, exam_id)))
  listed = owner.send(Server.roster.list(exam_id))
  (student, copy (listed.first_where(it => it.name == name) else panic("not listed")).id)
}

// A student whose address begins with `login`.
pub fn enrolled_as(owner: TestClient, id: Str, login: Str, name: Str) -> (TestClient, Text) {
  (student, student_id) = enrolled(owner, id, login)
  rename(student, name)
  (student, student_id)
}

// Noether's exam and its people. Each classmate is under their login, with their id.
pub data Room {
  id: Text,
  noether: TestClient,
  lise: TestClient,
  lise_id: Text,
  classmates: Map<Text, (TestClient, Text)> = Map(),
}

// The exam has started, and Lise has been called in.
pub fn room(lines: Str = five_topics, format: Format = Format {}) -> Room {
  noether = professor()
  open_room(noether, set_exam(noether, lines, format))
}

pub fn room_by_area(answered: Int = 4) -> Room {
  noether = professor()
  open_room(noether, set_exam_by_area(noether, answered: answered))
}

pub fn open_room(noether: TestClient, id: Str) -> Room {
  (lise, lise_id) = enrolled(noether, id, "lise")
  noether.send(Server.exam_day.start(id))
  noether.send(Server.exam_day.call(id, lise_id, true))
  Room { id, noether, lise, lise_id }
}

// The exam has started, and everyone is waiting. Each of the `others` is a login and a name.
pub fn waiting_room(lises_name: Str, others: [(Str, Str)], lines: Str = five_topics) -> Room {
  noether = professor()
  id = set_exam(noether, lines)
  (lise, lise_id) = enrolled_as(noether, id, "lise", lises_name)
  var classmates = Map<Text, (TestClient, Text)>()
  for (login, name) in others { classmates[login] = enrolled_as(noether, id, login, name) }
  noether.send(Server.exam_day.start(id))
  Room { id, noether, lise, lise_id, classmates }
}

// One column of the professor's list of students, in the order that they signed up.
pub fn column<T: Owned>(owner: TestClient, id: Str, cell: fn(Candidate) -> T) -> List<T> {
  owner.send(Server.roster.list(id)).map(cell)
}

// Of `four_fields`, that's 4, 1, 4 and 2 topics.
pub const lises_ticks: List<Int> = [1, 2, 3, 5, 7, 11, 12, 13, 14, 17, 18]

pub fn tick_all(student: TestClient, id: Str, numbers: [Int]) {
  listed = student.send(Server.study.exam(id)).topics
  for number in numbers {
    student.send(Server.study.tick(id, listed[number - 1].id, true))
  }
}

pub fn drawn_by(student: TestClient, id: Str) -> List<Int> {
  student.send(Server.study.exam(id)).draw?.numbers else []
}

// The student draws, and chooses their first two topics. Returns those topics' numbers.
pub fn sit(student: TestClient, id: Str) -> List<Int> {
  student.send(Server.orals.draw(id))
  chosen = drawn_by(student, id)[..2].list()
  student.send(Server.orals.choose(id, chosen))
  chosen
}

// The call that gives a student these points, in the order of their chosen topics.
pub fn giving_marks(
  owner: TestClient,
  id: Str,
  student_id: Str,
  points: [Points?],
) -> calls.ExportCall<List<Mark>> {
  was = owner.send(Server.roster.one(id, student_id)).marks
  var sheet = copy was
  for at, given in points { sheet[at].points = given }
  Server.marking.save(id, student_id, Edit.of(was, sheet))
}
