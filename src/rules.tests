// These tests break each rule on purpose. The mutations never do, so nothing else would notice if a
// rule were weakened or removed.
import server/private_rows { Private }
import ../share/marks { Mark, Points }
import ../share/paper { Format, Quota, Topic, Wording }
import ./invariants
import ./state { Choice, Draw, Exam, MarkSheet, Seat, Ticks }
import ./helpers/exam_setup { details_on }

fn sample_exam(professor_id: Str = "noether") -> Exam {
  topics = ["a", "b", "c", "d", "e"].map(id => Topic { id, wording: Wording { title: id } })
  details = details_on("2027-06-01")
  Exam { professor_id, code: professor_id, details, format: Format {}, topics, stage: :examining }
}

// Noether has started the exam "qm", which Lise has joined. Wu has been called in, Bose has
// drawn, and Lev has chosen too. Paul is absent. Lise is also preparing for Dirac's exam, which is
// "later".
fn sample_state() -> State {
  var sample = State {}
  sample.exams.insert("qm", sample_exam())
  sample.exams.insert("later", Exam { ..sample_exam("dirac"), code: "later", stage: :preparing })
  for exam_id in ["qm", "later"] {
    sample.seats.insert((exam_id, "lise"), Seat { email: "" })
    sample.ticks.insert((exam_id, "lise"), Private("lise", Ticks { topic_ids: ["a"] }))
  }

  for id in ["wu", "bose", "lev"] {
    sample.seats.insert(("qm", id), Seat { email: "", is_called: true })
  }

  sample.seats.insert(("qm", "paul"), Seat { email: "", is_absent: true })
  for id in ["lise", "wu", "bose", "lev", "paul"] { sample.names.insert(id, id) }
  for id in ["bose", "lev"] { add_draw(edit sample, id, [4, 1, 2]) }
  sample.choices.insert(("qm", "lev"), Choice { numbers: [4, 2] })
  sample
}

fn draw_of(numbers: List<Int>) -> Draw { Draw(numbers, Moment.epoch()) }

fn add_draw(edit db: State, student_id: Str, numbers: List<Int>) {
  db.draws.put(("qm", student_id), draw_of(numbers))
  db.draw_names.put(("qm", student_id), student_id)
}

// Noether and Dirac are professors, and everyone else is a student.
fn first_broken_rule(user_id: Str, make_edit: fn(edit State)) -> Text? {
  first_broken_in(sample_state(), user_id, make_edit)
}

fn first_broken_in(before: State, user_id: Str, make_edit: fn(edit State)) -> Text? {
  role = if user_id is "noether" | "dirac" { Role.professor } else { Role.student }
  var after = copy before, tx = saved_state.fake_tx(user_id, Moment.epoch(), role.rank())
  make_edit(edit after)
  saved_state.run_rules(before, after, edit tx)
  tx.broken_rule.map(broken => "{broken.text()}")
}

fn is_allowed(user_id: Str, make_edit: fn(edit State)) -> Bool {
  first_broken_rule(user_id, make_edit) is none
}

test "only staff can set someone else's name" {
  expect is_allowed(each("lise", "noether"), db => db.names.put("lise", "Lise"))
  expect not is_allowed("max", db => db.names.put("lise", "Lise"))
}

test "a new name shows something, and has no direction mark" {
  for name in [
    "\u{2800}",
    "\u{200b} \u{1}",
    "\u{202a}Li",
    "Li\u{202e}",
    "L\u{2066}i",
    "Li\u{2069}",
  ] {
    expect first_broken_rule("lise", db => db.names.put("lise", name))
      == "a new name shows something, and has no direction mark"
  }

  for name in ["量", "-", "ليز\u{200f}", "Li\u{202f}Se", "Li\u{2065}", "Li\u{206a}"] {
    expect is_allowed("lise", db => db.names.put("lise", name))
  }
}

test "only a professor sets an exam, and only they can change it" {
  expect is_allowed("dirac", db => db.exams.put("new", sample_exam("dirac")))
  expect not is_allowed("lise", db => db.exams.put("new", sample_exam("lise")))
  expect not is_allowed("dirac", db => db.exams.put("new", sample_exam("noether")))
  expect not is_allowed("dirac", db => db.exams.put("qm", sample_exam("dirac")))
  expect first_broken_rule("dirac", db => db.exams.remove("qm"))
    == "only a professor sets an exam, and only they can change it"
}

test "a student joins by themselves, and only they or the professor can undo that" {
  seat = Seat { email: "" }
  expect is_allowed("max", db => db.seats.put(("qm", "max"), seat))
  expect not is_allowed("max", db => db.seats.put(("nothing", "max"), seat))
  expect not is_allowed("noether", db => db.seats.put(("qm", each("max", "noether")), seat))
  expect is_allowed(each("lise", "noether"), db => db.seats.remove(("qm", "lise")))
  expect not is_allowed(each("max", "dirac"), db => db.seats.remove(("qm", "lise")))
}

test "nobody else can change a student's ticks" {
  blank = Ticks { topic_ids: [] }
  expect is_allowed("lise", db => db.ticks.put(("qm", "lise"), Private("lise", blank)))
  expect not is_allowed("lise", db => db.ticks.put(("qm", "lise"), Private("noether", blank)))
  other = each("max", "noether")
  expect not is_allowed(other, db => db.ticks.put(("qm", "lise"), Private(other, blank)))
  expect not is_allowed(other, db => db.ticks.remove(("qm", "lise")))
}

test "only the professor calls a student in" {
  called = Seat { email: "", is_called: true }
  expect is_allowed("noether", db => db.seats.put(("qm", "lise"), called))
  student = each("lise", "max")
  expect not is_allowed(student, db => db.seats.put(("qm", student), called))
}

test "only the professor records a student as absent, or ends that" {
  user_id = each("noether", "dirac", "lise", "paul")
  (absent, waiting) = (Seat { email: "", is_absent: true }, Seat { email: "" })
  is_professor = user_id == "noether"
  expect is_allowed(user_id, db => db.seats.put(("qm", "lise"), absent)) == is_professor
  expect is_allowed(user_id, db => db.seats.put(("qm", "paul"), waiting)) == is_professor
  expect is_allowed(user_id, db => db.seats.remove(("qm", "paul"))) == is_professor
  expect not is_allowed("max", db => db.seats.put(("qm", "max"), absent))
}

test "an absent student doesn't draw, and isn't marked" {
  rule = "an absent student doesn't draw, and isn't marked"
  expect first_broken_rule("paul", db => add_draw(edit db, "paul", [5, 1, 3])) == rule

  var before = sample_state()
  before.seats.put(("qm", "lev"), Seat { email: "", is_absent: true })
  sheet = Private("lev", MarkSheet { marks: [4, 2].map(number => Mark { number }) })
  expect first_broken_in(before, "noether", db => db.marks.put(("qm", "lev"), sheet)) == rule
}

fn edit_exam(edit db: State, change: fn(edit Exam)) { _ = db.exams.update("qm", change) }

test "the topics and the numbers don't change while an exam is under way" {
  expect is_allowed("noether", db => edit_exam(edit db, exam => { exam.details.notes = "Room 12" }))
  expect not is_allowed("noether", db => edit_exam(edit db, exam => exam.topics.reverse()))
  expect not is_allowed("noether", db => edit_exam(edit db, exam => { exam.format.drawn = 4 }))
  expect first_broken_rule("noether", db => db.exams.remove("qm"))
    == "the topics and the numbers don't change while an exam is under way"
}

// Topics 1 and 4 are in Optics, and the rest are in Matter.
fn exam_by_area(optics_drawn: Int = 1) -> Exam {
  var exam = sample_exam()
  for at in 0..5 {
    exam.topics[at].wording.area = if at % 3 == 0 { "Optics" } else { "Matter" }
  }

  quotas: List<Quota> = [
    Quota { area: "Optics", drawn: optics_drawn, minimum: 1 },
    Quota { area: "Matter", drawn: 2, minimum: 0 },
  ]

  Exam { ..exam, code: "areas", format: Format { drawn: optics_drawn + 2, quotas } }
}

test "an exam by area only starts if its numbers fit its list" {
  expect is_allowed("noether", db => db.exams.put("new", exam_by_area(optics_drawn: 2)))
  too_many = exam_by_area(optics_drawn: 3)
  expect is_allowed("noether", db => db.exams.put("new", Exam { ..too_many, stage: :preparing }))
  expect first_broken_rule("noether", db => db.exams.put("new", too_many))
    == "an exam by area only starts if its numbers fit its list"
}

test "no exam starts with two areas that only an earlier release told apart" {
  var exam = exam_by_area()
  for edit listed in exam.topics {
    listed.wording.area = if listed.wording.area == "Optics" { "Işık" } else { "IŞIK" }
  }

  (exam.format.quotas[0].area, exam.format.quotas[1].area) = ("Işık", "IŞIK")

  // The second pair of totals is what the first area's numbers would make by themselves.
  (drawn, answered) = each((3, 2), (1, 1))
  exam.format = Format { ..exam.format, drawn, answered }
  expect first_broken_rule("noether", db => db.exams.put("new", exam))
    == "an exam by area only starts if its numbers fit its list"
}

test "a draw is never changed or removed" {
  anyone = each("bose", "noether")
  expect not is_allowed(anyone, db => db.draws.put(("qm", "bose"), draw_of([1, 2, 3])))
  expect not is_allowed(anyone, db => db.draws.remove(("qm", "bose")))
}

test "a student who is called in draws for themselves, and gets the right number of different topics" {
  expect is_allowed("wu", db => add_draw(edit db, "wu", [5, 1, 3]))
  expect not is_allowed("noether", db => add_draw(edit db, "wu", [5, 1, 3]))
  expect not is_allowed("lise", db => add_draw(edit db, "lise", [5, 1, 3]))
  bad_draws: List<List<Int>> = [[1, 2], [1, 2, 3, 4], [1, 2, 1], [0, 1, 2], [1, 2, 6]]
  for numbers in bad_draws {
    expect not is_allowed("wu", db => add_draw(edit db, "wu", numbers))
  }
}

test "a draw is saved with its student's name, which is never changed or removed" {
  rule = "a draw is saved with its student's name, which is never changed or removed"
  wu: state.SeatKey = ("qm", "wu")
  bose: state.SeatKey = ("qm", "bose")
  expect first_broken_rule("wu", db => db.draws.put(wu, draw_of([5, 1, 3]))) == rule
  expect first_broken_rule("wu", db => db.draw_names.put(wu, "wu")) == rule
  expect first_broken_rule("wu", db => {
    add_draw(edit db, "wu", [5, 1, 3])
    db.draw_names.put(wu, "lise")
  }) == rule

  anyone = each("bose", "noether")
  expect first_broken_rule(anyone, db => db.draw_names.put(bose, "lise")) == rule
  expect first_broken_rule(anyone, db => db.draw_names.remove(bose)) == rule
}

test "once a student has drawn, their seat stays and the exam can't go back to preparing" {
  expect not is_allowed(each("bose", "noether"), db => db.seats.remove(("qm", "bose")))
  expect not is_allowed("noether", db => edit_exam(edit db, exam => { exam.stage = :preparing }))
}

fn may_choose(user_id: Str, student_id: Str, numbers: List<Int>) -> Bool {
  is_allowed(user_id, db => db.choices.put(("qm", student_id), Choice { numbers }))
}

test "a student chooses once, and chooses the right number of their own drawn topics" {
  expect may_choose("bose", "bose", [1, 4]) and not may_choose("noether", "bose", [1, 4])
  expect not may_choose("bose", "bose", [1]) and not may_choose("bose", "bose", [1, 2, 4])
  expect not may_choose("bose", "bose", [1, 1]) and not may_choose("bose", "bose", [1, 3])
  expect not may_choose("wu", "wu", [1, 4]) and not may_choose("lev", "lev", [1, 4])
  expect not is_allowed("lev", db => db.choices.remove(("qm", "lev")))
}

fn is_allowed_by_area(user_id: Str, make_edit: fn(edit State)) -> Bool {
  var before = sample_state()
  before.exams.put("qm", exam_by_area())
  before.draws.put(("qm", "bose"), draw_of([4, 2, 3]))
  first_broken_in(before, user_id, make_edit) is none
}

test "by area, a draw has each area's number, and a choice meets each minimum" {
  expect is_allowed_by_area("wu", db => add_draw(edit db, "wu", [5, 1, 3]))
  expect not is_allowed_by_area("wu", db => add_draw(edit db, "wu", [5, 1, 4]))
  expect not is_allowed_by_area("wu", db => add_draw(edit db, "wu", [5, 2, 3]))
  first = each(2, 4)
  choice = Choice { numbers: [first, 3] }
  expect is_allowed_by_area("bose", db => db.choices.put(("qm", "bose"), choice)) == (first == 4)
}

fn may_mark(user_id: Str, student_id: Str, numbers: [Int], points: Points) -> Bool {
  sheet = MarkSheet { marks: numbers.map(number => Mark { number, points }) }
  is_allowed(user_id, db => db.marks.put(("qm", student_id), Private(student_id, sheet)))
}

test "only the professor marks a student, on the topics that they chose and on the exam's scale" {
  expect may_mark("noether", "lev", [4, 2], 0) and may_mark("noether", "lev", [4, 2], 10)
  expect not may_mark(each("lev", "dirac"), "lev", [4, 2], 10)
  expect not may_mark("noether", "lev", [4, 1], 5) and not may_mark("noether", "lev", [4], 5)
  expect not may_mark("noether", "bose", [4, 2], 5)
  expect not may_mark("noether", "lev", [4, 2], 10.01)
    and not may_mark("noether", "lev", [4, 2], -0.01)
}

// ## Invariants

fn may_list(topics: List<Topic>) -> Bool {
  exam = Exam { ..sample_exam("dirac"), topics, stage: :preparing }
  is_allowed("dirac", db => db.exams.put("new", exam))
}

fn topic(id: Str, title: Str, area: Str = "") -> Topic {
  Topic { id, wording: Wording { title, area } }
}

test "an exam has up to 300 topics, and no two have the same id or read the same" {
  spin = topic("a", "Spin", "Matter")
  expect may_list([spin, topic("b", "Lasers", "Matter"), topic("c", "Spin", "Fields")])
  expect not may_list([spin, topic("b", "Lasers"), topic("a", "Quarks")])
  expect not may_list([spin, topic("b", "Lasers"), topic("c", " SPIN", "matter")])
  expect not may_list([topic("a", "Schr\u{f6}dinger"), topic("b", "SCHRO\u{308}DINGER")])
  expect not may_list([topic("a", "Bose gas"), topic("b", "Bose\u{a0} gas")])
  many = List.filled_by(301, i => topic("{i}", "Topic {i}"))
  expect may_list(many[..300].list()) and not may_list(many)
}

test "a list that was saved with repeats can be mended, and its exam can't start until then" {
  (gas, spin) = (topic("a", "Bose gas"), topic("b", "Spin"))
  repeats: List<Topic> = [gas, spin, topic("c", "Bose  gas"), topic("d", "Spin\u{200b}")]
  preparing = Exam { ..sample_exam(), topics: repeats, stage: :preparing }
  started = Exam { ..preparing, stage: :examining }
  expect may_become(preparing, Exam { ..preparing, topics: repeats[..3].list() })
  expect may_become(started, Exam { ..started, stage: :marks_released })
  expect not may_become(preparing, started)
  expect not may_become(preparing, Exam { ..preparing, topics: repeats + [topic("e", "SPIN")] })
  expect not may_become(sample_exam(), Exam { ..sample_exam(), topics: repeats })
}

// This also asks what a release's start does, which mustn't refuse the exam as it `was`.
fn may_become(was: Exam, exam: Exam) -> Bool {
  var before = State {}
  before.exams.insert("qm", was)
  var after = copy before
  after.exams.put("qm", exam)
  expect invariants.different_ids(State {}, before)
  different_topics(before, after)
}

fn delete_exam(edit db: State, keeps_seats: Bool, keeps_ticks: Bool) {
  db.exams.remove("later")
  if not keeps_seats { db.seats.remove(("later", "lise")) }
  if not keeps_ticks { db.ticks.remove(("later", "lise")) }
}

test "seats and ticks belong to an exam, and go when it does" {
  (keeps_seats, keeps_ticks) = (each(false, true), each(false, true))
  expect is_allowed("dirac", db => delete_exam(edit db, keeps_seats, keeps_ticks))
    == not (keeps_seats or keeps_ticks)
  ticks = Private("lise", Ticks { topic_ids: [] })
  expect not is_allowed("lise", db => db.ticks.put(("nothing", "lise"), ticks))
}

// `State.rules` refuses these too, so this asks the invariant itself, as a release's start does.
test "a draw is a full one from the list of an exam that has started" {
  expect draw_fits("qm", [5, 1, 3])
  expect not draw_fits("qm", [5, 1, each(0, 1, 6)]) and not draw_fits("qm", [5, 1])
  expect not draw_fits(each("later", "nothing"), [5, 1, 3])
}

fn draw_fits(exam_id: Str, numbers: List<Int>) -> Bool {
  before = sample_state()
  var after = copy before
  after.draws.put((exam_id, "wu"), draw_of(numbers))
  invariants.fitting_draws(before, after)
}
