// Who may see and do what. Queries and mutations get their rows from these functions, and don't
// test the user themselves.
import calls
import server/backend { Tx, User }
import server/private_rows
import ../share/marks
import ./roles { Role }
import ./state { Exam, MarkSheet, SeatKey, State }

// A stranger gets the same answer whether or not the exam exists.
fn no_such_exam() -> calls.CallError { calls.not_found("That exam isn't one of yours.") }

// ## A professor's exams

// The claims say who may with this and `is_seated`, and the code doesn't call them.
pub spec fn runs(db: State, user_id: Str, rank: Int, exam_id: Str) -> Bool {
  rank >= Role.professor.rank() and db.exams.row(exam_id)?.professor_id == user_id
}

// The exams that `user` has set, by id. Someone who is no longer a professor has none.
pub fn own_exams(db: State, user: User) -> List<(Text, Exam)> {
  if user.role < Role.professor.rank() { return [] }
  db.exams.all_with_key(it => it.professor, user.id).to_list()
}

pub fn own_exam(db: State, user: User, id: Str) -> Exam { exam_set_by(db, user.id, user.role, id) }

// A mutation asks by its transaction, since that's whom `State.rules` takes the change to be from.
pub fn exam_to_change(db: State, tx: Tx, id: Str) -> Exam {
  exam_set_by(db, tx.user_id, tx.role, id)
}

// This is for a change to the topics or the numbers, which students are relying on once it starts.
pub fn exam_to_rewrite(db: State, tx: Tx, id: Str) -> Exam {
  exam = exam_to_change(db, tx, id)
  if exam.stage is not :preparing {
    fail calls.invalid("The exam has started, so that can't be changed.")
  }

  exam
}

fn exam_set_by(db: State, user_id: Str, rank: Int, id: Str) -> Exam {
  claim succeeds == runs(db, user_id, rank, id)

  exam = db.exams.get(id) else fail no_such_exam()
  if exam.professor_id != user_id or rank < Role.professor.rank() { fail no_such_exam() }
  exam
}

// ## A student's exams

pub spec fn is_seated(db: State, student_id: Str, exam_id: Str) -> Bool {
  db.exams.row(exam_id) is not none and db.seats.row((exam_id, student_id)) is not none
}

// Anyone who has an exam's code may join it.
pub fn exam_with_code(db: State, code: Str) -> (Text, Exam) {
  db.exams.find(it => it.code, code)
    else fail calls.invalid("No exam has that code. Check it with your professor.")
}

pub fn joined_exams(db: State, user: User) -> List<(Text, Exam)> {
  claim if succeeds {
    every found in result {
      is_seated(db, user.id, found.0) and db.exams.row(found.0) == found.1
    }
  }

  db.exams.get_all(db.seats.all_with_key(it => it.student, user.id).keys().map(key => key.0))
}

pub fn joined_exam(db: State, student_id: Str, id: Str) -> Exam {
  if not db.seats.has((id, student_id)) { fail no_such_exam() }
  db.exams.get(id) else fail no_such_exam()
}

pub fn exam_to_draw_in(db: State, tx: Tx, id: Str) -> Exam {
  exam = joined_exam(db, tx.user_id, id)
  exam.check_started()
  if db.is_absent((id, tx.user_id)) {
    fail calls.forbidden("You're recorded as absent, so you can't draw.")
  }

  if db.seats.get((id, tx.user_id))?.is_called != true {
    fail calls.forbidden("You can draw once your professor has called you in.")
  }

  exam
}

// ## Private rows

// The ids of the topics that `user` has ticked. This is the only way to look inside a row of ticks.
pub fn own_ticks(db: State, user: User, exam_id: Str) -> List<Text> {
  claim if not result.is_empty() { db.ticks.row((exam_id, user.id))?.owner == user.id }

  stored = db.ticks.get((exam_id, user.id)) else return []
  stored.read(private_rows.read_as(user.id))?.topic_ids else []
}

// A student's marks, if there are any that `user` may see.
pub fn mark_sheet(db: State, user: User, key: SeatKey) -> MarkSheet? {
  claim if result is not none {
    db.exams.row(key.0) is some(exam)
      and (user.id == exam.professor_id or (user.id == key.1 and exam.stage is :marks_released))
  }

  (exam_id, student_id) = key
  exam = try db.exams.get(exam_id)
  is_professor = user.id == exam.professor_id
  if not (is_professor or (user.id == student_id and exam.stage is :marks_released)) { return none }
  stored = try db.marks.get(key)
  sheet = try stored.read(private_rows.read_as(student_id))

  // A latecomer doesn't watch their marks arrive in the middle of their oral.
  if is_professor or marks.mean(sheet.marks) is not none { sheet } else { none }
}
