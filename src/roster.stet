// The students in an exam, as its professor sees them.
import calls
import fields
import server/backend { Tx, User }
import ../share/marks { Mark, Points }
import ../share/progress { Progress }
import ./access
import ./join_codes
import ./marking
import ./namesakes
import ./state { Seat, SeatKey, State }

// `drawn` and `chosen` have the topics' numbers.
pub data Candidate {
  key id: Text,
  name: Text,
  email: Text,
  has_namesake: Bool,
  progress: Progress,
  drawn: List<Int>,
  chosen: List<Int>,
  marks: List<Mark>,
  result: Points?,
}

pub Candidate is fields.Fields { writes_null = true }

export query list(user: User, db: State, exam_id: Text) -> List<Candidate> {
  claim succeeds == access.runs(db, user.id, user.role, exam_id)
  claim if succeeds {
    every listed in result { is_as_saved(db, (exam_id, listed.id), listed) }
  }

  _ = access.own_exam(db, user, exam_id)
  flagged = namesakes.in_exam(db, exam_id)
  db.seats.all()
    .under(exam_id)
    .to_list()
    .map(((key, seat)) => shown(db, user, (exam_id, key.1), seat, flagged.has(key.1)))
}

export query one(user: User, db: State, exam_id: Text, student_id: Text) -> Candidate {
  claim succeeds
    == (access.runs(db, user.id, user.role, exam_id) and access.is_seated(db, student_id, exam_id))
  claim if succeeds { is_as_saved(db, (exam_id, student_id), result) }

  _ = access.own_exam(db, user, exam_id)
  key = (exam_id, student_id)
  seat = db.seats.get(key) else fail calls.not_found("That student isn't in this exam.")
  shown(db, user, key, seat, namesakes.in_exam(db, exam_id).has(student_id))
}

spec fn is_as_saved(db: State, key: SeatKey, sent: Candidate) -> Bool {
  sent.id == key.1
    and sent.name == db.name_in_exam(key)
    and sent.has_namesake == namesakes.has_namesake(db, key.0, key.1)
    and (sent.progress is :absent) == (db.seats.row(key)?.is_absent == true)
    and sent.drawn == (db.draws.row(key)?.numbers else [])
    and sent.chosen == (db.choices.row(key)?.numbers else [])
    and sent.marks == (marking.saved_marks(db, key) else sent.chosen.map(number => Mark { number }))
    and sent.result == marks.mean(sent.marks)
}

fn shown(db: State, user: User, key: SeatKey, seat: Seat, has_namesake: Bool) -> Candidate {
  proved require access.runs(db, user.id, user.role, key.0)
  proved require has_namesake == namesakes.has_namesake(db, key.0, key.1)
  claim is_as_saved(db, key, result)

  given = marking.marks_for(db, user, key)
  Candidate {
    id: key.1,
    name: db.name_in_exam(key),
    email: seat.email,
    has_namesake,
    progress: db.progress(key, given),
    drawn: db.draws.get(key)?.numbers else [],
    chosen: db.choices.get(key)?.numbers else [],
    marks: given,
    result: marks.mean(given),
  }
}

// Their ticks stay, so that a slip here doesn't cost them a term's work if they join again.
export mutation remove(edit db: State, edit tx: Tx, exam_id: Text, student_id: Text) {
  _ = access.exam_to_change(db, tx, exam_id)
  if db.draws.has((exam_id, student_id)) {
    fail calls.invalid("They've drawn, so they can't be removed.")
  }

  db.seats.remove((exam_id, student_id))
}

// The old code stops working, and those who have joined stay.
export mutation replace_code(edit db: State, edit tx: Tx, exam_id: Text) {
  var exam = access.exam_to_change(db, tx, exam_id)
  exam.code = join_codes.new(edit tx)
  db.exams.put(exam_id, exam)
}
