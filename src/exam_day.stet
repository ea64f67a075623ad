// A professor runs the exam: they start it, call the students in to draw or record them as absent,
// and release the marks.
import calls
import server/backend { Tx, User }
import ../share/areas
import ../share/marks
import ./access
import ./marking
import ./namesakes { has_namesake }
import ./state { Exam, Seat, SeatKey, State }
import ./topic_list

export mutation start(edit db: State, edit tx: Tx, exam_id: Text) {
  exam = access.exam_to_change(db, tx, exam_id)
  if exam.stage is not :preparing { return }
  if not exam.areas_allow_start() { fail calls.invalid(areas.misfits(exam.areas_in_draw())) }
  if exam.topics.size < exam.format.drawn {
    fail calls.invalid(
      "The list needs at least {exam.format.drawn} topics, since that many are drawn."
    )
  }

  topic_list.check(exam.topics)
  db.exams.put(exam_id, Exam { ..exam, stage: :examining })
}

// Undoes a start, and ends every absence. The calls go too, or those students could draw as soon as
// it started again.
export mutation postpone(edit db: State, edit tx: Tx, exam_id: Text) {
  claim if succeeds {
    every id: Text { db.seats.row((exam_id, id))?.is_absent != true }
  }

  exam = access.exam_to_change(db, tx, exam_id)
  if db.draws.count_under(exam_id) > 0 {
    fail calls.invalid("A student has drawn, so the exam can't go back to preparing.")
  }

  db.exams.put(exam_id, Exam { ..exam, stage: :preparing })
  for student_id in db.students_in(exam_id) {
    _ = db.seats.update((exam_id, student_id), seat => {
      seat = Seat { ..seat, is_called: false, is_absent: false }
    })
  }
}

// Lets one student draw, which ends any absence, or takes that call back.
export mutation call(
  edit db: State,
  edit tx: Tx,
  exam_id: Text,
  student_id: Text,
  is_called: Bool,
) {
  access.exam_to_change(db, tx, exam_id).check_started()
  seat = seat_at(db, (exam_id, student_id))
  if not is_called and db.draws.has((exam_id, student_id)) {
    fail calls.invalid("They've already drawn, and that draw stands.")
  }

  is_absent = seat.is_absent and not is_called
  db.seats.put((exam_id, student_id), Seat { ..seat, is_called, is_absent })
}

// This takes back their call. Any draw, choice or marks stay.
export mutation record_absence(
  user: User,
  edit db: State,
  edit tx: Tx,
  exam_id: Text,
  student_id: Text,
) {
  // Once the exam has started, its professor can record just those students who have no result.
  claim if user.id == (old tx).user_id {
    succeeds
      == (access.runs(old db, user.id, (old tx).role, exam_id)
        and (old db).exams.row(exam_id)?.stage != :preparing
        and access.is_seated(old db, student_id, exam_id)
        and marks.mean(marking.saved_marks(old db, (exam_id, student_id)) else []) is none)
  }

  claim if succeeds {
    db.seats.row((exam_id, student_id)) is some(saved) and saved.is_absent and not saved.is_called
  }

  claim db.seats.differs_only_at((old db).seats, (exam_id, student_id))

  access.exam_to_change(db, tx, exam_id).check_started()
  key = (exam_id, student_id)
  seat = seat_at(db, key)
  if marks.mean(marking.marks_for(db, user, key)) is not none {
    fail calls.invalid("They have a result, so they can't be recorded as absent.")
  }

  db.seats.put(key, Seat { ..seat, is_called: false, is_absent: true })
}

// Leaves the student waiting, unless they've drawn. That draw stands, so its call comes back.
export mutation undo_absence(edit db: State, edit tx: Tx, exam_id: Text, student_id: Text) {
  access.exam_to_change(db, tx, exam_id).check_started()
  key = (exam_id, student_id)
  seat = seat_at(db, key)
  if not seat.is_absent { return }
  db.seats.put(key, Seat { ..seat, is_called: db.draws.has(key), is_absent: false })
}

export mutation call_everyone(edit db: State, edit tx: Tx, exam_id: Text) {
  // It never calls a student who has a namesake.
  claim every id: Text {
    if has_namesake(old db, exam_id, id) {
      db.seats.row((exam_id, id))?.is_called == (old db).seats.row((exam_id, id))?.is_called
    }
  }

  // It leaves an absent student just as they were.
  claim every id: Text {
    if (old db).seats.row((exam_id, id))?.is_absent == true {
      db.seats.row((exam_id, id)) == (old db).seats.row((exam_id, id))
    }
  }

  // Once the exam has started, its professor is refused only while a namesake is waiting.
  claim succeeds
    == (access.runs(old db, (old tx).user_id, (old tx).role, exam_id)
      and (old db).exams.row(exam_id)?.stage != :preparing
      and (every id: Text {
        if has_namesake(old db, exam_id, id) {
          (old db).seats.row((exam_id, id)) is some(was) and (was.is_called or was.is_absent)
        }
      }))

  claim if fails { identical(db, old db) }

  access.exam_to_change(db, tx, exam_id).check_started()
  namesakes.check_none_waiting(db, exam_id)
  for student_id in db.students_in(exam_id) {
    _ = db.seats.update((exam_id, student_id), seat => { seat.is_called = not seat.is_absent })
  }
}

// A latecomer can still be called in afterwards, and a mark can still be corrected.
export mutation release_marks(edit db: State, edit tx: Tx, exam_id: Text, is_released: Bool) {
  var exam = access.exam_to_change(db, tx, exam_id)
  exam.check_started()
  if db.draws.count_under(exam_id) == 0 {
    fail calls.invalid("Nobody has drawn yet, so there are no marks.")
  }

  exam.stage = if is_released { :marks_released } else { :examining }
  db.exams.put(exam_id, exam)
}

fn seat_at(db: State, key: SeatKey) -> Seat {
  db.seats.get(key) else fail calls.not_found("That student has left the exam.")
}
