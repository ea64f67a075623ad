// A professor runs the exam: they start it, call the students in to draw, and release the marks.
import calls
import server/backend { Tx }
import ../share/areas
import ./access
import ./namesakes { has_namesake }
import ./state { Exam, Seat, State }
import ./topic_list

export mutation start(edit db: State, edit tx: Tx, exam_id: Text) {
  exam = access.exam_to_change(db, tx, exam_id)
  if exam.stage is not :preparing { return }
  if not exam.areas_fit() { fail calls.invalid(areas.misfits(exam.areas())) }
  if exam.topics.size < exam.format.drawn {
    fail calls.invalid(
      "The list needs at least {exam.format.drawn} topics, since that many are drawn."
    )
  }

  topic_list.check(exam.topics)
  db.exams.put(exam_id, Exam { ..exam, stage: :examining })
}

// Undoes a start. The calls go too, or those students could draw as soon as it started again.
export mutation postpone(edit db: State, edit tx: Tx, exam_id: Text) {
  exam = access.exam_to_change(db, tx, exam_id)
  if db.draws.count_under(exam_id) > 0 {
    fail calls.invalid("A student has drawn, so the exam can't go back to preparing.")
  }

  db.exams.put(exam_id, Exam { ..exam, stage: :preparing })
  set_every_call(edit db, exam_id, false)
}

// Lets one student draw, or takes that back.
export mutation call(
  edit db: State,
  edit tx: Tx,
  exam_id: Text,
  student_id: Text,
  is_called: Bool,
) {
  access.exam_to_change(db, tx, exam_id).check_started()
  seat =
    db.seats.get((exam_id, student_id)) else fail calls.not_found("That student has left the exam.")
  if not is_called and db.draws.has((exam_id, student_id)) {
    fail calls.invalid("They've already drawn, and that draw stands.")
  }

  db.seats.put((exam_id, student_id), Seat { ..seat, is_called })
}

export mutation call_everyone(edit db: State, edit tx: Tx, exam_id: Text) {
  // It never calls a student who has a namesake.
  claim every id: Text {
    if has_namesake(old db, exam_id, id) {
      db.seats.row((exam_id, id))?.is_called == (old db).seats.row((exam_id, id))?.is_called
    }
  }

  // Once the exam has started, its professor is refused only while one of those is waiting.
  claim succeeds
    == (access.runs(old db, (old tx).user_id, (old tx).role, exam_id)
      and (old db).exams.row(exam_id)?.stage != :preparing
      and (every id: Text {
        if has_namesake(old db, exam_id, id) {
          (old db).seats.row((exam_id, id))?.is_called == true
        }
      }))

  claim if fails { identical(db, old db) }

  access.exam_to_change(db, tx, exam_id).check_started()
  namesakes.check_none_waiting(db, exam_id)
  set_every_call(edit db, exam_id, true)
}

// A latecomer can still be called in afterwards, and a mark can still be corrected.
export mutation release_marks(edit db: State, edit tx: Tx, exam_id: Text, is_released: Bool) {
  var exam = access.exam_to_change(db, tx, exam_id)
  exam.check_started()
  if db.draws.count_under(exam_id) == 0 {
    fail calls.invalid("Nobody has drawn yet, so there are no marks.")
  }

  exam.stage = if is_released { :marks_released } else { :examining }
  db.exams.put(exam_id, exam)
}

fn set_every_call(edit db: State, exam_id: Str, is_called: Bool) {
  for student_id in db.students_in(exam_id) {
    _ = db.seats.update((exam_id, student_id), seat => { seat.is_called = is_called })
  }
}
