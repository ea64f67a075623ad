// A student joins an exam with its code, and may leave it again.
import calls
import server/backend { Tx, User }
import ../share/paper { Details, Format }
import ./access
import ./account
import ./join_codes
import ./state { Seat, State }

// What someone who has the code is told before they join.
pub data Invitation { details: Details, format: Format, professor: Text }

export query invitation(_user: User, db: State, code: Text) -> Invitation {
  claim if succeeds {
    any id: Text {
      db.exams.row(id) is some(saved)
        and saved.code == join_codes.tidy(code)
        and saved.details == result.details
        and saved.format == result.format
    }
  }

  (_, exam) = access.exam_with_code(db, join_codes.tidy(code))
  professor = account.name_of(db, exam.professor_id)
  Invitation { details: exam.details, format: exam.format, professor }
}

// Returns the exam's id. Joining again changes nothing.
export mutation join(edit db: State, edit tx: Tx, code: Text) -> Text {
  (exam_id, exam) = access.exam_with_code(db, join_codes.tidy(code))
  if exam.professor_id == tx.user_id {
    fail calls.forbidden("This is your own exam. Give the code to your students.")
  }

  if not db.seats.has((exam_id, tx.user_id)) {
    email = tx.members.get(tx.user_id)?.name else panic("the caller has an account")
    db.seats.insert((exam_id, tx.user_id), Seat { email })
  }

  exam_id
}

export mutation leave(edit db: State, edit tx: Tx, exam_id: Text) {
  _ = access.joined_exam(db, tx.user_id, exam_id)
  if db.draws.has((exam_id, tx.user_id)) {
    fail calls.invalid("You've drawn, so you can't leave this exam.")
  }

  if db.is_absent((exam_id, tx.user_id)) {
    fail calls.invalid("You're recorded as absent, so you can't leave this exam.")
  }

  db.seats.remove((exam_id, tx.user_id))
  db.ticks.remove((exam_id, tx.user_id))
}
