// A professor marks a student on each topic that they chose.
import calls { Edit }
import server/backend { Tx, User }
import server/private_rows { Private }
import ../share/marks { Mark }
import ./access
import ./state { MarkSheet, SeatKey, State }

// The claims say what's saved with this, and the code doesn't call it.
pub spec fn saved_marks(db: State, key: SeatKey) -> List<Mark>? {
  db.marks.row(key)?.read(private_rows.read_as(key.1))?.marks
}

// The marks so far, with a blank one for each chosen topic if there are none yet.
pub fn marks_for(db: State, user: User, key: SeatKey) -> List<Mark> {
  chosen = db.choices.get(key)?.numbers else []
  access.mark_sheet(db, user, key)?.marks else chosen.map(number => Mark { number })
}

export mutation save(
  user: User,
  edit db: State,
  edit tx: Tx,
  exam_id: Text,
  student_id: Text,
  change: Edit<List<Mark>>,
) -> List<Mark> {
  // The marks and comments are saved just as they were sent, and nobody else's change.
  claim if succeeds {
    result == change.over(marks_for(old db, user, (exam_id, student_id)))
      and saved_marks(db, (exam_id, student_id)) == result
  }

  claim db.marks.differs_only_at((old db).marks, (exam_id, student_id))

  top_mark = access.exam_to_change(db, tx, exam_id).format.top_mark
  key = (exam_id, student_id)
  if db.is_absent(key) {
    fail calls.invalid("They're recorded as absent, so call them in first.")
  }

  choice = db.choices.get(key) else fail calls.invalid("They haven't chosen their topics yet.")
  given = change.over(marks_for(db, user, key))
  if not choice.is_covered_by(given) { fail calls.invalid("Mark just the topics that they chose.") }
  if not given.all(mark => mark.is_on_scale(top_mark)) {
    fail calls.invalid("Each mark has to be from 0 to {top_mark}.")
  }

  db.marks.put(key, Private(student_id, MarkSheet { marks: given }))
  given
}
