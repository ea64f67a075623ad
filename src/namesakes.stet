// Nothing can tell whether two accounts are one person, who would get two draws. So the professor is
// warned of namesakes: students in one exam whose present names read the same, as topics might.
import ./account
import ./state { State }
import ./topic_list { as_read }

pub spec fn has_namesake(db: State, exam_id: Str, student_id: Str) -> Bool {
  db.seats.row((exam_id, student_id)) is not none
    and (any other_id: Text {
      other_id != student_id
        and db.seats.row((exam_id, other_id)) is not none
        and as_read(account.name_of(db, other_id)) == as_read(account.name_of(db, student_id))
    })
}
