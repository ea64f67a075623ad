// An exam as a student sees it while they prepare.
import server/backend { Tx, User }
import server/private_rows { Private }
import ../share/paper { Details, Format, Topic }
import ./access
import ./account
import ./state { State, Ticks }

pub data JoinedExam {
  key id: Text,
  details: Details,
  format: Format,
  professor: Text,
  topics: List<Topic>,
  prepared: List<Text>,  // The ids of the topics that they've ticked.
}

export query exam(user: User, db: State, id: Text) -> JoinedExam { shown(db, user, id) }

export query exams(user: User, db: State) -> List<JoinedExam> {
  joined = access.joined_ids(db, user).map(id => shown(db, user, id))
  joined.sorted_by(it => it.details.day)
}

fn shown(db: State, user: User, id: Str) -> JoinedExam {
  state.Exam { professor_id, details, format, topics, .. } = access.joined_exam(db, user.id, id)
  professor = account.name_of(db, professor_id)
  JoinedExam { id, details, format, professor, topics, prepared: access.own_ticks(db, user, id) }
}

// This takes one topic and its new value, so ticks from two devices don't undo each other.
export mutation tick(
  user: User,
  edit db: State,
  edit tx: Tx,
  exam_id: Text,
  topic_id: Text,
  is_prepared: Bool,
) {
  _ = access.joined_exam(db, tx.user_id, exam_id).position_of(topic_id)
  var topic_ids = access.own_ticks(db, user, exam_id).filter(id => id != topic_id)
  if is_prepared { topic_ids.push(topic_id) }
  db.ticks.put((exam_id, tx.user_id), Private(tx.user_id, Ticks { topic_ids }))
}
