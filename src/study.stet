// An exam as a student sees it while they prepare.
import server/backend { User }
import ../share/paper { Details, Format, Topic }
import ./access
import ./account
import ./state { State }

pub data JoinedExam {
  key id: Text,
  details: Details,
  format: Format,
  professor: Text,
  topics: List<Topic>,
}

export query exam(user: User, db: State, id: Text) -> JoinedExam { shown(db, user, id) }

export query exams(user: User, db: State) -> List<JoinedExam> {
  joined = access.joined_ids(db, user).map(id => shown(db, user, id))
  joined.sorted_by(it => it.details.day)
}

fn shown(db: State, user: User, id: Str) -> JoinedExam {
  state.Exam { professor_id, details, format, topics, .. } = access.joined_exam(db, user.id, id)
  JoinedExam { id, details, format, professor: account.name_of(db, professor_id), topics }
}
