// An exam as a student sees it, from preparing to their marks.
import json { Json }
import server/backend { Tx, User }
import server/private_rows { Private }
import ../share/areas { Area }
import ../share/marks { Mark }
import ../share/paper { Details, Format, Topic }
import ../share/progress { Progress, Stage }
import ./access
import ./account
import ./marking
import ./state { Exam, State, Ticks }

pub data OwnDraw { numbers: List<Int>, made_at: Moment }

pub data JoinedExam {
  key id: Text,
  details: Details,
  format: Format,
  professor: Text,
  topics: List<Topic>,
  areas_in_draw: List<Area>,  // There are none unless the exam is by area.
  stage: Stage,
  progress: Progress,
  draw: OwnDraw?,
  marks: List<Mark>,     // There's one for each chosen topic, which is blank until it's released.
  prepared: List<Text>,  // The ids of the topics that they've ticked.
}

// A page that was opened before an upgrade is refused if a name that it's sent changes.
pub JoinedExam is Json { areas_in_draw as "areas" }

export query exam(user: User, db: State, id: Text) -> JoinedExam {
  claim succeeds == access.is_seated(db, user.id, id)
  claim if succeeds { is_as_saved(db, user, result) and result.id == id }

  shown(db, user, id, access.joined_exam(db, user.id, id))
}

export query exams(user: User, db: State) -> List<JoinedExam> {
  claim if succeeds {
    every listed in result {
      access.is_seated(db, user.id, listed.id) and is_as_saved(db, user, listed)
    }
  }

  access.joined_exams(db, user).map(((id, joined)) => shown(db, user, id, joined))
}

// What the chance is worked out from, an absence, the draw and any released marks reach the page
// just as they're saved.
spec fn is_as_saved(db: State, user: User, sent: JoinedExam) -> Bool {
  db.exams.row(sent.id) is some(saved)
    and sent.topics == saved.topics
    and sent.format == saved.format
    and sent.areas_in_draw == saved.areas_in_draw()
    and sent.prepared == access.own_ticks(db, user, sent.id)
    and (sent.progress is :absent) == (db.seats.row((sent.id, user.id))?.is_absent == true)
    and sent.draw?.numbers == db.draws.row((sent.id, user.id))?.numbers
    and if saved.stage is :marks_released
        and marking.saved_marks(db, (sent.id, user.id)) is some(given)
        and given.all(mark => mark.points is not none)
        and not given.is_empty() {
          sent.marks == given
        }
}

fn shown(db: State, user: User, id: Str, joined: Exam) -> JoinedExam {
  claim result.id == id and if db.exams.row(id) == joined { is_as_saved(db, user, result) }

  visible_marks = marking.marks_for(db, user, (id, user.id))
  JoinedExam {
    id,
    details: joined.details,
    format: joined.format,
    professor: account.name_of(db, joined.professor_id),
    topics: joined.topics,
    areas_in_draw: joined.areas_in_draw(),
    stage: joined.stage,
    progress: db.progress((id, user.id), visible_marks),
    draw: db.draws.get((id, user.id))
      .map(it => OwnDraw { numbers: it.numbers, made_at: it.made_at }),
    marks: visible_marks,
    prepared: access.own_ticks(db, user, id),
  }
}

// This takes one topic and its new value, so ticks from two devices don't undo each other.
export mutation tick(
  user: User,
  edit db: State,
  edit tx: Tx,
  exam_id: Text,
  topic_id: Text,
  is_prepared: Bool,
) {
  // It sets this tick, and leaves the others as they were.
  claim if succeeds and user.id == (old tx).user_id {
    every id: Text {
      access.own_ticks(db, user, exam_id).has(id)
        == if id == topic_id {
          is_prepared
        } else {
          access.own_ticks(old db, user, exam_id).has(id)
        }
    }
  }

  claim db.ticks.differs_only_at((old db).ticks, (exam_id, (old tx).user_id))

  _ = access.joined_exam(db, tx.user_id, exam_id).position_of(topic_id)
  var topic_ids = access.own_ticks(db, user, exam_id).filter(id => id != topic_id)
  if is_prepared { topic_ids.push(topic_id) }
  db.ticks.put((exam_id, tx.user_id), Private(tx.user_id, Ticks { topic_ids }))
}
