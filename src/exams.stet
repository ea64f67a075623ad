// A professor sets an exam and keeps its details up to date.
import calls { Edit }
import json { Json }
import time
import server/backend { Staff, Tx, User }
import ../share/areas { Area, Numbers }
import ../share/paper { Details, Format, Topic }
import ../share/progress { Stage }
import ./access
import ./area_list
import ./join_codes
import ./state { Exam, State }

pub data ListedExam {
  key id: Text,
  details: Details,
  format: Format,
  stage: Stage,
  topic_count: Int,
  student_count: Int,
}

export query mine(user: User, db: State) -> List<ListedExam> {
  claim if succeeds {
    every listed in result { access.runs(db, user.id, user.role, listed.id) }
  }

  access.own_exams(db, user).map(((id, exam)) => {
    ListedExam {
      id,
      details: exam.details,
      format: exam.format,
      stage: exam.stage,
      topic_count: exam.topics.size,
      student_count: db.seats.count_under(id),
    }
  })
}

pub data OwnExam {
  key id: Text,
  code: Text,
  details: Details,
  format: Format,
  topics: List<Topic>,
  areas_on_list: List<Area>,  // A whole list has these too, for the professor to give numbers to.
  stage: Stage,
  has_draws: Bool,
}

// A page that was opened before an upgrade is refused if a name that it's sent changes.
pub OwnExam is Json { areas_on_list as "areas" }

export query one(user: User, db: State, id: Text) -> OwnExam {
  claim succeeds == access.runs(db, user.id, user.role, id)

  exam = access.own_exam(db, user, id)
  Exam { code, details, format, topics, stage, .. } = exam
  OwnExam {
    id,
    code,
    details,
    format,
    topics,
    areas_on_list: exam.areas_on_list(),
    stage,
    has_draws: db.draws.count_under(id) > 0,
  }
}

pub data NewExam { details: Details, format: Format = Format {} }

// Returns the new exam's id.
export mutation set(_: Staff, edit db: State, edit tx: Tx, exam: NewExam) -> Text {
  (details, format) = (exam.details, exam.format.for_whole_list())
  check_not_past(details.day, tx.now)
  (id, code) = (tx.new_id(), join_codes.new(edit tx))
  db.exams.insert(id, Exam { professor_id: tx.user_id, code, details, format })
  id
}

export mutation change_details(
  edit db: State,
  edit tx: Tx,
  id: Text,
  change: Edit<Details>,
) -> Details {
  var exam = access.exam_to_change(db, tx, id)
  details = change.over(exam.details)
  if details.day != exam.details.day { check_not_past(details.day, tx.now) }
  exam.details = details
  db.exams.put(id, exam)
  details
}

// The exam then draws from the whole list, even if it was by area.
export mutation change_format(
  edit db: State,
  edit tx: Tx,
  id: Text,
  change: Edit<Format>,
) -> Format {
  var exam = access.exam_to_rewrite(db, tx, id)
  format = change.over(exam.format).for_whole_list()
  exam.format = format
  db.exams.put(id, exam)
  format
}

export mutation draw_by_area(
  edit db: State,
  edit tx: Tx,
  id: Text,
  change: Edit<Numbers>,
) -> Numbers {
  var exam = access.exam_to_rewrite(db, tx, id)
  exam.format = area_list.format_for(exam.topics, change.over(numbers_by_area(exam)))
  db.exams.put(id, exam)
  numbers_by_area(exam)
}

fn numbers_by_area(exam: Exam) -> Numbers { areas.numbers_of(exam.areas_on_list(), exam.format) }

export mutation delete(edit db: State, edit tx: Tx, id: Text) {
  _ = access.exam_to_rewrite(db, tx, id)
  if db.draws.count_under(id) > 0 { panic("nobody draws before an exam starts") }
  db.exams.remove(id)
  _ = db.seats.remove_range(:under(id))
  _ = db.ticks.remove_range(:under(id))
}

// The server doesn't know the professor's time zone, so it refuses a day only once that has ended
// everywhere.
fn check_not_past(day: time.Date, now: Moment) {
  if day < time.date(now - 12h) {
    fail calls.invalid("That day has already passed.", field: "day")
  }
}
