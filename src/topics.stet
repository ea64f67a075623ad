// A professor writes an exam's list of topics.
import calls { Edit, Seen }
import server/backend { Tx }
import ../share/paper { Topic, Wording }
import ./access
import ./reading { as_read }
import ./state { Exam, State }
import ./topic_list

pub type Lines = Text where it.size <= 100_000, "That's too much text for one list."

// Adds a topic for each line, at the end of the list.
export mutation add(edit db: State, edit tx: Tx, exam_id: Text, lines: Lines) {
  var exam = access.exam_to_rewrite(db, tx, exam_id)
  wordings = topic_list.parse(lines)
  if wordings.is_empty() { fail calls.invalid("Write at least one topic.") }
  for wording in wordings { exam.topics.push(Topic { id: tx.new_id(), wording }) }
  save(edit db, exam_id, exam)
}

export mutation reword(
  edit db: State,
  edit tx: Tx,
  exam_id: Text,
  topic_id: Text,
  change: Edit<Wording>,
) -> Wording {
  var exam = access.exam_to_rewrite(db, tx, exam_id)
  at = exam.position_of(topic_id)
  wording = change.over(exam.topics[at].wording)
  if as_read(wording.title).is_empty() { fail calls.invalid("Enter a topic that can be seen.") }
  exam.topics[at].wording = wording
  save(edit db, exam_id, exam)
  wording
}

// Puts a topic just before the one whose id is `next_id`, or last if that's none.
export mutation move(edit db: State, edit tx: Tx, exam_id: Text, topic_id: Text, next_id: Text?) {
  var exam = access.exam_to_rewrite(db, tx, exam_id)
  topic = exam.topics.remove(exam.position_of(topic_id))
  place = if next_id is some(id) { exam.position_of(id) } else { exam.topics.size }
  exam.topics.insert(place, topic)
  save(edit db, exam_id, exam)
}

export mutation remove(edit db: State, edit tx: Tx, exam_id: Text, seen: Seen<Topic>) {
  var exam = access.exam_to_rewrite(db, tx, exam_id)
  topic = exam.topics.remove(exam.position_of(seen.value.id))
  seen.check_unchanged(topic)

  // This doesn't look for repeats, so that a list which has several can be mended one at a time.
  if not topic_list.is_storable(exam.topics) { panic("a saved list has no id twice") }
  db.exams.put(exam_id, exam)
}

fn save(edit db: State, exam_id: Str, exam: Exam) {
  topic_list.check(exam.topics)
  db.exams.put(exam_id, exam)
}
