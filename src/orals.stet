// A student's turn: they draw their topics, and choose which to answer.
import calls
import server/backend { After, Tx, User }
import ../share/lottery
import ./access
import ./state { database, Choice, Draw, State }

// A transaction can't use random numbers, so these are drawn first. Nobody sees them unless they're
// saved, and a student who already has a draw keeps that one.
export mutation draw(user: User, exam_id: Text) -> After<NewDraw, ()> {
  exam = access.joined_exam(database.state(), user.id, exam_id)
  exam.check_started()
  topic_count = exam.topics.size
  After(NewDraw { exam_id, topic_count, numbers: lottery.draw(topic_count, exam.format.drawn) })
}

data NewDraw { exam_id: Text, topic_count: Int, numbers: List<Int> }

NewDraw is backend.Change {
  fn save(self, _user: User, edit db: State, edit tx: Tx) {
    key = (@exam_id, tx.user_id)
    if db.draws.has(key) { return }
    exam = access.exam_to_draw_in(db, tx, @exam_id)
    if exam.topics.size != @topic_count or not exam.is_full_draw(@numbers) {
      fail calls.invalid("The exam has just changed, so nothing was drawn. Please try again.")
    }

    db.draws.insert(key, Draw { numbers: @numbers, made_at: tx.now })

    // There's nothing to choose if every topic has to be answered.
    if exam.format.answered == exam.format.drawn { save_choice(edit db, tx, @exam_id, @numbers) }
  }
}

export mutation choose(edit db: State, edit tx: Tx, exam_id: Text, numbers: List<Int>) {
  save_choice(edit db, tx, exam_id, numbers)
}

fn save_choice(edit db: State, tx: Tx, exam_id: Str, numbers: [Int]) {
  format = access.joined_exam(db, tx.user_id, exam_id).format
  key = (exam_id, tx.user_id)
  drawn = db.draws.get(key) else fail calls.invalid("Draw your topics first.")
  if not drawn.allows(numbers, format) {
    fail calls.invalid("Choose {format.answered} of the topics that you drew.")
  }

  if db.choices.get(key) is some(earlier) {
    if earlier.numbers.sorted() == numbers.sorted() { return }
    fail calls.invalid("You've already chosen your topics, and that choice stands.")
  }

  db.choices.insert(key, Choice { numbers })
}
