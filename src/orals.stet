// A student's turn: they draw their topics.
import calls
import server/backend { After, Tx, User }
import ../share/lottery
import ./access
import ./state { database, Draw, State }

// A transaction can't use random numbers, so these are drawn first. Nobody sees them unless they're
// saved, and a student who already has a draw keeps that one.
export mutation draw(user: User, exam_id: Text) -> After<NewDraw, ()> {
  exam = access.joined_exam(database.state(), user.id, exam_id)
  exam.check_started()
  topic_count = exam.topics.size
  After(NewDraw { exam_id, topic_count, numbers: lottery.draw(topic_count, exam.format.drawn) })
}

data NewDraw { exam_id: Text, topic_count: Int, numbers: List<Int> }

NewDraw is backend.Change {
  fn save(self, _user: User, edit db: State, edit tx: Tx) {
    key = (@exam_id, tx.user_id)
    if db.draws.has(key) { return }
    exam = access.exam_to_draw_in(db, tx, @exam_id)
    if exam.topics.size != @topic_count or not exam.is_full_draw(@numbers) {
      fail calls.invalid("The exam has just changed, so nothing was drawn. Please try again.")
    }

    db.draws.insert(key, Draw { numbers: @numbers, made_at: tx.now })
  }
}
