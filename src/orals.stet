// A student's turn: they draw their topics, and choose which to answer.
import calls
import server/backend { After, Tx, User }
import ../share/areas
import ../share/lottery { Urn }
import ./access
import ./state { database, Choice, Draw, State }

// A transaction can't use random numbers, so these are drawn first. Nobody sees them unless they're
// saved, and a student who already has a draw keeps that one.
export mutation draw(user: User, exam_id: Text) -> After<NewDraw, ()> {
  // The numbers are those of the lottery's first and only try, from `urns`.
  claim lottery.draw_from_each.calls.size <= 1
  claim if succeeds {
    any lottery.draw_from_each(tried) returned numbers {
      identical(result.value, NewDraw { exam_id, urns: tried, numbers })
    }
  }

  exam = access.joined_exam(database.state(), user.id, exam_id)
  exam.check_started()
  urns = exam.urns()
  After(NewDraw { exam_id, urns, numbers: lottery.draw_from_each(urns) })
}

data NewDraw { exam_id: Text, urns: List<Urn>, numbers: List<Int> }

NewDraw is backend.Change {
  fn save(self, _user: User, edit db: State, edit tx: Tx) {
    spec own_key = (@exam_id, (old tx).user_id)
    spec has_drawn = (old db).draws.row(own_key) is not none

    // A first draw is saved just as it came, and only if it was made among all of the exam's
    // topics, in the areas that they're now in.
    claim if succeeds and not has_drawn {
      db.draws.row(own_key)?.numbers == @numbers and db.exams.row(@exam_id)?.urns() == @urns
    }

    claim db.draws.differs_only_at((old db).draws, own_key)

    // Pressing again is never refused, and changes nothing.
    claim if has_drawn { succeeds and identical(db, old db) }

    // Nor is a student who has been called in, unless the exam changed after the lottery ran.
    claim if (old db).exams.row(@exam_id) is some(started)
        and started.stage is not :preparing
        and (old db).seats.row(own_key)?.is_called == true
        and started.urns() == @urns
        and started.is_full_draw(@numbers)
        and (old db).choices.row(own_key) is none {
      succeeds
    }

    key = (@exam_id, tx.user_id)
    if db.draws.has(key) { return }
    exam = access.exam_to_draw_in(db, tx, @exam_id)
    if exam.urns() != @urns or not exam.is_full_draw(@numbers) {
      fail calls.invalid("The exam has just changed, so nothing was drawn. Please try again.")
    }

    db.draws.insert(key, Draw(@numbers, tx.now))
    db.draw_names.insert(key, db.name_in_exam(key))

    // There's nothing to choose if every topic has to be answered.
    if exam.format.answered == exam.format.drawn { save_choice(edit db, tx, @exam_id, @numbers) }
  }
}

export mutation choose(edit db: State, edit tx: Tx, exam_id: Text, numbers: List<Int>) {
  spec key = (exam_id, (old tx).user_id)
  claim if (old db).choices.row(key) is none {
    succeeds
      == (access.is_seated(old db, key.1, exam_id)
        and (old db).exams.row(exam_id) is some(exam)
        and (old db).draws.row(key) is some(drawn)
        and drawn.allows(numbers, exam.format)
        and exam.meets_minimums(numbers))
  }

  claim if succeeds and (old db).choices.row(key) is none {
    db.choices.row(key)?.numbers == numbers
  }

  save_choice(edit db, tx, exam_id, numbers)
}

fn save_choice(edit db: State, tx: Tx, exam_id: Str, numbers: [Int]) {
  exam = access.joined_exam(db, tx.user_id, exam_id)
  key = (exam_id, tx.user_id)
  drawn = db.draws.get(key) else fail calls.invalid("Draw your topics first.")
  if not drawn.allows(numbers, exam.format) {
    fail calls.invalid("Choose {exam.format.answered} of the topics that you drew.")
  }

  if not exam.meets_minimums(numbers) {
    fail calls.invalid(areas.shortfall(exam.areas_in_draw(), numbers))
  }

  if db.choices.get(key) is some(earlier) {
    if earlier.numbers.sorted() == numbers.sorted() { return }
    fail calls.invalid("You've already chosen your topics, and that choice stands.")
  }

  db.choices.insert(key, Choice { numbers })
}
