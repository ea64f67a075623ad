// A student's exam day, from waiting to be called until they have their marks.
import router
import widgets/dialog
import ../../../src/orals
import ../../../src/seats
import ../../../src/study { JoinedExam }
import ../tickets { FaceDown }
import ../wording
import ./drawn_topics { Choosing, Chosen }
import ./frame { StudyFrame }
import ./prospects
import ./rehearsal { Rehearsal }
import ./tick_list { TickList }

view DayScreen(id: Text) at "/exams/{id}/day" in StudyFrame {
  live exam = await Server.study.exam(id)

  if @exam.draw is some(draw) {
    // There's a mark for each chosen topic, even while it's blank.
    if @exam.marks.is_empty() {
      <Choosing exam={@exam} draw={draw} key={id}/>
    } else {
      <Chosen exam={@exam} draw={draw}/>
    }
  } else if @exam.progress is :called {
    <YourTurn exam={@exam}/>
  } else if @exam.progress is :absent {
    <Absent exam={@exam}/>
  } else {
    <Waiting exam={@exam}/>
  }
}

view YourTurn(exam: JoinedExam) {
  <div class="your-turn">
    <h2>"It's your turn"</h2>
    if not exam.details.notes.is_blank() { <p class="notes">{exam.details.notes}</p> }
    <FaceDown count={exam.format.drawn}/>
    <button class="primary" on.click={await Server.orals.draw(exam.id)}>"Draw my topics"</button>
    <p class="muted">"You get one draw. Reloading, or pressing again, won't change it."</p>
  </div>
}

view Absent(exam: JoinedExam) {
  <div class="your-turn">
    if not exam.details.notes.is_blank() { <p class="notes">{exam.details.notes}</p> }
    <FaceDown count={exam.format.drawn}/>
    <p class="muted">"You can't draw unless you're called in. Your ticks are kept."</p>
  </div>
}

view Waiting(exam: JoinedExam) {
  live ticks = TickList(exam)
  live prospect = prospects.of(exam, @ticks)

  <div class="with-aside">
    match @prospect {
      :misfits(reason) => <p class="card misfits">
        "{reason} You can rehearse the draw once {exam.professor} has mended that."
      </p>
      // Once the exam starts, practice could be mistaken for the real draw, or be seen in the room.
      :ready(basis) if exam.stage is :preparing => <Rehearsal
        exam={exam}
        ticks={@ticks}
        basis={basis}
        key={(exam.topics.size, exam.format.drawn, copy exam.areas_in_draw)}
      />
      :ready(_) | :too_few_topics => <div class="your-turn">
        <FaceDown count={exam.format.drawn}/>
        <p class="muted">"Your draw will open here when you're called in."</p>
      </div>
    }
    <aside class="stack">
      <div class="card stack">
        <h2>
          if exam.stage is :preparing { "On the day" } else { "Wait here to be called" }
        </h2>
        if not exam.details.notes.is_blank() { <p class="notes">{exam.details.notes}</p> }
        <ol class="steps">
          <li>"{exam.professor} calls you in."</li>
          <li>"You draw {exam.format.drawn.with_noun("topic", "topics")} here, once."</li>
          <li>"You choose {exam.format.answered} to answer{wording.any_minimums(exam.format)}."</li>
          <li>"Each answer is marked out of {exam.format.top_mark}."</li>
        </ol>
      </div>
      <div class="row after-list"><LeaveButton exam_id={exam.id}/></div>
    </aside>
  </div>
}

view LeaveButton(exam_id: Text) {
  <button
    class="ghost small"
    on.click={
      detail = "Your ticks will be deleted, and you'll need the code to come back."
      if await dialog.confirm("Leave this exam?", detail, accept: "Leave", is_destructive: true) {
        await Server.seats.leave(exam_id)
        router.replace("/")
      }
    }
  >
    "Leave this exam"
  </button>
}
