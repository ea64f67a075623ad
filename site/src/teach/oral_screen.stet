// One student's oral, as the professor follows it and marks it.
import editing { Draft }
import icons { Icon }
import widgets/toasts
import ../../../share/marks { Mark }
import ../../../src/exam_day
import ../../../src/exams { OwnExam }
import ../../../src/marking
import ../../../src/roster { Candidate }
import ../badges { NamesakeBadge, ProgressBadge }
import ../layout { Field }
import ../tickets { FaceDown, Ticket }
import ../wording
import ./frame { TeachFrame }
import ./unsaved

view OralScreen(id: Text, student_id: Text) at "/teach/{id}/students/{student_id}" in TeachFrame {
  live exam = await Server.exams.one(id)
  live candidate = await Server.roster.one(id, student_id)

  <title>"{@candidate.name} · {@exam.details.title}"</title>
  <div class="stack">
    <div class="row">
      <a
        class="button ghost icon"
        href="/teach/{id}/students"
        aria-label="All students"
        data-tip="All students"
      >
        <Icon name={icons.arrow_left}/>
      </a>
      <h2>{@candidate.name}</h2>
      <span class="muted">{@candidate.email}</span>
      <ProgressBadge progress={@candidate.progress}/>
      if @candidate.has_namesake { <NamesakeBadge/> }
    </div>
    if @candidate.progress is :absent and not @candidate.drawn.is_empty() {
      <div class="row">
        <span class="muted">
          "Their draw stands, but they can't be marked while they're absent."
        </span>
        <button on.click={await Server.exam_day.call(id, student_id, true)}>"Call them in"</button>
      </div>
    }
    if @candidate.drawn.is_empty() {
      <BeforeDraw exam={@exam} candidate={@candidate}/>
    } else if @candidate.chosen.is_empty() {
      <WhileChoosing exam={@exam} candidate={@candidate}/>
    } else {
      <MarkForm exam={@exam} candidate={@candidate} key={student_id}/>
    }
  </div>
}

view BeforeDraw(exam: OwnExam, candidate: Candidate) {
  <div class="your-turn">
    <FaceDown count={exam.format.drawn}/>
    if exam.stage is :preparing {
      <p class="muted">"You can call them in once you've started the exam."</p>
    } else if candidate.progress is :waiting | :absent {
      <button class="primary" on.click={await Server.exam_day.call(exam.id, candidate.id, true)}>
        "Call them in"
      </button>
    } else {
      <p class="muted">"Their topics will show here as soon as they draw."</p>
    }
  </div>
}

view WhileChoosing(exam: OwnExam, candidate: Candidate) {
  <ul class="tickets">
    for place, number in candidate.drawn key number {
      <Ticket
        topics={exam.topics}
        format={exam.format}
        in_areas={exam.areas_on_list}
        number={number}
        place={place}
      ></Ticket>
    }
  </ul>
  <p class="muted">"You can mark them once they've chosen {exam.format.answered} of these."</p>
}

view MarkForm(exam: OwnExam, candidate: Candidate) {
  var draft = Draft.of(candidate.marks)
  live set_aside = candidate.drawn.filter(number => not candidate.chosen.has(number))

  <form
    id={unsaved.Watched.marks_form.id}
    edits={edit @draft}
    key={candidate.id}
    on.submit={
      await Server.marking.save(exam.id, candidate.id, form)
      toasts.show("The marks are saved.", kind: :success)
    }
  >
    <ul class="tickets">
      for place, mark in @draft {
        number = mark.number.value() else continue
        <Ticket
          topics={exam.topics}
          format={exam.format}
          in_areas={exam.areas_on_list}
          number={number}
          place={place}
        >
          <MarkFields mark={edit @draft[place]} number={number} top_mark={exam.format.top_mark}/>
        </Ticket>
      }
    </ul>
    <footer>
      if candidate.result is some(result) {
        <p class="result">"Result: " <b>{wording.out_of(result, exam.format)}</b></p>
      }
      if exam.stage is :marks_released {
        <p class="muted">"The marks are released, so they'll see what you save."</p>
      }
      <button class="primary" disabled={candidate.progress is :absent}>"Save the marks"</button>
    </footer>
  </form>
  if not @set_aside.is_empty() {
    <div>
      <p class="eyebrow">"Drawn and set aside"</p>
      for number in @set_aside {
        <p class="topic-row set-aside">
          <span class="topic-number">{number}</span>
          <span class="topic-title">{exam.topics.get(number - 1)?.wording.title else ""}</span>
        </p>
      }
    </div>
  }
}

view MarkFields(edit mark: Draft<Mark>, number: Int, top_mark: Int) {
  <div class="mark-fields">
    <Field
      label="Mark, out of {top_mark}"
      aria-label="Mark for topic {number}"
      inputmode="decimal"
      autocomplete="off"
      value={edit @mark.points}
    />
    <div>
      <label>
        "Comment for the student"
        <textarea aria-label="Comment for topic {number}" value={edit @mark.comment}></textarea>
      </label>
    </div>
  </div>
}
