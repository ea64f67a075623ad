// The buttons that take an exam from one stage to the next.
import icons { Icon }
import locale
import router
import widgets/dialog
import ../../../src/exam_day
import ../../../src/exams { OwnExam }
import ../../../src/roster
import ./unsaved

pub view StageButtons(exam: OwnExam) {
  <div class="row">
    match exam.stage {
      :preparing => <StartButton exam={exam}/>
      :examining if exam.has_draws => <ReleaseButton exam={exam}/>
      :examining => <button class="ghost" on.click={await Server.exam_day.postpone(exam.id)}>
        "Back to preparing"
      </button>
      :marks_released => <button
        class="ghost"
        on.click={await Server.exam_day.release_marks(exam.id, false)}
      >
        "Hide the marks again"
      </button>
    }
  </div>
}

view ReleaseButton(exam: OwnExam) {
  <button
    on.click={
      unsaved.check_none()
      candidates = await Server.roster.list(exam.id)
      marked = candidates.count(candidate => candidate.progress is :marked)
      present = candidates.count(candidate => candidate.progress is not :absent)
      detail = "You've marked {marked} of {present}. Each student sees their own marks and comments as soon as all their topics are marked."
      if await dialog.confirm("Release the marks?", detail, accept: "Release") {
        unsaved.check_none()  // They could still type while the list was on its way.
        await Server.exam_day.release_marks(exam.id, true)
      }
    }
  >
    <Icon name={icons.send}/>
    "Release the marks"
  </button>
}

view StartButton(exam: OwnExam) {
  <button
    on.click={
      unsaved.check_none()
      var detail = "This fixes the topics and the numbers. You then call each student in to draw."
      if locale.local_date(Clock.now()) != exam.details.day {
        detail = "It's set for {locale.date(exam.details.day)}, which isn't today. {detail}"
      }

      if await dialog.confirm("Start the exam?", detail, accept: "Start") {
        await Server.exam_day.start(exam.id)
        router.push("/teach/{exam.id}/students")
      }
    }
  >
    <Icon name={icons.play}/>
    "Start the exam"
  </button>
}
