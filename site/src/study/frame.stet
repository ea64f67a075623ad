// The heading that's above each of a student's screens for one exam.
import locale
import router
import widgets/dialog
import ../../../src/seats
import ../../../src/study
import ../layout { Shell }
import ../wording

pub view StudyFrame(id: Text, children: view()) at "/exams/{id}" in Shell {
  live exam = await Server.study.exam(id)

  <title>{@exam.details.title}</title>
  <header>
    <hgroup>
      <h1>{@exam.details.title}</h1>
      <p>
        "{locale.date(@exam.details.day)} · {@exam.professor} · {wording.format_summary(@exam.format)}"
      </p>
    </hgroup>
    <LeaveButton exam_id={id}/>
  </header>
  if not @exam.details.notes.is_blank() { <p class="notes">{@exam.details.notes}</p> }
  children()
}

view LeaveButton(exam_id: Text) {
  <button
    class="ghost small"
    on.click={
      detail = "Your ticks will be deleted, and you'll need the code to come back."
      if await dialog.confirm("Leave this exam?", detail, accept: "Leave", is_destructive: true) {
        await Server.seats.leave(exam_id)
        router.replace("/")
      }
    }
  >
    "Leave this exam"
  </button>
}
