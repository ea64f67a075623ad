// A professor changes an exam's details or its numbers, or deletes it.
import editing { Draft }
import router
import widgets/dialog
import widgets/toasts
import ../../../src/exams { OwnExam }
import ../exam_fields { DetailsFields }
import ./frame { TeachFrame }
import ./numbers_card { NumbersCard }

view SettingsScreen(id: Text) at "/teach/{id}/settings" in TeachFrame {
  live exam = await Server.exams.one(id)

  <div class="columns">
    <DetailsForm exam={@exam} key={id}/>
    <div class="stack">
      if @exam.stage is :preparing {
        <NumbersCard exam={@exam} key={id}/>
        <DeleteCard exam={@exam}/>
      } else {
        <p class="alert">
          "The exam has started, so its numbers are fixed: {@exam.format.drawn} drawn, {@exam.format.answered} to answer, and marks out of {@exam.format.top_mark}."
        </p>
      }
    </div>
  </div>
}

view DetailsForm(exam: OwnExam) {
  var draft = Draft.of(exam.details)

  <form
    class="card"
    edits={edit @draft}
    key={exam.id}
    on.submit={
      await Server.exams.change_details(exam.id, form)
      toasts.show("The details are saved.", kind: :success)
    }
  >
    <h2>"Details"</h2>
    <DetailsFields details={edit @draft}/>
    <footer><button>"Save the details"</button></footer>
  </form>
}

view DeleteCard(exam: OwnExam) {
  <div class="card row">
    <p>"You can delete an exam until it starts."</p>
    <button
      class="danger end"
      on.click={
        detail = "Its topics and every student's ticks will be lost. This can't be undone."
        if await dialog.confirm(
          "Delete “{exam.details.title}”?",
          detail,
          accept: "Delete",
          is_destructive: true,
        ) {
          await Server.exams.delete(exam.id)
          router.replace("/")
        }
      }
    >
      "Delete this exam"
    </button>
  </div>
}
