// A professor sets an exam. Its topics come next, on the exam's own screen.
import editing { Draft }
import router
import ../../src/exams { NewExam }
import ./exam_fields { DetailsFields, FormatFields }
import ./layout { Shell }

view NewExamScreen() at "/new" in Shell {
  var draft = Draft<NewExam>.blank()

  <title>"Set an exam"</title>
  <h1>"Set an exam"</h1>
  <form
    class="card narrow-form"
    edits={edit @draft}
    key={1}
    on.submit={
      id = await Server.exams.set(form)
      form.reset()
      router.push("/teach/{id}/topics")
    }
  >
    <DetailsFields details={edit @draft.details}/>
    <FormatFields format={edit @draft.format}/>
    <footer>
      <button class="primary">"Create the exam"</button>
      <button type="button" on.click={router.push("/")}>"Cancel"</button>
    </footer>
  </form>
}
