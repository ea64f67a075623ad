// The first screen lists the exams that a person has set, and those that they've joined.
import icons { Icon }
import locale
import router
import ../../share/marks
import ../../share/percent
import ../../src/account
import ../../src/exams { ListedExam }
import ../../src/seats
import ../../src/study { JoinedExam }
import ./badges { ProgressBadge, StageBadge }
import ./layout { Field, Shell }
import ./study/prospects
import ./study/tick_list { TickList }
import ./wording

view HomeScreen() at "/" in Shell {
  live is_professor = await Server.account.is_professor()
  live own_exams = await Server.exams.mine()
  live joined_exams = await Server.study.exams()

  <title>"Your exams"</title>
  <header>
    <h1>"Your exams"</h1>
    if @is_professor {
      <a class="button primary" href="/new"><Icon name={icons.plus}/>"Set an exam"</a>
    }
  </header>
  if @is_professor and @own_exams.is_empty() {
    <p class="empty">"Set your first exam, list its topics, and give your students its code."</p>
  }
  <ul class="exam-cards">
    for exam in @own_exams.sorted_by(it => it.details.day) { <OwnExamCard exam={exam}/> }
    for exam in @joined_exams.sorted_by(it => it.details.day) { <JoinedExamCard exam={exam}/> }
    if not @is_professor { <JoinCard/> }
  </ul>
}

view OwnExamCard(exam: ListedExam) {
  <li class="card exam-card">
    section = if exam.stage is :preparing { "topics" } else { "students" }
    <StageBadge stage={exam.stage} day={exam.details.day}/>
    <h2><a href="/teach/{exam.id}/{section}">{exam.details.title}</a></h2>
    <p class="muted">"{locale.date(exam.details.day)} · {wording.format_summary(exam.format)}"</p>
    <p class="card-foot">
      "{exam.topic_count.with_noun("topic", "topics")} · {exam.student_count.with_noun("student", "students")}"
    </p>
  </li>
}

view JoinedExamCard(exam: JoinedExam) {
  <li class="card exam-card">
    section = if exam.progress is :waiting { "prepare" } else { "day" }
    <StageBadge stage={exam.stage} day={exam.details.day}/>
    <h2><a href="/exams/{exam.id}/{section}">{exam.details.title}</a></h2>
    <p class="muted">"{locale.date(exam.details.day)} · {exam.professor}"</p>
    <p class="card-foot">
      if marks.mean(exam.marks) is some(result) {
        <b class="card-figure">{wording.out_of(result, exam.format)}</b>
        " is your result"
      } else if exam.progress is not :waiting {
        <ProgressBadge progress={exam.progress}/>
      } else {
        <ChanceLine exam={exam}/>
      }
    </p>
  </li>
}

view ChanceLine(exam: JoinedExam) {
  live ticks = TickList(exam)

  match prospects.of(exam, @ticks) {
    :misfits(_) => "You'll see your chance once the areas' numbers fit the list."
    :too_few_topics => "The topics are still being written."
    :ready(basis) => {
      <b class="card-figure">{percent.text(basis.chance(@ticks, exam.format))}</b>
      " chance, with {@ticks.summary()}"
    }
  }
}

view JoinCard() {
  <li class="card join-card">
    <h2>"Join an exam"</h2>
    <form
      on.submit={
        id = await Server.seats.join(form)
        form.reset()
        router.push("/exams/{id}/prepare")
      }
    >
      <Field
        label="The code from your professor"
        name="code"
        required
        autocomplete="off"
        placeholder="7F3A9-C04E1"
      />
      <button class="primary">"Join"</button>
    </form>
  </li>
}
