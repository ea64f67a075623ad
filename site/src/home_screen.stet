// The first screen lists a person's exams.
import icons { Icon }
import locale
import ../../src/account
import ../../src/exams { ListedExam }
import ./layout { Shell }
import ./wording

view HomeScreen() at "/" in Shell {
  live is_professor = await Server.account.is_professor()
  live own_exams = await Server.exams.mine()

  <title>"Your exams"</title>
  <header>
    <h1>"Your exams"</h1>
    if @is_professor {
      <a class="button primary" href="/new"><Icon name={icons.plus}/>"Set an exam"</a>
    }
  </header>
  if @own_exams.is_empty() { <p class="empty">"You have no exams yet."</p> }
  <ul class="exam-cards">
    for exam in @own_exams { <OwnExamCard exam={exam}/> }
  </ul>
}

view OwnExamCard(exam: ListedExam) {
  <li class="card exam-card">
    <h2><a href="/teach/{exam.id}">{exam.details.title}</a></h2>
    <p class="muted">"{locale.date(exam.details.day)} · {wording.format_summary(exam.format)}"</p>
  </li>
}
