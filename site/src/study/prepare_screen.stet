// The topics that a student has to prepare.
import ../../../src/study
import ./frame { StudyFrame }

view PrepareScreen(id: Text) at "/exams/{id}/prepare" in StudyFrame {
  live exam = await Server.study.exam(id)

  <ol>
    for topic in @exam.topics { <li class="topic-title">{topic.wording.title}</li> }
  </ol>
}
