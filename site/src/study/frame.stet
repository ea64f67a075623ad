// The heading and the tabs that are above each of a student's screens for one exam.
import locale
import router
import widgets/tabs
import ../../../src/study
import ../badges { StageBadge }
import ../layout { Shell }
import ../wording

table Section | title: Str {
  prepare     | "Prepare"
  day         | "Exam day"
}

pub view StudyFrame(id: Text, children: view()) at "/exams/{id}" in Shell {
  live exam = await Server.study.exam(id)
  live details = @exam.details
  live section = Section.from_name(router.segments().get(2) else "") else Section.prepare

  <title>{@details.title}</title>
  <header>
    <hgroup>
      <h1>{@details.title}</h1>
      <p>
        "{locale.date(@details.day)} · {@exam.professor} · "
        <span class="unbroken">{wording.format_summary(@exam.format)}</span>
        " "
        <StageBadge stage={@exam.stage} day={@details.day}/>
      </p>
    </hgroup>
  </header>
  if @exam.progress is :called and @section is :prepare {
    <p class="alert warning" role="alert">
      <span>"You've been called in. " <a href="/exams/{id}/day">"Go to your draw"</a></span>
    </p>
  }
  if @exam.progress is :absent {
    <p class="alert danger" role="alert">
      "You're recorded as absent. Speak to {@exam.professor}, who can still call you in."
    </p>
  }
  <tabs.Tabs
    id="sections"
    aria-label="Sections"
    items={Section.all}
    selected={@section}
    on.select={router.push("/exams/{id}/{value.name}")}
  >
    view label(item) { {item.title} }
  </tabs.Tabs>
  <tabs.Panel id="sections">children()</tabs.Panel>
}
