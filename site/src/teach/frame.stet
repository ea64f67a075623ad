// The heading and the tabs that are above each of a professor's screens for one exam.
import locale
import router
import widgets/tabs
import ../../../share/areas
import ../../../src/exams
import ../badges { StageBadge }
import ../layout { Shell }
import ../wording
import ./stage_buttons { StageButtons }
import ./unsaved

table Section | title: Str {
  topics      | "Topics"
  students    | "Students"
  settings    | "Settings"
}

pub view TeachFrame(id: Text, children: view()) at "/teach/{id}" in Shell {
  live exam = await Server.exams.one(id)
  live section = Section.from_name(router.segments().get(2) else "") else Section.topics

  <unsaved.AskBeforeLeaving/>
  <title>{@exam.details.title}</title>
  <header>
    <hgroup>
      <h1>{@exam.details.title}</h1>
      <p>
        "{locale.date(@exam.details.day)} · {wording.format_summary(@exam.format)} "
        <StageBadge stage={@exam.stage} day={@exam.details.day}/>
      </p>
    </hgroup>
    <StageButtons exam={@exam}/>
  </header>
  if not areas.fit(@exam.areas_on_list, @exam.format) {
    <p class="alert warning misfits" role="status">
      "{areas.misfits(@exam.areas_on_list)} The exam can't start until you mend the list, or save the numbers in Settings."
    </p>
  }
  <tabs.Tabs
    id="sections"
    aria-label="Sections"
    items={Section.all}
    selected={@section}
    on.select={if await unsaved.may_leave() { router.push("/teach/{id}/{value.name}") }}
  >
    view label(item) { {item.title} }
  </tabs.Tabs>
  <tabs.Panel id="sections">children()</tabs.Panel>
}
