// The heading that's above each of a professor's screens for one exam.
import locale
import ../../../src/exams
import ../layout { Shell }
import ../wording

pub view TeachFrame(id: Text, children: view()) at "/teach/{id}" in Shell {
  live exam = await Server.exams.one(id)

  <title>{@exam.details.title}</title>
  <header>
    <hgroup>
      <h1>{@exam.details.title}</h1>
      <p>"{locale.date(@exam.details.day)} · {wording.format_summary(@exam.format)}"</p>
    </hgroup>
  </header>
  children()
}
