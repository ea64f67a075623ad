// The students in an exam, and how far each has got.
import icons { Icon }
import extra/data_table
import widgets/dialog
import ../../../src/exam_day
import ../../../src/exams { OwnExam }
import ../../../src/roster { Candidate }
import ../badges { NamesakeBadge, ProgressBadge }
import ../wording
import ./frame { TeachFrame }
import ./join_code { JoinCode }
import ./marks_file

view StudentsScreen(id: Text) at "/teach/{id}/students" in TeachFrame {
  live exam = await Server.exams.one(id)
  live candidates = await Server.roster.list(id)
  live columns = [
    data_table.column("name", "Student", also_shows: ["email"]),
    data_table.column("progress", "Progress", searchable: false),
    data_table.column("drawn", "Topics drawn", has_data: false),
    data_table.column("result", "Result", searchable: false),
    data_table.actions_column("Actions", width: 260),
  ]
  live table = data_table.table(@candidates, it => it.id, @columns, default_sort: "name")

  <div class="stack">
    <JoinCode exam_id={id} code={@exam.code}/>
    <div class="row">
      <data_table.Search table={@table} label="Find a student" class="search"/>
      if @exam.stage is not :preparing and @candidates.any(it => it.progress is :waiting) {
        <CallEveryoneButton exam_id={id}/>
      }
      if @exam.has_draws or @candidates.any(it => it.progress is :absent) {
        <button on.click={marks_file.download(@exam, @candidates)}>
          <Icon name={icons.download}/>
          "Download the marks"
        </button>
      }
    </div>
    <data_table.Table table={@table} label="Students" empty="Nobody has joined yet.">
      view cell(candidate, field) {
        match field {
          "name" => <div class="student">
            <a href="/teach/{id}/students/{candidate.id}">{candidate.name}</a>
            <small class="muted">{candidate.email}</small>
            if candidate.has_namesake { <NamesakeBadge/> }
          </div>
          "progress" => <ProgressBadge progress={candidate.progress}/>
          "drawn" => {
            if not candidate.drawn.is_empty() { <DrawnNumbers exam={@exam} candidate={candidate}/> }
          }
          "result" => {
            if candidate.result is some(result) {
              <b class="result">{wording.out_of(result, @exam.format)}</b>
            }
          }
          else => <Actions exam={@exam} candidate={candidate}/>
        }
      }
    </data_table.Table>
    <data_table.Footer table={@table}/>
  </div>
}

view DrawnNumbers(exam: OwnExam, candidate: Candidate) {
  <span class="balls">
    for number in candidate.drawn {
      <span
        class="ball"
        class.chosen={candidate.chosen.has(number)}
        data-tip={exam.topics.get(number - 1)?.wording.title}
      >
        {number}
      </span>
    }
  </span>
}

view CallEveryoneButton(exam_id: Text) {
  <button
    on.click={
      detail = "Every student will be able to draw now, even those whose turn is hours away."
      if await dialog.confirm("Call everyone in?", detail, accept: "Call them") {
        await Server.exam_day.call_everyone(exam_id)
      }
    }
  >
    "Call everyone in"
  </button>
}

view Actions(exam: OwnExam, candidate: Candidate) {
  <div class="row-actions">
    if exam.stage is not :preparing and candidate.progress is not :marked | :absent {
      <button
        class="ghost small"
        aria-label="Record {candidate.name} as absent"
        on.click={await Server.exam_day.record_absence(exam.id, candidate.id)}
      >
        "Record as absent"
      </button>
    }
    match candidate.progress {
      :waiting => {
        if exam.stage is not :preparing {
          <CallButton exam_id={exam.id} candidate={candidate}/>
        }
        <RemoveButton exam_id={exam.id} candidate={candidate}/>
      }
      :called => {
        <button
          class="ghost small"
          aria-label="Undo the call for {candidate.name}"
          on.click={await Server.exam_day.call(exam.id, candidate.id, false)}
        >
          "Undo the call"
        </button>
      }
      :chosen => <a
        class="button small"
        aria-label="Mark {candidate.name}"
        href="/teach/{exam.id}/students/{candidate.id}"
      >
        "Mark"
      </a>
      :absent => {
        <button
          class="ghost small"
          aria-label="Undo the absence of {candidate.name}"
          on.click={await Server.exam_day.undo_absence(exam.id, candidate.id)}
        >
          "Undo"
        </button>
        <CallButton exam_id={exam.id} candidate={candidate}/>
        if candidate.drawn.is_empty() { <RemoveButton exam_id={exam.id} candidate={candidate}/> }
      }
      :drawn | :marked => {}
    }
  </div>
}

view CallButton(exam_id: Text, candidate: Candidate) {
  <button
    class="small"
    aria-label="Call in {candidate.name}"
    on.click={await Server.exam_day.call(exam_id, candidate.id, true)}
  >
    "Call in"
  </button>
}

view RemoveButton(exam_id: Text, candidate: Candidate) {
  <button
    class="ghost icon small"
    aria-label="Remove {candidate.name}"
    data-tip="Remove from the exam"
    on.click={
      detail = "They can join again, unless you replace the code."
      if await dialog.confirm(
        "Remove {candidate.name}?",
        detail,
        accept: "Remove",
        is_destructive: true,
      ) {
        await Server.roster.remove(exam_id, candidate.id)
      }
    }
  >
    <Icon name={icons.user_minus}/>
  </button>
}
