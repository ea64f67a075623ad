// A professor sets an exam's numbers, for the whole list or for each area.
import editing { Draft }
import widgets/toasts
import ../../../share/areas { Entry }
import ../../../src/exams { OwnExam }
import ../exam_fields { FormatFields }
import ../layout { Field }
import ./unsaved

table Way    | title: Str {
  whole_list | "Whole list"
  by_area    | "By area"
}

pub view NumbersCard(exam: OwnExam) {
  live saved = if exam.format.is_by_area() { Way.by_area } else { Way.whole_list }
  var shown = @saved
  live is_switching = @shown != @saved

  task follow_saved {
    restart on @saved

    @shown = @saved
  }

  <unsaved.WatchSwitch is_unsaved={@is_switching}/>
  <div class="card stack">
    <h2>"The draw and the marks"</h2>
    <div class="row">
      <div class="segmented" role="group" aria-label="How topics are drawn">
        for way in Way.all {
          <button aria-pressed={@shown == way} on.click={@shown = way}>{way.title}</button>
        }
      </div>
      if @is_switching { <small class="warning">"Save the numbers to switch."</small> }
    </div>
    match @shown {
      :whole_list => <WholeListForm exam={exam}/>
      :by_area => <AreasForm exam={exam}/>
    }
  </div>
}

view WholeListForm(exam: OwnExam) {
  var draft = Draft.of(exam.format)

  <form
    id={unsaved.Watched.numbers_form.id}
    edits={edit @draft}
    key={exam.id}
    on.submit={
      await Server.exams.change_format(exam.id, form)
      toasts.show("The numbers are saved.", kind: :success)
    }
  >
    <FormatFields format={edit @draft}/>
    <footer><button>"Save the numbers"</button></footer>
  </form>
}

view AreasForm(exam: OwnExam) {
  var draft = Draft.of(areas.numbers_of(exam.areas_on_list, exam.format))

  <form
    id={unsaved.Watched.numbers_form.id}
    edits={edit @draft}
    key={exam.id}
    on.submit={
      await Server.exams.draw_by_area(exam.id, form)
      toasts.show("The numbers are saved.", kind: :success)
    }
  >
    for at, entry in @draft.entries {
      area = exam.areas_on_list.first_where(it => it.name == entry.area.text()) else continue
      <EntryFields
        entry={edit @draft.entries[at]}
        label={areas.label(area.name)}
        size={area.topic_numbers.size}
      />
    }
    <div class="format-fields totals">
      <p>
        "Topics drawn"
        <output>{@draft.entries.sum(entry => i128(entry.drawn.value() else 0))}</output>
      </p>
      <Field label="Topics to answer" type="number" value={edit @draft.answered} required/>
      <Field label="Top mark" type="number" value={edit @draft.top_mark} required/>
    </div>
    <footer><button>"Save the numbers"</button></footer>
  </form>
}

view EntryFields(edit entry: Draft<Entry>, label: Str, size: Int) {
  <div class="format-fields entry-fields">
    <p><b>{label}</b><small class="muted">{size.with_noun("topic", "topics")}</small></p>
    <Field label="Drawn" aria-label="Drawn from {label}" type="number" value={edit @entry.drawn}/>
    <Field
      label="Minimum"
      aria-label="Minimum to answer from {label}"
      type="number"
      value={edit @entry.minimum}
    />
  </div>
}
