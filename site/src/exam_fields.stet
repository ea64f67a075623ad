// The fields that a professor fills in, for a new exam and for one that's being changed.
import editing { Draft }
import ../../share/paper { Details, Format }
import ./layout { Field }

pub view DetailsFields(edit details: Draft<Details>) {
  <Field
    label="Title"
    value={edit @details.title}
    required
    placeholder="Qualifying oral in physics"
  />
  <Field label="Day of the exam" type="date" value={edit @details.day} required/>
  <div>
    <label>
      "Notes for students"
      <textarea
        value={edit @details.notes}
        placeholder="The room, the time, what to bring"
      ></textarea>
    </label>
  </div>
}

pub view FormatFields(edit format: Draft<Format>) {
  <div class="format-fields">
    <Field label="Topics drawn" type="number" value={edit @format.drawn} required/>
    <Field label="Topics to answer" type="number" value={edit @format.answered} required/>
    <Field label="Top mark" type="number" value={edit @format.top_mark} required/>
  </div>
}
