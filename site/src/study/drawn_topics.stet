// A student's draw, from which they choose the topics to answer, and on which they get their marks.
import calls
import icons { Icon }
import locale
import widgets/dialog
import ../../../share/areas { Area }
import ../../../share/marks { Mark }
import ../../../share/paper { Format }
import ../../../src/orals
import ../../../src/study { JoinedExam, OwnDraw }
import ../tickets { Ticket }
import ../wording

pub view Choosing(exam: JoinedExam, draw: OwnDraw) {
  var picked = List<Int>()

  // The professor may be looking at this screen, so the ticks stay off it until they're asked for.
  var shows_ticks = false

  live wanted = exam.format.answered

  fn pick(number: Int, is_picked: Bool) {
    @picked.retain(other => other != number)
    if is_picked { @picked.push(number) }
  }

  <div class="stack">
    <div class="row">
      <h2>"Choose {@wanted.with_noun("topic", "topics")} to answer"</h2>
      <label class="end inline-label">
        <input type="checkbox" role="switch" checked={edit @shows_ticks}/>
        "Show my private ticks"
      </label>
    </div>
    if exam.format.is_by_area() { <Minimums listed={exam.areas_in_draw} picked={@picked}/> }
    <ul class="tickets">
      for place, number in draw.numbers key number {
        <Ticket
          topics={exam.topics}
          format={exam.format}
          in_areas={exam.areas_in_draw}
          number={number}
          place={place}
        >
          <label class="inline-label covers">
            <input
              type="checkbox"
              aria-label="Answer topic {number}"
              checked={@picked.has(number)}
              on.change={pick(number, checked)}
            />
            "Answer this"
          </label>
          if @shows_ticks and exam.prepared.has(exam.topics[number - 1].id) {
            <span class="badge success">"Prepared"</span>
          }
        </Ticket>
      }
    </ul>
    <div class="row">
      <ConfirmButton exam={exam} picked={@picked}/>
      <span role="status" class.danger={@picked.size > @wanted}>
        "{@picked.size} of {@wanted} chosen"
      </span>
      <span class="muted end">"Drawn on {locale.date_time(draw.made_at)}"</span>
    </div>
  </div>
}

view Minimums(listed: List<Area>, picked: List<Int>) {
  <ul class="card minimums">
    for area in listed {
      count = area.count_in(picked)
      <li>
        <b>{areas.label(area.name)}</b>
        <small class="muted">{wording.quota(area)}</small>
        <span class="badge" class.warning={count < area.minimum}>"{count} chosen"</span>
      </li>
    }
  </ul>
}

view ConfirmButton(exam: JoinedExam, picked: List<Int>) {
  <button
    class="primary"
    disabled={picked.size != exam.format.answered}
    on.click={
      if not areas.short_of(exam.areas_in_draw, picked).is_empty() {
        fail calls.invalid(areas.shortfall(exam.areas_in_draw, picked))
      }

      names = picked.map(number => Text("“{wording.topic_name(exam.topics, number)}”"))
      detail = "You'll answer {locale.list(names)}. You can't change this afterwards."
      if await dialog.confirm("Is that your choice?", detail, accept: "Yes, these") {
        await Server.orals.choose(exam.id, picked)
      }
    }
  >
    "Confirm my choice"
  </button>
}

pub view Chosen(exam: JoinedExam, draw: OwnDraw) {
  <div class="stack">
    if marks.mean(exam.marks) is some(result) {
      <div>
        <p class="eyebrow">"Your result"</p>
        <p class="chance-figure result">{wording.out_of(result, exam.format)}</p>
      </div>
    } else {
      <hgroup>
        <h2>"Your topics"</h2>
        <p>"Good luck. Your marks will show here once {exam.professor} releases them."</p>
      </hgroup>
    }
    <ul class="tickets">
      for place, number in draw.numbers key number {
        mark = exam.marks.first_where(it => it.number == number)
        <Ticket
          topics={exam.topics}
          format={exam.format}
          in_areas={exam.areas_in_draw}
          number={number}
          place={place}
          class.set-aside={mark is none}
        >
          if mark is some(chosen) {
            <ChosenFoot mark={chosen} format={exam.format}/>
          } else {
            <span class="muted">"Set aside"</span>
          }
        </Ticket>
      }
    </ul>
    <p class="muted">"Drawn on {locale.date_time(draw.made_at)}"</p>
  </div>
}

view ChosenFoot(mark: Mark, format: Format) {
  if mark.points is some(points) {
    if not mark.comment.is_blank() { <p class="notes comment">{mark.comment}</p> }
    <b class="points">{wording.out_of(points, format)}</b>
  } else {
    <span class="badge primary"><Icon name={icons.check}/>"Chosen"</span>
  }
}
