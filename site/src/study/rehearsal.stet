// Practice draws, which are made in the browser and never sent anywhere.
import icons { Icon }
import locale
import ../../../share/area_odds { Standing }
import ../../../share/areas
import ../../../share/lottery
import ../../../share/odds { Chance }
import ../../../share/percent
import ../../../src/study { JoinedExam }
import ../tickets { FaceDown, Ticket }
import ../wording
import ./prospects { Basis }
import ./tick_list { TickList }

pub view Rehearsal(exam: JoinedExam, ticks: TickList, basis: Basis) {
  var numbers = List<Int>()
  var tries = 0
  var successes = 0

  live held = ticks.among(@numbers)

  fn rehearse() {
    @numbers = lottery.draw_from_each(
      lottery.urns_for(exam.areas_in_draw, exam.topics.size, exam.format.drawn)
    )
    @tries += 1
    if areas.are_enough(exam.areas_in_draw, ticks.among(@numbers), exam.format.answered) {
      @successes += 1
    }
  }

  <div class="stack">
    <div class="row">
      <hgroup>
        <h2>"Rehearse the draw"</h2>
        <p>"This is only practice. Nobody sees it, and it has no effect on your real draw."</p>
      </hgroup>
      <button class="primary end" on.click={rehearse()}>
        <Icon name={icons.dices}/>"Try a practice draw"
      </button>
    </div>
    if @tries == 0 {
      <FaceDown count={exam.format.drawn}/>
    } else {
      <ul class="tickets practice">
        for place, number in @numbers key (@tries, number) {
          <Ticket
            topics={exam.topics}
            format={exam.format}
            in_areas={exam.areas_in_draw}
            number={number}
            place={place}
          >
            if ticks.has(number) {
              <span class="badge success">"Prepared"</span>
            } else {
              <span class="badge">"Not yet"</span>
            }
          </Ticket>
        }
      </ul>
      <p role="status" class="verdict">
        <b>"You've prepared {@held.size} of these, {verdict(exam, @held)}."</b>
        " So far you've had enough in {@successes} of {@tries.with_noun("try", "tries")}."
      </p>
    }
    <Outcomes basis={basis}/>
  </div>
}

fn verdict(exam: JoinedExam, held: [Int]) -> Text {
  if areas.are_enough(exam.areas_in_draw, held, exam.format.answered) { return "which is enough" }
  if held.size < exam.format.answered { return "which is too few" }
  "but too few in {locale.list(areas.short_of(exam.areas_in_draw, held).map(it => areas.label(it.name)))}"
}

// The working behind the chance. For a whole list, the rows that are enough add up to it.
view Outcomes(basis: Basis) {
  <div class="card stack">
    <h2>"How many of your draw you'll have prepared"</h2>
    match basis {
      :whole_list(standing) => <OutcomeBars standing={standing}/>
      :by_area(listed, standings) => {
        for at, area in listed {
          <div class="area-outcomes">
            <h3>"{areas.label(area.name)} " <small class="muted">{wording.quota(area)}</small></h3>
            <OutcomeBars standing={standings[at]}/>
          </div>
        }
      }
    }
  </div>
}

view OutcomeBars(standing: Standing) {
  Standing { prepared, unprepared, drawn, minimum } = standing
  possible = odds.binomials(prepared + unprepared, drawn)[drawn]

  <p class="muted formula">
    "Of the C({prepared + unprepared}, {drawn}) possible draws, C({prepared}, k) × C({unprepared}, {drawn} − k) hold exactly k."
  </p>
  <ul class="outcomes">
    for held, draws in odds.tally_draws(prepared, unprepared, drawn) key held {
      share = Chance { enough: draws, possible }
      <li class.enough={held >= minimum}>
        <span>"{held} prepared"</span>
        <span class="track"><span style.width="{100.0 * share.to_float()}%"></span></span>
        <b>{percent.text(share)}</b>
      </li>
    }
  </ul>
}
