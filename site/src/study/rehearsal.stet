// Practice draws, which are made in the browser and never sent anywhere.
import icons { Icon }
import ../../../share/lottery
import ../../../share/odds { Chance }
import ../../../share/paper { Format }
import ../../../share/percent
import ../../../src/study { JoinedExam }
import ../tickets { FaceDown, Ticket }

// The list has to be at least as long as the draw.
pub view Rehearsal(exam: JoinedExam) {
  var numbers = List<Int>()
  var tries = 0
  var successes = 0

  live ticks = exam.topics.map(topic => exam.prepared.has(topic.id))
  live held = prepared_among(@numbers, @ticks)

  fn rehearse() {
    @numbers = lottery.draw(exam.topics.size, exam.format.drawn)
    @tries += 1
    if prepared_among(@numbers, @ticks) >= exam.format.answered { @successes += 1 }
  }

  <div class="stack">
    <div class="row">
      <hgroup>
        <h2>"Rehearse the draw"</h2>
        <p>"This is only practice. Nobody sees it, and it has no effect on your real draw."</p>
      </hgroup>
      <button class="primary end" on.click={rehearse()}>
        <Icon name={icons.dices}/>"Try a practice draw"
      </button>
    </div>
    if @tries == 0 {
      <FaceDown count={exam.format.drawn}/>
    } else {
      <ul class="tickets practice">
        for place, number in @numbers key (@tries, number) {
          <Ticket topics={exam.topics} number={number} place={place}>
            if @ticks.get(number - 1) == true {
              <span class="badge success">"Prepared"</span>
            } else {
              <span class="badge">"Not yet"</span>
            }
          </Ticket>
        }
      </ul>
      verdict = if @held >= exam.format.answered { "which is enough" } else { "which is too few" }
      <p role="status" class="verdict">
        <b>"You've prepared {@held} of these, {verdict}."</b>
        " So far you've had enough in {@successes} of {@tries.with_noun("try", "tries")}."
      </p>
    }
    <Outcomes ticks={@ticks} format={exam.format}/>
  </div>
}

fn prepared_among(numbers: [Int], ticks: [Bool]) -> Int {
  numbers.count(number => ticks.get(number - 1) == true)
}

// The working behind the chance: its rows that are enough add up to it.
view Outcomes(ticks: List<Bool>, format: Format) {
  live prepared = ticks.count(is_ticked => is_ticked)
  live possible = odds.chance_for(ticks, format).possible
  live tally = odds.tally_draws(@prepared, ticks.size - @prepared, format.drawn)

  <div class="card stack">
    <hgroup>
      <h2>"How many of your draw you'll have prepared"</h2>
      <p>
        "Of the C({ticks.size}, {format.drawn}) possible draws, C({@prepared}, k) × C({ticks.size - @prepared}, {format.drawn} − k) hold exactly k."
      </p>
    </hgroup>
    <ul class="outcomes">
      for held, draws in @tally key held {
        share = Chance { enough: draws, possible: @possible }
        <li class.enough={held >= format.answered}>
          <span>"{held} prepared"</span>
          <span class="track"><span style.width="{100.0 * share.to_float()}%"></span></span>
          <b>{percent.text(share)}</b>
        </li>
      }
    </ul>
  </div>
}
