// A student's chance, and what one more topic would add to it.
import ../../../share/odds { Chance }
import ../../../share/paper { Format }
import ../../../share/percent
import ../chance_chart { ChanceChart }
import ../wording
import ./tick_list { TickList }

pub view WholeListPanel(ticks: TickList, format: Format) {
  live chance = odds.chance_for(ticks.by_topic, format)

  <ChanceCard ticks={ticks} format={format} chance={@chance}>
    <OneMore prepared={ticks.prepared} unprepared={ticks.unprepared()} format={format}/>
  </ChanceCard>
  <div class="card stack after-list">
    <h2>"What it would take"</h2>
    <ChanceChart topic_count={ticks.by_topic.size} format={format} prepared={ticks.prepared}/>
  </div>
}

// `children` says what one more topic would add.
pub view ChanceCard(ticks: TickList, format: Format, chance: Chance, children: view()) {
  <div class="card chance">
    <p class="eyebrow">"With {ticks.summary()}"</p>
    <p class="chance-figure" role="status">{percent.text(chance)}</p>
    <p>
      "chance of drawing at least {format.answered.with_noun("topic", "topics")} that you've prepared{wording.any_minimums(format)}"
    </p>
    <p class="exact">
      "Exactly {percent.with_commas(chance.enough)} of {percent.with_commas(chance.possible)} possible draws"
    </p>
    children()
  </div>

  // A phone has no room for the panel beside the list, so this stays in sight instead.
  <p class="chance-pill" aria-hidden="true">{percent.text(chance)}</p>
}

pub const cannot_miss = "You can't miss: every possible draw holds enough."

view OneMore(prepared: Size, unprepared: Size, format: Format) {
  <p class="one-more">
    if prepared >= odds.needed_to_be_certain(prepared + unprepared, format) {
      "{cannot_miss}"
    } else if prepared + 1 < format.answered {
      "One more adds nothing yet. Your chance starts at {format.answered} prepared topics."
    } else {
      next = odds.chance_with(prepared + 1, unprepared - 1, format)
      gain = odds.gain_from_one_more(prepared, unprepared, format)
      "One more adds " <b>"{percent.figure(gain)} points"</b> ", to make it {percent.text(next)}."
    }
  </p>
}
