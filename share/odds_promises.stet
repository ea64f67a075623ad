// What a student is told about their chance, each set against the list of every possible draw. None
// of this is run. Each needs a list that's at least as long as the draw, as the page does.
import ./odds
import ./odds_proofs { possible_draws }
import ./paper { Format }
import ./percent

spec fn good_draws(ticks: [Bool], format: Format) -> Int {
  possible_draws(ticks, format.drawn).count(draw => draw.count_of(true) >= format.answered)
}

spec fn cannot_miss(ticks: [Bool], format: Format) -> Bool {
  every draw in possible_draws(ticks, format.drawn) { draw.count_of(true) >= format.answered }
}

pub proof fn cannot_miss_just_when_told(ticks: [Bool], format: Format) {
  require format.drawn <= ticks.size
  claim (ticks.count_of(true) >= odds.needed_to_be_certain(ticks.size, format))
    == cannot_miss(ticks, format)

  odds_proofs.formula_counts_the_draws(ticks, format.drawn, format.answered)
}

pub proof fn shown_100_or_0_just_when_true(ticks: [Bool], format: Format) {
  require format.drawn <= ticks.size

  claim if odds.chance_for(ticks, format) returns chance and percent.figure(chance) returns shown {
    (shown == "100") == cannot_miss(ticks, format)
      and (shown == "0") == (good_draws(ticks, format) == 0)
      and (shown == "0") == (ticks.count_of(true) < format.answered)
  }

  spec prepared = ticks.count_of(true)
  odds_proofs.formula_counts_the_draws(ticks, format.drawn, format.answered)
  odds_proofs.when_possible(format.answered, prepared, ticks.size - prepared, format.drawn)
  odds_proofs.when_possible(0, prepared, ticks.size - prepared, format.drawn)
}

// It's the same whichever topic is ticked next, and is never a loss.
pub proof fn one_more_is_the_gain_from_any_topic(ticks: [Bool], next: Int, format: Format) {
  require 0 <= next < ticks.size and not ticks[next]

  spec prepared = ticks.count_of(true)
  spec after = ticks.with_item_at(next, true)
  claim if odds.gain_from_one_more(prepared, ticks.size - prepared, format) returns gain {
    gain.enough.value() == good_draws(after, format) - good_draws(ticks, format)
      and gain.enough.value() >= 0
      and gain.possible.value() == possible_draws(ticks, format.drawn).size
      and gain.possible.value() == possible_draws(after, format.drawn).size
  }

  odds_proofs.formula_counts_the_draws(ticks, format.drawn, format.answered)
  odds_proofs.formula_counts_the_draws(after, format.drawn, format.answered)
  odds_proofs.one_more(format.answered, prepared, ticks.size - prepared, format.drawn)
  odds_proofs.one_more(0, prepared, ticks.size - prepared, format.drawn)
}

pub proof fn the_chart_has_each_chance(ticks: [Bool], format: Format) {
  spec bar = odds.curve(ticks.size, format)[ticks.count_of(true)]
  claim bar.enough.value() == good_draws(ticks, format)
  claim bar.possible.value() == possible_draws(ticks, format.drawn).size

  odds_proofs.formula_counts_the_draws(ticks, format.drawn, format.answered)
}
