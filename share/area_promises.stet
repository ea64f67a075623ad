// What a student is told in an exam by area, each set against the list of every possible draw. None
// of this is run.
import ./area_odds { Standing, Step }
import ./area_odds_proofs {
  are_standings, count_good, draws_by_area, held_from, held_in, holds_enough, is_prepared,
}
import ./areas { Area, are_apart }
import ./choice_proofs { choice_from, count_from, is_accepted }
import ./paper { DrawSize }

// ## The choice

pub proof fn every_draw_allows_a_choice(draw: [Int], listed: [Area], answered: Int) {
  require are_apart(listed) and listed.sum(area => area.minimum) <= answered <= draw.size
  require draw.all_distinct(it => it)
    and every area in listed { count_from(area, draw) == area.drawn }
  claim is_accepted(choice_from(draw, listed, answered), draw, listed, answered)

  choice_proofs.enough_allow_a_choice(draw, listed, answered)
}

// If a draw holds enough, some choice of its ticked topics is accepted. If it doesn't, none is.
pub proof fn enough_means_a_ticked_choice(
  draw: [Int],
  ticks: [Bool],
  listed: [Area],
  answered: Int,
  any_choice: [Int],
) {
  require are_apart(listed) and listed.sum(area => area.minimum) <= answered
  require draw.all_distinct(it => it)

  spec ticked = draw.filter(number => is_prepared(ticks, number))
  claim if holds_enough(listed, draw, ticks, answered) {
    is_accepted(choice_from(ticked, listed, answered), ticked, listed, answered)
  } else {
    not is_accepted(any_choice, ticked, listed, answered)
  }

  if holds_enough(listed, draw, ticks, answered) {
    choice_proofs.enough_allow_a_choice(ticked, listed, answered)
  } else if is_accepted(any_choice, ticked, listed, answered) {
    choice_proofs.a_choice_needs_enough(any_choice, ticked, listed, answered)
  }
}

// ## The chance

spec fn good_draws(listed: [Area], ticks: [Bool], answered: Int) -> Int {
  count_good(draws_by_area(listed), listed, ticks, answered)
}

pub proof fn the_chance_is_exact(
  standings: [Standing],
  listed: [Area],
  ticks: [Bool],
  answered: DrawSize,
) {
  require are_apart(listed) and are_standings(standings, listed, ticks)
  claim if area_odds.outlook(standings, answered) returns seen {
    seen.chance.enough.value() == good_draws(listed, ticks, answered)
      and seen.chance.possible.value() == draws_by_area(listed).size
      and (seen.advice is :cannot_miss)
        == (good_draws(listed, ticks, answered) == draws_by_area(listed).size)
  }

  area_odds_proofs.formula_counts_all_draws(standings, listed, ticks)
  area_odds_proofs.formula_counts_good_draws(standings, listed, ticks, answered)
}

// `later` is where the student stands once they've ticked topic `number`.
pub proof fn one_more_is_the_gain_from_any_topic_there(
  step: Step,
  number: Int,
  standings: [Standing],
  later: [Standing],
  listed: [Area],
  ticks: [Bool],
  answered: DrawSize,
) {
  require 1 <= number <= ticks.size and not ticks[number - 1]
  require are_apart(listed) and are_standings(standings, listed, ticks)
  require area_odds.is_exact(step, standings, answered)
    and listed[step.at].topic_numbers.has(number)
  require are_standings(later, listed, ticks.with_item_at(number - 1, true))

  spec after = ticks.with_item_at(number - 1, true)
  claim step.next.enough.value() == good_draws(listed, after, answered)
  claim step.gain.enough.value()
    == good_draws(listed, after, answered) - good_draws(listed, ticks, answered)

  prove every at in 0..listed.size {
    later[at].prepared == standings[at].prepared + Int(at == step.at)
  } by {
    one_more_held(listed[at].topic_numbers, ticks, number)
  }

  supposing_is_exact(step.at, standings, later, listed, ticks, after, answered)
}

// A bar is the chance with any `other` ticks that differ only in the chart's area.
pub proof fn the_chart_has_each_chance(
  at: Size,
  standings: [Standing],
  supposed: [Standing],
  listed: [Area],
  ticks: [Bool],
  other: [Bool],
  answered: DrawSize,
) {
  require are_apart(listed) and at < listed.size
  require are_standings(standings, listed, ticks) and are_standings(supposed, listed, other)
  require every i in 0..listed.size { i == at or supposed[i].prepared == standings[i].prepared }
  claim if area_odds.curve(standings, at, answered) returns bars {
    bars[supposed[at].prepared].enough.value() == good_draws(listed, other, answered)
      and bars[supposed[at].prepared].possible.value() == draws_by_area(listed).size
  }

  area_odds_proofs.formula_counts_all_draws(standings, listed, ticks)
  supposing_is_exact(at, standings, supposed, listed, ticks, other, answered)
}

proof fn supposing_is_exact(
  at: Size,
  standings: [Standing],
  supposed: [Standing],
  listed: [Area],
  ticks: [Bool],
  other: [Bool],
  answered: DrawSize,
) {
  require are_apart(listed) and at < listed.size
  require are_standings(standings, listed, ticks) and are_standings(supposed, listed, other)
  require every i in 0..listed.size { i == at or supposed[i].prepared == standings[i].prepared }
  claim area_odds_proofs.ways_supposing(standings, at, supposed[at].prepared, answered)
    == good_draws(listed, other, answered)

  prove every i in 0..listed.size { i == at or identical(supposed[i], standings[i]) }

  area_odds_proofs.any_area_can_go_first(supposed, at, answered)
  area_odds_proofs.formula_counts_good_draws(supposed, listed, other, answered)
}

proof fn one_more_held(numbers: [Int], ticks: [Bool], number: Int) {
  require 1 <= number <= ticks.size and not ticks[number - 1] and numbers.all_distinct(it => it)
  claim held_in(numbers, ticks.with_item_at(number - 1, true))
    == held_in(numbers, ticks) + Int(numbers.has(number))
  decreases numbers.size

  if numbers.size > 0 { one_more_held(numbers[1..], ticks, number) }
}
