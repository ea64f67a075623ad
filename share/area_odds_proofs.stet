// What "the exact share of possible draws" means by area, and why area_odds.stet's formula gives
// it. None of this is run.
import ./area_odds { Standing }
import ./areas { Area, are_apart }
import ./odds_proofs { binomial, possible_draws }

// ## The draws

// Every way to draw the set number of topics from each area, each once.
pub spec fn draws_by_area(listed: [Area]) -> [List<Int>] {
  decreases listed.size

  if listed.is_empty() { return [[]] }
  pairings(possible_draws(listed[0].topic_numbers, listed[0].drawn), draws_by_area(listed[1..]))
}

spec fn pairings(parts: [List<Int>], rests: [List<Int>]) -> [List<Int>] {
  decreases parts.size

  if parts.is_empty() { return [] }
  rests.map(rest => parts[0] + rest) + pairings(parts[1..], rests)
}

pub spec fn is_prepared(ticks: [Bool], number: Int) -> Bool { ticks.get(number - 1) == true }

pub spec fn held_in(numbers: [Int], ticks: [Bool]) -> Int {
  numbers.count(number => is_prepared(ticks, number))
}

pub spec fn held_from(area: Area, draw: [Int], ticks: [Bool]) -> Int {
  draw.count(number => is_prepared(ticks, number) and area.topic_numbers.has(number))
}

pub spec fn holds_enough(listed: [Area], draw: [Int], ticks: [Bool], need: Int) -> Bool {
  held_in(draw, ticks) >= need
    and every area in listed { held_from(area, draw, ticks) >= area.minimum }
}

pub spec fn is_standing(standing: Standing, area: Area, ticks: [Bool]) -> Bool {
  standing.prepared == held_in(area.topic_numbers, ticks)
    and standing.prepared + standing.unprepared == area.topic_numbers.size
    and standing.drawn == area.drawn
    and standing.minimum == area.minimum
}

pub spec fn are_standings(standings: [Standing], listed: [Area], ticks: [Bool]) -> Bool {
  standings.size == listed.size
    and every at in 0..listed.size { is_standing(standings[at], listed[at], ticks) }
}

// ## The formula

pub spec fn all_ways(standings: [Standing]) -> Int {
  decreases standings.size

  first = standings.first() else return 1
  all_ways(standings[1..]) * binomial(first.prepared + first.unprepared, first.drawn)
}

pub spec fn good_ways(standings: [Standing], need: Int) -> Int {
  decreases 30 * standings.size  // `ways_from` takes fewer than 30 steps in each area.

  first = standings.first() else return Int(need <= 0)
  ways_from(first.minimum, first.prepared, first.unprepared, first.drawn, standings[1..], need)
}

// One area's part holds `least` prepared topics or more, and the `others` make up the need.
pub spec fn ways_from(
  least: Int,
  prepared: Int,
  unprepared: Int,
  drawn: Int,
  others: [Standing],
  need: Int,
) -> Int {
  decreases 30 * others.size + 1 + max(drawn + 1 - least, 0)

  if least > drawn { return 0 }
  binomial(prepared, least) * binomial(unprepared, drawn - least)
      * good_ways(others, max(need - least, 0))
    + ways_from(least + 1, prepared, unprepared, drawn, others, need)
}

// The good draws, if this many were prepared in the area `at`.
pub spec fn ways_supposing(standings: [Standing], at: Int, prepared: Int, need: Int) -> Int {
  here = standings.get(at) else return 0
  unprepared = here.prepared + here.unprepared - prepared
  ways_from(here.minimum, prepared, unprepared, here.drawn, standings.without(at), need)
}

spec fn ways_in(area: Standing, least: Int, others: [Standing], need: Int) -> Int {
  ways_from(least, area.prepared, area.unprepared, area.drawn, others, need)
}

spec fn ways_to_hold(area: Standing, held: Int) -> Int {
  binomial(area.prepared, held) * binomial(area.unprepared, area.drawn - held)
}

// ## The formula counts the draws

pub proof fn formula_counts_all_draws(standings: [Standing], listed: [Area], ticks: [Bool]) {
  require are_standings(standings, listed, ticks)
  claim draws_by_area(listed).size == all_ways(standings)
  decreases listed.size

  if listed.size > 0 {
    formula_counts_all_draws(standings[1..], listed[1..], ticks)
    about_parts(listed[0].topic_numbers, listed[0].drawn)
    count_pairings(
      possible_draws(listed[0].topic_numbers, listed[0].drawn),
      draws_by_area(listed[1..]),
    )
  }
}

pub proof fn formula_counts_good_draws(
  standings: [Standing],
  listed: [Area],
  ticks: [Bool],
  need: Int,
) {
  require are_standings(standings, listed, ticks) and are_apart(listed) and need >= 0
  claim count_good(draws_by_area(listed), listed, ticks, need) == good_ways(standings, need)
  decreases listed.size

  if listed.size > 0 {
    spec parts = possible_draws(listed[0].topic_numbers, listed[0].drawn)
    prove every less in 0..=need {
      count_good(draws_by_area(listed[1..]), listed[1..], ticks, less)
        == good_ways(standings[1..], less)
    } by {
      formula_counts_good_draws(standings[1..], listed[1..], ticks, less)
    }

    about_parts(listed[0].topic_numbers, listed[0].drawn)
    draws_keep_out(listed[1..], listed[0])
    count_good_pairings(parts, draws_by_area(listed[1..]), listed, standings[1..], ticks, need)
    group_by_held(standings[0], listed[0], listed[0].minimum, standings[1..], ticks, need)
  }
}

pub spec fn count_good(draws: [List<Int>], listed: [Area], ticks: [Bool], need: Int) -> Int {
  draws.count(draw => holds_enough(listed, draw, ticks, need))
}

proof fn about_parts(numbers: [Int], size: Int) {
  require size >= 0
  claim possible_draws(numbers, size).size == binomial(numbers.size, size)
  claim every part in possible_draws(numbers, size) {
    part.size == size and every number in part { numbers.has(number) }
  }

  decreases numbers.size

  if size > 0 and numbers.size > 0 {
    about_parts(numbers[1..], size)
    about_parts(numbers[1..], size - 1)
  }
}

proof fn count_pairings(parts: [List<Int>], rests: [List<Int>]) {
  claim pairings(parts, rests).size == rests.size * parts.size
  decreases parts.size

  if parts.size > 0 { count_pairings(parts[1..], rests) }
}

spec fn keep_out(draws: [List<Int>], area: Area) -> Bool {
  every draw in draws {
    every number in draw { not area.topic_numbers.has(number) }
  }
}

proof fn draws_keep_out(listed: [Area], outside: Area) {
  require every area in listed {
    every number in area.topic_numbers { not outside.topic_numbers.has(number) }
  }

  claim keep_out(draws_by_area(listed), outside)
  decreases listed.size

  if listed.size > 0 {
    draws_keep_out(listed[1..], outside)
    about_parts(listed[0].topic_numbers, listed[0].drawn)
    pairings_keep_out(
      possible_draws(listed[0].topic_numbers, listed[0].drawn),
      draws_by_area(listed[1..]),
      outside,
    )
  }
}

proof fn pairings_keep_out(parts: [List<Int>], rests: [List<Int>], outside: Area) {
  require keep_out(parts, outside) and keep_out(rests, outside)
  claim keep_out(pairings(parts, rests), outside)
  decreases parts.size

  if parts.size > 0 { pairings_keep_out(parts[1..], rests, outside) }
}

// The ways to make a good draw out of one of these `parts` that holds at least `least`.
spec fn completions(
  parts: [List<Int>],
  least: Int,
  others: [Standing],
  ticks: [Bool],
  need: Int,
) -> Int {
  decreases parts.size

  if parts.is_empty() { return 0 }
  held = held_in(parts[0], ticks)
  completions(parts[1..], least, others, ticks, need)
    + if held >= least { good_ways(others, max(need - held, 0)) } else { 0 }
}

proof fn count_good_pairings(
  parts: [List<Int>],
  rests: [List<Int>],
  listed: [Area],
  others: [Standing],
  ticks: [Bool],
  need: Int,
) {
  require listed.size > 0 and are_apart(listed) and need >= 0 and keep_out(rests, listed[0])
  require every part in parts {
    every number in part { listed[0].topic_numbers.has(number) }
  }

  require every less in 0..=need {
    count_good(rests, listed[1..], ticks, less) == good_ways(others, less)
  }

  claim count_good(pairings(parts, rests), listed, ticks, need)
    == completions(parts, listed[0].minimum, others, ticks, need)
  decreases parts.size

  if parts.size > 0 {
    count_good_pairings(parts[1..], rests, listed, others, ticks, need)
    count_good_with_part(parts[0], rests, listed, ticks, need)
  }
}

proof fn count_good_with_part(
  part: [Int],
  rests: [List<Int>],
  listed: [Area],
  ticks: [Bool],
  need: Int,
) {
  require listed.size > 0 and are_apart(listed) and keep_out(rests, listed[0])
  require every number in part { listed[0].topic_numbers.has(number) }

  spec held = held_in(part, ticks)
  claim count_good(rests.map(rest => part + rest), listed, ticks, need)
    == if held >= listed[0].minimum {
      count_good(rests, listed[1..], ticks, max(need - held, 0))
    } else {
      0
    }

  prove every rest in rests {
    holds_enough(listed, part + rest, ticks, need)
      == (held >= listed[0].minimum and holds_enough(listed[1..], rest, ticks, max(need - held, 0)))
  } by {
    split_draw(part, rest, listed, ticks, need)
  }
}

proof fn split_draw(part: [Int], rest: [Int], listed: [Area], ticks: [Bool], need: Int) {
  require listed.size > 0 and are_apart(listed)
  require every number in part { listed[0].topic_numbers.has(number) }
  require every number in rest { not listed[0].topic_numbers.has(number) }

  spec held = held_in(part, ticks)
  claim holds_enough(listed, part + rest, ticks, need)
    == (held >= listed[0].minimum and holds_enough(listed[1..], rest, ticks, max(need - held, 0)))

  prove held_from(listed[0], part + rest, ticks) == held
}

proof fn group_by_held(
  standing: Standing,
  area: Area,
  least: Int,
  others: [Standing],
  ticks: [Bool],
  need: Int,
) {
  require is_standing(standing, area, ticks)

  spec parts = possible_draws(area.topic_numbers, area.drawn)
  claim completions(parts, least, others, ticks, need) == ways_in(standing, least, others, need)

  decreases area.drawn + 1 - least

  split_completions(parts, least, others, ticks, need)
  if least > area.drawn {
    about_parts(area.topic_numbers, area.drawn)
  } else {
    group_by_held(standing, area, least + 1, others, ticks, need)
    count_exactly(area.topic_numbers, ticks, area.drawn, least)
  }
}

spec fn holding(parts: [List<Int>], ticks: [Bool], held: Int) -> Int {
  parts.count(part => held_in(part, ticks) == held)
}

proof fn split_completions(
  parts: [List<Int>],
  least: Int,
  others: [Standing],
  ticks: [Bool],
  need: Int,
) {
  claim completions(parts, least, others, ticks, need)
    == holding(parts, ticks, least) * good_ways(others, max(need - least, 0))
      + completions(parts, least + 1, others, ticks, need)
  claim if parts.all(part => part.size < least) {
    completions(parts, least, others, ticks, need) == 0
  }

  decreases parts.size

  if parts.size > 0 { split_completions(parts[1..], least, others, ticks, need) }
}

// This is by induction on the topics, and each step is Pascal's rule.
proof fn count_exactly(numbers: [Int], ticks: [Bool], drawn: Int, held: Int) {
  require drawn >= 0

  spec prepared = held_in(numbers, ticks)
  claim holding(possible_draws(numbers, drawn), ticks, held)
    == binomial(prepared, held) * binomial(numbers.size - prepared, drawn - held)

  decreases numbers.size

  if drawn > 0 and numbers.size > 0 {
    spec rest = numbers[1..]
    spec shorter = possible_draws(rest, drawn - 1)
    spec gained = if is_prepared(ticks, numbers[0]) { 1 } else { 0 }
    count_exactly(rest, ticks, drawn, held)
    count_exactly(rest, ticks, drawn - 1, held - gained)
    prove prepared == held_in(rest, ticks) + gained
    prove holding(possible_draws(numbers, drawn), ticks, held)
      == holding(possible_draws(rest, drawn), ticks, held) + holding(shorter, ticks, held - gained)
  }
}

// ## The order of the areas doesn't matter

pub proof fn any_area_can_go_first(standings: [Standing], at: Int, need: Int) {
  require 0 <= at < standings.size and need >= 0
  claim good_ways(standings, need) == ways_supposing(standings, at, standings[at].prepared, need)
  decreases at

  if at > 0 {
    spec first = standings[0]
    spec moved = standings[at]
    spec rest = standings[1..].without(at - 1)
    prove every less in 0..=need {
      good_ways(standings[1..], less) == ways_in(moved, moved.minimum, rest, less)
    } by {
      any_area_can_go_first(standings[1..], at - 1, less)
    }

    as_double_sum(first, first.minimum, moved, standings[1..], rest, need)
    as_double_sum(moved, moved.minimum, first, standings.without(at), rest, need)
    swap_sums(first, first.minimum, moved, moved.minimum, rest, need)
  }
}

// Area `a` holds at least `i`, area `b` at least `j`, and the `rest` make up the need.
spec fn double_sum(a: Standing, i: Int, b: Standing, j: Int, rest: [Standing], need: Int) -> Int {
  decreases a.drawn + 1 - i

  if i > a.drawn { return 0 }
  ways_to_hold(a, i) * ways_in(b, j, rest, max(need - i, 0))
    + double_sum(a, i + 1, b, j, rest, need)
}

proof fn as_double_sum(
  a: Standing,
  i: Int,
  b: Standing,
  others: [Standing],
  rest: [Standing],
  need: Int,
) {
  require i >= 0 and need >= 0
  require every less in 0..=need { good_ways(others, less) == ways_in(b, b.minimum, rest, less) }
  claim ways_in(a, i, others, need) == double_sum(a, i, b, b.minimum, rest, need)
  decreases a.drawn + 1 - i

  if i <= a.drawn { as_double_sum(a, i + 1, b, others, rest, need) }
}

proof fn swap_sums(a: Standing, i: Int, b: Standing, j: Int, rest: [Standing], need: Int) {
  require i >= 0 and j >= 0
  claim double_sum(a, i, b, j, rest, need) == double_sum(b, j, a, i, rest, need)
  decreases b.drawn + 1 - j

  take_out_column(a, i, b, j, rest, need)
  if j <= b.drawn { swap_sums(a, i, b, j + 1, rest, need) }
}

proof fn take_out_column(a: Standing, i: Int, b: Standing, j: Int, rest: [Standing], need: Int) {
  require i >= 0 and j >= 0
  claim if j > b.drawn { double_sum(a, i, b, j, rest, need) == 0 }
  claim if j <= b.drawn {
    double_sum(a, i, b, j, rest, need)
      == ways_to_hold(b, j) * ways_in(a, i, rest, max(need - j, 0))
        + double_sum(a, i, b, j + 1, rest, need)
  }

  decreases a.drawn + 1 - i

  if i <= a.drawn {
    take_out_column(a, i + 1, b, j, rest, need)
    prove max(max(need - i, 0) - j, 0) == max(max(need - j, 0) - i, 0)
  }
}
