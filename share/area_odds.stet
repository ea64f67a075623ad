// Counts the possible draws of an exam by area. A draw holds enough if it has each area's minimum
// of prepared topics, and `answered` of them in all. area_odds_proofs.stet has what the claims here
// mean.
import big { Integer }
import ./area_odds_proofs { all_ways, are_standings, good_ways, ways_from, ways_supposing }
import ./areas { Area }
import ./odds { Chance }
import ./odds_proofs { binomial }
import ./paper { DrawCount, DrawSize }

// Where a student stands in one area. Only how many topics are prepared matters, and not which.
pub data Standing { prepared: Size, unprepared: Size, drawn: DrawCount, minimum: DrawCount }

pub fn is_ticked(ticks: [Bool], number: Int) -> Bool {
  1 <= number <= ticks.size and ticks[number - 1]
}

pub fn standing_in(area: Area, ticks: [Bool]) -> Standing {
  claim area_odds_proofs.is_standing(result, area, ticks)

  prepared = area.topic_numbers.count(number => is_ticked(ticks, number))
  unprepared = area.topic_numbers.size - prepared
  Standing { prepared, unprepared, drawn: area.drawn, minimum: area.minimum }
}

pub fn standings_in(listed: [Area], ticks: [Bool]) -> List<Standing> {
  claim are_standings(result, listed, ticks)

  listed.map(area => standing_in(area, ticks))
}

// ## The chance

pub fn chance_with(standings: [Standing], answered: DrawSize) -> Chance {
  claim result.enough.value() == good_ways(standings, answered)
  claim result.possible.value() == all_ways(standings)

  Chance { enough: count_by_need(standings, answered)[answered], possible: count_all(standings) }
}

// The chance with no topics prepared in the area `at`, with one, and so on up to all of them.
pub fn curve(standings: [Standing], at: Size, answered: DrawSize) -> List<Chance> {
  require at < standings.size
  claim result.size == standings[at].prepared + standings[at].unprepared + 1
  claim every prepared, chance in result {
    chance.enough.value() == ways_supposing(standings, at, prepared, answered)
      and chance.possible.value() == all_ways(standings)
  }

  var others = standings.list()
  here = others.remove(at)
  (elsewhere, possible) = (count_by_need(others, answered), count_all(standings))
  size = here.prepared + here.unprepared
  List.filled_by(size + 1, prepared => {
    tally = odds.tally_draws(prepared, size - prepared, here.drawn)
    supposed = Standing { ..here, prepared, unprepared: size - prepared }
    Chance { enough: count_joined(supposed, tally, others, elsewhere, answered), possible }
  })
}

fn count_all(standings: [Standing]) -> Integer {
  claim result.value() == all_ways(standings)

  var count = Integer.from_int(1)
  for area in reverse standings {
    count = count.mul(odds.binomials(area.prepared + area.unprepared, area.drawn)[area.drawn])
  }

  count
}

// For each need up to `most`, how many draws meet these areas' minimums and hold at least that many
// prepared topics. Taking one area at a time saves trying every way of sharing the need among them.
fn count_by_need(standings: [Standing], most: DrawSize) -> List<Integer> {
  claim result.size == most + 1
  claim every need, count in result { count.value() == good_ways(standings, need) }

  var counts = List.filled_by(most + 1, need => Integer.from_int(Int(need == 0)))
  for at, area in reverse standings {
    // The counts cover the areas from this one to the last.
    invariant every need, count in counts { count.value() == good_ways(standings[at..], need) }

    counts = count_with(area, standings[at + 1..], counts)
  }

  counts
}

fn count_with(area: Standing, others: [Standing], elsewhere: [Integer]) -> List<Integer> {
  proved require every less, count in elsewhere { count.value() == good_ways(others, less) }
  claim result.size == elsewhere.size
  claim every need, count in result {
    count.value()
      == ways_from(area.minimum, area.prepared, area.unprepared, area.drawn, others, need)
  }

  tally = odds.tally_draws(area.prepared, area.unprepared, area.drawn)
  List.filled_by(elsewhere.size, need => count_joined(area, tally, others, elsewhere, need))
}

// Whatever one area's part of a draw doesn't hold of the `need` has to come from the `others`,
// whose counts by need are `elsewhere`.
fn count_joined(
  area: Standing,
  tally: [Integer],
  others: [Standing],
  elsewhere: [Integer],
  need: Size,
) -> Integer {
  proved require tally.size == area.drawn + 1 and need < elsewhere.size
  proved require every held, draws in tally {
    draws.value() == binomial(area.prepared, held) * binomial(area.unprepared, area.drawn - held)
  }

  proved require every less, ways in elsewhere { ways.value() == good_ways(others, less) }
  claim result.value()
    == ways_from(area.minimum, area.prepared, area.unprepared, area.drawn, others, need)

  var count = Integer.from_int(0)
  for held, draws in reverse tally {
    invariant count.value() == ways_from(
      max(held, area.minimum),
      area.prepared,
      area.unprepared,
      area.drawn,
      others,
      need,
    )

    if held >= area.minimum { count = count.add(draws.mul(elsewhere[max(need - held, 0)])) }
  }

  count
}

// ## One more

// What one more topic in the area `at` would add, and the chance that it would make.
pub data Step { at: Size, gain: Chance, next: Chance }

// `further` has the fewest topics that would lift a chance of 0, when no single one would.
pub type Advice = cannot_miss | further(Int) | study(Step)

// There's a step for each area that has an unticked topic, unless the student can't miss.
pub data Outlook { chance: Chance, steps: List<Step>, advice: Advice }

// The areas' numbers have to fit.
pub fn outlook(standings: [Standing], answered: DrawSize) -> Outlook {
  spec good = good_ways(standings, answered)
  claim result.chance.enough.value() == good
    and result.chance.possible.value() == all_ways(standings)
  claim (result.advice is :cannot_miss) == (good == all_ways(standings))
  claim every step in result.steps { is_exact(step, standings, answered) }
  claim every at, area in standings {
    result.steps.any(step => step.at == at)
      == (area.unprepared > 0 and result.advice is not :cannot_miss)
  }

  claim if result.advice is :study(named) {
    is_exact(named, standings, answered)
      and every step in result.steps { step.gain.enough.value() <= named.gain.enough.value() }
  }

  chance = chance_with(standings, answered)
  if chance.enough.compare(chance.possible) == 0 {
    return Outlook { chance, steps: [], advice: :cannot_miss }
  }

  steps = steps_from(chance, standings, answered)
  if greatest(steps) is some(best) and not best.next.enough.is_zero() {
    return Outlook { chance, steps, advice: :study(best) }
  }

  Outlook { chance, steps, advice: :further(fewest_further(standings, answered)) }
}

pub spec fn is_exact(step: Step, standings: [Standing], answered: Int) -> Bool {
  step.at < standings.size
    and standings[step.at].unprepared > 0
    and step.next.enough.value()
      == ways_supposing(standings, step.at, standings[step.at].prepared + 1, answered)
    and step.gain.enough.value() == step.next.enough.value() - good_ways(standings, answered)
    and step.next.possible.value() == all_ways(standings)
    and step.gain.possible.value() == all_ways(standings)
}

fn steps_from(now: Chance, standings: [Standing], answered: DrawSize) -> List<Step> {
  proved require now.enough.value() == good_ways(standings, answered)
  proved require now.possible.value() == all_ways(standings)
  claim every step in result { is_exact(step, standings, answered) }
  claim every at, area in standings { area.unprepared == 0 or result.any(step => step.at == at) }

  var steps = List<Step>()
  for at, area in standings {
    if area.unprepared == 0 { continue }
    next = Chance { ..now, enough: count_with_one_more(standings, at, answered) }
    steps.push(Step { at, gain: Chance { ..now, enough: next.enough.sub(now.enough) }, next })
  }

  steps
}

fn count_with_one_more(standings: [Standing], at: Size, answered: DrawSize) -> Integer {
  require at < standings.size and standings[at].unprepared > 0
  claim result.value() == ways_supposing(standings, at, standings[at].prepared + 1, answered)

  var others = standings.list()
  here = others.remove(at)
  supposed = Standing { ..here, prepared: here.prepared + 1, unprepared: here.unprepared - 1 }
  count_with(supposed, others, count_by_need(others, answered))[answered]
}

// This compares the exact gains, and takes the first on a tie.
fn greatest(steps: [Step]) -> Step? {
  claim if result is some(found) {
    (any step in steps { identical(step, found) })
      and every step in steps { step.gain.enough.value() <= found.gain.enough.value() }
  }

  if steps.is_empty() { return none }
  var best = 0
  for at, step in steps {
    if step.gain.enough.compare(steps[best].gain.enough) > 0 { best = at }
  }

  steps[best]
}

// The luckiest draw has as many prepared topics as each area has room for.
fn fewest_further(standings: [Standing], answered: DrawSize) -> Int {
  for_minimums = standings.sum(area => max(area.minimum - area.prepared, 0))
  max(for_minimums, answered - standings.sum(area => min(area.prepared, area.drawn)))
}
