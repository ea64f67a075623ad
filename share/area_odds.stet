// Counts the possible draws of an exam by area. A draw holds enough if it has each area's minimum
// of prepared topics, and `answered` of them in all.
import big { Integer }
import ./areas { Area }
import ./odds { Chance }
import ./paper { DrawCount, DrawSize }

// Where a student stands in one area. Only how many topics are prepared matters, and not which.
pub data Standing { prepared: Size, unprepared: Size, drawn: DrawCount, minimum: DrawCount }

pub fn is_ticked(ticks: [Bool], number: Int) -> Bool {
  1 <= number <= ticks.size and ticks[number - 1]
}

pub fn standing_in(area: Area, ticks: [Bool]) -> Standing {
  prepared = area.topic_numbers.count(number => is_ticked(ticks, number))
  unprepared = area.topic_numbers.size - prepared
  Standing { prepared, unprepared, drawn: area.drawn, minimum: area.minimum }
}

pub fn standings_in(listed: [Area], ticks: [Bool]) -> List<Standing> {
  listed.map(area => standing_in(area, ticks))
}

// ## The chance

pub fn chance_with(standings: [Standing], answered: DrawSize) -> Chance {
  Chance { enough: count_by_need(standings, answered)[answered], possible: count_all(standings) }
}

// The chance with no topics prepared in the area `at`, with one, and so on up to all of them.
pub fn curve(standings: [Standing], at: Size, answered: DrawSize) -> List<Chance> {
  require at < standings.size

  var others = standings.list()
  here = others.remove(at)
  (elsewhere, possible) = (count_by_need(others, answered), count_all(standings))
  size = here.prepared + here.unprepared
  List.filled_by(size + 1, prepared => {
    tally = odds.tally_draws(prepared, size - prepared, here.drawn)
    Chance { enough: count_joined(tally, here.minimum, elsewhere, answered), possible }
  })
}

fn count_all(standings: [Standing]) -> Integer {
  var count = Integer.from_int(1)
  for area in reverse standings {
    count = count.mul(odds.binomials(area.prepared + area.unprepared, area.drawn)[area.drawn])
  }

  count
}

// For each need up to `most`, how many draws meet these areas' minimums and hold at least that many
// prepared topics. Taking one area at a time saves trying every way of sharing the need among them.
fn count_by_need(standings: [Standing], most: DrawSize) -> List<Integer> {
  var counts = List.filled_by(most + 1, need => Integer.from_int(Int(need == 0)))
  for area in reverse standings {
    tally = odds.tally_draws(area.prepared, area.unprepared, area.drawn)
    counts = List.filled_by(most + 1, need => count_joined(tally, area.minimum, counts, need))
  }

  counts
}

// Whatever one area's part of a draw doesn't hold of the `need` has to come from `elsewhere`.
fn count_joined(tally: [Integer], minimum: DrawCount, elsewhere: [Integer], need: Size) -> Integer {
  var count = Integer.from_int(0)
  for held in reverse minimum..tally.size {
    count = count.add(tally[held].mul(elsewhere[max(need - held, 0)]))
  }

  count
}

// ## One more

// What one more topic in the area `at` would add, and the chance that it would make.
pub data Step { at: Size, gain: Chance, next: Chance }

// `further` has the fewest topics that would lift a chance of 0, when no single one would.
pub type Advice = cannot_miss | further(Int) | study(Step)

// There's a step for each area that has an unticked topic, unless the student can't miss.
pub data Outlook { chance: Chance, steps: List<Step>, advice: Advice }

// The areas' numbers have to fit.
pub fn outlook(standings: [Standing], answered: DrawSize) -> Outlook {
  chance = chance_with(standings, answered)
  if chance.enough.compare(chance.possible) == 0 {
    return Outlook { chance, steps: [], advice: :cannot_miss }
  }

  steps = steps_from(chance, standings, answered)
  if greatest(steps) is some(best) and not best.next.enough.is_zero() {
    return Outlook { chance, steps, advice: :study(best) }
  }

  Outlook { chance, steps, advice: :further(fewest_further(standings, answered)) }
}

fn steps_from(now: Chance, standings: [Standing], answered: DrawSize) -> List<Step> {
  var steps = List<Step>()
  for at, area in standings {
    if area.unprepared == 0 { continue }
    var supposed = standings.list()
    supposed[at] = Standing { ..area, prepared: area.prepared + 1, unprepared: area.unprepared - 1 }
    next = chance_with(supposed, answered)
    gain = Chance { enough: next.enough.sub(now.enough), possible: now.possible }
    steps.push(Step { at, gain, next })
  }

  steps
}

// This compares the exact gains, and takes the first on a tie.
fn greatest(steps: [Step]) -> Step? {
  if steps.is_empty() { return none }
  var best = 0
  for at, step in steps {
    if step.gain.enough.compare(steps[best].gain.enough) > 0 { best = at }
  }

  steps[best]
}

// The luckiest draw has as many prepared topics as each area has room for.
fn fewest_further(standings: [Standing], answered: DrawSize) -> Int {
  for_minimums = standings.sum(area => max(area.minimum - area.prepared, 0))
  max(for_minimums, answered - standings.sum(area => min(area.prepared, area.drawn)))
}
