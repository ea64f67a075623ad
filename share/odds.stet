// Counts the possible draws. The counts are big integers, so nothing is rounded: there are about
// 10^30 ways to draw 20 topics from 300. odds_proofs.stet has what the claims here mean.
import big { Integer }
import ./odds_proofs { binomial, draws_with_at_least, possible_draws }
import ./paper { Format }

// Of all the `possible` draws, `enough` hold enough prepared topics.
pub data Chance { enough: Integer, possible: Integer }

// The chance for a student who has prepared the topics that are true in `ticks`.
pub fn chance_for(ticks: [Bool], format: Format) -> Chance {
  claim result.possible.value() == possible_draws(ticks, format.drawn).size
  claim result.enough.value()
    == possible_draws(ticks, format.drawn).count(draw => draw.count_of(true) >= format.answered)

  proof odds_proofs.formula_counts_the_draws(ticks, format.drawn, format.answered)
  prepared = ticks.count(is_ticked => is_ticked)
  chance_with(prepared, ticks.size - prepared, format)
}

// Only how many topics are prepared matters, and not which.
pub fn chance_with(prepared: Size, unprepared: Size, format: Format) -> Chance {
  claim result.possible.value() == draws_with_at_least(0, prepared, unprepared, format.drawn)
  claim result.enough.value()
    == draws_with_at_least(format.answered, prepared, unprepared, format.drawn)

  tally = tally_draws(prepared, unprepared, format.drawn)
  var chance = Chance { enough: Integer.from_int(0), possible: Integer.from_int(0) }
  for held, draws in reverse tally {
    invariant chance.enough.value()
      == draws_with_at_least(max(held, format.answered), prepared, unprepared, format.drawn)

    chance.possible = chance.possible.add(draws)
    if held >= format.answered { chance.enough = chance.enough.add(draws) }
  }

  chance
}

// The share of the draws that would go from too few to enough if one more topic were prepared.
pub fn gain_from_one_more(prepared: Size, unprepared: Size, format: Format) -> Chance {
  require unprepared >= 1
  claim result.possible.value() == draws_with_at_least(0, prepared, unprepared, format.drawn)
  claim result.enough.value()
    == draws_with_at_least(format.answered, prepared + 1, unprepared - 1, format.drawn)
      - draws_with_at_least(format.answered, prepared, unprepared, format.drawn)

  now = chance_with(prepared, unprepared, format)
  next = chance_with(prepared + 1, unprepared - 1, format)
  Chance { enough: next.enough.sub(now.enough), possible: now.possible }
}

// The unluckiest draw has every unprepared topic in it, and still has to hold enough.
pub fn needed_to_be_certain(topic_count: Size, format: Format) -> Int {
  // With this many prepared, every possible draw holds enough. With fewer, at least one doesn't.
  claim every prepared in 0..=topic_count {
    if format.drawn <= topic_count {
      (prepared >= result)
        == (draws_with_at_least(format.answered, prepared, topic_count - prepared, format.drawn)
          == draws_with_at_least(0, prepared, topic_count - prepared, format.drawn))
    }
  } by {
    odds_proofs.when_certain(format.answered, prepared, topic_count - prepared, format.drawn)
  }

  topic_count - (format.drawn - format.answered)
}

// How many draws hold no prepared topic, how many hold exactly one, and so on.
pub fn tally_draws(prepared: Size, unprepared: Size, drawn: paper.DrawCount) -> List<Integer> {
  claim result.size == drawn + 1
  claim every held in 0..=drawn {
    result[held].value() == binomial(prepared, held) * binomial(unprepared, drawn - held)
  }

  (from_prepared, from_the_rest) = (binomials(prepared, drawn), binomials(unprepared, drawn))
  List.filled_by(drawn + 1, held => from_prepared[held].mul(from_the_rest[drawn - held]))
}

// The numbers of ways to choose 0, 1 and so on up to `most` things from `count`.
pub fn binomials(count: Size, most: paper.DrawCount) -> List<Integer> {
  claim result.size == most + 1
  claim every size in 0..=most { result[size].value() == binomial(count, size) }

  var row: List<Integer> = [Integer.from_int(1)]
  for size in 0..most {
    proof odds_proofs.binomial_step(count, size)
    next = row[size].mul_int(count - size).div_rounded(Integer.from_int(size + 1), :down)
    row.push(next else panic("the divisor isn't 0"))
  }

  row
}

// The chance with no topics prepared, with one, and so on up to all of them.
pub fn curve(topic_count: Size, format: Format) -> List<Chance> {
  claim result.size == topic_count + 1
  claim every prepared, chance in result {
    chance.possible.value()
        == draws_with_at_least(0, prepared, topic_count - prepared, format.drawn)
      and chance.enough.value()
        == draws_with_at_least(format.answered, prepared, topic_count - prepared, format.drawn)
  }

  List.filled_by(topic_count + 1, prepared => chance_with(prepared, topic_count - prepared, format))
}

// The fewest prepared topics at which a `curve` reaches `percent`.
pub fn milestone(curve: [Chance], percent: Int) -> Int? {
  claim if result is some(needed) {
    0 <= needed < curve.size
      and 100 * curve[needed].enough.value() >= percent * curve[needed].possible.value()
  }

  claim every chance in curve[..result else curve.size] {
    100 * chance.enough.value() < percent * chance.possible.value()
  }

  curve.find_where(chance => chance.reaches(percent))
}

// This compares the exact share, so a chance that only rounds to 90% hasn't reached it.
pub fn Chance.reaches(self, percent: Int) -> Bool {
  claim result == (100 * @enough.value() >= percent * @possible.value())

  @enough.mul_int(100).compare(@possible.mul_int(percent)) >= 0
}

// The share from 0 to 1, which is only for drawing.
pub fn Chance.to_float(self) -> F64 { @enough.divide_to_float(@possible) else 0.0 }
