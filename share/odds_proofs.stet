// What "the exact share of possible draws" means, and why odds.stet's formula gives it. None of
// this is run.

// Every way to draw `size` different topics, each once. Here a topic is true if it's prepared.
pub spec fn possible_draws<T: Exact>(topics: [T], size: Int) -> [List<T>] {
  decreases topics.size

  if size <= 0 { return [[]] }
  if topics.is_empty() { return [] }

  // A draw either leaves out the first topic, or has it and one fewer of the rest.
  possible_draws(topics[1..], size)
    + possible_draws(topics[1..], size - 1).map(draw => [topics[0]] + draw)
}

// Pascal's triangle.
pub spec fn binomial(count: Int, size: Int) -> Int {
  claim result >= 0
  decreases count

  if size < 0 { return 0 }
  if size == 0 { return 1 }
  if count <= 0 { return 0 }
  binomial(count - 1, size) + binomial(count - 1, size - 1)
}

// The hypergeometric sum, over draws that hold `least` prepared topics or more.
pub spec fn draws_with_at_least(least: Int, prepared: Int, unprepared: Int, drawn: Int) -> Int {
  decreases drawn + 1 - least

  if least > drawn { return 0 }
  binomial(prepared, least) * binomial(unprepared, drawn - least)
    + draws_with_at_least(least + 1, prepared, unprepared, drawn)
}

pub proof fn binomial_step(count: Int, size: Int) {
  require count >= 0 and size >= 0
  claim binomial(count, size + 1) * (size + 1) == binomial(count, size) * (count - size)

  if count > 0 {
    binomial_step(count - 1, size)
    if size > 0 { binomial_step(count - 1, size - 1) }
  }
}

pub proof fn formula_counts_the_draws(ticks: [Bool], drawn: Int, least: Int) {
  require drawn >= 0

  spec prepared = ticks.count_of(true)
  spec draws = possible_draws(ticks, drawn)
  claim draws.size == draws_with_at_least(0, prepared, ticks.size - prepared, drawn)
  claim draws.count(draw => draw.count_of(true) >= least)
    == draws_with_at_least(least, prepared, ticks.size - prepared, drawn)

  // Every draw holds at least 0 prepared topics, so the first claim is a case of the second.
  count_at_least(ticks, drawn, 0)
  count_at_least(ticks, drawn, least)
}

proof fn count_at_least(ticks: [Bool], drawn: Int, least: Int) {
  require drawn >= 0

  spec prepared = ticks.count_of(true)
  claim possible_draws(ticks, drawn).count(draw => draw.count_of(true) >= least)
    == draws_with_at_least(least, prepared, ticks.size - prepared, drawn)

  decreases drawn + 1 - least

  if least > drawn {
    draws_are_full(ticks, drawn)
  } else {
    count_at_least(ticks, drawn, least + 1)
    count_exactly(ticks, drawn, least)
  }
}

// This is by induction on the topics, and each step is Pascal's rule.
proof fn count_exactly(ticks: [Bool], drawn: Int, held: Int) {
  require drawn >= 0

  spec prepared = ticks.count_of(true)
  claim holding(possible_draws(ticks, drawn), held)
    == binomial(prepared, held) * binomial(ticks.size - prepared, drawn - held)

  decreases ticks.size

  if drawn > 0 and ticks.size > 0 {
    spec rest = ticks[1..]
    spec shorter = possible_draws(rest, drawn - 1)
    spec gained = if ticks[0] { 1 } else { 0 }
    count_exactly(rest, drawn, held)
    count_exactly(rest, drawn - 1, held - gained)
    prove prepared == rest.count_of(true) + gained
    prove holding(possible_draws(ticks, drawn), held)
      == holding(possible_draws(rest, drawn), held) + holding(shorter, held - gained)
  }
}

// How many of these draws hold exactly `held` prepared topics.
spec fn holding(draws: [List<Bool>], held: Int) -> Int {
  draws.count(draw => draw.count_of(true) == held)
}

proof fn draws_are_full(topics: [Bool], size: Int) {
  require size >= 0
  claim every draw in possible_draws(topics, size) { draw.size == size }
  decreases topics.size

  if size > 0 and topics.size > 0 {
    draws_are_full(topics[1..], size)
    draws_are_full(topics[1..], size - 1)
  }
}

// ## Certainty

// Some draw holds exactly `held` prepared topics just if there are enough of each kind.
proof fn when_held(held: Int, prepared: Int, unprepared: Int, drawn: Int) {
  require prepared >= 0 and unprepared >= 0

  spec ways = binomial(prepared, held) * binomial(unprepared, drawn - held)
  claim ways >= 0 and (ways > 0) == (0 <= held <= prepared and 0 <= drawn - held <= unprepared)
}

// No draw falls short of `least` just if one that has every unprepared topic wouldn't.
pub proof fn when_certain(least: Int, prepared: Int, unprepared: Int, drawn: Int) {
  require prepared >= 0 and unprepared >= 0 and 0 <= least <= drawn

  spec short = draws_with_at_least(0, prepared, unprepared, drawn)
    - draws_with_at_least(least, prepared, unprepared, drawn)
  claim short >= 0
  claim if drawn <= prepared + unprepared { (short == 0) == (least <= max(drawn - unprepared, 0)) }

  decreases least

  if least > 0 {
    when_certain(least - 1, prepared, unprepared, drawn)
    when_held(least - 1, prepared, unprepared, drawn)
  }
}

// Some draw holds `least` prepared topics just if there are that many.
pub proof fn when_possible(least: Int, prepared: Int, unprepared: Int, drawn: Int) {
  require prepared >= 0 and unprepared >= 0 and least >= 0 and 0 <= drawn <= prepared + unprepared

  spec enough = draws_with_at_least(least, prepared, unprepared, drawn)
  claim enough >= 0 and (enough > 0) == (least <= min(prepared, drawn))

  decreases drawn + 1 - least

  if least <= drawn {
    when_possible(least + 1, prepared, unprepared, drawn)
    when_held(least, prepared, unprepared, drawn)
  }
}

// ## One more

// The draws that gain are those that have the new topic, and were one short without it.
pub proof fn one_more(least: Int, prepared: Int, unprepared: Int, drawn: Int) {
  require prepared >= 0 and unprepared >= 1 and least >= 0
  claim draws_with_at_least(least, prepared + 1, unprepared - 1, drawn)
    == draws_with_at_least(least, prepared, unprepared, drawn)
      + binomial(prepared, least - 1) * binomial(unprepared - 1, drawn - least)
  decreases drawn + 1 - least

  if least <= drawn { one_more(least + 1, prepared, unprepared, drawn) }
}
