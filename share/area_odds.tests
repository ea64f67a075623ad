import random
import ./percent

// Each area has its size, how many are prepared, how many are drawn, and its minimum.
fn standings_of(rows: [(Int, Int, Int, Int)]) -> List<Standing> {
  rows.map(((size, prepared, drawn, minimum)) => {
    Standing { prepared, unprepared: size - prepared, drawn, minimum }
  })
}

fn summary(seen: Outlook) -> Text {
  gains = seen.steps.map(step => percent.figure(step.gain)).join(" ")
  best = if seen.advice is :study(step) { step.at } else { -1 }
  "{seen.chance.enough}/{seen.chance.possible}, gains {gains}, best {best}"
}

test "with few minimums, what one area lacks can come from another" {
  no_minimums = standings_of([(5, 4, 1, 0), (5, 1, 1, 0), (6, 4, 1, 0), (4, 2, 1, 0)])
  expect summary(outlook(no_minimums, 3)) == "216/600, gains 7.3 9.3 7.0 12.7, best 3"
  one_minimum = standings_of([(5, 4, 1, 0), (5, 1, 1, 0), (6, 4, 2, 1), (4, 2, 1, 0)])
  expect summary(outlook(one_minimum, 3)) == "952/1500, gains 8.5 6.1 14.5 10.7, best 2"
}

// The gains are 75 and 76 draws of 22,500.
test "gains that round alike are told apart" {
  expect summary(outlook(standings_of([(150, 76, 1, 1), (150, 75, 1, 1)]), 2))
    == "5700/22500, gains 0.3 0.3, best 1"
}

// ## A slow model, which tries every choice from every draw

// A set of topics has a bit for each.
fn numbers_in(set: Int) -> List<Int> {
  List.filled_by(8, i => i + 1).filter(number => ((set >> (number - 1)) & 1) == 1)
}

data Model { draws: List<Int>, choices: List<Int> }

fn model_of(listed: [Area], topic_count: Int, answered: Int) -> Model {
  sets = List.filled_by(1 << topic_count, set => set)
  Model {
    draws: sets.filter(set => {
      listed.all(area => numbers_in(set).count(it => area.topic_numbers.has(it)) == area.drawn)
    }),
    choices: sets.filter(set => {
      numbers_in(set).size == answered
        and listed.all(
          area => numbers_in(set).count(it => area.topic_numbers.has(it)) >= area.minimum
        )
    }),
  }
}

fn Model.good(self, ticked: Int) -> Int {
  @draws.count(draw => @choices.any(choice => (choice & draw & ticked) == choice))
}

fn Model.share(self, count: Int) -> Chance {
  Chance { enough: Integer.from_int(count), possible: Integer.from_int(@draws.size) }
}

fn Model.outlook(self, listed: [Area], ticked: Int) -> Outlook {
  good = @good(ticked)
  if good == @draws.size {
    return Outlook { chance: @share(good), steps: [], advice: :cannot_miss }
  }

  var steps = List<Step>(), most = 0
  for at, area in listed {
    number = area.topic_numbers.last_where(it => not numbers_in(ticked).has(it)) else continue
    next = @good(ticked | (1 << (number - 1)))
    steps.push(Step { at, gain: @share(next - good), next: @share(next) })
    most = max(most, next)
  }

  advice: Advice = if most > 0 {
    :study(steps.first_where(step => step.next == @share(most)) else panic("one has the most"))
  } else {
    lifting = List.filled_by(256, set => set).filter(set => @good(ticked | set) > 0)
    :further(lifting.map(set => numbers_in(set).size).min() else panic("ticking them all would"))
  }

  Outlook { chance: @share(good), steps, advice }
}

// Up to four areas, whose topics are mixed up on the list.
fn areas_from(edit rng: random.Rng, topic_count: Int) -> List<Area> {
  var groups = Map<Int, List<Int>>()
  kinds = rng.below(4) + 1
  for number in 1..=topic_count { groups.get_or_insert(rng.below(kinds), []).push(number) }
  groups.map((kind, topic_numbers) => {
    drawn = rng.below(topic_numbers.size) + 1
    Area { name: "{kind}", topic_numbers, drawn, minimum: rng.below(drawn + 1) }
  })
}

test "the chance, the gains, the advice and the bars agree with the slow model" (seed: u64) {
  var rng = random.new(seed)
  topic_count = 8 - rng.below(4) * rng.below(3)
  listed = areas_from(edit rng, topic_count)
  least = max(listed.sum(it => it.minimum), 1)
  answered = least + rng.below(listed.sum(it => it.drawn) - least + 1)
  model = model_of(listed, topic_count, answered)
  expect model.good(255) == model.draws.size  // Every draw allows some choice.

  for _ in 0..8 {
    ticked = rng.below(1 << topic_count)
    standings = standings_in(listed, List.filled_by(topic_count, i => ((ticked >> i) & 1) == 1))
    expect outlook(standings, answered) == model.outlook(listed, ticked)
    for at, area in listed {
      bits = area.topic_numbers.map(number => 1 << (number - 1))
      elsewhere = ticked & ~bits.sum()
      expect curve(standings, at, answered)
        == List.filled_by(bits.size + 1, n => model.share(model.good(elsewhere | bits[..n].sum())))
    }
  }
}
