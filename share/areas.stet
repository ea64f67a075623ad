// The areas of a list, and what they ask of a draw and a choice in an exam by area.
import ./paper { AreaName, DrawCount, DrawSize, Format, TopMark }

// `name` is empty for the topics that have no area. `drawn` is 0 until the professor has given the
// area its numbers, and `topic_numbers` is empty if they've since removed all of its topics.
pub data Area { key name: AreaName, topic_numbers: List<Int>, drawn: DrawCount, minimum: DrawCount }
  where minimum <= drawn

// No topic is in two areas, or in one area twice.
pub spec fn are_apart(areas: [Area]) -> Bool {
  (every area in areas { area.topic_numbers.all_distinct(it => it) }) and every i in 0..areas.size {
    every j in 0..areas.size {
      i == j or every number in areas[i].topic_numbers { not areas[j].topic_numbers.has(number) }
    }
  }
}

pub fn Area.has_numbers(self) -> Bool { @drawn > 0 }

pub fn label(name: Str) -> Text {
  if name.is_empty() { "No area" } else { name }
}

// How many of these topics are in this area.
pub fn Area.count_in(self, numbers: [Int]) -> Int {
  numbers.count(number => @topic_numbers.has(number))
}

// The areas in which these topics don't meet the minimum.
pub fn short_of(areas: [Area], numbers: [Int]) -> List<Area> {
  areas.filter(area => area.count_in(numbers) < area.minimum)
}

// Tells a student what a choice that's short of a minimum needs.
pub fn shortfall(areas: [Area], numbers: [Int]) -> Text {
  wanted = short_of(areas, numbers).map(area => "at least {area.minimum} from “{label(area.name)}”")
  "Choose {wanted.join(" and ")}."
}

// Whether an accepted choice can be made from just these drawn topics.
pub fn are_enough(areas: [Area], held: [Int], answered: Int) -> Bool {
  held.size >= answered and short_of(areas, held).is_empty()
}

// ## Whether the numbers fit the list

pub fn Area.fits(self) -> Bool { 1 <= @drawn <= @topic_numbers.size }

// Each area has numbers of its own, which suit its size. The totals were checked when they were
// saved, so it's only ever an area that stops fitting.
pub fn fit(areas: [Area], format: Format) -> Bool {
  if not format.is_by_area() { return true }
  areas.size == format.quotas.size
    and areas.all(area => area.fits())
    and areas.sum(area => area.drawn) == format.drawn
    and areas.sum(area => area.minimum) <= format.answered
}

// Has a sentence for each area that doesn't fit.
pub fn misfits(areas: [Area]) -> Text {
  "The numbers don't fit the list. {areas.filter(area => not area.fits()).map(misfit).join(" ")}"
}

fn misfit(area: Area) -> Text {
  if not area.has_numbers() { return "“{label(area.name)}” has no numbers." }
  "“{label(area.name)}” has too few topics: it draws {area.drawn} and has {area.topic_numbers.size}."
}

// ## What a professor fills in

// A number is none while its field is blank.
pub data Entry { key area: AreaName, drawn: Int?, minimum: Int? }

pub data Numbers { entries: List<Entry>, answered: DrawSize, top_mark: TopMark }

// There's an entry for each area that's on the list.
pub fn numbers_of(areas: [Area], format: Format) -> Numbers {
  entries = areas.filter(area => not area.topic_numbers.is_empty()).map(area => {
    if not area.has_numbers() { return Entry { area: area.name, drawn: none, minimum: none } }
    Entry { area: area.name, drawn: area.drawn, minimum: area.minimum }
  })

  Numbers { entries, answered: format.answered, top_mark: format.top_mark }
}
