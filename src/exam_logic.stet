// What an exam asks of a start, a draw, a choice and the marks. The mutations and the rules both go
// by these.
part of state

pub fn Exam.check_started(self) {
  if @stage is :preparing { fail calls.invalid("The exam hasn't started yet.") }
}

pub fn Exam.position_of(self, topic_id: Str) -> Int {
  @topics.find_where(topic => topic.id == topic_id)
    else fail calls.not_found("That topic is no longer on the list.")
}

// ## Areas

// A whole list has these too, with no numbers.
pub fn Exam.areas_on_list(self) -> List<Area> {
  claim area_list.is_partition(result, @topics)

  earlier_releases.adjust_areas(self, area_list.of(@topics, @format.quotas))
}

// There are none if it draws from the whole list, where areas are only headings.
pub fn Exam.areas_in_draw(self) -> List<Area> {
  if @format.is_by_area() { @areas_on_list() } else { [] }
}

// An exam can only start on its areas as they read today.
pub fn Exam.areas_allow_start(self) -> Bool {
  not @format.is_by_area() or areas.fit(area_list.of(@topics, @format.quotas), @format)
}

// ## Draws

pub fn Exam.urns(self) -> List<Urn> {
  lottery.urns_for(@areas_in_draw(), @topics.size, @format.drawn)
}

pub fn Exam.is_full_draw(self, numbers: [Int]) -> Bool {
  claim result
    == (@is_from_list(numbers)
      and (every area in @areas_in_draw() { area.count_in(numbers) == area.drawn }))

  @is_from_list(numbers) and @areas_in_draw().all(area => area.count_in(numbers) == area.drawn)
}

pub fn Exam.is_from_list(self, numbers: [Int]) -> Bool {
  claim result
    == (numbers.size == @format.drawn
      and lottery.are_different(numbers)
      and (every number in numbers { 1 <= number <= @topics.size }))

  numbers.size == @format.drawn
    and lottery.are_different(numbers)
    and numbers.all(number => 1 <= number <= @topics.size)
}

// ## Choices and marks

pub fn Draw.allows(self, chosen: [Int], format: Format) -> Bool {
  claim result
    == (chosen.size == format.answered
      and lottery.are_different(chosen)
      and (every number in chosen { @numbers.has(number) }))

  chosen.size == format.answered
    and lottery.are_different(chosen)
    and chosen.all(number => @numbers.has(number))
}

pub fn Exam.meets_minimums(self, chosen: [Int]) -> Bool {
  claim result == (every area in @areas_in_draw() { area.count_in(chosen) >= area.minimum })

  areas.short_of(@areas_in_draw(), chosen).is_empty()
}

pub fn Choice.is_covered_by(self, given: [Mark]) -> Bool {
  claim result
    == (given.size == @numbers.size
      and (every i in 0..given.size { given[i].number == @numbers[i] }))

  given.map(mark => mark.number) == @numbers
}
