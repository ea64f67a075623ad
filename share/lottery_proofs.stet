// What "every draw is equally likely" means, and why lottery.stet's urn gives that. None of this is
// run.
import ./lottery { Urn }

pub spec fn full_urn(topic_count: Int) -> [Int] { range_list(1, topic_count + 1) }

// Each reach says which of the balls that are left to take.
pub spec fn are_reaches(reaches: [Int], ball_count: Int) -> Bool {
  every taken, reach in reaches { 0 <= reach < ball_count - taken }
}

pub spec fn taken_from(urn: [Int], reaches: [Int]) -> [Int] {
  decreases reaches.size

  reach = reaches.first() else return []
  if not (0 <= reach < urn.size) { return [] }
  [urn[reach]] + taken_from(urn.without(reach), reaches[1..])
}

// `balls` has those that came from each urn, where ball 1 stands for its first topic.
pub spec fn topics_on(urns: [Urn], balls: [List<Int>]) -> [Int] {
  decreases balls.size

  last = balls.last() else return []
  urn = urns.get(balls.size - 1) else return []
  topics_on(urns, balls[..balls.size - 1])
    + last.map(ball => urn.topic_numbers.get(ball - 1) else -1)
}

// Any `numbers` that are different and on the list come from some way of reaching in.
pub proof fn every_draw_can_come(topic_count: Size, numbers: [Int]) {
  require numbers.all_distinct(it => it)
  require every number in numbers { 1 <= number <= topic_count }

  spec reaches = reaches_for(full_urn(topic_count), numbers)
  claim are_reaches(reaches, topic_count)
  claim taken_from(full_urn(topic_count), reaches) == numbers

  prove every number in numbers { full_urn(topic_count)[number - 1] == number }
  reaches_for_takes_them(full_urn(topic_count), numbers)
}

// And from no other way. The ways are equally likely, so the draws are too.
pub proof fn no_draw_comes_two_ways(topic_count: Size, one: [Int], other: [Int]) {
  require are_reaches(one, topic_count) and are_reaches(other, topic_count)
  require taken_from(full_urn(topic_count), one) == taken_from(full_urn(topic_count), other)
  claim one == other

  reaches_for_finds_them(full_urn(topic_count), one)
  reaches_for_finds_them(full_urn(topic_count), other)
}

// Where to reach so as to take these numbers.
spec fn reaches_for(urn: [Int], numbers: [Int]) -> [Int] {
  decreases numbers.size

  number = numbers.first() else return []
  reach = urn.find(number) else return []
  [reach] + reaches_for(urn.without(reach), numbers[1..])
}

proof fn reaches_for_takes_them(urn: [Int], numbers: [Int]) {
  require numbers.all_distinct(it => it)
  require every number in numbers { urn.has(number) }
  claim are_reaches(reaches_for(urn, numbers), urn.size)
  claim taken_from(urn, reaches_for(urn, numbers)) == numbers
  decreases numbers.size

  if numbers.size > 0 and urn.find(numbers[0]) is some(reach) {
    reaches_for_takes_them(urn.without(reach), numbers[1..])
  }
}

proof fn reaches_for_finds_them(urn: [Int], reaches: [Int]) {
  require urn.all_distinct(it => it) and are_reaches(reaches, urn.size)
  claim reaches_for(urn, taken_from(urn, reaches)) == reaches
  decreases reaches.size

  if reaches.size > 0 {
    reaches_for_finds_them(urn.without(reaches[0]), reaches[1..])
  }
}
