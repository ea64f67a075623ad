// Which topics an accepted choice can be made from. None of this is run.
import ./areas { Area, are_apart }

pub spec fn count_from(area: Area, numbers: [Int]) -> Int {
  numbers.count(number => area.topic_numbers.has(number))
}

// What the server asks of a choice that's made from the `offered` topics.
pub spec fn is_accepted(chosen: [Int], offered: [Int], listed: [Area], answered: Int) -> Bool {
  chosen.size == answered
    and chosen.all_distinct(it => it)
    and (every number in chosen { offered.has(number) })
    and (every area in listed { count_from(area, chosen) >= area.minimum })
}

pub spec fn are_enough(offered: [Int], listed: [Area], answered: Int) -> Bool {
  offered.size >= answered and every area in listed { count_from(area, offered) >= area.minimum }
}

// Takes each area's minimum, and then makes up the number from what's left.
pub spec fn choice_from(offered: [Int], listed: [Area], answered: Int) -> [Int] {
  decreases listed.size

  area = listed.first() else return offered[..min(max(answered, 0), offered.size)]
  inside = offered.filter(number => area.topic_numbers.has(number))
  outside = offered.filter(number => not area.topic_numbers.has(number))
  taken = min(area.minimum, inside.size)
  inside[..taken] + choice_from(inside[taken..] + outside, listed[1..], answered - taken)
}

pub proof fn enough_allow_a_choice(offered: [Int], listed: [Area], answered: Int) {
  require offered.all_distinct(it => it) and are_enough(offered, listed, answered)
  require are_apart(listed) and listed.sum(area => area.minimum) <= answered
  claim is_accepted(choice_from(offered, listed, answered), offered, listed, answered)
  decreases listed.size

  if listed.size > 0 {
    spec first = listed[0]
    spec inside = offered.filter(number => first.topic_numbers.has(number))
    spec outside = offered.filter(number => not first.topic_numbers.has(number))
    spec taken = inside[..first.minimum]
    spec left = inside[first.minimum..] + outside
    take_minimum(offered, first)

    enough_allow_a_choice(left, listed[1..], answered - first.minimum)
    spec rest = choice_from(left, listed[1..], answered - first.minimum)
    join_choice(taken, rest, left, offered, listed, answered)
  }
}

proof fn take_minimum(offered: [Int], area: Area) {
  require offered.all_distinct(it => it) and count_from(area, offered) >= area.minimum

  spec inside = offered.filter(number => area.topic_numbers.has(number))
  spec outside = offered.filter(number => not area.topic_numbers.has(number))
  spec left = inside[area.minimum..] + outside
  claim left.all_distinct(it => it)
  claim every number in left { offered.has(number) }
  claim every number in offered { area.topic_numbers.has(number) or left.has(number) }
  claim every number in inside[..area.minimum] {
    offered.has(number) and area.topic_numbers.has(number) and not left.has(number)
  }
}

proof fn join_choice(
  taken: [Int],
  rest: [Int],
  left: [Int],
  offered: [Int],
  listed: [Area],
  answered: Int,
) {
  require listed.size > 0 and taken.size == listed[0].minimum and taken.all_distinct(it => it)
  require every number in left { offered.has(number) }
  require every number in taken {
    offered.has(number) and listed[0].topic_numbers.has(number) and not left.has(number)
  }

  require is_accepted(rest, left, listed[1..], answered - taken.size)
  claim is_accepted(taken + rest, offered, listed, answered)
}

pub proof fn a_choice_needs_enough(chosen: [Int], offered: [Int], listed: [Area], answered: Int) {
  require is_accepted(chosen, offered, listed, answered)
  claim are_enough(offered, listed, answered)

  fewer(chosen, offered)
  prove every area in listed { count_from(area, chosen) <= count_from(area, offered) } by {
    fewer_from(area, chosen, offered)
  }
}

proof fn fewer_from(area: Area, part: [Int], whole: [Int]) {
  require part.all_distinct(it => it)
  require every number in part { whole.has(number) or not area.topic_numbers.has(number) }
  claim count_from(area, part) <= count_from(area, whole)

  fewer(
    part.filter(number => area.topic_numbers.has(number)),
    whole.filter(number => area.topic_numbers.has(number)),
  )
}

proof fn fewer(part: [Int], whole: [Int]) {
  require part.all_distinct(it => it) and every number in part { whole.has(number) }
  claim part.size <= whole.size
  decreases part.size

  if part.size > 0 and whole.find(part[0]) is some(at) { fewer(part[1..], whole.without(at)) }
}
