// Draws topics by their numbers, as balls are drawn from an urn.
import ./areas { Area }
import ./lottery_proofs { are_reaches, full_urn, taken_from, topics_on }
import ./paper { DrawCount, DrawSize }

// Every set of `size` numbers from 1 to `topic_count` is equally likely. The last two claims say
// that a draw depends on nothing but one fair reach for each ball, and lottery_proofs.stet shows
// that each draw comes from just one way of reaching in.
pub fn draw(topic_count: Size, size: Size) -> List<Int> {
  require size <= topic_count
  claim result.size == size and are_different(result)
  claim every number in result { 1 <= number <= topic_count }
  claim Random.below.calls.map(call => call.args.n)
    == range_list(0, size).map(taken => topic_count - taken)
  claim result
    == taken_from(full_urn(topic_count), Random.below.calls.map(call => call.result else -1))

  var reaches = List<Int>()
  for taken in 0..size {
    invariant reaches == Random.below.calls.map(call => call.result else -1)
    invariant Random.below.calls.map(call => call.args.n)
      == range_list(0, taken).map(it => topic_count - it)

    reaches.push(Random.below(topic_count - taken))
  }

  draw_by(topic_count, reaches)
}

// One part of a draw: `drawn` of these topics.
pub data Urn { topic_numbers: List<Int>, drawn: DrawCount }

// Each area in the draw has an urn of its own. A whole list has none of those, and is one urn.
pub fn urns_for(areas_in_draw: [Area], topic_count: Size, drawn: DrawSize) -> List<Urn> {
  claim if areas_in_draw.is_empty() {
    result.size == 1
      and result[0].topic_numbers == full_urn(topic_count)
      and result[0].drawn == drawn
  } else {
    result.size == areas_in_draw.size and every at, area in areas_in_draw {
      result[at].topic_numbers == area.topic_numbers and result[at].drawn == area.drawn
    }
  }

  if areas_in_draw.is_empty() {
    return [Urn { topic_numbers: List.filled_by(topic_count, i => i + 1), drawn }]
  }

  areas_in_draw.map(area => Urn { topic_numbers: area.topic_numbers, drawn: area.drawn })
}

// The draw is one fair draw from each urn in turn, and depends on nothing else.
pub fn draw_from_each(urns: [Urn]) -> List<Int> {
  claim before draw(count, size) {
    urns.get(draw.calls.size) is some(next)
      and count == next.topic_numbers.size
      and size == next.drawn
  }

  claim draw.calls.size == urns.size
  claim result == topics_on(urns, draw.calls.map(call => call.result else []))

  var numbers = List<Int>()
  for at, urn in urns {
    invariant draw.calls.size == at
    invariant numbers == topics_on(urns, draw.calls.map(call => call.result else []))

    numbers += draw(urn.topic_numbers.size, urn.drawn).map(ball => urn.topic_numbers[ball - 1])
  }

  numbers
}

fn draw_by(topic_count: Size, reaches: [Int]) -> List<Int> {
  proved require are_reaches(reaches, topic_count)
  claim result == taken_from(full_urn(topic_count), reaches)
  claim result.size == reaches.size and are_different(result)
  claim every number in result { 1 <= number <= topic_count }

  var urn = List.filled_by(topic_count, i => i + 1), drawn = List<Int>()
  for count, reach in reaches {
    invariant drawn + taken_from(urn, reaches[count..])
      == taken_from(full_urn(topic_count), reaches)
    invariant every j in 0..urn.size {
      every i in 0..j { urn[i] < urn[j] }
    }

    // This is why no topic comes twice.
    invariant every number in urn { 1 <= number <= topic_count and not drawn.has(number) }

    drawn.push(urn.remove(reach))
  }

  drawn
}

pub fn are_different(numbers: [Int]) -> Bool {
  claim result == (every j in 0..numbers.size {
    every i in 0..j { numbers[i] != numbers[j] }
  })

  for at, number in numbers {
    if numbers[..at].has(number) { return false }
  }

  true
}
