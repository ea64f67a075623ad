// Draws topics by their numbers, as balls are drawn from an urn.

// Every set of `size` numbers from 1 to `topic_count` is equally likely.
pub fn draw(topic_count: Size, size: Size) -> List<Int> {
  require size <= topic_count
  claim result.size == size and are_different(result)
  claim every number in result { 1 <= number <= topic_count }

  draw_by(topic_count, size, balls_left => Random.below(balls_left))
}

// `reach_in` is told how many balls are left, and says which of them to take.
fn draw_by(topic_count: Size, size: Size, reach_in: fn(Int) -> Int) -> List<Int> {
  require size <= topic_count

  var urn = List.filled_by(topic_count, i => i + 1), drawn = List<Int>()
  for count in 0..size {
    invariant drawn.size == count and urn.size == topic_count - count
    invariant every j in 0..urn.size {
      every i in 0..j { urn[i] < urn[j] }
    }

    // This is why no topic comes twice.
    invariant every number in urn { 1 <= number <= topic_count and not drawn.has(number) }

    drawn.push(urn.remove(reach_in(urn.size)))
  }

  drawn
}

pub fn are_different(numbers: [Int]) -> Bool {
  claim result == (every j in 0..numbers.size {
    every i in 0..j { numbers[i] != numbers[j] }
  })

  for at, number in numbers {
    if numbers[..at].has(number) { return false }
  }

  true
}
