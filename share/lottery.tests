expect are_different([3, 1, 2]) and not are_different([3, 1, 3])
expect draw(4, 4).sorted() == [1, 2, 3, 4]

// There are 6 × 5 × 4 ways to reach in three times, and 20 sets of three from six.
test "each set of topics comes from equally many ways of reaching in" {
  var ways_by_set = Map<List<Int>, Int>()
  for way in 0..120 {
    numbers = draw_by(6, [way % 6, way / 6 % 5, way / 30])
    ways_by_set.get_or_insert(numbers.sorted(), 0) += 1
  }

  expect ways_by_set.size == 20 and ways_by_set.all((_, ways) => ways == 6)
}

// Each of the 3 × 3 draws should come 2,000 times, with the same deviation as below.
test "draws by area are spread evenly" {
  urns: List<Urn> = [
    Urn { topic_numbers: [1, 4, 6], drawn: 2 },
    Urn { topic_numbers: [2, 3, 5], drawn: 1 },
  ]

  var counts = Map<List<Int>, Int>()
  for _ in 0..18_000 { counts.get_or_insert(draw_from_each(urns).sorted(), 0) += 1 }
  expect counts.size == 9 and counts.all((_, count) => 1_700 < count < 2_300)
  expect counts.all((numbers, _) => numbers.size == 3 and numbers.count(it => it is 1 | 4 | 6) == 2)
}

// Each of the 10 sets should come 2,000 times. Its standard deviation is 42, and this allows seven.
test "real draws are spread evenly" {
  var counts = Map<List<Int>, Int>()
  for _ in 0..20_000 { counts.get_or_insert(draw(5, 2).sorted(), 0) += 1 }
  expect counts.size == 10 and counts.all((_, count) => 1_700 < count < 2_300)
}
