fn shown(enough: Int, possible: Int) -> Text {
  text(Chance { enough: Integer.from_int(enough), possible: Integer.from_int(possible) })
}

expect [shown(0, 10), shown(7, 10), shown(10, 10)] == ["0%", "70.0%", "100%"]
expect [shown(1, 3), shown(2, 3), shown(1, 2_000)] == ["33.3%", "66.7%", "0.1%"]
expect [shown(1, 2_001), shown(1_999, 2_000), shown(999, 1_000)] == ["<0.1%", ">99.9%", "99.9%"]

test "a count is grouped as an Int would be" (count: u32) {
  expect with_commas(Integer.from_int(count)) == Int(count).with_commas()
}
