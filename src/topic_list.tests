fn titles(lines: Str) -> List<Text> { parse(lines).map(wording => Text(wording.title)) }

expect parse("Waves\n\nOptics:\n Lenses \r\nFluids :\nLift") == [
  Wording { title: "Waves" },
  Wording { title: "Lenses", area: "Optics" },
  Wording { title: "Lift", area: "Fluids" },
]

expect titles("1. Spin\n12) Lasers\n- Phonons\n•\tPlasmas")
  == ["Spin", "Lasers", "Phonons", "Plasmas"]

expect titles("2D materials\n3 body problem\n1.5 T magnets")
  == ["2D materials", "3 body problem", "1.5 T magnets"]

expect titles(" \n\u{a0}\n").is_empty()
expect parse("Spin\n{"x".repeat(201)}") fails e and e.message.starts_with("Line 2 is too long")

fn listed(lines: Str) -> List<Topic> {
  wordings = parse(lines)
  List.filled_by(wordings.size, at => Topic { id: "{at}", wording: wordings[at] })
}

test "a topic can't be listed twice in one area, however it's capitalized" {
  check(listed("Classical:\nScattering\nQuantum:\nScattering"))
  expect check(listed("Spin\nLasers\nSPIN")) fails e
    and e.message == "“SPIN” would be on the list twice."
}

test "a list can have 300 topics and no more" {
  lines = List.filled_by(301, i => "Topic {i}")
  check(listed(lines[..300].join("\n")))
  expect check(listed(lines.join("\n"))) fails e and e.message.contains("up to 300 topics")
}
