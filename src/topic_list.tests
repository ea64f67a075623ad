import ./helpers/typing { Phrase, Style }

fn titles(lines: Str) -> List<Text> { parse(lines).map(wording => Text(wording.title)) }

expect parse("Waves\n\nOptics:\n Lenses \r\nFluids :\nLift") == [
  Wording { title: "Waves" },
  Wording { title: "Lenses", area: "Optics" },
  Wording { title: "Lift", area: "Fluids" },
]

expect titles("1. Spin\n12) Lasers\n- Phonons\n•\tPlasmas")
  == ["Spin", "Lasers", "Phonons", "Plasmas"]

expect titles("2D materials\n3 body problem\n1.5 T magnets")
  == ["2D materials", "3 body problem", "1.5 T magnets"]

test "an empty item of a pasted list isn't a topic" {
  empty = each("2.", "2.\t", "- ", "•", "\u{200e}", "\u{200b}")
  expect titles("1. Spin\n{empty}\n3. Lasers") == ["Spin", "Lasers"]
}

test "a line loses its bullet or number, as a word processor or a web page writes it" {
  expect titles(each("\u{f0b7}\tSpin", "◦ Spin", "1.\u{a0}Spin", "\u{200b}1. Spin")) == ["Spin"]
  expect titles("1. Spin\tweek 3") == ["Spin\tweek 3"]
}

expect titles(" \n\u{a0}\n").is_empty()
expect parse("Spin\n{"x".repeat(201)}") fails e and e.message.starts_with("Line 2 is too long")

fn listed(lines: Str) -> List<Topic> {
  wordings = parse(lines)
  List.filled_by(wordings.size, at => Topic { id: "{at}", wording: wordings[at] })
}

test "a topic can't be listed twice in one area, however it's capitalized" {
  check(listed("Classical:\nScattering\nQuantum:\nScattering"))
  expect check(listed("Spin\nLasers\nSPIN")) fails e
    and e.message == "“SPIN” would be on the list twice."
}

test "a list can have 300 topics and no more" {
  lines = List.filled_by(301, i => "Topic {i}")
  check(listed(lines[..300].join("\n")))
  expect check(listed(lines.join("\n"))) fails e and e.message.contains("up to 300 topics")
}

// ## However it's typed

table Marker  | text: Str {
  absent      | ""
  number      | "12."
  bracket     | "3)"
  hyphen      | "-"
  dash        | "–"
  long_dash   | "—"
  star        | "*"
  dot         | "•"
  big_dot     | "●"
  ring        | "◦"
  big_ring    | "○"
  square      | "▪"
  big_square  | "■"
  word_dot    | "\u{f0b7}"
  word_square | "\u{f0a7}"
  word_ring   | "o"
}

// A line may have only signs, such as a rule across the page or a bullet that the app doesn't know.
table Signs | text: Str {
  rule      | "-----"
  stars     | "* * *"
  arrow     | "➢"
  dots      | "…"
}

type Item = topic(Phrase) | heading(Phrase) | signs(Signs) | empty

data Line { marker: Marker, is_tight: Bool, item: Item, style: Style }

fn Line.typed(self, words: Str) -> Text {
  match @marker {
    :absent => @style.typed(words)
    :word_ring => "{@style.typed("")}o{@style.unseen.text}\t{@style.typed(words)}"
    :dot | :big_dot if @is_tight => @style.typed("{@marker.text}{words}")
    else => @style.typed("{@marker.text} {words}")
  }
}

test "a paste gives just the topics that a reader sees in it, under their headings" (
  lines: List<Line>,
) {
  var pasted = "", expected = List<Topic>(), area = ""
  for line in lines {
    words: Text = match line.item {
      :topic(phrase) => phrase.text
      :heading(phrase) => "{phrase.text}:"
      :signs(signs) => signs.text
      :empty => ""
    }

    pasted.add("{line.typed(words)}\n")
    match line.item {
      :topic(phrase) =>
        expected.push(Topic { id: "", wording: Wording { title: phrase.text, area } })
      :heading(phrase) => area = phrase.text
      :signs(_) | :empty => {}
    }
  }

  expect listed(pasted).map(name_of) == expected.map(name_of)
}

test "a line of one character is a topic just if that's a letter or a digit which shows" {
  for code in 0..0x10000 {
    c = Char.of(code) else continue
    is_topic = (unicode.is_letter(c) or unicode.is_digit(c)) and not unicode.is_default_ignorable(c)
    expect titles("{c}").size == if is_topic { 1 } else { 0 }
  }
}

test "what only begins like a bullet stays in the title" {
  line = each("o Ps", "O\t(3) model", "oo\tlimit", "-1 charge", "○Ring", "—Dash", "(a) Spin", "∇×B")
  expect titles(line) == [Text(line)]
}
