fn titles(lines: Str) -> List<Text> { parse(lines).map(wording => Text(wording.title)) }

expect parse("Waves\n\nOptics:\n Lenses \r\nFluids :\nLift") == [
  Wording { title: "Waves" },
  Wording { title: "Lenses", area: "Optics" },
  Wording { title: "Lift", area: "Fluids" },
]

expect titles("1. Spin\n12) Lasers\n- Phonons\n•\tPlasmas")
  == ["Spin", "Lasers", "Phonons", "Plasmas"]

expect titles("2D materials\n3 body problem\n1.5 T magnets")
  == ["2D materials", "3 body problem", "1.5 T magnets"]

test "an empty item of a pasted list isn't a topic" {
  empty = each("2.", "2.\t", "- ", "•", "\u{200e}", "\u{200b}")
  expect titles("1. Spin\n{empty}\n3. Lasers") == ["Spin", "Lasers"]
}

test "a line loses its bullet or number, as a word processor or a web page writes it" {
  expect titles(each("\u{f0b7}\tSpin", "◦ Spin", "1.\u{a0}Spin", "\u{200b}1. Spin")) == ["Spin"]
  expect titles("1. Spin\tweek 3") == ["Spin\tweek 3"]
}

expect titles(" \n\u{a0}\n").is_empty()
expect parse("Spin\n{"x".repeat(201)}") fails e and e.message.starts_with("Line 2 is too long")

fn listed(lines: Str) -> List<Topic> {
  wordings = parse(lines)
  List.filled_by(wordings.size, at => Topic { id: "{at}", wording: wordings[at] })
}

test "a topic can't be listed twice in one area, however it's capitalized" {
  check(listed("Classical:\nScattering\nQuantum:\nScattering"))
  expect check(listed("Spin\nLasers\nSPIN")) fails e
    and e.message == "“SPIN” would be on the list twice."
}

test "a list can have 300 topics and no more" {
  lines = List.filled_by(301, i => "Topic {i}")
  check(listed(lines[..300].join("\n")))
  expect check(listed(lines.join("\n"))) fails e and e.message.contains("up to 300 topics")
}

// ## However it's typed
// The claims compare topics with `name_of`, as the code does, so they can't say that it's right.
// These tests begin with what a reader sees, and type it in any way that looks the same.

table Gap  | text: Str {
  space    | " "
  spaces   | "   "
  tab      | "\t"
  no_break | "\u{a0}"
  thin     | "\u{2009}"
  braille  | "\u{2800}"
  mixed    | " \u{200b} "
}

table Unseen  | text: Str {
  nothing     | ""
  soft_hyphen | "\u{ad}"
  zero_width  | "\u{200b}"
  direction   | "\u{200e}"
  joiner      | "\u{2060}"
  file_start  | "\u{feff}"
  filler      | "\u{3164}"
  null        | "\u{0}"
  control     | "\u{9f}"
}

type Capitals = as_written | english | turkish

data Style { gap: Gap, unseen: Unseen, is_padded: Bool, capitals: Capitals, splits_accents: Bool }

// No two of these read the same, though some come close.
table Phrase | text: Str {
  plain      | "Bose gas"
  run_on     | "Bosegas"
  longer     | "Bose gas 2"
  numbered   | "3 body problem"
  decimal    | "1.5 T magnets"
  accented   | "Amp\u{e8}re law"
  bare       | "Ampere law"
  turkish    | "Işık girişimi"
  stressed   | "F\u{ed}sica"
  unstressed | "Fisica"
  dotted     | "\u{17c} decay"
  undotted   | "z decay"
}

fn Style.typed(self, text: Str) -> Text {
  var typed = if @is_padded { "{@unseen.text}{@gap.text}" } else { "" }
  cased: Text = match @capitals {
    :as_written => text
    :english => unicode.upper(text)
    :turkish => unicode.upper(text.replace("i", "İ"))
  }

  letters: Text = if @splits_accents { unicode.nfd(cased) } else { cased }
  for letter in letters.chars {
    typed.add(if letter == ' ' { Text(@gap.text) } else { "{letter}{@unseen.text}" })
  }

  if @is_padded { typed.add(@gap.text) }
  typed
}

fn topic_in(id: Str, style: Style, area: Phrase, title: Phrase) -> Topic {
  Topic { id, wording: Wording { title: style.typed(title.text), area: style.typed(area.text) } }
}

test "two topics can be listed just when they read differently" (
  area: Phrase,
  title: Phrase,
  first_style: Style,
  second_style: Style,
) {
  first = topic_in("a", first_style, area, title)
  for other in Phrase.all {
    expect are_different([copy first, topic_in("b", second_style, area, other)]) == (other != title)
    expect are_different([copy first, topic_in("b", second_style, other, title)]) == (other != area)
  }
}

// The table above has a few of each kind, and this tries all that Unicode has below U+10000.
test "no character reads differently in capitals, or shows if it's a control or is ignorable" {
  for code in 0..0x10000 {
    c = Char.of(code) else continue
    expect as_read(unicode.upper("{c}")) == as_read("{c}")
    if c.is_space() {
      expect as_read("a{c}b") == as_read("a b")
    } else if unicode.category(c) is :control or unicode.is_default_ignorable(c) {
      expect as_read("{c}Rene{c}\u{301}{c} I{c}\u{307}pek") == as_read("Ren\u{e9} ipek")
    }
  }
}

table Marker  | text: Str {
  absent      | ""
  number      | "12."
  bracket     | "3)"
  hyphen      | "-"
  dash        | "–"
  long_dash   | "—"
  star        | "*"
  dot         | "•"
  big_dot     | "●"
  ring        | "◦"
  big_ring    | "○"
  square      | "▪"
  big_square  | "■"
  word_dot    | "\u{f0b7}"
  word_square | "\u{f0a7}"
  word_ring   | "o"
}

// A line may have only signs, such as a rule across the page or a bullet that the app doesn't know.
table Signs | text: Str {
  rule      | "-----"
  stars     | "* * *"
  arrow     | "➢"
  dots      | "…"
}

type Item = topic(Phrase) | heading(Phrase) | signs(Signs) | empty

data Line { marker: Marker, is_tight: Bool, item: Item, style: Style }

fn Line.typed(self, words: Str) -> Text {
  match @marker {
    :absent => @style.typed(words)
    :word_ring => "{@style.typed("")}o{@style.unseen.text}\t{@style.typed(words)}"
    :dot | :big_dot if @is_tight => @style.typed("{@marker.text}{words}")
    else => @style.typed("{@marker.text} {words}")
  }
}

test "a paste gives just the topics that a reader sees in it, under their headings" (
  lines: List<Line>,
) {
  var pasted = "", expected = List<Topic>(), area = ""
  for line in lines {
    words: Text = match line.item {
      :topic(phrase) => phrase.text
      :heading(phrase) => "{phrase.text}:"
      :signs(signs) => signs.text
      :empty => ""
    }

    pasted.add("{line.typed(words)}\n")
    match line.item {
      :topic(phrase) =>
        expected.push(Topic { id: "", wording: Wording { title: phrase.text, area } })
      :heading(phrase) => area = phrase.text
      :signs(_) | :empty => {}
    }
  }

  expect listed(pasted).map(name_of) == expected.map(name_of)
}

test "a line of one character is a topic just if that's a letter or a digit which shows" {
  for code in 0..0x10000 {
    c = Char.of(code) else continue
    is_topic = (unicode.is_letter(c) or unicode.is_digit(c)) and not unicode.is_default_ignorable(c)
    expect titles("{c}").size == if is_topic { 1 } else { 0 }
  }
}

test "what only begins like a bullet stays in the title" {
  line = each("o Ps", "O\t(3) model", "oo\tlimit", "-1 charge", "○Ring", "—Dash", "(a) Spin", "∇×B")
  expect titles(line) == [Text(line)]
}
