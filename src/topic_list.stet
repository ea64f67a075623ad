// Reads a pasted list of topics, and checks a list before it's saved.
import calls
import unicode
import ../share/paper { AreaName, Topic, TopicTitle, Wording, max_topics }
import ./reading { as_read, is_gap, is_invisible }

// Each line is a topic, except that one which ends in a colon names the area of those below it.
pub fn parse(lines: Str) -> List<Wording> {
  var wordings = List<Wording>(), area: AreaName = ""
  for index, raw_line in lines.lines() {
    line = trimmed(without_marker(raw_line))
    if line.strip_suffix(":") is some(heading) {
      area = AreaName.of(trimmed(heading)) else fail calls.invalid(
        "Line {index + 1} is too long for an area. The limit is 60 characters."
      )
    } else if has_letter_or_digit(line) {
      title = TopicTitle.of(line) else fail calls.invalid(
        "Line {index + 1} is too long for a topic. The limit is 200 characters."
      )
      wordings.push(Wording { title, area })
    }
  }

  wordings
}

// The last two are how Word's bullets arrive as plain text.
const bullets: [Str] = ["-", "–", "—", "*", "◦", "○", "▪", "■", "\u{f0b7}", "\u{f0a7}"]

// A list that's pasted from a syllabus often has bullets or numbers of its own, such as "12.".
// Most only count before a space, since a topic may be "*-algebras".
fn without_marker(raw_line: Str) -> Str {
  (_, line) = unicode.split_prefix_where(raw_line, is_blank)
  if (line.strip_prefix("•") else line.strip_prefix("●")) is some(item) { return item }
  (first_word, rest) = unicode.split_prefix_where(line, c => not is_gap(c))
  marker = reading.without_invisible(first_word)
  digits = marker.strip_suffix(".") else marker.strip_suffix(")") else ""
  is_bullet = bullets.has(marker) or (marker == "o" and rest.starts_with("\t"))
  if is_bullet or digits.parse_digits(10) is not none { rest } else { line }
}

fn is_blank(c: Char) -> Bool { is_gap(c) or is_invisible(c) }

fn trimmed(text: Str) -> Str { unicode.trim_where(text, is_blank) }

// A few letters, such as U+3164, are invisible.
fn has_letter_or_digit(text: Str) -> Bool {
  text.chars.any(c => (unicode.is_letter(c) or unicode.is_digit(c)) and not is_invisible(c))
}

// Drawing two topics that read the same would be drawing one topic twice. The same title may be in
// two areas, as "Scattering" may be classical or quantum.
pub fn name_of(topic: Topic) -> (Text, Text) {
  (as_read(topic.wording.area), as_read(topic.wording.title))
}

// Whether a list can be stored at all, which `State.invariants` asks of every exam. Two topics with
// one id would share their tick.
pub fn is_storable(topics: [Topic]) -> Bool {
  claim result == (topics.size <= max_topics and topics.all_distinct(topic => topic.id))

  var ids = Set<Text>()
  for at, topic in topics {
    invariant every id: Text { ids.has(id) == topics[..at].any(it => it.id == id) }

    if ids.has(topic.id) { return false }
    ids.add(topic.id)
  }

  topics.size <= max_topics
}

// Whether no two topics read the same, which `State.rules` asks of each exam that changes.
pub fn are_different(topics: [Topic]) -> Bool {
  claim result == topics.all_distinct(name_of)

  first_repeat(topics) is none
}

// Says what's wrong with a list that may not be saved.
pub fn check(topics: [Topic]) {
  claim succeeds == (is_storable(topics) and are_different(topics))

  if topics.size > max_topics {
    fail calls.invalid(
      "An exam can have up to {max_topics} topics, and that would make {topics.size}."
    )
  }

  if first_repeat(topics) is some(topic) {
    fail calls.invalid("“{topic.wording.title}” would be on the list twice.")
  }

  if not is_storable(topics) { panic("each topic is given a new id") }
}

fn first_repeat(topics: [Topic]) -> Topic? {
  claim (result is none) == topics.all_distinct(name_of)

  var names = Set<(Text, Text)>()
  for at, topic in topics {
    invariant every name: (Text, Text) {
      names.has(name) == topics[..at].any(it => name_of(it) == name)
    }

    name = name_of(topic)
    if names.has(name) { return topic }
    names.add(name)
  }

  none
}
