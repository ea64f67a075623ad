// Reads a pasted list of topics, and checks a list before it's saved.
import calls
import unicode
import ../share/paper { Area, Topic, TopicTitle, Wording, max_topics }

// Each line is a topic, except that one which ends in a colon names the area of those below it.
pub fn parse(lines: Str) -> List<Wording> {
  var wordings = List<Wording>(), area: Area = ""
  for index, raw_line in lines.lines() {
    line = without_marker(unicode.trim(raw_line))
    if line.is_empty() { continue }
    if line.strip_suffix(":") is some(heading) {
      area = Area.of(unicode.trim(heading)) else fail calls.invalid(
        "Line {index + 1} is too long for an area. The limit is 60 characters."
      )
    } else {
      title = TopicTitle.of(line) else fail calls.invalid(
        "Line {index + 1} is too long for a topic. The limit is 200 characters."
      )
      wordings.push(Wording { title, area })
    }
  }

  wordings
}

// A list that's pasted from a syllabus often has bullets or numbers of its own, such as "12.".
fn without_marker(line: Str) -> Text {
  (marker, some(rest)) = line.cut(if line.has('\t') { '\t' } else { ' ' }) else return line
  digits = marker.strip_suffix(".") else marker.strip_suffix(")") else ""
  if marker is "-" | "*" | "•" or digits.parse_digits(10) is not none {
    unicode.trim(rest)
  } else {
    line
  }
}

// Drawing two topics that read the same would be drawing one topic twice. The same title may be in
// two areas, as "Scattering" may be classical or quantum.
pub fn check(topics: [Topic]) {
  if topics.size > max_topics {
    fail calls.invalid(
      "An exam can have up to {max_topics} topics, and that would make {topics.size}."
    )
  }

  var seen = Set<(Text, Text)>()
  for topic in topics {
    Wording { title, area } = topic.wording
    name = (unicode.name_key(area), unicode.name_key(title))
    if seen.has(name) { fail calls.invalid("“{title}” would be on the list twice.") }
    seen.add(name)
  }
}
