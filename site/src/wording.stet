// Phrases that several screens use.
import locale
import ../../share/areas { Area }
import ../../share/marks { Points }
import ../../share/paper { Format, Topic, Wording }

pub fn format_summary(format: Format) -> Text {
  "Draw {format.drawn}, answer {format.answered}{if format.is_by_area() { ", by area" } else { "" }}"
}

pub fn quota(area: Area) -> Text {
  if area.minimum == 0 { return "Draw {area.drawn}, no minimum" }
  "Draw {area.drawn}, answer at least {area.minimum}"
}

pub fn any_minimums(format: Format) -> Text {
  if format.quotas.any(it => it.minimum > 0) { ", including each area's minimum" } else { "" }
}

pub fn out_of(points: Points, format: Format) -> Text {
  "{locale.number(points)} / {format.top_mark}"
}

// A title alone isn't enough, since two areas may have the same one.
pub fn topic_name(topics: [Topic], number: Int) -> Text {
  Wording { title, area } = topics[number - 1].wording
  if area.is_blank() { "#{number} {title}" } else { "#{number} {area}: {title}" }
}

expect topic_name([Topic { id: "", wording: Wording { title: "Spin", area: " " } }], 1) == "#1 Spin"
