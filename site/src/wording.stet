// Phrases that several screens use.
import locale
import ../../share/marks { Points }
import ../../share/paper { Format }

pub fn format_summary(format: Format) -> Text { "Draw {format.drawn}, answer {format.answered}" }

pub fn out_of(points: Points, format: Format) -> Text {
  "{locale.number(points)} / {format.top_mark}"
}
