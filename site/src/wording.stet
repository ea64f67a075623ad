// Phrases that several screens use.
import ../../share/paper { Format }

pub fn format_summary(format: Format) -> Text { "Draw {format.drawn}, answer {format.answered}" }
