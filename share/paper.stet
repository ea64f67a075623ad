// What a professor writes down for an exam. A form shows the message that follows each `where`.
import time

pub type Title = Text
  where not it.is_blank() and it.char_count() <= 120, "Enter a title of up to 120 characters."

pub type Remarks = Text where it.char_count() <= 2_000, "Keep this to 2,000 characters."

// These can be corrected at any time.
pub data Details { title: Title, day: time.Date, notes: Remarks = "" }

pub const max_drawn = 20

pub type DrawSize = Int where 1 <= it <= max_drawn, "Choose a number from 1 to 20."
pub type DrawCount = Int where 0 <= it <= max_drawn
pub type TopMark = Int where 1 <= it <= 100, "Choose a number from 1 to 100."

// Each student draws `drawn` topics, answers `answered` of them, and is marked out of `top_mark`.
// With no `quotas`, they draw from the whole list.
pub data Format {
  drawn: DrawSize = 3,
  answered: DrawSize = 2,
  top_mark: TopMark = 10,
  quotas: List<Quota> = [],
} where answered <= drawn, "Students can't answer more topics than they draw."

// Each student draws `drawn` topics from this area, and answers at least `minimum` of those.
pub data Quota { area: AreaName, drawn: DrawSize, minimum: DrawCount } where minimum <= drawn

pub fn Format.is_by_area(self) -> Bool { not @quotas.is_empty() }

pub fn Format.for_whole_list(self) -> Format { Format { ..self, quotas: [] } }

pub const max_topics = 300

pub type TopicTitle = Text
  where not it.is_blank() and it.char_count() <= 200, "Enter a topic of up to 200 characters."

pub type AreaName = Text where it.char_count() <= 60, "Keep the area to 60 characters."

// `area` is the heading that a topic comes under, such as "Optics", or is empty.
pub data Wording { title: TopicTitle, area: AreaName = "" }

// A topic keeps its id when it's reworded or moved. Its number is its place in the list, from 1.
pub data Topic { key id: Text, wording: Wording }
