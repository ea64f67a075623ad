// A student's ticks, as the odds take them.
import ../../../share/area_odds
import ../../../src/study { JoinedExam }

// `by_topic` is in the list's order, and `prepared` counts those that are true.
pub type Ticks { pub readonly by_topic: List<Bool>, pub readonly prepared: Size }

// `unsaved` has the ticks that are on their way to the server, by the topic's id.
pub fn Ticks.new(exam: JoinedExam, unsaved: Map<Text, Bool> = Map()) -> Ticks {
  by_topic = exam.topics.map(topic => unsaved.get(topic.id) else exam.prepared.has(topic.id))
  prepared = by_topic.count(is_ticked => is_ticked)
  Ticks { by_topic, prepared }
}

pub fn Ticks.unprepared(self) -> Size { @by_topic.size - @prepared }

pub fn Ticks.has(self, number: Int) -> Bool { area_odds.is_ticked(@by_topic, number) }

pub fn Ticks.among(self, numbers: [Int]) -> List<Int> { numbers.filter(number => @has(number)) }

pub fn Ticks.summary(self) -> Text { "{@prepared} of {@by_topic.size} prepared" }
