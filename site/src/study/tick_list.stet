// A student's ticks, as the odds take them.
import ../../../share/area_odds
import ../../../src/study { JoinedExam }

// `by_topic` is in the list's order, and `prepared` counts those that are true.
pub type TickList { pub readonly by_topic: List<Bool>, pub readonly prepared: Size }

// `unsaved` has the ticks that are on their way to the server, by the topic's id.
pub fn TickList.new(exam: JoinedExam, unsaved: Map<Text, Bool> = Map()) -> TickList {
  by_topic = exam.topics.map(topic => unsaved.get(topic.id) else exam.prepared.has(topic.id))
  prepared = by_topic.count(is_ticked => is_ticked)
  TickList { by_topic, prepared }
}

pub fn TickList.unprepared(self) -> Size { @by_topic.size - @prepared }

pub fn TickList.has(self, number: Int) -> Bool { area_odds.is_ticked(@by_topic, number) }

pub fn TickList.among(self, numbers: [Int]) -> List<Int> { numbers.filter(number => @has(number)) }

pub fn TickList.summary(self) -> Text { "{@prepared} of {@by_topic.size} prepared" }
