// Sets an exam for a scene, with its list and its numbers.
import calls { Edit, Seen }
import time
import server/scenarios { TestClient }
import ../../share/areas { Entry, Numbers }
import ../../share/paper { Details, Format, Topic }
import ../exams { NewExam }
import ../topics

// A scene starts on 2027-03-01.
pub fn details_on(day: Str, title: Str = "Quantum mechanics") -> Details {
  Details { title, day: time.Date.parse(day) else panic("not a date") }
}

pub const five_topics = "Spin\nLasers\nPhonons\nPlasmas\nQuarks"

// Lines for areas of these sizes, whose topics are "Topic 1", "Topic 2" and so on.
pub fn listed_under(headings: [(Str, Int)]) -> Text {
  var lines = "", number = 0
  for (heading, size) in headings {
    lines.add("{heading}:\n")
    for _ in 0..size {
      number += 1
      lines.add("Topic {number}\n")
    }
  }

  lines
}

pub fn four_fields() -> Text {
  listed_under([("Classical", 5), ("Electrodynamics", 5), ("Quantum", 6), ("Statistical", 4)])
}

// Sets an exam with a topic for each line, and returns its id.
pub fn set_exam(
  owner: TestClient,
  lines: Str = five_topics,
  format: Format = Format {},
  title: Str = "Quantum mechanics",
) -> Text {
  id = owner.send(Server.exams.set(NewExam { details: details_on("2027-03-15", title), format }))
  owner.send(Server.topics.add(id, lines))
  id
}

pub fn topics_of(owner: TestClient, id: Str) -> List<Topic> {
  owner.send(Server.exams.one(id)).topics
}

pub fn code_of(owner: TestClient, exam_id: Str) -> Text {
  owner.send(Server.exams.one(exam_id)).code
}

pub fn remove_last_topic(owner: TestClient, id: Str) {
  last = topics_of(owner, id).last() else panic("the list isn't empty")
  owner.send(Server.topics.remove(id, Seen.of(last)))
}

// ## By area

// How many each of `four_fields` draws, and its minimum.
pub const two_each: List<(Int, Int)> = [(2, 1), (2, 1), (2, 1), (2, 1)]

// Two from each of Classical, Electrodynamics, Quantum and Statistical.
pub fn is_two_each(numbers: [Int]) -> Bool {
  Set.of(numbers).size == 8
    and [5, 10, 16, 20].map(last => numbers.count(number => 1 <= number <= last)) == [2, 4, 6, 8]
}

pub fn shown_numbers(owner: TestClient, id: Str) -> Numbers {
  exam = owner.send(Server.exams.one(id))
  areas.numbers_of(exam.areas_on_list, exam.format)
}

// The call that gives the list's areas these numbers, in order.
pub fn numbering(
  owner: TestClient,
  id: Str,
  numbers: [(Int, Int)],
  answered: Int,
) -> calls.ExportCall<Numbers> {
  was = shown_numbers(owner, id)
  var given = Numbers { ..was, answered }
  for at, (drawn, minimum) in numbers {
    given.entries[at] = Entry { ..was.entries[at], drawn, minimum }
  }

  Server.exams.draw_by_area(id, Edit.of(was, given))
}

pub fn set_exam_by_area(
  owner: TestClient,
  lines: Str = four_fields(),
  numbers: [(Int, Int)] = two_each,
  answered: Int = 4,
) -> Text {
  id = set_exam(owner, lines)
  _ = owner.send(numbering(owner, id, numbers, answered))
  id
}
