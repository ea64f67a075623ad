// Finds the headings in a list of topics.
import ../../share/paper { Topic }

// The topics from `start` up to `end` come one after another, and are all in this area.
pub data Area { name: Text, start: Int, end: Int }

pub fn of(topics: [Topic]) -> List<Area> {
  var found = List<Area>()
  for at, topic in topics {
    if found.last()?.name == topic.wording.area {
      found[found.size - 1].end = at + 1
    } else {
      found.push(Area { name: topic.wording.area, start: at, end: at + 1 })
    }
  }

  found
}
