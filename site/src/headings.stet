// Finds the headings in a list that's drawn from as a whole.
import ../../share/areas { Area }
import ../../share/paper { Topic }

// Each has topics that come one after another, and has no numbers of its own.
pub fn of(topics: [Topic]) -> List<Area> {
  var found = List<Area>()
  for at, topic in topics {
    if found.last()?.name == topic.wording.area {
      found[found.size - 1].topic_numbers.push(at + 1)
    } else {
      found.push(Area { name: topic.wording.area, topic_numbers: [at + 1], drawn: 0, minimum: 0 })
    }
  }

  found
}
