// The headings that topics are shown under. In a whole list that's each topic's own area, as it was
// typed. By area it's the name of the area that the topic is drawn from.
import ../../share/areas { Area }
import ../../share/paper { Format, Topic }
import ./wording

// A part of the checklist. `quota` says what's drawn from it, if it has numbers of its own.
pub data Group { heading: Text?, quota: Text? = none, topic_numbers: List<Int> }

// By area, there's one for each of `listed`, in the same order.
pub fn groups(topics: [Topic], format: Format, listed: [Area]) -> List<Group> {
  if format.is_by_area() { listed.map(group_for) } else { neighbors(topics) }
}

fn group_for(area: Area) -> Group {
  Group {
    heading: areas.label(area.name),
    quota: if area.has_numbers() { wording.quota(area) } else { none },
    topic_numbers: area.topic_numbers,
  }
}

// A whole list keeps its order, so a group ends wherever the area changes.
fn neighbors(topics: [Topic]) -> List<Group> {
  var found = List<Group>()
  for at, topic in topics {
    area = topic.wording.area
    if at > 0 and topics[at - 1].wording.area == area {
      found[found.size - 1].topic_numbers.push(at + 1)
    } else {
      heading: Text? = if area.is_empty() { none } else { area }
      found.push(Group { heading, topic_numbers: [at + 1] })
    }
  }

  found
}

pub fn on_ticket(topic: Topic, number: Int, format: Format, listed: [Area]) -> Text {
  if format.is_by_area() and listed.first_where(it => it.topic_numbers.has(number)) is some(area) {
    return areas.label(area.name)
  }

  topic.wording.area
}
