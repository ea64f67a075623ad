// Finds the areas of a list, and checks the numbers that a professor gives them.
import calls
import ../share/areas { Area, Entry, Numbers }
import ../share/paper { DrawSize, Format, Quota, Topic, max_drawn }
import ./reading { as_read }

// Every topic is in just one area, so none is left out of the draw or has two chances in it.
pub spec fn is_partition(found: [Area], topics: [Topic]) -> Bool {
  areas.are_apart(found)
    and every number in 1..=topics.size { found.any(area => area.topic_numbers.has(number)) }
}

// The list's areas in the order of their first topics, and then any that only `quotas` still has.
pub fn of(topics: [Topic], quotas: [Quota]) -> List<Area> {
  claim is_partition(result, topics)

  grouped_by(topics, quotas, as_read)
}

// Two names are one area if they have the same key.
pub fn grouped_by(topics: [Topic], quotas: [Quota], key_of: fn(Str) -> Text) -> List<Area> {
  claim is_partition(result, topics)

  names = topics.map(topic => topic.wording.area) + quotas.map(quota => quota.area)
  keys = names.map(name => key_of(name))
  (topic_keys, quota_keys) = (keys[..topics.size], keys[topics.size..])
  var found = List<Area>()
  for at, key in keys {
    invariant every number in 1..=topics.size {
      if keys[..at].has(topic_keys[number - 1]) {
        found.any(area => area.topic_numbers.has(number))
      }
    }

    invariant every area in found {
      every number in area.topic_numbers {
        1 <= number <= topics.size and keys[..at].has(topic_keys[number - 1])
      }
    }

    if keys[..at].has(key) { continue }
    quota = quota_keys.find(key).map(place => quotas[place])
    found.push(Area {
      name: if key.is_empty() { "" } else { names[at] },
      topic_numbers: numbers_with(topic_keys, key),
      drawn: quota?.drawn else 0,
      minimum: quota?.minimum else 0,
    })
  }

  found
}

fn numbers_with(topic_keys: [Text], key: Str) -> List<Int> {
  claim result.all_distinct(it => it)
  claim every number in 1..=topic_keys.size {
    if topic_keys[number - 1] == key { result.has(number) }
  }

  claim every number in result {
    1 <= number <= topic_keys.size and topic_keys[number - 1] == key
  }

  var numbers = List<Int>()
  for at, other in topic_keys {
    if other == key { numbers.push(at + 1) }
  }

  numbers
}

// Says what's wrong with numbers that may not be saved.
pub fn format_for(topics: [Topic], given: Numbers) -> Format {
  claim if succeeds {
    result.is_by_area()
      and result.drawn == result.quotas.sum(it => it.drawn)
      and result.quotas.sum(it => it.minimum) <= result.answered
  }

  listed = of(topics, [])
  if listed.is_empty() {
    fail calls.invalid("List some topics first, so that there are areas.")
  }

  keys = given.entries.map(entry => as_read(entry.area))
  quotas = listed.map(area => {
    quota_for(area, keys.find(as_read(area.name)).map(at => given.entries[at]))
  })

  if given.entries.size != listed.size {
    fail calls.invalid("Give numbers for just the areas that are on the list, once each.")
  }

  (total, least) = (quotas.sum(it => it.drawn), quotas.sum(it => it.minimum))
  drawn = DrawSize.of(total) else fail calls.invalid(
    "An exam can draw up to {max_drawn} topics, and that would make {total}."
  )
  if given.answered > drawn {
    fail calls.invalid("Students can't answer more topics than the {drawn} that they draw.")
  }

  if given.answered < least {
    fail calls.invalid("Students have to answer at least {least} topics, the sum of the minimums.")
  }

  Format { drawn, answered: given.answered, top_mark: given.top_mark, quotas }
}

fn quota_for(area: Area, entry: Entry?) -> Quota {
  (label, size) = (areas.label(area.name), area.topic_numbers.size)
  (some(drawn), some(minimum)) =
    (entry?.drawn, entry?.minimum) else fail calls.invalid("Give “{label}” both of its numbers.")
  if not (1 <= drawn <= size) {
    fail calls.invalid("“{label}” has to draw from 1 to its size, which is {size}.")
  }

  if not (0 <= minimum <= drawn) {
    fail calls.invalid("The minimum for “{label}” has to be from 0 to the {drawn} that it draws.")
  }

  Quota { area: area.name, drawn, minimum }
}
