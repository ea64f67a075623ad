// What's kept only for the data that earlier releases saved. A server that has only ever run this
// release gets the same answers without it. test/earlier_data has a sample.
//
// Two checks are also placed so that old data can load. `account.check_legible` isn't part of
// `UserName`, and neither `rules.legible_names` nor `rules.different_topics` is an invariant.
import unicode
import server/rules
import ../share/areas { Area }
import ../share/paper { Quota }
import ./area_list
import ./reading { as_read }
import ./state { database, Exam, SeatKey, State }
import ./topic_list

// ## Areas that now read the same
// Earlier releases told more texts apart, so an exam may have numbers for both “Işık” and “IŞIK”.
// That's one area today, and so its numbers don't fit.

// `found` has the exam's areas as they read today, and is returned unless that has changed them.
pub fn adjust_areas(exam: Exam, take found: List<Area>) -> List<Area> {
  proved require area_list.is_partition(found, exam.topics)
  claim area_list.is_partition(result, exam.topics)

  if areas.fit(found, exam.format) { return found }
  if exam.stage is :preparing { return without_merged_numbers(found, exam.format.quotas) }

  // An exam only starts if its numbers fit, so this one started under an earlier release. Students
  // may have drawn, so it goes on with the areas that it had then.
  area_list.grouped_by(exam.topics, exam.format.quotas, as_read_earlier)
}

// If an area was two, neither's numbers are right for it, so the professor has to give new ones.
fn without_merged_numbers(take found: List<Area>, quotas: [Quota]) -> List<Area> {
  if found.count(area => area.has_numbers()) == quotas.size { return found }
  keys = quotas.map(quota => as_read(quota.area))
  found.map(area => {
    key = as_read(area.name)
    if keys.count(it => it == key) > 1 { Area { ..area, drawn: 0, minimum: 0 } } else { area }
  })
}

// This is what `reading.as_read` used to be, so don't change it.
fn as_read_earlier(text: Str) -> Text {
  shown = unicode.split_where(unicode.name_key(text), unicode.is_default_ignorable).join("")
  unicode.words(shown).join(" ")
}

// ## Topics that now read the same

// A list that was saved with a topic twice may stay or get shorter, but its exam can't start.
pub inline fn may_keep_repeats(was: Exam, exam: Exam) -> Bool {
  is_starting = was.stage is :preparing and exam.stage is not :preparing
  not topic_list.are_different(was.topics)
    and not is_starting
    and (exam.topics == was.topics or exam.topics.size < was.topics.size)
}

// ## Draws that were saved without a name

// Gives each its student's present name. Main calls this before anyone can rename themselves.
pub fn name_draws() {
  if unnamed_draws(database.state()).is_empty() { return }
  database.change(rules.no_caller(), (db, _) => name_draws_in(edit db))
}

fn name_draws_in(edit db: State) {
  claim every key: SeatKey {
    if db.draws.row(key) is not none { db.draw_names.row(key) is not none }
  }

  for key in unnamed_draws(db) { db.draw_names.put(key, db.name_in_exam(key)) }
}

fn unnamed_draws(db: State) -> List<SeatKey> {
  db.draws.all().keys().filter(key => not db.draw_names.has(key))
}
