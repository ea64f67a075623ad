// An exam keeps the name that a student had when they drew. Otherwise one person could draw with
// two accounts, and then move their name to the better draw.
import server/rules
import ./state { database, SeatKey, State }

// Earlier releases saved draws without names. Main calls this before anyone can rename themselves.
pub fn add_missing() {
  if missing_in(database.state()).is_empty() { return }
  database.change(rules.no_caller(), (db, _) => add_missing_to(edit db))
}

fn add_missing_to(edit db: State) {
  claim every key: SeatKey {
    if db.draws.row(key) is not none { db.draw_names.row(key) is not none }
  }

  for key in missing_in(db) { db.draw_names.put(key, db.name_in_exam(key)) }
}

fn missing_in(db: State) -> List<SeatKey> {
  db.draws.all().keys().filter(key => not db.draw_names.has(key))
}
