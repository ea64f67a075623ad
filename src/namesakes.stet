// Nothing can tell whether two accounts are one person, who would get two draws. So the professor
// is warned of namesakes: students whose names in one exam read the same.
import calls
import ./reading { as_read }
import ./state { State }

// The claims use this, and the code uses `in_exam`, which reads each name only once.
pub spec fn has_namesake(db: State, exam_id: Str, student_id: Str) -> Bool {
  db.seats.row((exam_id, student_id)) is not none
    and (any other_id: Text {
      other_id != student_id
        and db.seats.row((exam_id, other_id)) is not none
        and as_read(db.name_in_exam((exam_id, other_id)))
          == as_read(db.name_in_exam((exam_id, student_id)))
    })
}

// The ids of the students who have a namesake in this exam.
pub fn in_exam(db: State, exam_id: Str) -> Set<Text> {
  claim every id: Text { result.has(id) == has_namesake(db, exam_id, id) }

  sharing_a_name(db.students_in(exam_id).map(id => (id, as_read(db.name_in_exam((exam_id, id))))))
}

// Each student is an id and a name.
fn sharing_a_name(students: [(Text, Text)]) -> Set<Text> {
  claim every id: Text {
    result.has(id) == students.any(a => a.0 == id and students.any(b => b.0 != id and b.1 == a.1))
  }

  var first_with = Map<Text, Text>(), found = Set<Text>()
  for at, (id, name) in students {
    invariant every taken, holder in first_with { students[..at].has((holder, taken)) }
    invariant every a in students[..at] {
      first_with.has(a.1)
        and (first_with.get(a.1) == a.0
          or (found.has(a.0) and found.has(first_with.get(a.1) else "")))
    }

    invariant every it in found {
      students.any(a => a.0 == it and students.any(b => b.0 != it and b.1 == a.1))
    }

    first = copy first_with.get_or_insert(name, id)
    if first != id {
      found.add(first)
      found.add(id)
    }
  }

  found
}

pub fn check_none_waiting(db: State, exam_id: Str) {
  claim succeeds == (every id: Text {
    if has_namesake(db, exam_id, id) {
      db.seats.row((exam_id, id)) is some(seat) and (seat.is_called or seat.is_absent)
    }
  })

  flagged = in_exam(db, exam_id)
  waiting = db.students_in(exam_id)
    .filter(id => flagged.has(id) and db.seats.get((exam_id, id))?.is_waiting() == true)
  prove every id: Text {
    if flagged.has(id) and db.seats.row((exam_id, id))?.is_waiting() == true { waiting.has(id) }
  }

  if not waiting.is_empty() {
    fail calls.invalid(
      "Nobody was called, because students share a name: {described(db, exam_id, waiting)}. Call each of them in by hand, or remove the extra seat."
    )
  }
}

// Gives each of these students' names once, with the address of everyone in the exam who has it.
fn described(db: State, exam_id: Str, student_ids: [Text]) -> Text {
  var groups = Map<Text, (Text, List<Text>)>()
  for id in student_ids {
    name = db.name_in_exam((exam_id, id))
    _ = groups.get_or_insert(as_read(name), (name, []))
  }

  for ((_, id), seat) in db.seats.all().under(exam_id).to_list() {
    if edit groups.get(as_read(db.name_in_exam((exam_id, id)))) is some(group) {
      group.1.push(seat.email)
    }
  }

  groups.values().map(((name, addresses)) => "“{name}” ({addresses.join(", ")})").join("; ")
}
