// The rules that every change to the saved data has to follow. rule_list.stet applies them, and
// each compares the tables as they were `before` the change with how they are `after` it.
// They are `inline` so that the prover can follow them through the loops in a mutation.
import server/private_rows
import server/saved_state { Tx }
import ./account
import ./earlier_releases
import ./roles { Role }
import ./state { State }
import ./topic_list

pub inline fn own_names(before: State, after: State, tx: Tx) -> Bool {
  tx.role >= Role.professor.rank()
    or after.names.all_changes(before.names, (user_id, _, _) => user_id == tx.user_id)
}

pub inline fn legible_names(before: State, after: State) -> Bool {
  after.names.all_new_values(before.names, name => name, name => account.is_legible(name))
}

pub inline fn own_exams(before: State, after: State, tx: Tx) -> Bool {
  after.exams.all_changes(before.exams, (_, old_exam, new_exam) => {
    tx.role >= Role.professor.rank()
      and (old_exam is none or old_exam?.professor_id == tx.user_id)
      and (new_exam is none or new_exam?.professor_id == tx.user_id)
  })
}

pub inline fn own_seats(before: State, after: State, tx: Tx) -> Bool {
  after.seats.all_changes(before.seats, (key, old_seat, _) => {
    (exam_id, student_id) = key
    is_professor = before.exams.get(exam_id)?.professor_id == tx.user_id
    if old_seat is none {
      student_id == tx.user_id and after.exams.has(exam_id) and not is_professor
    } else {
      student_id == tx.user_id or is_professor
    }
  })
}

pub inline fn called_by_professor(before: State, after: State, tx: Tx) -> Bool {
  after.seats.all_changes(before.seats, (key, _, new_seat) => {
    new_seat?.is_called != true or before.exams.get(key.0)?.professor_id == tx.user_id
  })
}

// Leaving would end an absence too, so this also keeps an absent student in the exam.
pub inline fn absent_by_professor(before: State, after: State, tx: Tx) -> Bool {
  after.seats.all_changes(before.seats, (key, old_seat, new_seat) => {
    (old_seat?.is_absent == true) == (new_seat?.is_absent == true)
      or (tx.role >= Role.professor.rank() and before.exams.get(key.0)?.professor_id == tx.user_id)
  })
}

pub inline fn no_oral_while_absent(before: State, after: State) -> Bool {
  after.draws.all_changes(before.draws, (key, _, _) => before.seats.get(key)?.is_absent != true)
    and after.marks.all_changes(
      before.marks,
      (key, _, _) => before.seats.get(key)?.is_absent != true,
    )
}

pub inline fn fixed_paper(before: State, after: State) -> Bool {
  after.exams.all_changes(before.exams, (_, old_exam, new_exam) => {
    was = old_exam else return true
    was.stage is :preparing
      or (new_exam is some(exam) and exam.topics == was.topics and exam.format == was.format)
  })
}

// A draw has different numbers, and this is why they're different topics.
pub inline fn different_topics(before: State, after: State) -> Bool {
  after.exams.all_changes(before.exams, (_, old_exam, new_exam) => {
    exam = new_exam else return true
    topic_list.are_different(exam.topics)
      or (old_exam is some(was) and earlier_releases.may_keep_repeats(was, exam))
  })
}

// Once it has started, `fixed_paper` keeps them fitting.
pub inline fn fitting_areas(before: State, after: State) -> Bool {
  after.exams.all_changes(before.exams, (_, old_exam, new_exam) => {
    exam = new_exam else return true
    had_started = old_exam is some(was) and was.stage is not :preparing
    had_started or exam.stage is :preparing or exam.areas_allow_start()
  })
}

// The one exception is that an exam's ticks are deleted with it.
pub inline fn own_ticks(before: State, after: State, tx: Tx) -> Bool {
  after.ticks.all_changes(before.ticks, (key, _, new_ticks) => {
    (exam_id, student_id) = key
    match new_ticks {
      some(ticks) => student_id == tx.user_id and ticks.owner == tx.user_id
      none => student_id == tx.user_id or not after.exams.has(exam_id)
    }
  })
}

pub inline fn final_draws(before: State, after: State) -> Bool {
  after.draws.all_old_rows(before.draws, _ => false)
}

pub inline fn full_draws(before: State, after: State, tx: Tx) -> Bool {
  after.draws.all_changes(before.draws, (key, _, new_draw) => {
    draw = new_draw else return true
    exam = after.exams.get(key.0) else return false
    key.1 == tx.user_id
      and before.seats.get(key)?.is_called == true
      and exam.stage is not :preparing
      and exam.is_full_draw(draw.numbers)
  })
}

// A name may come after its draw, for `earlier_releases.name_draws`.
pub inline fn final_draw_names(before: State, after: State) -> Bool {
  after.draws.all_changes(before.draws, (key, _, _) => after.draw_names.has(key))
    and after.draw_names.all_changes(before.draw_names, (key, old_name, new_name) => {
      old_name is none and after.draws.has(key) and new_name == before.name_in_exam(key)
    })
}

// With `fixed_paper`, this means that a list that's been drawn from never changes.
pub inline fn no_way_back(before: State, after: State) -> Bool {
  seats_stay = after.seats.all_changes(before.seats, (key, _, new_seat) => {
    new_seat is not none or not after.draws.has(key)
  })

  seats_stay and after.exams.all_changes(before.exams, (id, old_exam, new_exam) => {
    is_going_back =
      old_exam is some(was) and was.stage is not :preparing and new_exam?.stage == :preparing
    not is_going_back or after.draws.count_under(id) == 0
  })
}

pub inline fn own_choices(before: State, after: State, tx: Tx) -> Bool {
  after.choices.all_changes(before.choices, (key, old_choice, new_choice) => {
    choice = new_choice else return false
    exam = after.exams.get(key.0) else return false
    draw = after.draws.get(key) else return false
    old_choice is none and key.1 == tx.user_id and draw.allows(choice.numbers, exam.format)
  })
}

pub inline fn met_minimums(before: State, after: State) -> Bool {
  after.choices.all_changes(before.choices, (key, _, new_choice) => {
    choice = new_choice else return true
    exam = after.exams.get(key.0) else return false
    exam.meets_minimums(choice.numbers)
  })
}

pub inline fn fair_marks(before: State, after: State, tx: Tx) -> Bool {
  after.marks.all_changes(before.marks, (key, _, new_sheet) => {
    stored = new_sheet else return false
    sheet = stored.read(private_rows.read_as(key.1)) else return false
    exam = after.exams.get(key.0) else return false
    choice = after.choices.get(key) else return false
    exam.professor_id == tx.user_id
      and choice.is_covered_by(sheet.marks)
      and sheet.marks.all(mark => mark.is_on_scale(exam.format.top_mark))
  })
}
