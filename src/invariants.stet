// What has to be true of the saved rows, whoever saved them. rule_list.stet applies these after
// each change, and to every row when a new release starts, with an empty `before`.
import ./state { SeatKey, State }
import ./topic_list

pub inline fn different_ids(before: State, after: State) -> Bool {
  after.exams.all_new_values(
    before.exams,
    exam => exam.topics,
    topics => topic_list.is_storable(topics),
  )
}

pub inline fn nothing_left_over(before: State, after: State) -> Bool {
  after.seats.all_changes(
    before.seats,
    (key, old_seat, _) => old_seat is not none or after.exams.has(key.0),
  )
    and after.ticks.all_changes(
      before.ticks,
      (key, _, ticks) => ticks is none or after.exams.has(key.0),
    )
    and after.exams.all_changes(before.exams, (id, _, exam) => {
      exam is not none or (after.seats.count_under(id) == 0 and after.ticks.count_under(id) == 0)
    })
}

pub inline fn fitting_draws(before: State, after: State) -> Bool {
  after.draws.all_changes(before.draws, (key, _, new_draw) => {
    draw = new_draw else return true
    exam = after.exams.get(key.0) else return false
    exam.stage is not :preparing and exam.is_from_list(draw.numbers)
  })
}

// Every saved draw fits its exam as that is now, however long ago the draw was made.
pub spec fn all_draws_fit(db: State) -> Bool {
  every key: SeatKey {
    if db.draws.row(key) is some(draw) {
      db.exams.row(key.0) is some(exam)
        and exam.stage is not :preparing
        and exam.is_from_list(draw.numbers)
    }
  }
}

pub proof fn a_new_server_has_no_bad_draws() { claim all_draws_fit(State {}) }
