// Has the store apply each rule in rules.stet and invariants.stet. The lists can't go in a helper,
// since only a `proved require` in these two methods is proved for every mutation.
part of state

pub State is saved_state.Stored {
  keeps_members = true
  keeps_jobs = true
  staff_role = Role.professor.rank()  // The lowest rank for an export that takes `Staff`.

  // This runs after every change, whichever mutation, job or sign-up made it. If a rule is broken,
  // nothing is saved. Each `proved require` says that no mutation can break that rule.
  fn rules(before: State, after: State, edit tx: saved_state.Tx) {
    // A new table won't compile until it's listed here, so that it isn't left without a rule.
    State {
      names: _,
      exams: _,
      seats: _,
      ticks: _,
      draws: _,
      draw_names: _,
      choices: _,
      marks: _,
    } = after

    kept_own_names =
      tx.keeps_rule("only staff can set someone else's name", rules.own_names(before, after, tx))
    proved require kept_own_names

    kept_legible_names = tx.keeps_rule(
      "a new name shows something, and has no direction mark",
      rules.legible_names(before, after),
    )
    proved require kept_legible_names

    kept_own_exams = tx.keeps_rule(
      "only a professor sets an exam, and only they can change it",
      rules.own_exams(before, after, tx),
    )
    proved require kept_own_exams

    kept_own_seats = tx.keeps_rule(
      "a student joins by themselves, and only they or the professor can undo that",
      rules.own_seats(before, after, tx),
    )
    proved require kept_own_seats

    kept_called_by_professor = tx.keeps_rule(
      "only the professor calls a student in",
      rules.called_by_professor(before, after, tx),
    )
    proved require kept_called_by_professor

    kept_absent_by_professor = tx.keeps_rule(
      "only the professor records a student as absent, or ends that",
      rules.absent_by_professor(before, after, tx),
    )
    proved require kept_absent_by_professor

    kept_no_oral_while_absent = tx.keeps_rule(
      "an absent student doesn't draw, and isn't marked",
      rules.no_oral_while_absent(before, after),
    )
    proved require kept_no_oral_while_absent

    kept_fixed_paper = tx.keeps_rule(
      "the topics and the numbers don't change while an exam is under way",
      rules.fixed_paper(before, after),
    )
    proved require kept_fixed_paper

    kept_different_topics = tx.keeps_rule(
      "no topic is put on a list twice, and no exam starts with one that is",
      rules.different_topics(before, after),
    )
    proved require kept_different_topics

    kept_fitting_areas = tx.keeps_rule(
      "an exam by area only starts if its numbers fit its list",
      rules.fitting_areas(before, after),
    )
    proved require kept_fitting_areas

    kept_own_ticks =
      tx.keeps_rule("nobody else can change a student's ticks", rules.own_ticks(before, after, tx))
    proved require kept_own_ticks

    kept_final_draws =
      tx.keeps_rule("a draw is never changed or removed", rules.final_draws(before, after))
    proved require kept_final_draws

    kept_full_draws = tx.keeps_rule(
      "a student who is called in draws for themselves, and gets the right number of different topics",
      rules.full_draws(before, after, tx),
    )
    proved require kept_full_draws

    kept_final_draw_names = tx.keeps_rule(
      "a draw is saved with its student's name, which is never changed or removed",
      rules.final_draw_names(before, after),
    )
    proved require kept_final_draw_names

    kept_no_way_back = tx.keeps_rule(
      "once a student has drawn, their seat stays and the exam can't go back to preparing",
      rules.no_way_back(before, after),
    )
    proved require kept_no_way_back

    kept_own_choices = tx.keeps_rule(
      "a student chooses once, and chooses the right number of their own drawn topics",
      rules.own_choices(before, after, tx),
    )
    proved require kept_own_choices

    kept_met_minimums =
      tx.keeps_rule("a choice meets every area's minimum", rules.met_minimums(before, after))
    proved require kept_met_minimums

    kept_fair_marks = tx.keeps_rule(
      "only the professor marks a student, on the topics that they chose and on the exam's scale",
      rules.fair_marks(before, after, tx),
    )
    proved require kept_fair_marks
  }

  // These are about the rows themselves, so a release also tests them on all that it starts with.
  fn invariants(before: State, after: State, edit checks: saved_state.Checks) {
    kept_different_ids = checks.keeps_rule(
      "an exam has up to 300 topics, and no two have the same id",
      invariants.different_ids(before, after),
    )
    proved require kept_different_ids

    kept_nothing_left_over = checks.keeps_rule(
      "seats and ticks belong to an exam, and go when it does",
      invariants.nothing_left_over(before, after),
    )
    proved require kept_nothing_left_over

    kept_fitting_draws = checks.keeps_rule(
      "a draw is a full one from the list of an exam that has started",
      invariants.fitting_draws(before, after),
    )
    proved require kept_fitting_draws

    // That only looks at new draws. This says that no change to an exam spoils an old one.
    proved require if invariants.all_draws_fit(before) and checks.have_passed() {
      invariants.all_draws_fit(after)
    }
  }
}
