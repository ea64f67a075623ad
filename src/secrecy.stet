// The proof that a student's ticks, absence, draw, choice and marks make no difference to what's
// shown to someone who may not see them. It asks each query about exams, replaces one of those, and
// asks again. Nothing calls it, so a new query has to be added here by hand. access.tests finds new
// ones by itself.
import calls { CallError }
import error
import server/backend { User }
import server/private_rows { Private }
import ./exams
import ./roster
import ./seats
import ./state { Choice, Draw, MarkSheet, Seat, SeatKey, State, Ticks }
import ./study

// One of a student's rows, as it might have been. It's none if they had never had one.
pub data Swap { key: SeatKey, row: Row }

pub type Row =
  | ticks(Private<Ticks>?)
  | draw(Draw?)
  | draw_name(Text?)
  | choice(Choice?)
  | marks(Private<MarkSheet>?)

// This doesn't call access.stet, or a mistake there would change the rule along with the code.
fn may_see(db: State, user: User, swap: Swap) -> Bool {
  exam = db.exams.get(swap.key.0)
  is_student = user.id == swap.key.1
  is_professor = exam?.professor_id == user.id
  match swap.row {
    :ticks(_) => is_student
    :draw(_) | :draw_name(_) | :choice(_) => is_student or is_professor
    :marks(_) => is_professor or (is_student and exam?.stage == :marks_released)
  }
}

pub fn own_exams(edit db: State, swap: Swap, user: User) -> ProofOnly<Bool> fails nothing {
  claim result

  is_unmoved(edit db, swap, user, it => exams.mine(user, it))
}

pub fn own_exam(edit db: State, swap: Swap, user: User, id: Text) -> ProofOnly<Bool> fails nothing {
  claim result

  is_unmoved(edit db, swap, user, it => exams.one(user, it, id))
}

pub fn candidates(edit db: State, swap: Swap, user: User, id: Text) -> ProofOnly<Bool>
    fails nothing {
  claim result

  is_unmoved(edit db, swap, user, it => roster.list(user, it, id))
}

pub fn candidate(
  edit db: State,
  swap: Swap,
  user: User,
  id: Text,
  student_id: Text,
) -> ProofOnly<Bool> fails nothing {
  claim result

  is_unmoved(edit db, swap, user, it => roster.one(user, it, id, student_id))
}

pub fn invitation(edit db: State, swap: Swap, user: User, id: Text) -> ProofOnly<Bool>
    fails nothing {
  claim result

  is_unmoved(edit db, swap, user, it => seats.invitation(user, it, id))
}

pub fn joined_exams(edit db: State, swap: Swap, user: User) -> ProofOnly<Bool> fails nothing {
  claim result

  is_unmoved(edit db, swap, user, it => study.exams(user, it))
}

pub fn joined_exam(edit db: State, swap: Swap, user: User, id: Text) -> ProofOnly<Bool>
    fails nothing {
  claim result

  is_unmoved(edit db, swap, user, it => study.exam(user, it, id))
}

// Whether `query` gives `user` the same answer once a row that they may not see has been swapped.
fn is_unmoved<T: Owned>(
  edit db: State,
  swap: Swap,
  user: User,
  query: fn(State) -> T fails CallError | error.Error,
) -> ProofOnly<Bool> {
  if may_see(db, user, swap) { return proof_only(true) }
  before = outcome(() => query(db))
  match swap.row {
    :ticks(some(ticks)) => db.ticks.put(swap.key, ticks)
    :ticks(none) => db.ticks.remove(swap.key)
    :draw(some(draw)) => db.draws.put(swap.key, draw)
    :draw(none) => db.draws.remove(swap.key)
    :draw_name(some(name)) => db.draw_names.put(swap.key, name)
    :draw_name(none) => db.draw_names.remove(swap.key)
    :choice(some(choice)) => db.choices.put(swap.key, choice)
    :choice(none) => db.choices.remove(swap.key)
    :marks(some(sheet)) => db.marks.put(swap.key, sheet)
    :marks(none) => db.marks.remove(swap.key)
  }

  after = outcome(() => query(db))
  proof_only(identical(before, after))
}

// An absence is part of a seat, and the prover can't follow a walk through changed seats. So this
// only asks the query behind a student's screens for an exam, and access.tests tries the rest.
pub fn absence(edit db: State, key: SeatKey, seat: Seat, user: User, id: Text) -> ProofOnly<Bool>
    fails nothing {
  claim result

  if user.id == key.1 { return proof_only(true) }
  before = outcome(() => study.exam(user, db, id))
  db.seats.put(key, seat)
  after = outcome(() => study.exam(user, db, id))
  proof_only(identical(before, after))
}

// A refusal could give a secret away too.
type Outcome<T> = replied(T) | refused(CallError) | failed(error.Error)

fn outcome<T>(query: fn() -> T fails CallError | error.Error) -> Outcome<T> {
  reply = query() catch failure {
    return match failure {
      CallError(refusal) => :refused(refusal)
      error.Error(fault) => :failed(fault)
    }
  }

  :replied(reply)
}
