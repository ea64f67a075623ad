// The proof that a student's ticks make no difference to what anyone else is shown. It asks each
// query about exams, replaces the ticks, and asks again. Nothing calls it, so a new query has to be
// added here by hand. access.tests finds new ones by itself.
import calls { CallError }
import error
import server/backend { User }
import server/private_rows { Private }
import ./exams
import ./roster
import ./seats
import ./state { SeatKey, State, Ticks }
import ./study

// One student's ticks, as they might have been. They're none if the student had never ticked any.
pub data Swap { key: SeatKey, ticks: Private<Ticks>? }

pub fn own_exams(edit db: State, swap: Swap, user: User) -> ProofOnly<Bool> fails nothing {
  claim result

  is_unmoved(edit db, swap, user, it => exams.mine(user, it))
}

pub fn own_exam(edit db: State, swap: Swap, user: User, id: Text) -> ProofOnly<Bool> fails nothing {
  claim result

  is_unmoved(edit db, swap, user, it => exams.one(user, it, id))
}

pub fn candidates(edit db: State, swap: Swap, user: User, id: Text) -> ProofOnly<Bool>
    fails nothing {
  claim result

  is_unmoved(edit db, swap, user, it => roster.list(user, it, id))
}

pub fn candidate(
  edit db: State,
  swap: Swap,
  user: User,
  id: Text,
  student_id: Text,
) -> ProofOnly<Bool> fails nothing {
  claim result

  is_unmoved(edit db, swap, user, it => roster.one(user, it, id, student_id))
}

pub fn invitation(edit db: State, swap: Swap, user: User, id: Text) -> ProofOnly<Bool>
    fails nothing {
  claim result

  is_unmoved(edit db, swap, user, it => seats.invitation(user, it, id))
}

pub fn joined_exams(edit db: State, swap: Swap, user: User) -> ProofOnly<Bool> fails nothing {
  claim result

  is_unmoved(edit db, swap, user, it => study.exams(user, it))
}

pub fn joined_exam(edit db: State, swap: Swap, user: User, id: Text) -> ProofOnly<Bool>
    fails nothing {
  claim result

  is_unmoved(edit db, swap, user, it => study.exam(user, it, id))
}

// Whether `query` gives `user` the same answer once someone else's ticks have been swapped.
fn is_unmoved<T: Owned>(
  edit db: State,
  swap: Swap,
  user: User,
  query: fn(State) -> T fails CallError | error.Error,
) -> ProofOnly<Bool> {
  if user.id == swap.key.1 { return proof_only(true) }
  before = outcome(() => query(db))
  if swap.ticks is some(ticks) { db.ticks.put(swap.key, ticks) } else { db.ticks.remove(swap.key) }
  after = outcome(() => query(db))
  proof_only(identical(before, after))
}

// A refusal could give a secret away too.
type Outcome<T> = replied(T) | refused(CallError) | failed(error.Error)

fn outcome<T>(query: fn() -> T fails CallError | error.Error) -> Outcome<T> {
  reply = query() catch failure {
    return match failure {
      CallError(refusal) => :refused(refusal)
      error.Error(fault) => :failed(fault)
    }
  }

  :replied(reply)
}
