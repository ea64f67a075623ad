// Who may see and do what. Queries and mutations get their rows from these functions, and don't
// test the user themselves.
import server/backend { User }
import ./roles { Role }
import ./state { Exam, State }

// The exams that `user` has set, by id. Someone who is no longer a professor has none.
pub fn own_exams(db: State, user: User) -> List<(Text, Exam)> {
  if user.role < Role.professor.rank() { return [] }
  db.exams.all_with_key(it => it.professor, user.id).to_list()
}
