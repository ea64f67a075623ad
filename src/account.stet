// Joining, signing in, and a user's own account.
import calls { Edit }
import server/backend { Password, Session, Tx, User }
import ./account_mail
import ./reading { as_read }
import ./roles { Role }
import ./state { database, State }

pub type UserName = state.UserName

pub fn name_of(db: State, user_id: Str) -> Text { db.names.get(user_id) else "" }

pub fn is_legible(name: Str) -> Bool {
  not as_read(name).is_empty() and not has_direction_mark(name)
}

// These can show a name's letters in another order, so that it looks like someone else's.
fn has_direction_mark(name: Str) -> Bool {
  name.chars.any(c => c is '\u{202a}'..='\u{202e}' | '\u{2066}'..='\u{2069}')
}

// This isn't part of `UserName`, since the names that earlier releases saved have to fit that.
pub fn check_legible(name: Str) {
  claim succeeds == is_legible(name)

  if as_read(name).is_empty() { fail calls.invalid("Enter a name that can be seen.") }
  if has_direction_mark(name) {
    fail calls.invalid("Type the name again, without direction marks.")
  }
}

export query my_name(user: User, db: State) -> UserName {
  db.names.get(user.id) else panic("every account has a name")
}

export mutation rename(edit db: State, edit tx: Tx, change: Edit<UserName>) -> UserName {
  name = change.over(db.names.get(tx.user_id) else panic("every account has a name"))
  check_legible(name)
  db.names.put(tx.user_id, name)
  name
}

export query is_professor(user: User) -> Bool { user.role >= Role.professor.rank() }
export query is_admin(user: User) -> Bool { user.role >= Role.admin.rank() }

// The page calls this twice: the first call mails a code, and the second brings it. Without that, a
// stranger could take someone's address, and be given their records by staff who go by it. The
// function that's passed last runs in the transaction that adds the user. It can refuse them or
// save rows.
export mutation join(
  edit session: Session,
  name: UserName,
  email: Text,
  password: Password,
  code: Text?,
) by anyone {
  safe to repeat

  check_legible(name)
  account_mail.check_can_send()
  backend.sign_up_with_code(edit session, email, password, code, database, (draft, user) => {
    draft.state.names.insert(user.id, name)
  })
}

export mutation sign_in(edit session: Session, email: Text, password: Password) by anyone {
  safe to repeat

  backend.sign_in(edit session, email, password, database)
}

export mutation change_password(
  edit session: Session,
  user: User,
  old_password: Password,
  new_password: Password,
) {
  backend.change_password(edit session, user, old_password, new_password, database, (_, _) => {})
}
