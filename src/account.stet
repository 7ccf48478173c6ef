// Joining, signing in, and a user's own account.
import calls { Edit }
import error
import server/backend { Password, Session, User }
import ../share/joining { anyone_may_join }
import ./account_mail
import ./roles { Role }
import ./state { database, State }

pub type UserName = state.UserName

pub fn name_of(db: State, user_id: Str) -> Text { db.names.get(user_id) else "" }

// The name of anyone else who goes by this one.
pub fn namesake(db: State, user_id: Str, name: Str) -> Text? {
  key = state.name_key(name)
  everyone = db.names.all().to_list()
  copy (try everyone.first_where(((id, other)) => id != user_id and state.name_key(other) == key)).1
}

// The history and the claims say who someone is by their name alone.
pub fn set_name(edit db: State, user_id: Str, name: UserName) {
  if namesake(db, user_id, name) is some(other) {
    fail calls.invalid("Someone is already called {other}. Add a surname or an initial.")
  }

  db.names.put(user_id, name)
}

export query my_name(user: User, db: State) -> UserName {
  db.names.get(user.id) else panic("every account is given a name")
}

// The first admin starts out as "Admin", which isn't what the others should see beside a claim.
export mutation rename(user: User, edit db: State, change: Edit<UserName>) -> UserName {
  name = change.over(db.names.get(user.id) else fail calls.not_found())
  set_name(edit db, user.id, name)
  name
}

export query is_manager(user: User) -> Bool { user.role >= Role.manager.rank() }
export query is_admin(user: User) -> Bool { user.role >= Role.admin.rank() }

// The page calls this twice: the first call mails a code, and the second brings it. Without that, a
// stranger could take someone's address, and be given their records by staff who go by it. The
// function that's passed last runs in the transaction that adds the user. It can refuse them or
// save rows.
export mutation join(
  edit session: Session,
  name: UserName,
  email: Text,
  password: Password,
  code: Text?,
) by anyone {
  safe to repeat

  if not anyone_may_join { fail calls.forbidden("You need an invitation to join.") }
  account_mail.check_can_send()
  backend.sign_up_with_code(edit session, email, password, code, database, (draft, user) => {
    set_name(edit draft.state, user.id, name) catch _ { fail error.conflict("That name is taken.") }
  })
}

export mutation sign_in(edit session: Session, email: Text, password: Password) by anyone {
  safe to repeat

  backend.sign_in(edit session, email, password, database)
}

export mutation change_password(
  edit session: Session,
  user: User,
  old_password: Password,
  new_password: Password,
) {
  backend.change_password(edit session, user, old_password, new_password, database, (_, _) => {})
}
