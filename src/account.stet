// Signing in, and a user's own account. Accounts are made by invitation, in people.stet.
import calls { Edit }
import server/backend { Password, Session, User }
import ./roles { Role }
import ./state { database, State }

pub type UserName = state.UserName

pub fn name_of(db: State, user_id: Str) -> Text { db.names.get(user_id) else "" }

// The name of anyone else who goes by this one.
pub fn namesake(db: State, user_id: Str, name: Str) -> Text? {
  key = state.name_key(name)
  everyone = db.names.all().to_list()
  copy (try everyone.first_where(((id, other)) => id != user_id and state.name_key(other) == key)).1
}

// The history and the claims say who someone is by their name alone.
pub fn set_name(edit db: State, user_id: Str, name: UserName) {
  if namesake(db, user_id, name) is some(other) {
    fail calls.invalid("Someone is already called {other}. Add a surname or an initial.")
  }

  db.names.put(user_id, name)
}

export query my_name(user: User, db: State) -> UserName {
  db.names.get(user.id) else panic("every account is given a name")
}

// The first admin starts out as "Admin", which isn't what the others should see beside a claim.
export mutation rename(user: User, edit db: State, change: Edit<UserName>) -> UserName {
  name = change.over(db.names.get(user.id) else fail calls.not_found())
  set_name(edit db, user.id, name)
  name
}

export query is_manager(user: User) -> Bool { user.role >= Role.manager.rank() }
export query is_admin(user: User) -> Bool { user.role >= Role.admin.rank() }

// The page never calls this. It's here to tell anyone who does why they can't join.
export mutation join(
  edit _session: Session,
  name: UserName,
  email: Text,
  password: Password,
  code: Text?,
) by anyone {
  safe to repeat

  _ = (name, email, password, code)  // A request with a field that isn't listed gets another error.
  fail calls.forbidden("You need an invitation to join.")
}

export mutation sign_in(edit session: Session, email: Text, password: Password) by anyone {
  safe to repeat

  backend.sign_in(edit session, email, password, database)
}

export mutation change_password(
  edit session: Session,
  user: User,
  old_password: Password,
  new_password: Password,
) {
  backend.change_password(edit session, user, old_password, new_password, database, (_, _) => {})
}
