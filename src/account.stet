// Signing in, and a user's own account. People join by an invitation, which is in people.stet.
import calls { Edit }
import server/backend { Password, Session, User }
import ../share/names { reading_of }
import ./access
import ./state { database, State }

pub type UserName = state.UserName

pub fn name_of(db: State, user_id: Str) -> Text { db.names.get(user_id) else "" }

pub data Me { name: UserName, is_officer: Bool }

export query me(user: User, db: State) -> Me {
  name = db.names.get(user.id) else panic("every account is given a name")
  Me { name, is_officer: access.is_officer(user) }
}

export mutation rename(user: User, edit db: State, change: Edit<UserName>) -> UserName {
  name = change.over(me(user, db).name)
  set_name(edit db, user.id, name)
  name
}

pub fn is_taken(db: State, name: Str) -> Bool {
  db.names.all().values().any(other => reading_of(other) == reading_of(name))
}

pub fn set_name(edit db: State, user_id: Text, name: UserName) {
  is_own = db.names.get(user_id) is some(was) and reading_of(was) == reading_of(name)
  if not is_own and is_taken(db, name) {
    fail calls.invalid(
      "Someone else has that name. Add an initial, or something else to tell the two apart."
    )
  }

  db.names.put(user_id, name)
}

// The page has no form for this. It tells anyone who calls it directly how people do join.
export mutation join(
  edit _session: Session,
  name: UserName,
  email: Text,
  password: Password,
  code: Text?,
) by anyone {
  safe to repeat

  claim fails  // Nobody joins this book without an officer's invitation.

  // These can't be marked unused with an underscore, since a caller sends them by name.
  _ = (name, email, password, code)
  fail calls.forbidden("You need an invitation to join.")
}

export mutation sign_in(edit session: Session, email: Text, password: Password) by anyone {
  safe to repeat

  backend.sign_in(edit session, email, password, database)
}

export mutation change_password(
  edit session: Session,
  user: User,
  old_password: Password,
  new_password: Password,
) {
  backend.change_password(edit session, user, old_password, new_password, database, (_, _) => {})
}
