// Signing in, and a user's own account.
import calls { Edit }
import server/backend { Password, Session, Staff, Tx, User }
import ./roles { Role }
import ./state { database, State }

pub type UserName = state.UserName

pub fn name_of(db: State, user_id: Str) -> Text { db.names.get(user_id) else "" }

pub data Me { id: Text, name: UserName, role: Role }

export query me(user: User, db: State) -> Me {
  name = db.names.get(user.id) else panic("every account is given a name")
  Me { id: user.id, name, role: roles.with_rank(user.role) }
}

// The first manager needs this, since their account comes from the server's settings.
export mutation rename(_: Staff, edit db: State, edit tx: Tx, name: Edit<UserName>) -> UserName {
  new_name = name.over(db.names.get(tx.user_id) else panic("every account is given a name"))
  db.names.put(tx.user_id, new_name)
  new_name
}

export mutation sign_in(edit session: Session, email: Text, password: Password) by anyone {
  safe to repeat

  backend.sign_in(edit session, email, password, database)
}

export mutation change_password(
  edit session: Session,
  user: User,
  old_password: Password,
  new_password: Password,
) {
  backend.change_password(edit session, user, old_password, new_password, database, (_, _) => {})
}
