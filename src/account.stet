// Signing in, and a user's own account.
import calls { Edit }
import server/backend { Password, Session, User }
import ./access
import ./roles { Role }
import ./state { database, State }

pub type UserName = state.UserName

pub fn name_of(db: State, user_id: Str) -> Text { db.names.get(user_id) else "" }

export query my_name(user: User, db: State) -> UserName {
  db.names.get(user.id) else panic("every account has a name")
}

// The first admin starts out as "Admin", and someone's inviter may have spelled their name.
export mutation rename(user: User, edit db: State, change: Edit<UserName>) -> UserName {
  name = change.over(my_name(user, db))
  db.names.put(user.id, name)
  name
}

export query is_manager(user: User) -> Bool { access.is_manager(user) }
export query is_admin(user: User) -> Bool { user.role >= Role.admin.rank() }

// Everyone joins by `people.invite`. The page never calls this, and it's here to tell anyone who
// does.
export mutation join(
  edit _session: Session,
  name: UserName,
  email: Text,
  password: Password,
  code: Text?,
) by anyone {
  safe to repeat

  // A request has these names, so with an underscore it would be refused for another reason.
  _ = (name, email, password, code)
  fail calls.forbidden("You need an invitation to join.")
}

export mutation sign_in(edit session: Session, email: Text, password: Password) by anyone {
  safe to repeat

  backend.sign_in(edit session, email, password, database)
}

export mutation change_password(
  edit session: Session,
  user: User,
  old_password: Password,
  new_password: Password,
) {
  backend.change_password(edit session, user, old_password, new_password, database, (_, _) => {})
}
