// Signing in, and a user's own account. The only way to get one is an invitation (people.stet).
import calls
import server/backend { Password, Session, User }
import ./roles { Role }
import ./state { database, State }

pub type UserName = state.UserName

pub fn name_of(db: State, user_id: Str) -> Text { db.names.get(user_id) else "" }

pub data Me { id: Text, name: Text, is_postmaster: Bool }

export query me(user: User, db: State) -> Me {
  Me { id: user.id, name: name_of(db, user.id), is_postmaster: user.role >= Role.postmaster.rank() }
}

// The page never calls this. It only tells someone who tries to sign up how to get in.
// allow(unread): the parameters are the call's shape, which direct callers rely on
export mutation join(
  edit session: Session,
  name: UserName,
  email: Text,
  password: Password,
  code: Text?,
) by anyone {
  safe to repeat

  fail calls.forbidden("You need an invitation to join.")
}

export mutation sign_in(edit session: Session, email: Text, password: Password) by anyone {
  safe to repeat

  backend.sign_in(edit session, email, password, database)
}

export mutation change_password(
  edit session: Session,
  user: User,
  old_password: Password,
  new_password: Password,
) {
  backend.change_password(edit session, user, old_password, new_password, database, (_, _) => {})
}
