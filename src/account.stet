// Signing in, and someone's own account. Nobody can join without a producer's invitation.
import server/backend { Password, Session, User }
import ./access
import ./access { Action }
import ./crew
import ./state { database, State }

// The page offers only the actions in `may`.
pub data Me { id: Text, name: Text, may: List<Action> }

export query me(user: User, db: State) -> Me {
  may = Action.all.filter(action => access.may(user.role, action))
  Me { id: user.id, name: crew.member(db, user.id).name, may }
}

export mutation sign_in(edit session: Session, email: Text, password: Password) by anyone {
  safe to repeat

  backend.sign_in(edit session, email, password, database)
}

export mutation change_password(
  edit session: Session,
  user: User,
  old_password: Password,
  new_password: Password,
) {
  backend.change_password(edit session, user, old_password, new_password, database, (_, _) => {})
}
