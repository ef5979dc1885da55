// Signing in, and a user's own account.
import calls { Edit }
import server/backend { Password, Session, Tx, User }
import ./access
import ./crew
import ./roles { Role }
import ./state { database, State }

pub type UserName = state.UserName

pub fn name_of(db: State, user_id: Str) -> Text { db.crew.get(user_id)?.name else "" }

export query my_name(user: User, db: State) -> UserName { access.crew_member(db, user.id).name }

export mutation rename(edit db: State, edit tx: Tx, name: Edit<UserName>) -> UserName {
  var member = access.crew_member(db, tx.user_id)
  wanted = name.over(member.name)
  if wanted != member.name { crew.check_new_name(db, tx.user_id, wanted) }
  member.name = wanted
  db.crew.put(tx.user_id, member)
  member.name
}

export query is_cook(user: User) -> Bool { access.is_cook(user) }
export query is_admin(user: User) -> Bool { user.role >= Role.admin.rank() }

// People only get in by an invitation, in people.stet. The page never calls this, which only tells
// whoever asks for an account by hand. Without the parameters, they'd be refused for sending them.
export mutation join(name: UserName, email: Text, password: Password, code: Text?) by anyone {
  _ = (name, email, password, code)
  fail calls.forbidden("You need an invitation to join.")
}

export mutation sign_in(edit session: Session, email: Text, password: Password) by anyone {
  safe to repeat

  backend.sign_in(edit session, email, password, database)
}

export mutation change_password(
  edit session: Session,
  user: User,
  old_password: Password,
  new_password: Password,
) {
  backend.change_password(edit session, user, old_password, new_password, database, (_, _) => {})
}
