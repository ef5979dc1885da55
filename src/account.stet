// Joining, signing in, and a user's own account.
import calls { Edit }
import server/backend { Password, Session, Tx, User }
import ../share/joining { anyone_may_join }
import ../share/spelling { check_is_legible }
import ./access
import ./account_mail
import ./crew
import ./roles { Role }
import ./state { database, State }

pub type UserName = state.UserName

pub fn name_of(db: State, user_id: Str) -> Text { db.crew.get(user_id)?.name else "" }

export query my_name(user: User, db: State) -> UserName { access.crew_member(db, user.id).name }

export mutation rename(edit db: State, edit tx: Tx, name: Edit<UserName>) -> UserName {
  var member = access.crew_member(db, tx.user_id)
  wanted = name.over(member.name)
  if wanted != member.name { crew.check_new_name(db, tx.user_id, wanted) }
  member.name = wanted
  db.crew.put(tx.user_id, member)
  member.name
}

export query is_cook(user: User) -> Bool { access.is_cook(user) }
export query is_admin(user: User) -> Bool { user.role >= Role.admin.rank() }

// The page calls this twice: the first call mails a code, and the second brings it. Without that, a
// stranger could take someone's address, and be given their records by staff who go by it. The
// function that's passed last runs in the transaction that adds the user. It can refuse them or
// save rows.
export mutation join(
  edit session: Session,
  name: UserName,
  email: Text,
  password: Password,
  code: Text?,
) by anyone {
  safe to repeat

  if not anyone_may_join { fail calls.forbidden("You need an invitation to join.") }
  check_is_legible(name)
  account_mail.check_can_send()
  backend.sign_up_with_code(edit session, email, password, code, database, (draft, user) => {
    free_name = crew.free_name(draft.state, user.id, name)
    draft.state.crew.insert(user.id, state.CrewMember { name: free_name })
  })
}

export mutation sign_in(edit session: Session, email: Text, password: Password) by anyone {
  safe to repeat

  backend.sign_in(edit session, email, password, database)
}

export mutation change_password(
  edit session: Session,
  user: User,
  old_password: Password,
  new_password: Password,
) {
  backend.change_password(edit session, user, old_password, new_password, database, (_, _) => {})
}
