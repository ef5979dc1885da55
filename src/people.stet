// What cooks and admins do to other people's accounts. Each can change those of a lower rank, and
// admins can also demote or disable each other. Nobody can change their own, so an admin is always
// left.
//
// Nothing here sets a password, or the address of someone who has accepted, since whoever can do
// that can sign in as anyone, and read what's private to them. People choose their own passwords,
// by a link that's mailed to them.
import calls { Edit }
import server/backend { After, Staff, Tx }
import server/members
import server/password_reset
import ../share/shifts { Shift }
import ./access
import ./account
import ./account { UserName }
import ./account_mail
import ./crew
import ./roles
import ./roles { Role }
import ./state { CrewMember, database, State }

// If the role went to whoever joined first, a stranger could take over a new server. If no admin
// can sign in, a new ADMIN_EMAIL adds another, who can then disable the old ones.
pub fn add_first_admin() {
  members.add_admin_from_env_with(
    "ADMIN_EMAIL",
    "ADMIN_PASSWORD",
    database,
    Role.admin.rank(),
    (draft, admin) => {
      name = crew.free_name(draft.state, admin.id, "Admin")
      draft.state.crew.insert(admin.id, CrewMember { name })
    },
  )
}

pub data Person {
  key id: Text,
  name: Text,
  email: Text,
  role: Role,
  shift: Shift,
  is_invited: Bool,
  is_disabled: Bool,
  may_change: Bool,
}

export query list(staff: Staff) -> List<Person> {
  database.members().list().items.map(member => Person {
    id: member.id,
    name: account.name_of(database.state(), member.id),
    email: member.name,
    role: roles.with_rank(member.role),
    shift: database.state().crew.get(member.id)?.shift else :relief,
    is_invited: member.invited,
    is_disabled: member.disabled,
    may_change: access.may_manage(staff, member),
  })
}

// Adds a member, and mails them a link.
// Checking the mail settings needs a port, which a transaction can't use. So this returns `After`,
// and Invitation's `save` is the transaction.
export mutation invite(
  _: Staff,
  name: UserName,
  email: Text,
  role: Role,
  shift: Shift,
) -> After<Invitation, ()> {
  account_mail.check_can_send()
  After(Invitation { name, email, role, shift })
}

data Invitation { name: UserName, email: Text, role: Role, shift: Shift }

Invitation is backend.Change {
  fn save(self, staff: Staff, edit db: State, edit tx: Tx) {
    // Nobody who is already invited, or is or was in the crew, is changed.
    claim every id: Text {
      if (old db).crew.row(id) is some(was) { identical(db.crew.row(id), some(was)) }
    }

    claim if succeeds { identical(db, State { ..old db, crew: db.crew }) }
    claim before members.set_role(_, id, _, _, _) { (old db).crew.row(id) is none }

    if @role is not :crew { roles.check_at_least(staff.role, :admin) }

    // `password_reset.invite` would hand over that person's account.
    if tx.members.by_name(@email) is some(holder) and holder.invited {
      fail already_invited(staff, db, holder)
    }

    member = password_reset.invite(edit tx, @email, members.as_staff(staff), database)
    crew.check_new_name(db, member.id, @name)
    db.crew.insert(member.id, CrewMember { name: @name, shift: @shift })
    members.set_role(edit tx, member.id, @role.rank(), members.as_staff(staff), database)
  }
}

fn already_invited(staff: Staff, db: State, invitee: members.Member) -> calls.CallError {
  name = account.name_of(db, invitee.id)
  var reason = "{name} is already invited at that address. “Correct address” sends them a new link."
  if invitee.disabled { reason += " Enable them first." }
  if not access.may_manage(staff, invitee) { reason += " Only an admin can do that." }
  calls.invalid(reason, field: "email")
}

// Mails an invitee a new link at this address, and ends their earlier ones. They keep their id, and
// so all that's saved about them.
export mutation correct_address(_: Staff, id: Text, email: Edit<Text>) -> After<Correction, Text> {
  account_mail.check_can_send()
  After(Correction { id, email })
}

data Correction { id: Text, email: Edit<Text> }

Correction is backend.Change {
  fn save(self, staff: Staff, edit db: State, edit tx: Tx) -> Text {
    claim identical(db, old db)
    claim before members.set_name(_, id, _, _, _) {
      (old tx).members.get(id) is some(member)
        and member.invited
        and not member.disabled
        and access.may_manage(staff, member)
    }

    invitee = access.invitee_to_correct(staff, tx.members.get(@id))
    email = @email.over(invitee.name)

    // `as_staff` would stop an admin here if the invitee is one too, though they may withdraw that.
    members.set_name(edit tx, @id, email, members.allowed_by_app(), database)
    password_reset.queue_code(edit tx, @id, database)
    email
  }
}

// Removes someone who hasn't accepted, which ends their link and frees their address. Their name
// stays, since a dinner may list them.
export mutation withdraw(staff: Staff, edit db: State, edit tx: Tx, id: Text) {
  members.withdraw_invitation(edit tx, id, members.as_staff(staff), database)
  crew.set_has_left(edit db, id, true)
}

export mutation set_role(staff: Staff, edit _db: State, edit tx: Tx, id: Text, role: Role) {
  roles.check_at_least(staff.role, :admin)
  members.set_role(edit tx, id, role.rank(), members.as_staff(staff), database)
}

// For someone who has left. They're signed out and can't sign in, and their rows stay.
export mutation set_disabled(
  staff: Staff,
  edit db: State,
  edit tx: Tx,
  id: Text,
  is_disabled: Bool,
) {
  if is_disabled {
    members.disable(edit tx, id, members.as_staff(staff), database)
  } else {
    members.enable(edit tx, id, members.as_staff(staff), database)
  }

  crew.set_has_left(edit db, id, is_disabled)
}
