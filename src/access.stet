// Who may see and do what. Everyone who is signed in is one of the crew, and shares the galley's
// log. An export that's only for cooks takes `Staff`, and every other test of the user is here.
import calls
import server/backend { Staff, User }
import server/members { Member }
import server/private_rows { Private }
import ../share/scores { Score }
import ./roles { Role }
import ./state { CrewMember, Dinner, Dish, Note, Rating, State }

pub fn is_cook(user: User) -> Bool { user.role >= Role.cook.rank() }

pub fn may_tick(user_id: Str, role: Int, shipmate_id: Str) -> Bool {
  user_id == shipmate_id or role >= Role.cook.rank()
}

// Whether they may disable this person, or withdraw or correct their invitation.
pub fn may_manage(staff: Staff, member: Member) -> Bool {
  member.role < staff.role
    or (member.role == staff.role and staff.role >= Role.admin.rank() and member.id != staff.id)
}

// Returns the invitee if their address may be corrected now. `account` is none after a withdrawal.
pub fn invitee_to_correct(staff: Staff, take account: Member?) -> Member {
  claim succeeds
    == (account is some(invitee)
      and invitee.invited
      and not invitee.disabled
      and (invitee.role < staff.role
        or (staff.role >= Role.admin.rank()
          and invitee.role == staff.role
          and invitee.id != staff.id)))

  member = account else fail calls.not_found("That invitation has been withdrawn.")
  if not may_manage(staff, member) {
    fail calls.forbidden("Only an admin can correct that invitation.")
  }

  if not member.invited {
    fail calls.invalid("They've already accepted, so their address can't be changed.")
  }

  if member.disabled {
    fail calls.invalid("They've been disabled. Enable them first.")
  }

  member
}

pub fn crew_member(db: State, id: Str) -> CrewMember {
  db.crew.get(id) else fail calls.not_found("That person isn't one of the crew.")
}

pub fn dish(db: State, id: Str) -> Dish {
  db.dishes.get(id) else fail calls.not_found("There's no such dish.")
}

pub fn dinner(db: State, id: Str) -> Dinner {
  db.dinners.get(id)
    else fail calls.not_found("That dinner isn't in the log. It may have been deleted.")
}

// Returns the dinner if this user may rate it now.
pub fn dinner_to_rate(db: State, user_id: Str, id: Str) -> Dinner {
  // The rules in state.stet would all hold if every rating were refused, so this says exactly when
  // one is accepted.
  claim succeeds
    == (db.dinners.row(id) is some(logged)
      and logged.diners.has(user_id)
      and db.ratings.row((id, user_id)) is none)

  saved = dinner(db, id)
  if not saved.diners.has(user_id) {
    fail calls.forbidden(
      "You aren't listed at this dinner. If you ate it, ask the cook to add you."
    )
  }

  if db.ratings.has((id, user_id)) { fail calls.invalid("You've already rated this dinner.") }
  saved
}

pub fn may_rate(db: State, user: User, dinner_id: Str) -> Bool {
  _ = dinner_to_rate(db, user.id, dinner_id) catch _ { return false }
  true
}

// Returns none unless the user wrote the rating, or is a cook.
pub fn rating(user: User, stored: Private<Rating>) -> Rating? {
  claim (result is not none) == (stored.owner == user.id or user.role >= Role.cook.rank())

  reader = private_rows.read_as(if is_cook(user) { stored.owner } else { user.id })
  copy try stored.read(reader)
}

// Returns what a diner said of a dinner, if the user may see that.
pub fn rating_of(db: State, user: User, dinner_id: Str, diner_id: Str) -> Rating? {
  rating(user, try db.ratings.get((dinner_id, diner_id)))
}

// Returns a score without its note, for working out averages. Don't send one to the page by itself.
pub fn score_for_average(db: State, dinner_id: Str, diner_id: Str) -> Score? {
  spec saved = db.ratings.row((dinner_id, diner_id))
  claim if saved is none { result is none }
  claim every given: Rating {
    if identical(saved, some(Private(diner_id, given))) { result == given.score }
  }

  stored = try db.ratings.get((dinner_id, diner_id))
  stored.read(private_rows.read_as(diner_id))?.score
}

// Nothing calls this. It proves that for a shipmate, neither way into a rating depends on its note.
pub fn a_note_never_shows(
  edit db: State,
  user: User,
  dinner_id: Str,
  author: Str,
  given: Rating,
  other_note: Note,
) -> Bool fails nothing {
  claim result

  if user.id == author or user.role >= Role.cook.rank() { return true }
  db.ratings.put((dinner_id, author), Private(author, given))
  first = (rating_of(db, user, dinner_id, author), score_for_average(db, dinner_id, author))
  db.ratings.put((dinner_id, author), Private(author, Rating { ..given, note: other_note }))
  first == (rating_of(db, user, dinner_id, author), score_for_average(db, dinner_id, author))
}
