// Who is in the crew, and who is aboard tonight.
import calls
import extra/text_order
import server/backend { Staff, Tx, User }
import ../share/shifts { Shift }
import ../share/spelling { check_is_legible, without_direction }
import ./access
import ./roles { Role }
import ./state { CrewMember, State, Status, UserName }

pub data Shipmate {
  key id: Text,
  name: Text,
  shift: Shift,
  is_aboard: Bool,
  has_left: Bool,
  may_tick: Bool,
}

// This includes those who have left, since old dinners still list them.
export query list(user: User, db: State) -> List<Shipmate> {
  var shipmates = db.crew.all().to_list().map(((id, member)) => Shipmate {
    id,
    name: member.name,
    shift: member.shift,
    is_aboard: member.status is :aboard,
    has_left: member.status is :left,
    may_tick: access.may_tick(user.id, user.role, id),
  })

  text_order.sort_by(edit shipmates, shipmate => shipmate.name)
  shipmates
}

export mutation set_aboard(edit db: State, edit tx: Tx, id: Text, is_aboard: Bool) {
  claim succeeds
    == ((old db).crew.row(id) is some(was)
      and was.status is not :left
      and (id == tx.user_id or tx.role >= Role.cook.rank()))
  claim if succeeds {
    db.crew.row(id)?.status == if is_aboard { Status.aboard } else { Status.ashore }
  }

  claim db.crew.differs_only_at(old db.crew, id)

  if not access.may_tick(tx.user_id, tx.role, id) {
    fail calls.forbidden("Only a cook can tick someone else aboard or ashore.")
  }

  var member = access.crew_member(db, id)
  if member.status is :left { fail calls.invalid("{member.name} has left the crew.") }
  member.status = if is_aboard { :aboard } else { :ashore }
  db.crew.put(id, member)
}

// One shift comes aboard and the other goes ashore. Relief crew stay where they are.
export mutation change_shift(_cook: Staff, edit db: State, arriving: Shift) {
  claim succeeds == (arriving is not :relief)
  claim if succeeds {
    every person: Text {
      db.crew.row(person) == (old db).crew.row(person).map(was => after_change(was, arriving))
    }
  }

  if arriving is :relief { fail calls.invalid("Tick relief crew aboard one at a time.") }
  for id in db.crew.all().keys() {
    var member = access.crew_member(db, id)
    if member.status is :left or member.shift is :relief { continue }
    member.status = if member.shift == arriving { :aboard } else { :ashore }
    db.crew.put(id, member)
  }
}

spec fn after_change(member: CrewMember, arriving: Shift) -> CrewMember {
  status: Status = match (member.status, member.shift, arriving) {
    (:left, _, _) | (_, :relief, _) => member.status
    (_, :a, :a) | (_, :b, :b) => :aboard
    else => :ashore
  }

  CrewMember { ..member, status }
}

export mutation set_shift(_cook: Staff, edit db: State, id: Text, shift: Shift) {
  var member = access.crew_member(db, id)
  member.shift = shift
  db.crew.put(id, member)
}

// Someone who comes back to the crew starts ashore, and isn't expected on any day.
pub fn set_has_left(edit db: State, id: Str, has_left: Bool) {
  var member = access.crew_member(db, id)
  if has_left == (member.status is :left) { return }
  member.status = if has_left { :left } else { :ashore }
  if not has_left { member.name = free_name(db, id, member.name) }
  if has_left { _ = db.expected.remove_range(:under(id)) }
  db.crew.put(id, member)
}

pub fn check_new_name(db: State, id: Str, name: Str) {
  check_is_legible(name)
  if db.has_namesake(id, name) {
    fail calls.invalid("Someone in the crew already has that name. Add a surname or an initial.")
  }
}

// For when a name that's taken shouldn't keep someone out. This adds a number, as in "Ola 2".
pub fn free_name(db: State, id: Str, wanted: UserName) -> UserName {
  claim not db.has_namesake(id, result)

  var name = copy wanted, number = 1
  while db.has_namesake(id, name) {
    number += 1

    // A name may have 100 characters.
    name = "{without_direction(wanted).first_bytes(90)} {number}"
  }

  name
}
