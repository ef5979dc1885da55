// Who may see and do what. Everyone who is signed in is one of the crew, and shares the galley's
// log. An export that's only for cooks takes `Staff`, and every other test of the user is here.
import calls
import server/backend { User }
import ./roles { Role }
import ./state { CrewMember, State }

pub fn is_cook(user: User) -> Bool { user.role >= Role.cook.rank() }

pub fn may_tick(user_id: Str, role: Int, shipmate_id: Str) -> Bool {
  user_id == shipmate_id or role >= Role.cook.rank()
}

pub fn crew_member(db: State, id: Str) -> CrewMember {
  db.crew.get(id) else fail calls.not_found("That person isn't one of the crew.")
}
