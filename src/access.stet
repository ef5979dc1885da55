// Who may see and do what. Everyone who is signed in is one of the crew, and shares the galley's
// log. An export that's only for cooks takes `Staff`, and every other test of the user is here.
import calls
import server/backend { User }
import ./roles { Role }
import ./state { CrewMember, Dinner, Dish, State }

pub fn is_cook(user: User) -> Bool { user.role >= Role.cook.rank() }

pub fn may_tick(user_id: Str, role: Int, shipmate_id: Str) -> Bool {
  user_id == shipmate_id or role >= Role.cook.rank()
}

pub fn crew_member(db: State, id: Str) -> CrewMember {
  db.crew.get(id) else fail calls.not_found("That person isn't one of the crew.")
}

pub fn dish(db: State, id: Str) -> Dish {
  db.dishes.get(id) else fail calls.not_found("There's no such dish.")
}

pub fn dinner(db: State, id: Str) -> Dinner {
  db.dinners.get(id)
    else fail calls.not_found("That dinner isn't in the log. It may have been deleted.")
}
