// Who may see and do what. Everyone who is signed in is one of the crew, and shares the galley's
// log. An export that's only for cooks takes `Staff`, and every other test of the user is here.
import server/backend { User }
import ./roles { Role }

pub fn is_cook(user: User) -> Bool { user.role >= Role.cook.rank() }
