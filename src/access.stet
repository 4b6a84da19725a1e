// Who may see and do what. Queries and mutations get their rows from these functions, and don't
// test the user themselves.
import calls
import server/backend { Staff, User }
import ../share/roles { Role }
import ./state { Boat, State }

pub fn is_clerk(user: User) -> Bool { user.role >= Role.clerk.rank }

pub fn check_gives_roles(staff: Staff) {
  if staff.role < Role.head_clerk.rank {
    fail calls.forbidden("Only a head clerk can give out roles.")
  }
}

fn may_see(user: User, saved: Boat) -> Bool { is_clerk(user) or saved.skipper_ids.has(user.id) }

// The boats that `user` may see, with their ids.
pub fn boats(db: State, user: User) -> List<(Text, Boat)> {
  db.boats.all().to_list().filter(((_, saved)) => may_see(user, saved))
}

// Someone else's boat gets the same answer as one that doesn't exist.
pub fn boat(db: State, user: User, id: Str) -> Boat {
  if db.boats.get(id) is some(saved) and may_see(user, saved) { return saved }
  fail calls.not_found("That boat isn't on your board.")
}
