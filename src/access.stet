// Who may see and do what. Queries and mutations get their rows from these functions, and don't
// test the user themselves.
import calls
import server/backend { Staff, User }
import ../share/roles { Role }
import ./state { Boat, State }

pub fn is_clerk(user: User) -> Bool { user.role >= Role.clerk.rank }

pub fn check_gives_roles(staff: Staff) {
  if staff.role < Role.head_clerk.rank {
    fail calls.forbidden("Only a head clerk can give out roles.")
  }
}

fn may_see(user: User, boat: Boat) -> Bool { is_clerk(user) or boat.skipper_ids.has(user.id) }

// The boats that `user` may see, with their ids.
pub fn boats(db: State, user: User) -> List<(Text, Boat)> {
  db.boats.all().to_list().filter(((_, boat)) => may_see(user, boat))
}
