// Who may see and do what. Queries and mutations get their rows from these functions, and don't
// test the user themselves.
import calls
import server/backend { Staff, User }
import server/members { Member }
import server/private_rows { Reader }
import ../share/roles { Role }
import ./hiding { could_hide }
import ./logbook { Act, Entry, Logbook }
import ./logbook_spec { is_sound }
import ./state { Boat, State }

pub fn is_clerk(user: User) -> Bool { user.role >= Role.clerk.rank }

pub fn check_gives_roles(staff: Staff) {
  if staff.role < Role.head_clerk.rank {
    fail calls.forbidden("Only a head clerk can give out roles.")
  }
}

pub fn check_excuses(user: User) {
  if not is_clerk(user) {
    fail calls.forbidden("Only a clerk can excuse a step, or revoke an excuse.")
  }
}

pub fn check_asks(user: User) {
  if not is_clerk(user) {
    fail calls.forbidden("Only a clerk can ask for reports, or cancel a request.")
  }
}

// Whether they may try to withdraw or correct it.
pub fn may_alter(user: User, report: Entry) -> Bool {
  is_clerk(user) or report.author_id == user.id
}

pub fn check_hides_nothing(user: User, book: Logbook, act: Act, now: Moment) {
  if is_clerk(user) or not could_hide(book, act, now) { return }
  if act is :withdrawal(_) {
    fail calls.forbidden(
      "Only a clerk can withdraw this report, since that would clear something the office is following. Ask the office."
    )
  }

  fail calls.forbidden(
    "Only a clerk can make this correction, since it could change something the office is following. Ask the office."
  )
}

fn may_see(user: User, saved: Boat) -> Bool { is_clerk(user) or saved.skipper_ids.has(user.id) }

// The same for claims, written apart so that a slip in `may_see` doesn't change them too.
pub spec fn is_open_to(user: User, saved: Boat?) -> Bool {
  saved is some(it) and (user.role >= Role.clerk.rank or it.skipper_ids.has(user.id))
}

pub spec fn is_skipper_of(member: Member?, saved: Boat?) -> Bool {
  member is some(person)
    and saved is some(it)
    and it.skipper_ids.has(person.id)
    and not person.disabled
}

// Mail about a boat goes only to its skippers, and not to one who is disabled or has no account.
pub fn may_mail(db: State, boat_id: Str, member: Member?) -> Bool {
  claim result == is_skipper_of(member, db.boat_row(boat_id))

  member is some(person) and not person.disabled and db.has_skipper(boat_id, person.id)
}

// The boats that `user` may see, with their ids.
pub fn boats(db: State, user: User) -> List<(Text, Boat)> {
  claim result == db.boat_rows().filter(((_, saved)) => is_open_to(user, saved))

  db.all_boats().filter(((_, saved)) => may_see(user, saved))
}

// Someone else's boat gets the same answer as one that doesn't exist.
pub fn boat(db: State, user: User, id: Str) -> Boat {
  claim succeeds == is_open_to(user, db.boat_row(id))
  claim if succeeds { db.boat_row(id) == result }

  if db.any_boat(id) is some(saved) and may_see(user, saved) { return saved }
  fail calls.not_found("That boat isn't on your board.")
}

pub fn logbook_of(db: State, user: User, boat_id: Str) -> Logbook {
  claim succeeds == is_open_to(user, db.boat_row(boat_id))
  claim if succeeds and db.is_valid() { db.has_logbook(boat_id, result) and is_sound(result) }

  db.logbook(reader(db, user, boat_id))
}

// A claim in main.stet makes this the only way for a query or a mutation to read a logbook.
pub fn reader(db: State, user: User, boat_id: Str) -> Reader {
  claim succeeds == is_open_to(user, db.boat_row(boat_id))
  claim if succeeds { result.owner == boat_id }

  _ = boat(db, user, boat_id)
  private_rows.read_as(boat_id)
}
