// The register of boats and their skippers, which clerks keep.
import calls { Edit }
import server/backend { Staff, Tx, User }
import ./access
import ./account
import ./state { Boat, Mark, Name, State }

pub data Details {
  name: Name,
  mark: Mark,
  home_port: Name,
  skipper_ids: List<Text> = [],
  is_retired: Bool = false,
}

pub data Registration { key id: Text, details: Details, skippers: List<Text> }

export query list(staff: Staff, db: State) -> List<Registration> {
  access.boats(db, User.of_staff(staff)).map(((id, boat)) => Registration {
    id,
    details: details_of(boat),
    skippers: account.names_of(db, boat.skipper_ids),
  })
}

// Returns the new boat's id.
export mutation register(staff: Staff, edit db: State, edit tx: Tx, details: Details) -> Text {
  id = tx.new_id()
  check_details(db, staff, tx, id, details)
  db.add_boat(id, boat_with(details))
  id
}

export mutation update(
  staff: Staff,
  edit db: State,
  edit tx: Tx,
  id: Text,
  change: Edit<Details>,
) -> Details {
  saved = access.boat(db, User.of_staff(staff), id)
  details = change.over(details_of(saved))
  check_details(db, staff, tx, id, details)
  db.put_boat(id, boat_with(details))
  details
}

fn boat_with(details: Details) -> Boat {
  Details { name, mark, home_port, skipper_ids, is_retired } = details
  Boat { name, mark, home_port, skipper_ids, is_retired }
}

fn details_of(boat: Boat) -> Details {
  Boat { name, mark, home_port, skipper_ids, is_retired } = boat
  Details { name, mark, home_port, skipper_ids, is_retired }
}

fn check_details(db: State, staff: Staff, tx: Tx, id: Str, details: Details) {
  if not details.is_retired
      and db.boats_marked(staff, details.mark).first_where(it => it.0 != id) is some((_, other)) {
    fail calls.invalid("{other.name} already has that mark.", field: "mark")
  }

  if details.skipper_ids.any(skipper_id => tx.members.get(skipper_id) is none) {
    fail calls.invalid("One of those skippers no longer has an account. Take them off the boat.")
  }

  if Set.of(details.skipper_ids).size < details.skipper_ids.size {
    fail calls.invalid("Choose each skipper only once.")
  }
}
