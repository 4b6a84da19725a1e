// The board, which says where each boat stands and which reports it owes.
import server/backend { Now, User }
import ../share/steps { Standing, recent_time }
import ./access
import ./account
import ./state { Boat, State }
import ./stretches { Stretch, stretches_since }
import ./timeline { CheckIn }
import ./trips { Hole, Trip, holes_in, trips_in }

pub data BoatSummary {
  key id: Text,
  name: Text,
  mark: Text,
  home_port: Text,
  skippers: List<Text>,
  standing: Standing,
  latest: CheckIn?,
  holes: List<Hole>,
  recent: List<Stretch>,
  may_excuse: Bool,
}

export query boats(user: User, db: State, now: Now) -> List<BoatSummary> {
  access.boats(db, user).filter_map(((id, boat)) => {
    shown = summary(db, user, now, id, boat, trips_in(access.logbook_of(db, user, id)))
    if boat.is_retired and shown.is_settled() { none } else { some(shown) }
  })
}

// Retiring a boat mustn't hide a report that it owes, or a trip that it hasn't finished.
fn BoatSummary.is_settled(self) -> Bool {
  @holes.is_empty() and @standing is :in_port | :unreported
}

pub fn summary(
  db: State,
  user: User,
  now: Moment,
  id: Str,
  boat: Boat,
  all_trips: [Trip],
) -> BoatSummary {
  latest = copy all_trips.last()?.check_ins().last()
  BoatSummary {
    id,
    name: boat.name,
    mark: boat.mark,
    home_port: boat.home_port,
    skippers: account.names_of(db, boat.skipper_ids),
    standing: all_trips.last()?.standing() else :unreported,
    latest,
    holes: holes_in(all_trips),
    recent: stretches_since(all_trips, now - recent_time),
    may_excuse: access.is_clerk(user),
  }
}
