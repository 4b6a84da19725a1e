// Excusing a step, and taking an excuse back. Both are for clerks only.
import calls
import server/backend { Tx, User }
import ../share/steps { Gap }
import ./access
import ./logbook { Excuse, Reason, Retraction }
import ./state { State }
import ./trips { trips_in }

// `gap` is as the clerk saw it. If a report has landed in it since, they have to look again.
export mutation grant(
  user: User,
  edit db: State,
  edit tx: Tx,
  boat_id: Text,
  gap: Gap,
  reason: Reason,
) {
  access.check_excuses(user)
  all_trips = trips_in(access.logbook_of(db, user, boat_id))
  trip = all_trips.first_where(it => it.stage(gap.step).open_gap() == gap) else fail calls.invalid(
    "This step has been settled or has changed since you saw it. Close this and look again."
  )

  if not gap.can_be_excused() {
    fail calls.invalid("That report isn't missing yet. Only unloading can be excused in advance.")
  }

  db.write_entry(tx, boat_id, :excuse(Excuse {
    gap,
    beside: trip.report_nearest(gap.step).number,
    reason,
  }))
}

export mutation revoke(
  user: User,
  edit db: State,
  edit tx: Tx,
  boat_id: Text,
  number: Int,
  reason: Reason,
) {
  access.check_excuses(user)
  if not access.logbook_of(db, user, boat_id).excuses().any(standing => standing.0 == number) {
    fail calls.invalid("That excuse no longer stands. Someone may have just revoked it.")
  }

  db.write_entry(tx, boat_id, :revocation(Retraction { number, reason }))
}
