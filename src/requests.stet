// Asking a boat for its reports, and cancelling a request. Both are for clerks only.
import calls
import time
import server/backend { Tx, User }
import ../share/steps { Gap }
import ../share/wording
import ./access
import ./logbook { Message, NewReason, Request, Retraction }
import ./state { State }
import ./trips { trips_in }
import ./wanted { wanted_in }

// The day and the time are Iceland's, and say when the reports are due.
pub data Terms { day: time.Date, time: time.TimeOfDay, message: Message = "" }

fn Terms.due(self) -> Moment { @day.at(@time).round_down(1m) }

fn Terms.check(self, now: Moment) {
  if @due() <= now {
    fail calls.invalid(
      "The due time has to be in the future. In Iceland it's now {wording.moment(now, now)}."
    )
  }
}

// `seen` is the boat's wanted reports, as the clerk saw them.
export mutation ask(
  user: User,
  edit db: State,
  edit tx: Tx,
  boat_id: Text,
  seen: List<Gap>,
  terms: Terms,
) {
  access.check_asks(user)
  gaps = wanted_in(trips_in(access.logbook_of(db, user, boat_id)), tx.now)
  if gaps.is_empty() {
    fail calls.invalid("No report is wanted from this boat now.")
  }

  if gaps != seen {
    fail calls.invalid("This list has changed since you saw it. Close this and look again.")
  }

  terms.check(tx.now)
  request = Request { gaps, due: terms.due(), message: terms.message, channel: :phone }
  db.write_entry(tx, boat_id, :request(request))
}

export mutation cancel(
  user: User,
  edit db: State,
  edit tx: Tx,
  boat_id: Text,
  number: Int,
  reason: NewReason,
) {
  access.check_asks(user)
  if not access.logbook_of(db, user, boat_id).requests().any(it => it.number == number) {
    fail calls.invalid("That request no longer stands. Someone may have just cancelled it.")
  }

  db.write_entry(tx, boat_id, :cancellation(Retraction { number, reason }))
}
