// Excusing a step, and taking an excuse back. Both are for clerks only.
import calls
import server/backend { Tx, User }
import ../share/roles { Role }
import ../share/steps { Gap }
import ./access
import ./excuses_spec { may_be_excused }
import ./logbook { Excuse, Logbook, NewReason, Reason, Retraction }
import ./logbook_spec { is_sound, standing_excuses, standing_reports }
import ./state { State }
import ./trips { trips_in }
import ./trips_spec { covers }

// `gap` is as the clerk saw it. If a report has landed in it since, they have to look again.
export mutation grant(
  user: User,
  edit db: State,
  edit tx: Tx,
  boat_id: Text,
  gap: Gap,
  reason: NewReason,
) {
  claim every saved: Logbook {
    if (old db).is_valid() and (old db).has_logbook(boat_id, saved) {
      succeeds
        == (user.role >= Role.clerk.rank
          and (old db).boat_row(boat_id) is not none
          and may_be_excused(saved, gap))
    }
  }

  claim if succeeds and (old db).is_valid() {
    any excuse: Excuse {
      db.has_added(old db, boat_id, :excuse(excuse))
        and excuse.gap == gap
        and excuse.reason == reason
        and (every saved: Logbook {
          if (old db).has_logbook(boat_id, saved) { covers(standing_reports(saved), excuse, gap) }
        })
    }
  }

  access.check_excuses(user)
  excuse = excuse_for(access.logbook_of(db, user, boat_id), gap, reason)
  db.write_entry(tx, boat_id, :excuse(excuse))
}

fn excuse_for(book: Logbook, gap: Gap, reason: Reason) -> Excuse {
  claim if is_sound(book) { succeeds == may_be_excused(book, gap) }
  claim if succeeds { result.gap == gap and result.reason == reason }
  claim if succeeds and is_sound(book) { covers(standing_reports(book), result, gap) }

  all_trips = trips_in(book)
  prove if is_sound(book) {
    may_be_excused(book, gap)
      == (gap.can_be_excused()
        and (any trip in all_trips { trip.stages[Int(gap.step)].open_gap() == gap }))
  } by {
    trips_spec.stage_is_shown_at_its_step(all_trips, :missing(gap))
    trips_spec.stage_is_shown_at_its_step(all_trips, :awaited(gap))
  }

  t = all_trips.find_where(it => it.stage(gap.step).open_gap() == gap) else fail calls.invalid(
    "This step has been settled or has changed since you saw it. Close this and look again."
  )

  if not gap.can_be_excused() {
    fail calls.invalid("That report isn't missing yet. Only unloading can be excused in advance.")
  }

  nearest = all_trips[t].report_nearest(gap.step)
  prove if is_sound(book) {
    standing_reports(book).has(nearest)
      and trips_spec.is_on_trip(standing_reports(book), nearest, gap)
  } by {
    trips_spec.report_is_on_its_trip(all_trips, standing_reports(book), t, nearest, gap)
  }

  Excuse { gap, beside: nearest.number, reason }
}

export mutation revoke(
  user: User,
  edit db: State,
  edit tx: Tx,
  boat_id: Text,
  number: Int,
  reason: NewReason,
) {
  claim if succeeds {
    db.has_added(old db, boat_id, :revocation(Retraction { number, reason }))
  }

  // It doesn't have to be in force, since one that isn't may apply again.
  claim every saved: Logbook {
    if (old db).is_valid() and (old db).has_logbook(boat_id, saved) {
      succeeds
        == (user.role >= Role.clerk.rank
          and (old db).boat_row(boat_id) is not none
          and (any given in standing_excuses(saved) { given.number == number }))
    }
  }

  access.check_excuses(user)
  if not access.logbook_of(db, user, boat_id).excuses().any(given => given.number == number) {
    fail calls.invalid("That excuse no longer stands. Someone may have just revoked it.")
  }

  db.write_entry(tx, boat_id, :revocation(Retraction { number, reason }))
}
