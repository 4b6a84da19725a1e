// Correcting a report's time, and working out what that would change.
import calls
import time
import server/backend { Now, Tx, User }
import ../share/roles { Role }
import ../share/steps { Gap }
import ../share/wording
import ./access { is_open_to }
import ./corrections_spec { is_owed_change }
import ./hiding_spec { correction_needs_a_clerk }
import ./logbook { Act, Correction, Logbook, NewReason, with_time }
import ./logbook_spec { is_free, is_sound, standing_reports, stands_at }
import ./reports { check_time, is_possible, report_to_alter }
import ./state { State }
import ./timeline_spec { have_own_times }
import ./trips { owed_in, trips_of }

// The day and the time are Iceland's.
pub data Amendment { day: time.Date, time: time.TimeOfDay, reason: NewReason }

// The reports that would come to be owed, and those that no longer would be, oldest first. One
// whose span would change is in both lists.
pub data OwedChange { added: List<Gap> = [], removed: List<Gap> = [] }

// Says how a correction would change what's owed. It's none if the report doesn't stand, or if
// there's no time yet, or one that no report could have.
export query preview(
  user: User,
  db: State,
  now: Now,
  boat_id: Text,
  number: Int,
  at: Moment?,
) -> OwedChange? {
  claim succeeds == is_open_to(user, db.boat_row(boat_id))
  claim every saved: Logbook {
    if succeeds and db.is_valid() and db.has_logbook(boat_id, saved) and at is some(typed) {
      stands = any report in standing_reports(saved) { report.number == number }
      (result is not none) == (stands and is_possible(saved, typed.round_down(1m), now))
        and (result is not some(change)
          or is_owed_change(change, saved, number, typed.round_down(1m)))
    }
  }

  book = access.logbook_of(db, user, boat_id)
  if not book.check_ins().any(it => it.number == number) { return none }
  minute = (try at).round_down(1m)
  check_time(book, minute, now) catch _ { return none }
  owed_change(book, number, minute)
}

// `seen_at` is the report's time as the person saw it, and `shown` is what the form showed them.
export mutation correct(
  user: User,
  edit db: State,
  edit tx: Tx,
  boat_id: Text,
  number: Int,
  seen_at: Moment,
  shown: OwedChange,
  amendment: Amendment,
) {
  require user.role == tx.role  // The server supplies both, for the same person.
  spec minute = amendment.day.at(amendment.time).round_down(1m)
  claim if succeeds {
    db.has_added(old db, boat_id, :correction(Correction {
      number,
      from: seen_at,
      to: minute,
      reason: amendment.reason,
    }))
  }

  claim every saved: Logbook {
    if (old db).is_valid() and (old db).has_logbook(boat_id, saved) {
      succeeds
        == (is_open_to(user, (old db).boat_row(boat_id))
          and stands_at(saved, number, seen_at)
          and minute != seen_at
          and is_possible(saved, minute, tx.now)
          and shown == owed_change(saved, number, minute)
          and (user.role >= Role.clerk.rank
            or (saved.entries.get(number - 1)?.author_id == user.id
              and not correction_needs_a_clerk(saved, number, minute, tx.now))))
    }
  }

  // Nothing comes to be owed, or stops being, that the person wasn't shown.
  claim every saved: Logbook {
    if succeeds and (old db).is_valid() and (old db).has_logbook(boat_id, saved) {
      is_owed_change(shown, saved, number, minute)
    }
  }

  book = access.logbook_of(db, user, boat_id)
  report = report_to_alter(user, book, number, "correct")
  if report.at != seen_at {
    fail calls.invalid(
      "This report has been corrected to {wording.moment(report.at, tx.now)} since you saw it. Close this and look again."
    )
  }

  to = amendment.day.at(amendment.time).round_down(1m)
  if to == report.at {
    fail calls.invalid("That's the time that this report already has.")
  }

  check_time(book, to, tx.now)
  act = Act.correction(Correction { number, from: report.at, to, reason: amendment.reason })
  access.check_hides_nothing(user, book, act, tx.now)
  if owed_change(book, number, to) != shown {
    fail calls.invalid(
      "Nothing was saved, since this wouldn't change what's owed in the way that you saw. Check it again."
    )
  }

  db.write_entry(tx, boat_id, act)
}

fn owed_change(book: Logbook, number: Int, at: Moment) -> OwedChange {
  claim if is_sound(book) and is_free(book, at) { is_owed_change(result, book, number, at) }

  (check_ins, excuses) = (book.check_ins(), book.excuses())
  before = owed_in(trips_of(check_ins, excuses))
  corrected = with_time(check_ins, number, at)
  prove if is_sound(book) and is_free(book, at) { have_own_times(corrected) }
  after = owed_in(trips_of(corrected, excuses))
  OwedChange { added: without(after, before), removed: without(before, after) }
}

fn without(gaps: [Gap], others: [Gap]) -> List<Gap> {
  left_out = Set.of(others)
  gaps.filter(gap => not left_out.has(gap))
}
