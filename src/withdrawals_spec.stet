// What the office is following, and that a skipper can't clear it. None of this runs.
import ./corrections_spec { hides_nothing, needs_a_clerk_to_move }
import ./doubts_spec { is_in_doubt }
import ./logbook { Act, Excuse, Logbook }
import ./logbook_spec { adds, is_sound }
import ./timeline { slots_of }
import ./trips { Trip, trips_in, trips_of }
import ./trips_spec { missing_in }
import ./wanted_spec { asked_count }

pub spec fn owed_count(all_trips: [Trip]) -> Int {
  all_trips.flat_map(trip => missing_in(trip.stages)).size
}

pub spec fn doubt_count(all_trips: [Trip], excuses: [(Int, Excuse)]) -> Int {
  all_trips.count(trip => is_in_doubt(trip, excuses))
}

pub spec fn holds_unloading_excuse(book: Logbook, number: Int) -> Bool {
  any standing in book.excuses() {
    standing.1.gap.step is :unloading and standing.1.beside == number
  }
}

// An excuse of an unloading goes with this report, or without it the boat would have fewer trips,
// reports owed, reports asked for or trips in doubt.
pub spec fn needs_a_clerk(book: Logbook, number: Int, now: Moment) -> Bool {
  (reports, excuses) = (book.check_ins(), book.excuses())
  before = trips_of(reports, excuses)
  after = trips_of(reports.filter(report => report.number != number), excuses)
  holds_unloading_excuse(book, number)
    or after.size < before.size
    or owed_count(after) < owed_count(before)
    or asked_count(after, book.requests(), now) < asked_count(before, book.requests(), now)
    or doubt_count(after, excuses) < doubt_count(before, excuses)
}

// The boat has no fewer trips, and after a withdrawal, no fewer reports owed, reports asked for or
// trips in doubt. Nor has an excuse of an unloading lost its report. A correction hides nothing.
pub spec fn clears_nothing(book: Logbook, after: Logbook, act: Act, now: Moment) -> Bool {
  (earlier, later) = (trips_in(book), trips_in(after))
  later.size >= earlier.size
    and (if act is :correction(_) { hides_nothing(book, after, now) })
    and (if act is :withdrawal(retraction) {
      not holds_unloading_excuse(book, retraction.number)
        and owed_count(later) >= owed_count(earlier)
        and asked_count(later, after.requests(), now) >= asked_count(earlier, book.requests(), now)
        and doubt_count(later, after.excuses()) >= doubt_count(earlier, book.excuses())
    })
}

pub proof fn other_entries_clear_nothing(book: Logbook, after: Logbook, act: Act, now: Moment) {
  require is_sound(book) and is_sound(after) and adds(after, book, act)
  require if act is :withdrawal(retraction) { not needs_a_clerk(book, retraction.number, now) }
  require if act is :correction(it) { not needs_a_clerk_to_move(book, it.number, it.to, now) }

  claim clears_nothing(book, after, act, now)

  logbook_spec.entry_changes_one_thing(book, after, act)
  (reports, later) = (book.check_ins(), after.check_ins())
  if act is :withdrawal(retraction) {
    prove later == reports.filter(report => report.number != retraction.number)
    prove after.excuses() == book.excuses() and after.requests() == book.requests()
  } else if act is :correction(correction) {
    corrections_spec.allowed_move_hides_nothing(book, after, correction, now)
  } else {
    trips_spec.timeline_only_grows(slots_of(reports), reports, slots_of(later), later)
  }
}
