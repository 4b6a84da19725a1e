// What the office is following, and that a skipper can't clear it. None of this runs.
import ./doubts_spec { is_in_doubt }
import ./logbook { Excuse, Logbook }
import ./trips { Trip, trips_of }
import ./trips_spec { missing_in }

pub spec fn owed_count(all_trips: [Trip]) -> Int {
  all_trips.flat_map(trip => missing_in(trip.stages)).size
}

pub spec fn doubt_count(all_trips: [Trip], excuses: [(Int, Excuse)]) -> Int {
  all_trips.count(trip => is_in_doubt(trip, excuses))
}

// Without this report, the boat would have fewer trips, reports owed or trips in doubt.
pub spec fn needs_a_clerk(book: Logbook, number: Int) -> Bool {
  (reports, excuses) = (book.check_ins(), book.excuses())
  before = trips_of(reports, excuses)
  after = trips_of(reports.filter(report => report.number != number), excuses)
  after.size < before.size
    or owed_count(after) < owed_count(before)
    or doubt_count(after, excuses) < doubt_count(before, excuses)
}
