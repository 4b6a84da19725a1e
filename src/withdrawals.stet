// Works out whether withdrawing a report would clear something that the office is following.
import ./doubts { doubts_in }
import ./logbook { Excuse, Logbook, OpenRequest }
import ./logbook_spec { is_sound }
import ./timeline { CheckIn }
import ./timeline_spec { have_own_times }
import ./trips { holes_in, trips_of }
import ./wanted { asked_in }
import ./wanted_spec { asked_count }
import ./withdrawals_spec { doubt_count, needs_a_clerk, owed_count }

pub fn would_clear_something(book: Logbook, number: Int, now: Moment) -> Bool {
  claim if is_sound(book) { result == needs_a_clerk(book, number, now) }

  (check_ins, excuses, requests) = (book.check_ins(), book.excuses(), book.requests())

  // Its excuse would lapse, and a later unloading would then raise no doubt.
  if excuses.any(it => it.1.gap.step is :unloading and it.1.beside == number) { return true }
  before = tally_of(check_ins, excuses, requests, now)
  after = tally_of(check_ins.filter(it => it.number != number), excuses, requests, now)
  after.trips < before.trips
    or after.owed < before.owed
    or after.asked < before.asked
    or after.in_doubt < before.in_doubt
}

data Tally { trips: Int, owed: Int, asked: Int, in_doubt: Int }

fn tally_of(
  check_ins: [CheckIn],
  excuses: [(Int, Excuse)],
  requests: [OpenRequest],
  now: Moment,
) -> Tally {
  spec found = trips_of(check_ins, excuses)
  claim result.trips == found.size and result.in_doubt == doubt_count(found, excuses)
  claim if have_own_times(check_ins) {
    result.owed == owed_count(found) and result.asked == asked_count(found, requests, now)
  }

  all_trips = trips_of(check_ins, excuses)
  Tally {
    trips: all_trips.size,
    owed: holes_in(all_trips).flat_map(hole => hole.gaps).size,
    asked: asked_in(all_trips, requests, now).size,
    in_doubt: doubts_in(all_trips, excuses).size,
  }
}
