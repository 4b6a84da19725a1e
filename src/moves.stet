// Works out whether moving a report to another time could hide something that the office is
// following. A slip can't be told from a dodge, so such a correction is left to a clerk.
import ../share/steps { Gap, steps_in_trip }
import ./corrections { with_time }
import ./corrections_spec {
  is_due_by, is_on_excused_trip, needs_a_clerk_to_move, passes_another, postpones_a_report,
}
import ./logbook { Excuse, Logbook, OpenRequest }
import ./logbook_spec { is_free, is_sound }
import ./timeline { CheckIn }
import ./trips { Trip, holes_in, trips_of }
import ./trips_spec { await_one_at_most, have_bounded_gaps, stage_at }
import ./wanted { asked_in }
import ./wanted_spec { is_wanted_on, request_covers }
import ./withdrawals_spec { owed_count }

pub fn could_hide_something(book: Logbook, report: CheckIn, to: Moment, now: Moment) -> Bool {
  spec is_possible = is_sound(book) and book.check_ins().has(report) and is_free(book, to)
  claim if is_possible {
    result == needs_a_clerk_to_move(book, report.number, to, now)
  }

  (check_ins, excuses) = (book.check_ins(), book.excuses())
  is_past = check_ins.any(other => min(report.at, to) < other.at < max(report.at, to))
  prove if is_possible { is_past == passes_another(check_ins, report.number, to) }
  if is_past { return true }

  before = trips_of(check_ins, excuses)
  if has_an_excuse(before, report.number, excuses) { return true }

  after = trips_of(with_time(check_ins, report.number, to), excuses)
  prove if is_possible { are_fit(before) and are_fit(after) }

  // Less can be owed if another trip's excuse, which had lapsed, comes to apply again.
  count_owed(after) < count_owed(before) or postpones_any(before, after, book.requests(), now)
}

// Whether any excuse goes with a report of the trip that has this one.
fn has_an_excuse(all_trips: [Trip], number: Int, excuses: [(Int, Excuse)]) -> Bool {
  claim result == is_on_excused_trip(all_trips, number, excuses)

  all_trips.any(trip => {
    own = trip.check_ins().map(it => it.number)
    own.has(number) and excuses.any(it => own.has(it.1.beside))
  })
}

fn count_owed(all_trips: [Trip]) -> Int {
  claim if are_fit(all_trips) { result == owed_count(all_trips) }

  holes_in(all_trips).flat_map(hole => hole.gaps).size
}

// The reports are in the same order in both, so each step has the same place.
fn postpones_any(before: [Trip], after: [Trip], requests: [OpenRequest], now: Moment) -> Bool {
  claim if are_fit(before) and are_fit(after) {
    result == postpones_a_report(before, after, requests, now)
  }

  (was_due, would_be_due) = (due_times(before, requests, now), due_times(after, requests, now))
  was_due.any((place, due) => would_be_due.get(place) is not some(then) or then > due)
}

spec fn are_fit(all_trips: [Trip]) -> Bool {
  have_bounded_gaps(all_trips) and await_one_at_most(all_trips)
}

// When each report that's asked for is due, by its place among all the trips' steps.
fn due_times(all_trips: [Trip], requests: [OpenRequest], now: Moment) -> Map<Int, Moment> {
  claim every place: Int {
    every due: Moment {
      if are_fit(all_trips) {
        (result.get(place) is some(time) and time <= due)
          == is_due_by(all_trips, requests, place, due, now)
      }
    }
  }

  by_gap = Map.of(asked_in(all_trips, requests, now), it => (it.gap, it.due))
  prove every gap: Gap {
    every due: Moment {
      if are_fit(all_trips) {
        (by_gap.get(gap) is some(time) and time <= due)
          == (is_wanted_on(all_trips, gap, now)
            and (any made in requests { request_covers(made, gap) and made.request.due <= due }))
      }
    }
  }

  var by_place = Map<Int, Moment>()
  for place in 0..all_trips.size * steps_in_trip {
    invariant every done: Int {
      by_place.get(done)
        == if done < place and stage_at(all_trips, done) is some(:missing(gap) | :awaited(gap)) {
          by_gap.get(gap)
        } else {
          none
        }
    }

    gap = all_trips[place / steps_in_trip].stages[place % steps_in_trip].open_gap() else continue
    if by_gap.get(gap) is some(due) { by_place[place] = due }
  }

  by_place
}
