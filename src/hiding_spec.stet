// Which entries a skipper must leave to a clerk, and that the rest hide nothing that the office is
// following. None of this runs.
part proofs/hiding_lemmas

import ./doubts_spec { is_in_doubt }
import ./logbook { Act, Correction, Logbook, OpenExcuse, OpenRequest }
import ./logbook_spec { adds, is_sound, moved }
import ./timeline { CheckIn, slots_of }
import ./timeline_spec { have_own_times }
import ./trips { Stage, Trip, trips_in, trips_of }
import ./trips_spec { are_alike, are_trips_of, are_whole, missing_in, stage_at }
import ./wanted_spec { asked_count, is_wanted_on, request_covers }

pub spec fn owed_count(all_trips: [Trip]) -> Int {
  all_trips.flat_map(trip => missing_in(trip.stages)).size
}

pub spec fn doubt_count(all_trips: [Trip], excuses: [OpenExcuse]) -> Int {
  all_trips.count(trip => is_in_doubt(trip, excuses))
}

// ## When a skipper is refused

pub spec fn needs_a_clerk(book: Logbook, act: Act, now: Moment) -> Bool {
  match act {
    :withdrawal(retraction) => withdrawal_needs_a_clerk(book, retraction.number, now)
    :correction(correction) => correction_needs_a_clerk(book, correction.number, correction.to, now)
    else => false
  }
}

// An excuse of an unloading goes with this report, or without it the boat would have fewer trips,
// reports owed, reports asked for or trips in doubt.
pub spec fn withdrawal_needs_a_clerk(book: Logbook, number: Int, now: Moment) -> Bool {
  (reports, excuses) = (book.check_ins(), book.excuses())
  before = trips_of(reports, excuses)
  after = trips_of(reports.filter(report => report.number != number), excuses)
  holds_unloading_excuse(book, number)
    or after.size < before.size
    or owed_count(after) < owed_count(before)
    or asked_count(after, book.requests(), now) < asked_count(before, book.requests(), now)
    or doubt_count(after, excuses) < doubt_count(before, excuses)
}

spec fn holds_unloading_excuse(book: Logbook, number: Int) -> Bool {
  any given in book.excuses() {
    given.excuse.gap.step is :unloading and given.excuse.beside == number
  }
}

pub spec fn correction_needs_a_clerk(book: Logbook, number: Int, at: Moment, now: Moment) -> Bool {
  (reports, excuses) = (book.check_ins(), book.excuses())
  (before, after) = (trips_of(reports, excuses), trips_of(moved(reports, number, at), excuses))
  passes_another(reports, number, at)
    or is_on_excused_trip(before, number, excuses)
    or owed_count(after) < owed_count(before)
    or postpones_a_report(before, after, book.requests(), now)
}

pub spec fn passes_another(reports: [CheckIn], number: Int, at: Moment) -> Bool {
  any own in reports {
    own.number == number
      and (any other in reports { own.at < other.at < at or at < other.at < own.at })
  }
}

spec fn has_report(trip: Trip, number: Int) -> Bool {
  any stage in trip.stages { stage is :reported(report) and report.number == number }
}

// The excuse needn't apply.
pub spec fn is_on_excused_trip(all_trips: [Trip], number: Int, excuses: [OpenExcuse]) -> Bool {
  any trip in all_trips {
    has_report(trip, number) and (any given in excuses { has_report(trip, given.excuse.beside) })
  }
}

// A report that's asked for would no longer be, or would be due later.
pub spec fn postpones_a_report(
  before: [Trip],
  after: [Trip],
  requests: [OpenRequest],
  now: Moment,
) -> Bool {
  any place: Int {
    any due: Moment {
      is_due_by(before, requests, place, due, now)
        and not is_due_by(after, requests, place, due, now)
    }
  }
}

// The report at this place is asked for, and is due no later than `due`.
pub spec fn is_due_by(
  all_trips: [Trip],
  requests: [OpenRequest],
  place: Int,
  due: Moment,
  now: Moment,
) -> Bool {
  stage_at(all_trips, place) is some(:missing(gap) | :awaited(gap))
    and is_wanted_on(all_trips, gap, now)
    and (any made in requests { request_covers(made, gap) and made.request.due <= due })
}

// ## What a skipper's entry never does

pub proof fn allowed_entry_hides_nothing(book: Logbook, after: Logbook, act: Act, now: Moment) {
  require is_sound(book) and is_sound(after) and adds(after, book, act)
  require not needs_a_clerk(book, act, now)

  claim hides_nothing(book, after, act, now)

  logbook_spec.entry_changes_one_thing(book, after, act)
  (reports, later) = (book.check_ins(), after.check_ins())
  if act is :withdrawal(retraction) {
    prove later == reports.filter(report => report.number != retraction.number)
    prove after.excuses() == book.excuses() and after.requests() == book.requests()
  } else if act is :correction(correction) {
    allowed_correction_hides_nothing(book, after, correction, now)
  } else {
    trips_spec.timeline_only_grows(slots_of(reports), reports, slots_of(later), later)
  }
}

// Whatever the entry, the boat has no fewer trips.
pub spec fn hides_nothing(book: Logbook, after: Logbook, act: Act, now: Moment) -> Bool {
  trips_in(after).size >= trips_in(book).size
    and (if act is :withdrawal(retraction) {
      withdrawal_hides_nothing(book, after, retraction.number, now)
    })
    and (if act is :correction(_) { correction_hides_nothing(book, after, now) })
}

// No excuse of an unloading has lost its report, and the boat has no fewer reports owed, reports
// asked for or trips in doubt.
spec fn withdrawal_hides_nothing(book: Logbook, after: Logbook, number: Int, now: Moment) -> Bool {
  (earlier, later) = (trips_in(book), trips_in(after))
  not holds_unloading_excuse(book, number)
    and owed_count(later) >= owed_count(earlier)
    and asked_count(later, after.requests(), now) >= asked_count(earlier, book.requests(), now)
    and doubt_count(later, after.excuses()) >= doubt_count(earlier, book.excuses())
}

spec fn correction_hides_nothing(book: Logbook, after: Logbook, now: Moment) -> Bool {
  (earlier, later) = (trips_in(book), trips_in(after))

  have_same_reports(earlier, later)
    // No excuse has moved to another trip.
    and (every from: Int {
      every to: Int {
        if excuse_at(earlier, from) is some(number) and excuse_at(later, to) == number {
          from == to
        }
      }
    })
    // The same trips are in doubt.
    and (every t in 0..earlier.size {
      is_in_doubt(later[t], after.excuses()) == is_in_doubt(earlier[t], book.excuses())
    })
    and owed_count(later) >= owed_count(earlier)
    // Whatever was due by some time still is.
    and (every place: Int {
      every due: Moment {
        if is_due_by(earlier, book.requests(), place, due, now) {
          is_due_by(later, after.requests(), place, due, now)
        }
      }
    })
}

spec fn number_of(stage: Stage) -> Int? {
  if stage is :reported(report) { report.number } else { none }
}

// A gap's span moves with the reports beside it, so these name a step by its place in the trips.
spec fn number_at(all_trips: [Trip], place: Int) -> Int? {
  number_of(try stage_at(all_trips, place))
}

spec fn excuse_at(all_trips: [Trip], place: Int) -> Int? {
  if stage_at(all_trips, place) is some(:excused(_, number)) { number } else { none }
}

// Each trip is made up of the same reports.
spec fn have_same_reports(earlier: [Trip], later: [Trip]) -> Bool {
  later.size == earlier.size
    and (every place: Int { number_at(later, place) == number_at(earlier, place) })
}
