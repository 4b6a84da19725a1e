// What a correction changes, and what it never does. None of this runs.
part proofs/move_lemmas

import ../share/steps { Gap }
import ./corrections { OwedChange }
import ./doubts_spec { is_in_doubt }
import ./logbook { Correction, Excuse, Logbook, OpenRequest }
import ./logbook_spec {
  adds, is_sound, may_add, moved, report_stands, standing_excuses, standing_reports,
}
import ./timeline { CheckIn, slots_of }
import ./timeline_spec { have_own_times }
import ./trips { Stage, Trip, trips_in, trips_of }
import ./trips_spec { are_alike, are_trips_of, are_whole, is_owed, owes, stage_at }
import ./wanted_spec { is_wanted_on, request_covers }
import ./withdrawals_spec { owed_count }

// The lists have just the gaps that would come to be owed, and those that no longer would be.
pub spec fn is_owed_change(change: OwedChange, book: Logbook, number: Int, at: Moment) -> Bool {
  every gap: Gap {
    would_owe = is_owed(moved(standing_reports(book), number, at), standing_excuses(book), gap)
    change.added.has(gap) == (would_owe and not owes(book, gap))
      and change.removed.has(gap) == (owes(book, gap) and not would_owe)
  }
}

// The report then counts once, with its step and its new time. Every other report is as it was, and
// so is every excuse, with the number of the report that it goes with.
pub proof fn correction_moves_one_report(book: Logbook, after: Logbook, correction: Correction) {
  require is_sound(book) and is_sound(after) and adds(after, book, :correction(correction))

  claim standing_reports(after).size == standing_reports(book).size
  claim every report: CheckIn {
    report_stands(after, report)
      == if report.number == correction.number {
        report.at == correction.to
          and (any was in standing_reports(book) {
            was.number == report.number and was.step == report.step
          })
      } else {
        report_stands(book, report)
      }
  }

  claim standing_excuses(after) == standing_excuses(book)

  logbook_spec.entry_changes_one_thing(book, after, :correction(correction))
}

// ## When a skipper is refused

pub spec fn needs_a_clerk_to_move(book: Logbook, number: Int, at: Moment, now: Moment) -> Bool {
  (reports, excuses) = (book.check_ins(), book.excuses())
  (before, after) = (trips_of(reports, excuses), trips_of(moved(reports, number, at), excuses))
  passes_another(reports, number, at)
    or is_on_excused_trip(before, number, excuses)
    or owed_count(after) < owed_count(before)
    or postpones_a_report(before, after, book.requests(), now)
}

pub spec fn passes_another(reports: [CheckIn], number: Int, at: Moment) -> Bool {
  any own in reports {
    own.number == number
      and (any other in reports { own.at < other.at < at or at < other.at < own.at })
  }
}

spec fn has_report(trip: Trip, number: Int) -> Bool {
  any stage in trip.stages { stage is :reported(report) and report.number == number }
}

// The excuse needn't apply.
pub spec fn is_on_excused_trip(all_trips: [Trip], number: Int, excuses: [(Int, Excuse)]) -> Bool {
  any trip in all_trips {
    has_report(trip, number) and (any standing in excuses { has_report(trip, standing.1.beside) })
  }
}

// A report that's asked for would no longer be, or would be due later.
pub spec fn postpones_a_report(
  before: [Trip],
  after: [Trip],
  requests: [OpenRequest],
  now: Moment,
) -> Bool {
  any place: Int {
    any due: Moment {
      is_due_by(before, requests, place, due, now)
        and not is_due_by(after, requests, place, due, now)
    }
  }
}

// ## What a skipper's correction never does

spec fn number_of(stage: Stage) -> Int? {
  if stage is :reported(report) { report.number } else { none }
}

// A gap's span moves with the reports beside it, so these name a step by its place in the trips.
spec fn number_at(all_trips: [Trip], place: Int) -> Int? {
  number_of(try stage_at(all_trips, place))
}

spec fn excuse_at(all_trips: [Trip], place: Int) -> Int? {
  if stage_at(all_trips, place) is some(:excused(_, number)) { number } else { none }
}

// The report at this place is asked for, and is due no later than `due`.
pub spec fn is_due_by(
  all_trips: [Trip],
  requests: [OpenRequest],
  place: Int,
  due: Moment,
  now: Moment,
) -> Bool {
  stage_at(all_trips, place) is some(:missing(gap) | :awaited(gap))
    and is_wanted_on(all_trips, gap, now)
    and (any made in requests { request_covers(made, gap) and made.request.due <= due })
}

// Each trip is made up of the same reports.
spec fn have_same_reports(earlier: [Trip], later: [Trip]) -> Bool {
  later.size == earlier.size
    and (every place: Int { number_at(later, place) == number_at(earlier, place) })
}

pub spec fn hides_nothing(book: Logbook, after: Logbook, now: Moment) -> Bool {
  (earlier, later) = (trips_in(book), trips_in(after))

  have_same_reports(earlier, later)
    // No excuse has moved to another trip.
    and (every from: Int {
      every to: Int {
        if excuse_at(earlier, from) is some(number) and excuse_at(later, to) == number {
          from == to
        }
      }
    })
    // The same trips are in doubt.
    and (every t in 0..earlier.size {
      is_in_doubt(later[t], after.excuses()) == is_in_doubt(earlier[t], book.excuses())
    })
    and owed_count(later) >= owed_count(earlier)
    // Whatever was due by some time still is.
    and (every place: Int {
      every due: Moment {
        if is_due_by(earlier, book.requests(), place, due, now) {
          is_due_by(later, after.requests(), place, due, now)
        }
      }
    })
}
