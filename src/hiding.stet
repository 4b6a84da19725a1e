// Works out whether a withdrawal or a correction could hide something that the office is following.
// A slip can't be told from a dodge, so a skipper has to leave such an entry to a clerk.
import ../share/steps { Gap, steps_in_trip }
import ./doubts { doubts_in }
import ./hiding_spec {
  correction_needs_a_clerk, doubt_count, is_due_by, is_on_excused_trip, needs_a_clerk, owed_count,
  passes_another, postpones_a_report, withdrawal_needs_a_clerk,
}
import ./logbook { Act, Correction, Logbook, OpenExcuse, OpenRequest, with_time }
import ./logbook_spec { is_sound, may_add }
import ./timeline { CheckIn }
import ./trips { Trip, owed_in, trips_of }
import ./trips_spec { await_one_at_most, stage_at }
import ./wanted { asked_in }
import ./wanted_spec { asked_count, is_wanted_on, request_covers }

pub fn could_hide(book: Logbook, act: Act, now: Moment) -> Bool {
  claim if is_sound(book) and may_add(book, act) { result == needs_a_clerk(book, act, now) }

  match act {
    :withdrawal(retraction) => withdrawal_could_hide(book, retraction.number, now)
    :correction(correction) => correction_could_hide(book, correction, now)
    else => false
  }
}

// ## Withdrawals

fn withdrawal_could_hide(book: Logbook, number: Int, now: Moment) -> Bool {
  claim if is_sound(book) { result == withdrawal_needs_a_clerk(book, number, now) }

  (check_ins, excuses, requests) = (book.check_ins(), book.excuses(), book.requests())

  // Its excuse would lapse, and a later unloading would then raise no doubt.
  if excuses.any(it => it.excuse.gap.step is :unloading and it.excuse.beside == number) {
    return true
  }

  before = tally_of(check_ins, excuses, requests, now)
  after = tally_of(check_ins.filter(it => it.number != number), excuses, requests, now)
  after.trips < before.trips
    or after.owed < before.owed
    or after.asked < before.asked
    or after.in_doubt < before.in_doubt
}

data Tally { trips: Int, owed: Int, asked: Int, in_doubt: Int }

fn tally_of(
  check_ins: [CheckIn],
  excuses: [OpenExcuse],
  requests: [OpenRequest],
  now: Moment,
) -> Tally {
  spec found = trips_of(check_ins, excuses)
  claim result.trips == found.size and result.in_doubt == doubt_count(found, excuses)
  claim result.owed == owed_count(found) and result.asked == asked_count(found, requests, now)

  all_trips = trips_of(check_ins, excuses)
  Tally {
    trips: all_trips.size,
    owed: owed_in(all_trips).size,
    asked: asked_in(all_trips, requests, now).size,
    in_doubt: doubts_in(all_trips, excuses).size,
  }
}

// ## Corrections

fn correction_could_hide(book: Logbook, correction: Correction, now: Moment) -> Bool {
  spec is_possible = is_sound(book) and may_add(book, :correction(correction))
  claim if is_possible {
    result == correction_needs_a_clerk(book, correction.number, correction.to, now)
  }

  Correction { number, from, to, .. } = correction
  (check_ins, excuses) = (book.check_ins(), book.excuses())
  is_past = check_ins.any(other => min(from, to) < other.at < max(from, to))
  prove if is_possible { is_past == passes_another(check_ins, number, to) }
  if is_past { return true }

  before = trips_of(check_ins, excuses)
  if has_an_excuse(before, number, excuses) { return true }

  after = trips_of(with_time(check_ins, number, to), excuses)

  // Less can be owed if another trip's excuse, which had lapsed, comes to apply again.
  owed_in(after).size < owed_in(before).size or postpones_any(before, after, book.requests(), now)
}

// Whether any excuse goes with a report of the trip that has this one.
fn has_an_excuse(all_trips: [Trip], number: Int, excuses: [OpenExcuse]) -> Bool {
  claim result == is_on_excused_trip(all_trips, number, excuses)

  all_trips.any(trip => {
    own = trip.check_ins().map(it => it.number)
    own.has(number) and excuses.any(it => own.has(it.excuse.beside))
  })
}

// The reports are in the same order in both, so each step has the same place.
fn postpones_any(before: [Trip], after: [Trip], requests: [OpenRequest], now: Moment) -> Bool {
  claim if await_one_at_most(before) and await_one_at_most(after) {
    result == postpones_a_report(before, after, requests, now)
  }

  (was_due, would_be_due) = (due_times(before, requests, now), due_times(after, requests, now))
  was_due.any((place, due) => would_be_due.get(place) is not some(then) or then > due)
}

// When each report that's asked for is due, by its place among all the trips' steps.
fn due_times(all_trips: [Trip], requests: [OpenRequest], now: Moment) -> Map<Int, Moment> {
  claim every place: Int {
    every due: Moment {
      if await_one_at_most(all_trips) {
        (result.get(place) is some(time) and time <= due)
          == is_due_by(all_trips, requests, place, due, now)
      }
    }
  }

  by_gap = Map.of(asked_in(all_trips, requests, now), it => (it.gap, it.due))
  prove every gap: Gap {
    every due: Moment {
      if await_one_at_most(all_trips) {
        (by_gap.get(gap) is some(time) and time <= due)
          == (is_wanted_on(all_trips, gap, now)
            and (any made in requests { request_covers(made, gap) and made.request.due <= due }))
      }
    }
  }

  var by_place = Map<Int, Moment>()
  for place in 0..all_trips.size * steps_in_trip {
    invariant every done: Int {
      by_place.get(done)
        == if done < place and stage_at(all_trips, done) is some(:missing(gap) | :awaited(gap)) {
          by_gap.get(gap)
        } else {
          none
        }
    }

    gap = all_trips[place / steps_in_trip].stages[place % steps_in_trip].open_gap() else continue
    if by_gap.get(gap) is some(due) { by_place[place] = due }
  }

  by_place
}
