// What it means for a report to be wanted, asked for and overdue. None of this runs.
import ../share/steps { Gap }
import ./logbook { Act, Logbook, OpenRequest }
import ./logbook_spec { adds, is_sound, standing_excuses, standing_reports, standing_requests }
import ./trips { Trip, trips_in }
import ./trips_spec { comes_next, is_covered, missing_in, owes, share_time, shows }
import ./wanted { Asked }

pub spec fn is_long_awaited(gap: Gap, now: Moment) -> Bool {
  gap.step is :arrival | :unloading and gap.span.after is some(after) and now - after > 24h
}

// The boat has been heading home or unloading for over a day, and this is its next report.
pub spec fn is_quiet(book: Logbook, gap: Gap, now: Moment) -> Bool {
  reports = standing_reports(book)
  comes_next(reports, gap)
    and not is_covered(reports, standing_excuses(book), gap)
    and is_long_awaited(gap, now)
}

pub spec fn is_wanted(book: Logbook, gap: Gap, now: Moment) -> Bool {
  owes(book, gap) or is_quiet(book, gap, now)
}

// The same, going by the trips.
pub spec fn is_wanted_on(all_trips: [Trip], gap: Gap, now: Moment) -> Bool {
  shows(all_trips, :missing(gap)) or (shows(all_trips, :awaited(gap)) and is_long_awaited(gap, now))
}

pub spec fn request_covers(made: OpenRequest, gap: Gap) -> Bool {
  any listed in made.request.gaps {
    listed.step == gap.step
      and share_time(listed.span, gap.span)
      and (listed.span.before is not none
        or gap.span.after is not some(began)
        or began < made.made_at)
  }
}

pub spec fn is_requested(requests: [OpenRequest], gap: Gap) -> Bool {
  any made in requests { request_covers(made, gap) }
}

pub spec fn is_past_due(requests: [OpenRequest], gap: Gap, now: Moment) -> Bool {
  any made in requests { request_covers(made, gap) and made.request.due < now }
}

// It names just the requests that cover its gap, and has the earliest of their due times.
pub spec fn is_right(asked: Asked, requests: [OpenRequest], now: Moment) -> Bool {
  asked.requests
      == requests.filter(made => request_covers(made, asked.gap)).map(made => made.number)
    and (any made in requests {
      request_covers(made, asked.gap) and made.request.due == asked.due
    })
    and (every made in requests {
      if request_covers(made, asked.gap) { asked.due <= made.request.due }
    })
    and asked.is_overdue == is_past_due(requests, asked.gap, now)
}

// The list has each wanted report that a request covers, and no other.
pub spec fn list_what_is_asked(listed: [Asked], book: Logbook, now: Moment) -> Bool {
  requests = standing_requests(book)
  (every gap: Gap {
    (any asked in listed { asked.gap == gap })
      == (is_wanted(book, gap, now) and is_requested(requests, gap))
  }) and (every asked in listed { is_right(asked, requests, now) })
}

pub spec fn is_overdue(book: Logbook, gap: Gap, now: Moment) -> Bool {
  is_wanted(book, gap, now) and is_past_due(standing_requests(book), gap, now)
}

// The reports that are owed and asked for, and a quiet boat's next one if that's asked for.
pub spec fn asked_count(all_trips: [Trip], requests: [OpenRequest], now: Moment) -> Int {
  has_quiet = any gap: Gap {
    shows(all_trips, :awaited(gap)) and is_long_awaited(gap, now) and is_requested(requests, gap)
  }

  owed = all_trips.flat_map(trip => missing_in(trip.stages))
  owed.count(gap => is_requested(requests, gap)) + if has_quiet { 1 } else { 0 }
}

// ## What asking can never do

// The trips hold every gap and its span, and the doubts follow from the trips and the excuses.
pub proof fn asking_changes_no_trip(book: Logbook, after: Logbook, act: Act) {
  require is_sound(book) and is_sound(after) and adds(after, book, act)
  require act is :request(_) | :cancellation(_)

  claim after.check_ins() == book.check_ins() and after.excuses() == book.excuses()
  claim trips_in(after) == trips_in(book)
  claim every gap: Gap { owes(after, gap) == owes(book, gap) }

  logbook_spec.entry_changes_one_thing(book, after, act)
}

// Whenever a report would have been overdue, it still is.
pub proof fn asking_again_postpones_nothing(
  book: Logbook,
  after: Logbook,
  act: Act,
  gap: Gap,
  now: Moment,
) {
  require is_sound(book) and is_sound(after) and adds(after, book, act) and act is :request(_)
  require is_overdue(book, gap, now)

  claim is_overdue(after, gap, now)

  logbook_spec.entry_changes_one_thing(book, after, act)
}
