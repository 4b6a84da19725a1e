// Works out which reports are wanted from a boat, and which of those have been asked for.
import ../share/steps { Gap }
import ./coverage { Coverage }
import ./logbook { OpenRequest }
import ./trips { Trip, holes_in }

// The reports that are owed, oldest first, and then a quiet boat's next one.
pub fn wanted_in(all_trips: [Trip], now: Moment) -> List<Gap> {
  var wanted = holes_in(all_trips).flat_map(hole => hole.gaps)
  if quiet_gap(all_trips, now) is some(gap) { wanted.push(gap) }
  wanted
}

// The boat's next report, if it has gone quiet.
pub fn quiet_gap(all_trips: [Trip], now: Moment) -> Gap? {
  trip = try all_trips.last()
  standing = trip.standing()
  :awaited(gap) = trip.stage(standing.next_step) else return none
  if standing.is_quiet_after(now - try gap.span.after) { gap } else { none }
}

// A report that's asked for. `requests` has the numbers of those that cover it, oldest first.
pub data Asked { gap: Gap, due: Moment, is_overdue: Bool, requests: List<Int> }

pub fn asked_in(all_trips: [Trip], requests: [OpenRequest], now: Moment) -> List<Asked> {
  if requests.is_empty() { return [] }
  asked_among(wanted_in(all_trips, now), requests, now)
}

pub fn asked_among(wanted: [Gap], requests: [OpenRequest], now: Moment) -> List<Asked> {
  if wanted.is_empty() { return [] }
  coverages = requests.map(request => Coverage(request))
  wanted.filter_map(gap => {
    covering = coverages.filter(it => it.has(gap))
    due = try covering.map(it => it.due).min()
    some(Asked { gap, due, is_overdue: now > due, requests: covering.map(it => it.number) })
  })
}
