// Works out which reports are wanted from a boat, and which of those have been asked for.
import ../share/steps { Gap, Standing }
import ./coverage { Coverage }
import ./logbook { OpenRequest }
import ./trips { Trip, owed_in }
import ./trips_spec { await_one_at_most, shows }
import ./wanted_spec {
  asked_count, is_long_awaited, is_requested, is_right, is_wanted_on, request_covers,
}

// The reports that are owed, oldest first, and then a quiet boat's next one. Ask compares this with
// the list that it's sent, so wanted_from in site/src/wanted_parts.stet has to have the same order.
pub fn wanted_in(all_trips: [Trip], now: Moment) -> List<Gap> {
  claim every gap: Gap {
    if await_one_at_most(all_trips) { result.has(gap) == is_wanted_on(all_trips, gap, now) }
  }

  var wanted = owed_in(all_trips)
  if quiet_gap(all_trips, now) is some(gap) { wanted.push(gap) }
  wanted
}

// The boat's next report, if it has gone quiet.
pub fn quiet_gap(all_trips: [Trip], now: Moment) -> Gap? {
  claim every gap: Gap {
    if await_one_at_most(all_trips) {
      (result == gap) == (shows(all_trips, :awaited(gap)) and is_long_awaited(gap, now))
    }
  }

  stages = (try all_trips.last()).stages
  :awaited(next) = try stages.first_where(stage => stage is :awaited(_)) else return none
  prove shows(all_trips, :awaited(next))
  if has_gone_quiet(next, now) { next } else { none }
}

fn has_gone_quiet(next: Gap, now: Moment) -> Bool {
  claim result == is_long_awaited(next, now)

  silence = now - (next.span.after else return false)
  Standing.all.any(it => it.next_step == next.step and it.is_quiet_after(silence))
}

// A report that's asked for. `requests` has the numbers of those that cover it, oldest first.
pub data Asked { gap: Gap, due: Moment, is_overdue: Bool, requests: List<Int> }

pub fn asked_in(all_trips: [Trip], requests: [OpenRequest], now: Moment) -> List<Asked> {
  claim every asked in result { is_right(asked, requests, now) }
  claim if await_one_at_most(all_trips) { result.size == asked_count(all_trips, requests, now) }
  claim every gap: Gap {
    if await_one_at_most(all_trips) {
      (any asked in result { asked.gap == gap })
        == (is_wanted_on(all_trips, gap, now) and is_requested(requests, gap))
    }
  }

  if requests.is_empty() { return [] }
  wanted = wanted_in(all_trips, now)
  prove if await_one_at_most(all_trips) {
    wanted.count(gap => is_requested(requests, gap)) == asked_count(all_trips, requests, now)
  }

  asked_among(wanted, requests, now)
}

pub fn asked_among(wanted: [Gap], requests: [OpenRequest], now: Moment) -> List<Asked> {
  claim result.map(asked => asked.gap) == wanted.filter(gap => is_requested(requests, gap))
  claim every asked in result { is_right(asked, requests, now) }

  if wanted.is_empty() { return [] }
  coverages = requests.map(request => Coverage(request))
  wanted.filter_map(gap => asked_for(gap, requests, coverages, now))
}

// `coverages` has one for each request.
fn asked_for(gap: Gap, requests: [OpenRequest], coverages: [Coverage], now: Moment) -> Asked? {
  proved require coverages.size == requests.size
  proved require every i, it in coverages { it.takes_in(gap) == request_covers(requests[i], gap) }

  claim (result is not none) == is_requested(requests, gap)
  claim if result is some(asked) { asked.gap == gap and is_right(asked, requests, now) }

  var numbers = List<Int>()
  var earliest: Moment? = none
  for done, made in requests {
    invariant match earliest {
      some(due) => is_right(
        Asked { gap, due, is_overdue: now > due, requests: numbers },
        requests[..done],
        now,
      )
      none => numbers.is_empty() and not is_requested(requests[..done], gap)
    }

    if not coverages[done].has(gap) { continue }
    numbers.push(made.number)
    earliest = min(made.request.due, earliest else made.request.due)
  }

  due = try earliest
  Asked { gap, due, is_overdue: now > due, requests: numbers }
}
