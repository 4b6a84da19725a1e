// Finds the trips whose unloading was both excused and reported. Either the excuse was wrong, or
// the unloading is another trip's only report, and the reports can't settle which.
import ./doubts_spec { are_doubts_of, is_doubt_of, is_in_doubt }
import ./logbook { OpenExcuse }
import ./trips { Trip }

// `trip` and `excuses` are their numbers.
pub data Doubt { trip: Int, unloaded_at: Moment, excuses: List<Int> }

pub fn doubts_in(all_trips: [Trip], excuses: [OpenExcuse]) -> List<Doubt> {
  claim are_doubts_of(result, all_trips, excuses)

  // Most trips have no excuse, and this saves going through the excuses for each of those.
  beside = Set.of(excuses.map(it => it.excuse.beside))
  var found = List<Doubt>()
  for done, trip in all_trips {
    invariant are_doubts_of(found, all_trips[..done], excuses)

    if not trip.stages.any(it => it is :reported(report) and beside.has(report.number)) { continue }
    if doubt_of(trip, excuses) is some(doubt) { found.push(doubt) }
  }

  found
}

fn doubt_of(trip: Trip, excuses: [OpenExcuse]) -> Doubt? {
  claim (result is not none) == is_in_doubt(trip, excuses)
  claim if result is some(doubt) { is_doubt_of(doubt, trip, excuses) }

  own = trip.check_ins()
  unloading = try own.first_where(it => it.step is :unloading)
  overruled = excuses.filter(it => {
    it.excuse.gap.step is :unloading and own.any(report => report.number == it.excuse.beside)
  })

  if overruled.is_empty() { return none }
  Doubt { trip: trip.number, unloaded_at: unloading.at, excuses: overruled.map(it => it.number) }
}
