// Finds the trips whose unloading was both excused and reported. Either the excuse was wrong, or
// the unloading is another trip's only report, and the reports can't settle which.
import ./doubts_spec { are_doubts_of, is_doubt_of, is_in_doubt }
import ./logbook { Excuse }
import ./trips { Trip }
import ./trips_spec { are_whole }

// `trip` and `excuses` are their numbers.
pub data Doubt { trip: Int, unloaded_at: Moment, excuses: List<Int> }

pub fn doubts_in(all_trips: [Trip], excuses: [(Int, Excuse)]) -> List<Doubt> {
  claim if are_whole(all_trips) { are_doubts_of(result, all_trips, excuses) }

  of_unloadings = excuses.filter(it => it.1.gap.step is :unloading)

  // Most trips have no excuse, and this saves going through the excuses for each of those.
  beside = Set.of(of_unloadings.map(it => it.1.beside))
  var found = List<Doubt>()
  for trip in all_trips {
    :reported(unloading) = trip.stage(:unloading) else continue
    if not trip.stages.any(it => it is :reported(report) and beside.has(report.number)) { continue }
    own = trip.check_ins()
    overruled = of_unloadings.filter(it => own.any(report => report.number == it.1.beside))
    found.push(Doubt {
      trip: trip.number,
      unloaded_at: unloading.at,
      excuses: overruled.map(it => it.0),
    })
  }

  found
}
