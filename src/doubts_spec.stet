// What it means for a trip to be in doubt. None of this runs.
import ./logbook { Excuse, Logbook }
import ./logbook_spec { standing_excuses }
import ./trips { Trip, trips_in }

// The excuse is of an unloading, and the trip has the report that it goes with.
pub spec fn excuses_unloading_of(trip: Trip, excuse: Excuse) -> Bool {
  excuse.gap.step is :unloading
    and (any stage in trip.stages { stage is :reported(report) and report.number == excuse.beside })
}

pub spec fn is_in_doubt(trip: Trip, excuses: [(Int, Excuse)]) -> Bool {
  (any stage in trip.stages { stage is :reported(report) and report.step is :unloading })
    and (any standing in excuses { excuses_unloading_of(trip, standing.1) })
}

pub spec fn trips_in_doubt(book: Logbook) -> [Trip] {
  trips_in(book).filter(trip => is_in_doubt(trip, standing_excuses(book)))
}
