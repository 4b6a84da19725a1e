// What it means for a trip to be in doubt. None of this runs.
import ./doubts { Doubt }
import ./logbook { Excuse, Logbook, OpenExcuse }
import ./logbook_spec { standing_excuses }
import ./shown_entries { ShownDoubt }
import ./trips { Trip, trips_in }

// The excuse is of an unloading, and the trip has the report that it goes with.
pub spec fn excuses_unloading_of(trip: Trip, excuse: Excuse) -> Bool {
  excuse.gap.step is :unloading
    and (any stage in trip.stages {
      stage is :reported(report) and report.number == excuse.beside
    })
}

pub spec fn is_in_doubt(trip: Trip, excuses: [OpenExcuse]) -> Bool {
  (any stage in trip.stages { stage is :reported(report) and report.step is :unloading })
    and (any given in excuses { excuses_unloading_of(trip, given.excuse) })
}

pub spec fn trips_in_doubt(book: Logbook) -> [Trip] {
  trips_in(book).filter(trip => is_in_doubt(trip, standing_excuses(book)))
}

// The doubt gives the trip's number, its unloading's time, and just the excuses of its unloading.
pub spec fn is_doubt_of(doubt: Doubt, trip: Trip, excuses: [OpenExcuse]) -> Bool {
  doubt.trip == trip.number
    and (any stage in trip.stages {
      stage is :reported(report) and report.step is :unloading and report.at == doubt.unloaded_at
    })
    and (every number: Int {
      doubt.excuses.has(number) == (any given in excuses {
        given.number == number and excuses_unloading_of(trip, given.excuse)
      })
    })
}

// There's one for each trip in doubt, in order, and no other.
pub spec fn are_doubts_of(found: [Doubt], all_trips: [Trip], excuses: [OpenExcuse]) -> Bool {
  doubtful = all_trips.filter(trip => is_in_doubt(trip, excuses))
  found.size == doubtful.size
    and (every i, doubt in found { is_doubt_of(doubt, doubtful[i], excuses) })
}

// The same, for what the page is sent.
pub spec fn show_what_is_in_doubt(shown: [ShownDoubt], all_trips: [Trip], book: Logbook) -> Bool {
  are_doubts_of(shown.map(doubt_behind), all_trips, standing_excuses(book))
}

pub spec fn doubt_behind(shown: ShownDoubt) -> Doubt {
  Doubt {
    trip: shown.trip,
    unloaded_at: shown.unloaded_at,
    excuses: shown.excuses.map(it => it.signature.number),
  }
}
