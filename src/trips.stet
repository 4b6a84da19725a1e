// Groups a boat's timeline into trips, and says which reports it owes.
import ../share/steps { Gap, Span, Step, steps_in_trip }
import ./logbook { Logbook }
import ./timeline { CheckIn, Slot }

// What's known about one step of a trip.
pub type Stage =
  | reported(CheckIn)
  | missing(Gap)  // A later report shows that it was skipped.
  | awaited(Gap)  // It comes next, and may not have happened yet.
  | ahead(Step)

// A boat's trips are numbered from 1, and each has a stage for every step.
pub data Trip { number: Int, stages: List<Stage> }

pub fn trips_in(book: Logbook) -> List<Trip> { trips_of(book.check_ins()) }

fn trips_of(check_ins: [CheckIn]) -> List<Trip> {
  slots = timeline.slots_of(check_ins)
  var trips = List<Trip>()
  for chunk in slots.chunks(steps_in_trip) {
    stages = Step.all.map(step => stage_of(chunk, step))
    trips.push(Trip { number: trips.size + 1, stages })
  }

  trips
}

// Only the latest trip can have fewer slots than steps, and its last slot is a report.
fn stage_of(slots: [Slot], step: Step) -> Stage {
  match slots.get(Int(step)) {
    some(:reported(check_in)) => :reported(check_in)
    some(:missing(gap)) => :missing(gap)
    none if Int(step) > slots.size => :ahead(step)
    none => :awaited(Gap { step, span: Span { after: slots.last()?.check_in()?.at, before: none } })
  }
}

// Two reports in a row, and those that are owed between them.
pub data Hole { previous: CheckIn?, next: CheckIn, gaps: List<Gap> }

pub fn holes_in(trips: [Trip]) -> List<Hole> {
  var holes = List<Hole>(), gaps = List<Gap>()
  var previous: CheckIn? = none
  for trip in trips {
    for stage in trip.stages {
      if stage is :missing(gap) { gaps.push(gap) }
      :reported(next) = stage else continue
      if not gaps.is_empty() {
        holes.push(Hole { previous, next, gaps: replace(edit gaps, []) })
      }

      previous = next
    }
  }

  holes
}

pub fn Trip.check_ins(self) -> List<CheckIn> {
  @stages.filter_map(stage => if stage is :reported(check_in) { some(check_in) } else { none })
}

// What filing a report would do.
pub type Effect =
  | follows  // It's simply the next step.
  | fills(trip: Int)
  | leaves_missing(List<Step>)

pub fn effect_of(book: Logbook, step: Step, at: Moment) -> Effect {
  before = trips_in(book)
  for trip in before {
    if trip.stages[Int(step)] is :missing(gap) and gap.span.has(at) { return :fills(trip.number) }
  }

  after = trips_of(book.check_ins() + [CheckIn { number: book.entries.size + 1, step, at }])
  opened = Step.all.filter(other => times_missing(after, other) > times_missing(before, other))
  if opened.is_empty() { :follows } else { :leaves_missing(opened) }
}

fn times_missing(trips: [Trip], step: Step) -> Int {
  trips.count(trip => trip.stages[Int(step)] is :missing(_))
}
