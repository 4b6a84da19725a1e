// Groups a boat's timeline into trips, and says which reports it owes.
import ../share/steps { Gap, Span, Standing, Step, steps_in_trip }
import ./logbook { Excuse, Logbook }
import ./timeline { CheckIn, Slot }

// What's known about one step of a trip.
pub type Stage =
  | reported(CheckIn)
  | missing(Gap)  // A later report shows that it was skipped.
  | awaited(Gap)  // It comes next, and may not have happened yet.
  | excused(gap: Gap, entry: Int)
  | ahead(Step)

// A boat's trips are numbered from 1, and each has a stage for every step.
pub data Trip { number: Int, stages: List<Stage> }

pub fn trips_in(book: Logbook) -> List<Trip> { trips_of(book.check_ins(), book.excuses()) }

fn trips_of(check_ins: [CheckIn], excuses: [(Int, Excuse)]) -> List<Trip> {
  slots = timeline.slots_of(check_ins)
  var trips = List<Trip>()
  for chunk in slots.chunks(steps_in_trip) {
    stages = Step.all.map(step => with_excuse(stage_of(chunk, step), chunk, excuses))
    trips.push(Trip { number: trips.size + 1, stages })
  }

  trips
}

// Only the latest trip can have fewer slots than steps, and its last slot is a report.
fn stage_of(slots: [Slot], step: Step) -> Stage {
  match slots.get(Int(step)) {
    some(:reported(check_in)) => :reported(check_in)
    some(:missing(gap)) => :missing(gap)
    none if Int(step) > slots.size => :ahead(step)
    none => :awaited(Gap { step, span: Span { after: slots.last()?.check_in()?.at, before: none } })
  }
}

// An excuse has to be for this trip, and for a time that the clerk was looking at.
fn with_excuse(stage: Stage, slots: [Slot], excuses: [(Int, Excuse)]) -> Stage {
  // An excuse never hides a report, covers another step or gives a gap a time.
  claim result == stage
    or (result is :excused(same, by)
      and stage.open_gap() == same
      and excuses.any(((number, excuse)) => number == by and excuse.gap.step == same.step))

  gap = stage.open_gap() else return stage
  for (number, excuse) in excuses {
    if excuse.gap.step == gap.step
        and excuse.gap.span.overlaps(gap.span)
        and gap.can_be_excused()
        and slots.any(slot => slot.check_in()?.number == excuse.beside) {
      return :excused(gap, number)
    }
  }

  stage
}

// The gap, if this step could still be reported or excused.
pub fn Stage.open_gap(self) -> Gap? {
  match self {
    :missing(gap) | :awaited(gap) => gap
    else => none
  }
}

pub fn Trip.stage(self, step: Step) -> Stage { @stages[Int(step)] }

pub fn Trip.check_ins(self) -> List<CheckIn> {
  @stages.filter_map(stage => if stage is :reported(check_in) { some(check_in) } else { none })
}

// The trip's last report before `step`, or else its first one after it.
pub fn Trip.report_nearest(self, step: Step) -> CheckIn {
  reports = @check_ins()
  reports.last_where(it => Int(it.step) < Int(step)) else reports[0]
}

// Where this trip leaves its boat.
pub fn Trip.standing(self) -> Standing {
  if @stage(Step.unloading) is :reported(_) | :excused(_, _) { return :in_port }
  @report_nearest(:unloading).step.leads_to()
}

// The numbers of the excuses that cover a step.
pub fn excuses_in_force(trips: [Trip]) -> Set<Int> {
  Set.of(trips.flat_map(trip => trip.stages.filter_map(stage => if stage is :excused(_, number) {
    some(number)
  } else {
    none
  })))
}

// Two reports in a row, and those that are owed between them.
pub data Hole { previous: CheckIn?, next: CheckIn, gaps: List<Gap> }

pub fn holes_in(trips: [Trip]) -> List<Hole> {
  var holes = List<Hole>(), gaps = List<Gap>()
  var previous: CheckIn? = none
  for trip in trips {
    for stage in trip.stages {
      if stage is :missing(gap) { gaps.push(gap) }
      :reported(next) = stage else continue
      if not gaps.is_empty() {
        holes.push(Hole { previous, next, gaps: replace(edit gaps, []) })
      }

      previous = next
    }
  }

  holes
}

// What filing a report would do.
pub type Effect =
  | follows  // It's simply the next step.
  | fills(trip: Int)
  | replaces_excuse(trip: Int)
  | leaves_missing(List<Step>)

pub fn effect_of(book: Logbook, step: Step, at: Moment) -> Effect {
  (check_ins, excuses) = (book.check_ins(), book.excuses())
  added = CheckIn { number: book.entries.size + 1, step, at }
  (before, after) = (trips_of(check_ins, excuses), trips_of(check_ins + [added], excuses))

  // This comes first, since even a report that fills a gap can make another step's excuse lapse.
  opened = Step.all.filter(other => times_missing(after, other) > times_missing(before, other))
  if not opened.is_empty() { return :leaves_missing(opened) }
  for trip in before {
    match trip.stage(step) {
      :missing(gap) if gap.span.has(at) => return :fills(trip.number)
      :excused(gap, _) if gap.span.has(at) => return :replaces_excuse(trip.number)
      else => {}
    }
  }

  :follows
}

fn times_missing(trips: [Trip], step: Step) -> Int {
  trips.count(trip => trip.stage(step) is :missing(_))
}
