// Groups a boat's timeline into trips, and says which reports it owes.
import ../share/steps { Gap, Span, Standing, Step, steps_in_trip }
import ./logbook { Excuse, Logbook, OpenExcuse }
import ./logbook_spec { is_sound, standing_excuses, standing_reports }
import ./timeline { CheckIn, Slot }
import ./timeline_spec { have_own_times }
import ./trips_spec {
  are_trips_of, await_one_at_most, has_reached, have_bounded_gaps, is_excused_by, is_hole_in,
  is_stage_at, lay_out, lists, missing_in, shows,
}

// What's known about one step of a trip.
pub type Stage =
  | reported(CheckIn)
  | missing(Gap)  // A later report shows that it was skipped.
  | awaited(Gap)  // It comes next, and may not have happened yet.
  | excused(gap: Gap, entry: Int)
  | ahead(Step)

// A boat's trips are numbered from 1, and each has a stage for every step.
pub data Trip { number: Int, stages: List<Stage> }

pub fn trips_in(book: Logbook) -> List<Trip> {
  claim if is_sound(book) {
    are_trips_of(result, standing_reports(book), standing_excuses(book))
  }

  claim await_one_at_most(result)

  trips_of(book.check_ins(), book.excuses())
}

pub fn trips_of(check_ins: [CheckIn], excuses: [OpenExcuse]) -> List<Trip> {
  claim if have_own_times(check_ins) { are_trips_of(result, check_ins, excuses) }
  claim await_one_at_most(result)
  claim lay_out(result, timeline.slots_of(check_ins), excuses)

  slots = timeline.slots_of(check_ins)
  trips = List.filled_by(slots.size.ceil_div(steps_in_trip), t => trip_at(slots, excuses, t))
  prove if have_own_times(check_ins) { are_trips_of(trips, check_ins, excuses) } by {
    trips_spec.layout_gives_the_trips(trips, slots, check_ins, excuses)
  }

  proof trips_spec.layout_awaits_one_at_most(trips, slots, excuses)
  trips
}

fn trip_at(slots: [Slot], excuses: [OpenExcuse], t: Int) -> Trip {
  proved require 0 <= 4 * t < slots.size
  claim result.number == t + 1 and result.stages.size == 4
  claim every s in 0..4 { is_stage_at(slots, excuses, t, s, result.stages[s]) }

  chunk = slots[t * steps_in_trip..min((t + 1) * steps_in_trip, slots.size)]
  prove every number: Int {
    (any slot in chunk { slot.check_in()?.number == number })
      == (any place in 4 * t..4 * t + 4 { trips_spec.report_at(slots, place)?.number == number })
  }

  stages = Step.all.map(step => with_excuse(stage_of(chunk, step), chunk, excuses))
  Trip { number: t + 1, stages }
}

// Only the latest trip can have fewer slots than steps, and its last slot is a report.
fn stage_of(slots: [Slot], step: Step) -> Stage {
  match slots.get(Int(step)) {
    some(:reported(check_in)) => :reported(check_in)
    some(:missing(gap)) => :missing(gap)
    none if Int(step) > slots.size => :ahead(step)
    none => :awaited(Gap { step, span: Span { after: slots.last()?.check_in()?.at, before: none } })
  }
}

fn with_excuse(stage: Stage, slots: [Slot], excuses: [OpenExcuse]) -> Stage {
  // An excuse never hides a report, covers another step or gives a gap a time.
  claim if stage.open_gap() is some(gap)
      and (any given in excuses { applies(given.excuse, gap, slots) }) {
    result is :excused(same, by)
      and same == gap
      and (any given in excuses { given.number == by and applies(given.excuse, gap, slots) })
  } else {
    result == stage
  }

  gap = stage.open_gap() else return stage
  for given in excuses {
    if applies(given.excuse, gap, slots) { return :excused(gap, given.number) }
  }

  stage
}

// An excuse has to be for this trip, and for a time that the clerk was looking at.
fn applies(excuse: Excuse, gap: Gap, slots: [Slot]) -> Bool {
  excuse.gap.step == gap.step
    and excuse.gap.span.overlaps(gap.span)
    and gap.can_be_excused()
    and slots.any(slot => slot.check_in()?.number == excuse.beside)
}

// The gap, if this step could still be reported or excused.
pub fn Stage.open_gap(self) -> Gap? {
  match self {
    :missing(gap) | :awaited(gap) => gap
    else => none
  }
}

pub fn Trip.stage(self, step: Step) -> Stage { @stages[Int(step)] }

pub fn Trip.check_ins(self) -> List<CheckIn> {
  @stages.filter_map(stage => if stage is :reported(check_in) { some(check_in) } else { none })
}

// The trip's last report before `step`, or else its first one after it.
pub fn Trip.report_nearest(self, step: Step) -> CheckIn {
  claim @stages.has(:reported(result))

  reports = @check_ins()
  reports.last_where(it => Int(it.step) < Int(step)) else reports[0]
}

// Where this trip leaves its boat.
pub fn Trip.standing(self) -> Standing {
  if @stage(Step.unloading) is :reported(_) | :excused(_, _) { return :in_port }
  @report_nearest(:unloading).step.leads_to()
}

// A gap, and the number of one excuse that covers it.
pub data ExcuseInForce { gap: Gap, number: Int }

pub fn excuses_in_force(book: Logbook) -> List<ExcuseInForce> {
  claim every gap: Gap {
    every number: Int {
      if is_sound(book) {
        result.has(ExcuseInForce { gap, number })
          == is_excused_by(standing_reports(book), standing_excuses(book), gap, number)
      }
    }
  }

  (trips, excuses) = (trips_in(book), book.excuses())
  prove every gap: Gap {
    every number: Int {
      if is_sound(book) {
        (any trip in trips { trips_spec.is_excused_on(trip, excuses, gap, number) })
          == is_excused_by(standing_reports(book), excuses, gap, number)
      }
    }
  } by {
    if is_sound(book) {
      trips_spec.excuses_go_by_trip(trips, standing_reports(book), excuses, gap, number)
    }
  }

  excuses_in(trips, excuses)
}

fn excuses_in(trips: [Trip], excuses: [OpenExcuse]) -> List<ExcuseInForce> {
  claim every gap: Gap {
    every number: Int {
      result.has(ExcuseInForce { gap, number })
        == (any trip in trips { trips_spec.is_excused_on(trip, excuses, gap, number) })
    }
  }

  trips.flat_map(trip => excuses_on(trip, excuses))
}

// A stage names only one excuse, but a withdrawal that joins two trips can bring it another.
fn excuses_on(trip: Trip, excuses: [OpenExcuse]) -> List<ExcuseInForce> {
  claim every gap: Gap {
    every number: Int {
      result.has(ExcuseInForce { gap, number })
        == trips_spec.is_excused_on(trip, excuses, gap, number)
    }
  }

  reported = trip.check_ins().map(check_in => Slot.reported(check_in))
  trip.stages.flat_map(stage => {
    :excused(gap, _) = stage else return []
    covering = excuses.filter(it => applies(it.excuse, gap, reported))
    covering.map(it => ExcuseInForce { gap, number: it.number })
  })
}

// The reports that are owed, oldest first.
pub fn owed_in(trips: [Trip]) -> List<Gap> {
  claim result == trips.flat_map(trip => missing_in(trip.stages))
  claim every gap: Gap { result.has(gap) == shows(trips, :missing(gap)) }

  var owed = List<Gap>()
  for trip in trips {
    for stage in trip.stages {
      if stage is :missing(gap) { owed.push(gap) }
    }
  }

  owed
}

// Two reports in a row, and those that are owed between them.
pub data Hole { previous: CheckIn?, next: CheckIn, gaps: List<Gap> }

pub fn holes_in(trips: [Trip]) -> List<Hole> {
  // Every missing step is listed once, in the same order as by owed_in, and nothing else is.
  claim if have_bounded_gaps(trips) {
    result.flat_map(hole => hole.gaps) == trips.flat_map(trip => missing_in(trip.stages))
  }

  claim every gap: Gap {
    if have_bounded_gaps(trips) { lists(result, gap) == shows(trips, :missing(gap)) }
  }

  // Each is listed between the two reports that give it its span.
  claim if have_bounded_gaps(trips) {
    every hole in result { is_hole_in(trips, hole) }
  }

  spec is_bounded = have_bounded_gaps(trips)
  var holes = List<Hole>(), gaps = List<Gap>()
  var previous: CheckIn? = none
  for t, trip in trips {
    invariant holes.flat_map(hole => hole.gaps) + gaps
      == trips[..t].flat_map(it => missing_in(it.stages))
    invariant if is_bounded { has_reached(trips, 4 * t, holes, previous, gaps) }

    for s, stage in trip.stages {
      // Each gap so far is in a hole, or is waiting for the report that will close one.
      invariant holes.flat_map(hole => hole.gaps) + gaps
        == trips[..t].flat_map(it => missing_in(it.stages)) + missing_in(trip.stages[..s])
      invariant if is_bounded { has_reached(trips, 4 * t + s, holes, previous, gaps) }

      if stage is :missing(gap) { gaps.push(gap) }
      :reported(next) = stage else continue
      if not gaps.is_empty() {
        holes.push(Hole { previous, next, gaps: replace(edit gaps, []) })
      }

      previous = next
    }
  }

  // The last report has closed the last hole.
  prove if is_bounded { gaps.size == 0 } by {
    prove trips_spec.first_from(trips, 4 * trips.size) is none
    prove if gaps.size > 0 { trips_spec.is_span_at(trips, 4 * trips.size, gaps[0].span) }
  }

  prove if is_bounded {
    holes.flat_map(hole => hole.gaps) == trips.flat_map(trip => missing_in(trip.stages))
  }

  prove every gap: Gap {
    if is_bounded { lists(holes, gap) == shows(trips, :missing(gap)) }
  } by {
    if is_bounded { trips_spec.holes_list_the_missing(trips, holes, gap) }
  }

  holes
}
