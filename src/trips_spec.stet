// What the trips have to show, going by the reports and the excuses that stand. Like those in
// timeline_spec.stet, these definitions sort nothing and cut nothing up. None of this runs.
part proofs/trip_lemmas

import ../share/steps { Gap, Span, Step }
import ./logbook { Excuse, Logbook, OpenExcuse }
import ./logbook_spec { standing_excuses, standing_reports }
import ./timeline { CheckIn, Slot }
import ./timeline_spec { are_in_order, go_round, is_chained, is_timeline_of, was_skipped }
import ./trips { Hole, Stage, Trip }

// ## What's owed and what's excused

// The step after the latest report, unless that ended a trip.
pub spec fn comes_next(check_ins: [CheckIn], gap: Gap) -> Bool {
  gap.span.before is none
    and (any latest in check_ins {
      gap.span.after == latest.at
        and Int(gap.step) == Int(latest.step) + 1
        and (every other in check_ins { other.at <= latest.at })
    })
}

// From the report to the gap, or from the gap to the report, the steps only ever go forward.
pub spec fn is_on_trip(check_ins: [CheckIn], report: CheckIn, gap: Gap) -> Bool {
  (gap.span.after is some(after)
      and report.at <= after
      and go_forward(check_ins, report.at, after, -1, Int(gap.step)))
    or (gap.span.before is some(before)
      and before <= report.at
      and go_forward(check_ins, before, report.at, Int(gap.step), 4))
}

// Each report from `from` through `until` has a later step than the last, between `low` and `high`.
pub spec fn go_forward(
  check_ins: [CheckIn],
  from: Moment,
  until: Moment,
  low: Int,
  high: Int,
) -> Bool {
  every a in check_ins {
    if from <= a.at <= until {
      low < Int(a.step) < high
        and (every b in check_ins {
          if a.at < b.at <= until { Int(a.step) < Int(b.step) }
        })
    }
  }
}

pub spec fn share_time(a: Span, b: Span) -> Bool {
  (a.before is not some(end) or b.after is not some(start) or start < end)
    and (b.before is not some(end) or a.after is not some(start) or start < end)
}

// The excuse is for this step of this trip, and for a time that the clerk was looking at.
pub spec fn covers(check_ins: [CheckIn], excuse: Excuse, gap: Gap) -> Bool {
  excuse.gap.step == gap.step
    and share_time(excuse.gap.span, gap.span)
    and (gap.span.before is not none or gap.step is :unloading)
    and (any report in check_ins {
      report.number == excuse.beside and is_on_trip(check_ins, report, gap)
    })
}

pub spec fn is_covered(check_ins: [CheckIn], excuses: [OpenExcuse], gap: Gap) -> Bool {
  any given in excuses { covers(check_ins, given.excuse, gap) }
}

pub spec fn is_owed(check_ins: [CheckIn], excuses: [OpenExcuse], gap: Gap) -> Bool {
  was_skipped(check_ins, gap) and not is_covered(check_ins, excuses, gap)
}

pub spec fn is_excused(check_ins: [CheckIn], excuses: [OpenExcuse], gap: Gap) -> Bool {
  (was_skipped(check_ins, gap) or comes_next(check_ins, gap))
    and is_covered(check_ins, excuses, gap)
}

pub spec fn is_excused_by(
  check_ins: [CheckIn],
  excuses: [OpenExcuse],
  gap: Gap,
  number: Int,
) -> Bool {
  (was_skipped(check_ins, gap) or comes_next(check_ins, gap))
    and (any given in excuses {
      given.number == number and covers(check_ins, given.excuse, gap)
    })
}

// ## What the trips show

pub spec fn are_trips_of(trips: [Trip], check_ins: [CheckIn], excuses: [OpenExcuse]) -> Bool {
  show_just(trips, check_ins, excuses)
    and are_whole(trips)
    and are_in_sequence(trips)
    and have_bounded_gaps(trips)
    and group_rightly(trips, check_ins)
    and name_their_excuses(trips, check_ins, excuses)
}

pub spec fn shows(trips: [Trip], stage: Stage) -> Bool {
  any t in 0..trips.size {
    any s in 0..trips[t].stages.size { trips[t].stages[s] == stage }
  }
}

// They show each report that stands, each gap that's owed or excused, and the step that comes next.
pub spec fn show_just(trips: [Trip], check_ins: [CheckIn], excuses: [OpenExcuse]) -> Bool {
  (every report: CheckIn { shows(trips, :reported(report)) == check_ins.has(report) })
    and (every gap: Gap {
      shows(trips, :missing(gap)) == is_owed(check_ins, excuses, gap)
    })
    and (every gap: Gap {
      (any number: Int { shows(trips, :excused(gap, number)) })
        == is_excused(check_ins, excuses, gap)
    })
    and (every gap: Gap {
      shows(trips, :awaited(gap))
        == (comes_next(check_ins, gap) and not is_covered(check_ins, excuses, gap))
    })
}

// Only the latest trip can be waiting for a report, and only for one.
pub spec fn await_one_at_most(trips: [Trip]) -> Bool {
  (every gap: Gap {
    if shows(trips, :awaited(gap)) {
      trips.last() is some(last) and last.stages.has(:awaited(gap))
    }
  })
    and (every a: Gap {
      every b: Gap {
        if shows(trips, :awaited(a)) and shows(trips, :awaited(b)) { a == b }
      }
    })
}

// A stage's place counts from the first trip's departure.
pub spec fn stage_at(trips: [Trip], place: Int) -> Stage? {
  if place < 0 { none } else { (try trips.get(place / 4)).stages.get(place % 4) }
}

pub spec fn step_of(stage: Stage) -> Step {
  match stage {
    :reported(report) => report.step
    :missing(gap) | :awaited(gap) | :excused(gap, _) => gap.step
    :ahead(step) => step
  }
}

pub spec fn gap_of(stage: Stage?) -> Gap? {
  if stage is some(:missing(gap) | :awaited(gap) | :excused(gap, _)) { gap } else { none }
}

// The trips are numbered from 1, and each has the four steps in order, and at least one report.
pub spec fn are_whole(trips: [Trip]) -> Bool {
  every t in 0..trips.size {
    trips[t].number == t + 1
      and trips[t].stages.size == 4
      and (every s in 0..4 { Int(step_of(trips[t].stages[s])) == s })
      and (any s in 0..4 { trips[t].stages[s] is :reported(_) })
  }
}

// Of two stages, the first is the earlier, so no report or gap is shown twice.
pub spec fn comes_before(first: Stage?, second: Stage?) -> Bool {
  match (first, second) {
    (some(:reported(a)), some(:reported(b))) => a.at < b.at
    (some(:reported(a)), _) =>
      gap_of(second) is not some(gap) or (gap.span.after is some(after) and a.at <= after)
    (_, some(:reported(b))) => gap_of(first)?.span.before is some(before) and before <= b.at
    else => gap_of(first) is none or gap_of(first) != gap_of(second)
  }
}

pub spec fn are_in_sequence(trips: [Trip]) -> Bool {
  every j in 0..4 * trips.size {
    every i in 0..j { comes_before(stage_at(trips, i), stage_at(trips, j)) }
  }
}

// A gap is shown in the same trip as just those reports that are on its trip.
pub spec fn group_rightly(trips: [Trip], check_ins: [CheckIn]) -> Bool {
  every i in 0..4 * trips.size {
    every j in 0..4 * trips.size {
      if stage_at(trips, i) is some(:reported(report)) and gap_of(stage_at(trips, j)) is some(gap) {
        is_on_trip(check_ins, report, gap) == (i / 4 == j / 4)
      }
    }
  }
}

// An excused step has the number of an excuse that covers it.
pub spec fn name_their_excuses(trips: [Trip], check_ins: [CheckIn], excuses: [OpenExcuse]) -> Bool {
  every place in 0..4 * trips.size {
    if stage_at(trips, place) is some(:excused(gap, number)) {
      any given in excuses {
        given.number == number and covers(check_ins, given.excuse, gap)
      }
    }
  }
}

// As `covers`, for a gap that this trip shows.
pub spec fn covers_on(trip: Trip, excuse: Excuse, gap: Gap) -> Bool {
  excuse.gap.step == gap.step
    and share_time(excuse.gap.span, gap.span)
    and (gap.span.before is not none or gap.step is :unloading)
    and (any stage in trip.stages {
      stage is :reported(report) and report.number == excuse.beside
    })
}

pub spec fn is_excused_on(trip: Trip, excuses: [OpenExcuse], gap: Gap, number: Int) -> Bool {
  (any stage in trip.stages { stage is :excused(shown, _) and shown == gap })
    and (any given in excuses {
      given.number == number and covers_on(trip, given.excuse, gap)
    })
}

// ## The list of what's owed

pub spec fn owes(book: Logbook, gap: Gap) -> Bool {
  is_owed(standing_reports(book), standing_excuses(book), gap)
}

pub spec fn lists(holes: [Hole], gap: Gap) -> Bool {
  any hole in holes { hole.gaps.has(gap) }
}

pub spec fn list_what_is_owed(holes: [Hole], book: Logbook) -> Bool {
  every gap: Gap { lists(holes, gap) == owes(book, gap) }
}

pub spec fn missing_in(stages: [Stage]) -> [Gap] {
  stages.flat_map(stage => if stage is :missing(gap) { [gap] } else { [] })
}

pub spec fn is_hole_in(trips: [Trip], hole: Hole) -> Bool {
  hole.gaps.size > 0
    and shows(trips, :reported(hole.next))
    and (hole.previous is not some(previous) or shows(trips, :reported(previous)))
    and (every gap in hole.gaps {
      gap.span == Span { after: hole.previous?.at, before: hole.next.at }
    })
}

pub spec fn last_before(trips: [Trip], place: Int) -> CheckIn? {
  if place <= 0 { return none }
  if stage_at(trips, place - 1) is some(:reported(report)) {
    report
  } else {
    last_before(trips, place - 1)
  }
}

pub spec fn first_from(trips: [Trip], place: Int) -> CheckIn? {
  decreases 4 * trips.size - place

  if place >= 4 * trips.size { return none }
  if stage_at(trips, place) is some(:reported(report)) {
    report
  } else {
    first_from(trips, place + 1)
  }
}

pub spec fn is_span_at(trips: [Trip], place: Int, span: Span) -> Bool {
  first_from(trips, place) is some(next)
    and span == Span { after: last_before(trips, place)?.at, before: next.at }
}

// Each missing step's span runs from the last report that's shown before it to the first after it.
pub spec fn have_bounded_gaps(trips: [Trip]) -> Bool {
  (every trip in trips { trip.stages.size == 4 })
    and (every place in 0..4 * trips.size {
      if stage_at(trips, place) is some(:missing(gap)) { is_span_at(trips, place, gap.span) }
    })
}

// What holes_in has found by the time that it gets to `place`.
pub spec fn has_reached(
  trips: [Trip],
  place: Int,
  holes: [Hole],
  previous: CheckIn?,
  gaps: [Gap],
) -> Bool {
  previous == last_before(trips, place)
    and (previous is not some(report) or shows(trips, :reported(report)))
    and (every gap in gaps { is_span_at(trips, place, gap.span) })
    and (every hole in holes { is_hole_in(trips, hole) })
}

// ## The same, slot by slot

// The gap at this place in the timeline, or the step that comes next if that's just past its end.
pub spec fn gap_at(slots: [Slot], place: Int) -> Gap? {
  if place == slots.size and place % 4 != 0 {
    Gap {
      step: Step.all[place % 4],
      span: Span { after: slots[place - 1].check_in()?.at, before: none },
    }
  } else if 0 <= place < slots.size and slots[place] is :missing(gap) {
    gap
  } else {
    none
  }
}

pub spec fn report_at(slots: [Slot], place: Int) -> CheckIn? {
  if 0 <= place < slots.size and slots[place] is :reported(report) { report } else { none }
}

// As `covers`, for a gap in the trip that has index t.
pub spec fn covers_in(slots: [Slot], t: Int, excuse: Excuse, gap: Gap) -> Bool {
  excuse.gap.step == gap.step
    and share_time(excuse.gap.span, gap.span)
    and (gap.span.before is not none or gap.step is :unloading)
    and (any place in 4 * t..4 * t + 4 { report_at(slots, place)?.number == excuse.beside })
}

pub spec fn is_stage_at(
  slots: [Slot],
  excuses: [OpenExcuse],
  t: Int,
  s: Int,
  stage: Stage,
) -> Bool {
  place = 4 * t + s
  match stage {
    :reported(report) => report_at(slots, place) == report
    :missing(gap) | :awaited(gap) => gap_at(slots, place) == gap
      and (stage is :missing(_)) == (place < slots.size)
      and (every given in excuses { not covers_in(slots, t, given.excuse, gap) })
    :excused(gap, number) => gap_at(slots, place) == gap
      and (any given in excuses {
        given.number == number and covers_in(slots, t, given.excuse, gap)
      })
    :ahead(step) => place > slots.size and Int(step) == s
  }
}

// The trips are the slots, four at a time.
pub spec fn lay_out(trips: [Trip], slots: [Slot], excuses: [OpenExcuse]) -> Bool {
  slots.size <= 4 * trips.size < slots.size + 4
    and (every t in 0..trips.size {
      trips[t].number == t + 1
        and trips[t].stages.size == 4
        and (every s in 0..4 { is_stage_at(slots, excuses, t, s, trips[t].stages[s]) })
    })
}
