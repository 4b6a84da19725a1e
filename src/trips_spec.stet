// What the trips have to show, going by the reports and the excuses that stand. Like those in
// timeline_spec.stet, these definitions sort nothing and cut nothing up. None of this runs.
part proofs/trip_lemmas

import ../share/steps { Gap, Span, Step }
import ./logbook { Excuse }
import ./timeline { CheckIn, Slot }
import ./timeline_spec { are_in_order, bounds, go_round, is_chained, is_timeline_of, was_skipped }
import ./trips { Stage, Trip }

// ## What's owed and what's excused

// The step after the latest report, unless that ended a trip.
pub spec fn comes_next(check_ins: [CheckIn], gap: Gap) -> Bool {
  gap.span.before is none
    and (any latest in check_ins {
      gap.span.after == latest.at
        and Int(gap.step) == Int(latest.step) + 1
        and (every other in check_ins { other.at <= latest.at })
    })
}

// From the report to the gap, or from the gap to the report, the steps only ever go forward.
pub spec fn is_on_trip(check_ins: [CheckIn], report: CheckIn, gap: Gap) -> Bool {
  (gap.span.after is some(after)
      and report.at <= after
      and go_forward(check_ins, report.at, after, -1, Int(gap.step)))
    or (gap.span.before is some(before)
      and before <= report.at
      and go_forward(check_ins, before, report.at, Int(gap.step), 4))
}

// Each report from `from` through `until` has a later step than the last, between `low` and `high`.
pub spec fn go_forward(
  check_ins: [CheckIn],
  from: Moment,
  until: Moment,
  low: Int,
  high: Int,
) -> Bool {
  every a in check_ins {
    if from <= a.at <= until {
      low < Int(a.step) < high
        and (every b in check_ins {
          if a.at < b.at <= until { Int(a.step) < Int(b.step) }
        })
    }
  }
}

pub spec fn share_time(a: Span, b: Span) -> Bool {
  (a.before is not some(end) or b.after is not some(start) or start < end)
    and (b.before is not some(end) or a.after is not some(start) or start < end)
}

// The excuse is for this step of this trip, and for a time that the clerk was looking at.
pub spec fn covers(check_ins: [CheckIn], excuse: Excuse, gap: Gap) -> Bool {
  excuse.gap.step == gap.step
    and share_time(excuse.gap.span, gap.span)
    and (gap.span.before is not none or gap.step is :unloading)
    and (any report in check_ins {
      report.number == excuse.beside and is_on_trip(check_ins, report, gap)
    })
}

pub spec fn is_covered(check_ins: [CheckIn], excuses: [(Int, Excuse)], gap: Gap) -> Bool {
  any standing in excuses { covers(check_ins, standing.1, gap) }
}

pub spec fn is_owed(check_ins: [CheckIn], excuses: [(Int, Excuse)], gap: Gap) -> Bool {
  was_skipped(check_ins, gap) and not is_covered(check_ins, excuses, gap)
}

pub spec fn is_excused(check_ins: [CheckIn], excuses: [(Int, Excuse)], gap: Gap) -> Bool {
  (was_skipped(check_ins, gap) or comes_next(check_ins, gap))
    and is_covered(check_ins, excuses, gap)
}

// ## What the trips show

pub spec fn shows(trips: [Trip], stage: Stage) -> Bool {
  any t in 0..trips.size {
    any s in 0..trips[t].stages.size { trips[t].stages[s] == stage }
  }
}

pub spec fn show_just(trips: [Trip], check_ins: [CheckIn], excuses: [(Int, Excuse)]) -> Bool {
  (every report: CheckIn { shows(trips, :reported(report)) == check_ins.has(report) })
    and (every gap: Gap {
      shows(trips, :missing(gap)) == is_owed(check_ins, excuses, gap)
    })
    and (every gap: Gap {
      (any number: Int { shows(trips, :excused(gap, number)) })
        == is_excused(check_ins, excuses, gap)
    })
    and (every gap: Gap {
      shows(trips, :awaited(gap))
        == (comes_next(check_ins, gap) and not is_covered(check_ins, excuses, gap))
    })
}

// ## The same, slot by slot

// The gap at this place in the timeline, or the step that comes next if that's just past its end.
pub spec fn gap_at(slots: [Slot], place: Int) -> Gap? {
  if place == slots.size and place % 4 != 0 {
    Gap {
      step: Step.all[place % 4],
      span: Span { after: slots[place - 1].check_in()?.at, before: none },
    }
  } else if 0 <= place < slots.size and slots[place] is :missing(gap) {
    gap
  } else {
    none
  }
}

pub spec fn report_at(slots: [Slot], place: Int) -> CheckIn? {
  if 0 <= place < slots.size and slots[place] is :reported(report) { report } else { none }
}

// As `covers`, for a gap in the trip that has index t.
pub spec fn covers_in(slots: [Slot], t: Int, excuse: Excuse, gap: Gap) -> Bool {
  excuse.gap.step == gap.step
    and share_time(excuse.gap.span, gap.span)
    and (gap.span.before is not none or gap.step is :unloading)
    and (any place in 4 * t..4 * t + 4 { report_at(slots, place)?.number == excuse.beside })
}

pub spec fn is_stage_at(
  slots: [Slot],
  excuses: [(Int, Excuse)],
  t: Int,
  s: Int,
  stage: Stage,
) -> Bool {
  place = 4 * t + s
  match stage {
    :reported(report) => report_at(slots, place) == report
    :missing(gap) | :awaited(gap) => gap_at(slots, place) == gap
      and (stage is :missing(_)) == (place < slots.size)
      and (every standing in excuses { not covers_in(slots, t, standing.1, gap) })
    :excused(gap, number) => gap_at(slots, place) == gap
      and (any standing in excuses {
        standing.0 == number and covers_in(slots, t, standing.1, gap)
      })
    :ahead(step) => place > slots.size and Int(step) == s
  }
}

// The trips are the slots, four at a time.
pub spec fn lay_out(trips: [Trip], slots: [Slot], excuses: [(Int, Excuse)]) -> Bool {
  slots.size <= 4 * trips.size < slots.size + 4
    and (every t in 0..trips.size {
      trips[t].number == t + 1
        and trips[t].stages.size == 4
        and (every s in 0..4 { is_stage_at(slots, excuses, t, s, trips[t].stages[s]) })
    })
}
