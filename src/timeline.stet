// Puts a boat's reports in the order that things happened, and finds the steps that were skipped.
import ../share/steps { Gap, Span, Step, steps_in_trip }
import ./timeline_spec {
  go_round, have_own_times, is_chained, is_timeline_of, lies_before, lies_between, reported,
  was_skipped,
}

// A report that stands. `number` is its place in the boat's logbook.
pub data CheckIn { number: Int, step: Step, at: Moment }

pub type Slot = reported(CheckIn) | missing(Gap)

pub fn Slot.step(self) -> Step {
  match self {
    :reported(check_in) => check_in.step
    :missing(gap) => gap.step
  }
}

pub fn Slot.check_in(self) -> CheckIn? {
  if self is :reported(check_in) { check_in } else { none }
}

// Returns every step from the boat's first departure to its latest report.
pub fn slots_of(check_ins: [CheckIn]) -> List<Slot> {
  // Every report is there once, with its own time, and no other time is.
  claim reported(result) == by_time(check_ins)

  // The steps go round in order, so each four of them are a trip.
  claim go_round(result)

  // Each gap lies between the very reports that give it its span.
  claim is_chained(result)

  // What's named as missing is exactly what must have been skipped.
  claim if have_own_times(check_ins) {
    every gap: Gap { result.has(:missing(gap)) == was_skipped(check_ins, gap) }
  }

  claim if have_own_times(check_ins) { is_timeline_of(result, check_ins) }

  sorted = by_time(check_ins)
  prove every gap: Gap {
    if have_own_times(check_ins) {
      was_skipped(check_ins, gap) == (any i in 0..sorted.size { lies_before(sorted, i, gap) })
    }
  } by {
    if have_own_times(check_ins) {
      timeline_spec.neighbors_show_every_gap(check_ins, sorted, gap)
    }
  }

  slots = with_gaps(sorted)
  prove if have_own_times(check_ins) { is_timeline_of(slots, check_ins) } by {
    timeline_spec.slots_keep_order(slots, check_ins, sorted)
  }

  slots
}

fn by_time(check_ins: [CheckIn]) -> List<CheckIn> {
  claim is_permutation(result, check_ins)
  claim every j in 0..result.size {
    every i in 0..j { result[i].at <= result[j].at }
  }

  check_ins.sorted_by(check_in => check_in.at)
}

fn with_gaps(sorted: [CheckIn]) -> List<Slot> {
  claim reported(result) == sorted and go_round(result) and is_chained(result)
  claim every gap: Gap {
    result.has(:missing(gap)) == (any i in 0..sorted.size { lies_before(sorted, i, gap) })
  }

  var slots = List<Slot>()
  for done, check_in in sorted {
    // The slots so far are the timeline of the reports so far.
    invariant reported(slots) == sorted[..done] and go_round(slots)
    invariant is_chained(slots)
    invariant slots.last() == if done == 0 { none } else { some(Slot.reported(sorted[done - 1])) }
    invariant slots.size % steps_in_trip
      == if done == 0 { 0 } else { Int(sorted[done - 1].step.next()) }
    invariant every gap: Gap {
      slots.has(:missing(gap)) == (any i in 0..done { lies_before(sorted, i, gap) })
    }

    add_report(edit slots, if done > 0 { some(sorted[done - 1]) } else { none }, check_in)
  }

  slots
}

// Adds the steps that were skipped since the previous report, and then the next one.
fn add_report(edit slots: List<Slot>, previous: CheckIn?, next: CheckIn) {
  proved require go_round(slots) and slots.size % steps_in_trip == Int(step_after(previous))
  proved require is_chained(slots) and slots.last()?.check_in() == previous
  claim is_chained(slots) and slots.last() == some(Slot.reported(next))
  claim go_round(slots) and slots.size % steps_in_trip == Int(next.step.next())
  claim reported(slots) == reported(old slots) + [next]
  claim every gap: Gap {
    slots.has(:missing(gap))
      == ((old slots).has(:missing(gap)) or lies_between(previous, gap, next))
  }

  span = Span { after: previous?.at, before: next.at }
  var step = step_after(previous)
  while step != next.step {
    invariant go_round(slots) and slots.size % steps_in_trip == Int(step)
    invariant reported(slots) == reported(old slots)
    invariant (old slots).size <= slots.size < (old slots).size + 4
    invariant every i in 0..slots.size {
      if i < (old slots).size {
        slots[i] == (old slots)[i]
      } else {
        slots[i] is :missing(gap) and gap.span == span and gap.step != next.step
      }
    }

    invariant step == next.step or lies_between(previous, Gap { step, span }, next)
    invariant every gap: Gap {
      slots.has(:missing(gap))
        == ((old slots).has(:missing(gap)) or lies_between(previous, gap, CheckIn { ..next, step }))
    }

    slots.push(:missing(Gap { step, span }))
    step = step.next()
  }

  slots.push(:reported(next))
}

fn step_after(previous: CheckIn?) -> Step { previous?.step.next() else :departure }
