// What it means for a step to have been skipped. The definitions sort nothing, so they can't depend
// on the order that reports came in. None of this runs.
import ../share/steps { Gap, Span, Step }
import ./timeline { CheckIn, Slot }

pub spec fn reported(slots: [Slot]) -> [CheckIn] {
  slots.flat_map(slot => if slot is :reported(check_in) { [check_in] } else { [] })
}

pub spec fn go_round(slots: [Slot]) -> Bool {
  every i in 0..slots.size { Int(slots[i].step()) == i % 4 }
}

// The timeline ends with a report, and every gap is one of up to three in a row, which all have the
// span from the report before them to the one after.
pub spec fn is_chained(slots: [Slot]) -> Bool {
  every i in 0..slots.size {
    if slots[i] is :missing(gap) {
      any previous in -1..i {
        any next in i + 1..slots.size { bounds(slots, previous, next, gap.span) }
      }
    }
  }
}

// `previous` is -1 if there's no report before the span.
pub spec fn bounds(slots: [Slot], previous: Int, next: Int, span: Span) -> Bool {
  -1 <= previous < next < slots.size
    and next - previous <= 4
    and slots[next] is :reported(after)
    and span.before == after.at
    and (if previous < 0 {
      span.after is none
    } else {
      slots[previous] is :reported(before) and span.after == before.at
    })
    and (every i in previous + 1..next { slots[i] is :missing(_) })
}

pub spec fn have_own_times(check_ins: [CheckIn]) -> Bool {
  every j in 0..check_ins.size {
    every i in 0..j { check_ins[i].at != check_ins[j].at }
  }
}

// The gap's span runs from one report to the very next, and its step comes between theirs. Before
// its first report, a boat is taken to have been unloaded.
pub spec fn was_skipped(check_ins: [CheckIn], gap: Gap) -> Bool {
  (every other in check_ins { not gap.span.has(other.at) })
    and (any next in check_ins {
      gap.span.before == next.at
        and if gap.span.after is none {
          comes_between(:unloading, gap.step, next.step)
        } else {
          any previous in check_ins {
            gap.span.after == previous.at
              and previous.at < next.at
              and comes_between(previous.step, gap.step, next.step)
          }
        }
    })
}

pub spec fn comes_between(first: Step, step: Step, last: Step) -> Bool {
  if Int(first) < Int(last) {
    Int(first) < Int(step) < Int(last)
  } else {
    Int(first) < Int(step) or Int(step) < Int(last)
  }
}

pub spec fn are_in_order(slots: [Slot]) -> Bool {
  every j in 0..slots.size {
    every i in 0..j {
      if slots[i] is :reported(a) and slots[j] is :reported(b) { a.at < b.at }
    }
  }
}

// All that the proofs about trips need to know of a timeline.
pub spec fn is_timeline_of(slots: [Slot], check_ins: [CheckIn]) -> Bool {
  go_round(slots)
    and is_chained(slots)
    and are_in_order(slots)
    and (every report: CheckIn { slots.has(:reported(report)) == check_ins.has(report) })
    and (every gap: Gap { slots.has(:missing(gap)) == was_skipped(check_ins, gap) })
}

// ## From a sorted list to the definitions above

pub spec fn lies_between(previous: CheckIn?, gap: Gap, next: CheckIn) -> Bool {
  gap.span == Span { after: previous?.at, before: next.at }
    and comes_between(previous?.step else :unloading, gap.step, next.step)
}

pub spec fn lies_before(sorted: [CheckIn], i: Int, gap: Gap) -> Bool {
  0 <= i < sorted.size
    and lies_between(if i > 0 { some(sorted[i - 1]) } else { none }, gap, sorted[i])
}

pub proof fn neighbors_show_every_gap(check_ins: [CheckIn], sorted: [CheckIn], gap: Gap) {
  require is_permutation(sorted, check_ins) and have_own_times(check_ins)
  require every j in 0..sorted.size {
    every i in 0..j { sorted[i].at <= sorted[j].at }
  }

  claim was_skipped(check_ins, gap) == (any i in 0..sorted.size { lies_before(sorted, i, gap) })

  permutation_all_pairs(sorted, check_ins, (a, b) => a.at != b.at)
  permutation_has_same_items(sorted, check_ins)
  sorted_neighbors_show_every_gap(sorted, gap)
  prove was_skipped(check_ins, gap) == was_skipped(sorted, gap)
}

proof fn sorted_neighbors_show_every_gap(sorted: [CheckIn], gap: Gap) {
  require every j in 0..sorted.size {
    every i in 0..j { sorted[i].at < sorted[j].at }
  }

  claim was_skipped(sorted, gap) == (any i in 0..sorted.size { lies_before(sorted, i, gap) })
}

pub proof fn slots_keep_order(slots: [Slot], check_ins: [CheckIn], sorted: [CheckIn]) {
  require is_permutation(sorted, check_ins) and have_own_times(check_ins)
  require reported(slots) == sorted
  require every j in 0..sorted.size {
    every i in 0..j { sorted[i].at <= sorted[j].at }
  }

  claim are_in_order(slots)
  claim every report: CheckIn { slots.has(:reported(report)) == check_ins.has(report) }

  permutation_all_pairs(sorted, check_ins, (a, b) => a.at != b.at)
  permutation_has_same_items(sorted, check_ins)
  reported_in_order(slots)
}

proof fn reported_in_order(slots: [Slot]) {
  spec reports = reported(slots)

  require every j in 0..reports.size {
    every i in 0..j { reports[i].at < reports[j].at }
  }

  claim are_in_order(slots)
  claim every report: CheckIn { slots.has(:reported(report)) == reports.has(report) }

  if slots.last() is some(last) {
    earlier = slots[..slots.size - 1]
    prove slots == earlier + [last]
    prove reports == reported(earlier) + reported([last])
    prove every i in 0..reported(earlier).size { reported(earlier)[i] == reports[i] }
    reported_in_order(earlier)
  }
}
