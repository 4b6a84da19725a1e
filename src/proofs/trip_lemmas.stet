// The steps from a timeline that's cut into fours to the definitions in trips_spec.stet.
part of trips_spec

pub proof fn layout_gives_the_trips(
  trips: [Trip],
  slots: [Slot],
  check_ins: [CheckIn],
  excuses: [OpenExcuse],
) {
  require is_timeline_of(slots, check_ins) and lay_out(trips, slots, excuses)

  claim are_trips_of(trips, check_ins, excuses)

  layout_shows_just(trips, slots, check_ins, excuses)
  layout_is_in_sequence(trips, slots, check_ins, excuses)
  layout_bounds_gaps(trips, slots, check_ins, excuses)
  layout_groups_rightly(trips, slots, check_ins, excuses)
}

// The place of the last report before `place`, or -1.
spec fn report_before(slots: [Slot], place: Int) -> Int {
  require 0 <= place <= slots.size
  claim -1 <= result < place and (result == -1 or slots[result] is :reported(_))
  claim every i in result + 1..place { slots[i] is :missing(_) }

  if place == 0 or slots[place - 1] is :reported(_) {
    place - 1
  } else {
    report_before(slots, place - 1)
  }
}

// The place of the first report from `place` on, or the timeline's size.
spec fn report_from(slots: [Slot], place: Int) -> Int {
  require 0 <= place <= slots.size
  claim place <= result <= slots.size and (result == slots.size or slots[result] is :reported(_))
  claim every i in place..result { slots[i] is :missing(_) }
  decreases slots.size - place

  if place == slots.size or slots[place] is :reported(_) {
    place
  } else {
    report_from(slots, place + 1)
  }
}

// A gap is after the reports that are before it in the timeline, and before the rest.
proof fn gap_parts_reports(slots: [Slot], j: Int, gap: Gap) {
  require go_round(slots) and is_chained(slots) and are_in_order(slots) and gap_at(slots, j) == gap

  claim Int(gap.step) == j % 4 and (gap.span.before is none) == (j == slots.size)
  claim every i in 0..slots.size {
    if slots[i] is :reported(report) {
      (gap.span.after is some(after) and report.at <= after) == (i < j)
        and (gap.span.before is some(before) and before <= report.at) == (i > j)
    }
  }
}

proof fn chunks_are_trips(
  slots: [Slot],
  check_ins: [CheckIn],
  i: Int,
  j: Int,
  report: CheckIn,
  gap: Gap,
) {
  require is_timeline_of(slots, check_ins)
  require report_at(slots, i) == report and gap_at(slots, j) == gap

  claim is_on_trip(check_ins, report, gap) == (i / 4 == j / 4)

  gap_parts_reports(slots, j, gap)
  if i / 4 == j / 4 {
    prove is_on_trip(check_ins, report, gap)
  } else {
    // The steps go back, or stand still, where the gap's trip begins or ends.
    edge = if i < j { j / 4 * 4 } else { j / 4 * 4 + 4 }
    (a, b) = (report_before(slots, edge), report_from(slots, edge))
    if report_at(slots, a) is some(first) and report_at(slots, b) is some(second) {
      prove check_ins.has(first) and check_ins.has(second)
      prove Int(first.step) == a % 4 and Int(second.step) == b % 4 and first.at < second.at
    }
  }
}

proof fn covering_agrees(
  slots: [Slot],
  check_ins: [CheckIn],
  t: Int,
  s: Int,
  gap: Gap,
  excuse: Excuse,
) {
  require is_timeline_of(slots, check_ins) and 0 <= s < 4 and gap_at(slots, 4 * t + s) == gap

  claim covers(check_ins, excuse, gap) == covers_in(slots, t, excuse, gap)

  prove every i in 0..slots.size {
    if slots[i] is :reported(report) {
      check_ins.has(report) and is_on_trip(check_ins, report, gap) == (4 * t <= i < 4 * t + 4)
    }
  } by {
    if slots[i] is :reported(report) {
      chunks_are_trips(slots, check_ins, i, 4 * t + s, report, gap)
    }
  }
}

proof fn next_step_agrees(slots: [Slot], check_ins: [CheckIn], gap: Gap) {
  require is_timeline_of(slots, check_ins)

  claim comes_next(check_ins, gap) == (gap_at(slots, slots.size) == gap)
}

// What the definitions ask of a stage that's shown.
spec fn is_true(check_ins: [CheckIn], excuses: [OpenExcuse], stage: Stage) -> Bool {
  match stage {
    :reported(report) => check_ins.has(report)
    :missing(gap) => is_owed(check_ins, excuses, gap)
    :awaited(gap) => comes_next(check_ins, gap) and not is_covered(check_ins, excuses, gap)
    :excused(gap, _) => is_excused(check_ins, excuses, gap)
    :ahead(_) => true
  }
}

proof fn stage_is_true(
  slots: [Slot],
  check_ins: [CheckIn],
  excuses: [OpenExcuse],
  t: Int,
  s: Int,
  stage: Stage,
) {
  require is_timeline_of(slots, check_ins)
    and 0 <= s < 4
    and is_stage_at(slots, excuses, t, s, stage)

  claim is_true(check_ins, excuses, stage)

  if gap_at(slots, 4 * t + s) is some(gap) {
    prove every given in excuses {
      covers(check_ins, given.excuse, gap) == covers_in(slots, t, given.excuse, gap)
    } by {
      covering_agrees(slots, check_ins, t, s, gap, given.excuse)
    }
  }
}

proof fn place_is_shown(
  trips: [Trip],
  slots: [Slot],
  check_ins: [CheckIn],
  excuses: [OpenExcuse],
  place: Int,
) {
  require is_timeline_of(slots, check_ins) and lay_out(trips, slots, excuses)

  claim if report_at(slots, place) is some(report) { shows(trips, :reported(report)) }
  claim if gap_at(slots, place) is some(gap) {
    if is_covered(check_ins, excuses, gap) {
      any number: Int { shows(trips, :excused(gap, number)) }
    } else {
      shows(trips, if place < slots.size { :missing(gap) } else { :awaited(gap) })
    }
  }

  if 0 <= place < 4 * trips.size {
    stage = trips[place / 4].stages[place % 4]
    prove is_stage_at(slots, excuses, place / 4, place % 4, stage) and shows(trips, stage)
    stage_is_true(slots, check_ins, excuses, place / 4, place % 4, stage)
  }
}

proof fn layout_shows_just(
  trips: [Trip],
  slots: [Slot],
  check_ins: [CheckIn],
  excuses: [OpenExcuse],
) {
  require is_timeline_of(slots, check_ins) and lay_out(trips, slots, excuses)

  claim show_just(trips, check_ins, excuses)

  prove every t in 0..trips.size {
    every s in 0..4 { is_true(check_ins, excuses, trips[t].stages[s]) }
  } by {
    stage_is_true(slots, check_ins, excuses, t, s, trips[t].stages[s])
  }

  prove every report in check_ins { shows(trips, :reported(report)) } by {
    if slots.find(:reported(report)) is some(place) {
      place_is_shown(trips, slots, check_ins, excuses, place)
    }
  }

  prove every gap: Gap {
    (if is_owed(check_ins, excuses, gap) { shows(trips, :missing(gap)) })
      and (if is_excused(check_ins, excuses, gap) {
        any number: Int { shows(trips, :excused(gap, number)) }
      })
      and (if comes_next(check_ins, gap) and not is_covered(check_ins, excuses, gap) {
        shows(trips, :awaited(gap))
      })
  } by {
    next_step_agrees(slots, check_ins, gap)
    place_is_shown(trips, slots, check_ins, excuses, slots.find(:missing(gap)) else slots.size)
  }
}

proof fn layout_is_in_sequence(
  trips: [Trip],
  slots: [Slot],
  check_ins: [CheckIn],
  excuses: [OpenExcuse],
) {
  require is_timeline_of(slots, check_ins) and lay_out(trips, slots, excuses)

  claim are_whole(trips) and are_in_sequence(trips)

  prove every t in 0..trips.size {
    any s in 0..4 { trips[t].stages[s] is :reported(_) }
  }

  prove are_whole(trips)
  prove every j in 0..4 * trips.size {
    every i in 0..j { comes_before(stage_at(trips, i), stage_at(trips, j)) }
  }
}

proof fn layout_bounds_gaps(
  trips: [Trip],
  slots: [Slot],
  check_ins: [CheckIn],
  excuses: [OpenExcuse],
) {
  require is_timeline_of(slots, check_ins) and lay_out(trips, slots, excuses)

  claim have_bounded_gaps(trips)

  prove every place in 0..4 * trips.size {
    if stage_at(trips, place) is some(:missing(gap)) { is_span_at(trips, place, gap.span) }
  } by {
    last_before_agrees(trips, slots, excuses, place)
    first_from_agrees(trips, slots, excuses, place)
  }
}

proof fn last_before_agrees(trips: [Trip], slots: [Slot], excuses: [OpenExcuse], place: Int) {
  require lay_out(trips, slots, excuses) and 0 <= place <= slots.size

  claim last_before(trips, place) == report_at(slots, report_before(slots, place))

  if place > 0 { last_before_agrees(trips, slots, excuses, place - 1) }
}

proof fn first_from_agrees(trips: [Trip], slots: [Slot], excuses: [OpenExcuse], place: Int) {
  require lay_out(trips, slots, excuses) and 0 <= place < slots.size
  require report_from(slots, place) < slots.size
  decreases slots.size - place

  claim first_from(trips, place) == report_at(slots, report_from(slots, place))

  if slots[place] is :missing(_) { first_from_agrees(trips, slots, excuses, place + 1) }
}

pub proof fn holes_list_the_missing(trips: [Trip], holes: [Hole], gap: Gap) {
  require holes.flat_map(hole => hole.gaps) == trips.flat_map(trip => missing_in(trip.stages))

  claim lists(holes, gap) == shows(trips, :missing(gap))

  prove every trip in trips {
    missing_in(trip.stages).has(gap) == trip.stages.has(:missing(gap))
  }
}

proof fn layout_groups_rightly(
  trips: [Trip],
  slots: [Slot],
  check_ins: [CheckIn],
  excuses: [OpenExcuse],
) {
  require is_timeline_of(slots, check_ins) and lay_out(trips, slots, excuses)

  claim group_rightly(trips, check_ins) and name_their_excuses(trips, check_ins, excuses)

  prove every i in 0..4 * trips.size {
    every j in 0..4 * trips.size {
      if stage_at(trips, i) is some(:reported(report)) and gap_of(stage_at(trips, j)) is some(gap) {
        is_on_trip(check_ins, report, gap) == (i / 4 == j / 4)
      }
    }
  } by {
    if report_at(slots, i) is some(found) and gap_at(slots, j) is some(open) {
      chunks_are_trips(slots, check_ins, i, j, found, open)
    }
  }

  prove every place in 0..4 * trips.size {
    if stage_at(trips, place) is some(:excused(gap, number)) {
      any given in excuses {
        given.number == number and covers(check_ins, given.excuse, gap)
      }
    }
  } by {
    prove is_stage_at(slots, excuses, place / 4, place % 4, trips[place / 4].stages[place % 4])
  }
}

// ## More reports never make a shorter timeline

pub proof fn timeline_only_grows(
  slots: [Slot],
  check_ins: [CheckIn],
  longer: [Slot],
  more: [CheckIn],
) {
  require is_timeline_of(slots, check_ins) and is_timeline_of(longer, more)
  require every report in check_ins { more.has(report) }

  claim slots.size <= longer.size

  if slots.last() is some(last) {
    prove last is :reported(_) and slots.has(last) and longer.has(last)
    if longer.find(last) is some(j) { report_keeps_up(slots, longer, slots.size - 1, j) }
  }
}

// A report is at most four places past the one before it, so it has the first place that it could.
proof fn report_keeps_up(slots: [Slot], longer: [Slot], i: Int, j: Int) {
  require go_round(slots) and is_chained(slots) and are_in_order(slots)
  require go_round(longer) and are_in_order(longer)
  require every report: CheckIn {
    if slots.has(:reported(report)) { longer.has(:reported(report)) }
  }

  require report_at(slots, i) is not none and report_at(slots, i) == report_at(longer, j)
  decreases i

  claim i <= j

  previous = report_before(slots, i)
  prove i - previous <= 4 and i % 4 == j % 4
  if previous >= 0 {
    prove slots.has(slots[previous]) and longer.has(slots[previous])
    if longer.find(slots[previous]) is some(k) {
      prove k < j
      report_keeps_up(slots, longer, previous, k)
    }
  }
}

// ## Reports that keep their order keep their places

// The two lists have the same reports, whose times differ but are in the same order.
pub spec fn are_alike(check_ins: [CheckIn], others: [CheckIn]) -> Bool {
  check_ins.size == others.size
    and (every i in 0..check_ins.size {
      check_ins[i].number == others[i].number
        and check_ins[i].step == others[i].step
        and (every j in 0..check_ins.size {
          (check_ins[i].at < check_ins[j].at) == (others[i].at < others[j].at)
        })
    })
}

pub proof fn timeline_keeps_its_places(
  slots: [Slot],
  later: [Slot],
  check_ins: [CheckIn],
  others: [CheckIn],
) {
  require is_timeline_of(slots, check_ins)
    and is_timeline_of(later, others)
    and are_alike(check_ins, others)

  claim later.size == slots.size
  claim every place: Int {
    report_at(later, place)?.number == report_at(slots, place)?.number
  }

  prove every place in 0..slots.size {
    if slots[place] is :reported(report) { report_at(later, place)?.number == report.number }
  } by {
    if slots[place] is :reported(report) {
      report_keeps_its_place(slots, later, check_ins, others, place)
    }
  }

  prove every place in 0..later.size {
    if later[place] is :reported(report) { report_at(slots, place)?.number == report.number }
  } by {
    if later[place] is :reported(report) {
      report_keeps_its_place(later, slots, others, check_ins, place)
    }
  }
}

proof fn report_keeps_its_place(
  slots: [Slot],
  later: [Slot],
  check_ins: [CheckIn],
  others: [CheckIn],
  i: Int,
) {
  require is_timeline_of(slots, check_ins)
    and is_timeline_of(later, others)
    and are_alike(check_ins, others)
  require report_at(slots, i) is not none

  claim report_at(later, i)?.number == report_at(slots, i)?.number

  if report_at(slots, i) is some(report) {
    prove slots.has(:reported(report)) and check_ins.has(report)
    if check_ins.find(report) is some(n) {
      prove others.has(others[n]) and later.has(:reported(others[n]))
      if later.find(:reported(others[n])) is some(j) {
        twin_keeps_up(slots, later, check_ins, others, n, i, j)
        twin_keeps_up(later, slots, others, check_ins, n, j, i)
      }
    }
  }
}

// As report_keeps_up, for the report that's at n in both lists.
proof fn twin_keeps_up(
  slots: [Slot],
  later: [Slot],
  check_ins: [CheckIn],
  others: [CheckIn],
  n: Int,
  i: Int,
  j: Int,
) {
  require is_timeline_of(slots, check_ins)
    and is_timeline_of(later, others)
    and are_alike(check_ins, others)
  require 0 <= n < check_ins.size
    and report_at(slots, i) == check_ins[n]
    and report_at(later, j) == others[n]
  decreases i

  claim i <= j

  previous = report_before(slots, i)
  prove i - previous <= 4 and i % 4 == j % 4
  if report_at(slots, previous) is some(report) {
    prove slots.has(:reported(report)) and check_ins.has(report)
    if check_ins.find(report) is some(m) {
      prove others.has(others[m]) and later.has(:reported(others[m]))
      if later.find(:reported(others[m])) is some(k) {
        prove k < j
        twin_keeps_up(slots, later, check_ins, others, m, previous, k)
      }
    }
  }
}

// ## For code that looks through the trips

pub proof fn stage_is_shown_at_its_step(trips: [Trip], stage: Stage) {
  require are_whole(trips)

  claim shows(trips, stage) == (any trip in trips { trip.stages[Int(step_of(stage))] == stage })
}

pub proof fn report_is_on_its_trip(
  trips: [Trip],
  check_ins: [CheckIn],
  t: Int,
  report: CheckIn,
  gap: Gap,
) {
  require are_whole(trips) and group_rightly(trips, check_ins) and 0 <= t < trips.size
  require trips[t].stages.has(:reported(report)) and gap_of(trips[t].stages[Int(gap.step)]) == gap

  claim shows(trips, :reported(report)) and is_on_trip(check_ins, report, gap)

  prove stage_at(trips, 4 * t + Int(report.step)) == some(Stage.reported(report))
  prove gap_of(stage_at(trips, 4 * t + Int(gap.step))) == gap
}

pub proof fn excuses_go_by_trip(
  trips: [Trip],
  check_ins: [CheckIn],
  excuses: [OpenExcuse],
  gap: Gap,
  number: Int,
) {
  require show_just(trips, check_ins, excuses)
    and are_whole(trips)
    and group_rightly(trips, check_ins)

  claim (any trip in trips { is_excused_on(trip, excuses, gap, number) })
    == is_excused_by(check_ins, excuses, gap, number)

  prove every t in 0..trips.size {
    every s in 0..4 {
      if trips[t].stages[s] is :excused(shown, by) and shown == gap {
        shows(trips, :excused(gap, by)) and is_excused(check_ins, excuses, gap)
      }
    }
  }

  prove every t in 0..trips.size {
    every s in 0..4 {
      every given in excuses {
        if gap_of(trips[t].stages[s]) == gap {
          covers_on(trips[t], given.excuse, gap) == covers(check_ins, given.excuse, gap)
        }
      }
    }
  } by {
    if gap_of(trips[t].stages[s]) == gap {
      covering_goes_by_trip(trips, check_ins, t, s, given.excuse, gap)
    }
  }
}

proof fn covering_goes_by_trip(
  trips: [Trip],
  check_ins: [CheckIn],
  t: Int,
  s: Int,
  excuse: Excuse,
  gap: Gap,
) {
  require are_whole(trips) and group_rightly(trips, check_ins)
  require every report: CheckIn { shows(trips, :reported(report)) == check_ins.has(report) }
  require 0 <= t < trips.size and 0 <= s < 4 and gap_of(trips[t].stages[s]) == gap

  claim covers_on(trips[t], excuse, gap) == covers(check_ins, excuse, gap)

  prove gap_of(stage_at(trips, 4 * t + s)) == gap
  prove every u in 0..trips.size {
    every r in 0..4 {
      if trips[u].stages[r] is :reported(report) { is_on_trip(check_ins, report, gap) == (u == t) }
    }
  } by {
    prove stage_at(trips, 4 * u + r) == some(trips[u].stages[r])
  }
}

pub proof fn layout_awaits_one_at_most(trips: [Trip], slots: [Slot], excuses: [OpenExcuse]) {
  require lay_out(trips, slots, excuses)

  claim await_one_at_most(trips)
}
