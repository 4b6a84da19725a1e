// What a report does to the gaps that were there, whether they're owed or excused. None of this
// runs.
import ../share/steps { Gap, Span, Step }
import ./effects { Effect, Fit }
import ./excuses_spec { is_gap }
import ./logbook { Logbook, OpenExcuse, Report }
import ./logbook_spec { adds, is_sound, next_check_in, standing_excuses, standing_reports }
import ./timeline { CheckIn, slots_of }
import ./timeline_spec { have_own_times }
import ./trips_spec { is_excused, is_owed }

pub spec fn lies_in(at: Moment, span: Span) -> Bool {
  (span.after is not some(after) or after < at) and (span.before is not some(before) or at < before)
}

// The report is for the gap's step, and for a time within it.
pub spec fn fits(report: CheckIn, gap: Gap) -> Bool {
  report.step == gap.step and lies_in(report.at, gap.span)
}

pub spec fn touches(report: CheckIn, gap: Gap) -> Bool {
  gap.span.after == report.at or gap.span.before == report.at
}

// A gap stays just as it was, unless the report's time falls within it. That goes for a report of
// any step, and for the very gaps that the timeline names.
pub proof fn report_changes_only_its_hole(
  earlier: [CheckIn],
  all: [CheckIn],
  late: CheckIn,
  gap: Gap,
) {
  require all == earlier + [late] and have_own_times(all) and is_gap(earlier, gap)

  claim is_gap(all, gap) == not lies_in(late.at, gap.span)
  claim slots_of(all).has(:missing(gap))
    == (slots_of(earlier).has(:missing(gap)) and not gap.span.has(late.at))
}

// A report never settles a gap that its time isn't within. It can only undo such a gap's excuse,
// and only by showing that a trip was two.
pub proof fn report_leaves_other_gaps(
  earlier: [CheckIn],
  late: CheckIn,
  excuses: [OpenExcuse],
  gap: Gap,
) {
  spec all = earlier + [late]

  require have_own_times(all) and (every given in excuses { given.excuse.beside != late.number })
  require is_gap(earlier, gap) and not lies_in(late.at, gap.span)

  claim if is_owed(earlier, excuses, gap) { is_owed(all, excuses, gap) }
  claim every filled: Gap {
    if is_gap(earlier, filled) and fits(late, filled) {
      is_excused(all, excuses, gap) == is_excused(earlier, excuses, gap)
    }
  }
}

// A report that fits a gap, even an excused one, leaves that step neither owed nor excused there.
// Each other step of that hole is still one gap, on one side of it.
pub proof fn report_fills_its_gap(earlier: [CheckIn], late: CheckIn, filled: Gap) {
  spec all = earlier + [late]

  require have_own_times(all) and is_gap(earlier, filled) and fits(late, filled)

  claim every gap: Gap {
    if is_gap(all, gap) and touches(late, gap) { gap.step != late.step }
  }

  claim every a: Gap {
    every b: Gap {
      if is_gap(all, a) and is_gap(all, b) and touches(late, a) and touches(late, b) {
        a == b or a.step != b.step
      }
    }
  }
}

// Those three apply to every report that's saved.
pub proof fn saved_report_comes_last(book: Logbook, after: Logbook, report: Report) {
  require is_sound(book) and is_sound(after) and adds(after, book, :report(report))

  spec late = next_check_in(book, report.step, report.happened_at)
  claim standing_reports(after) == standing_reports(book) + [late]
  claim have_own_times(standing_reports(after))
  claim standing_excuses(after) == standing_excuses(book)
  claim every given in standing_excuses(book) { given.excuse.beside != late.number }

  logbook_spec.entry_changes_one_thing(book, after, :report(report))
}

// ## What the form says

// The gap is owed once the report is filed. It wasn't before, and it isn't just what's left of one
// that was, now that the report has filled another step of the same hole.
pub spec fn is_left_missing(
  reports: [CheckIn],
  excuses: [OpenExcuse],
  late: CheckIn,
  gap: Gap,
) -> Bool {
  is_owed(reports + [late], excuses, gap)
    and not is_owed(reports, excuses, gap)
    and not (touches(late, gap)
      and (any filled: Gap {
        is_gap(reports, filled)
          and fits(late, filled)
          and is_owed(reports, excuses, Gap { step: gap.step, span: filled.span })
      }))
}

pub spec fn is_effect(
  effect: Effect,
  reports: [CheckIn],
  excuses: [OpenExcuse],
  late: CheckIn,
) -> Bool {
  fits_owed = any gap: Gap { is_owed(reports, excuses, gap) and fits(late, gap) }
  fits_excused = any gap: Gap { is_excused(reports, excuses, gap) and fits(late, gap) }
  (every gap: Gap {
    (effect is :leaves_missing(gaps) and gaps.has(gap))
      == is_left_missing(reports, excuses, late, gap)
  })
    and match effect {
      :leaves_missing(gaps) => gaps.size > 0 and gaps.has(gaps[0])
      :fills(_) => fits_owed
      :replaces_excuse(_) => fits_excused
      :follows => not fits_owed and not fits_excused
    }
}

// The report leaves no gap but these.
pub spec fn leaves_only(gaps: [Gap], book: Logbook, step: Step, at: Moment) -> Bool {
  late = next_check_in(book, step, at)
  every gap: Gap {
    if is_left_missing(standing_reports(book), standing_excuses(book), late, gap) { gaps.has(gap) }
  }
}

// The report is for a gap that's owed or excused.
pub spec fn fills_a_gap(book: Logbook, step: Step, at: Moment) -> Bool {
  (reports, excuses) = (standing_reports(book), standing_excuses(book))
  any gap: Gap {
    (is_owed(reports, excuses, gap) or is_excused(reports, excuses, gap))
      and fits(next_check_in(book, step, at), gap)
  }
}

// ## For the proof of effects.effect_of

pub spec fn is_fit(found: Fit?, reports: [CheckIn], excuses: [OpenExcuse], late: CheckIn) -> Bool {
  match found {
    some(fit) => fits(late, fit.gap)
      and if fit.is_excused {
        is_excused(reports, excuses, fit.gap)
      } else {
        is_owed(reports, excuses, fit.gap)
      }
    none => every gap: Gap {
      if fits(late, gap) {
        not is_owed(reports, excuses, gap) and not is_excused(reports, excuses, gap)
      }
    }
  }
}

pub proof fn left_missing_by_span(
  reports: [CheckIn],
  excuses: [OpenExcuse],
  late: CheckIn,
  found: Fit?,
  gap: Gap,
) {
  require have_own_times(reports + [late]) and is_fit(found, reports, excuses, late)

  spec span = if found is some(fit) and touches(late, gap) { fit.gap.span } else { gap.span }
  claim is_left_missing(reports, excuses, late, gap)
    == (is_owed(reports + [late], excuses, gap)
      and not is_owed(reports, excuses, Gap { step: gap.step, span }))
}
