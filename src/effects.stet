// Works out what a report would do, for the form to say and for the server to check.
import ../share/steps { Gap, Span, Step }
import ./late_reports_spec { fits, is_effect, is_fit, is_left_missing }
import ./logbook { Logbook, OpenExcuse }
import ./logbook_spec { is_free, is_sound, next_check_in, standing_excuses, standing_reports }
import ./timeline { CheckIn }
import ./timeline_spec { have_own_times }
import ./trips { Trip, owed_in, trips_of }
import ./trips_spec { are_whole, gap_of, show_just, shows }

pub type Effect =
  | follows  // It's simply the next step.
  | fills(trip: Int)
  | replaces_excuse(trip: Int)
  | leaves_missing(List<Gap>)

pub fn effect_of(book: Logbook, step: Step, at: Moment) -> Effect {
  claim if is_sound(book) and is_free(book, at) {
    is_effect(result, standing_reports(book), standing_excuses(book), next_check_in(book, step, at))
  }

  added = CheckIn { number: book.entries.size + 1, step, at }
  effect_among(book.check_ins(), book.excuses(), added)
}

fn effect_among(check_ins: [CheckIn], excuses: [OpenExcuse], added: CheckIn) -> Effect {
  claim if have_own_times(check_ins + [added]) { is_effect(result, check_ins, excuses, added) }

  (before, after) = (trips_of(check_ins, excuses), trips_of(check_ins + [added], excuses))
  fit = fit_in(before, added)

  // Even a report that fills a gap can leave another step missing, by making its excuse lapse.
  opened = gaps_opened(before, after, added, fit?.gap.span)
  spec is_clear = have_own_times(check_ins + [added])
  prove if is_clear { show_just(before, check_ins, excuses) and are_whole(before) }

  prove if is_clear { is_fit(fit, check_ins, excuses, added) }
  prove every gap: Gap {
    if is_clear {
      is_left_missing(check_ins, excuses, added, gap)
        == (shows(after, :missing(gap))
          and not shows(before, :missing(unnarrowed(gap, added.at, fit?.gap.span))))
    }
  } by {
    if is_clear {
      late_reports_spec.left_missing_by_span(check_ins, excuses, added, fit, gap)
    }
  }

  if not opened.is_empty() { return :leaves_missing(opened) }
  Fit { trip, is_excused, .. } = fit else return :follows
  if is_excused { :replaces_excuse(trip) } else { :fills(trip) }
}

// The gap, owed or excused, that a report is for, and the number of its trip.
pub data Fit { trip: Int, gap: Gap, is_excused: Bool }

fn fit_in(trips: [Trip], report: CheckIn) -> Fit? {
  claim if result is some(fit) {
    any trip in trips {
      trip.number == fit.trip and gap_of(trip.stage(report.step)) == fit.gap
    }
  }

  claim if are_whole(trips) {
    match result {
      some(fit) => fits(report, fit.gap)
        and if fit.is_excused {
          any number: Int { shows(trips, :excused(fit.gap, number)) }
        } else {
          shows(trips, :missing(fit.gap))
        }
      none => every gap: Gap {
        if fits(report, gap) {
          not shows(trips, :missing(gap))
            and (every number: Int { not shows(trips, :excused(gap, number)) })
        }
      }
    }
  }

  for trip in trips {
    stage = trip.stage(report.step)
    if stage is :missing(gap) | :excused(gap, _) and gap.span.has(report.at) {
      return Fit { trip: trip.number, gap, is_excused: stage is :excused(_, _) }
    }
  }

  none
}

// The gaps that are owed in `after`, and weren't before. If the report filled a gap, it has
// narrowed the others that had its span, and those aren't new.
fn gaps_opened(before: [Trip], after: [Trip], added: CheckIn, filled: Span?) -> List<Gap> {
  claim every gap: Gap {
    result.has(gap)
      == (shows(after, :missing(gap))
        and not shows(before, :missing(unnarrowed(gap, added.at, filled))))
  }

  was_owed = Set.of(owed_in(before))
  owed_in(after).filter(gap => not was_owed.has(unnarrowed(gap, added.at, filled)))
}

fn unnarrowed(gap: Gap, at: Moment, filled: Span?) -> Gap {
  if filled is some(span) and (gap.span.after == at or gap.span.before == at) {
    Gap { step: gap.step, span }
  } else {
    gap
  }
}
