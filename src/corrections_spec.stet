// What a correction changes. None of this runs.
import ../share/steps { Gap }
import ./corrections { OwedChange }
import ./logbook { Correction, Logbook }
import ./logbook_spec { adds, is_sound, moved, report_stands, standing_excuses, standing_reports }
import ./timeline { CheckIn }
import ./trips_spec { is_owed, owes }

// The lists have just the gaps that would come to be owed, and those that no longer would be.
pub spec fn is_owed_change(change: OwedChange, book: Logbook, number: Int, at: Moment) -> Bool {
  every gap: Gap {
    would_owe = is_owed(moved(standing_reports(book), number, at), standing_excuses(book), gap)
    change.added.has(gap) == (would_owe and not owes(book, gap))
      and change.removed.has(gap) == (owes(book, gap) and not would_owe)
  }
}

// The report then counts once, with its step and its new time. Every other report is as it was, and
// so is every excuse, with the number of the report that it goes with.
pub proof fn correction_moves_one_report(book: Logbook, after: Logbook, correction: Correction) {
  require is_sound(book) and is_sound(after) and adds(after, book, :correction(correction))

  claim standing_reports(after).size == standing_reports(book).size
  claim every report: CheckIn {
    report_stands(after, report)
      == if report.number == correction.number {
        report.at == correction.to
          and (any was in standing_reports(book) {
            was.number == report.number and was.step == report.step
          })
      } else {
        report_stands(book, report)
      }
  }

  claim standing_excuses(after) == standing_excuses(book)

  logbook_spec.entry_changes_one_thing(book, after, :correction(correction))
}
