// Filing a report.
import calls
import time
import server/backend { Tx, User }
import ../share/steps { Step }
import ../share/wording
import ./access
import ./logbook { Logbook, Note, Report }
import ./state { State }

// The day and the time are Iceland's.
pub data Filing { day: time.Date, time: time.TimeOfDay, note: Note = "" }

// An earlier year can only be a slip, such as 0027 for 2027.
const earliest_year = 2000

export mutation file(
  user: User,
  edit db: State,
  edit tx: Tx,
  boat_id: Text,
  step: Step,
  filing: Filing,
) {
  book = access.logbook_of(db, user, boat_id)
  report = filing.report_of(step)
  check_time(book, report.happened_at, tx.now)
  db.write_entry(tx, boat_id, :report(report))
}

fn Filing.report_of(self, step: Step) -> Report {
  Report { step, happened_at: @day.at(@time).round_down(1m), note: @note }
}

fn check_time(book: Logbook, at: Moment, now: Moment) {
  if logbook.is_in_future(at, now) {
    fail calls.invalid("That hasn't happened yet. In Iceland it's now {wording.moment(now, now)}.")
  }

  if time.date(at).year < earliest_year {
    fail calls.invalid("That's too long ago. Check the year.")
  }

  if book.in_same_minute(at).first() is some(other) {
    fail calls.invalid("There's already a report that this boat {other.step.verb} in that minute.")
  }
}
