// Filing a report, and withdrawing one that was a mistake.
import calls
import time
import server/backend { Now, Tx, User }
import ../share/roles { Role }
import ../share/steps { Gap, Step }
import ../share/wording
import ./access { is_open_to }
import ./effects { Effect, effect_of }
import ./hiding_spec { withdrawal_needs_a_clerk }
import ./late_reports_spec { fills_a_gap, is_effect, leaves_only, lies_in }
import ./logbook { Act, Logbook, NewReason, Note, Report, Retraction }
import ./logbook_spec { is_free, next_check_in, standing_excuses, standing_reports }
import ./state { State }
import ./timeline { CheckIn }
import ./trips { owed_in, trips_in }

// The day and the time are Iceland's.
pub data Filing { day: time.Date, time: time.TimeOfDay, note: Note = "" }

// An earlier year can only be a slip, such as 0027 for 2027.
const earliest_year = 2000

// Says what filing a report would do. It's none if there's no time yet, or one that would be
// refused.
export query preview(
  user: User,
  db: State,
  now: Now,
  boat_id: Text,
  step: Step,
  at: Moment?,
) -> Effect? {
  claim succeeds == is_open_to(user, db.boat_row(boat_id))
  claim every saved: Logbook {
    if succeeds and db.is_valid() and db.has_logbook(boat_id, saved) and at is some(typed) {
      (result is not none) == is_possible(saved, typed.round_down(1m), now)
        and (result is not some(effect)
          or is_effect(
            effect,
            standing_reports(saved),
            standing_excuses(saved),
            next_check_in(saved, step, typed.round_down(1m)),
          ))
    }
  }

  book = access.logbook_of(db, user, boat_id)
  minute = (try at).round_down(1m)
  check_time(book, minute, now) catch _ { return none }
  effect_of(book, step, minute)
}

// `warned_of` is the gaps that the person knows this will leave. If it would leave any others, it's
// refused, so two people who report the same arrival don't make an extra trip of it.
export mutation file(
  user: User,
  edit db: State,
  edit tx: Tx,
  boat_id: Text,
  warned_of: List<Gap>,
  step: Step,
  filing: Filing,
) {
  claim if succeeds {
    db.has_added(old db, boat_id, :report(filing.report_of(step)))
  }

  claim every saved: Logbook {
    if (old db).is_valid() and (old db).has_logbook(boat_id, saved) {
      succeeds
        == (is_open_to(user, (old db).boat_row(boat_id))
          and is_possible(saved, filing.minute(), tx.now)
          and leaves_only(warned_of, saved, step, filing.minute()))
    }
  }

  book = access.logbook_of(db, user, boat_id)
  report = filing.report_of(step)
  check_time(book, report.happened_at, tx.now)
  if effect_of(book, step, report.happened_at) is :leaves_missing(skipped)
      and not skipped.all(it => warned_of.has(it)) {
    fail calls.invalid(
      "Nothing was filed, since it would leave {wording.missing(skipped, tx.now)}. Check that nobody has reported this already."
    )
  }

  db.write_entry(tx, boat_id, :report(report))
}

// Files a late report for one particular gap, as the person saw it.
export mutation fill(
  user: User,
  edit db: State,
  edit tx: Tx,
  boat_id: Text,
  gap: Gap,
  filing: Filing,
) {
  claim if succeeds {
    db.has_added(old db, boat_id, :report(filing.report_of(gap.step)))
  }

  claim every saved: Logbook {
    if (old db).is_valid() and (old db).has_logbook(boat_id, saved) {
      succeeds
        == (is_open_to(user, (old db).boat_row(boat_id))
          and is_possible(saved, filing.minute(), tx.now)
          and lies_in(filing.minute(), gap.span)
          and fills_a_gap(saved, gap.step, filing.minute())
          and leaves_only([], saved, gap.step, filing.minute()))
    }
  }

  book = access.logbook_of(db, user, boat_id)
  report = filing.report_of(gap.step)
  if not gap.span.has(report.happened_at) {
    fail calls.invalid(
      "That time is outside this gap. It has to be {wording.span(gap.span, tx.now)}."
    )
  }

  check_time(book, report.happened_at, tx.now)
  match effect_of(book, gap.step, report.happened_at) {
    :fills(_) | :replaces_excuse(_) => db.write_entry(tx, boat_id, :report(report))
    :leaves_missing(lapsed) if owed_in(trips_in(book)).has(gap) => fail calls.invalid(
      "Nothing was filed, since an excuse would no longer apply, which would leave {wording.missing(lapsed, tx.now)}. If that time is right, use File a report on the boat's page."
    )
    else => fail calls.invalid(
      "This gap has been filled or has changed since you saw it. Close this and look again."
    )
  }
}

export mutation withdraw(
  user: User,
  edit db: State,
  edit tx: Tx,
  boat_id: Text,
  number: Int,
  reason: NewReason,
) {
  require user.role == tx.role  // The server supplies both, for the same person.
  claim if succeeds {
    db.has_added(old db, boat_id, :withdrawal(Retraction { number, reason }))
  }

  claim every saved: Logbook {
    if (old db).is_valid() and (old db).has_logbook(boat_id, saved) {
      succeeds
        == (is_open_to(user, (old db).boat_row(boat_id))
          and (any report in standing_reports(saved) { report.number == number })
          and (user.role >= Role.clerk.rank
            or (saved.entries.get(number - 1)?.author_id == user.id
              and not withdrawal_needs_a_clerk(saved, number, tx.now))))
    }
  }

  book = access.logbook_of(db, user, boat_id)
  _ = report_to_alter(user, book, number, "withdraw")
  act = Act.withdrawal(Retraction { number, reason })
  access.check_hides_nothing(user, book, act, tx.now)
  db.write_entry(tx, boat_id, act)
}

// The report that `user` wants to withdraw or correct. `verb` says which, for a refusal.
pub fn report_to_alter(user: User, book: Logbook, number: Int, verb: Str) -> CheckIn {
  entry = book.entry(number) else fail calls.not_found("This boat has no such report.")
  report = book.check_ins().first_where(it => it.number == number)
    else fail calls.invalid("That report no longer stands. Someone may have just withdrawn it.")

  if not access.may_alter(user, entry) {
    fail calls.forbidden("Only a clerk can {verb} a report that someone else filed.")
  }

  report
}

fn Filing.report_of(self, step: Step) -> Report {
  claim result.step == step and result.happened_at == @minute() and result.note == @note

  Report { step, happened_at: @day.at(@time).round_down(1m), note: @note }
}

spec fn Filing.minute(self) -> Moment { @day.at(@time).round_down(1m) }

pub spec fn is_possible(book: Logbook, at: Moment, now: Moment) -> Bool {
  at <= now + 5m and time.date(at).year >= 2000 and is_free(book, at)
}

pub fn check_time(book: Logbook, at: Moment, now: Moment) {
  claim succeeds == is_possible(book, at, now)

  if logbook.is_in_future(at, now) {
    fail calls.invalid("That hasn't happened yet. In Iceland it's now {wording.moment(now, now)}.")
  }

  if time.date(at).year < earliest_year {
    fail calls.invalid("That's too long ago. Check the year.")
  }

  if book.in_same_minute(at).first() is some(other) {
    fail calls.invalid("There's already a report that this boat {other.step.verb} in that minute.")
  }
}
