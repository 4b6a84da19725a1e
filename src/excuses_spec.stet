// What an excuse can never do, whatever is filed or withdrawn after it. None of this runs.
import ../share/steps { Gap }
import ./logbook { Excuse, Logbook }
import ./logbook_spec { adds, is_sound, standing_excuses, standing_reports }
import ./timeline { CheckIn }
import ./timeline_spec { have_own_times, was_skipped }
import ./trips { trips_in }
import ./trips_spec { comes_next, covers, is_covered, is_excused, owes, stage_at }

pub spec fn is_gap(check_ins: [CheckIn], gap: Gap) -> Bool {
  was_skipped(check_ins, gap) or comes_next(check_ins, gap)
}

// A step that's missing, or the unloading of a boat that has arrived, unless it's excused already.
pub spec fn may_be_excused(book: Logbook, gap: Gap) -> Bool {
  reports = standing_reports(book)
  (was_skipped(reports, gap) or (comes_next(reports, gap) and gap.step is :unloading))
    and not is_covered(reports, standing_excuses(book), gap)
}

// An excuse covers no more than one step of one trip.
pub proof fn excuse_covers_one_gap(check_ins: [CheckIn], excuse: Excuse, a: Gap, b: Gap) {
  require have_own_times(check_ins) and check_ins.all_distinct(report => report.number)
  require is_gap(check_ins, a) and covers(check_ins, excuse, a)
  require is_gap(check_ins, b) and covers(check_ins, excuse, b)

  claim a == b
}

// So saving one settles the gap that the clerk chose, and leaves every other as it was.
pub proof fn excuse_settles_its_gap_alone(book: Logbook, after: Logbook, excuse: Excuse, gap: Gap) {
  require is_sound(book) and is_sound(after) and adds(after, book, :excuse(excuse))
  require may_be_excused(book, excuse.gap) and covers(standing_reports(book), excuse, excuse.gap)

  claim owes(after, gap) == (owes(book, gap) and gap != excuse.gap)
  claim is_excused(standing_reports(after), standing_excuses(after), gap)
    == (is_excused(standing_reports(book), standing_excuses(book), gap) or gap == excuse.gap)

  logbook_spec.entry_changes_one_thing(book, after, :excuse(excuse))

  // Any gap that the new excuse covers is the one that it was given for.
  if is_gap(standing_reports(book), gap) and covers(standing_reports(book), excuse, gap) {
    excuse_covers_one_gap(standing_reports(book), excuse, gap, excuse.gap)
  }
}

// And it's shown in one place at most.
pub proof fn excuse_is_shown_once(book: Logbook, i: Int, j: Int, number: Int, a: Gap, b: Gap) {
  require is_sound(book)
  require stage_at(trips_in(book), i) == some(:excused(a, number))
  require stage_at(trips_in(book), j) == some(:excused(b, number))

  claim i == j

  (trips, reports, excuses) = (trips_in(book), book.check_ins(), book.excuses())
  prove trips_spec.shows(trips, :excused(a, number))
    and trips_spec.shows(trips, :excused(b, number))
  if excuses.first_where(given => given.number == number) is some(found) {
    excuse_covers_one_gap(reports, found.excuse, a, b)
  }

  prove if i < j {
    trips_spec.comes_before(stage_at(trips, i), stage_at(trips, j))
  }

  prove if j < i {
    trips_spec.comes_before(stage_at(trips, j), stage_at(trips, i))
  }
}

// `seen` is the reports that stood when the clerk excused a gap, and `now` is any reports at all.
// The excuse never covers a gap that lies within one that the clerk saw on another trip.
pub proof fn excuse_never_reaches_another_gap(
  seen: [CheckIn],
  now: [CheckIn],
  excuse: Excuse,
  other: Gap,
  gap: Gap,
) {
  require is_gap(seen, excuse.gap) and is_gap(seen, other) and other != excuse.gap
  require other.step == gap.step and lies_within(gap, other)

  claim not covers(now, excuse, gap)
}

pub spec fn lies_within(inner: Gap, outer: Gap) -> Bool {
  (outer.span.after is not some(start) or (inner.span.after is some(after) and start <= after))
    and (outer.span.before is not some(end)
      or (inner.span.before is some(before) and before <= end))
}

// Nor does it reach past the next departure or the last unloading, or outlast the report that it
// goes with.
pub proof fn excuse_stays_on_its_trip(now: [CheckIn], excuse: Excuse, gap: Gap) {
  require now.all_distinct(report => report.number)
    and is_gap(now, gap)
    and covers(now, excuse, gap)

  claim any own in now { own.number == excuse.beside }
  claim every own in now {
    every other in now {
      if own.number == excuse.beside {
        not (other.step is :departure
            and own.at < other.at
            and gap.span.after is some(after)
            and other.at <= after)
          and not (other.step is :unloading
            and other.at < own.at
            and gap.span.before is some(before)
            and before <= other.at)
      }
    }
  }
}
