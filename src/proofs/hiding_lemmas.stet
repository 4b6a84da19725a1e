// The steps from the four refusals of a skipper's correction to `correction_hides_nothing`.
part of hiding_spec

proof fn allowed_correction_hides_nothing(
  book: Logbook,
  after: Logbook,
  correction: Correction,
  now: Moment,
) {
  require is_sound(book) and is_sound(after) and adds(after, book, :correction(correction))
  require not correction_needs_a_clerk(book, correction.number, correction.to, now)

  claim correction_hides_nothing(book, after, now)

  logbook_spec.entry_changes_one_thing(book, after, :correction(correction))
  (reports, others, excuses) = (book.check_ins(), after.check_ins(), book.excuses())
  prove others == moved(reports, correction.number, correction.to)
  prove after.excuses() == excuses and after.requests() == book.requests()
  correction_keeps_order(reports, others, correction.number, correction.to)
  trips_keep_their_reports(reports, others, excuses)
  excuses_keep_their_places(trips_in(book), trips_in(after), reports, others, excuses)
  doubts_stay(trips_in(book), trips_in(after), excuses)
}

proof fn correction_keeps_order(reports: [CheckIn], others: [CheckIn], number: Int, at: Moment) {
  require others == moved(reports, number, at) and not passes_another(reports, number, at)
  require have_own_times(reports)
    and have_own_times(others)
    and reports.all_distinct(it => it.number)

  claim are_alike(reports, others)
}

proof fn trips_keep_their_reports(reports: [CheckIn], others: [CheckIn], excuses: [OpenExcuse]) {
  require have_own_times(reports) and have_own_times(others) and are_alike(reports, others)

  claim have_same_reports(trips_of(reports, excuses), trips_of(others, excuses))

  trips_spec.timeline_keeps_its_places(slots_of(reports), slots_of(others), reports, others)
}

proof fn excuses_keep_their_places(
  earlier: [Trip],
  later: [Trip],
  reports: [CheckIn],
  others: [CheckIn],
  excuses: [OpenExcuse],
) {
  require are_trips_of(earlier, reports, excuses) and are_trips_of(later, others, excuses)
  require have_same_reports(earlier, later)
  require reports.all_distinct(it => it.number) and excuses.all_distinct(it => it.number)

  claim every from: Int {
    every to: Int {
      if excuse_at(earlier, from) is some(number) and excuse_at(later, to) == number { from == to }
    }
  }

  prove every from: Int {
    every to: Int {
      if excuse_at(earlier, from) is some(number) and excuse_at(later, to) == number { from == to }
    }
  } by {
    if excuse_at(earlier, from) is some(number) and excuse_at(later, to) == number {
      excuse_is_by_its_report(earlier, reports, excuses, from)
      excuse_is_by_its_report(later, others, excuses, to)
      numbers_are_shown_once(earlier, reports, excuses)
    }
  }
}

proof fn excuse_is_by_its_report(
  all_trips: [Trip],
  reports: [CheckIn],
  excuses: [OpenExcuse],
  place: Int,
) {
  require are_trips_of(all_trips, reports, excuses) and excuse_at(all_trips, place) is not none

  claim any given in excuses {
    excuse_at(all_trips, place) == given.number
      and Int(given.excuse.gap.step) == place % 4
      and (any i in 0..4 * all_trips.size {
        number_at(all_trips, i) == given.excuse.beside and i / 4 == place / 4
      })
  }

  prove every t in 0..all_trips.size {
    every s in 0..4 {
      stage_at(all_trips, 4 * t + s) == some(all_trips[t].stages[s])
    }
  }
}

proof fn numbers_are_shown_once(all_trips: [Trip], reports: [CheckIn], excuses: [OpenExcuse]) {
  require are_trips_of(all_trips, reports, excuses) and reports.all_distinct(it => it.number)

  claim every j in 0..4 * all_trips.size {
    every i in 0..j {
      number_at(all_trips, i) is none or number_at(all_trips, i) != number_at(all_trips, j)
    }
  }

  prove every i in 0..4 * all_trips.size {
    if stage_at(all_trips, i) is some(:reported(report)) {
      trips_spec.shows(all_trips, :reported(report)) and reports.has(report)
    }
  }
}

proof fn doubts_stay(earlier: [Trip], later: [Trip], excuses: [OpenExcuse]) {
  require are_whole(earlier) and are_whole(later) and have_same_reports(earlier, later)

  claim every t in 0..earlier.size {
    is_in_doubt(later[t], excuses) == is_in_doubt(earlier[t], excuses)
  }

  prove every t in 0..earlier.size {
    every s in 0..4 {
      number_of(later[t].stages[s]) == number_of(earlier[t].stages[s])
    }
  } by {
    prove number_at(later, 4 * t + s) == number_at(earlier, 4 * t + s)
  }
}
