// What counts in a logbook, and what's true of every one that's saved. None of this runs.
import ../share/steps { Step }
import ./logbook { Act, Entry, Logbook, OpenExcuse, OpenRequest }
import ./timeline { CheckIn }
import ./timeline_spec { have_own_times }

pub spec fn takes_back(entry: Entry, number: Int) -> Bool {
  entry.act is :withdrawal(retraction) | :revocation(retraction) | :cancellation(retraction)
    and retraction.number == number
}

pub spec fn is_taken_back(book: Logbook, number: Int) -> Bool {
  any entry in book.entries { takes_back(entry, number) }
}

// The time that the last correction of this report gave it, if it has had any.
pub spec fn corrected_time(entries: [Entry], number: Int) -> Moment? {
  last = try entries.last()
  if last.act is :correction(correction) and correction.number == number { return correction.to }
  corrected_time(entries[..entries.size - 1], number)
}

pub spec fn check_in_of(book: Logbook, entry: Entry) -> CheckIn? {
  :report(report) = entry.act else return none
  at = corrected_time(book.entries, entry.number) else report.happened_at
  CheckIn { number: entry.number, step: report.step, at }
}

pub spec fn excuse_of(entry: Entry) -> OpenExcuse? {
  :excuse(excuse) = entry.act else return none
  OpenExcuse { number: entry.number, excuse }
}

pub spec fn request_of(entry: Entry) -> OpenRequest? {
  :request(request) = entry.act else return none
  OpenRequest { number: entry.number, made_at: entry.written_at, request }
}

pub spec fn report_stands(book: Logbook, check_in: CheckIn) -> Bool {
  (any entry in book.entries { check_in_of(book, entry) == some(check_in) })
    and not is_taken_back(book, check_in.number)
}

pub spec fn excuse_stands(book: Logbook, given: OpenExcuse) -> Bool {
  (any entry in book.entries { excuse_of(entry) == some(given) })
    and not is_taken_back(book, given.number)
}

pub spec fn standing_reports(book: Logbook) -> [CheckIn] {
  claim every check_in: CheckIn { result.has(check_in) == report_stands(book, check_in) }
  claim if is_numbered(book) { result.all_distinct(check_in => check_in.number) }
  claim if is_sound(book) { have_own_times(result) }

  proof numbers_rise(book, book.entries.size)

  reports_among(book.entries, book)
}

pub spec fn standing_excuses(book: Logbook) -> [OpenExcuse] {
  claim every given: OpenExcuse { result.has(given) == excuse_stands(book, given) }

  excuses_among(book.entries, book)
}

pub spec fn standing_requests(book: Logbook) -> [OpenRequest] { requests_among(book.entries, book) }

spec fn reports_among(entries: [Entry], book: Logbook) -> [CheckIn] {
  entries.filter_map(entry => if is_taken_back(book, entry.number) {
    none
  } else {
    check_in_of(book, entry)
  })
}

spec fn excuses_among(entries: [Entry], book: Logbook) -> [OpenExcuse] {
  entries.filter_map(entry => if is_taken_back(book, entry.number) {
    none
  } else {
    excuse_of(entry)
  })
}

spec fn requests_among(entries: [Entry], book: Logbook) -> [OpenRequest] {
  entries.filter_map(entry => if is_taken_back(book, entry.number) {
    none
  } else {
    request_of(entry)
  })
}

pub spec fn is_numbered(book: Logbook) -> Bool {
  every i, entry in book.entries { entry.number == i + 1 }
}

pub spec fn has_own_minutes(book: Logbook) -> Bool {
  every a: CheckIn {
    every b: CheckIn {
      if report_stands(book, a) and report_stands(book, b) and a != b {
        a.at.round_down(1m) != b.at.round_down(1m)
      }
    }
  }
}

// No report that stands is for this minute.
pub spec fn is_free(book: Logbook, at: Moment) -> Bool {
  every other in standing_reports(book) { other.at.round_down(1m) != at.round_down(1m) }
}

pub spec fn stands_at(book: Logbook, number: Int, at: Moment) -> Bool {
  any report in standing_reports(book) { report.number == number and report.at == at }
}

// The same reports, with a new time for the one that has this number.
pub spec fn moved(reports: [CheckIn], number: Int, at: Moment) -> [CheckIn] {
  reports.map(report => if report.number == number { CheckIn { ..report, at } } else { report })
}

pub spec fn next_check_in(book: Logbook, step: Step, at: Moment) -> CheckIn {
  CheckIn { number: book.entries.size + 1, step, at }
}

// An entry that names another names an earlier one, of the right kind.
pub spec fn refers_back(book: Logbook, entry: Entry) -> Bool {
  match entry.act {
    :report(_) | :request(_) => true
    :withdrawal(retraction) =>
      retraction.number < entry.number and book.entry(retraction.number)?.act is some(:report(_))
    :excuse(excuse) =>
      excuse.beside < entry.number and book.entry(excuse.beside)?.act is some(:report(_))
    :revocation(retraction) =>
      retraction.number < entry.number and book.entry(retraction.number)?.act is some(:excuse(_))
    :cancellation(retraction) =>
      retraction.number < entry.number and book.entry(retraction.number)?.act is some(:request(_))
    :correction(correction) =>
      correction.number < entry.number and book.entry(correction.number)?.act is some(:report(_))
  }
}

pub spec fn is_sound(book: Logbook) -> Bool {
  is_numbered(book)
    and has_own_minutes(book)
    and (every entry in book.entries { refers_back(book, entry) })
}

// ## What an entry changes

pub spec fn adds(after: Logbook, book: Logbook, act: Act) -> Bool {
  after.entries.size == book.entries.size + 1
    and after.entries[..book.entries.size] == book.entries
    and after.entries[book.entries.size].act == act
}

// A report, an excuse or a request adds just itself. A withdrawal takes away just the report that
// it names, a revocation just the excuse, and a cancellation just the request. A correction changes
// just the time of the report that it names.
pub proof fn entry_changes_one_thing(book: Logbook, after: Logbook, act: Act) {
  require is_sound(book) and adds(after, book, act) and is_numbered(after)
  require refers_back(after, after.entries[book.entries.size])

  spec (reports, excuses) = (standing_reports(book), standing_excuses(book))
  spec number = after.entries.size
  claim standing_reports(after) == match act {
    :report(report) => reports + [CheckIn { number, step: report.step, at: report.happened_at }]
    :withdrawal(retraction) => reports.filter(report => report.number != retraction.number)
    :correction(correction) => moved(reports, correction.number, correction.to)
    else => reports
  }

  claim standing_excuses(after) == match act {
    :excuse(excuse) => excuses + [OpenExcuse { number, excuse }]
    :revocation(retraction) => excuses.filter(given => given.number != retraction.number)
    else => excuses
  }

  spec requests = standing_requests(book)
  spec made_at = after.entries[book.entries.size].written_at
  claim standing_requests(after) == match act {
    :request(request) => requests + [OpenRequest { number, made_at, request }]
    :cancellation(retraction) => requests.filter(made => made.number != retraction.number)
    else => requests
  }

  added = after.entries[book.entries.size]
  prove after.entries == book.entries + [added]

  earlier_entries_stand(book.entries, book, after, added)
  prove standing_reports(after)
    == reports_among(book.entries, after) + reports_among([added], after)
  prove standing_excuses(after)
    == excuses_among(book.entries, after) + excuses_among([added], after)
  prove standing_requests(after)
    == requests_among(book.entries, after) + requests_among([added], after)
  if act is :report(_) {
    prove corrected_time(after.entries, number) is none by {
      next_entry_is_uncorrected(book, book.entries.size)
    }
  }

  if act is not :withdrawal(_) | :correction(_) {
    prove every report in reports { not takes_back(added, report.number) }
    prove reports_among(book.entries, after) == reports
  }

  if act is not :revocation(_) { prove excuses_among(book.entries, after) == excuses }
  if act is not :cancellation(_) { prove requests_among(book.entries, after) == requests }
}

// So a new report has the time that it's filed with.
proof fn next_entry_is_uncorrected(book: Logbook, done: Int) {
  require is_sound(book) and 0 <= done <= book.entries.size

  claim corrected_time(book.entries[..done], book.entries.size + 1) is none

  if done > 0 { next_entry_is_uncorrected(book, done - 1) }
}

proof fn earlier_entries_stand(entries: [Entry], book: Logbook, after: Logbook, added: Entry) {
  require every n: Int {
    is_taken_back(after, n) == (is_taken_back(book, n) or takes_back(added, n))
  }

  require after.entries == book.entries + [added]

  claim reports_among(entries, after)
    == if added.act is :correction(correction) {
      moved(reports_among(entries, book), correction.number, correction.to)
    } else {
      reports_among(entries, book).filter(report => not takes_back(added, report.number))
    }

  claim excuses_among(entries, after)
    == excuses_among(entries, book).filter(given => not takes_back(added, given.number))
  claim requests_among(entries, after)
    == requests_among(entries, book).filter(made => not takes_back(added, made.number))

  if entries.size > 0 {
    earlier_entries_stand(entries[..entries.size - 1], book, after, added)
  }
}

// What a mutation has to check before it adds an entry.
pub spec fn may_add(book: Logbook, act: Act) -> Bool {
  match act {
    :report(report) => is_free(book, report.happened_at)
    :withdrawal(retraction) => book.entry(retraction.number)?.act is some(:report(_))
    :excuse(excuse) => book.entry(excuse.beside)?.act is some(:report(_))
    :revocation(retraction) => book.entry(retraction.number)?.act is some(:excuse(_))
    :request(_) => true
    :cancellation(retraction) => book.entry(retraction.number)?.act is some(:request(_))
    :correction(correction) =>
      stands_at(book, correction.number, correction.from) and is_free(book, correction.to)
  }
}

pub proof fn entry_keeps_book_sound(book: Logbook, after: Logbook, act: Act) {
  require is_sound(book) and may_add(book, act) and adds(after, book, act) and is_numbered(after)

  claim is_sound(after)
}

proof fn numbers_rise(book: Logbook, done: Int) {
  require 0 <= done <= book.entries.size

  spec reports = reports_among(book.entries[..done], book)
  claim if is_numbered(book) {
    every j in 0..reports.size {
      reports[j].number <= done and (every i in 0..j { reports[i].number < reports[j].number })
    }
  }

  if done > 0 { numbers_rise(book, done - 1) }
}
