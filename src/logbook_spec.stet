// What counts in a logbook, and what's true of every one that's saved. None of this runs.
import ./logbook { Entry, Excuse, Logbook }
import ./timeline { CheckIn }

pub spec fn takes_back(entry: Entry, number: Int) -> Bool {
  entry.act is :withdrawal(retraction) | :revocation(retraction) and retraction.number == number
}

pub spec fn is_taken_back(book: Logbook, number: Int) -> Bool {
  any entry in book.entries { takes_back(entry, number) }
}

pub spec fn check_in_of(entry: Entry) -> CheckIn? {
  :report(report) = entry.act else return none
  CheckIn { number: entry.number, step: report.step, at: report.happened_at }
}

pub spec fn excuse_of(entry: Entry) -> (Int, Excuse)? {
  :excuse(excuse) = entry.act else return none
  (entry.number, excuse)
}

pub spec fn report_stands(book: Logbook, check_in: CheckIn) -> Bool {
  (any entry in book.entries { check_in_of(entry) == some(check_in) })
    and not is_taken_back(book, check_in.number)
}

pub spec fn excuse_stands(book: Logbook, number: Int, excuse: Excuse) -> Bool {
  (any entry in book.entries { excuse_of(entry) == some((number, excuse)) })
    and not is_taken_back(book, number)
}

pub spec fn standing_reports(book: Logbook) -> [CheckIn] {
  claim every check_in: CheckIn { result.has(check_in) == report_stands(book, check_in) }

  book.entries.filter_map(entry => if is_taken_back(book, entry.number) {
    none
  } else {
    check_in_of(entry)
  })
}

pub spec fn standing_excuses(book: Logbook) -> [(Int, Excuse)] {
  claim every number: Int {
    every excuse: Excuse {
      result.has((number, excuse)) == excuse_stands(book, number, excuse)
    }
  }

  book.entries.filter_map(entry => if is_taken_back(book, entry.number) {
    none
  } else {
    excuse_of(entry)
  })
}

pub spec fn is_numbered(book: Logbook) -> Bool {
  every i, entry in book.entries { entry.number == i + 1 }
}

pub spec fn has_own_minutes(book: Logbook) -> Bool {
  every a: CheckIn {
    every b: CheckIn {
      if report_stands(book, a) and report_stands(book, b) and a != b {
        a.at.round_down(1m) != b.at.round_down(1m)
      }
    }
  }
}

pub spec fn is_sound(book: Logbook) -> Bool { is_numbered(book) and has_own_minutes(book) }
