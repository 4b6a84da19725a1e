// What the page is sent of excuses, requests and trips in doubt. The board, a boat's trips and its
// logbook all show these.
import ../share/asking { Channel }
import ../share/steps { Step, trips_on_page }
import ./account
import ./doubts { doubts_in }
import ./doubts_spec { show_what_is_in_doubt }
import ./logbook { Entry, Logbook }
import ./logbook_spec { is_numbered }
import ./state { State }
import ./trips { Trip }
import ./wanted { Asked }

// Who wrote an entry in the logbook, and when.
pub data Signature { number: Int, author: Text, written_at: Moment }

pub data ShownExcuse { step: Step, reason: Text, signature: Signature }

pub data ShownRequest { due: Moment, message: Text, channel: Channel, signature: Signature }

// `page` is the page of the boat's trips that has this one.
pub data ShownDoubt { key trip: Int, page: Int, unloaded_at: Moment, excuses: List<ShownExcuse> }

pub fn shown_doubts(db: State, book: Logbook, all_trips: [Trip]) -> List<ShownDoubt> {
  claim if is_numbered(book) { show_what_is_in_doubt(result, all_trips, book) }

  doubts_in(all_trips, book.excuses()).map(doubt => ShownDoubt {
    trip: doubt.trip,
    page: (all_trips.size - doubt.trip) / trips_on_page + 1,
    unloaded_at: doubt.unloaded_at,
    excuses: doubt.excuses.map(number => shown_excuse(db, entry_in(book, number))),
  })
}

// The requests that cover any of these reports, oldest first.
pub fn shown_requests(db: State, book: Logbook, asked: [Asked]) -> List<ShownRequest> {
  var numbers = Set<Int>()
  for report in asked {
    for number in report.requests { numbers.add(number) }
  }

  numbers.keys().sorted().map(number => shown_request(db, entry_in(book, number)))
}

pub fn shown_excuse(db: State, entry: Entry) -> ShownExcuse {
  :excuse(excuse) = entry.act else panic("this entry is an excuse")
  ShownExcuse { step: excuse.gap.step, reason: excuse.reason, signature: signature_of(db, entry) }
}

pub fn shown_request(db: State, entry: Entry) -> ShownRequest {
  :request(request) = entry.act else panic("this entry is a request")
  ShownRequest {
    due: request.due,
    message: request.message,
    channel: request.channel,
    signature: signature_of(db, entry),
  }
}

pub fn signature_of(db: State, entry: Entry) -> Signature {
  Signature {
    number: entry.number,
    author: account.name_of(db, entry.author_id),
    written_at: entry.written_at,
  }
}

// For a number that was worked out from this logbook.
pub fn entry_in(book: Logbook, number: Int) -> read Entry {
  book.entry(number) else panic("the trips came from this logbook")
}
