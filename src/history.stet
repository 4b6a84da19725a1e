// One boat's trips, as its screen shows them.
import server/backend { Now, User }
import ../share/asking { Channel }
import ../share/steps { Gap, Step }
import ./access
import ./account
import ./board { BoatSummary }
import ./doubts { doubts_in }
import ./doubts_spec { show_what_is_in_doubt }
import ./logbook { Entry, Logbook }
import ./logbook_spec { is_numbered }
import ./state { State }
import ./trips { ExcuseInForce, Stage, Trip, excuses_in_force, trips_in }
import ./wanted { Asked }

// Who wrote an entry in the logbook, and when.
pub data Signature { number: Int, author: Text, written_at: Moment }

pub data ShownReport {
  step: Step,
  at: Moment,
  corrected_from: Moment?,  // The time first filed, if it has ever been corrected.
  note: Text,
  signature: Signature,
  may_withdraw: Bool,
  may_correct: Bool,
}

pub data ShownExcuse { step: Step, reason: Text, signature: Signature }

pub data ShownRequest { due: Moment, message: Text, channel: Channel, signature: Signature }

// `page` is the page of the boat's trips that has this one.
pub data ShownDoubt { key trip: Int, page: Int, unloaded_at: Moment, excuses: List<ShownExcuse> }

pub type ShownStage =
  | reported(ShownReport)
  | excused(step: Step, by: List<ShownExcuse>)
  | missing(Gap)
  | awaited(Gap)
  | ahead(Step)

pub data ShownTrip { key number: Int, stages: List<ShownStage> }
pub data TripPage { boat: BoatSummary, trips: List<ShownTrip>, page: Size, page_count: Size }

const trips_on_page = 10

// Gives the latest trips first. A page that doesn't exist is taken for the nearest that does.
export query trip_page(user: User, db: State, now: Now, boat_id: Text, page: Int) -> TripPage {
  claim succeeds == access.is_open_to(user, db.boat_row(boat_id))
  claim if succeeds {
    result.boat.id == boat_id
      and result.boat.has_right_holes(db)
      and result.boat.has_right_doubts(db)
      and result.boat.has_right_asks(db, now)
  }

  book = access.logbook_of(db, user, boat_id)
  (all_trips, in_force) = (trips_in(book), excuses_in_force(book))
  corrected = book.corrected_times()
  page_count = max(1, all_trips.size.ceil_div(trips_on_page))
  shown_page = page.clamp(1, page_count)
  end = all_trips.size - (shown_page - 1) * trips_on_page
  TripPage {
    boat: board.summary(db, user, now, boat_id, access.boat(db, user, boat_id), book, all_trips),
    trips: all_trips[max(0, end - trips_on_page)..end].reversed().map(trip => ShownTrip {
      number: trip.number,
      stages: trip.stages.map(stage => shown_stage(db, user, book, in_force, corrected, stage)),
    }),
    page: shown_page,
    page_count,
  }
}

pub fn shown_doubts(db: State, book: Logbook, all_trips: [Trip]) -> List<ShownDoubt> {
  claim if is_numbered(book) { show_what_is_in_doubt(result, all_trips, book) }

  doubts_in(all_trips, book.excuses()).map(doubt => ShownDoubt {
    trip: doubt.trip,
    page: (all_trips.size - doubt.trip) / trips_on_page + 1,
    unloaded_at: doubt.unloaded_at,
    excuses: doubt.excuses.map(number => shown_excuse(db, entry_in(book, number))),
  })
}

// The requests that cover any of these reports, oldest first.
pub fn shown_requests(db: State, book: Logbook, asked: [Asked]) -> List<ShownRequest> {
  var numbers = Set<Int>()
  for report in asked {
    for number in report.requests { numbers.add(number) }
  }

  numbers.keys().sorted().map(number => shown_request(db, entry_in(book, number)))
}

fn shown_stage(
  db: State,
  user: User,
  book: Logbook,
  in_force: [ExcuseInForce],
  corrected: Map<Int, Moment>,
  stage: Stage,
) -> ShownStage {
  match stage {
    :reported(check_in) => {
      entry = entry_in(book, check_in.number)
      :reported(shown_report(db, user, entry, corrected.get(check_in.number)))
    }
    :excused(gap, _) => {
      covering = in_force.filter(it => it.gap == gap)
      :excused(gap.step, covering.map(it => shown_excuse(db, entry_in(book, it.number))))
    }
    :missing(gap) => :missing(gap)
    :awaited(gap) => :awaited(gap)
    :ahead(step) => :ahead(step)
  }
}

fn entry_in(book: Logbook, number: Int) -> read Entry {
  book.entry(number) else panic("the trips came from this logbook")
}

fn shown_report(db: State, user: User, entry: Entry, corrected_to: Moment?) -> ShownReport {
  :report(report) = entry.act else panic("this entry is a report")
  ShownReport {
    step: report.step,
    at: corrected_to else report.happened_at,
    corrected_from: corrected_to.map(_ => report.happened_at),
    note: report.note,
    signature: signature_of(db, entry),
    may_withdraw: access.may_alter(user, entry),
    may_correct: access.may_alter(user, entry),
  }
}

pub fn shown_excuse(db: State, entry: Entry) -> ShownExcuse {
  :excuse(excuse) = entry.act else panic("this entry is an excuse")
  ShownExcuse { step: excuse.gap.step, reason: excuse.reason, signature: signature_of(db, entry) }
}

pub fn shown_request(db: State, entry: Entry) -> ShownRequest {
  :request(request) = entry.act else panic("this entry is a request")
  ShownRequest {
    due: request.due,
    message: request.message,
    channel: request.channel,
    signature: signature_of(db, entry),
  }
}

fn signature_of(db: State, entry: Entry) -> Signature {
  Signature {
    number: entry.number,
    author: account.name_of(db, entry.author_id),
    written_at: entry.written_at,
  }
}
