// One boat's trips, as its screen shows them.
import server/backend { Now, User }
import ../share/steps { Gap, Step, trips_on_page }
import ./access
import ./board { BoatSummary }
import ./logbook { Logbook }
import ./shown_entries { ShownExcuse, Signature, entry_in, shown_excuse, signature_of }
import ./state { State }
import ./timeline { CheckIn }
import ./trips { ExcuseInForce, Stage, excuses_in_force, trips_in }

pub data ShownReport {
  step: Step,
  at: Moment,
  corrected_from: Moment?,  // The time first filed, even if it has been corrected back to that.
  note: Text,
  signature: Signature,
  may_withdraw: Bool,
  may_correct: Bool,
}

pub type ShownStage =
  | reported(ShownReport)
  | excused(step: Step, by: List<ShownExcuse>)
  | missing(Gap)
  | awaited(Gap)
  | ahead(Step)

pub data ShownTrip { key number: Int, stages: List<ShownStage> }
pub data TripPage { boat: BoatSummary, trips: List<ShownTrip>, page: Size, page_count: Size }

// Gives the latest trips first. A page that doesn't exist is taken for the nearest that does.
export query trip_page(user: User, db: State, now: Now, boat_id: Text, page: Int) -> TripPage {
  claim succeeds == access.is_open_to(user, db.boat_row(boat_id))
  claim if succeeds {
    result.boat.id == boat_id
      and result.boat.has_right_holes(db)
      and result.boat.has_right_doubts(db)
      and result.boat.has_right_asks(db, now)
  }

  book = access.logbook_of(db, user, boat_id)
  (all_trips, in_force) = (trips_in(book), excuses_in_force(book))
  corrected = book.corrected_times()
  page_count = max(1, all_trips.size.ceil_div(trips_on_page))
  shown_page = page.clamp(1, page_count)
  end = all_trips.size - (shown_page - 1) * trips_on_page
  TripPage {
    boat: board.summary(db, user, now, boat_id, access.boat(db, user, boat_id), book, all_trips),
    trips: all_trips[max(0, end - trips_on_page)..end].reversed().map(trip => ShownTrip {
      number: trip.number,
      stages: trip.stages.map(stage => shown_stage(db, user, book, in_force, corrected, stage)),
    }),
    page: shown_page,
    page_count,
  }
}

fn shown_stage(
  db: State,
  user: User,
  book: Logbook,
  in_force: [ExcuseInForce],
  corrected: Map<Int, Moment>,
  stage: Stage,
) -> ShownStage {
  match stage {
    :reported(check_in) => :reported(shown_report(db, user, book, corrected, check_in))
    :excused(gap, _) => {
      covering = in_force.filter(it => it.gap == gap)
      :excused(gap.step, covering.map(it => shown_excuse(db, entry_in(book, it.number))))
    }
    :missing(gap) => :missing(gap)
    :awaited(gap) => :awaited(gap)
    :ahead(step) => :ahead(step)
  }
}

fn shown_report(
  db: State,
  user: User,
  book: Logbook,
  corrected: Map<Int, Moment>,
  check_in: CheckIn,
) -> ShownReport {
  entry = entry_in(book, check_in.number)
  :report(report) = entry.act else panic("this entry is a report")
  ShownReport {
    step: check_in.step,
    at: check_in.at,
    corrected_from: if corrected.has(check_in.number) { report.happened_at } else { none },
    note: report.note,
    signature: signature_of(db, entry),
    may_withdraw: access.may_alter(user, entry),
    may_correct: access.may_alter(user, entry),
  }
}
