// The board, which says where each boat stands, which reports it owes or has been asked for, and
// which trips are in doubt.
import server/backend { Now, User }
import ../share/steps { Gap, Standing, recent_time }
import ./access { is_open_to }
import ./account
import ./doubts_spec { show_what_is_in_doubt, trips_in_doubt }
import ./logbook { Logbook }
import ./shown_entries { ShownDoubt, ShownRequest, shown_doubts, shown_requests }
import ./state { Boat, State }
import ./stretches { Stretch, stretches_since }
import ./timeline { CheckIn }
import ./trips { Hole, Trip, holes_in, trips_in }
import ./trips_spec { list_what_is_owed, owes }
import ./wanted { Asked, asked_in, quiet_gap }
import ./wanted_spec { is_quiet, list_what_is_asked }

pub data BoatSummary {
  key id: Text,
  name: Text,
  mark: Text,
  is_retired: Bool,
  home_port: Text,
  skippers: List<Text>,
  standing: Standing,
  latest: CheckIn?,
  holes: List<Hole>,
  quiet: Gap?,  // The next report, if the boat has gone quiet.
  asked: List<Asked>,
  requests: List<ShownRequest>,  // Those that cover a report.
  doubts: List<ShownDoubt>,
  recent: List<Stretch>,
  may_excuse: Bool,
  may_ask: Bool,
}

export query boats(user: User, db: State, now: Now) -> List<BoatSummary> {
  claim succeeds

  // The board has only boats that the person may see, each with just what it owes, has been asked
  // for and has in doubt.
  claim if succeeds {
    every shown in result {
      is_open_to(user, db.boat_row(shown.id))
        and shown.has_right_holes(db)
        and shown.has_right_doubts(db)
        and shown.has_right_asks(db, now)
    }
  }

  // None of theirs is left off if it's in service, owes a report or has a trip in doubt.
  claim every id: Text {
    if succeeds and is_open_to(user, db.boat_row(id)) and must_be_shown(db, id) {
      any shown in result { shown.id == id }
    }
  }

  visible = access.boats(db, user)
  var board = List<BoatSummary>()
  for done, (id, boat) in visible {
    invariant every it in board {
      is_open_to(user, db.boat_row(it.id))
        and it.has_right_holes(db)
        and it.has_right_doubts(db)
        and it.has_right_asks(db, now)
    }

    invariant every i in 0..done {
      if must_be_shown(db, visible[i].0) {
        any it in board { it.id == visible[i].0 }
      }
    }

    book = access.logbook_of(db, user, id)
    shown = summary(db, user, now, id, boat, book, trips_in(book))
    prove shown.id == id and shown.has_right_holes(db) and shown.has_right_doubts(db)
    prove shown.has_right_asks(db, now)
    prove if owes_a_report(db, id) { shown.holes.size > 0 }
    prove if has_a_doubt(db, id) { shown.doubts.size > 0 }
    if not (boat.is_retired and shown.is_settled()) { board.push(shown) }
  }

  board
}

spec fn must_be_shown(db: State, id: Str) -> Bool {
  db.boat_row(id)?.is_retired == false or owes_a_report(db, id) or has_a_doubt(db, id)
}

spec fn has_a_doubt(db: State, id: Str) -> Bool {
  db.is_valid()
    and (any book: Logbook { db.has_logbook(id, book) and trips_in_doubt(book).size > 0 })
}

spec fn owes_a_report(db: State, id: Str) -> Bool {
  db.is_valid()
    and (any book: Logbook {
      db.has_logbook(id, book) and (any gap: Gap { owes(book, gap) })
    })
}

pub spec fn BoatSummary.has_right_holes(self, db: State) -> Bool {
  every book: Logbook {
    if db.is_valid() and db.has_logbook(@id, book) { list_what_is_owed(@holes, book) }
  }
}

pub spec fn BoatSummary.has_right_doubts(self, db: State) -> Bool {
  every book: Logbook {
    if db.is_valid() and db.has_logbook(@id, book) {
      show_what_is_in_doubt(@doubts, trips_in(book), book)
    }
  }
}

pub spec fn BoatSummary.has_right_asks(self, db: State, now: Moment) -> Bool {
  every book: Logbook {
    if db.is_valid() and db.has_logbook(@id, book) {
      list_what_is_asked(@asked, book, now)
        and (every gap: Gap { (@quiet == gap) == is_quiet(book, gap, now) })
    }
  }
}

// Retiring a boat mustn't hide a report that it owes, or a trip that's unfinished or in doubt.
fn BoatSummary.is_settled(self) -> Bool {
  @holes.is_empty() and @doubts.is_empty() and @standing is :in_port | :unreported
}

pub fn summary(
  db: State,
  user: User,
  now: Moment,
  id: Str,
  boat: Boat,
  book: Logbook,
  all_trips: [Trip],
) -> BoatSummary {
  latest = copy all_trips.last()?.check_ins().last()
  asked = asked_in(all_trips, book.requests(), now)
  BoatSummary {
    id,
    name: boat.name,
    mark: boat.mark,
    is_retired: boat.is_retired,
    home_port: boat.home_port,
    skippers: account.names_of(db, boat.skipper_ids),
    standing: all_trips.last()?.standing() else :unreported,
    latest,
    holes: holes_in(all_trips),
    quiet: quiet_gap(all_trips, now),
    requests: shown_requests(db, book, asked),
    asked,
    doubts: shown_doubts(db, book, all_trips),
    recent: stretches_since(all_trips, now - recent_time),
    may_excuse: access.is_clerk(user),
    may_ask: access.is_clerk(user),
  }
}
