// Asking a boat for its reports, and cancelling a request. Both are for clerks only.
import calls
import time
import server/backend { After, Tx, User }
import ../share/asking { Channel }
import ../share/roles { Role }
import ../share/steps { Gap }
import ../share/wording
import ./access
import ./account_mail
import ./logbook { Logbook, Message, NewReason, Request, Retraction }
import ./logbook_spec { standing_requests }
import ./request_mail
import ./state { State }
import ./trips { trips_in }
import ./wanted { asked_among, wanted_in }
import ./wanted_spec { is_wanted }

// The day and the time are Iceland's, and say when the reports are due.
pub data Terms { day: time.Date, time: time.TimeOfDay, message: Message = "" }

fn Terms.due(self) -> Moment { @day.at(@time).round_down(1m) }

fn Terms.request_for(self, gaps: [Gap], channel: Channel) -> Request {
  Request { gaps, due: @due(), message: @message, channel }
}

fn Terms.check(self, now: Moment) {
  if @due() <= now {
    // A refusal is plain text, so only no-break spaces can keep this on one line in the form.
    present = wording.moment(now, now).replace(" ", "\u{a0}")
    fail calls.invalid("The due time has to be in the future. In Iceland it's now {present}.")
  }
}

// `seen` is the boat's wanted reports, as the clerk saw them. Checking the mail settings needs a
// port, which a transaction can't use, so Asking's `save` is the transaction.
export mutation ask(
  _: User,
  boat_id: Text,
  seen: List<Gap>,
  channel: Channel,
  terms: Terms,
) -> After<Asking, ()> {
  if channel is :mail { account_mail.check_can_send() }
  After(Asking { boat_id, seen, channel, terms })
}

data Asking { boat_id: Text, seen: List<Gap>, channel: Channel, terms: Terms }

Asking is backend.Change {
  fn save(self, user: User, edit db: State, edit tx: Tx) {
    spec due = @terms.day.at(@terms.time).round_down(1m)
    claim if succeeds {
      db.has_added(old db, @boat_id, :request(Request {
        gaps: @seen,
        due,
        message: @terms.message,
        channel: @channel,
      }))
    }

    claim every saved: Logbook {
      if (old db).is_valid() and (old db).has_logbook(@boat_id, saved) {
        succeeds
          == (user.role >= Role.clerk.rank
            and (old db).boat_row(@boat_id) is some(boat)
            and due > tx.now
            and @seen.size > 0
            and @seen == wanted_in(trips_in(saved), tx.now)
            and (@channel is :phone
              or (any id in boat.skipper_ids {
                access.is_skipper_of((old tx).members.get(id), boat)
              })))
      }
    }

    // The request lists every report that's wanted, and no other.
    claim every saved: Logbook {
      if succeeds and (old db).is_valid() and (old db).has_logbook(@boat_id, saved) {
        every gap: Gap { @seen.has(gap) == is_wanted(saved, gap, tx.now) }
      }
    }

    claim if @channel is :phone { request_mail.add never called }

    // The proof of State.rules goes by this function's claims, and needs these too.
    claim if succeeds and (old db).is_valid() { db.is_valid() }
    claim if succeeds {
      user.role >= Role.clerk.rank
        and db.boat_row(@boat_id) is not none
        and due > tx.now
        and @seen.size > 0
        and db.is_signed(@boat_id, tx.user_id, tx.now)
    }

    access.check_asks(user)
    (boat, book) = (access.boat(db, user, @boat_id), access.logbook_of(db, user, @boat_id))
    gaps = wanted_in(trips_in(book), tx.now)
    if gaps.is_empty() {
      fail calls.invalid("No report is wanted from this boat now.")
    }

    if gaps != @seen {
      fail calls.invalid("This list has changed since you saw it. Close this and look again.")
    }

    @terms.check(tx.now)
    request = @terms.request_for(gaps, @channel)
    if @channel is :mail {
      skipper_ids = request_mail.recipients(db, tx, @boat_id, boat)
      if skipper_ids.is_empty() {
        fail calls.invalid("This boat has no skipper who can be mailed. Ask by phone instead.")
      }

      request_mail.add(edit tx, skipper_ids, @boat_id, boat, book, request)
    }

    db.write_entry(tx, @boat_id, :request(request))
  }
}

// How many boats were asked, and the names of those that were skipped for having nobody to mail.
pub data Round { asked: Int = 0, skipped: List<Text> = [] }

// Makes a request by mail of each boat that has a report which isn't asked for.
export mutation ask_all(_: User, terms: Terms) -> After<AskingAll, Round> {
  account_mail.check_can_send()
  After(AskingAll { terms })
}

data AskingAll { terms: Terms }

AskingAll is backend.Change {
  fn save(self, user: User, edit db: State, edit tx: Tx) -> Round {
    access.check_asks(user)
    @terms.check(tx.now)
    var round = Round {}
    for (boat_id, boat) in access.boats(db, user) {
      book = access.logbook_of(db, user, boat_id)
      gaps = wanted_in(trips_in(book), tx.now)
      if asked_among(gaps, book.requests(), tx.now).size == gaps.size { continue }
      skipper_ids = request_mail.recipients(db, tx, boat_id, boat)
      if skipper_ids.is_empty() {
        round.skipped.push("{boat.name} {boat.mark}")
        continue
      }

      request = @terms.request_for(gaps, :mail)
      request_mail.add(edit tx, skipper_ids, boat_id, boat, book, request)
      db.write_entry(tx, boat_id, :request(request))
      round.asked += 1
    }

    round
  }
}

export mutation cancel(
  user: User,
  edit db: State,
  edit tx: Tx,
  boat_id: Text,
  number: Int,
  reason: NewReason,
) {
  claim if succeeds {
    db.has_added(old db, boat_id, :cancellation(Retraction { number, reason }))
  }

  // It doesn't have to cover anything, since one that doesn't may do so again.
  claim every saved: Logbook {
    if (old db).is_valid() and (old db).has_logbook(boat_id, saved) {
      succeeds
        == (user.role >= Role.clerk.rank
          and (old db).boat_row(boat_id) is not none
          and (any made in standing_requests(saved) { made.number == number }))
    }
  }

  access.check_asks(user)
  if not access.logbook_of(db, user, boat_id).requests().any(it => it.number == number) {
    fail calls.invalid("That request no longer stands. Someone may have just cancelled it.")
  }

  request_mail.drop_unsent(edit tx, boat_id, number)
  db.write_entry(tx, boat_id, :cancellation(Retraction { number, reason }))
}
