// Plays drawn histories through the real server, and compares what people read with the model.
import test_tabs { css }
import time
import server/scenarios { TestClient, wait }
import ../share/steps { Gap, Standing, Step }
import ../share/wording
import ./account { signed_in }
import ./board { BoatSummary }
import ./corrections { Amendment, OwedChange }
import ./excuses
import ./history { ShownStage }
import ./logbook { Act, Correction, Report }
import ./main { play }
import ./model { Hour, Model, Move, Round, Turn }
import ./office {
  Office, correction_refusal, open_office, revoke_by_form, warning_for, withdrawal_refusal,
}
import ./reports { Filing }
import ./requests { Terms }
import ./timeline { CheckIn }
import ./trips { Stage }

test "after any history, a boat's screen and the board say what the model does" (moves: [Move; 40])
    with scenarios {
  set_time_limit(2m)
  play(() => {
    Office { katla, ari, saeunn, .. } = open_office()
    var plain = Model {}
    for move in moves {
      act = plain.act_for(move) else continue
      if move is :fill(choice, _) and act is :report(report) {
        gap = model.pick(plain.owed(), choice) else panic("the report is for this gap")
        if not tries_to_fill(ari, saeunn, plain, gap, report.happened_at) { continue }
      } else {
        carry_out(ari, katla, saeunn, plain, act)
      }

      plain.write(act)
      page = ari.send(Server.history.trip_page(saeunn, 1))
      var latest_trips = plain.trips().reversed()
      latest_trips.truncate(10)
      expect page.trips.map(trip => trip.stages.map(shown))
        == latest_trips.map(stages => expected(plain, stages))
      check_summary(page.boat, plain)
      check_summary(katla.send(Server.board.boats())[0], plain)
    }
  })
}

test "a form that's out of date never leaves a gap that it didn't warn of" (
  rounds: [(Step, Hour, Move); 16],
) with scenarios {
  set_time_limit(2m)
  play(() => {
    Office { katla, ari, saeunn, .. } = open_office()
    var plain = Model {}
    for (step, hour, meanwhile) in rounds {
      // Other people's reports are on the hour, unless they overrule an excuse that follows one of
      // these.
      at = model.moment_of(hour) + 30m
      if plain.reports.any(it => it.at == at) { continue }
      warning = warning_for(ari, saeunn, step, filing_for(at))
      told_of = plain.opened_by(step, at)
      if plain.act_for(meanwhile) is some(act) {
        match act {
          :withdrawal(it) => katla.send(Server.reports.withdraw(saeunn, it.number, it.reason))
          :correction(it) => correct_as_shown(katla, saeunn, plain, it)
          else => carry_out(katla, katla, saeunn, plain, act)
        }

        plain.write(act)
      }

      is_free = plain.reports.all(it => it.at != at)
      is_as_told = is_free and plain.opened_by(step, at).all(gap => told_of.has(gap))
      expect ari.post_call(Server.reports.file(saeunn, warning, step, filing_for(at))).status()
        == if is_as_told { 200 } else { 400 }
      if is_as_told { plain.write(:report(Report { step, happened_at: at })) }
    }
  })
}

test "after any history, the page lets a clerk revoke every excuse that could ever apply" (
  moves: [Move; 16],
) with scenarios, test_tabs {
  set_time_limit(2m)
  play(() => {
    Office { katla, ari, saeunn, .. } = open_office()
    plain = carry_out_all(ari, katla, saeunn, moves)
    tab = katla.open_tab("/boats/{saeunn}")
    for pardon in plain.pardons {
      button = "Revoke excuse no. {pardon.number}"
      tab.click("Trips")
      if not tab.is_visible(button) { tab.click("Logbook") }
      expect tab.is_visible(button)
      revoke_by_form(tab, button)
    }

    tab.click("Logbook")
    expect not tab.texts(css("tbody button")).has("Revoke")
    expect tab.count(css("tbody .badge", text: "Revoked"))
      == tab.count(css("tbody tr", showing: "Excused the"))
  })
}

test "after any history, the screens show just the model's trips in doubt" (rounds: [Round; 10])
    with scenarios, test_tabs {
  set_time_limit(2m)
  play(() => {
    Office { katla, ari, saeunn, .. } = open_office()
    plain = carry_out_all(ari, katla, saeunn, rounds.flat_map(round => round.moves()))
    doubts = plain.doubts()
    for who in [katla, ari] {
      tab = who.open_tab("/")
      expect tab.texts(css(".doubt-count"))
        == if doubts.is_empty() {
          []
        } else {
          ["{doubts.size.with_noun("trip", "trips")} in doubt"]
        }

      tab.click("Owed")
      expect tab.texts(css(".in-doubt tbody tr")) == doubts.map(((trip, at, overruled)) => {
        "Sæunn GK 12 Trip {trip} {wording.moment(at, at)}{" Drawn By katla".repeat(overruled.size)}"
      })

      var marked = List<Text>()
      for page in 1..=plain.trips().size.ceil_div(10) {
        tab.visit("/boats/{saeunn}?page={page}")
        marked += tab.texts(css(".trip:has(.doubt) h3"))
      }

      expect marked == doubts.reversed().map(it => "Trip {it.0}")
    }
  })
}

test "as time passes and a clerk asks, the board says what the model does" (turns: [Turn; 24])
    with scenarios {
  set_time_limit(2m)
  play(() => {
    opened = open_office()
    saeunn = opened.saeunn
    var plain = Model {}, katla = copy opened.katla, ari = copy opened.ari
    for turn in turns {
      if plain.take_turn(turn) is some(act) {
        carry_out(ari, katla, saeunn, plain, act)
        plain.write(act)
      }

      if plain.now > Clock.now() {
        wait(plain.now - Clock.now())

        // A history can outlast a session.
        katla = signed_in("katla")
        ari = signed_in("ari")
      }

      check_summary(ari.send(Server.history.trip_page(saeunn, 1)).boat, plain)
      check_summary(katla.send(Server.board.boats())[0], plain)
    }
  })
}

fn filing_for(at: Moment) -> Filing { Filing { day: time.date(at), time: time.time_of_day(at) } }

fn amendment_for(at: Moment) -> Amendment {
  Amendment { day: time.date(at), time: time.time_of_day(at), reason: "Drawn" }
}

// A gap's form takes just the times within it, unless that would leave something else missing.
fn tries_to_fill(who: TestClient, boat_id: Str, plain: Model, gap: Gap, at: Moment) -> Bool {
  is_within = (gap.span.after else Moment.epoch()) < at < (gap.span.before else at)
  is_fit = is_within and plain.forecast(gap.step, at) is :fills(_)
  expect who.post_call(Server.reports.fill(boat_id, gap, filing_for(at))).status()
    == if is_fit { 200 } else { 400 }
  is_fit
}

fn carry_out_all(skipper: TestClient, clerk: TestClient, boat_id: Str, moves: [Move]) -> Model {
  var plain = Model {}
  for move in moves {
    act = plain.act_for(move) else continue
    carry_out(skipper, clerk, boat_id, plain, act)
    plain.write(act)
  }

  plain
}

fn carry_out(skipper: TestClient, clerk: TestClient, boat_id: Str, plain: Model, act: Act) {
  match act {
    :report(report) => {
      (step, at) = (report.step, report.happened_at)
      forecast = plain.forecast(step, at)
      expect skipper.send(Server.reports.preview(boat_id, step, at)) == some(forecast)
      warned_of: List<Gap> = if forecast is :leaves_missing(skipped) { skipped } else { [] }
      for untold in warned_of {
        others = warned_of.filter(it => it != untold)
        expect skipper.send(Server.reports.file(boat_id, others, step, filing_for(at))) fails e
          and e.message.starts_with("Nothing was filed")
      }

      skipper.send(Server.reports.file(boat_id, warned_of, step, filing_for(at)))
    }
    :withdrawal(it) if plain.keeps(it.number) => {
      withdrawing = Server.reports.withdraw(boat_id, it.number, it.reason)
      expect skipper.send(withdrawing) fails e and e.message == withdrawal_refusal
      clerk.send(withdrawing)
    }
    :withdrawal(it) => skipper.send(Server.reports.withdraw(boat_id, it.number, it.reason))
    :excuse(it) => clerk.send(Server.excuses.grant(boat_id, it.gap, it.reason))
    :revocation(it) => clerk.send(Server.excuses.revoke(boat_id, it.number, it.reason))
    :request(it) => {
      terms = Terms { day: time.date(it.due), time: time.time_of_day(it.due) }
      clerk.send(Server.requests.ask(boat_id, it.gaps, it.channel, terms))
    }
    :cancellation(it) => clerk.send(Server.requests.cancel(boat_id, it.number, it.reason))
    :correction(it) if plain.pins(it) => {
      (added, removed) = plain.weigh(it)
      expect skipper.send(
        Server.corrections.correct(
          boat_id,
          it.number,
          it.from,
          OwedChange { added, removed },
          amendment_for(it.to),
        )
      ) fails e and e.message == correction_refusal
      correct_as_shown(clerk, boat_id, plain, it)
    }
    :correction(it) => correct_as_shown(skipper, boat_id, plain, it)
  }
}

// The form shows what the model says, and a correction that was shown anything else is refused.
fn correct_as_shown(who: TestClient, boat_id: Str, plain: Model, correction: Correction) {
  Correction { number, from, to, .. } = correction
  (added, removed) = plain.weigh(correction)
  change = OwedChange { added, removed }
  expect who.send(Server.corrections.preview(boat_id, number, to)) == some(change)

  amendment = amendment_for(to)
  for partial in [OwedChange { added }, OwedChange { removed }] {
    if partial == change { continue }
    expect who.send(Server.corrections.correct(boat_id, number, from, partial, amendment)) fails e
      and e.message.starts_with("Nothing was saved")
  }

  who.send(Server.corrections.correct(boat_id, number, from, change, amendment))
}

// An excused step is shown with its excuses' numbers, and no span.
type Seen = plain(Stage) | excused(Step, List<Int>)

fn shown(stage: ShownStage) -> Seen {
  match stage {
    :reported(it) =>
      :plain(:reported(CheckIn { number: it.signature.number, step: it.step, at: it.at }))
    :excused(step, covering) => :excused(step, covering.map(it => it.signature.number))
    :missing(gap) => :plain(:missing(gap))
    :awaited(gap) => :plain(:awaited(gap))
    :ahead(step) => :plain(:ahead(step))
  }
}

fn expected(plain: Model, stages: [Stage]) -> List<Seen> {
  own = stages.filter_map(it => if it is :reported(report) { some(report) } else { none })
  stages.map(stage => match stage {
    :excused(gap, _) => Seen.excused(gap.step, plain.pardons_for(gap, own))
    else => Seen.plain(stage)
  })
}

fn check_summary(boat: BoatSummary, plain: Model) {
  expect boat.holes.flat_map(hole => hole.gaps) == plain.owed()
  expect boat.doubts.map(it => (it.trip, it.unloaded_at, it.excuses.map(by => by.signature.number)))
    == plain.doubts()
  expect boat.quiet == plain.wanted().first_where(gap => gap.span.before is none)
  expect boat.asked == plain.asked()
  expect boat.requests.map(it => it.signature.number)
    == plain.demands.map(it => it.number).filter(n => plain.asked().any(it => it.requests.has(n)))
  expect boat.latest == plain.reports.max_by(it => it.at)
  came_home_empty = plain.trips().last()?.last() is some(:excused(_, _))
  expect boat.standing == match boat.latest?.step {
    none => Standing.unreported
    some(:departure) => :at_sea
    some(:heading_home) => :heading_home
    some(:arrival) if not came_home_empty => :unloading
    else => :in_port
  }
}
