import tasks
import extra/data_table { Query }
import server/scenarios { TestClient, kill, start }
import ../share/steps { Span, Step }
import ./history
import ./main { play }
import ./office {
  Followed, Office, amendment_for, ask_for_all, at, change_for, chased, correct_to,
  correction_refusal, february, file_all, file_day, followed, moment, office_with_a_hole,
  office_with_an_empty_trip, open_office, owed, report_no, wait_until, withdrawal_refusal,
}
import ./people { invited }
import ./timeline { CheckIn }
import ./board
import ./excuses
import ./log_lines

with scenarios

// The logbook, oldest first.
fn entries(who: TestClient, boat_id: Str) -> List<Text> {
  who.send(Server.log_lines.list(boat_id, Query {})).rows
    .reversed()
    .map(line => { "{line.author}: {line.text} {line.status.label}".trim() })
}

fn gaps(taken: [Step], after: Str, before: Str) -> List<Gap> {
  taken.map(step => Gap { step, span: Span { after: moment(after), before: moment(before) } })
}

test "a report counts once at its latest time, and keeps the first one, through a restart" {
  play(() => {
    Office { ari, saeunn, .. } = open_office()
    file_day(ari, saeunn, february(1), [:departure])
    expect report_no(ari, saeunn, 1).corrected_from is none
    correct_to(ari, saeunn, 1, "02-01 05:30")
    expect followed(ari, saeunn) == Followed { trips: 1 }
    boat = copy ari.send(Server.board.boats())[0]
    expect boat.latest == CheckIn { number: 1, step: :departure, at: moment("02-01 05:30") }
    correct_to(ari, saeunn, 1, "02-01 05:45")
    kill()
    start([])

    report = report_no(ari, saeunn, 1)
    expect report.at == moment("02-01 05:45") and report.corrected_from == moment("02-01 06:00")
    expect entries(ari, saeunn) == [
      "ari: Left port 1 Feb 06:00 Corrected",
      "ari: Corrected report no. 1 from 1 Feb 06:00 to 1 Feb 05:30",
      "ari: Corrected report no. 1 from 1 Feb 05:30 to 1 Feb 05:45",
    ]
  })
}

test "the spans of what's owed follow a correction, and are still asked for" {
  play(() => {
    Office { katla, ari, saeunn, .. } = office_with_a_hole()
    ask_for_all(katla, saeunn)
    shorter = gaps(Step.all[1..], "02-01 06:00", "02-08 04:00")
    expect change_for(ari, saeunn, 2, "02-08 04:00")
      == OwedChange { added: shorter, removed: gaps(Step.all[1..], "02-01 06:00", "02-08 06:00") }
    correct_to(ari, saeunn, 2, "02-08 04:00")
    expect owed(ari, saeunn) == shorter
    expect chased(ari, saeunn) == ["due 3 Mar 09:00"; 3]
  })
}

test "a clerk's correction can split a trip, or make two read as one" {
  play(() => {
    Office { katla, ari, saeunn, .. } = open_office()
    file_day(ari, saeunn, february(1), Step.all)
    four = gaps([:heading_home], "02-01 06:00", "02-01 16:00")
      + gaps([:unloading, :departure], "02-01 16:00", "02-01 17:00")
      + gaps([:arrival], "02-01 17:00", "02-01 18:00")
    expect change_for(ari, saeunn, 2, "02-01 17:00") == OwedChange { added: four }
    correct_to(katla, saeunn, 2, "02-01 17:00")
    expect followed(ari, saeunn).trips == 2 and owed(ari, saeunn) == four

    expect correct_to(ari, saeunn, 2, "02-01 14:00") fails e and e.message == correction_refusal
    expect change_for(katla, saeunn, 2, "02-01 14:00") == OwedChange { removed: four }
    correct_to(katla, saeunn, 2, "02-01 14:00")
    expect followed(ari, saeunn) == Followed { trips: 1 }
    expect report_no(ari, saeunn, 2).corrected_from == moment("02-01 14:00")
  })
}

test "an excuse still goes with its report once that's corrected" {
  play(() => {
    Office { katla, ari, saeunn, .. } = office_with_an_empty_trip(february(1))
    correct_to(katla, saeunn, 3, "02-01 16:30")
    page = ari.send(Server.history.trip_page(saeunn, 1))
    expect page.trips[0].stages[3] is :excused(_, _) and page.boat.standing is :in_port
    file_day(ari, saeunn, february(1), [:unloading])
    expect followed(ari, saeunn) == Followed { trips: 1, in_doubt: [1] }
  })
}

test "a clerk's correction can take an excuse to a later trip, and the first's unloading is then owed" {
  play(() => {
    Office { katla, ari, saeunn, .. } = office_with_an_empty_trip(february(1))
    file_day(ari, saeunn, february(8), [:departure, :heading_home])
    correct_to(katla, saeunn, 3, "02-08 16:00")
    expect owed(ari, saeunn) == gaps([:arrival, :unloading], "02-01 14:00", "02-08 06:00")
    expect ari.send(Server.board.boats())[0].standing is :in_port
  })
}

test "a report that a clerk has corrected is still its skipper's, who can withdraw it" {
  play(() => {
    Office { katla, ari, saeunn, .. } = open_office()
    file_day(ari, saeunn, february(1), [:departure])
    filing = reports.Filing { ..at("02-01 14:00"), note: "Full hold" }
    ari.send(Server.reports.file(saeunn, [], :heading_home, filing))
    file_day(ari, saeunn, february(1), [:arrival, :unloading])
    correct_to(katla, saeunn, 2, "02-01 13:00")
    report = report_no(ari, saeunn, 2)
    expect report.signature.author == "ari" and report.note == "Full hold" and report.may_correct
    expect entries(ari, saeunn)[4]
      == "katla: Corrected report no. 2 from 1 Feb 14:00 to 1 Feb 13:00"
    expect file_all(ari, saeunn, ["arrival 02-01 13:00"]) fails e
      and e.message == "There's already a report that this boat headed home in that minute."

    ari.send(Server.reports.withdraw(saeunn, 2, "Not ours"))
    expect owed(ari, saeunn) == gaps([:heading_home], "02-01 06:00", "02-01 16:00")
    expect entries(ari, saeunn)[1] == "ari: Headed home 1 Feb 14:00 Withdrawn"
    again =
      Server.corrections.correct(saeunn, 2, report.at, OwedChange {}, amendment_for("02-01 12:00"))
    for who in [ari, katla] {
      expect who.send(again) fails e and e.message.starts_with("That report no longer stands.")
    }
  })
}

test "a correction with a bad time or from the wrong person is refused, and saves nothing" {
  play(() => {
    Office { katla, ari, birna, saeunn, .. } = open_office()
    file_day(ari, saeunn, february(1), [:departure, :heading_home])
    file_day(katla, saeunn, february(1), [:arrival])
    expect correct_to(ari, saeunn, 2, "02-01 14:00") fails e
      and e.message == "That's the time that this report already has."
    expect correct_to(ari, saeunn, 2, "02-01 16:00") fails e
      and e.message == "There's already a report that this boat arrived in that minute."
    expect correct_to(katla, saeunn, 3, "03-01 09:10") fails e
      and e.message.starts_with("That hasn't happened yet.")
    expect correct_to(ari, saeunn, 3, "02-01 16:30") fails e
      and e.message == "Only a clerk can correct a report that someone else filed."

    (six, same, early) = (moment("02-01 06:00"), OwedChange {}, amendment_for("02-01 05:30"))
    long_ago = amendment_for("02-01 06:00", year: 1999)
    expect ari.send(Server.corrections.correct(saeunn, 1, six, same, long_ago)) fails e
      and e.message == "That's too long ago. Check the year."
    expect birna.send(Server.corrections.correct(saeunn, 1, six, same, early)) fails e
      and e.message == "That boat isn't on your board."
    expect birna.send(Server.corrections.preview(saeunn, 1, six)) fails e and e.kind is :not_found
    for number in [0, 4] {
      expect ari.send(Server.corrections.correct(saeunn, number, six, same, early)) fails e
        and e.message == "This boat has no such report."
    }

    expect entries(ari, saeunn).size == 3
  })
}

test "a withdrawal and a correction are refused for the same things first, and then for their own" {
  play(() => {
    Office { katla, ari, saeunn, .. } = office_with_an_empty_trip(february(1))
    file_day(katla, saeunn, february(4), [:departure, :heading_home])
    katla.send(Server.reports.withdraw(saeunn, 6, "A slip"))
    no_report = "This boat has no such report."
    gone = "That report no longer stands. Someone may have just withdrawn it."
    refusals: [(Int, Str, Str)] = [
      (8, no_report, no_report),
      (4, gone, gone),
      (6, gone, gone),
      (
        5,
        "Only a clerk can withdraw a report that someone else filed.",
        "Only a clerk can correct a report that someone else filed.",
      ),
      (3, withdrawal_refusal, "That hasn't happened yet. In Iceland it's now 1 Mar 09:00."),
    ]

    (arrived, tomorrow) = (moment("02-01 16:00"), amendment_for("03-02 16:00"))
    for (number, to_withdrawal, to_correction) in refusals {
      expect ari.send(Server.reports.withdraw(saeunn, number, "A slip")) fails e
        and e.message == to_withdrawal
      correcting = Server.corrections.correct(saeunn, number, arrived, OwedChange {}, tomorrow)
      expect ari.send(correcting) fails e and e.message == to_correction
    }

    unseen = OwedChange { added: gaps([:unloading], "02-01 16:30", "02-04 06:00") }
    later = Server.corrections.correct(saeunn, 3, arrived, unseen, amendment_for("02-01 16:30"))
    expect ari.send(later) fails e and e.message == correction_refusal
    expect katla.send(later) fails e and e.message.starts_with("Nothing was saved")
    expect entries(ari, saeunn).size == 7
  })
}

test "a gap of one minute takes no report, until a correction makes room" {
  play(() => {
    Office { ari, saeunn, .. } = open_office()
    file_all(ari, saeunn, ["departure 02-01 06:00", "arrival 02-01 06:01"])
    [gap] = owed(ari, saeunn) else panic("the heading home is owed")
    for when in ["02-01 06:00", "02-01 06:01"] {
      expect ari.send(Server.reports.fill(saeunn, gap, at(when))) fails e
        and e.message.starts_with("That time is outside this gap.")
    }

    correct_to(ari, saeunn, 2, "02-01 06:02")
    ari.send(Server.reports.fill(saeunn, owed(ari, saeunn)[0], at("02-01 06:01")))
    expect followed(ari, saeunn) == Followed { trips: 1 }
  })
}

test "a skipper can't correct the report of their boat's other skipper" {
  play(() => {
    Office { katla, .. } = open_office()
    ((dagur, dagur_id), (elin, elin_id)) = (invited("dagur"), invited("elin"))
    bara = office.register(katla, "Bára", "SH 27", [dagur_id, elin_id])
    file_day(dagur, bara, february(1), [:departure])
    expect not report_no(elin, bara, 1).may_correct
    expect correct_to(elin, bara, 1, "02-01 05:30") fails e and e.kind is :forbidden
  })
}

test "a correction is refused if the report's time has changed since it was seen" {
  play(() => {
    Office { katla, ari, saeunn, .. } = open_office()
    file_day(ari, saeunn, february(1), [:departure])
    (seen, shown) = (report_no(ari, saeunn, 1), change_for(ari, saeunn, 1, "02-01 05:30"))
    correct_to(katla, saeunn, 1, "02-01 05:00")
    stale = Server.corrections.correct(saeunn, 1, seen.at, shown, amendment_for("02-01 05:30"))
    expect ari.send(stale) fails e and e.message.contains("corrected to 1 Feb 05:00 since you saw")
    expect report_no(ari, saeunn, 1).at == moment("02-01 05:00")
  })
}

test "it's refused if it would now do something else to what's owed, but not for another gap" {
  play(() => {
    Office { katla, ari, saeunn, .. } = open_office()
    for day in [1, 8, 15] { file_day(ari, saeunn, february(day), [:departure]) }
    shown = change_for(ari, saeunn, 1, "02-01 05:30")
    day = each(1, 8)
    file_day(katla, saeunn, february(day), [:unloading])
    sent = Server.corrections.correct(
      saeunn,
      1,
      moment("02-01 06:00"),
      shown,
      amendment_for("02-01 05:30"),
    )

    expect ari.post_call(sent).status() == if day == 1 { 400 } else { 200 }
  })
}

test "of two corrections at once, of one report or to one minute, only one is saved" {
  play(() => {
    Office { katla, ari, saeunn, .. } = open_office()
    file_day(ari, saeunn, february(1), [:departure, :heading_home])
    (number, seen_at, when) =
      each((1, "02-01 06:00", "02-01 05:00"), (2, "02-01 14:00", "02-01 10:00"))
    (senders, same) = ([copy ari, katla], OwedChange {})
    sent = [
      Server.corrections.correct(
        saeunn,
        1,
        moment("02-01 06:00"),
        same,
        amendment_for("02-01 10:00"),
      ),
      Server.corrections.correct(saeunn, number, moment(seen_at), same, amendment_for(when)),
    ]

    simulate(only: [], () => {
      statuses = tasks.map_index(2, i => senders[i].post_call(sent[i]).status())
      expect statuses.sorted() == [200, 400]
    })

    expect entries(ari, saeunn).size == 3
  })
}

// ## What a skipper must leave to a clerk

// Ari is told to ask the office, and nothing is saved.
fn expect_refused(ari: TestClient, boat_id: Str, number: Int, when: Str) {
  before = entries(ari, boat_id)
  expect correct_to(ari, boat_id, number, when) fails e and e.message == correction_refusal
  expect entries(ari, boat_id) == before
}

test "only a clerk can move a report past another" {
  play(() => {
    Office { katla, ari, saeunn, .. } = open_office()
    file_day(ari, saeunn, february(1), [:departure])
    file_day(ari, saeunn, february(4), Step.all)
    expect_refused(ari, saeunn, 2, "02-09 06:00")
    correct_to(ari, saeunn, 2, "02-03 23:00")
    expect owed(ari, saeunn) == gaps(Step.all[1..], "02-01 06:00", "02-03 23:00")
    expect_refused(ari, saeunn, 3, "02-04 17:00")
    correct_to(katla, saeunn, 2, "02-09 06:00")
    expect followed(ari, saeunn) == Followed { trips: 2 }
  })
}

test "a skipper can't correct any report of a trip that has an excuse, until that's revoked" {
  play(() => {
    Office { katla, ari, saeunn, .. } = office_with_an_empty_trip(february(1))
    file_day(ari, saeunn, february(4), [:departure, :heading_home])
    for (number, when) in [(3, "02-04 16:00"), (3, "02-01 16:30"), (1, "02-01 05:30")] {
      expect_refused(ari, saeunn, number, when)
    }

    correct_to(ari, saeunn, 5, "02-04 05:30")
    expect ari.send(Server.history.trip_page(saeunn, 1)).trips[1].stages[3] is :excused(_, _)
    katla.send(Server.excuses.revoke(saeunn, 4, "It had a catch"))
    correct_to(ari, saeunn, 3, "02-01 16:30")
    expect owed(ari, saeunn) == gaps([:unloading], "02-01 16:30", "02-04 05:30")
  })
}

test "a skipper can't settle a doubt by moving the unloading to a later trip" {
  play(() => {
    Office { ari, saeunn, .. } = office_with_an_empty_trip(february(1))
    file_day(ari, saeunn, february(1), [:unloading])
    expect_refused(ari, saeunn, 5, "02-04 18:00")
    file_day(ari, saeunn, february(4), [:departure, :heading_home, :arrival])
    expect_refused(ari, saeunn, 5, "02-04 18:00")
    expect followed(ari, saeunn) == Followed { trips: 2, in_doubt: [1] }
  })
}

test "a skipper can end their boat's quiet only if its next report isn't asked for" {
  play(() => {
    Office { katla, ari, birna, saeunn, tindur } = open_office()
    file_day(ari, saeunn, february(10), [:departure, :heading_home, :arrival])
    file_day(birna, tindur, february(10), [:departure, :heading_home, :arrival])
    ask_for_all(katla, saeunn, due: "03-01 10:00")
    wait_until("03-01 11:00")
    expect_refused(ari, saeunn, 3, "03-01 08:00")
    correct_to(ari, saeunn, 3, "02-10 16:30")
    expect chased(ari, saeunn) == ["quiet unloading, overdue 1 Mar 10:00"]
    correct_to(birna, tindur, 3, "03-01 08:00")
    expect chased(birna, tindur).is_empty()
  })
}

test "a skipper can't move a gap from under one request to one that's due later" {
  play(() => {
    Office { katla, ari, saeunn, .. } = open_office()
    for day in [1, 3] { file_day(ari, saeunn, february(day), [:departure]) }
    ask_for_all(katla, saeunn, due: "03-01 10:00")
    correct_to(katla, saeunn, 2, "02-08 06:00")
    ask_for_all(katla, saeunn, due: "03-03 09:00")
    wait_until("03-01 11:00")
    expect chased(ari, saeunn) == ["overdue 1 Mar 10:00"; 3]
    expect_refused(ari, saeunn, 1, "02-05 06:00")
    correct_to(ari, saeunn, 1, "02-02 06:00")
    expect chased(ari, saeunn) == ["overdue 1 Mar 10:00"; 3]
  })
}

test "a skipper can't owe less by bringing back the lapsed excuse of another trip" {
  play(() => {
    Office { katla, ari, saeunn, .. } = open_office()
    file_day(ari, saeunn, february(3), [:arrival])
    file_day(ari, saeunn, february(8), [:departure])
    katla.send(Server.excuses.grant(saeunn, owed(katla, saeunn)[2], "Came home empty"))
    correct_to(katla, saeunn, 1, "02-01 16:00")
    correct_to(ari, saeunn, 2, "02-02 06:00")
    expect followed(ari, saeunn) == Followed { trips: 2, owed: 3 }
    expect_refused(ari, saeunn, 2, "02-08 06:00")
  })
}

test "two corrections at once can't swap reports that either alone would leave in order" {
  play(() => {
    Office { ari, saeunn, .. } = open_office()
    file_day(ari, saeunn, february(1), [:departure, :heading_home])
    sent = [(1, "02-01 06:00", "02-01 11:00"), (2, "02-01 14:00", "02-01 09:00")].map(
      ((number, seen, when)) => {
        Server.corrections.correct(saeunn, number, moment(seen), OwedChange {}, amendment_for(when))
      }
    )

    simulate(only: [], () => {
      expect tasks.map_index(2, i => ari.post_call(sent[i]).status()).sorted() == [200, 403]
    })

    expect followed(ari, saeunn) == Followed { trips: 1 }
  })
}

// README.md gives this as a limit.
test "a skipper who withdraws the reports in the way, and files them again, can still join two trips" {
  play(() => {
    Office { ari, saeunn, .. } = open_office()
    file_day(ari, saeunn, february(1), [:departure])
    file_day(ari, saeunn, february(4), Step.all)
    for number in [5, 4, 3] { ari.send(Server.reports.withdraw(saeunn, number, "A slip")) }
    correct_to(ari, saeunn, 2, "02-09 06:00")
    file_day(ari, saeunn, february(4), Step.all[1..])
    expect followed(ari, saeunn) == Followed { trips: 2 }
  })
}

// And this.
test "a skipper who moves their latest trip, last report first, can make it read as their next" {
  play(() => {
    Office { ari, saeunn, .. } = open_office()
    file_day(ari, saeunn, february(1), [:departure, :heading_home, :arrival])
    expect_refused(ari, saeunn, 1, "02-20 06:00")
    for (number, when) in [(3, "02-20 16:00"), (2, "02-20 14:00"), (1, "02-20 06:00")] {
      correct_to(ari, saeunn, number, when)
    }

    file_day(ari, saeunn, february(20), [:unloading])
    expect followed(ari, saeunn) == Followed { trips: 1 }
  })
}
