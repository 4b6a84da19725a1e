import extra/data_table
import server/scenarios { checkpoint, kill, start }
import ./main { play }
import ./office {
  Office, ask_for_all, chased, entry_count, february, file_all, file_day, mailed,
  office_with_a_hole, open_office, owed, terms_for, wait_until, wanted_from, withdrawal_refusal,
}
import ./board
import ./excuses
import ./log_lines
import ./reports
import ./requests

with scenarios

const due = "due 3 Mar 09:00"
const overdue = "overdue 3 Mar 09:00"
const not_asked = "not asked"

test "a request follows a gap that's narrowed, and is overdue once its time has passed" {
  play(() => {
    Office { katla, ari, saeunn, .. } = office_with_a_hole()
    expect chased(ari, saeunn) == [not_asked; 3]
    ask_for_all(katla, saeunn)
    wait_until("03-03 08:59")
    expect chased(ari, saeunn) == [due; 3]
    wait_until("03-03 09:01")
    expect chased(ari, saeunn) == [overdue; 3]

    file_day(ari, saeunn, february(1), [:arrival])
    expect chased(ari, saeunn) == [overdue; 2]
    expect wording.missing(owed(ari, saeunn), office.moment("03-03 09:01"))
      == "the heading home missing between 1 Feb 06:00 and 1 Feb 16:00, and the unloading missing between 1 Feb 16:00 and 8 Feb 06:00"
  })
}

test "a request follows a gap that's split, and doesn't reach a later one" {
  play(() => {
    Office { katla, ari, saeunn, .. } = office_with_a_hole()
    ask_for_all(katla, saeunn)
    file_day(ari, saeunn, february(4), [:departure])
    expect chased(ari, saeunn) == [due; 6]
    file_day(ari, saeunn, february(10), [:departure])
    expect chased(ari, saeunn) == [due, due, due, due, due, due, not_asked, not_asked, not_asked]
  })
}

test "asking again postpones nothing, and cancelling leaves the report owed" {
  play(() => {
    Office { katla, ari, saeunn, .. } = open_office()
    file_day(ari, saeunn, february(1), [:departure, :arrival, :unloading])
    ask_for_all(katla, saeunn)
    wait_until("03-04 09:00")
    since = checkpoint()
    ask_for_all(katla, saeunn, due: "03-08 09:00", channel: :phone)
    expect mailed(since).is_empty()
    expect chased(ari, saeunn) == [overdue]
    expect ari.send(Server.board.boats())[0].asked[0].requests == [4, 5]

    katla.send(Server.requests.cancel(saeunn, 4, "He's in hospital"))
    expect chased(ari, saeunn) == ["due 8 Mar 09:00"]
    katla.send(Server.requests.cancel(saeunn, 5, "He still is"))
    expect chased(ari, saeunn) == [not_asked] and owed(ari, saeunn).size == 1

    kill()
    start([])
    lines = ari.send(Server.log_lines.list(saeunn, data_table.Query {})).rows
    expect lines.map(line => "{line.text}|{line.remark}|{line.status.label}") == [
      "Cancelled request no. 5|He still is|",
      "Cancelled request no. 4|He's in hospital|",
      "Asked by phone for 1 report, due 8 Mar 09:00||Cancelled",
      "Asked by mail for 1 report, due 3 Mar 09:00||Cancelled",
      "Finished unloading 1 Feb 18:00||",
      "Arrived 1 Feb 16:00||",
      "Left port 1 Feb 06:00||",
    ]
  })
}

test "a report that's owed again is overdue again" {
  play(() => {
    Office { katla, ari, saeunn, .. } = open_office()
    file_day(ari, saeunn, february(1), [:departure, :arrival, :unloading])
    ask_for_all(katla, saeunn)
    wait_until("03-04 09:00")
    file_day(ari, saeunn, february(1), [:heading_home])
    expect ari.send(Server.board.boats())[0].asked.is_empty()
    ari.send(Server.reports.withdraw(saeunn, 5, "A slip"))
    expect chased(ari, saeunn) == [overdue]
    katla.send(Server.excuses.grant(saeunn, owed(katla, saeunn)[0], "No radio"))
    expect ari.send(Server.board.boats())[0].asked.is_empty()
    katla.send(Server.excuses.revoke(saeunn, 7, "He had a phone"))
    expect chased(ari, saeunn) == [overdue]
  })
}

test "a request for a quiet boat's report follows it until it's filed, and no further" {
  play(() => {
    Office { katla, ari, saeunn, .. } = open_office()
    file_day(ari, saeunn, february(10), [:departure, :heading_home, :arrival])
    expect owed(ari, saeunn).is_empty() and chased(ari, saeunn) == ["quiet unloading, not asked"]
    ask_for_all(katla, saeunn)
    expect ari.send(Server.reports.withdraw(saeunn, 3, "A slip")) fails e
      and e.message == withdrawal_refusal
    expect chased(ari, saeunn) == ["quiet unloading, {due}"]

    file_day(ari, saeunn, february(20), [:departure])
    expect owed(ari, saeunn).map(gap => gap.step) == [:unloading] and chased(ari, saeunn) == [due]
    file_day(ari, saeunn, february(10), [:unloading])
    expect chased(ari, saeunn).is_empty()
    wait_until("03-05 09:00")
    file_all(ari, saeunn, ["heading_home 03-02 14:00", "arrival 03-02 16:00"])
    expect chased(ari, saeunn) == ["quiet unloading, not asked"]
  })
}

test "a request or a cancellation that's refused saves and sends nothing" {
  play(() => {
    Office { katla, ari, saeunn, tindur, .. } = office_with_a_hole()
    (seen, terms, since) = (wanted_from(katla, saeunn), terms_for("03-03 09:00"), checkpoint())
    expect ari.send(Server.requests.ask(saeunn, seen, :mail, terms)) fails e
      and e.kind is :forbidden
    for too_soon in ["03-01 08:00", "03-01 09:00"] {
      expect ask_for_all(katla, saeunn, due: too_soon) fails e
        and e.message.starts_with("The due time has to be in the future.")
    }

    expect ask_for_all(katla, tindur) fails e and e.message.starts_with("No report is wanted")
    file_day(ari, saeunn, february(1), [:arrival])
    expect katla.send(Server.requests.ask(saeunn, seen, :mail, terms)) fails e
      and e.message.starts_with("This list has changed")
    expect entry_count(katla, saeunn) == 3 and entry_count(katla, tindur) == 0
    expect mailed(since).is_empty()

    ask_for_all(katla, saeunn)
    expect ari.send(Server.requests.cancel(saeunn, 4, "No")) fails e and e.kind is :forbidden
    expect chased(ari, saeunn) == [due; 2]
    katla.send(Server.requests.cancel(saeunn, 4, "He rang"))
    for number in [0, 1, 4, 5, 6] {
      expect katla.send(Server.requests.cancel(saeunn, number, "Again")) fails e
        and e.message.starts_with("That request no longer stands.")
    }

    expect entry_count(katla, saeunn) == 5
  })
}

test "a message may have 300 characters" {
  expect Message.of("þ".repeat(300)) is not none and Message.of("þ".repeat(301)) is none
}
