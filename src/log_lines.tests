import test_tabs { css }
import server/scenarios { kill, start, wait }
import ./main { play }
import ./office { Office, at, file_all, open_office, owed }
import ./excuses
import ./reports

test "the logbook keeps all that was said, through a restart, and marks what no longer counts"
    with scenarios, test_tabs {
  play(() => {
    Office { katla, ari, saeunn, .. } = open_office()
    file_all(ari, saeunn, ["departure 02-23 06:00", "departure 02-20 06:00"])
    for gap in owed(katla, saeunn) { katla.send(Server.excuses.grant(saeunn, gap, "No radio")) }
    katla.send(Server.excuses.revoke(saeunn, 3, "He had a phone"))
    file_all(ari, saeunn, ["unloading 02-21 10:00", "arrival 02-24 10:00"])
    katla.send(Server.reports.withdraw(saeunn, 8, "Wrong boat"))
    kill()
    start([])

    tab = ari.open_tab("/boats/{saeunn}")
    tab.click("Logbook")
    span = "between 20 Feb 06:00 and 23 Feb 06:00"
    expect tab.texts(css("tbody tr")) == [
      "Withdrew report no. 8 Wrong boat katla 1 Mar 09:00 9",
      "Arrived 24 Feb 10:00 Withdrawn ari 1 Mar 09:00 8",
      "Finished unloading 21 Feb 10:00 ari 1 Mar 09:00 7",
      "Revoked excuse no. 3 He had a phone katla 1 Mar 09:00 6",
      "Excused the unloading {span} No longer applies No radio katla 1 Mar 09:00 5",
      "Excused the arrival {span} No radio katla 1 Mar 09:00 4",
      "Excused the heading home {span} Revoked No radio katla 1 Mar 09:00 3",
      "Left port 20 Feb 06:00 ari 1 Mar 09:00 2",
      "Left port 23 Feb 06:00 ari 1 Mar 09:00 1",
    ]

    tab.type("Search", "Katla PHÓNE")
    wait(2s)
    expect tab.texts(css("tbody tr")) == ["Revoked excuse no. 3 He had a phone katla 1 Mar 09:00 6"]
  })
}

test "a search can be as long as any entry, but not so long that it ties up the server"
    with scenarios {
  play(() => {
    Office { ari, saeunn, .. } = open_office()
    note: logbook.Note = "þ".repeat(300)
    filing = reports.Filing { ..at("02-20 06:00"), note }
    ari.send(Server.reports.file(saeunn, [], :departure, filing))
    search = "ari left port 20 feb 06:00 {note}".pad_end(500)
    expect ari.send(Server.log_lines.list(saeunn, Query { search })).total == 1
    expect ari.send(Server.log_lines.list(saeunn, Query { search: "{search}þ" })) fails e
      and e.message == "Keep the search to 500 characters."
  })
}
