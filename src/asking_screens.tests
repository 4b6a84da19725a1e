// What the page shows of requests, and its forms for them.
import test_tabs { css }
import server/scenarios { becomes_true }
import ./main { play }
import ./office { Office, ask_for_all, file_in_february, open_office, wait_until }
import ./request_mail { office_with_a_hole }

with scenarios, test_tabs

test "the board, the card and the trips say what's due, and then overdue, with no reload" {
  play(() => {
    Office { katla, ari, birna, saeunn, .. } = office_with_a_hole()
    expect ari.open_tab("/").texts(css(".due")) == ["Not asked"; 3]
    ask_for_all(katla, saeunn, message: "Please ring us")
    wait_until("03-03 08:59")
    (desk, bridge, boat) = (katla.open_tab("/"), ari.open_tab("/"), ari.open_tab("/boats/{saeunn}"))
    expect bridge.texts(css(".owed .due")) == ["Due 3 Mar 09:00"; 3]
    expect boat.texts(css(".trip .due")) == ["Due 3 Mar 09:00"; 3]
    expect bridge.texts(css(".requests :is(q, small)"))
      == ["Please ring us", "Asked by katla, 1 Mar 09:00, by mail"]
    for tab in [desk, bridge, boat] { expect not tab.screen().lower_ascii().contains("overdue") }

    wait_until("03-03 09:01")
    expect boat.texts(css(".due")) == ["Overdue since 3 Mar 09:00"; 6]
    expect desk.texts(css(".stats > div"))[4..] == ["Reports owed 3", "Overdue 3"]
    expect desk.texts(css(".owed-cell .badge")) == ["3 owed", "3 overdue"]
    expect bridge.texts(css(".alert, .overdue-count")) == ["3 reports are overdue.", "3 overdue"]

    bridge.click("File Sæunn's arrival between 1 Feb 06:00 and 8 Feb 06:00")
    bridge.type("Day", "2027-02-01")
    bridge.type("Time in Iceland", "16:00")
    bridge.click("File report")
    expect bridge.texts(css(".owed li > span")) == [
      "Headed home between 1 Feb 06:00 and 1 Feb 16:00",
      "Overdue since 3 Mar 09:00",
      "Finished unloading between 1 Feb 16:00 and 8 Feb 06:00",
      "Overdue since 3 Mar 09:00",
    ]
    expect becomes_true(15s, () => desk.texts(css(".stats > div")).has("Overdue 2"))

    for address in ["/", "/owed", "/boats/{saeunn}"] {
      shown = birna.open_tab(address).screen().lower_ascii()
      expect not shown.contains("ring us") and not shown.contains("3 mar 09:00")
    }
  })
}

test "a quiet boat's overdue report is counted, and its skipper files it from the card" {
  play(() => {
    Office { katla, ari, saeunn, .. } = open_office()
    file_in_february(ari, saeunn, 10, [:departure, :heading_home, :arrival])
    ask_for_all(katla, saeunn)
    wait_until("03-03 09:01")
    (desk, bridge) = (katla.open_tab("/"), ari.open_tab("/"))
    expect desk.texts(css(".stats > div"))[4..] == ["Reports owed 0", "Overdue 1"]
    expect desk.texts(css("tbody td:last-child")) == ["1 overdue", "None owed"]
    desk.click("Sæunn GK 12")
    expect desk.texts(css(".trip .awaited .due")) == ["Overdue since 3 Mar 09:00"]
    expect bridge.texts(css(".quiet li > span"))
      == ["Finished unloading after 10 Feb 16:00", "Overdue since 3 Mar 09:00"]

    bridge.click("File Sæunn's unloading after 10 Feb 16:00")
    bridge.type("Day", "2027-02-10")
    bridge.type("Time in Iceland", "18:00")
    bridge.click("File report")
    expect bridge.is_visible("In port") and bridge.count(css(".quiet, .requests, .danger")) == 0
  })
}
