// What the page shows of requests, and its forms for them.
import test_tabs { css }
import server/scenarios { becomes_true, checkpoint }
import ./main { play }
import ./office {
  Office, ask_for_all, february, file_all, file_day, mailed, office_with_a_hole, open_office,
  register, wait_until,
}
import ./people { invited }

with scenarios, test_tabs

test "the board, the card and the trips say what's due, and then overdue, with no reload" {
  play(() => {
    Office { katla, ari, birna, saeunn, .. } = office_with_a_hole()
    expect ari.open_tab("/").texts(css(".due")) == ["Not asked"; 3]
    ask_for_all(katla, saeunn, message: "Please ring us")
    wait_until("03-03 08:59")
    (desk, bridge, boat) = (katla.open_tab("/"), ari.open_tab("/"), ari.open_tab("/boats/{saeunn}"))
    expect bridge.texts(css(".owed .due")) == ["Due 3 Mar 09:00"; 3]
    expect boat.texts(css(".trip .due")) == ["Due 3 Mar 09:00"; 3]
    expect bridge.texts(css(".requests :is(q, small)"))
      == ["Please ring us", "Asked by katla, 1 Mar 09:00, by mail"]
    for tab in [desk, bridge, boat] { expect not tab.screen().lower_ascii().contains("overdue") }

    wait_until("03-03 09:01")
    expect boat.texts(css(".due")) == ["Overdue since 3 Mar 09:00"; 6]
    expect desk.texts(css(".stats > div"))[4..] == ["Reports owed 3", "Overdue 3"]
    expect desk.texts(css(".owed-cell .badge")) == ["3 owed", "3 overdue"]
    expect bridge.texts(css(".alert, .overdue-count")) == ["3 reports are overdue.", "3 overdue"]

    bridge.click("File Sæunn's arrival between 1 Feb 06:00 and 8 Feb 06:00")
    bridge.type("Day", "2027-02-01")
    bridge.type("Time in Iceland", "16:00")
    bridge.click("File report")
    expect bridge.texts(css(".owed li > span")) == [
      "Headed home between 1 Feb 06:00 and 1 Feb 16:00",
      "Overdue since 3 Mar 09:00",
      "Finished unloading between 1 Feb 16:00 and 8 Feb 06:00",
      "Overdue since 3 Mar 09:00",
    ]
    expect becomes_true(15s, () => desk.texts(css(".stats > div")).has("Overdue 2"))

    for address in ["/", "/owed", "/boats/{saeunn}"] {
      shown = birna.open_tab(address).screen().lower_ascii()
      expect not shown.contains("ring us") and not shown.contains("3 mar 09:00")
    }
  })
}

test "a quiet boat's overdue report is counted, and its skipper files it from the card" {
  play(() => {
    Office { katla, ari, saeunn, .. } = open_office()
    file_day(ari, saeunn, february(10), [:departure, :heading_home, :arrival])
    ask_for_all(katla, saeunn)
    wait_until("03-03 09:01")
    (desk, bridge) = (katla.open_tab("/"), ari.open_tab("/"))
    expect desk.texts(css(".stats > div"))[4..] == ["Reports owed 0", "Overdue 1"]
    expect desk.texts(css("tbody td:last-child")) == ["1 overdue", "None owed"]
    desk.click("Overdue")
    expect desk.is_visible("No report is known to be missing, but 1 report is overdue.")
    desk.click("Sæunn GK 12")
    expect desk.texts(css(".trip .awaited .due")) == ["Overdue since 3 Mar 09:00"]
    expect bridge.texts(css(".quiet li > span"))
      == ["Finished unloading after 10 Feb 16:00", "Overdue since 3 Mar 09:00"]

    bridge.click("File Sæunn's unloading after 10 Feb 16:00")
    bridge.type("Day", "2027-02-10")
    bridge.type("Time in Iceland", "18:00")
    bridge.click("File report")
    expect bridge.is_visible("In port") and bridge.count(css(".quiet, .requests, .danger")) == 0
  })
}

test "the screen of what's owed says who has asked, and filters both of its lists" {
  play(() => {
    Office { katla, ari, birna, saeunn, tindur } = open_office()
    file_day(ari, saeunn, february(1), [:departure, :arrival, :unloading])
    ask_for_all(katla, saeunn)
    wait_until("03-04 09:00")
    file_day(ari, saeunn, february(8), [:departure, :heading_home])
    ask_for_all(invited("kari", :clerk).0, saeunn, due: "03-08 09:00", channel: :phone)
    file_day(birna, tindur, february(10), [:departure, :arrival])

    tab = katla.open_tab("/owed")
    (owed, quiet) =
      (css(".owed-list tbody :is(a, strong, .due)"), css(".quiet-list tbody :is(a, strong, .due)"))
    expect tab.texts(css(".who-asked")) == [
      "Overdue since 3 Mar 09:00 2 requests, the latest by kari, 4 Mar 09:00, by phone",
      "Not asked",
      "Due 8 Mar 09:00 1 request, by kari, 4 Mar 09:00, by phone",
      "Not asked",
    ]

    tab.click("Not asked")
    expect tab.texts(owed) == ["Tindur ÍS 307", "Headed home", "Not asked"]
    expect tab.texts(quiet) == ["Tindur ÍS 307", "Finished unloading", "Not asked"]
    tab.click("Due")
    expect tab.texts(css(".owed-list")) == ["The filter hides 2 reports that are owed."]
    expect tab.texts(quiet) == ["Sæunn GK 12", "Arrived", "Due 8 Mar 09:00"]
    tab.click("Overdue")
    expect tab.texts(owed) == ["Sæunn GK 12", "Headed home", "Overdue since 3 Mar 09:00"]
    expect tab.is_visible("The filter hides 2 quiet boats.")
    tab.click("All")
    expect tab.count(css(".due")) == 4
    tab.type(css(".owed-list [type=search]"), "Hafdís")
    expect becomes_true(5s, () => tab.is_visible("Nothing here matches your search."))
    expect tab.count(css(".owed-list table")) == 0
  })
}

test "an empty list is one line, and a boat joins the quiet ones with no reload" {
  play(() => {
    Office { katla, ari, saeunn, .. } = open_office()
    file_all(ari, saeunn, ["departure 02-27 06:00", "heading_home 02-28 09:03"])
    tab = katla.open_tab("/owed")
    expect tab.texts(css(".owed-list, .quiet-list"))
      == ["No reports are owed.", "Quiet No boat is quiet."]
    wait_until("03-01 09:04")
    expect tab.texts(css(".quiet-list tbody :is(strong, td:nth-child(3), .due)"))
      == ["Arrived", "Expected after 28 Feb 09:03", "Not asked"]
    expect tab.is_visible("No reports are owed.")
  })
}

// ## The forms

test "a clerk asks from either screen, with a form that lists the reports and suggests 48 hours" {
  play(() => {
    (Office { katla, ari, saeunn, .. }, since) = (office_with_a_hole(), checkpoint())
    file_day(ari, saeunn, february(1), [:arrival, :unloading])
    file_day(ari, saeunn, february(8), [:heading_home])
    address = each("/owed", "/boats/{saeunn}")
    bridge = ari.open_tab(address)
    expect not bridge.texts(css("button")).any(it => it == "Ask" or it == "Ask all")

    tab = katla.open_tab(address)
    tab.click(css(":is(.quiet-list, header) button", text: "Ask"))
    expect tab.texts(css("dialog li")) == [
      "Headed home between 1 Feb 06:00 and 1 Feb 16:00 Not asked",
      "Arrived after 8 Feb 14:00 Not asked",
    ]
    expect (tab.value("Due on"), tab.value("Time in Iceland")) == ("2027-03-03", "09:00")
    tab.type("Due on", "2027-02-28")
    tab.click("Make the request")
    expect tab.has_text(css("dialog"), "The due time has to be in the future.")

    tab.type("Due on", "2027-03-05")
    tab.type("Message (optional)", "Please ring us")
    is_by_phone = each(false, true)
    if is_by_phone { tab.click("By phone") }
    tab.click("Make the request")
    expect tab.texts(css(":is(tbody, .owed, .quiet) .due")) == ["Due 5 Mar 09:00"; 2]
    bridge.click("Board")
    expect bridge.texts(css(".requests q")) == ["Please ring us"]
    for open in [tab, bridge] { open.close() }
    expect mailed(since) == if is_by_phone { [] } else { ["ari"] }
  })
}

test "a form that was opened before a report came in is refused" {
  play(() => {
    Office { katla, ari, saeunn, .. } = office_with_a_hole()
    tab = katla.open_tab("/boats/{saeunn}")
    tab.click("Ask Sæunn GK 12")
    file_day(ari, saeunn, february(1), [:arrival])
    expect becomes_true(15s, () => tab.count(css(".owed li")) == 2)
    tab.click("Make the request")
    expect tab.has_text(css("dialog"), "This list has changed since you saw it.")
    tab.click("Cancel")
    tab.click("Ask Sæunn GK 12")
    tab.click("Make the request")
    expect tab.texts(css(".owed .due")) == ["Due 3 Mar 09:00"; 2]
  })
}

test "a report that a form lists becomes overdue while that's open" {
  play(() => {
    Office { katla, saeunn, .. } = office_with_a_hole()
    ask_for_all(katla, saeunn, due: "03-01 09:01")
    tab = katla.open_tab("/boats/{saeunn}")
    tab.click("Ask Sæunn GK 12")
    expect tab.texts(css("dialog .due")) == ["Due 1 Mar 09:01"; 3]
    wait_until("03-01 09:02")
    expect tab.texts(css("dialog .due")) == ["Overdue since 1 Mar 09:01"; 3]
  })
}

test "ask all says how many boats it asked, and names those that it skipped" {
  play(() => {
    Office { katla, .. } = office_with_a_hole()
    file_day(katla, register(katla, "Bára", "SH 27"), february(1), [
      :heading_home, :arrival, :unloading,
    ])
    tab = katla.open_tab("/owed")
    tab.click("Ask all")
    tab.click("Make the requests")
    expect tab.texts(css("dialog :is(h2, li)")) == ["Asked 1 boat", "Bára SH 27"]
    tab.click("Done")
    expect tab.texts(css(".due"))
      == ["Not asked", "Due 3 Mar 09:00", "Due 3 Mar 09:00", "Due 3 Mar 09:00"]
  })
}

test "a clerk cancels a request beside its reports, or from the logbook if it covers none" {
  play(() => {
    Office { katla, ari, saeunn, .. } = open_office()
    file_day(ari, saeunn, february(1), [:departure, :arrival, :unloading])
    ask_for_all(katla, saeunn)
    expect not ari.open_tab("/boats/{saeunn}?show=logbook").screen().contains("Cancel")
    is_filed = each(false, true)
    if is_filed { file_day(ari, saeunn, february(1), [:heading_home]) }
    tab = katla.open_tab("/boats/{saeunn}")
    if is_filed { tab.click("Logbook") }
    tab.click("Cancel request no. 4")
    tab.click("Cancel the request")
    expect tab.is_visible("Give a reason, in up to 300 characters.")
    tab.type("Reason", "He rang")
    tab.click("Cancel the request")

    tab.click("Logbook")
    tab.click("Which reports?")
    expect tab.texts(css("tbody :is(s, .badge, small)")) == [
      "Asked by mail for 1 report, due 3 Mar 09:00",
      "Cancelled",
      "Headed home between 1 Feb 06:00 and 1 Feb 16:00",
    ]
    expect not tab.is_visible("Cancel request no. 4") and tab.count(css(".requests")) == 0
  })
}

// ## On a phone

// Sæunn owes three reports, and is quiet. All four are overdue, and some of the times have a year.
fn overdue_office() -> Office {
  opened = open_office()
  file_all(opened.ari, opened.saeunn, ["departure 12-28 09:00"], year: 2026)
  file_all(opened.ari, opened.saeunn, ["departure 02-26 09:00", "heading_home 02-27 09:00"])
  ask_for_all(opened.katla, opened.saeunn, due: "03-01 09:01", message: "Please ring us")
  wait_until("03-01 09:02")
  opened
}

test "a clerk's message is above the reports that it asks for" {
  play(() => {
    tab = overdue_office().ari.open_tab("/")
    expect tab.texts(css(".card :is(q, h3)")) == ["Please ring us", "3 reports owed", "Quiet"]
  })
}

test "each time on a skipper's card and in the Ask form is on one line, however narrow they are" {
  set_time_limit(2m)
  play(() => {
    Office { katla, ari, saeunn, .. } = overdue_office()
    (bridge, desk) = (ari.open_tab("/"), katla.open_tab("/boats/{saeunn}"))
    desk.click("Ask Sæunn GK 12")
    for (tab, part, count) in [(bridge, ".card", 13), (desk, "dialog", 11)] {
      for width in 320..=400 by 20 {
        tab.resize(width, 800)
        boxes = tab.bounding_boxes(css("{part} time"))
        expect boxes.size == count and boxes.all(box => box.height < 24.0)
        expect not tab.overflows_horizontally(css(part))
      }
    }

    desk.type("Due on", "2027-02-28")
    desk.click("Make the request")
    expect desk.received_text().contains("it's now 1\u{a0}Mar\u{a0}09:02.")
  })
}
