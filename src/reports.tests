import tasks
import test_tabs { BrowserTab, css, in_row }
import server/scenarios { anonymous, wait }
import ../share/steps { Span }
import ./main { play }
import ./office {
  Office, at, entry_count, file_all, open_office, owed, warning_for, withdrawal_refusal,
}
import ./excuses
import ./account

with scenarios

test "a boat's skipper or a clerk can report for it, and nobody else" {
  play(() => {
    Office { katla, ari, birna, saeunn, .. } = open_office()
    ari.send(Server.reports.file(saeunn, [], :departure, at("02-20 06:00")))
    heading_home = Server.reports.file(saeunn, [], :heading_home, at("02-20 15:00"))
    expect anonymous().send(heading_home) fails e and e.kind is :signed_out
    expect birna.send(heading_home) fails e and e.message == "That boat isn't on your board."
    katla.send(heading_home)
  })
}

test "a report's time is in the recent past, give or take a fast clock" {
  play(() => {
    Office { ari, saeunn, .. } = open_office()
    expect ari.send(Server.reports.file(saeunn, [], :departure, at("03-01 09:06"))) fails e
      and e.message == "That hasn't happened yet. In Iceland it's now 1 Mar 09:00."
    expect ari.send(
      Server.reports.file(saeunn, [], :departure, at("02-20 06:00", year: 27))
    ) fails e and e.message == "That's too long ago. Check the year."
    ari.send(Server.reports.file(saeunn, [], :departure, at("03-01 09:05")))
  })
}

test "two reports for one boat can't share a minute, but those of two boats can" {
  play(() => {
    Office { katla, saeunn, tindur, .. } = open_office()
    katla.send(Server.reports.file(saeunn, [], :departure, at("02-20 06:00")))
    katla.send(Server.reports.file(tindur, [], :departure, at("02-20 06:00")))
    expect katla.send(Server.reports.file(saeunn, [], :heading_home, at("02-20 06:00:30"))) fails e
      and e.message == "There's already a report that this boat left port in that minute."
  })
}

test "a report is saved once, even if the server crashes or its disk fails" {
  play(() => {
    Office { ari, saeunn, .. } = open_office()
    same_call = ari.with_header("idempotency-key", "first-departure")
    departure = Server.reports.file(saeunn, [], :departure, at("02-20 06:00"))
    _ = simulate(() => same_call.post_call(departure))
    same_call.send(departure)
    expect entry_count(ari, saeunn) == 1
  })
}

test "a report is refused if it would leave more missing than the person was told" {
  play(() => {
    Office { ari, saeunn, .. } = open_office()
    [_, heading_home] = warning_for(ari, saeunn, :arrival, at("02-20 18:00"))
      else panic("two steps come before an arrival")
    expect ari.send(
      Server.reports.file(saeunn, [heading_home], :arrival, at("02-20 18:00"))
    ) fails e and e.message.contains("would leave the departure and heading home missing")
  })
}

// ## Late reports

const two_trips_with_no_arrival: List<Text> = [
  "departure 02-20 06:00", "heading_home 02-20 15:00", "unloading 02-20 21:00",
  "departure 02-23 06:00", "heading_home 02-23 15:00", "unloading 02-23 21:00",
]

test "a late report fills only the gap that its time falls within" {
  play(() => {
    Office { ari, saeunn, .. } = open_office()
    file_all(ari, saeunn, two_trips_with_no_arrival)
    [first, second] = owed(ari, saeunn) else panic("two arrivals are owed")
    for outside in ["02-23 18:00", "02-20 15:00", "02-20 21:00"] {
      expect ari.send(Server.reports.fill(saeunn, first, at(outside))) fails e
        and e.message
          == "That time is outside this gap. It has to be between 20 Feb 15:00 and 20 Feb 21:00."
    }

    ari.send(Server.reports.fill(saeunn, second, at("02-23 18:00")))
    expect owed(ari, saeunn) == [first]
    ari.send(Server.reports.file(saeunn, [], :arrival, at("02-20 15:01")))
    expect owed(ari, saeunn).is_empty()
  })
}

test "a gap that has been filled can't be filled again from a screen that's out of date" {
  play(() => {
    Office { katla, ari, saeunn, .. } = open_office()
    file_all(ari, saeunn, two_trips_with_no_arrival)
    seen = owed(ari, saeunn)[0]
    katla.send(Server.reports.fill(saeunn, seen, at("02-20 18:00")))
    expect ari.send(Server.reports.fill(saeunn, seen, at("02-20 18:10"))) fails e
      and e.message.starts_with("This gap has been filled")
  })
}

test "a late report that would make an excuse lapse is filed only once the person has been told" {
  play(() => {
    Office { katla, ari, saeunn, .. } = open_office()
    file_all(ari, saeunn, ["departure 02-20 06:00", "departure 02-23 06:00"])
    katla.send(Server.excuses.grant(saeunn, owed(katla, saeunn)[2], "Came home empty"))
    katla.send(Server.reports.withdraw(saeunn, 2, "Wrong day"))
    file_all(ari, saeunn, ["departure 02-26 06:00"])

    // The clerk excused an unloading before the 23rd, and this arrival is after that.
    [_, arrival] = owed(ari, saeunn) else panic("the unloading is still excused")
    late = at("02-25 18:00")
    span = Span { ..arrival.span, after: late.day.at(late.time) }
    warning = warning_for(ari, saeunn, :arrival, late)
    expect warning == [Gap { step: :unloading, span }]
    expect ari.send(Server.reports.fill(saeunn, arrival, late)) fails e
      and e.message.contains(
        "no longer apply, which would leave the unloading missing between 25 Feb 18:00 and 26 Feb 06:00."
      )
    expect ari.send(Server.reports.file(saeunn, [], :arrival, late)) fails e
      and e.message.contains("would leave the unloading missing")
    ari.send(Server.reports.file(saeunn, warning, :arrival, late))
    expect owed(ari, saeunn).map(gap => gap.step) == [:heading_home, :unloading]
  })
}

test "if a skipper and a clerk report the same arrival at once, only one is filed" {
  play(() => {
    Office { katla, ari, saeunn, .. } = open_office()
    file_all(ari, saeunn, ["departure 02-20 06:00", "heading_home 02-20 15:00"])
    senders = [copy ari, katla]
    simulate(only: [], () => {
      replies = tasks.map_index(2, i => {
        senders[i].post_call(Server.reports.file(saeunn, [], :arrival, at("02-20 18:0{i}")))
      })

      expect replies.count(reply => reply.status() == 200) == 1
      expect replies.count(reply => reply.contains("nobody has reported this already")) == 1
    })

    expect owed(ari, saeunn).is_empty()
  })
}

test "a departure that skips an arrival is filed once too, if two people were warned of that" {
  play(() => {
    Office { katla, ari, saeunn, .. } = open_office()
    file_all(ari, saeunn, ["departure 02-20 06:00"])
    (first, second) = (at("02-23 06:00"), at("02-23 06:02"))
    skipper_saw = warning_for(ari, saeunn, :departure, first)
    clerk_saw = warning_for(katla, saeunn, :departure, second)
    ari.send(Server.reports.file(saeunn, skipper_saw, :departure, first))
    expect katla.send(Server.reports.file(saeunn, clerk_saw, :departure, second)) fails e
      and e.message.contains("nobody has reported this already")
    expect owed(ari, saeunn).size == 3
  })
}

// ## Withdrawing

test "a report is withdrawn once, by whoever filed it or by a clerk" {
  play(() => {
    Office { katla, ari, birna, saeunn, .. } = open_office()
    file_all(ari, saeunn, ["departure 02-20 06:00"])
    file_all(katla, saeunn, ["heading_home 02-20 15:00"])
    expect ari.send(Server.reports.withdraw(saeunn, 2, "No")) fails e and e.kind is :forbidden
    for number in [Int.min_value(), 0, 3] {
      expect katla.send(Server.reports.withdraw(saeunn, number, "No")) fails e
        and e.kind is :not_found
    }

    withdrawing = Server.reports.withdraw(saeunn, 1, "It was another boat")
    expect birna.send(withdrawing) fails e and e.kind is :not_found
    katla.send(withdrawing)
    expect owed(ari, saeunn).map(gap => gap.step) == [:departure]
    expect ari.send(withdrawing) fails e and e.message.starts_with("That report no longer stands")
  })
}

test "nobody can move an excuse to another trip by withdrawing the report between them" {
  play(() => {
    Office { katla, ari, saeunn, .. } = open_office()
    file_all(ari, saeunn, ["departure 02-20 06:00", "departure 02-23 06:00"])
    katla.send(Server.excuses.grant(saeunn, owed(katla, saeunn)[2], "Came home empty"))
    file_all(ari, saeunn, [
      "heading_home 02-23 15:00",
      "arrival 02-23 18:00",
      "departure 02-25 06:00",
    ])
    withdrawing = Server.reports.withdraw(saeunn, 2, "We never went in")
    expect ari.send(withdrawing) fails e and e.kind is :forbidden
    katla.send(withdrawing)
    expect owed(ari, saeunn).map(gap => gap.step) == [:unloading]
  })
}

test "an excuse doesn't reach a gap that begins just where the clerk's one ended" {
  play(() => {
    Office { katla, ari, saeunn, .. } = open_office()
    file_all(ari, saeunn, ["departure 02-20 06:00", "departure 02-23 06:00"])
    katla.send(Server.excuses.grant(saeunn, owed(katla, saeunn)[2], "Came home empty"))
    katla.send(Server.reports.withdraw(saeunn, 2, "Wrong button"))
    file_all(ari, saeunn, ["arrival 02-23 06:00", "departure 02-25 06:00"])
    expect owed(ari, saeunn).map(gap => gap.step) == [:heading_home, :unloading]
  })
}

// ## Through the page

fn type_time(tab: BrowserTab, day: Str, clock: Str) {
  tab.type("Day", "2027-{day}")
  tab.type("Time in Iceland", clock)
}

test "a skipper reports a whole trip as it happens" with test_tabs {
  play(() => {
    Office { ari, saeunn, .. } = open_office()
    tab = ari.open_tab("/boats/{saeunn}")
    for standing in ["At sea", "Heading home", "Unloading", "In port"] {
      tab.click("File a report")
      expect tab.value("Day") == "" and tab.value("Time in Iceland") == ""
      tab.click("Just now")
      expect tab.is_visible("This is the next step, and skips nothing.")
      tab.click("File report")
      expect tab.texts(css(".state")) == [standing]
      wait(2m)
    }

    expect tab.texts(css(".verdict"))
      == ["1 Mar 09:00", "1 Mar 09:02", "1 Mar 09:04", "1 Mar 09:06"]
    expect tab.is_visible("Complete")
  })
}

test "the form says what a report will leave missing, and which gap it will fill" with test_tabs {
  play(() => {
    Office { ari, saeunn, .. } = open_office()
    file_all(ari, saeunn, ["departure 02-20 06:00"])
    tab = ari.open_tab("/boats/{saeunn}")
    tab.click("File a report")
    tab.click("Left port")
    type_time(tab, "02-23", "06:00")
    expect tab.has_text(
      css("dialog"),
      "This will leave the heading home, arrival and unloading missing between 20 Feb 06:00 and 23 Feb 06:00.",
    )
    tab.click("File it anyway")
    expect tab.is_visible("It left port, and then left port again.")

    tab.click("File a report")
    type_time(tab, "02-21", "12:00")
    tab.type("Note (optional)", "Gale warning")
    expect tab.is_visible("This is the heading home that's missing from trip 1.")
    tab.click("File report")
    expect tab.is_visible("2 reports owed") and tab.is_visible("Gale warning")
  })
}

test "a warning says where each gap would be, and follows what someone else files" with test_tabs {
  play(() => {
    Office { katla, ari, saeunn, .. } = open_office()
    file_all(ari, saeunn, ["departure 02-20 06:00"])
    tab = ari.open_tab("/boats/{saeunn}")
    tab.click("File a report")
    tab.click("Arrived")
    type_time(tab, "02-20", "18:00")
    file_all(katla, saeunn, ["arrival 02-20 18:02"])
    wait(15s)
    expect tab.texts(css("dialog .alert")) == [
      "This will leave the heading home missing between 20 Feb 06:00 and 20 Feb 18:00, and the unloading, departure and heading home missing between 20 Feb 18:00 and 20 Feb 18:02. Check the step and the time.",
    ]
  })
}

test "a late report's form suggests no time, and explains one that's outside the gap"
    with test_tabs {
  play(() => {
    Office { ari, saeunn, .. } = open_office()
    file_all(ari, saeunn, two_trips_with_no_arrival)
    tab = ari.open_tab("/boats/{saeunn}")
    tab.click(in_row("Trip 1", "File Sæunn's arrival between 20 Feb 15:00 and 20 Feb 21:00"))
    expect tab.value("Day") == "" and tab.value("Time in Iceland") == ""
    type_time(tab, "02-23", "18:00")
    tab.click("File report")
    expect tab.has_text(css("dialog"), "That time is outside this gap.")
    tab.type("Day", "2027-02-20")
    tab.click("File report")
    expect tab.texts(css(".owed li > span"))
      == ["Arrived between 23 Feb 15:00 and 23 Feb 21:00", "Not asked"]
  })
}

test "a report is filed once, whatever the network at sea does" with test_tabs {
  play(() => {
    Office { ari, saeunn, .. } = open_office()
    tab = ari.open_tab("/boats/{saeunn}")
    tab.click("File a report")
    type_time(tab, "02-20", "06:00")
    tab.set_network(each(:lost_request(1), :lost_reply(1), :repeat(5s)))
    tab.click("File report")
    wait(45s)
    expect tab.count(css("dialog")) == 0
    expect tab.texts(css(".verdict")) == ["20 Feb 06:00", "Comes next"]
  })
}

test "a skipper has the office withdraw the wrong step, and files the right one for the same minute"
    with test_tabs {
  play(() => {
    Office { katla, ari, saeunn, .. } = open_office()
    file_all(katla, saeunn, ["departure 02-20 06:00"])
    file_all(ari, saeunn, ["arrival 02-20 15:00"])
    tab = ari.open_tab("/boats/{saeunn}")
    expect not tab.is_visible("Withdraw the report of 20 Feb 06:00")
    tab.click("Withdraw the report of 20 Feb 15:00")
    tab.type("Reason", "Wrong button")
    tab.click("Withdraw it")
    expect tab.has_text(css("dialog"), withdrawal_refusal)
    tab.click("Cancel")
    expect tab.is_visible("If a report was filed by mistake, ask the office to withdraw it.")
    katla.send(Server.reports.withdraw(saeunn, 2, "Wrong button"))
    tab.reload()
    tab.click("File a report")
    type_time(tab, "02-20", "15:00")
    tab.click("File report")
    expect tab.texts(css(".verdict")) == ["20 Feb 06:00", "20 Feb 15:00", "Comes next"]
  })
}

test "a skipper corrects a time by themselves, if withdrawing it clears nothing" with test_tabs {
  play(() => {
    Office { ari, saeunn, .. } = open_office()
    file_all(ari, saeunn, ["departure 02-20 06:00", "heading_home 02-20 15:00"])
    tab = ari.open_tab("/boats/{saeunn}")
    tab.click("Withdraw the report of 20 Feb 15:00")
    tab.type("Reason", "Wrong hour")
    tab.click("Withdraw it")
    tab.click("File a report")
    type_time(tab, "02-20", "16:00")
    tab.click("File report")
    expect tab.texts(css(".verdict")) == ["20 Feb 06:00", "20 Feb 16:00", "Comes next"]
  })
}

test "a device in another time zone still uses Iceland's time" with test_tabs {
  play(() => {
    _ = open_office()
    tab = test_tabs.open_blank_tab()
    tab.set_time_zone("Pacific/Honolulu")
    tab.visit("/")
    account.sign_in_by_form(tab, "ari", "a-password")
    tab.click("Report departure")
    tab.click("Just now")
    expect tab.value("Day") == "2027-03-01" and tab.value("Time in Iceland") == "09:00"
    tab.click("File report")
    expect tab.is_visible("Left port 1 Mar 09:00")
  })
}
