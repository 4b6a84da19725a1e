import tasks
import test_tabs { css }
import time
import server/scenarios { becomes_true }
import ../share/steps { Span }
import ./account { signed_in }
import ./main { play }
import ./office { Office, at, file_all, open_office, owed, revoke_by_form }
import ./board
import ./reports
import ./history

with scenarios

const came_home: List<Text> = [
  "departure 02-20 06:00",
  "heading_home 02-20 15:00",
  "arrival 02-20 18:00",
]

test "only a clerk can excuse a step or revoke an excuse, and each is done once" {
  play(() => {
    Office { katla, ari, saeunn, .. } = open_office()
    file_all(ari, saeunn, came_home + ["departure 02-23 06:00"])
    [unloading] = owed(ari, saeunn) else panic("one report is owed")
    excusing = Server.excuses.grant(saeunn, unloading, "Came home empty")
    expect ari.send(excusing) fails e
      and e.message == "Only a clerk can excuse a step, or revoke an excuse."
    katla.send(excusing)
    expect owed(ari, saeunn).is_empty()
    expect katla.send(excusing) fails e and e.message.starts_with("This step has been settled")

    revoking = Server.excuses.revoke(saeunn, 5, "The scales weighed 400 kg")
    expect ari.send(revoking) fails e and e.kind is :forbidden
    katla.send(revoking)
    expect owed(ari, saeunn) == [unloading]
    expect katla.send(revoking) fails e and e.message.starts_with("That excuse no longer stands")
    expect katla.send(Server.excuses.revoke(saeunn, 1, "That's a report")) fails e
      and e.kind is :invalid
  })
}

test "a boat that's at sea can't be excused from heading home" {
  play(() => {
    Office { katla, ari, saeunn, .. } = open_office()
    file_all(ari, saeunn, ["departure 02-20 06:00"])
    span = Span { after: ari.send(Server.board.boats())[0].latest?.at, before: none }
    expect katla.send(
      Server.excuses.grant(saeunn, Gap { step: :heading_home, span }, "No radio")
    ) fails e and e.message.starts_with("That report isn't missing yet.")
  })
}

test "an excuse stays with its own trip when a late report shows that there were two" {
  play(() => {
    Office { katla, ari, saeunn, .. } = open_office()
    file_all(ari, saeunn, came_home + ["departure 02-25 06:00"])
    katla.send(Server.excuses.grant(saeunn, owed(katla, saeunn)[0], "Came home empty"))
    file_all(ari, saeunn, [
      "arrival 02-22 18:00",
      "heading_home 02-22 15:00",
      "departure 02-22 06:00",
    ])
    [gap] = owed(ari, saeunn) else panic("one report is owed")
    expect gap.step is :unloading and gap.span.after == time.parse("2027-02-22T18:00:00Z")
  })
}

test "an excuse goes with the nearest earlier report, and not its trip's first" {
  play(() => {
    Office { katla, ari, saeunn, .. } = open_office()
    file_all(ari, saeunn, came_home + ["departure 02-25 06:00"])
    katla.send(Server.excuses.grant(saeunn, owed(katla, saeunn)[0], "Came home empty"))
    ari.send(Server.reports.withdraw(saeunn, 1, "Wrong time"))
    expect owed(ari, saeunn).map(gap => gap.step) == [:departure]
  })
}

test "a gap that a report has narrowed since the clerk saw it isn't excused" {
  play(() => {
    Office { katla, ari, saeunn, .. } = open_office()
    file_all(ari, saeunn, ["departure 02-20 06:00", "departure 02-23 06:00"])
    seen = owed(katla, saeunn)[2]
    file_all(ari, saeunn, ["arrival 02-22 18:00"])
    expect katla.send(Server.excuses.grant(saeunn, seen, "Came home empty")) fails e
      and e.message.contains("changed since you saw it")
  })
}

test "an excuse for heading home lapses if the boat turns out to be still at sea" {
  play(() => {
    Office { katla, ari, saeunn, .. } = open_office()
    file_all(ari, saeunn, ["departure 02-20 06:00", "arrival 02-20 18:00"])
    katla.send(Server.excuses.grant(saeunn, owed(katla, saeunn)[0], "No radio"))
    ari.send(Server.reports.withdraw(saeunn, 2, "Wrong boat"))
    expect ari.send(Server.history.trip_page(saeunn, 1)).trips[0].stages[1] is :awaited(_)
  })
}

test "if two clerks excuse a step while its skipper reports it, it's settled once" {
  play(() => {
    Office { katla, ari, saeunn, .. } = open_office()
    file_all(ari, saeunn, came_home + ["departure 02-23 06:00"])
    [gap] = owed(ari, saeunn) else panic("one report is owed")
    senders = [copy katla, signed_in("admin"), copy ari]
    simulate(only: [], () => {
      statuses = tasks.map_index(3, i => if i < 2 {
        senders[i].post_call(Server.excuses.grant(saeunn, gap, "Came home empty")).status()
      } else {
        senders[i].post_call(Server.reports.fill(saeunn, gap, at("02-20 20:00"))).status()
      })

      // The report always goes in, and one excuse does if it came first.
      expect statuses is [200, 400, 200] | [400, 200, 200] | [400, 400, 200]
    })

    expect ari.send(Server.history.trip_page(saeunn, 1)).trips[1].stages[3] is :reported(_)
    expect owed(ari, saeunn).is_empty()
  })
}

// ## Through the page

test "a clerk excuses a boat that came home empty, and its skipper sees why" with test_tabs {
  play(() => {
    Office { katla, ari, saeunn, .. } = open_office()
    file_all(ari, saeunn, came_home)
    (desk, bridge) = (katla.open_tab("/boats/{saeunn}"), ari.open_tab("/boats/{saeunn}"))
    expect not bridge.screen().contains("Excuse")
    desk.click(css(`.trip [aria-label="Excuse Sæunn's unloading after 20 Feb 18:00"]`))
    desk.type("Reason", "  ")
    desk.click("Excuse it")
    expect desk.is_visible("Give a reason, in up to 300 characters.")
    desk.type("Reason", "Came home empty")
    desk.click("Excuse it")
    expect becomes_true(15s, () => bridge.texts(css(".state")) == ["In port"])
    expect bridge.texts(css(".excused")) == ["Finished unloading Excused Came home empty By katla"]

    desk.click("Revoke excuse no. 4")
    desk.type("Reason", "The scales weighed 400 kg")
    desk.click("Revoke it")
    expect desk.texts(css(".state")) == ["Unloading"]
  })
}

test "a report takes the place of an excuse for its step" with test_tabs {
  play(() => {
    Office { katla, ari, saeunn, .. } = open_office()
    file_all(ari, saeunn, came_home + ["departure 02-23 06:00"])
    katla.send(Server.excuses.grant(saeunn, owed(katla, saeunn)[0], "Came home empty"))
    tab = ari.open_tab("/boats/{saeunn}")
    tab.click("File a report")
    tab.click("Finished unloading")
    tab.type("Day", "2027-02-20")
    tab.type("Time in Iceland", "20:00")
    expect tab.has_text(css("dialog"), "The unloading of trip 1 was excused.")
    tab.click("File report")
    expect tab.count(css(".excused")) == 0 and tab.is_visible("20 Feb 20:00")
  })
}

test "if two excuses come to cover one step, the clerk sees both, and can revoke each"
    with test_tabs {
  play(() => {
    Office { katla, ari, saeunn, .. } = open_office()
    file_all(ari, saeunn, ["departure 02-20 06:00", "departure 02-25 06:00"])
    katla.send(Server.excuses.grant(saeunn, owed(katla, saeunn)[2], "Came home empty"))
    file_all(ari, saeunn, ["departure 02-21 06:00", "arrival 02-22 06:00"])
    katla.send(Server.excuses.grant(saeunn, owed(katla, saeunn)[3], "Nothing to land"))
    katla.send(Server.reports.withdraw(saeunn, 4, "It was all one trip"))

    tab = katla.open_tab("/boats/{saeunn}?show=logbook")
    expect tab.texts(css("tbody .badge")) == ["Withdrawn"]
    tab.click("Trips")
    expect tab.texts(css(".excused")) == [
      "Finished unloading Excused Came home empty By katla Revoke Nothing to land By katla Revoke",
    ]

    for number in [6, 3] {
      expect owed(ari, saeunn).map(gap => gap.step) == [:heading_home]
      revoke_by_form(tab, "Revoke excuse no. {number}")
    }

    expect owed(ari, saeunn).map(gap => gap.step) == [:heading_home, :unloading]
  })
}

test "a clerk revokes an excuse that a report replaced, so its skipper can't bring it back"
    with test_tabs {
  play(() => {
    Office { katla, ari, saeunn, .. } = open_office()
    file_all(ari, saeunn, came_home + ["departure 02-23 06:00"])
    [unloading] = owed(ari, saeunn) else panic("one report is owed")
    katla.send(Server.excuses.grant(saeunn, unloading, "Came home empty"))
    file_all(ari, saeunn, ["unloading 02-20 20:00"])

    logbook_address = "/boats/{saeunn}?show=logbook"
    expect not ari.open_tab(logbook_address).screen().contains("Revoke")
    revoke_by_form(katla.open_tab(logbook_address), "Revoke excuse no. 5")
    ari.send(Server.reports.withdraw(saeunn, 6, "There was no catch after all"))
    expect owed(ari, saeunn) == [unloading]
  })
}

test "a clerk who is excusing a step is told if its report has come in meanwhile" with test_tabs {
  play(() => {
    Office { katla, ari, saeunn, .. } = open_office()
    file_all(ari, saeunn, came_home + ["departure 02-23 06:00"])
    tab = katla.open_tab("/boats/{saeunn}")
    tab.click(css(".owed button", text: "Excuse"))
    tab.type("Reason", "Came home empty")
    file_all(ari, saeunn, ["unloading 02-20 20:00"])
    expect becomes_true(15s, () => tab.count(css(".owed")) == 0)
    tab.click("Excuse it")
    expect tab.has_text(
      css("dialog"),
      "This step has been settled or has changed since you saw it.",
    )
  })
}
