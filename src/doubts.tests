import test_tabs { css }
import time
import server/scenarios
import ../share/steps { Gap, Span, Step }
import ./main { play }
import ./office {
  Followed, Office, february, file_day, followed, june, office_with_a_doubt,
  office_with_an_empty_trip, open_office, owed, revoke_by_form,
}
import ./board
import ./history
import ./excuses
import ./reports

with scenarios, test_tabs

test "reporting the later trip's departure settles the doubt" {
  play(() => {
    Office { ari, saeunn, .. } = office_with_a_doubt()
    expect followed(ari, saeunn) == Followed { trips: 1, in_doubt: [1] }
    expect ari.send(Server.board.boats())[0].standing is :in_port

    file_day(ari, saeunn, june(8), [:departure])
    expect followed(ari, saeunn) == Followed { trips: 2, owed: 2 }
    expect ari.send(Server.history.trip_page(saeunn, 1)).trips[1].stages[3] is :excused(_, _)
    span = Span {
      after: time.parse("2026-06-08T06:00:00Z"),
      before: time.parse("2026-06-08T18:00:00Z"),
    }

    expect owed(ari, saeunn) == [Gap { step: :heading_home, span }, Gap { step: :arrival, span }]
  })
}

test "a report that replaces another step's excuse raises no doubt" {
  play(() => {
    Office { katla, ari, saeunn, .. } = open_office()
    file_day(ari, saeunn, june(1), [:departure, :arrival])
    katla.send(Server.excuses.grant(saeunn, owed(katla, saeunn)[0], "No radio"))
    for step in [Step.heading_home, Step.unloading] {
      file_day(ari, saeunn, june(1), [step])
      expect followed(ari, saeunn) == Followed { trips: 1 }
      expect ari.send(Server.history.trip_page(saeunn, 1)).trips[0].stages[1] is :reported(_)
    }
  })
}

test "when an excused hole is split, only the trip that kept the excuse can be in doubt" {
  play(() => {
    Office { katla, ari, saeunn, .. } = open_office()
    for day in [1, 8] { file_day(ari, saeunn, june(day), [:departure]) }
    katla.send(Server.excuses.grant(saeunn, owed(katla, saeunn)[2], "Came home empty"))
    file_day(ari, saeunn, june(4), [:departure])
    expect followed(ari, saeunn) == Followed { trips: 3, owed: 5 }
    expect ari.send(Server.history.trip_page(saeunn, 1)).trips[2].stages[3] is :excused(_, _)
    file_day(ari, saeunn, june(1), [:unloading])
    expect followed(ari, saeunn) == Followed { trips: 3, owed: 5, in_doubt: [1] }
    file_day(ari, saeunn, june(4), [:unloading])
    expect followed(ari, saeunn) == Followed { trips: 3, owed: 4, in_doubt: [1] }
  })
}

// ## Through the page

test "an unloading after came home empty puts the trip in doubt, on each screen" {
  play(() => {
    Office { katla, ari, birna, saeunn, .. } = office_with_a_doubt()
    for address in ["/", "/owed", "/boats/{saeunn}"] {
      for (who, may_see) in [(katla, true), (ari, true), (birna, false)] {
        expect who.open_tab(address).screen().lower_ascii().contains("in doubt") == may_see
      }
    }
  })
}

test "the list and the card say why, and nothing says that all is well" {
  play(() => {
    Office { katla, ari, .. } = office_with_a_doubt()
    (desk, bridge) = (katla.open_tab("/"), ari.open_tab("/"))
    expect desk.texts(css(".stats > div"))[4..] == ["Reports owed 0", "Trips in doubt 1"]
    expect desk.texts(css("tbody td:last-child")) == ["1 trip in doubt", "None owed"]

    remedy = "reporting that trip's departure settles it. Otherwise a clerk settles it, by revoking the excuse or withdrawing the unloading."
    for (tab, offer) in [(desk, " Revoke"), (bridge, "")] {
      tab.click("Owed")
      expect tab.is_visible("No report is known to be missing, but 1 trip is in doubt.")
      expect tab.texts(css(".in-doubt :is(h2, tbody tr)"))
        == ["In doubt", "Sæunn GK 12 Trip 1 8 Jun 2026 18:00 Came home empty By katla"]
      expect tab.has_text(css(".in-doubt"), remedy)

      tab.click("Sæunn GK 12")
      expect tab.texts(css(".trip header > *")) == ["Trip 1", "In doubt"]
      expect tab.texts(css(".trip .doubt p")) == [
        "An unloading was reported for 8 Jun 2026 18:00, but this trip's unloading was excused.",
        "Came home empty By katla{offer}",
      ]
      expect tab.has_text(css(".trip"), remedy)
    }
  })
}

test "a retired boat stays on the board until a clerk settles its doubt from the card" {
  play(() => {
    tab = office_with_a_doubt().katla.open_tab("/fleet")
    for control in ["Edit GK 12", "Retire this boat", "Save", "Board", "Sæunn GK 12 Retired"] {
      tab.click(control)
    }

    if each(true, false) {
      revoke_by_form(tab, "Revoke excuse no. 4")
    } else {
      tab.click("Withdraw the report of 8 Jun 2026 18:00")
      tab.type("Reason", "It was another boat")
      tab.click("Withdraw it")
    }

    expect tab.texts(css(".trip header > *")) == ["Trip 1", "Complete"]
      and tab.count(css(".doubt")) == 0
    tab.click("Board")
    expect tab.texts(css("tbody a")) == ["Tindur ÍS 307"]
    tab.click("Owed")
    expect tab.is_visible("No reports are owed.") and not tab.is_visible("In doubt")
  })
}

test "the logbook marks the excuse of a trip in doubt as not applying, and revoking it settles that" {
  play(() => {
    Office { katla, ari, saeunn, .. } = office_with_an_empty_trip(february(1))
    file_day(ari, saeunn, february(1), [:unloading])
    tab = katla.open_tab("/boats/{saeunn}?show=logbook")
    marks = css(".doubt-count, tbody :is(.badge, button)")
    expect tab.texts(marks) == ["1 trip in doubt", "No longer applies", "Revoke"]
    revoke_by_form(tab, "Revoke excuse no. 4")
    expect tab.texts(marks) == ["Revoked"]
  })
}

test "a trip with two such excuses shows both, and is in doubt until both are revoked" {
  play(() => {
    Office { katla, ari, saeunn, .. } = open_office()
    file_day(ari, saeunn, june(1), [:departure])
    file_day(ari, saeunn, june(4), [:departure, :arrival])
    file_day(ari, saeunn, june(8), [:departure])
    [first, second] = owed(katla, saeunn).filter(gap => gap.step is :unloading)
      else panic("two unloadings are owed")
    katla.send(Server.excuses.grant(saeunn, first, "Came home empty"))
    katla.send(Server.excuses.grant(saeunn, second, "Nothing to land"))
    katla.send(Server.reports.withdraw(saeunn, 2, "It was all one trip"))
    file_day(katla, saeunn, june(4), [:unloading])

    tab = katla.open_tab("/")
    expect tab.texts(css(".owed-cell .badge")) == ["1 owed", "1 trip in doubt"]
    tab.click("Owed")
    expect tab.texts(css(".in-doubt td:last-child :is(span, small)"))
      == ["Came home empty", "By katla", "Nothing to land", "By katla"]
    tab.click(css(".in-doubt tbody a"))
    for number in [6, 5] {
      expect tab.texts(css(".trip .badge")) == ["Under way", "1 missing", "In doubt", "Not asked"]
      revoke_by_form(tab, "Revoke excuse no. {number}")
    }

    expect tab.texts(css(".trip .badge")) == ["Under way", "1 missing", "Not asked"]
  })
}

test "a trip in doubt can be reached once later ones have pushed it to the second page" {
  play(() => {
    Office { ari, saeunn, .. } = office_with_a_doubt()
    for day in 10..each(19, 20) { file_day(ari, saeunn, june(day), [:departure]) }
    for address in ["/", "/owed", "/boats/{saeunn}"] {
      tab = ari.open_tab(address)
      tab.click(css(".doubt a, .in-doubt tbody a"))
      expect tab.texts(css(".trip:has(.doubt) h3")) == ["Trip 1"]
    }
  })
}
