import test_tabs { css }
import time
import server/scenarios
import ../share/steps { Gap, Span, Step }
import ./main { play }
import ./office { Followed, Office, file_day, followed, open_office, owed }
import ./board
import ./history
import ./excuses

with scenarios, test_tabs

// Sæunn came home empty on 1 June, by excuse no. 4, and her next report is an unloading on the 8th.
pub fn office_with_a_doubt() -> Office {
  opened = open_office()
  Office { katla, ari, saeunn, .. } = opened
  file_day(ari, saeunn, 1, [:departure, :heading_home, :arrival])
  span = Span { after: time.parse("2026-06-01T16:00:00Z"), before: none }
  katla.send(Server.excuses.grant(saeunn, Gap { step: :unloading, span }, "Came home empty"))
  file_day(ari, saeunn, 8, [:unloading])
  opened
}

test "reporting the later trip's departure settles the doubt" {
  play(() => {
    Office { ari, saeunn, .. } = office_with_a_doubt()
    expect followed(ari, saeunn) == Followed { trips: 1, in_doubt: [1] }
    expect ari.send(Server.board.boats())[0].standing is :in_port

    file_day(ari, saeunn, 8, [:departure])
    expect followed(ari, saeunn) == Followed { trips: 2, owed: 2 }
    expect ari.send(Server.history.trip_page(saeunn, 1)).trips[1].stages[3] is :excused(_, _)
    span = Span {
      after: time.parse("2026-06-08T06:00:00Z"),
      before: time.parse("2026-06-08T18:00:00Z"),
    }

    expect owed(ari, saeunn) == [Gap { step: :heading_home, span }, Gap { step: :arrival, span }]
  })
}

test "a report that replaces another step's excuse raises no doubt" {
  play(() => {
    Office { katla, ari, saeunn, .. } = open_office()
    file_day(ari, saeunn, 1, [:departure, :arrival])
    katla.send(Server.excuses.grant(saeunn, owed(katla, saeunn)[0], "No radio"))
    for step in [Step.heading_home, Step.unloading] {
      file_day(ari, saeunn, 1, [step])
      expect followed(ari, saeunn) == Followed { trips: 1 }
      expect ari.send(Server.history.trip_page(saeunn, 1)).trips[0].stages[1] is :reported(_)
    }
  })
}

test "when an excused hole is split, only the trip that kept the excuse can be in doubt" {
  play(() => {
    Office { katla, ari, saeunn, .. } = open_office()
    for day in [1, 8] { file_day(ari, saeunn, day, [:departure]) }
    katla.send(Server.excuses.grant(saeunn, owed(katla, saeunn)[2], "Came home empty"))
    file_day(ari, saeunn, 4, [:departure])
    expect followed(ari, saeunn) == Followed { trips: 3, owed: 5 }
    expect ari.send(Server.history.trip_page(saeunn, 1)).trips[2].stages[3] is :excused(_, _)
    file_day(ari, saeunn, 1, [:unloading])
    expect followed(ari, saeunn) == Followed { trips: 3, owed: 5, in_doubt: [1] }
    file_day(ari, saeunn, 4, [:unloading])
    expect followed(ari, saeunn) == Followed { trips: 3, owed: 4, in_doubt: [1] }
  })
}

// ## Through the page

test "an unloading after came home empty puts the trip in doubt, on each screen" {
  play(() => {
    Office { katla, ari, birna, saeunn, .. } = office_with_a_doubt()
    for address in ["/", "/owed", "/boats/{saeunn}"] {
      for (who, may_see) in [(katla, true), (ari, true), (birna, false)] {
        expect who.open_tab(address).screen().lower_ascii().contains("in doubt") == may_see
      }
    }
  })
}
