import tasks
import server/scenarios { TestClient }
import ../share/steps { Step }
import ./main { play }
import ./office {
  Followed, Office, ask_for_all, chased, entry_count, file_day, followed, june, office_with_a_doubt,
  office_with_an_empty_trip, open_office, withdrawal_refusal,
}
import ./board
import ./excuses
import ./reports
import ./requests

with scenarios

fn withdraw(who: TestClient, boat_id: Str, number: Int) {
  who.send(Server.reports.withdraw(boat_id, number, "A slip"))
}

test "only a clerk can make two trips read as one" {
  play(() => {
    Office { katla, ari, saeunn, .. } = open_office()
    file_day(ari, saeunn, june(1), [:departure, :heading_home, :arrival])
    file_day(ari, saeunn, june(2), Step.all)
    expect followed(ari, saeunn) == Followed { trips: 2, owed: 1 }
    withdraw(ari, saeunn, 4)
    expect followed(ari, saeunn) == Followed { trips: 2, owed: 2 }
    withdraw(ari, saeunn, 5)
    expect withdraw(ari, saeunn, 6) fails e and e.message == withdrawal_refusal
    expect followed(ari, saeunn) == Followed { trips: 2, owed: 3 }
    expect entry_count(ari, saeunn) == 9
    withdraw(katla, saeunn, 6)
    expect followed(ari, saeunn) == Followed { trips: 1 }
  })
}

test "a skipper can't withdraw a trip's only report" {
  play(() => {
    Office { ari, saeunn, .. } = open_office()
    file_day(ari, saeunn, june(1), [:departure, :heading_home, :arrival])
    for number in [3, 2] { withdraw(ari, saeunn, number) }
    expect withdraw(ari, saeunn, 1) fails e and e.message == withdrawal_refusal
    expect followed(ari, saeunn) == Followed { trips: 1 }
    expect ari.send(Server.board.boats())[0].standing is :at_sea
  })
}

test "a skipper can't withdraw the report that shows a gap, until that's filled" {
  play(() => {
    Office { ari, saeunn, .. } = open_office()
    file_day(ari, saeunn, june(1), [:departure, :arrival])
    expect withdraw(ari, saeunn, 2) fails e and e.message == withdrawal_refusal
    file_day(ari, saeunn, june(1), [:heading_home])
    withdraw(ari, saeunn, 2)
    expect followed(ari, saeunn) == Followed { trips: 1 }
    expect ari.send(Server.board.boats())[0].standing is :heading_home
  })
}

test "a skipper can't withdraw either report that puts a trip in doubt" {
  play(() => {
    Office { ari, saeunn, .. } = office_with_a_doubt()
    for number in [5, 3] {
      expect withdraw(ari, saeunn, number) fails e and e.message == withdrawal_refusal
    }

    withdraw(ari, saeunn, 2)
    expect followed(ari, saeunn) == Followed { trips: 1, owed: 1, in_doubt: [1] }
  })
}

test "a skipper can't withdraw the report that came home empty goes with, until that's revoked" {
  play(() => {
    Office { katla, ari, saeunn, .. } = office_with_an_empty_trip(june(1))
    expect chased(ari, saeunn).is_empty()
    expect withdraw(ari, saeunn, 3) fails e and e.message == withdrawal_refusal
    katla.send(Server.excuses.revoke(saeunn, 4, "It had a catch"))
    expect chased(ari, saeunn) == ["quiet unloading, not asked"]
    withdraw(ari, saeunn, 3)
    expect ari.send(Server.board.boats())[0].standing is :heading_home
  })
}

test "a skipper can't withdraw what's asked for, though a clerk can, or can cancel the request" {
  play(() => {
    Office { katla, ari, saeunn, .. } = open_office()
    file_day(ari, saeunn, june(1), [:departure, :heading_home])
    ask_for_all(katla, saeunn)
    expect withdraw(ari, saeunn, 2) fails e and e.message == withdrawal_refusal
    if each(true, false) {
      withdraw(katla, saeunn, 2)
    } else {
      katla.send(Server.requests.cancel(saeunn, 3, "He's still fishing"))
      withdraw(ari, saeunn, 2)
    }

    expect chased(ari, saeunn).is_empty()
  })
}

test "the other refusals come first" {
  play(() => {
    Office { katla, ari, birna, saeunn, .. } = open_office()
    file_day(katla, saeunn, june(1), [:departure])
    expect withdraw(birna, saeunn, 1) fails e and e.message == "That boat isn't on your board."
    expect withdraw(ari, saeunn, 1) fails e
      and e.message == "Only a clerk can withdraw a report that someone else filed."
  })
}

test "two withdrawals at once can't clear what either alone would leave" {
  play(() => {
    Office { ari, saeunn, .. } = open_office()
    file_day(ari, saeunn, june(1), [:departure, :heading_home])
    simulate(only: [], () => {
      statuses = tasks.map_index(2, i => {
        ari.post_call(Server.reports.withdraw(saeunn, i + 1, "A slip")).status()
      })

      expect statuses.sorted() == [200, 403]
    })

    expect followed(ari, saeunn).trips == 1
  })
}
