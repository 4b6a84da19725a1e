import time
import server/scenarios
import ../share/steps { Span }
import ./main { play }
import ./office { Office, file_all, open_office, owed }
import ./board

with scenarios

const came_home: List<Text> = [
  "departure 02-20 06:00",
  "heading_home 02-20 15:00",
  "arrival 02-20 18:00",
]

test "only a clerk can excuse a step or revoke an excuse, and each is done once" {
  play(() => {
    Office { katla, ari, saeunn, .. } = open_office()
    file_all(ari, saeunn, came_home + ["departure 02-23 06:00"])
    [unloading] = owed(ari, saeunn) else panic("one report is owed")
    excusing = Server.excuses.grant(saeunn, unloading, "Came home empty")
    expect ari.send(excusing) fails e
      and e.message == "Only a clerk can excuse a step, or revoke an excuse."
    katla.send(excusing)
    expect owed(ari, saeunn).is_empty()
    expect katla.send(excusing) fails e and e.message.starts_with("This step has been settled")

    revoking = Server.excuses.revoke(saeunn, 5, "The scales weighed 400 kg")
    expect ari.send(revoking) fails e and e.kind is :forbidden
    katla.send(revoking)
    expect owed(ari, saeunn) == [unloading]
    expect katla.send(revoking) fails e and e.message.starts_with("That excuse no longer stands")
    expect katla.send(Server.excuses.revoke(saeunn, 1, "That's a report")) fails e
      and e.kind is :invalid
  })
}

test "the server refuses an excuse with a blank reason" {
  play(() => {
    Office { katla, saeunn, .. } = open_office()
    file_all(katla, saeunn, came_home)
    gap = `{"step":"unloading","span":{"after":"2027-02-20T18:00:00.000Z","before":null}}`
    replies = [" ", "Empty"].map(reason => {
      katla.post(
        "/_calls/excuses/grant",
        "\{\"boat_id\":\"{saeunn}\",\"gap\":{gap},\"reason\":\"{reason}\"}",
      )
    })

    expect replies[0].status() == 400 and replies[0].contains("Give a reason")
    expect replies[1].status() == 200
  })
}

test "a boat that's at sea can't be excused from heading home" {
  play(() => {
    Office { katla, ari, saeunn, .. } = open_office()
    file_all(ari, saeunn, ["departure 02-20 06:00"])
    span = Span { after: ari.send(Server.board.boats())[0].latest?.at, before: none }
    expect katla.send(
      Server.excuses.grant(saeunn, Gap { step: :heading_home, span }, "No radio")
    ) fails e and e.message.starts_with("That report isn't missing yet.")
  })
}

test "an excuse stays with its own trip when a late report shows that there were two" {
  play(() => {
    Office { katla, ari, saeunn, .. } = open_office()
    file_all(ari, saeunn, came_home + ["departure 02-25 06:00"])
    katla.send(Server.excuses.grant(saeunn, owed(katla, saeunn)[0], "Came home empty"))
    file_all(ari, saeunn, [
      "arrival 02-22 18:00",
      "heading_home 02-22 15:00",
      "departure 02-22 06:00",
    ])
    [gap] = owed(ari, saeunn) else panic("one report is owed")
    expect gap.step is :unloading and gap.span.after == time.parse("2027-02-22T18:00:00Z")
  })
}

test "a gap that a report has narrowed since the clerk saw it isn't excused" {
  play(() => {
    Office { katla, ari, saeunn, .. } = open_office()
    file_all(ari, saeunn, ["departure 02-20 06:00", "departure 02-23 06:00"])
    seen = owed(katla, saeunn)[2]
    file_all(ari, saeunn, ["arrival 02-22 18:00"])
    expect katla.send(Server.excuses.grant(saeunn, seen, "Came home empty")) fails e
      and e.message.contains("changed since you saw it")
  })
}
