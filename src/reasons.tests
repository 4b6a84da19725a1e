// The reason that goes with an excuse, a revocation, a withdrawal, a correction or a cancellation.
import server/scenarios
import ./main { play }
import ./office { Office, ask_for_all, entry_count, file_all, open_office, owed }
import ./excuses

with scenarios

test "each of the five needs a letter or a digit that can be seen, of any script" {
  play(() => {
    Office { katla, saeunn, .. } = open_office()
    file_all(katla, saeunn, ["arrival 02-20 18:00"])
    katla.send(Server.excuses.grant(saeunn, owed(katla, saeunn)[1], "No radio"))
    ask_for_all(katla, saeunn, channel: :phone)
    seen_at = `"2027-02-20T18:00:00Z"`
    calls: [(Str, Text)] = [
      ("excuses/grant", `"gap":{"step":"departure","span":{"after":null,"before":AT}},WHY`),
      ("requests/cancel", `"number":3,WHY`),
      (
        "corrections/correct",
        `"number":1,"seen_at":AT,"shown":{},"amendment":{"day":"2027-02-20","time":"19:00",WHY}`,
      ),
      ("excuses/revoke", `"number":2,WHY`),
      ("reports/withdraw", `"number":1,WHY`),
    ]

    legible = each("Tómur", "Þ", "0", "空")
    for done, (route, arguments) in calls {
      for reason in ["\u{2800}", "\u{3164}", "\u{301}", ".", "-", legible] {
        rest = arguments.replace("AT", seen_at).replace("WHY", "\"reason\":\"{reason}\"")
        reply = katla.post("/_calls/{route}", "\{\"boat_id\":\"{saeunn}\",{rest}}")
        expect reply.status() == if reason == legible { 200 } else { 400 }
        expect reason == legible or reply.contains("Give a reason")
      }

      expect entry_count(katla, saeunn) == 4 + done
    }
  })
}
