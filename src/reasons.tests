// The reason that goes with an excuse, a revocation, a withdrawal, a correction or a cancellation.
import calls { ExportCall }
import server/scenarios { TestClient }
import ./corrections { Amendment, OwedChange }
import ./main { play }
import ./office {
  Office, amendment_for, ask_for_all, entry_count, february, file_all, file_day, moment,
  open_office, owed, wanted_from,
}
import ./excuses
import ./reports
import ./requests

with scenarios

// Each goes into the JSON as it is, so the server gets a raw string's escapes.
const illegible: [Str] = [
  "",
  " ",
  ".",
  "-",
  "\u{ad}",  // a soft hyphen
  `\u00ad`,
  "\u{3164}",  // a Hangul filler
  `\u3164`,
  "\u{2800}",  // the braille blank
  "\u{301}",   // an accent by itself
  ` \u200e `,  // a direction mark between spaces
  `\u0000`,
]

// A typed call can't hold a bad reason, so each is made with this one, which is then replaced.
const why = "WHY"

// The call is refused and saves nothing with each of those reasons, and is saved with `legible`.
fn expect_needs_reason(who: TestClient, boat_id: Str, call: ExportCall<()>, legible: Str) {
  before = entry_count(who, boat_id)
  for reason in illegible {
    reply = who.post(call.path, call.body.replace("\"{why}\"", "\"{reason}\""))
    expect reply.status() == 400 and reply.contains("Give a reason")
  }

  expect entry_count(who, boat_id) == before
  expect who.post(call.path, call.body.replace("\"{why}\"", "\"{legible}\"")).status() == 200
  expect entry_count(who, boat_id) == before + 1
}

// Corrects a boat's first report, where that changes nothing that's owed.
fn correction(boat_id: Str, from: Str, to: Str) -> ExportCall<()> {
  amendment = Amendment { ..amendment_for(to), reason: why }
  Server.corrections.correct(boat_id, 1, moment(from), OwedChange {}, amendment)
}

test "each of the five needs a letter or a digit that can be seen, of any script" {
  play(() => {
    Office { katla, saeunn, .. } = open_office()
    file_all(katla, saeunn, ["arrival 02-20 18:00"])
    [departure, heading_home] = owed(katla, saeunn) else panic("two reports are owed")
    katla.send(Server.excuses.grant(saeunn, heading_home, "No radio"))
    ask_for_all(katla, saeunn, channel: :phone)
    five = [
      Server.excuses.grant(saeunn, departure, why),
      Server.requests.cancel(saeunn, 3, why),
      correction(saeunn, "02-20 18:00", "02-20 19:00"),
      Server.excuses.revoke(saeunn, 2, why),
      Server.reports.withdraw(saeunn, 1, why),
    ]

    legible = each("Tómur", `Tómur\u00ad`, "Þ", "0", "空")
    for call in five { expect_needs_reason(katla, saeunn, call, legible) }
  })
}

test "so does a skipper's correction, cancelling a mailed request, and an excuse in advance" {
  play(() => {
    Office { katla, ari, saeunn, .. } = open_office()
    file_day(ari, saeunn, february(1), [:departure, :heading_home, :arrival])
    ask_for_all(katla, saeunn)
    expect_needs_reason(ari, saeunn, correction(saeunn, "02-01 06:00", "02-01 05:30"), "A slip")
    expect_needs_reason(katla, saeunn, Server.requests.cancel(saeunn, 4, why), "He rang")
    [unloading] = wanted_from(katla, saeunn) else panic("the unloading is awaited")
    expect_needs_reason(katla, saeunn, Server.excuses.grant(saeunn, unloading, why), "Empty")
  })
}
