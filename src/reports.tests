import server/scenarios { anonymous }
import ./main { play }
import ./office { Office, at, open_office }

with scenarios

test "a boat's skipper or a clerk can report for it, and nobody else" {
  play(() => {
    Office { katla, ari, birna, saeunn, .. } = open_office()
    ari.send(Server.reports.file(saeunn, :departure, at("02-20 06:00")))
    heading_home = Server.reports.file(saeunn, :heading_home, at("02-20 15:00"))
    expect anonymous().send(heading_home) fails e and e.kind is :signed_out
    expect birna.send(heading_home) fails e and e.message == "That boat isn't on your board."
    katla.send(heading_home)
  })
}

test "a report's time is in the recent past, give or take a fast clock" {
  play(() => {
    Office { ari, saeunn, .. } = open_office()
    expect ari.send(Server.reports.file(saeunn, :departure, at("03-01 09:06"))) fails e
      and e.message == "That hasn't happened yet. In Iceland it's now 1 Mar 09:00."
    expect ari.send(Server.reports.file(saeunn, :departure, at("02-20 06:00", year: 27))) fails e
      and e.message == "That's too long ago. Check the year."
    ari.send(Server.reports.file(saeunn, :departure, at("03-01 09:05")))
  })
}

test "two reports for one boat can't share a minute, but those of two boats can" {
  play(() => {
    Office { katla, saeunn, tindur, .. } = open_office()
    katla.send(Server.reports.file(saeunn, :departure, at("02-20 06:00")))
    katla.send(Server.reports.file(tindur, :departure, at("02-20 06:00")))
    expect katla.send(Server.reports.file(saeunn, :heading_home, at("02-20 06:00:30"))) fails e
      and e.message == "There's already a report that this boat left port in that minute."
  })
}
