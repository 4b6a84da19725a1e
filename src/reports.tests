import tasks
import server/scenarios { anonymous }
import ./main { play }
import ./office { Office, at, file_all, open_office, owed }

with scenarios

test "a boat's skipper or a clerk can report for it, and nobody else" {
  play(() => {
    Office { katla, ari, birna, saeunn, .. } = open_office()
    ari.send(Server.reports.file(saeunn, :departure, [], at("02-20 06:00")))
    heading_home = Server.reports.file(saeunn, :heading_home, [], at("02-20 15:00"))
    expect anonymous().send(heading_home) fails e and e.kind is :signed_out
    expect birna.send(heading_home) fails e and e.message == "That boat isn't on your board."
    katla.send(heading_home)
  })
}

test "a report's time is in the recent past, give or take a fast clock" {
  play(() => {
    Office { ari, saeunn, .. } = open_office()
    expect ari.send(Server.reports.file(saeunn, :departure, [], at("03-01 09:06"))) fails e
      and e.message == "That hasn't happened yet. In Iceland it's now 1 Mar 09:00."
    expect ari.send(
      Server.reports.file(saeunn, :departure, [], at("02-20 06:00", year: 27))
    ) fails e and e.message == "That's too long ago. Check the year."
    ari.send(Server.reports.file(saeunn, :departure, [], at("03-01 09:05")))
  })
}

test "two reports for one boat can't share a minute, but those of two boats can" {
  play(() => {
    Office { katla, saeunn, tindur, .. } = open_office()
    katla.send(Server.reports.file(saeunn, :departure, [], at("02-20 06:00")))
    katla.send(Server.reports.file(tindur, :departure, [], at("02-20 06:00")))
    expect katla.send(Server.reports.file(saeunn, :heading_home, [], at("02-20 06:00:30"))) fails e
      and e.message == "There's already a report that this boat left port in that minute."
  })
}

// ## Late reports

const two_trips_with_no_arrival: List<Text> = [
  "departure 02-20 06:00", "heading_home 02-20 15:00", "unloading 02-20 21:00",
  "departure 02-23 06:00", "heading_home 02-23 15:00", "unloading 02-23 21:00",
]

test "a late report fills only the gap that its time falls within" {
  play(() => {
    Office { ari, saeunn, .. } = open_office()
    file_all(ari, saeunn, two_trips_with_no_arrival)
    [first, second] = owed(ari, saeunn) else panic("two arrivals are owed")
    for outside in ["02-23 18:00", "02-20 15:00", "02-20 21:00"] {
      expect ari.send(Server.reports.fill(saeunn, first, at(outside))) fails e
        and e.message
          == "That time is outside this gap. It has to be between 20 Feb 15:00 and 20 Feb 21:00."
    }

    ari.send(Server.reports.fill(saeunn, second, at("02-23 18:00")))
    expect owed(ari, saeunn) == [first]
    ari.send(Server.reports.file(saeunn, :arrival, [], at("02-20 15:01")))
    expect owed(ari, saeunn).is_empty()
  })
}

test "a gap that has been filled can't be filled again from a screen that's out of date" {
  play(() => {
    Office { katla, ari, saeunn, .. } = open_office()
    file_all(ari, saeunn, two_trips_with_no_arrival)
    seen = owed(ari, saeunn)[0]
    katla.send(Server.reports.fill(saeunn, seen, at("02-20 18:00")))
    expect ari.send(Server.reports.fill(saeunn, seen, at("02-20 18:10"))) fails e
      and e.message.starts_with("This gap has been filled")
  })
}

test "if a skipper and a clerk report the same arrival at once, only one is filed" {
  play(() => {
    Office { katla, ari, saeunn, .. } = open_office()
    file_all(ari, saeunn, ["departure 02-20 06:00", "heading_home 02-20 15:00"])
    senders = [copy ari, katla]
    simulate(only: [], () => {
      replies = tasks.map_index(2, i => {
        senders[i].post_call(Server.reports.file(saeunn, :arrival, [], at("02-20 18:0{i}")))
      })

      expect replies.count(reply => reply.status() == 200) == 1
      expect replies.count(reply => reply.contains("nobody has reported this already")) == 1
    })

    expect owed(ari, saeunn).is_empty()
  })
}
