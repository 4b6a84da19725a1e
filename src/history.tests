import server/scenarios
import ./main { play }
import ./office { Office, file_all, open_office }

with scenarios

test "trips come ten to a page, latest first" {
  play(() => {
    Office { ari, saeunn, .. } = open_office()
    for day in 10..22 { file_all(ari, saeunn, ["departure 02-{day} 06:00"]) }
    numbers = [-1, 1, 2, 99].map(page => {
      ari.send(Server.history.trip_page(saeunn, page)).trips.map(trip => "{trip.number}").join(" ")
    })

    expect numbers == ["12 11 10 9 8 7 6 5 4 3", "12 11 10 9 8 7 6 5 4 3", "2 1", "2 1"]
  })
}

test "a boat stands where its latest report by time puts it, whichever came in last" {
  play(() => {
    Office { ari, saeunn, .. } = open_office()
    expect ari.send(Server.board.boats())[0].standing is :unreported
    file_all(ari, saeunn, ["arrival 02-20 18:00", "departure 02-20 06:00"])
    boat = copy ari.send(Server.board.boats())[0]
    expect boat.standing is :unloading
    expect boat.holes.flat_map(hole => hole.gaps.map(gap => gap.step)) == [:heading_home]
  })
}
