import test_tabs { css }
import server/scenarios
import ./main { play }
import ./office { Office, file_all, open_office }

with scenarios

test "trips come ten to a page, latest first" {
  play(() => {
    Office { ari, saeunn, .. } = open_office()
    for day in 10..22 { file_all(ari, saeunn, ["departure 02-{day} 06:00"]) }
    numbers = [-1, 1, 2, 99].map(page => {
      ari.send(Server.history.trip_page(saeunn, page)).trips.map(trip => "{trip.number}").join(" ")
    })

    expect numbers == ["12 11 10 9 8 7 6 5 4 3", "12 11 10 9 8 7 6 5 4 3", "2 1", "2 1"]
  })
}

test "a boat stands where its latest report by time puts it, whichever came in last" {
  play(() => {
    Office { ari, saeunn, .. } = open_office()
    expect ari.send(Server.board.boats())[0].standing is :unreported
    file_all(ari, saeunn, ["arrival 02-20 18:00", "departure 02-20 06:00"])
    boat = copy ari.send(Server.board.boats())[0]
    expect boat.standing is :unloading
    expect boat.holes.flat_map(hole => hole.gaps.map(gap => gap.step)) == [:heading_home]
  })
}

test "a boat's screen sorts its reports into trips, and gives what's missing no time"
    with test_tabs {
  play(() => {
    Office { katla, ari, saeunn, .. } = open_office()
    tab = ari.open_tab("/boats/{saeunn}")
    expect tab.is_visible("This boat's trips will be here once it has reported.")

    file_all(ari, saeunn, ["departure 03-01 08:30", "departure 02-26 06:00"])
    file_all(katla, saeunn, ["heading_home 02-28 15:00"])
    tab.reload()
    expect tab.texts(css(".standing > *")) == ["At sea", "Left port 1 Mar 08:30"]
    expect tab.texts(css(".trip header > *")) == ["Trip 2", "Under way", "Trip 1", "2 missing"]
    expect tab.texts(css(".trip .verdict"))
      == ["1 Mar 08:30", "Comes next", "26 Feb 06:00", "28 Feb 15:00", "Missing", "Missing"]
    expect tab.texts(css(".reported small"))
      == ["By ari", "By ari, 3 days later", "By katla, 18 hours later"]
    expect tab.texts(css(".missing small")) == ["Sometime between 28 Feb 15:00 and 1 Mar 08:30"; 2]
    expect tab.texts(css(".owed h3, .owed p, .owed li > span")) == [
      "2 reports owed",
      "It headed home, and then left port.",
      "Arrived between 28 Feb 15:00 and 1 Mar 08:30",
      "Not asked",
      "Finished unloading between 28 Feb 15:00 and 1 Mar 08:30",
      "Not asked",
    ]
  })
}

test "a skipper who opens someone else's boat is told that it isn't theirs" with test_tabs {
  play(() => {
    Office { birna, saeunn, .. } = open_office()
    tab = birna.open_tab("/boats/{saeunn}")
    expect tab.is_visible("That boat isn't on your board.") and not tab.screen().contains("Sæunn")
  })
}

test "the second page reaches a first trip whose start was never reported" with test_tabs {
  play(() => {
    Office { ari, saeunn, .. } = open_office()
    for day in 10..21 { file_all(ari, saeunn, ["heading_home 02-{day} 06:00"]) }
    tab = ari.open_tab("/boats/{saeunn}")
    tab.click("Next page")
    expect tab.texts(css(".trip h3")) == ["Trip 1"]
      and tab.is_visible("Sometime before 10 Feb 06:00")
    expect tab.is_visible("Its first report says that it headed home.")
  })
}
