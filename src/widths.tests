// That the board and the screen of what's owed fit the window.
import test_tabs { BrowserTab, css }
import server/scenarios { TestClient }
import ./account { signed_in }
import ./fleet { Details }
import ./main { play }
import ./office {
  ask_for_all, at, come_home_empty, february, file_all, file_day, retire, terms_for, wait_until,
  wanted_from,
}
import ./people { invited }
import ./requests { Terms }
import ./excuses

with scenarios, test_tabs

// Returns the ids of new skippers who have these names.
fn skippers_named(clerk: TestClient, names: [Text]) -> List<Text> {
  for i, name in names {
    _ = clerk.send(Server.people.invite(name, "s{i}@example.com", :skipper))
  }

  clerk.send(Server.people.list()).filter(it => it.role is :skipper).map(it => it.id)
}

// The first boat owes three reports, and the second has a trip in doubt.
fn owe_and_doubt(clerk: TestClient, owing: Details, doubtful: Details) {
  boat_id = clerk.send(Server.fleet.register(owing))
  for day in [1, 4] { file_day(clerk, boat_id, february(day), [:departure]) }
  other_id = clerk.send(Server.fleet.register(doubtful))
  come_home_empty(clerk, clerk, other_id, february(1))
  file_day(clerk, other_id, february(1), [:unloading])
}

// There are so many of these, each on one line and within both the window and its table.
fn expect_in_sight(tab: BrowserTab, width: Int, target: Str, count: Int) {
  boxes = tab.bounding_boxes(target)
  expect boxes.size == count and boxes.all(box => 0.0 <= box.x and box.x + box.width <= F64(width))
  expect boxes.all(box => box.height < 36.0)
  expect not tab.overflows_horizontally(css("html, :has(> table)"))
}

test "a clerk sees what's owed and in doubt without scrolling sideways, with long or longest names" {
  set_time_limit(2m)
  play(() => {
    clerk = signed_in("admin")
    hrafn = if each(true, false) {
      skipper_ids = skippers_named(clerk, ["Guðmundur Þorsteinsson", "Sigurbjörg Kristjánsdóttir"])
      Details { name: "Hrafn", mark: "GK 111", home_port: "Vestmannaeyjar", skipper_ids }
    } else {
      skipper_ids = skippers_named(clerk, List.filled(6, "W".repeat(100)))
      Details { name: "W".repeat(60), mark: "W".repeat(12), home_port: "W".repeat(60), skipper_ids }
    }

    owe_and_doubt(clerk, hrafn, Details { name: "Tindur", mark: "ÍS 307", home_port: "Rif" })
    (board, list) = (clerk.open_tab("/"), clerk.open_tab("/owed"))
    for width in [360, 800, 1024, 1280, 1920] {
      for tab in [board, list] { tab.resize(width, 800) }
      for count in ["3 owed", "1 trip in doubt"] {
        expect_in_sight(board, width, css(".badge", text: count), 1)
      }

      for label in ["Not asked", "File", "Excuse", "Ask"] {
        expect_in_sight(list, width, css("tbody :is(.badge, button)", text: label), 3)
      }
    }
  })
}

// A clerk and the skipper of two boats, which between them have all that the two screens can show.
// Each name, message and reason is `piece` over and over, for as long as it may be.
fn crowded_office(piece: Str) -> (TestClient, TestClient) {
  [short, name, person, remark] =
    [11, 60, 100, 299].map(length => { piece.repeat(length / piece.char_count()) }) else never

  ((clerk, _), (skipper, skipper_id)) =
    (invited("katla", :clerk, shown_as: person), invited("ari", shown_as: person))
  skipper_ids = skippers_named(clerk, List.filled(5, person))
  var boat_ids = List<Text>()
  for number in 1..=2 {
    details = Details { name, mark: "{short}{number}", home_port: name, skipper_ids }
    boat_id = clerk.send(Server.fleet.register(details))
    file_all(clerk, boat_id, ["departure 12-20 06:00", "arrival 12-22 16:00"], year: 2026)
    clerk.send(Server.excuses.grant(boat_id, wanted_from(clerk, boat_id)[1], "A{remark}"))
    file_all(clerk, boat_id, ["unloading 12-22 18:00", "heading_home 12-28 14:00"], year: 2026)
    if number == 2 { file_all(clerk, boat_id, ["heading_home 02-26 14:00"]) }
    boat_ids.push(boat_id)
    for _ in 0..number {
      ask_for_all(clerk, boat_id, due: "03-01 09:01", channel: :phone, message: "A{remark}")
    }
  }

  retire(clerk, boat_ids[0])

  // This one's due time has a year.
  far = Terms { ..terms_for("12-28 23:59"), day: at("12-28 23:59", year: 2028).day }
  file_all(clerk, boat_ids[1], ["heading_home 02-27 14:00"])
  clerk.send(Server.requests.ask(boat_ids[1], wanted_from(clerk, boat_ids[1]), :phone, far))
  wait_until("03-01 09:02")
  (clerk, skipper)
}

test "whatever the names, nothing on the board or the screen of what's owed needs scrolling sideways" {
  set_time_limit(5m)
  play(() => {
    // The last of these is about the widest character that there is.
    (clerk, skipper) = crowded_office(each("Þór ", "W", "\u{fdfd}"))
    for who in [clerk, skipper] {
      for address in ["/", "/owed"] {
        tab = who.open_tab(address)
        for width in [360, 480, 640, 768, 769, 800, 896, 1024, 1100, 1280, 1920] {
          tab.resize(width, 800)
          boxes = tab.bounding_boxes(css(":is(a, button, input, dd, .badge, .state, time)"))
          expect boxes.all(box => 0.0 <= box.x and box.x + box.width <= F64(width))
          expect not tab.overflows_horizontally(css("html, :has(> table), .card, td"))
        }

        tab.close()
      }
    }

    // A due time with a year mustn't take the room of the other columns.
    list = clerk.open_tab("/owed")
    list.resize(769, 800)
    expect list.bounding_boxes(css(".due")).all(box => box.width < 160.0)

    // The filter lists each port with its count.
    board = clerk.open_tab("/")
    board.resize(360, 800)
    board.click(css("button", text: "Home port"))
    expect not board.overflows_horizontally(css(":popover-open, :popover-open label"))
  })
}
