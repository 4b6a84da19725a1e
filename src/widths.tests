// That the board and the screen of what's owed fit the window.
import test_tabs { BrowserTab, css }
import server/scenarios { TestClient }
import ../share/steps { Gap, Span }
import ./account { signed_in }
import ./fleet { Details }
import ./main { play }
import ./office { file_in_february, moment }
import ./excuses
import ./people

with scenarios, test_tabs

// Returns the ids of new skippers who have these names.
fn skippers_named(clerk: TestClient, names: [Text]) -> List<Text> {
  for i, name in names {
    _ = clerk.send(Server.people.invite(name, "s{i}@example.com", :skipper))
  }

  clerk.send(Server.people.list()).filter(it => it.role is :skipper).map(it => it.id)
}

// The first boat owes three reports, and the second has a trip in doubt.
fn owe_and_doubt(clerk: TestClient, owing: Details, doubtful: Details) {
  boat_id = clerk.send(Server.fleet.register(owing))
  for day in [1, 4] { file_in_february(clerk, boat_id, day, [:departure]) }
  other_id = clerk.send(Server.fleet.register(doubtful))
  file_in_february(clerk, other_id, 1, [:departure, :heading_home, :arrival])
  gap = Gap { step: :unloading, span: Span { after: moment("02-01 16:00"), before: none } }
  clerk.send(Server.excuses.grant(other_id, gap, "Came home empty"))
  file_in_february(clerk, other_id, 1, [:unloading])
}

// There are so many of these, and each lies within both the window and its table.
fn expect_in_sight(tab: BrowserTab, width: Int, target: Str, count: Int) {
  boxes = tab.bounding_boxes(target)
  expect boxes.size == count and boxes.all(box => 0.0 <= box.x and box.x + box.width <= F64(width))
  expect not tab.overflows_horizontally(css("html, :has(> table)"))
}

test "a clerk sees what's owed and in doubt without scrolling sideways, with long or longest names" {
  set_time_limit(2m)
  play(() => {
    clerk = signed_in("admin")
    hrafn = if each(true, false) {
      skipper_ids = skippers_named(clerk, ["Guðmundur Þorsteinsson", "Sigurbjörg Kristjánsdóttir"])
      Details { name: "Hrafn", mark: "GK 111", home_port: "Vestmannaeyjar", skipper_ids }
    } else {
      skipper_ids = skippers_named(clerk, List.filled(6, "W".repeat(100)))
      Details { name: "W".repeat(60), mark: "W".repeat(12), home_port: "W".repeat(60), skipper_ids }
    }

    owe_and_doubt(clerk, hrafn, Details { name: "Tindur", mark: "ÍS 307", home_port: "Rif" })
    (board, owed) = (clerk.open_tab("/"), clerk.open_tab("/owed"))
    for width in [360, 800, 1024, 1280, 1920] {
      for tab in [board, owed] { tab.resize(width, 800) }
      for count in ["3 owed", "1 trip in doubt"] {
        expect_in_sight(board, width, css(".badge", text: count), 1)
      }

      for label in ["Not asked", "File", "Excuse", "Ask"] {
        expect_in_sight(owed, width, css("tbody :is(.badge, button)", text: label), 3)
      }
    }
  })
}
