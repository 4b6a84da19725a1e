import test_tabs
import time
import server/access_test { Customer }
import server/scenarios { TestClient, anonymous, becomes_true }
import server/two_worlds
import ../share/steps { Gap, Span }
import ./account { joined, signed_in }
import ./corrections { OwedChange }
import ./main { play }
import ./office {
  Office, amendment_for, ask_for_all, at, correct_to, edit_boat, file_all, open_office, owed,
  register, terms_for, wanted_from,
}
import ./people { invited }
import ./reports
import ./requests
import ./excuses
import ./fleet
import ./board

// This fails if a user can see or change what's another's, or use what's only for staff. It finds
// each export by itself.
test "each route keeps users apart" with scenarios {
  set_time_limit(5m)
  access_test.run(play, set_up_users, [
    :shared("/_calls/account/join"),
    :shared("/_calls/reset/*"),
  ])
}

// These play a scene twice, changing only a secret, and fail if any route then sends an outsider
// something different.
test "only clerks can tell what someone's email address is" with scenarios {
  set_time_limit(5m)
  two_worlds.run(play, worlds => {
    (admin, (bo, bo_id)) = (signed_in("admin"), invited("bo"))
    boat_id = register(admin, "Bára", "SH 27", [bo_id])
    file_all(bo, boat_id, ["arrival 02-20 18:00"])
    _ = worlds.secretly_either(
      owner: admin,
      outsiders: [copy bo, anonymous()],
      () => admin.post_call(Server.people.invite("Ann", "ann@example.com", :skipper)),
      () => admin.post_call(Server.people.invite("Ann", "amy@example.com", :skipper)),
    )

    for outsider in [bo, anonymous()] { try_writing(outsider, boat_id) }
  })
}

test "a skipper can't tell whether someone else's boat has reported" with scenarios {
  set_time_limit(5m)
  two_worlds.run(play, worlds => {
    Office { ari, birna, saeunn, tindur, .. } = open_office()
    _ = worlds.secretly(owner: ari, outsiders: [copy birna, anonymous()], () => {
      ari.post_call(Server.reports.file(saeunn, gaps_before_arrival(), :arrival, at("02-20 18:00")))
    })

    for outsider in [birna, anonymous()] {
      try_writing(outsider, saeunn)
      try_writing(outsider, tindur)
    }
  })
}

test "a skipper can't tell whether someone else's boat has been asked" with scenarios {
  set_time_limit(5m)
  two_worlds.run(play, worlds => {
    Office { katla, ari, birna, saeunn, .. } = open_office()
    file_all(ari, saeunn, ["arrival 02-20 18:00"])
    seen = wanted_from(katla, saeunn)
    _ = worlds.secretly(owner: katla, outsiders: [copy birna, anonymous()], () => {
      katla.post_call(Server.requests.ask(saeunn, seen, :mail, terms_for("03-03 09:00")))
    })

    for outsider in [birna, anonymous()] { try_writing(outsider, saeunn) }
  })
}

test "a skipper can't tell what someone else's boat is called, or who sails it" with scenarios {
  set_time_limit(5m)
  two_worlds.run(play, worlds => {
    Office { katla, birna, saeunn, .. } = open_office()
    seen = copy katla.send(Server.fleet.list())[0].details
    changed = fleet.Details { ..seen, name: "Alda", mark: "SH 27", skipper_ids: [] }
    _ = worlds.secretly(owner: katla, outsiders: [copy birna, anonymous()], () => {
      katla.post_call(Server.fleet.update(saeunn, calls.Edit.of(seen, changed)))
    })

    for outsider in [birna, anonymous()] { try_writing(outsider, saeunn) }
  })
}

// What a boat owes if its first report is an arrival on 20 February.
fn gaps_before_arrival() -> List<Gap> {
  span = Span { after: none, before: time.parse("2027-02-20T18:00:00Z") }
  [Gap { step: :departure, span }, Gap { step: :heading_home, span }]
}

// Sends each kind of entry, aimed at that arrival and the first of those gaps.
fn try_writing(who: TestClient, boat_id: Str) {
  gap = gaps_before_arrival()[0]
  _ = who.post_call(Server.excuses.grant(boat_id, gap, "Why not"))
  _ = who.post_call(Server.excuses.revoke(boat_id, 1, "Why not"))
  _ = who.post_call(
    Server.requests.ask(boat_id, gaps_before_arrival(), :mail, terms_for("03-03 09:00"))
  )
  _ = who.post_call(Server.requests.ask_all(terms_for("03-03 09:00")))
  _ = who.post_call(Server.requests.cancel(boat_id, 2, "Why not"))
  _ = who.post_call(Server.reports.preview(boat_id, :arrival, gap.span.before))
  _ = who.post_call(Server.reports.fill(boat_id, gap, at("02-20 06:00")))
  _ = who.post_call(
    Server.reports.file(boat_id, gaps_before_arrival(), :arrival, at("02-20 18:00"))
  )
  _ = who.post_call(Server.corrections.preview(boat_id, 1, office.moment("02-20 19:00")))
  (seen_at, later) = (office.moment("02-20 18:00"), amendment_for("02-20 19:00"))
  _ = who.post_call(Server.corrections.correct(boat_id, 1, seen_at, OwedChange {}, later))
  _ = who.post_call(Server.reports.withdraw(boat_id, 1, "Why not"))
}

test "a skipper who is taken off a boat loses it, even from a page that's open"
    with scenarios, test_tabs {
  play(() => {
    Office { katla, ari, saeunn, .. } = open_office()
    file_all(ari, saeunn, ["departure 02-20 06:00"])
    tab = ari.open_tab("/boats/{saeunn}")
    edit_boat(katla, saeunn, boat => boat.skipper_ids.clear())
    expect becomes_true(15s, () => tab.is_visible("That boat isn't on your board."))
    expect not tab.screen().contains("20 Feb")
    expect ari.send(Server.board.boats()).is_empty()
    expect ari.send(Server.reports.withdraw(saeunn, 1, "Mine")) fails e and e.kind is :not_found
  })
}

// List what a lower role may use after `except`, so that a route that's added later is refused too.
const only_for_head_clerks = """
  /_calls/people/* except /_calls/people/list /_calls/people/invite /_calls/people/withdraw
  /_calls/people/set_disabled
  """

// This is called for each of two users, on one server. If the test can't make an export work, it
// prints a line to add here, and a release waits for that.
fn set_up_users(name: Str) -> Customer {
  ((user, user_id), signed_out, admin) = (invited(name), joined("old-{name}"), signed_in("admin"))
  expect signed_out.post("/_calls/sign_out", "").status() == 204
  ((clerk, _), (leaver, leaver_id)) =
    (invited("clerk-{name}", :clerk), invited("left-{name}", :clerk))
  boat_id = register(clerk, "Boat of {name}", name, [user_id, leaver_id])
  file_all(user, boat_id, ["departure 02-20 06:00", "departure 02-23 06:00"])
  user.send(Server.reports.fill(boat_id, owed(user, boat_id)[0], at("02-20 15:00")))
  user.send(Server.reports.withdraw(boat_id, 3, "A slip by {name}"))
  for gap in owed(clerk, boat_id) { clerk.send(Server.excuses.grant(boat_id, gap, "For {name}")) }
  clerk.send(Server.excuses.revoke(boat_id, 5, "Not for {name}"))
  for _ in 0..2 { ask_for_all(clerk, boat_id) }
  clerk.send(Server.requests.cancel(boat_id, 9, "Not of {name}"))
  clerk.send(Server.excuses.grant(boat_id, owed(clerk, boat_id)[0], "Again for {name}"))
  file_all(user, boat_id, [
    "heading_home 02-23 15:00",
    "arrival 02-23 18:00",
    "unloading 02-23 21:00",
  ])
  correct_to(user, boat_id, 15, "02-23 21:30")
  correct_to(clerk, boat_id, 14, "02-23 22:00")
  Customer {
    people: [user],
    staff: [copy admin, copy clerk],  // They may see every user's data.
    staff_only: ["/_calls/people/*", "/_calls/fleet/*", "/_calls/excuses/*", "/_calls/requests/*"],
    refused: [(signed_out, "/_calls/account/me"), (clerk, only_for_head_clerks)],
    leavers: [(leaver, admin.new_call(Server.people.set_disabled(leaver_id, true)))],
  }
}
