// These tests break each rule in `State.rules` on purpose. The mutations never do, so nothing else
// would notice if a rule were weakened or removed.

const noon = Moment.from_seconds(1_800_014_400)

fn boat_of(skipper_id: Str) -> Boat {
  Boat { name: "Sæunn", mark: "GK 12", home_port: "Grindavík", skipper_ids: [skipper_id] }
}

// Returns whether the rules let `user_id` make this edit at noon. Ari is the skipper of the one
// boat, and Katla is a clerk.
fn is_allowed(user_id: Str, make_edit: fn(edit State)) -> Bool {
  var before = State {}
  before.boats.insert("sæunn", boat_of("ari"))
  role = if user_id == "katla" { Role.clerk } else { Role.skipper }
  var after = copy before, tx = saved_state.fake_tx(user_id, noon, role.rank)
  make_edit(edit after)
  saved_state.run_rules(before, after, edit tx)
  tx.broken_rule is none
}

test "only a clerk can set someone else's name" {
  expect is_allowed(each("ari", "katla"), db => db.names.put("ari", "Ari"))
  expect not is_allowed("birna", db => db.names.put("ari", "Ari"))
}

test "only a clerk can register or change a boat" {
  id = each("sæunn", "new")
  expect is_allowed("katla", db => db.boats.put(id, boat_of("birna")))
  expect not is_allowed(each("ari", "birna"), db => db.boats.put(id, boat_of("birna")))
}
