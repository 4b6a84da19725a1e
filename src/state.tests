// These tests break each rule in `State.rules` on purpose. The mutations never do, so nothing else
// would notice if a rule were weakened or removed.

import ../share/steps
import ./trips

const noon = Moment.from_seconds(1_800_014_400)

fn boat_of(skipper_id: Str, mark: Mark = "GK 12") -> Boat {
  Boat { name: "Sæunn", mark, home_port: "Grindavík", skipper_ids: [skipper_id] }
}

fn departure(happened_at: Moment) -> Act {
  :report(logbook.Report { step: :departure, happened_at })
}

// Puts an entry in the logbook, with none of the mutations' checks.
fn write(edit db: State, author_id: Str, act: Act, number: Int = 2, written_at: Moment = noon) {
  db.entries.put(("sæunn", number), Private("sæunn", Entry { number, author_id, written_at, act }))
}

// Returns whether the rules let `user_id` make this edit at noon. Ari is the skipper of the one
// boat, which he has reported leaving port, and Katla is a clerk.
fn is_allowed(user_id: Str, by_katla: Act? = none, make_edit: fn(edit State)) -> Bool {
  var before = State {}
  before.boats.insert("sæunn", boat_of("ari"))
  write(edit before, "ari", departure(noon - 6h), number: 1)
  if by_katla is some(second) { write(edit before, "katla", second) }
  role = if user_id == "katla" { Role.clerk } else { Role.skipper }
  var after = copy before, tx = saved_state.fake_tx(user_id, noon, role.rank)
  make_edit(edit after)
  saved_state.run_rules(before, after, edit tx)
  tx.broken_rule is none
}

test "only a clerk can set someone else's name" {
  expect is_allowed(each("ari", "katla"), db => db.names.put("ari", "Ari"))
  expect not is_allowed("birna", db => db.names.put("ari", "Ari"))
}

test "only a clerk can register or change a boat" {
  id = each("sæunn", "new")
  expect is_allowed("katla", db => db.boats.put(id, boat_of("birna", mark: "GK 13")))
  expect not is_allowed(
    each("ari", "birna"),
    db => db.boats.put(id, boat_of("birna", mark: "GK 13")),
  )
}

test "no two boats in service have the same mark" {
  is_retired = each(true, false)
  twin = Boat { ..boat_of("birna", mark: "gk-12"), is_retired }
  expect is_allowed("katla", db => db.boats.put("new", twin)) == is_retired
}

test "a boat is never deleted, even by a clerk" {
  expect not is_allowed("katla", db => db.boats.remove("sæunn"))
}

test "nothing in a logbook is changed or removed" {
  who = each("ari", "katla")
  expect not is_allowed(who, db => db.entries.remove(("sæunn", 1)))
  expect not is_allowed(who, db => write(edit db, who, departure(noon), number: 1))
}

test "only a clerk or its skipper writes in a boat's logbook" {
  who = each("ari", "birna", "katla")
  expect is_allowed(who, db => write(edit db, who, departure(noon))) == (who != "birna")
}

test "an entry has its real author, its real time and the next number" {
  expect not is_allowed("katla", db => write(edit db, "ari", departure(noon)))
  expect not is_allowed(
    "ari",
    db => write(edit db, "ari", departure(noon - 2h), written_at: noon - 1h),
  )
  expect not is_allowed("ari", db => write(edit db, "ari", departure(noon), number: each(0, 3)))
}

test "nobody reports what hasn't happened yet" {
  expect is_allowed("ari", db => write(edit db, "ari", departure(noon + 5m)))
  expect not is_allowed("ari", db => write(edit db, "ari", departure(noon + 6m)))
}

test "no two reports that stand have the same minute" {
  expect not is_allowed("ari", db => write(edit db, "ari", departure(noon - 6h + 59s)))
}

test "only a clerk can excuse a step or revoke an excuse" {
  who = each("ari", "katla")
  gap = steps.Gap { step: :unloading, span: steps.Span { after: noon - 6h, before: none } }
  excuse = Act.excuse(logbook.Excuse { gap, beside: 1, reason: "Came home empty" })
  expect is_allowed(who, db => write(edit db, who, excuse)) == (who == "katla")

  revocation = Act.revocation(logbook.Retraction { number: 2, reason: "It had a catch" })
  expect is_allowed(who, by_katla: excuse, db => write(edit db, who, revocation, number: 3))
    == (who == "katla")
  expect not is_allowed(
    who,
    by_katla: departure(noon),
    db => write(edit db, who, revocation, number: 3),
  )
}

test "an excuse, a revocation and a withdrawal each have a reason that can be seen" {
  reason: logbook.Reason = each("Tómur", "\u{ad}")
  gap = steps.Gap { step: :unloading, span: steps.Span { after: noon - 6h, before: none } }
  excuse = logbook.Excuse { gap, beside: 1, reason: "Came home empty" }
  act = each(
    Act.excuse(logbook.Excuse { ..excuse, reason }),
    Act.revocation(logbook.Retraction { number: 2, reason }),
    Act.withdrawal(logbook.Retraction { number: 1, reason }),
  )

  expect is_allowed(
    "katla",
    by_katla: :excuse(excuse),
    db => write(edit db, "katla", act, number: 3),
  ) == (reason == "Tómur")
}

test "an excuse that was saved with a reason that's now refused still applies, and blocks nothing" {
  reason: logbook.Reason = each(".", "\u{2800}")
  gap = steps.Gap { step: :unloading, span: steps.Span { after: noon - 6h, before: none } }
  excuse = Act.excuse(logbook.Excuse { gap, beside: 1, reason })
  expect not is_allowed("katla", db => write(edit db, "katla", excuse))
  expect is_allowed("ari", by_katla: excuse, db => {
    write(edit db, "ari", departure(noon), number: 3)
    expect trips.excuses_in_force(db.logbook(private_rows.read_as("sæunn"))).map(it => it.number)
      == [2]
  })
}

test "a skipper can withdraw only their own report" {
  (who, number) = (each("ari", "katla"), each(1, 2))
  withdrawal = Act.withdrawal(logbook.Retraction { number, reason: "A slip" })
  expect is_allowed(
    who,
    by_katla: departure(noon),
    db => write(edit db, who, withdrawal, number: 3),
  ) == (who == "katla" or number == 1)
}

test "a withdrawal and an excuse each name a report that's there" {
  excuse = logbook.Excuse {
    gap: steps.Gap { step: :unloading, span: steps.Span { after: noon - 6h, before: none } },
    beside: 1,
    reason: "Came home empty",
  }

  number = each(0, 1, 2, 3, 4)
  act = each(
    Act.withdrawal(logbook.Retraction { number, reason: "A slip" }),
    Act.excuse(logbook.Excuse { ..excuse, beside: number }),
  )

  expect is_allowed(
    "katla",
    by_katla: :excuse(excuse),
    db => write(edit db, "katla", act, number: 3),
  ) == (number == 1)
}

fn request(due: Moment, count: Int = 1) -> Act {
  gap = steps.Gap { step: :departure, span: steps.Span { after: none, before: noon - 6h } }
  :request(logbook.Request { gaps: List.filled(count, gap), due, channel: :phone })
}

test "only a clerk makes a request, which lists a report and is due in the future" {
  (who, time_given, count) = (each("ari", "katla"), each(-1m, 0m, 1m), each(0, 1))
  expect is_allowed(who, db => write(edit db, who, request(noon + time_given, count: count)))
    == (who == "katla" and time_given == 1m and count == 1)
}

test "only a clerk cancels a request, with a reason that can be seen" {
  (who, number) = (each("ari", "katla"), each(1, 2, 3))
  reason: logbook.Reason = each("He rang", "\u{ad}")
  cancellation = Act.cancellation(logbook.Retraction { number, reason })
  expect is_allowed(
    who,
    by_katla: request(noon + 48h),
    db => write(edit db, who, cancellation, number: 3),
  ) == (who == "katla" and number == 2 and reason == "He rang")
}

fn correction(number: Int, from: Moment, to: Moment, reason: logbook.Reason = "A slip") -> Act {
  :correction(logbook.Correction { number, from, to, reason })
}

test "a skipper can correct only their own report" {
  (who, (number, from)) = (each("ari", "katla"), each((1, noon - 6h), (2, noon)))
  expect is_allowed(
    who,
    by_katla: departure(noon),
    db => write(edit db, who, correction(number, from, noon - 1h), number: 3),
  ) == (who == "katla" or number == 1)
}

test "a correction has a reason that can be seen, and a free minute that has come" {
  (to, reason) = (each(noon + 5m, noon + 6m, noon + 59s, noon - 6h), each("A slip", "\u{ad}"))
  expect is_allowed(
    "ari",
    by_katla: departure(noon),
    db => write(edit db, "ari", correction(1, noon - 6h, to, reason: reason), number: 3),
  ) == (to == noon + 5m and reason == "A slip")
}

test "a correction names a report that stands, and its latest time" {
  (number, from) = (each(0, 1, 2, 3), each(noon - 6h, noon - 5h))
  second = each(
    correction(1, noon - 6h, noon - 5h),
    Act.withdrawal(logbook.Retraction { number: 1, reason: "A slip" }),
  )

  expect is_allowed(
    "katla",
    by_katla: second,
    db => write(edit db, "katla", correction(number, from, noon), number: 3),
  ) == (second is :correction(_) and number == 1 and from == noon - 5h)
}

test "a corrected report holds its new minute, and frees its old one" {
  at = each(noon - 6h, noon - 5h)
  expect is_allowed(
    "ari",
    by_katla: correction(1, noon - 6h, noon - 5h),
    db => write(edit db, "ari", departure(at), number: 3),
  ) == (at == noon - 6h)
}
