fn hour(n: Int) -> Moment { Moment.epoch() + 1h * n }

// Each report is a step and the hour when it happened.
fn gaps_in(reports: [(Step, Int)]) -> List<Gap> {
  check_ins = reports.map(((step, n)) => CheckIn { number: n, step, at: hour(n) })
  slots_of(check_ins).filter_map(slot => if slot is :missing(gap) { some(gap) } else { none })
}

fn between(step: Step, after: Int?, before: Int) -> Gap {
  Gap { step, span: Span { after: after.map(hour), before: hour(before) } }
}

test "nothing is missing from no reports, or from a whole trip that came out of order" {
  expect gaps_in([]).is_empty()
  expect gaps_in([(:unloading, 9), (:departure, 1), (:arrival, 7), (:heading_home, 5)]).is_empty()
}

test "two departures in a row have three steps missing between them" {
  expect gaps_in([(:departure, 1), (:departure, 9)])
    == [between(:heading_home, 1, 9), between(:arrival, 1, 9), between(:unloading, 1, 9)]
}

test "a hole can take the end of one trip and the start of the next" {
  expect gaps_in([(:departure, 1), (:heading_home, 2), (:arrival, 3), (:heading_home, 9)])
    == [between(:unloading, 3, 9), between(:departure, 3, 9)]
}

test "a first report that isn't a departure has the start of its trip missing" {
  expect gaps_in([(:arrival, 4)]) == [between(:departure, none, 4), between(:heading_home, none, 4)]
}

test "a late arrival fills its own trip's gap and narrows those beside it" {
  expect gaps_in([(:departure, 1), (:departure, 10), (:departure, 20), (:arrival, 15)]) == [
    between(:heading_home, 1, 10),
    between(:arrival, 1, 10),
    between(:unloading, 1, 10),
    between(:heading_home, 10, 15),
    between(:unloading, 15, 20),
  ]
}
