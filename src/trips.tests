// These start from what a boat really did, lose some of its reports and shuffle the rest. So the
// right answer is known without reading any reports.
import random
import ./doubts { doubts_in }
import ./effects { effect_of }
import ./logbook { Act, Entry, Report }
import ./model { Model, Move, Round }

// Each bit says whether one step of a trip was reported. Two reports that are more than four steps
// apart would hide a whole trip, which nobody could detect, so `sail` reports that often at least.
type Reported = Int where 0 <= it <= 15

fn hour(n: Int) -> Moment { Moment.epoch() + 1h * n }

// The boat takes a step each hour. This returns the hours that it reported.
fn sail(voyages: [Reported]) -> List<Int> {
  var hours = List<Int>()
  for n in 0..voyages.size * 4 {
    if (voyages[n / 4] >> (n % 4)) % 2 == 1 or n - (hours.last() else -1) == 4 { hours.push(n) }
  }

  hours
}

fn write(edit book: Logbook, act: Act) {
  book.entries.push(Entry {
    number: book.entries.size + 1,
    author_id: "",
    written_at: hour(0),
    act,
  })
}

fn report_for(n: Int) -> Act {
  :report(Report { step: Step.all[n % 4], happened_at: hour(n) })
}

fn shuffled_logbook(take hours: List<Int>, seed: u8) -> Logbook {
  var rng = random.new(seed), book = Logbook { entries: [] }
  rng.shuffle(edit hours)
  for n in hours { write(edit book, report_for(n)) }
  book
}

// The page is sent the holes, and the server goes by the plain list.
fn owed(book: Logbook) -> List<Gap> {
  found = trips_in(book)
  expect holes_in(found).flat_map(hole => hole.gaps) == owed_in(found)
  owed_in(found)
}

fn lost_hours(hours: [Int]) -> List<Int> {
  List.filled_by(hours.last() else 0, n => Int(n)).filter(n => not hours.has(n))
}

test "just the lost reports are owed, and the rest are in their real trips" (
  voyages: List<Reported>,
  seed: u8,
) {
  hours = sail(voyages)
  book = shuffled_logbook(hours, seed)
  expect owed(book) == lost_hours(hours).map(n => Gap {
    step: Step.all[n % 4],
    span: Span {
      after: hours.last_where(it => it < n).map(hour),
      before: hours.first_where(it => it > n).map(hour),
    },
  })

  found = trips_in(book)
  for n in hours {
    expect found[n / 4].stages[n % 4] is :reported(check_in) and check_in.at == hour(n)
  }
}

test "each lost report that turns up fills one gap, in its own trip" (
  voyages: [Reported; 4],
  seed: u8,
) {
  hours = sail(voyages)
  var book = shuffled_logbook(hours, seed), lost = lost_hours(hours), rng = random.new(seed)
  rng.shuffle(edit lost)
  for done, n in lost {
    expect effect_of(book, Step.all[n % 4], hour(n)) == :fills(n / 4 + 1)
    write(edit book, report_for(n))
    expect owed(book).size == lost.size - done - 1
  }
}

test "an excuse settles its own gap and no other" (voyages: [Reported; 4], seed: u8) {
  hours = sail(voyages)
  book = shuffled_logbook(hours, seed)
  gaps = owed(book)
  for i, n in lost_hours(hours) {
    gap = gaps[i]
    beside = trips_in(book)[n / 4].report_nearest(gap.step).number
    var excused = copy book
    write(edit excused, :excuse(Excuse { gap, beside, reason: "Came home empty" }))
    expect owed(excused) == gaps.filter(other => other != gap)
  }
}

// ## Late reports mixed with corrections, excuses, withdrawals and revocations

test "after any history, the trips are the model's" (moves: [Move; 24]) {
  var book = Logbook { entries: [] }, plain = Model {}
  for move in moves {
    act = plain.act_for(move) else continue
    write(edit book, act)
    plain.write(act)
    expect trips_in(book).map(trip => trip.stages) == plain.trips()
    expect owed(book) == plain.owed()
  }
}

test "after any history, the trips in doubt are the model's" (rounds: [Round; 10]) {
  var book = Logbook { entries: [] }, plain = Model {}
  for move in rounds.flat_map(round => round.moves()) {
    act = plain.act_for(move) else continue
    write(edit book, act)
    plain.write(act)
    found = doubts_in(trips_in(book), book.excuses())
    expect found.map(it => (it.trip, it.unloaded_at, it.excuses)) == plain.doubts()
  }
}

test "after any history, the form says of every report just what it would do" (moves: [Move; 16]) {
  var book = Logbook { entries: [] }, plain = Model {}
  for move in moves {
    act = plain.act_for(move) else continue
    write(edit book, act)
    plain.write(act)
  }

  for n in 0..=24 {
    at = model.moment_of(0) + 1h * n - 30m
    for step in Step.all { expect effect_of(book, step, at) == plain.forecast(step, at) }
  }
}
