import ./logbook { Correction, Entry }
import ./model { Model, Turn }

// Few drawn corrections keep the order, so this tries each report at times all around its own.
test "after any history, a skipper is refused just the corrections that the model says" (
  turns: [Turn; 30],
) {
  var book = Logbook { entries: [] }, plain = Model { now: model.moment_of(0) + 48h }
  for turn in turns {
    act = plain.take_turn(turn) else continue
    number = book.entries.size + 1
    book.entries.push(Entry { number, author_id: "", written_at: plain.now, act })
    plain.write(act)
  }

  for report in plain.reports {
    for shift in [-30h, -8h, -3h, -1h, 0h, 2h, 7h, 29h] {
      to = report.at + shift + 30m
      correction = Correction { number: report.number, from: report.at, to, reason: "Drawn" }
      expect could_hide(book, :correction(correction), plain.now) == plain.pins(correction)
    }
  }
}
