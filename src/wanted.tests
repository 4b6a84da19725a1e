import ../share/steps { Span, Step }
import ./hiding { could_hide }
import ./logbook { Act, Entry, Logbook, Request, Retraction }
import ./model { Hour, Model, Turn }
import ./trips { trips_in }

test "after any history, what's wanted, asked for and kept from a skipper are the model's" (
  turns: [Turn; 40],
) {
  var book = Logbook { entries: [] }, plain = Model { now: model.moment_of(0) + 48h }
  for turn in turns {
    if plain.take_turn(turn) is some(act) {
      number = book.entries.size + 1
      book.entries.push(Entry { number, author_id: "", written_at: plain.now, act })
      plain.write(act)
    }

    expect wanted_in(trips_in(book), plain.now) == plain.wanted()
    expect asked_in(trips_in(book), book.requests(), plain.now) == plain.asked()
    for report in plain.reports {
      withdrawal = Act.withdrawal(Retraction { number: report.number, reason: "Drawn" })
      expect could_hide(book, withdrawal, plain.now) == plain.keeps(report.number)
    }
  }
}

fn gap_of(step: Step, after: Hour?, before: Hour?) -> Gap {
  Gap {
    step,
    span: Span { after: after.map(model.moment_of), before: before.map(model.moment_of) },
  }
}

// This is made at 10:00, and is due at 12:00.
fn request_for(gaps: List<Gap>) -> OpenRequest {
  request = Request { gaps, due: model.moment_of(12), channel: :phone }
  OpenRequest { number: 1, made_at: model.moment_of(10), request }
}

test "a report is due at its due time, and overdue just after it" {
  (gap, delay) = (gap_of(:arrival, 1, 2), each(-1ms, 0ms, 1ms))
  [asked] = asked_among([gap], [request_for([gap])], model.moment_of(12) + delay)
    else panic("it's asked for")
  expect asked.is_overdue == (delay == 1ms)
}

test "a request doesn't cover a gap that only touches its own, or that began as it was made" {
  request = request_for([gap_of(:unloading, 5, none), gap_of(:arrival, 2, 4)])
  covered = [gap_of(:arrival, none, 3), gap_of(:arrival, 3, none), gap_of(:unloading, 9, 20)]
  others = [
    gap_of(:arrival, 0, 2),
    gap_of(:arrival, 4, 6),
    gap_of(:heading_home, 2, 4),
    gap_of(:unloading, 2, 5),
    gap_of(:unloading, 10, none),
  ]

  expect asked_among(others[..] + covered, [request], request.made_at).map(it => it.gap) == covered
}
