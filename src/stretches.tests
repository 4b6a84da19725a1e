import ./model { Hour, Model, Move }
import ./trips { Stage }

test "after any history, the strip changes only at a report, and guesses nothing across a hole" (
  moves: [Move; 24],
  hour: Hour,
) {
  var plain = Model {}
  for move in moves {
    if plain.act_for(move) is some(act) { plain.write(act) }
  }

  (start, reports) = (model.moment_of(hour), plain.reports.sorted_by(it => it.at))
  stages = plain.trips().flat_map(it => it)
  var expected = List<Stretch>()
  for i, report in reports {
    until = reports.get(i + 1)?.at
    if until is some(end) and end <= start { continue }
    hole =
      stages.filter(it => it is :missing(gap) | :excused(gap, _) and gap.span.after == report.at)
    standing: Standing? = match hole[..] {
      [] => report.step.leads_to()
      [:excused(gap, _)] if gap.step is :unloading => :in_port
      else => none
    }

    expected.push(Stretch { from: report.at, until, standing })
  }

  all_trips =
    List.filled_by(plain.trips().size, i => Trip { number: i + 1, stages: plain.trips()[i] })
  expect stretches_since(all_trips, start) == expected
}
