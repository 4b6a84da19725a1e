// Which gaps one request covers. A boat may owe thousands of reports, and a request list them all,
// so a gap is looked up by a binary search, and not compared with each that was listed.
import ../share/steps { Gap }
import ./logbook { OpenRequest }

// A step and then a time. In this order, two gaps overlap only if they're for the same step.
type Place = (Int, Int)

fn start_of(gap: Gap) -> Place {
  (Int(gap.step), gap.span.after?.micros() else Int.min_value())
}

fn end_of(gap: Gap, if_open: Int) -> Place {
  (Int(gap.step), gap.span.before?.micros() else if_open)
}

// Where a listed gap starts, and the furthest that it or any that starts sooner ends.
data Reach { start: Place, furthest: Place }

pub type Coverage { pub readonly number: Int, pub readonly due: Moment, reaches: List<Reach> }

pub fn Coverage.new(made: OpenRequest) -> Coverage {
  var reaches = List<Reach>()
  for gap in made.request.gaps.sorted_by(start_of) {
    // A quiet boat's gap has no end, and mustn't reach the trips that it makes later.
    end = end_of(gap, made.made_at.micros())
    furthest = max(end, reaches.last()?.furthest else end)
    reaches.push(Reach { start: start_of(gap), furthest })
  }

  Coverage { number: made.number, due: made.request.due, reaches }
}

pub fn Coverage.has(self, gap: Gap) -> Bool {
  end = end_of(gap, Int.max_value())
  count = @reaches.partition_point(it => it.start < end)
  count > 0 and start_of(gap) < @reaches[count - 1].furthest
}
