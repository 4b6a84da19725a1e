// Which gaps one request covers. A boat may owe thousands of reports, and a request list them all,
// so a gap is looked up by a binary search, and not compared with each that was listed.
import ../share/steps { Gap }
import ./logbook { OpenRequest }
import ./wanted_spec { request_covers }

// A step and then a time. In this order, two gaps overlap only if they're for the same step.
type Place = (Int, Int)

fn start_of(gap: Gap) -> Place {
  (Int(gap.step), gap.span.after?.micros() else Int.min_value())
}

fn end_of(gap: Gap, if_open: Int) -> Place {
  (Int(gap.step), gap.span.before?.micros() else if_open)
}

// Where a listed gap starts, and the furthest that it or any that starts sooner ends.
data Reach { start: Place, furthest: Place }

pub type Coverage { reaches: List<Reach> }
  claim are_rising(@reaches)

spec fn are_rising(reaches: [Reach]) -> Bool {
  every j in 0..reaches.size {
    every i in 0..j {
      reaches[i].start <= reaches[j].start and reaches[i].furthest <= reaches[j].furthest
    }
  }
}

pub spec fn Coverage.takes_in(self, gap: Gap) -> Bool {
  any reach in @reaches {
    reach.start < end_of(gap, Int.max_value()) and start_of(gap) < reach.furthest
  }
}

pub fn Coverage.new(made: OpenRequest) -> Coverage {
  claim every gap: Gap { result.takes_in(gap) == request_covers(made, gap) }

  // A quiet boat's gap has no end, and mustn't reach the trips that it makes later.
  if_open = made.made_at.micros()
  listed = made.request.gaps.sorted_by(start_of)
  var reaches = List<Reach>()
  for done, gap in listed {
    invariant reaches.size == done and are_rising(reaches)
    invariant every i in 0..done {
      reaches[i].start == start_of(listed[i])
        and reaches[i].furthest >= end_of(listed[i], if_open)
        and (any j in 0..=i { reaches[i].furthest == end_of(listed[j], if_open) })
    }

    end = end_of(gap, if_open)
    furthest = max(end, reaches.last()?.furthest else end)
    reaches.push(Reach { start: start_of(gap), furthest })
  }

  Coverage { reaches }
}

pub fn Coverage.has(self, gap: Gap) -> Bool {
  claim result == @takes_in(gap)

  end = end_of(gap, Int.max_value())
  count = @reaches.partition_point(it => it.start < end)
  count > 0 and start_of(gap) < @reaches[count - 1].furthest
}
