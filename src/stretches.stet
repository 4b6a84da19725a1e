// What a boat has been doing lately, for the strip on the board.
import ../share/steps { Standing }
import ./trips { Trip }

// The time from one report to the next, or to the present. If a step in between has no report,
// nobody knows when the boat went from one thing to another, so `standing` is none for all of it.
pub data Stretch { from: Moment, until: Moment?, standing: Standing? }

// Returns the stretches that go on past `start`, in order.
pub fn stretches_since(all_trips: [Trip], start: Moment) -> List<Stretch> {
  // The last trip to have begun by then is the first that matters.
  first = all_trips.find_last_where(trip => trip.check_ins()[0].at <= start) else 0
  var found = List<Stretch>()
  for stage in all_trips[first..].flat_map(trip => trip.stages) {
    if not found.is_empty() {
      edit current = found[found.size - 1]
      match stage {
        :reported(check_in) => current.until = check_in.at
        :excused(_, _) if current.standing == :unloading => current.standing = :in_port
        :missing(_) | :excused(_, _) => current.standing = none
        :awaited(_) | :ahead(_) => {}
      }
    }

    if stage is :reported(check_in) {
      found.push(Stretch { from: check_in.at, until: none, standing: check_in.step.leads_to() })
    }
  }

  found.filter(stretch => stretch.until is not some(end) or end > start)
}
