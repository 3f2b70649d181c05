// Plans the rest of the journey, from the farthest stop that the convoy is cleared to.
import ./journey { Journey }
import ./route { PlaceId }
import ./run { Obstacle, Run, best_run, is_workable }
import ./trim { trimmed }

// The runs go to the end of the route, unless there's an obstacle after the last of them.
pub data Schedule { runs: List<Run>, obstacle: Obstacle? = none }

pub fn Schedule.new(trip: Journey, origin: PlaceId, ready: Moment) -> Schedule {
  claim is_workable(trip, result.runs)

  Schedule { runs, obstacle } = draft(trip, origin, ready)
  Schedule { runs: trimmed(trip, runs), obstacle }
}

fn draft(trip: Journey, origin: PlaceId, ready: Moment) -> Schedule {
  claim is_workable(trip, result.runs)

  var runs = List<Run>(), start = origin
  while start < trip.plan.route.legs.size {
    stop = trip.plan.route.next_stop(start, trip.convoy)
      else return Schedule { runs, obstacle: :nowhere_to_stop }
    next = best_run(trip, runs, start, stop, ready_after(runs, ready)) catch obstacle {
      return Schedule { runs, obstacle }
    }

    runs.push(next)
    join_repeats(trip, edit runs, ready)
    start = stop
  }

  Schedule { runs }
}

// Where the forecast ends, given where it began.
pub fn Schedule.end(self, origin: PlaceId) -> PlaceId { @runs.last()?.stop else origin }

fn ready_after(runs: [Run], ready: Moment) -> Moment {
  last = runs.last() else return ready
  last.arrival()
}

// If the last run applies for something that an earlier one did, it may be better to get it once
// and drive straight through. This joins the runs if that takes fewer applications, unless it would
// keep the convoy waiting any longer where it doesn't fit.
fn join_repeats(trip: Journey, edit runs: List<Run>, ready: Moment) {
  claim if is_workable(trip, old runs) { is_workable(trip, runs) }

  last = runs[runs.size - 1]
  again = Set.of(last.applications.map(each => each.clearance))
  first = runs[..runs.size - 1].find_last_where(
    earlier => earlier.applications.any(each => again.has(each.clearance))
  ) else return

  before = runs[..first]
  joined = best_run(
    trip,
    before,
    runs[first].start,
    last.stop,
    ready_after(before, ready),
  ) catch _ {
    return  // One set of paperwork can't last that far, so the separate runs stay.
  }

  may_wait = trip.plan.route.places[joined.start].can_hold(trip.convoy)
  if not may_wait and joined.departure() > runs[first].departure() { return }

  if joined.applications.size < runs[first..].sum(each => each.applications.size) {
    runs.truncate(first)
    runs.push(joined)
  }
}
