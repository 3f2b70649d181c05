// Plans the rest of the journey, from the farthest stop that the convoy is cleared to.
import ./journey { Journey }
import ./route { PlaceId }
import ./run { Obstacle, Run, best_run, is_workable }
import ./trim { trimmed }

// The runs go to the end of the route, unless there's an obstacle after the last of them.
pub data Schedule { runs: List<Run>, obstacle: Obstacle? = none }

pub fn Schedule.new(trip: Journey, origin: PlaceId, ready: Moment) -> Schedule {
  claim is_workable(trip, result.runs)

  var draft = Schedule { runs: [] }
  while draft.add_run(trip, origin, ready, []) { join_repeats(trip, edit draft.runs, ready) }

  // Those joins took no account of the later runs. So this goes round the runs until a change to
  // none of them would improve the forecast as a whole.
  var best = Candidate(trip, draft), at = 0, unchanged = 0
  while unchanged < best.planned.size {
    if (best.split(trip, ready, at) else best.join(trip, ready, at)) is some(better) {
      best = better
      unchanged = 0
    } else {
      at = (at + 1) % best.planned.size
      unchanged += 1
    }
  }

  best.forecast
}

// Where the forecast ends, given where it began.
pub fn Schedule.end(self, origin: PlaceId) -> PlaceId { @runs.last()?.stop else origin }

fn ready_after(runs: [Run], ready: Moment) -> Moment {
  last = runs.last() else return ready
  last.arrival()
}

// Adds a run to the next of the halts, or failing that to the next bay. Returns false at the end of
// the route, or at an obstacle.
fn Schedule.add_run(
  edit self,
  trip: Journey,
  origin: PlaceId,
  ready: Moment,
  halts: [PlaceId],
) -> Bool {
  claim if is_workable(trip, old @runs) { is_workable(trip, @runs) }

  start = @end(origin)
  if start == trip.plan.route.legs.size { return false }
  bay = trip.plan.route.next_stop(start, trip.convoy) else {
    @obstacle = :nowhere_to_stop
    return false
  }

  stop = halts.first_where(each => each > start) else bay
  next = best_run(trip, @runs, start, stop, ready_after(@runs, ready)) catch obstacle {
    if stop > bay { return @add_run(trip, origin, ready, []) }
    @obstacle = obstacle
    return false
  }

  @runs.push(next)
  true
}

// If the last run applies for something that an earlier one did, it may be better to get it once
// and drive straight through. This joins the runs if that takes them fewer applications.
fn join_repeats(trip: Journey, edit runs: List<Run>, ready: Moment) {
  claim if is_workable(trip, old runs) { is_workable(trip, runs) }

  last = runs[runs.size - 1]
  again = Set.of(last.applications.map(each => each.clearance))
  first = runs[..runs.size - 1].find_last_where(
    earlier => earlier.applications.any(each => again.has(each.clearance))
  ) else return

  joined = joined_run(trip, runs, first, last.stop, ready) else return
  if joined.applications.size < runs[first..].sum(each => each.applications.size) {
    runs.truncate(first)
    runs.push(joined)
  }
}

// One run in place of those from `first` as far as `stop`. There's none if the hours or one set of
// paperwork won't allow it, or if it would keep the convoy any longer where it doesn't fit.
fn joined_run(trip: Journey, runs: [Run], first: Size, stop: PlaceId, ready: Moment) -> Run? {
  require first < runs.size
  claim if is_workable(trip, runs) and result is some(joined) {
    is_workable(trip, runs[..first] + [joined])
  }

  before = runs[..first]
  joined = best_run(trip, before, runs[first].start, stop, ready_after(before, ready)) catch _ {
    return none
  }

  may_wait = trip.plan.route.places[joined.start].can_hold(trip.convoy)
  if may_wait or joined.departure() <= runs[first].departure() { joined } else { none }
}

// One way to divide the journey into runs. `planned` has them before any application is left out.
type Candidate { planned: List<Run>, forecast: Schedule }

spec fn is_sound(trip: Journey, candidate: Candidate) -> Bool {
  is_workable(trip, candidate.planned) and is_workable(trip, candidate.forecast.runs)
}

fn Candidate.new(trip: Journey, take draft: Schedule) -> Candidate {
  claim if is_workable(trip, draft.runs) { is_sound(trip, result) }

  forecast = Schedule { runs: trimmed(trip, draft.runs), obstacle: draft.obstacle }
  Candidate { planned: draft.runs, forecast }
}

// The best candidate gets farthest, with the fewest applications, and has no join that it can
// spare.
fn Candidate.merit(self) -> (Int, Int, Int) {
  runs = @forecast.runs
  (runs.sum(each => each.passages.size), -runs.sum(each => each.applications.size), runs.size)
}

// Looks for a better candidate that halts at all of the bays that this run drives past, or at one.
fn Candidate.split(self, trip: Journey, ready: Moment, at: Int) -> Candidate? {
  claim if is_sound(trip, self) and result is some(better) { is_sound(trip, better) }

  run = @planned[at]
  bays = bays_passed(trip, run)
  before = Schedule { runs: @planned[..at] }
  if bays.size > 1 and @beaten_by(trip, ready, before, bays + [run.stop]) is some(better) {
    return better
  }

  for bay in bays {
    if @beaten_by(trip, ready, before, [bay, run.stop]) is some(better) { return better }
  }

  none
}

// Looks for a better candidate that joins this run to a later one that applies for the same thing.
fn Candidate.join(self, trip: Journey, ready: Moment, at: Int) -> Candidate? {
  claim if is_sound(trip, self) and result is some(better) { is_sound(trip, better) }

  applied_for = Set.of(@forecast.runs[at].applications.map(each => each.clearance))
  for later in @forecast.runs[at + 1..] {
    if not later.applications.any(each => applied_for.has(each.clearance)) { continue }

    // Whatever rules out this run rules out any longer one.
    joined = try joined_run(trip, @planned, at, later.stop, ready)
    begun = Schedule { runs: @planned[..at] + [joined] }
    if @beaten_by(trip, ready, begun, [later.stop]) is some(better) { return better }
  }

  none
}

// Carries on from `begun` by way of these halts, and returns the outcome if it's better than this
// candidate. The runs after the last halt are tried with the joins that they have, and with none.
fn Candidate.beaten_by(
  self,
  trip: Journey,
  ready: Moment,
  begun: Schedule,
  halts: [PlaceId],
) -> Candidate? {
  claim if is_workable(trip, begun.runs) and result is some(better) { is_sound(trip, better) }

  later = @planned[@planned.partition_point(each => each.stop <= halts[halts.size - 1])..]
  for stops in [halts + later.map(each => each.stop), copy halts] {
    var draft = copy begun
    while draft.add_run(trip, @planned[0].start, ready, stops) {}
    rival = Candidate(trip, draft)
    if rival.merit() > @merit() { return rival }
    if later.all(each => bays_passed(trip, each).is_empty()) { break }
  }

  none
}

fn bays_passed(trip: Journey, run: Run) -> List<PlaceId> {
  run.passages[1..]
    .map(each => each.leg)
    .filter(place => trip.plan.route.places[place].can_hold(trip.convoy))
}
