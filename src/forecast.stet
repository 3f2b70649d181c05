// Plans the rest of the journey, from the farthest stop that the convoy is cleared to.
//
// All that's chosen here is where to halt, since joining two runs can save applying for the same
// thing twice. The method is a local search: make a first draft, and then split or join one run at
// a time for as long as that gives a better forecast.
import ./journey { Journey }
import ./plan { ClearanceId }
import ./route { PlaceId }
import ./run { Obstacle, Run, is_workable }
import ./search { best_run }
import ./trim { trimmed }

// The runs go to the end of the route, unless there's an obstacle after the last of them.
pub data Forecast { runs: List<Run>, obstacle: Obstacle? = none }

pub fn Forecast.new(trip: Journey, origin: PlaceId, ready: Moment) -> Forecast {
  claim is_workable(trip, result.runs)

  var best = Candidate(trip, first_draft(trip, origin, ready)), last_changed = 0
  while best.next_improvement(trip, last_changed) is some((better, at)) {
    best = better
    last_changed = at
  }

  best.forecast
}

// Where the forecast ends, given where it began.
pub fn Forecast.end(self, origin: PlaceId) -> PlaceId { @runs.last()?.stop else origin }

// The better forecast gets farther, or failing that has fewer applications. If they tie, it's the
// one that halts more often, so that no join is kept for nothing.
fn Forecast.is_better_than(self, other: Forecast) -> Bool {
  extra_legs = leg_count(@runs) - leg_count(other.runs)
  if extra_legs != 0 { return extra_legs > 0 }
  saved = application_count(other.runs) - application_count(@runs)
  if saved != 0 { return saved > 0 }
  @runs.size > other.runs.size
}

// Runs as they're planned, each knowing only those before it, and with no application left out.
type Draft { origin: PlaceId, ready: Moment, runs: List<Run> = [], obstacle: Obstacle? = none }

// A draft, and the forecast that it comes to once its needless applications are left out.
type Candidate { draft: Draft, forecast: Forecast }

spec fn is_sound(trip: Journey, candidate: Candidate) -> Bool {
  is_workable(trip, candidate.draft.runs) and is_workable(trip, candidate.forecast.runs)
}

fn Candidate.new(trip: Journey, take draft: Draft) -> Candidate {
  claim if is_workable(trip, draft.runs) { is_sound(trip, result) }

  forecast = Forecast { runs: trimmed(trip, draft.runs), obstacle: draft.obstacle }
  Candidate { draft, forecast }
}

// Where the search starts. It goes a bay at a time, and guesses at the joins as it goes. The search
// undoes any that the whole forecast is no better for.
//
// Starting with no joins would give other answers, and mostly worse ones. The search takes one step
// at a time, and only joins runs that list the same clearance once the draft is trimmed. Trimming
// can move or drop a repeated application, and so hide a join that's worth making.
fn first_draft(trip: Journey, origin: PlaceId, ready: Moment) -> Draft {
  claim is_workable(trip, result.runs)

  var draft = Draft { origin, ready }
  while draft.add_run(trip, []) { draft.guess_join(trip) }

  draft
}

// Joins the last run to the nearest that applies for the same thing, if the joined run takes fewer
// applications than those that it replaces.
fn Draft.guess_join(edit self, trip: Journey) {
  claim if is_workable(trip, old @runs) { is_workable(trip, @runs) }

  last = @runs[@runs.size - 1]
  wanted = applied_for(last)
  first = @runs[..@runs.size - 1].find_last_where(each => applies_for_any(each, wanted)) else return
  joined = @joined_run(trip, first, last.stop) else return
  if joined.applications.size < application_count(@runs[first..]) {
    @runs.truncate(first)
    @runs.push(joined)
  }
}

// Goes once round the runs, beginning at `from`. Returns the first better candidate that splitting
// or joining one of them gives, and that run's position.
fn Candidate.next_improvement(self, trip: Journey, from: Int) -> (Candidate, Int)? {
  claim if is_sound(trip, self) and result is some((better, _)) { is_sound(trip, better) }

  for step in 0..@draft.runs.size {
    at = (from + step) % @draft.runs.size
    if (@better_split(trip, at) else @better_join(trip, at)) is some(better) { return (better, at) }
  }

  none
}

// Tries halting at all of the bays that this run drives past, and then at each alone.
fn Candidate.better_split(self, trip: Journey, at: Int) -> Candidate? {
  claim if is_sound(trip, self) and result is some(better) { is_sound(trip, better) }

  run = @draft.runs[at]
  bays = bays_passed(trip, run)
  begun = @draft.before(at)
  if bays.size > 1 and @better_ending(trip, begun, bays + [run.stop]) is some(better) {
    return better
  }

  for bay in bays {
    if @better_ending(trip, begun, [bay, run.stop]) is some(better) { return better }
  }

  none
}

// Tries joining this run to each later one that applies for the same thing.
fn Candidate.better_join(self, trip: Journey, at: Int) -> Candidate? {
  claim if is_sound(trip, self) and result is some(better) { is_sound(trip, better) }

  wanted = applied_for(@forecast.runs[at])
  for later in @forecast.runs[at + 1..] {
    if not applies_for_any(later, wanted) { continue }

    // Whatever rules out this run rules out any longer one.
    joined = try @draft.joined_run(trip, at, later.stop)
    var begun = @draft.before(at)
    begun.runs.push(joined)
    if @better_ending(trip, begun, [later.stop]) is some(better) { return better }
  }

  none
}

// Plans the rest of the journey after `begun`, by way of these halts, and returns the outcome if
// it's better than this candidate. Past the last halt, it tries the joins that this candidate has,
// and then none.
fn Candidate.better_ending(self, trip: Journey, begun: Draft, halts: [PlaceId]) -> Candidate? {
  claim if is_workable(trip, begun.runs) and result is some(better) { is_sound(trip, better) }

  later = @draft.runs[@draft.runs.partition_point(each => each.stop <= halts[halts.size - 1])..]
  for stops in [halts + later.map(each => each.stop), copy halts] {
    var draft = copy begun
    while draft.add_run(trip, stops) {}
    rival = Candidate(trip, draft)
    if rival.forecast.is_better_than(@forecast) { return rival }
    if later.all(each => bays_passed(trip, each).is_empty()) { break }
  }

  none
}

// Adds a run to the next of the halts, or failing that to the next bay. Returns false at the end of
// the route, or at an obstacle.
fn Draft.add_run(edit self, trip: Journey, halts: [PlaceId]) -> Bool {
  claim if is_workable(trip, old @runs) { is_workable(trip, @runs) }

  start = @runs.last()?.stop else @origin
  if start == trip.plan.route.legs.size { return false }
  bay = trip.plan.route.next_stop(start, trip.convoy) else {
    @obstacle = :nowhere_to_stop
    return false
  }

  stop = halts.first_where(each => each > start) else bay
  next = best_run(trip, @runs, start, stop, @ready_for(@runs.size)) catch obstacle {
    if stop > bay { return @add_run(trip, []) }
    @obstacle = obstacle
    return false
  }

  @runs.push(next)
  true
}

// One run in place of those from `first` as far as `stop`. There's none if the hours or one set of
// paperwork won't allow it, or if it would keep the convoy any longer where it doesn't fit.
fn Draft.joined_run(self, trip: Journey, first: Size, stop: PlaceId) -> Run? {
  require first < @runs.size
  claim if is_workable(trip, @runs) and result is some(joined) {
    is_workable(trip, @runs[..first] + [joined])
  }

  replaced = @runs[first]
  run = best_run(trip, @runs[..first], replaced.start, stop, @ready_for(first)) catch _ {
    return none
  }

  if trip.convoy_fits(run.start) or run.departure() <= replaced.departure() { run } else { none }
}

fn Draft.before(self, at: Int) -> Draft {
  Draft { origin: @origin, ready: @ready, runs: @runs[..at] }
}

// When the convoy is ready for the run at this position.
fn Draft.ready_for(self, at: Size) -> Moment { @runs[..at].last()?.arrival() else @ready }

fn leg_count(runs: [Run]) -> Int { runs.sum(each => each.passages.size) }

fn application_count(runs: [Run]) -> Int { runs.sum(each => each.applications.size) }

fn applied_for(run: Run) -> Set<ClearanceId> {
  Set.of(run.applications.map(each => each.clearance))
}

fn applies_for_any(run: Run, ids: Set<ClearanceId>) -> Bool {
  run.applications.any(each => ids.has(each.clearance))
}

fn bays_passed(trip: Journey, run: Run) -> List<PlaceId> {
  run.passages[1..].map(each => each.leg).filter(place => trip.convoy_fits(place))
}
