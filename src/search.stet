// Plans one run, by looking for its best departure.
import time
import ./dating { are_planned, in_hand, renew }
import ./gap { Gap, uncovered }
import ./holdings { Holdings, only_logged_hours_differ }
import ./hours { allows, week }
import ./journey { Journey }
import ./line_up { are_lined_up, lined_up, wait_for_plan_hours, with_hours }
import ./period { Wait, least }
import ./plan { ClearanceId, Plan }
import ./reach { useful_waits }
import ./route { Passage, PlaceId }
import ./run { Application, Obstacle, Run, can_follow, keeps_hours }
import ./validity { closes }

// Returns the run with the fewest applications, and of those, the one that leaves soonest. But if
// the convoy doesn't fit at `start`, leaving soonest comes first. If there's no run, it fails with
// the obstacle.
pub fn best_run(
  trip: Journey,
  earlier: [Run],
  start: PlaceId,
  stop: PlaceId,
  ready: Moment,
) -> Run {
  require start < stop <= trip.plan.route.legs.size
  claim if succeeds { can_follow(trip, earlier, result) }
  claim if succeeds { result.applications.all_distinct(each => each.clearance) }
  claim if succeeds { keeps_hours(trip, trip.approvals, result.passages) }
  claim if succeeds { result.start == start and result.stop == stop }

  held = Holdings.after(trip, earlier, start)
  best = best_departure(trip, held, start, stop, ready)
    else first_in_plan_hours(trip, held, start, stop, ready)
  proof only_logged_hours_differ(trip, held.approvals, best.passages)
  best
}

// The run's applications are in hand when it leaves, and it keeps to the hours.
spec fn is_ready(trip: Journey, held: Holdings, run: Run) -> Bool {
  are_planned(trip, held.settled, run.applications)
    and run.departure() <= Moment.from_ms(time.max_millis)
    and (every each in run.applications { each.granted <= run.departure() })
    and keeps_hours(trip, held.approvals, run.passages)
}

// What comes of trying one departure.
type Attempt =
  | works(run: Run, gaps: List<Gap>)
  | put_off(Duration)                             // No renewals could make up for a shorter wait.
  | too_soon(in_hand: Moment, gaps: List<Gap>)    // The renewals wouldn't be granted in time.
  | blocked(obstacle: Obstacle, gaps: List<Gap>)  // One of the renewals would be no use.
  | never_fewer                                   // No wait would leave few enough gaps.
  | off_calendar

// Tries to leave at this time, with no more than `most` applications.
fn attempt(
  trip: Journey,
  held: Holdings,
  start: PlaceId,
  stop: PlaceId,
  departure: Moment,
  most: Int,
) -> Attempt {
  claim if result is :works(run, _) { is_ready(trip, held, run) }
  claim if result is :works(run, _) { run.start == start and run.stop == stop }

  passages = trip.plan.route.drive(start, stop, departure)
  if not passages.all(each => each.period.is_on_calendar()) { return :off_calendar }
  if wait_for_roadworks(trip, passages) is some(wait) { return :put_off(wait) }

  gaps = uncovered(trip, held.approvals, passages, stop)
  until_fewer = wait_for_fewer(gaps, most) else return :never_fewer
  wait = max(wait_for_held_or_plan_hours(trip.plan, passages, gaps), until_fewer)
  if wait > 0s { return :put_off(wait) }

  applications = renew(trip, held, gaps, departure) catch obstacle {
    return :blocked(obstacle, gaps)
  }

  granted = in_hand(applications, departure)
  if granted > departure { return :too_soon(granted, gaps) }
  :works(Run { start, stop, applications, passages }, gaps)
}

// Goes through the departures in order. From each, it skips to the first that might do better.
fn best_departure(
  trip: Journey,
  held: Holdings,
  start: PlaceId,
  stop: PlaceId,
  ready: Moment,
) -> Run? {
  claim if result is some(run) { is_ready(trip, held, run) }
  claim if result is some(run) { run.start == start and run.stop == stop }

  road = trip.plan.route
  soonest = try lined_up(trip.plan, with_fixed_hours(trip), start, stop, ready)
  var departure = soonest[0].period.from
  var best: Run? = none, most = trip.plan.clearances.size
  var week_began = departure, lead_ends: Moment? = none
  loop {
    // The hours repeat. So after a whole week, nothing is better until an approval starts,
    // roadworks end, or one of that week's lead times has run.
    if departure - week_began >= week {
      change = useful_waits(trip, held.approvals, road.drive(start, stop, week_began)).get(1)
      departure =
        max(departure, sooner(change.map(wait => week_began + wait), lead_ends.take()) else break)
      week_began = departure
    }

    match take attempt(trip, held, start, stop, departure, most) {
      :works(run, gaps) => {
        most = run.applications.size - 1
        best = run
        if not trip.convoy_fits(start) { break }
        departure += wait_for_fewer(gaps, most) else break
      }
      :put_off(wait) => departure += wait
      :too_soon(_, gaps) | :blocked(_, gaps) => {
        (renewed, relieved) = next_chances(trip, held, gaps, departure)
        lead_ends = sooner(renewed, lead_ends)
        departure = sooner(renewed, relieved) else break
      }
      :never_fewer | :off_calendar => break
    }
  }

  best
}

// The last resort, for when `best_departure` finds nothing. It only tries times that the plan's
// hours allow, and fails with the first obstacle that it meets, which is the one that's reported.
// That ends, because there's only so much paperwork to outlast and so many roadworks to meet.
//
// It can still find a run. `best_departure` supposes that a wider gap is never easier to fill. But
// a wider gap's approval may start sooner, and so end on the calendar where a narrower one's
// wouldn't.
fn first_in_plan_hours(
  trip: Journey,
  held: Holdings,
  start: PlaceId,
  stop: PlaceId,
  ready: Moment,
) -> Run {
  claim if succeeds { is_ready(trip, held, result) }
  claim if succeeds { result.start == start and result.stop == stop }

  var departure = ready
  loop {
    passages = lined_up(trip.plan, with_hours(trip.plan), start, stop, departure)
      else fail Obstacle.hours_never_line_up
    departure = passages[0].period.from
    match take attempt(trip, held, start, stop, departure, trip.plan.clearances.size) {
      :works(run, _) => return run
      :put_off(wait) => departure += wait
      :too_soon(granted, _) => departure = granted
      :blocked(obstacle, _) => fail obstacle
      :off_calendar => fail Obstacle.off_calendar
      :never_fewer => panic("every clearance may be applied for")
    }
  }
}

// The clearances whose hours bind whichever approval is used. Only a logged one can have its own.
fn with_fixed_hours(trip: Journey) -> List<ClearanceId> {
  replaced = Set.of(
    trip.approvals
      .filter(each => each.hours != trip.plan.clearances[each.clearance].hours)
      .map(each => each.clearance)
  )
  with_hours(trip.plan).filter(id => not replaced.has(id))
}

fn wait_for_roadworks(trip: Journey, passages: [Passage]) -> Duration? {
  for passage in passages {
    if trip.roadworks.first_where(each => closes(each, passage)) is some(works) {
      return works.period.until - passage.period.from
    }
  }

  none
}

// The least wait that the hours call for, whatever is renewed. Besides its leg's hours, a passage
// in a gap waits for an approval that's held, or for the plan's hours on a new one if that's
// sooner.
fn wait_for_held_or_plan_hours(plan: Plan, passages: [Passage], gaps: [Gap]) -> Wait {
  claim if result == 0s {
    are_lined_up(plan, [], passages) and every id, clearance in plan.clearances {
      every lack in gaps[id] {
        if lack.wait != 0s and clearance.legs.has(lack.passage.leg) {
          allows(clearance.hours, lack.passage.period)
        }
      }
    }
  }

  var longest = wait_for_plan_hours(plan, [], passages)
  for id, clearance in plan.clearances {
    for lack in gaps[id] {
      if_renewed = clearance.wait_for_approval_hours(clearance.hours, lack.passage)
      longest = max(longest, least(if_renewed, lack.wait))
    }
  }

  longest
}

// The least wait that could leave no more than `most` of the clearances with a gap.
fn wait_for_fewer(gaps: [Gap], most: Int) -> Wait? {
  excess = gaps.count(gap => not gap.is_empty()) - most
  if excess <= 0 { return 0s }
  gaps.filter_map(gap => wait_to_close(gap)).sorted().get(excess - 1)
}

fn wait_to_close(gap: Gap) -> Wait? {
  var longest = try gap.first()?.wait
  for lack in gap { longest = max(longest, try lack.wait) }
  longest
}

// These gaps can't be renewed in time, but waiting may close some of them. Returns two departures,
// the sooner of which is the next that could work. The second is when enough may have closed, and
// the first is when those that are still open just before then could be renewed.
fn next_chances(
  trip: Journey,
  held: Holdings,
  gaps: [Gap],
  departure: Moment,
) -> (Moment?, Moment?) {
  waits = gaps.flat_map(gap => gap.filter_map(lack => lack.wait)).sorted()
  enough = waits.partition_point(wait => {
    not (renewed_after(trip, held, gaps, departure, wait) is some(time)
      and time <= departure + wait)
  })

  (
    renewed_after(trip, held, gaps, departure, waits.get(enough - 1) else 0s),
    waits.get(enough).map(wait => departure + wait),
  )
}

// When renewals could be in hand for the parts of the gaps that outlast this wait.
fn renewed_after(
  trip: Journey,
  held: Holdings,
  gaps: [Gap],
  departure: Moment,
  wait: Wait,
) -> Moment? {
  left = gaps.map(gap => gap.filter(lack => not (lack.wait is some(needed) and needed <= wait)))
  in_hand(try try_to_renew(trip, held, left, departure), departure)
}

fn try_to_renew(
  trip: Journey,
  held: Holdings,
  gaps: [Gap],
  departure: Moment,
) -> List<Application>? {
  renew(trip, held, gaps, departure) catch _ { return none }
}

fn sooner(one: Moment?, other: Moment?) -> Moment? { least(one else return other, other) }
