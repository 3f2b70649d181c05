// Plans one run, by looking for its best departure.
import time
import ./dating { are_planned, in_hand, renew }
import ./gap { Gap, uncovered }
import ./holdings { Holdings, only_logged_hours_differ }
import ./hours { allows, week }
import ./journey { Journey }
import ./line_up { are_lined_up, lined_up, wait_for_plan, with_hours }
import ./period { Wait, least }
import ./plan { ClearanceId, Plan }
import ./reach { useful_waits }
import ./route { Passage, PlaceId }
import ./run { Application, Obstacle, Run, can_follow, keeps_hours }
import ./validity { closes }

// Returns the run with the fewest applications, and of those, the one that leaves soonest. But if
// the convoy doesn't fit at `start`, leaving soonest comes first.
pub fn best_run(
  trip: Journey,
  earlier: [Run],
  start: PlaceId,
  stop: PlaceId,
  ready: Moment,
) -> Run {
  require start < stop <= trip.plan.route.legs.size
  claim if succeeds { can_follow(trip, earlier, result) }
  claim if succeeds { result.applications.all_distinct(each => each.clearance) }
  claim if succeeds { keeps_hours(trip, trip.approvals, result.passages) }
  claim if succeeds { result.start == start and result.stop == stop }

  held = Holdings.after(trip, earlier, start)

  // If the search finds nothing, first_run says what's in the way.
  best = search(trip, held, start, stop, ready) else first_run(trip, held, start, stop, ready)
  proof only_logged_hours_differ(trip, held.approvals, best.passages)
  best
}

spec fn is_ready_in_time(trip: Journey, settled: [Moment], run: Run) -> Bool {
  are_planned(trip, settled, run.applications)
    and run.departure() <= Moment.from_ms(time.max_millis)
    and every each in run.applications { each.granted <= run.departure() }
}

// Puts the departure off until the plan's hours line up, the road is open and the renewals are
// ready, or fails with the first obstacle. Each wait may outlast more of the paperwork, so the
// renewals are worked out again. That ends, because there's only so much paperwork to outlast and
// so many roadworks to meet.
fn first_run(trip: Journey, held: Holdings, start: PlaceId, stop: PlaceId, ready: Moment) -> Run {
  claim if succeeds { is_ready_in_time(trip, held.settled, result) }
  claim if succeeds { keeps_hours(trip, held.approvals, result.passages) }
  claim if succeeds { result.start == start and result.stop == stop }

  var departure = ready
  loop {
    passages = lined_up(trip.plan, with_hours(trip.plan), start, stop, departure)
      else fail Obstacle.hours_never_line_up
    departure = passages[0].period.from
    if not passages.all(each => each.period.is_on_calendar()) { fail Obstacle.off_calendar }
    if wait_for_roadworks(trip, passages) is some(wait) {
      departure += wait
      continue
    }

    applications = renew(trip, held, uncovered(trip, held.approvals, passages, stop), departure)
    if in_hand(applications, departure) == departure {
      return Run { start, stop, applications, passages }
    }

    departure = in_hand(applications, departure)
  }
}

// From each departure that won't do, this skips to the first that might.
fn search(trip: Journey, held: Holdings, start: PlaceId, stop: PlaceId, ready: Moment) -> Run? {
  claim if result is some(run) { is_ready_in_time(trip, held.settled, run) }
  claim if result is some(run) { run.start == start and run.stop == stop }
  claim if result is some(run) { keeps_hours(trip, held.approvals, run.passages) }

  road = trip.plan.route
  soonest = try lined_up(trip.plan, with_fixed_hours(trip.plan, held), start, stop, ready)
  var departure = soonest[0].period.from
  var best: Run? = none, most = trip.plan.clearances.size
  var week_began = departure, lead_ends: Moment? = none
  loop {
    invariant if best is some(run) { is_ready_in_time(trip, held.settled, run) }
    invariant if best is some(run) { keeps_hours(trip, held.approvals, run.passages) }

    // The hours repeat. So after a whole week, nothing is better until an approval starts,
    // roadworks end, or one of that week's lead times has run.
    if departure - week_began >= week {
      change = useful_waits(trip, held.approvals, road.drive(start, stop, week_began)).get(1)
      departure =
        max(departure, sooner(change.map(wait => week_began + wait), lead_ends.take()) else break)
      week_began = departure
    }

    passages = road.drive(start, stop, departure)
    if not passages.all(each => each.period.is_on_calendar()) { break }
    if wait_for_roadworks(trip, passages) is some(wait) {
      departure += wait
      continue
    }

    gaps = uncovered(trip, held.approvals, passages, stop)
    wait = max(wait_for_hours(trip.plan, passages, gaps), wait_for_fewer(gaps, most) else break)
    if wait > 0s {
      departure += wait
    } else if try_to_renew(trip, held, gaps, departure) is some(applications)
        and in_hand(applications, departure) == departure {
      most = applications.size - 1
      best = Run { start, stop, applications, passages }
      if not road.places[start].can_hold(trip.convoy) { break }
      departure += wait_for_fewer(gaps, most) else break
    } else {
      (renewed, relieved) = next_chances(trip, held, gaps, departure)
      lead_ends = sooner(renewed, lead_ends)
      departure = sooner(renewed, relieved) else break
    }
  }

  best
}

// The clearances whose hours bind whichever approval is used.
fn with_fixed_hours(plan: Plan, held: Holdings) -> List<ClearanceId> {
  replaced = Set.of(
    held.approvals
      .filter(each => each.hours != plan.clearances[each.clearance].hours)
      .map(each => each.clearance)
  )
  with_hours(plan).filter(id => not replaced.has(id))
}

fn wait_for_roadworks(trip: Journey, passages: [Passage]) -> Duration? {
  for passage in passages {
    if trip.roadworks.first_where(each => closes(each, passage)) is some(works) {
      return works.period.until - passage.period.from
    }
  }

  none
}

// The least wait that the hours call for, whatever is renewed.
fn wait_for_hours(plan: Plan, passages: [Passage], gaps: [Gap]) -> Wait {
  claim if result == 0s {
    are_lined_up(plan, [], passages) and every id, clearance in plan.clearances {
      every lack in gaps[id] {
        if lack.wait != 0s and clearance.legs.has(lack.passage.leg) {
          allows(clearance.hours, lack.passage.period)
        }
      }
    }
  }

  var longest = wait_for_plan(plan, [], passages)
  for id, clearance in plan.clearances {
    for lack in gaps[id] {
      longest = max(longest, least(clearance.wait_for(clearance.hours, lack.passage), lack.wait))
    }
  }

  longest
}

// The least wait that could leave no more than `most` of the clearances with a gap.
fn wait_for_fewer(gaps: [Gap], most: Int) -> Wait? {
  excess = gaps.count(gap => not gap.is_empty()) - most
  if excess <= 0 { return 0s }
  gaps.filter_map(gap => wait_to_close(gap)).sorted().get(excess - 1)
}

fn wait_to_close(gap: Gap) -> Wait? {
  var longest = try gap.first()?.wait
  for lack in gap { longest = max(longest, try lack.wait) }
  longest
}

// These gaps can't be renewed in time, but waiting may close some of them. Returns two departures,
// the sooner of which is the next that could work. The second is when enough may have closed, and
// the first is when those that are still open just before then could be renewed.
fn next_chances(
  trip: Journey,
  held: Holdings,
  gaps: [Gap],
  departure: Moment,
) -> (Moment?, Moment?) {
  waits = gaps.flat_map(gap => gap.filter_map(lack => lack.wait)).sorted()
  enough = waits.partition_point(wait => {
    not (renewed_after(trip, held, gaps, departure, wait) is some(time)
      and time <= departure + wait)
  })

  (
    renewed_after(trip, held, gaps, departure, waits.get(enough - 1) else 0s),
    waits.get(enough).map(wait => departure + wait),
  )
}

// When renewals could be in hand for the parts of the gaps that outlast this wait.
fn renewed_after(
  trip: Journey,
  held: Holdings,
  gaps: [Gap],
  departure: Moment,
  wait: Wait,
) -> Moment? {
  left = gaps.map(gap => gap.filter(lack => not (lack.wait is some(needed) and needed <= wait)))
  in_hand(try try_to_renew(trip, held, left, departure), departure)
}

fn try_to_renew(
  trip: Journey,
  held: Holdings,
  gaps: [Gap],
  departure: Moment,
) -> List<Application>? {
  renew(trip, held, gaps, departure) catch _ { return none }
}

fn sooner(one: Moment?, other: Moment?) -> Moment? { least(one else return other, other) }
