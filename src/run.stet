// Plans one run, which is a drive without a halt: when it can leave, and what to apply for first.
part search

import time
import ./hours { allows, week }
import ./journey { Approval, Journey }
import ./line_up { are_lined_up, lined_up, wait_for_plan, with_hours }
import ./period { Period, Wait, least }
import ./plan { Clearance, ClearanceId, Plan }
import ./reach { useful_waits }
import ./route { Passage, PlaceId }
import ./validity { Standing, closes, covers, has_to_follow, is_valid, standing }

pub data Application {
  clearance: ClearanceId,
  apply: Moment,    // When to apply for it, or to give it if it's a notice.
  granted: Moment,  // When its lead time has run.
  period: Period,   // When it should be in force.
}

// The approval that the application will become. A notice is logged when it's given, and anything
// else when it's granted.
pub fn Application.as_logged(self, trip: Journey) -> Approval {
  clearance = trip.plan.clearances[@clearance]
  Approval {
    clearance: @clearance,
    date: if clearance.kind == :notice { @apply } else { @granted },
    period: @period,
    limit: trip.convoy,
    hours: clearance.hours,
  }
}

pub data Run {
  start: PlaceId,
  stop: PlaceId,
  applications: List<Application>,
  passages: List<Passage>,
} where passages.size > 0

pub fn Run.departure(self) -> Moment { @passages[0].period.from }
pub fn Run.arrival(self) -> Moment { @passages[@passages.size - 1].period.until }

// No application is listed twice, or ahead of anything that it rests on, however indirectly.
spec fn is_in_order(plan: Plan, applications: [Application]) -> Bool {
  every i, each in applications {
    every ahead in applications[..i] {
      ahead != each and not plan.rests_on(ahead.clearance, each.clearance)
    }
  }
}

// The application isn't made until any of the others that are its prerequisites have been granted.
spec fn waits_for(plan: Plan, application: Application, others: [Application]) -> Bool {
  plan.clearances.get(application.clearance) is some(clearance) and every other in others {
    if clearance.prerequisites.has(other.clearance) { other.granted <= application.apply }
  }
}

// A planner can work down the run's list. Nothing is dated in the past, or before a prerequisite
// from this run or an earlier one is granted, and every lead time has run when the convoy leaves.
pub spec fn can_follow(trip: Journey, earlier: [Run], run: Run) -> Bool {
  is_in_order(trip.plan, run.applications) and every each in run.applications {
    trip.plan.clearances.get(each.clearance) is some(clearance)
      and trip.now <= each.apply
      and each.apply + clearance.lead == each.granted
      and each.granted <= run.departure()
      and waits_for(trip.plan, each, run.applications)
      and every before in earlier { waits_for(trip.plan, each, before.applications) }
  }
}

// Each drive is within its leg's hours. For each clearance that lists the leg, it's within the
// hours that a new approval would have, unless one of these approvals covers it.
pub spec fn keeps_hours(trip: Journey, approvals: [Approval], passages: [Passage]) -> Bool {
  every passage in passages {
    trip.plan.route.legs.get(passage.leg) is some(leg)
      and allows(leg.hours, passage.period)
      and every id, clearance in trip.plan.clearances {
        if clearance.legs.has(passage.leg) {
          allows(clearance.hours, passage.period)
            or covers(trip, approvals, id, passage, passage.period)
        }
      }
  }
}

pub spec fn is_workable(trip: Journey, runs: [Run]) -> Bool {
  every i, each in runs {
    can_follow(trip, runs[..i], each) and keeps_hours(trip, trip.approvals, each.passages)
  }
}

// Why no renewals would get the convoy any farther.
pub type Obstacle =
  | nowhere_to_stop
  | too_short_lived(ClearanceId)
  | off_calendar
  | hours_never_line_up

// What the convoy will hold once the earlier runs' applications are granted.
type Holdings {
  approvals: List<Approval>,
  settled: List<Moment>,  // For each clearance, when those that depend on it can be applied for.
  is_needed: List<Bool>,  // For each clearance, whether any leg that's left needs it.
}

// Each clearance has a time, which isn't in the past or before any of these runs is granted it.
spec fn is_settled(trip: Journey, earlier: [Run], settled: [Moment]) -> Bool {
  settled.size == trip.plan.clearances.size
    and (every moment in settled { moment >= trip.now })
    and every run in earlier { are_granted_by(run.applications, settled) }
}

spec fn are_granted_by(applications: [Application], times: [Moment]) -> Bool {
  every each in applications {
    times.get(each.clearance) is some(moment) and each.granted <= moment
  }
}

// The approvals are those in the log, and then some that have the plan's hours.
spec fn adds_plan_hours(trip: Journey, approvals: [Approval]) -> Bool {
  trip.approvals.is_prefix_of(approvals) and every each in approvals[trip.approvals.size..] {
    trip.plan.clearances.get(each.clearance) is some(clearance) and each.hours == clearance.hours
  }
}

proof fn only_logged_hours_differ(trip: Journey, approvals: [Approval], passages: [Passage]) {
  require adds_plan_hours(trip, approvals), keeps_hours(trip, approvals, passages)
  claim keeps_hours(trip, trip.approvals, passages)

  if approvals.size > trip.approvals.size {
    only_logged_hours_differ(trip, approvals[..approvals.size - 1], passages)
  }
}

fn Holdings.after(trip: Journey, earlier: [Run], start: PlaceId) -> Holdings {
  claim is_settled(trip, earlier, result.settled)
  claim adds_plan_hours(trip, result.approvals)

  var approvals = copy trip.approvals
  var settled = List.filled(trip.plan.clearances.size, trip.now)
  for run in earlier {
    for each in run.applications {
      approvals.push(each.as_logged(trip))
      settled[each.clearance] = max(settled[each.clearance], each.granted)
    }
  }

  Holdings { approvals, settled, is_needed: trip.plan.needed_from(start) }
}

// Returns the run with the fewest applications, and of those, the one that leaves soonest. But if
// the convoy doesn't fit at `start`, leaving soonest comes first.
pub fn best_run(
  trip: Journey,
  earlier: [Run],
  start: PlaceId,
  stop: PlaceId,
  ready: Moment,
) -> Run {
  require start < stop <= trip.plan.route.legs.size
  claim if succeeds { can_follow(trip, earlier, result) }
  claim if succeeds { result.applications.all_distinct(each => each.clearance) }
  claim if succeeds { keeps_hours(trip, trip.approvals, result.passages) }
  claim if succeeds { result.start == start and result.stop == stop }

  held = Holdings.after(trip, earlier, start)

  // If the search finds nothing, first_run says what's in the way.
  best = search(trip, held, start, stop, ready) else first_run(trip, held, start, stop, ready)
  proof only_logged_hours_differ(trip, held.approvals, best.passages)
  best
}

spec fn is_ready_in_time(trip: Journey, settled: [Moment], run: Run) -> Bool {
  are_planned(trip, settled, run.applications)
    and run.departure() <= Moment.from_ms(time.max_millis)
    and every each in run.applications { each.granted <= run.departure() }
}

// Puts the departure off until the plan's hours line up, the road is open and the renewals are
// ready, or fails with the first obstacle. Each wait may outlast more of the paperwork, so the
// renewals are worked out again. That ends, because there's only so much paperwork to outlast and
// so many roadworks to meet.
fn first_run(trip: Journey, held: Holdings, start: PlaceId, stop: PlaceId, ready: Moment) -> Run {
  claim if succeeds { is_ready_in_time(trip, held.settled, result) }
  claim if succeeds { keeps_hours(trip, held.approvals, result.passages) }
  claim if succeeds { result.start == start and result.stop == stop }

  var departure = ready
  loop {
    passages = lined_up(trip.plan, with_hours(trip.plan), start, stop, departure)
      else fail Obstacle.hours_never_line_up
    departure = passages[0].period.from
    if not passages.all(each => each.period.is_on_calendar()) { fail Obstacle.off_calendar }
    if wait_for_roadworks(trip, passages) is some(wait) {
      departure += wait
      continue
    }

    applications = renew(trip, held, uncovered(trip, held.approvals, passages, stop), departure)
    if in_hand(applications, departure) == departure {
      return Run { start, stop, applications, passages }
    }

    departure = in_hand(applications, departure)
  }
}

// Plans an application for each gap, or fails if one of them is no use.
fn renew(trip: Journey, held: Holdings, gaps: [Gap], departure: Moment) -> List<Application> {
  claim if succeeds { are_planned(trip, held.settled, result) }

  check_lifetimes(trip.plan, gaps, departure)
  applications = applications_for(trip, held.settled, held.is_needed, gaps, departure)
  if in_hand(applications, departure) == departure
      and not applications.all(each => each.period.is_on_calendar()) {
    fail Obstacle.off_calendar
  }

  applications
}

// Even the last leg's paperwork has to be in hand before the convoy is cleared onto the first.
fn in_hand(applications: [Application], departure: Moment) -> Moment {
  max(departure, applications.map(each => each.granted).max() else departure)
}

fn wait_for_roadworks(trip: Journey, passages: [Passage]) -> Duration? {
  for passage in passages {
    if trip.roadworks.first_where(each => closes(each, passage)) is some(works) {
      return works.period.until - passage.period.from
    }
  }

  none
}

// Whether the clearance is valid for each of the passages that needs it. As far as `end`, it has to
// cover their hours too.
pub spec fn holds(
  trip: Journey,
  approvals: [Approval],
  id: Int,
  passages: [Passage],
  end: PlaceId,
) -> Bool {
  every passage in passages {
    if trip.plan.needs(passage.leg, id) {
      is_valid(trip, approvals, id, passage)
        and (passage.leg >= end or covers(trip, approvals, id, passage, passage.period))
    }
  }
}

// A passage that a clearance doesn't hold for, and the least wait that could change that.
pub data Lack { passage: Passage, wait: Wait? }
pub type Gap = List<Lack>

// Returns each clearance's gap. Hours are ignored past `end`.
pub fn uncovered(
  trip: Journey,
  approvals: [Approval],
  passages: [Passage],
  end: PlaceId,
) -> List<Gap> {
  claim result.size == trip.plan.clearances.size
  claim every id, gap in result { gap.is_empty() == holds(trip, approvals, id, passages, end) }

  claim every passage in passages {
    every id, gap in result {
      if trip.plan.needs(passage.leg, id) and passage.leg < end {
        covers(trip, approvals, id, passage, passage.period)
          or any lack in gap { lack.passage == passage and lack.wait != 0s }
      }
    }
  }

  var gaps = List.filled(trip.plan.clearances.size, List<Lack>())
  for at, passage in passages {
    // The gaps are right for the passages so far.
    invariant every id, gap in gaps {
      gap.is_empty() == holds(trip, approvals, id, passages[..at], end)
    }

    needed = trip.plan.needed_on(passage.leg)
    Standing { since, waits } = standing(trip, approvals, passage, needed)
    for id, is_needed in needed {
      if is_needed and (since[id] is none or (waits[id] != 0s and passage.leg < end)) {
        gaps[id].push(Lack { passage, wait: waits[id] })
      }
    }
  }

  gaps
}

fn span(gap: Gap) -> Period? {
  Period {
    from: (try gap.first()).passage.period.from,
    until: (try gap.last()).passage.period.until,
  }
}

// Fails if one approval can't last for a gap. Most can be dated to start when they're needed, but a
// survey ages while the paperwork that depends on it is obtained.
fn check_lifetimes(plan: Plan, gaps: [Gap], departure: Moment) {
  due = deadlines(plan, gaps.map(gap => if gap.is_empty() { none } else { some(departure) }))
  for id, clearance in plan.clearances {
    needed = span(gaps[id]) else continue
    from = if clearance.kind == :survey and due[id] is some(deadline) {
      deadline
    } else {
      needed.from
    }

    if needed.until - from > clearance.lifetime { fail Obstacle.too_short_lived(id) }
  }
}

// Given when some of the clearances are wanted, brings each of those times forward until there's
// room for the lead times of the ones that depend on it.
fn deadlines(plan: Plan, take wanted: List<Moment?>) -> List<Moment?> {
  for id, clearance in reverse plan.clearances {
    deadline = wanted[id] else continue
    for each in clearance.prerequisites {
      wanted[each] = wanted[each].map(due => min(due, deadline - clearance.lead))
    }
  }

  wanted
}

// The applications are in the plan's order. Unless one is granted too late for any calendar, it's
// made once its prerequisites are settled, and once those among these applications are granted.
spec fn are_planned(trip: Journey, settled: [Moment], applications: [Application]) -> Bool {
  every i, each in applications {
    trip.plan.clearances.get(each.clearance) is some(clearance)
      and (every ahead in applications[..i] { ahead.clearance < each.clearance })
      and if each.granted <= Moment.from_ms(time.max_millis) {
        each.apply + clearance.lead == each.granted
          and (clearance.prerequisites.size > 0 or trip.now <= each.apply)
          and waits_for(trip.plan, each, applications[..i])
          and every id in clearance.prerequisites {
            settled.get(id) is some(moment) and moment <= each.apply
          }
      }
  }
}

// Plans an application for each gap. Some may be granted too late for this departure.
fn applications_for(
  trip: Journey,
  take settled: List<Moment>,
  is_needed: [Bool],
  gaps: [Gap],
  departure: Moment,
) -> List<Application> {
  claim are_planned(trip, old settled, result)

  // A survey lasts longer if it's left until the last moment at which it can't hold anything up.
  unhurried =
    deadlines(trip.plan, is_needed.map(is_due => if is_due { some(departure) } else { none }))

  var applications = List<Application>()
  for id, clearance in trip.plan.clearances {
    invariant every other in 0..settled.size { settled[other] >= (old settled)[other] }
    invariant every each in applications { each.clearance < id }
    invariant are_granted_by(applications, settled)

    needed = span(gaps[id]) else continue
    var granted =
      (clearance.prerequisites.map(each => settled[each]).max() else trip.now) + clearance.lead
    var from = needed.from
    if clearance.kind == :survey {
      granted = max(granted, unhurried[id] else panic("only needed paperwork has a gap"))
      granted = survey_time(trip, clearance, gaps[id], granted)
      from = granted
    }

    period = Period { from, until: from + clearance.lifetime }
    applications.push(Application {
      clearance: id,
      apply: granted - clearance.lead,
      granted,
      period,
    })

    settled[id] = max(settled[id], granted)
  }

  applications
}

// The first time from `soonest` on at which a survey would stay valid through all of its gap.
fn survey_time(trip: Journey, survey: Clearance, gap: Gap, soonest: Moment) -> Moment {
  claim result >= soonest

  var made = soonest
  for Lack { passage, .. } in gap {
    made = max(made, passage.period.until - survey.lifetime)
    for works in trip.roadworks {
      if has_to_follow(survey, works, passage) { made = max(made, works.period.until) }
    }
  }

  made
}
