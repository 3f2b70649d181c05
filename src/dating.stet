// Dates the applications that would fill a run's gaps, for one departure.
import time
import ./gap { Gap, Lack }
import ./holdings { Holdings, are_granted_by }
import ./journey { Journey }
import ./period { Period }
import ./plan { Clearance, Plan }
import ./run { Application, Obstacle, follows_prerequisites }
import ./validity { has_to_follow }

// The applications are in the plan's order. Unless one is granted too late for any calendar, it's
// made once its prerequisites are settled, and once those among these applications are granted.
pub spec fn are_planned(trip: Journey, settled: [Moment], applications: [Application]) -> Bool {
  every i, each in applications {
    trip.plan.clearances.get(each.clearance) is some(clearance)
      and (every ahead in applications[..i] { ahead.clearance < each.clearance })
      and if each.granted <= Moment.from_ms(time.max_millis) {
        each.apply + clearance.lead == each.granted
          and (clearance.prerequisites.size > 0 or trip.now <= each.apply)
          and follows_prerequisites(trip.plan, each, applications[..i])
          and every id in clearance.prerequisites {
            settled.get(id) is some(moment) and moment <= each.apply
          }
      }
  }
}

// Plans an application for each gap, or fails if one of them is no use.
pub fn renew(trip: Journey, held: Holdings, gaps: [Gap], departure: Moment) -> List<Application> {
  claim if succeeds { are_planned(trip, held.settled, result) }

  check_lifetimes(trip.plan, gaps, departure)
  applications = applications_for(trip, held.settled, held.is_needed, gaps, departure)
  if in_hand(applications, departure) == departure
      and not applications.all(each => each.period.is_on_calendar()) {
    fail Obstacle.off_calendar
  }

  applications
}

// Even the last leg's paperwork has to be in hand before the convoy is cleared onto the first.
pub fn in_hand(applications: [Application], departure: Moment) -> Moment {
  max(departure, applications.map(each => each.granted).max() else departure)
}

// Fails if one approval can't last for a gap. Most can be dated to start when they're needed, but a
// survey ages while the paperwork that depends on it is obtained.
fn check_lifetimes(plan: Plan, gaps: [Gap], departure: Moment) {
  due = deadlines(plan, gaps.map(gap => if gap.is_empty() { none } else { some(departure) }))
  for id, clearance in plan.clearances {
    needed = span(gaps[id]) else continue
    from = if clearance.kind == :survey and due[id] is some(deadline) {
      deadline
    } else {
      needed.from
    }

    if needed.until - from > clearance.lifetime { fail Obstacle.too_short_lived(id) }
  }
}

// Plans an application for each gap. Some may be granted too late for this departure.
fn applications_for(
  trip: Journey,
  take settled: List<Moment>,
  is_needed: [Bool],
  gaps: [Gap],
  departure: Moment,
) -> List<Application> {
  claim are_planned(trip, old settled, result)

  // A survey lasts longer if it's left until the last moment at which it can't hold anything up.
  unhurried =
    deadlines(trip.plan, is_needed.map(is_due => if is_due { some(departure) } else { none }))

  var applications = List<Application>()
  for id, clearance in trip.plan.clearances {
    invariant every other in 0..settled.size { settled[other] >= (old settled)[other] }
    invariant every each in applications { each.clearance < id }
    invariant are_granted_by(applications, settled)

    needed = span(gaps[id]) else continue
    var granted =
      (clearance.prerequisites.map(each => settled[each]).max() else trip.now) + clearance.lead
    var from = needed.from
    if clearance.kind == :survey {
      granted = max(granted, unhurried[id] else panic("only needed paperwork has a gap"))
      granted = survey_time(trip, clearance, gaps[id], granted)
      from = granted
    }

    period = Period { from, until: from + clearance.lifetime }
    applications.push(Application {
      clearance: id,
      apply: granted - clearance.lead,
      granted,
      period,
    })

    settled[id] = max(settled[id], granted)
  }

  applications
}

// The first time from `soonest` on at which a survey would stay valid through all of its gap.
fn survey_time(trip: Journey, survey: Clearance, gap: Gap, soonest: Moment) -> Moment {
  claim result >= soonest

  var made = soonest
  for Lack { passage, .. } in gap {
    made = max(made, passage.period.until - survey.lifetime)
    for works in trip.roadworks {
      if has_to_follow(survey, works, passage) { made = max(made, works.period.until) }
    }
  }

  made
}

// Given when some of the clearances are wanted, brings each of those times forward until there's
// room for the lead times of the ones that depend on it.
fn deadlines(plan: Plan, take wanted: List<Moment?>) -> List<Moment?> {
  for id, clearance in reverse plan.clearances {
    deadline = wanted[id] else continue
    for each in clearance.prerequisites {
      wanted[each] = wanted[each].map(due => min(due, deadline - clearance.lead))
    }
  }

  wanted
}

fn span(gap: Gap) -> Period? {
  Period {
    from: (try gap.first()).passage.period.from,
    until: (try gap.last()).passage.period.until,
  }
}
