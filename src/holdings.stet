// The paperwork that a run is planned on.
import ./journey { Approval, Journey }
import ./route { Passage, PlaceId }
import ./run { Application, Run, keeps_hours }

// What the convoy will hold once the earlier runs' applications are granted.
pub data Holdings {
  approvals: List<Approval>,
  settled: List<Moment>,  // For each clearance, when those that depend on it can be applied for.
  is_needed: List<Bool>,  // For each clearance, whether any leg that's left needs it.
}

// Each clearance has a time, which isn't in the past or before any of these runs is granted it.
pub spec fn is_settled(trip: Journey, earlier: [Run], settled: [Moment]) -> Bool {
  settled.size == trip.plan.clearances.size
    and (every moment in settled { moment >= trip.now })
    and every run in earlier { are_granted_by(run.applications, settled) }
}

pub spec fn are_granted_by(applications: [Application], times: [Moment]) -> Bool {
  every each in applications {
    times.get(each.clearance) is some(moment) and each.granted <= moment
  }
}

// The approvals are those in the log, and then some that have the plan's hours.
pub spec fn adds_plan_hours(trip: Journey, approvals: [Approval]) -> Bool {
  trip.approvals.is_prefix_of(approvals) and every each in approvals[trip.approvals.size..] {
    trip.plan.clearances.get(each.clearance) is some(clearance) and each.hours == clearance.hours
  }
}

pub proof fn only_logged_hours_differ(trip: Journey, approvals: [Approval], passages: [Passage]) {
  require adds_plan_hours(trip, approvals), keeps_hours(trip, approvals, passages)
  claim keeps_hours(trip, trip.approvals, passages)

  if approvals.size > trip.approvals.size {
    only_logged_hours_differ(trip, approvals[..approvals.size - 1], passages)
  }
}

pub fn Holdings.after(trip: Journey, earlier: [Run], start: PlaceId) -> Holdings {
  claim is_settled(trip, earlier, result.settled)
  claim adds_plan_hours(trip, result.approvals)

  var approvals = copy trip.approvals
  var settled = List.filled(trip.plan.clearances.size, trip.now)
  for run in earlier {
    for each in run.applications {
      approvals.push(each.as_logged(trip))
      settled[each.clearance] = max(settled[each.clearance], each.granted)
    }
  }

  Holdings { approvals, settled, is_needed: trip.plan.needed_from(start) }
}
