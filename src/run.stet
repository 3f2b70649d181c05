// A run is a drive without a halt, with what to apply for first. This module has its types, and the
// rules that every run is proved to keep. search.stet plans one.
import ./hours { allows }
import ./journey { Approval, Journey }
import ./period { Period }
import ./plan { ClearanceId, Plan }
import ./route { Passage, PlaceId }
import ./validity { covers }

pub data Application {
  clearance: ClearanceId,
  apply: Moment,    // When to apply for it, or to give it if it's a notice.
  granted: Moment,  // When its lead time has run.
  period: Period,   // When it should be in force.
}

// The approval that the application will become. A notice is logged when it's given, and anything
// else when it's granted.
pub fn Application.as_logged(self, trip: Journey) -> Approval {
  clearance = trip.plan.clearances[@clearance]
  Approval {
    clearance: @clearance,
    date: if clearance.kind == :notice { @apply } else { @granted },
    period: @period,
    limit: trip.convoy,
    hours: clearance.hours,
  }
}

pub data Run {
  start: PlaceId,
  stop: PlaceId,
  applications: List<Application>,
  passages: List<Passage>,
} where passages.size > 0

pub fn Run.departure(self) -> Moment { @passages[0].period.from }
pub fn Run.arrival(self) -> Moment { @passages[@passages.size - 1].period.until }

// No application is listed twice, or ahead of anything that it rests on, however indirectly.
spec fn is_in_order(plan: Plan, applications: [Application]) -> Bool {
  every i, each in applications {
    every ahead in applications[..i] {
      ahead != each and not plan.rests_on(ahead.clearance, each.clearance)
    }
  }
}

// The application isn't made until any of the others that are its prerequisites have been granted.
pub spec fn follows_prerequisites(
  plan: Plan,
  application: Application,
  others: [Application],
) -> Bool {
  plan.clearances.get(application.clearance) is some(clearance) and every other in others {
    if clearance.prerequisites.has(other.clearance) { other.granted <= application.apply }
  }
}

// A planner can work down the run's list. Nothing is dated in the past, or before a prerequisite
// from this run or an earlier one is granted, and every lead time has run when the convoy leaves.
pub spec fn can_follow(trip: Journey, earlier: [Run], run: Run) -> Bool {
  is_in_order(trip.plan, run.applications) and every each in run.applications {
    trip.plan.clearances.get(each.clearance) is some(clearance)
      and trip.now <= each.apply
      and each.apply + clearance.lead == each.granted
      and each.granted <= run.departure()
      and follows_prerequisites(trip.plan, each, run.applications)
      and every before in earlier { follows_prerequisites(trip.plan, each, before.applications) }
  }
}

// Each drive is within its leg's hours. For each clearance that lists the leg, it's within the
// hours that a new approval would have, unless one of these approvals covers it.
pub spec fn keeps_hours(trip: Journey, approvals: [Approval], passages: [Passage]) -> Bool {
  every passage in passages {
    trip.plan.route.legs.get(passage.leg) is some(leg)
      and allows(leg.hours, passage.period)
      and every id, clearance in trip.plan.clearances {
        if clearance.legs.has(passage.leg) {
          allows(clearance.hours, passage.period)
            or covers(trip, approvals, id, passage, passage.period)
        }
      }
  }
}

pub spec fn is_workable(trip: Journey, runs: [Run]) -> Bool {
  every i, each in runs {
    can_follow(trip, runs[..i], each) and keeps_hours(trip, trip.approvals, each.passages)
  }
}

// Why no renewals would get the convoy any farther.
pub type Obstacle =
  | nowhere_to_stop
  | too_short_lived(ClearanceId)
  | off_calendar
  | hours_never_line_up
