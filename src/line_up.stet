// When the hours in the plan allow a drive without a halt, whatever has been logged.
import ./hours { allows, wait_past_closures, week }
import ./period { Wait }
import ./plan { ClearanceId, Plan }
import ./route { Passage, PlaceId }

// The first drive from `ready` on that keeps to the plan's hours for the legs, and for these
// clearances.
pub fn lined_up(
  plan: Plan,
  ids: [ClearanceId],
  start: PlaceId,
  stop: PlaceId,
  ready: Moment,
) -> List<Passage>? {
  claim if result is some(passages) {
    passages.size == stop - start and are_lined_up(plan, ids, passages)
  }

  var held_back = 0s
  while held_back < week {
    passages = plan.route.drive(start, stop, ready + held_back)
    wait = wait_for_plan_hours(plan, ids, passages)
    if wait == 0s { return passages }
    held_back += wait
  }

  none
}

pub spec fn are_lined_up(plan: Plan, ids: [ClearanceId], passages: [Passage]) -> Bool {
  every passage in passages {
    plan.route.legs.get(passage.leg) is some(leg)
      and allows(leg.hours, passage.period)
      and every id in ids {
        plan.clearances.get(id) is some(each)
          and (allows(each.hours, passage.period) or not each.legs.has(passage.leg))
      }
  }
}

// The least wait that the plan's hours call for: those of the legs, and of these clearances.
pub fn wait_for_plan_hours(plan: Plan, ids: [ClearanceId], passages: [Passage]) -> Wait {
  claim if result == 0s { are_lined_up(plan, ids, passages) }

  var longest: Wait = 0s
  for at, passage in passages {
    longest = max(longest, wait_past_closures(plan.route.legs[passage.leg].hours, passage.period))
    for i, id in ids {
      invariant if longest == 0s { are_lined_up(plan, ids, passages[..at]) }
      invariant if longest == 0s { are_lined_up(plan, ids[..i], passages[at..at + 1]) }

      clearance = plan.clearances[id]
      longest = max(longest, clearance.wait_for_approval_hours(clearance.hours, passage))
    }
  }

  longest
}

pub fn with_hours(plan: Plan) -> List<ClearanceId> {
  claim every id, clearance in plan.clearances { clearance.hours is none or result.has(id) }

  var ids = List<ClearanceId>()
  for id, clearance in plan.clearances {
    if clearance.hours is not none { ids.push(id) }
  }

  ids
}
