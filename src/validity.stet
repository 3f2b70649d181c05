// Whether paperwork is valid for one leg at one time. Nothing is ever marked as lapsed: validity is
// worked out afresh for each passage, from all that has been logged.
part lasting

import ./hours { allows, skips_nothing, wait_past_closures }
import ./journey { Approval, Journey, Roadworks }
import ./period { Period, PositiveDuration, Wait, least }
import ./plan { Clearance, ClearanceId }
import ./route { Passage }

// Why a clearance doesn't cover a passage.
pub type Flaw =
  | never_approved
  | too_small
  | road_changed
  | expired(Moment)
  | not_started(Moment)
  | lost_prerequisite(ClearanceId)
  | out_of_hours

// An approval is in force for the whole passage, and allows the convoy's size. If it's a survey of
// this leg, no roadworks have come between it and the passage.
spec fn stands(trip: Journey, approval: Approval, passage: Passage) -> Bool {
  clearance = trip.plan.clearances.get(approval.clearance) else return false
  is_outdated = clearance.kind == :survey
    and clearance.legs.has(passage.leg)
    and any works in trip.roadworks {
      works.leg == passage.leg
        and approval.period.from < works.period.until
        and works.period.from < passage.period.until
    }

  approval.period.from <= passage.period.from
    and passage.period.until <= approval.period.until
    and trip.convoy.length <= approval.limit.length
    and trip.convoy.width <= approval.limit.width
    and trip.convoy.height <= approval.limit.height
    and trip.convoy.weight <= approval.limit.weight
    and not is_outdated
}

// A clearance is valid if one of its approvals stands, and each of its prerequisites is valid on
// the approvals that were logged before that one, and are dated no later.
pub spec fn is_valid(trip: Journey, approvals: [Approval], id: Int, passage: Passage) -> Bool {
  is_valid_by(trip, approvals, id, passage, none)
}

// The same, leaving out any approval that's dated after `cutoff`.
pub spec fn is_valid_by(
  trip: Journey,
  approvals: [Approval],
  id: Int,
  passage: Passage,
  cutoff: Moment?,
) -> Bool {
  last = approvals.last() else return false
  clearance = trip.plan.clearances.get(id) else return false
  earlier = approvals[..approvals.size - 1]
  is_valid_by(trip, earlier, id, passage, cutoff)
    or (last.clearance == id
      and is_by(last.date, cutoff)
      and stands(trip, last, passage)
      and every each in clearance.prerequisites {
        is_valid_by(trip, earlier, each, passage, last.date)
      })
}

spec fn is_by(date: Moment, cutoff: Moment?) -> Bool { date <= (cutoff else date) }

// Whatever else goes wrong, a valid clearance has an approval to show at the roadside, and so has
// each of its prerequisites. However long the chain, none of them is dated after the cutoff.
pub proof fn valid_means_approved(
  trip: Journey,
  approvals: [Approval],
  id: Int,
  passage: Passage,
  cutoff: Moment?,
) {
  require is_valid_by(trip, approvals, id, passage, cutoff)
  claim any approval in approvals {
    approval.clearance == id and is_by(approval.date, cutoff) and stands(trip, approval, passage)
  }

  claim every each in trip.plan.clearances[id].prerequisites {
    is_valid_by(trip, approvals, each, passage, cutoff)
  }
}

// One approval of the clearance is valid for the passage, and has hours that allow all of `drive`.
// Hours only bind the legs that their clearance lists, and a prerequisite's are never looked at.
pub spec fn covers(
  trip: Journey,
  approvals: [Approval],
  id: Int,
  passage: Passage,
  drive: Period,
) -> Bool {
  claim if result { is_valid(trip, approvals, id, passage) }

  last = approvals.last() else return false
  clearance = trip.plan.clearances.get(id) else return false
  earlier = approvals[..approvals.size - 1]
  covers(trip, earlier, id, passage, drive)
    or (last.clearance == id
      and stands(trip, last, passage)
      and (allows(last.hours, drive) or not clearance.legs.has(passage.leg))
      and every each in clearance.prerequisites {
        is_valid_by(trip, earlier, each, passage, last.date)
      })
}

pub spec fn is_open(trip: Journey, passage: Passage) -> Bool {
  every works in trip.roadworks {
    works.leg != passage.leg
      or works.period.until <= passage.period.from
      or passage.period.until <= works.period.from
  }
}

// The leg is open and within its hours, and every clearance that the plan lists for it covers it.
pub spec fn is_allowed(trip: Journey, passage: Passage) -> Bool {
  is_allowed_during(trip, passage, passage.period)
}

// The same, but with the hours judged on `drive`, and all else on the passage.
pub spec fn is_allowed_during(trip: Journey, passage: Passage, drive: Period) -> Bool {
  leg = trip.plan.route.legs.get(passage.leg) else return false
  is_open(trip, passage)
    and allows(leg.hours, drive)
    and every id, clearance in trip.plan.clearances {
      if clearance.legs.has(passage.leg) { covers(trip, trip.approvals, id, passage, drive) }
    }
}

// Returns 0s if the passage may be driven, and none if anything but hours forbids it. Otherwise it
// has to be put off for at least the time that's returned.
pub fn wait_to_drive(trip: Journey, passage: Passage) -> Wait? {
  claim (result == 0s) == is_allowed(trip, passage)
  claim every later: Period {
    if is_allowed_during(trip, passage, later) { skips_nothing(result, passage.period, later) }
  }

  if trip.roadworks.any(works => closes(works, passage)) { return none }

  is_needed = trip.plan.needed_on(passage.leg)
  waits = standing(trip, trip.approvals, passage, is_needed).waits
  var longest = wait_past_closures(trip.plan.route.legs[passage.leg].hours, passage.period)
  for id, clearance in trip.plan.clearances {
    invariant (longest == 0s)
      == (allows(trip.plan.route.legs[passage.leg].hours, passage.period) and every done in 0..id {
        if trip.plan.clearances[done].legs.has(passage.leg) { waits[done] == 0s }
      })

    if is_needed[id] and clearance.legs.has(passage.leg) { longest = max(longest, try waits[id]) }
  }

  longest
}

spec fn has_prerequisites(trip: Journey, is_wanted: [Bool]) -> Bool {
  is_wanted.size == trip.plan.clearances.size and every id, clearance in trip.plan.clearances {
    if is_wanted[id] {
      every each in clearance.prerequisites { is_wanted[each] }
    }
  }
}

// The wait is 0s just when the clearance covers the passage, and it doesn't skip a window of any
// approval that's valid.
spec fn is_least_wait(
  trip: Journey,
  approvals: [Approval],
  id: Int,
  passage: Passage,
  wait: Wait?,
) -> Bool {
  (wait == 0s) == covers(trip, approvals, id, passage, passage.period) and every later: Period {
    if covers(trip, approvals, id, passage, later) { skips_nothing(wait, passage.period, later) }
  }
}

// Both lists have an item for each clearance.
pub data Standing {
  since: List<Moment?>,  // The date of its oldest valid approval, if it has one.
  waits: List<Wait?>,    // The least wait before it could cover the passage, if it ever could.
}

// `approvals` may include some that are only planned. The clearances that aren't wanted are
// skipped.
pub fn standing(
  trip: Journey,
  approvals: [Approval],
  passage: Passage,
  is_wanted: [Bool],
) -> Standing {
  proved require has_prerequisites(trip, is_wanted)
  claim result.since.size == result.waits.size == trip.plan.clearances.size
  claim every id in 0..is_wanted.size {
    if is_wanted[id] {
      (result.since[id] is not none) == is_valid(trip, approvals, id, passage)
    }
  }

  claim every id in 0..is_wanted.size {
    if is_wanted[id] {
      is_least_wait(trip, approvals, id, passage, result.waits[id])
    }
  }

  var since = List<Moment?>.filled(trip.plan.clearances.size, none)
  var waits = List<Wait?>.filled(trip.plan.clearances.size, none)
  var pending = List<PositiveDuration?>.filled(trip.plan.clearances.size, none)
  for at, approval in approvals {
    invariant every id in 0..since.size {
      every cutoff: Moment? {
        if is_wanted[id] {
          is_valid_by(trip, approvals[..at], id, passage, cutoff)
            == (since[id] is some(date) and is_by(date, cutoff))
        }
      }
    }

    invariant every id in 0..waits.size {
      if is_wanted[id] { is_least_wait(trip, approvals[..at], id, passage, waits[id]) }
    }

    id = approval.clearance
    if not is_wanted[id] { continue }
    start = wait_to_start(trip, approval, passage, since, pending) else continue
    if start == 0s {
      since[id] = least(approval.date, since[id])
    } else {
      pending[id] = least(start, pending[id])
    }

    wait = max(start, trip.plan.clearances[id].wait_for_approval_hours(approval.hours, passage))
    waits[id] = least(wait, waits[id])
  }

  Standing { since, waits }
}

// The least wait before the approval could be valid: 0s if it is, and none if it never will be.
// `pending` has that for each clearance's approvals that aren't valid yet.
fn wait_to_start(
  trip: Journey,
  approval: Approval,
  passage: Passage,
  since: [Moment?],
  pending: [PositiveDuration?],
) -> Wait? {
  claim (result == 0s)
    == (stands(trip, approval, passage)
      and every each in trip.plan.clearances[approval.clearance].prerequisites {
        since.get(each) is some(some(date)) and date <= approval.date
      })

  var wait: Wait = match own_flaw(trip, approval, passage) {
    none => 0s
    some(:not_started(from)) => from - passage.period.from
    some(_) => return none
  }

  for each in trip.plan.clearances[approval.clearance].prerequisites {
    if not is_behind(since[each], approval) { wait = max(wait, try pending[each]) }
  }

  wait
}

// Whether a prerequisite has a valid approval as old as this one.
fn is_behind(since: Moment?, approval: Approval) -> Bool {
  since is some(date) and date <= approval.date
}

// Explains why a clearance doesn't cover a passage, by what's wrong with its latest approval. The
// hours are only blamed if nothing else is. Returns none if that approval covers it.
pub fn latest_flaw(trip: Journey, id: ClearanceId, passage: Passage) -> Flaw? {
  at = trip.approvals.find_last_where(approval => approval.clearance == id)
    else return :never_approved
  (approval, clearance) = (trip.approvals[at], trip.plan.clearances[id])
  if own_flaw(trip, approval, passage) is some(flaw) { return flaw }

  since = standing(trip, trip.approvals[..at], passage, trip.plan.clearances.map(_ => true)).since
  for each in clearance.prerequisites {
    if not is_behind(since[each], approval) { return :lost_prerequisite(each) }
  }

  if clearance.wait_for_approval_hours(approval.hours, passage) > 0s { :out_of_hours } else { none }
}

// What's wrong with the approval itself, leaving its prerequisites aside.
pub fn own_flaw(trip: Journey, approval: Approval, passage: Passage) -> Flaw? {
  claim (result is none) == stands(trip, approval, passage)

  clearance = trip.plan.clearances[approval.clearance]
  if not approval.limit.covers(trip.convoy) { return :too_small }
  if approval.period.until < passage.period.until { return :expired(approval.period.until) }
  if passage.period.from < approval.period.from { return :not_started(approval.period.from) }

  for works in trip.roadworks {
    if has_to_follow(clearance, works, passage) and approval.period.from < works.period.until {
      return :road_changed
    }
  }

  none
}

pub fn closes(works: Roadworks, passage: Passage) -> Bool {
  works.leg == passage.leg and works.period.overlaps(passage.period)
}

// Whether the clearance is a survey that only counts for this passage if it's made after the works.
pub fn has_to_follow(clearance: Clearance, works: Roadworks, passage: Passage) -> Bool {
  clearance.kind == :survey
    and works.leg == passage.leg
    and works.period.from < passage.period.until
    and clearance.legs.has(passage.leg)
}
