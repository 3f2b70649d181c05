// Looks for a run's departure between one useful wait and the next. Over that stretch paperwork can
// only lapse, so all that waiting can gain is a window, or the end of a lead time.
part of run

data Search { start: PlaceId, stop: PlaceId, from: Moment, until: Moment?, most_applications: Int }

// Returns the soonest run that needs few enough applications.
fn soonest_run(trip: Journey, held: Holdings, search: Search) -> Run? {
  claim if result is some(run) { is_ready_in_time(trip, held.settled, run) }
  claim if result is some(run) { run.start == search.start and run.stop == search.stop }

  Search { start, stop, most_applications, .. } = search
  var departure = search.from, week_ends = search.from + week, lead_ends = List<Moment>()
  loop {
    // The hours repeat, so another week is no better unless one of this week's lead times has run.
    if departure >= week_ends {
      departure = max(departure, try lead_ends.min())
      week_ends = departure + week
      lead_ends.clear()
    }

    if search.until is some(until) and departure >= until { return none }

    passages = trip.plan.route.drive(start, stop, departure)
    if not passages.all(each => each.period.is_on_calendar()) { return none }
    if wait_for_roadworks(trip, passages) is not none { return none }

    gaps = uncovered(trip, held.approvals, passages, stop)
    forced = forced_wait(trip.plan, passages, gaps)
    if forced > 0s {
      departure += forced
      continue
    }

    // The longer the wait, the more of the gaps may have closed. Find the shortest that could do.
    waits = closing_waits(gaps)
    enough = waits.partition_point(wait => {
      not (renewed_by(trip, held, left_after(gaps, wait), departure, most_applications)
          is some(granted)
        and granted <= departure + wait)
    })

    if enough == 0 {
      applications = applications_for(trip, held.settled, gaps, departure)
      return Run { start, stop, applications, passages }
    }

    // Renewing what a shorter wait leaves may be quicker than that.
    renewed =
      renewed_by(trip, held, left_after(gaps, waits[enough - 1]), departure, most_applications)
    if renewed is some(granted) { lead_ends.push(granted) }
    departure = try sooner(renewed, waits.get(enough).map(wait => departure + wait))
  }
}

// The least wait that the hours call for, whatever is renewed.
fn forced_wait(plan: Plan, passages: [Passage], gaps: [Gap]) -> Wait {
  var longest: Wait = 0s
  for passage in passages {
    longest = max(longest, wait_for(plan.route.legs[passage.leg].hours, passage.period))
  }

  for id, clearance in plan.clearances {
    for lack in gaps[id] {
      if_renewed = clearance.wait_for(clearance.hours, lack.passage)
      longest = max(longest, min(if_renewed, lack.wait else if_renewed))
    }
  }

  longest
}

// No wait, and then each that may close a part of a gap, shortest first.
fn closing_waits(gaps: [Gap]) -> List<Wait> {
  var waits: List<Wait> = [0s]
  for gap in gaps { waits.append(gap.filter_map(lack => lack.wait)) }
  waits.sort()
  waits.dedup()
  waits
}

// The parts of the gaps that no wait up to this one can close.
fn left_after(gaps: [Gap], wait: Wait) -> List<Gap> {
  gaps.map(gap => gap.filter(lack => not (lack.wait is some(least) and least <= wait)))
}

// When the gaps could be filled, or none if they can't be with so few applications.
fn renewed_by(
  trip: Journey,
  held: Holdings,
  gaps: [Gap],
  departure: Moment,
  most_applications: Int,
) -> Moment? {
  if gaps.count(gap => not gap.is_empty()) > most_applications { return none }
  applications = renew(trip, held, gaps, departure) catch _ { return none }
  in_hand(applications, departure)
}

fn sooner(one: Moment?, other: Moment?) -> Moment? {
  if one is some(a) and other is some(b) { min(a, b) } else { one else other }
}
