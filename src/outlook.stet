// The library's answer: how far the convoy may go, and which paperwork must be redone.
import ./forecast { Forecast }
import ./gap { Gap, holds, uncovered }
import ./journey { Journey }
import ./plan { ClearanceId }
import ./reach { cleared_passages, fits_at, is_farthest, is_safe, is_soonest }
import ./route { LegId, Passage, PlaceId }
import ./run { Run, can_follow, is_workable, keeps_hours }
import ./search { best_run }
import ./slack { is_latest, is_put_back, late_start_is_safe, latest_start }
import ./validity { Flaw, latest_flaw }

// A clearance to obtain or redo, with the first leg that it fails on, and why.
pub data Renewal { clearance: ClearanceId, leg: LegId, flaw: Flaw }

pub type Outlook {
  pub readonly cleared: List<Passage>,
  pub readonly stop: PlaceId,  // Where `cleared` ends, or where the convoy is if that's empty.
  pub readonly surviving: List<ClearanceId>,  // Those that are still needed, and will hold.
  pub readonly uncertain: List<ClearanceId>,  // Not renewals, but needed past the forecast's end.
  pub readonly renewals: List<Renewal>,

  // From `stop` onward. It clears nothing. The library's callers know the field by this name.
  pub readonly schedule: Forecast,
}

pub fn Outlook.new(trip: Journey) -> Outlook {
  claim is_safe(trip, result.cleared) and result.stop == trip.position + result.cleared.size
  claim is_farthest(trip, result.cleared) and is_soonest(trip, result.cleared)

  // No renewal is listed twice, or ahead of anything that it rests on, however indirectly.
  claim every i, renewal in result.renewals {
    every later in result.renewals[i + 1..] {
      later.clearance != renewal.clearance
        and not trip.plan.clearances[renewal.clearance].prerequisites.has(later.clearance)
        and not trip.plan.rests_on(renewal.clearance, later.clearance)
    }
  }

  // The same goes for each run of the forecast, whose dates and hours can be kept too.
  claim is_workable(trip, result.schedule.runs)

  // The renewals are just what wouldn't hold on the way, and none of that is called still good.
  spec ahead = passages_ahead(trip, result.cleared, result.schedule)
  claim every id in 0..trip.plan.clearances.size {
    if holds(trip, trip.approvals, id, ahead, result.schedule.end(result.stop)) {
      every renewal in result.renewals { renewal.clearance != id }
    } else {
      not result.surviving.has(id)
        and not result.uncertain.has(id)
        and any renewal in result.renewals { renewal.clearance == id }
    }
  }

  // Nothing is called still good if it's needed on a leg that the forecast doesn't get to.
  claim every id in result.surviving {
    not trip.plan.needs_from(result.schedule.end(result.stop), id)
  }

  cleared = cleared_passages(trip)
  stop = trip.position + cleared.size
  forecast = Forecast(trip, stop, trip.ready_after(cleared))
  gaps =
    uncovered(trip, trip.approvals, passages_ahead(trip, cleared, forecast), forecast.end(stop))
  (surviving, uncertain) = survivors(trip, gaps, forecast.end(stop))
  renewals = renewals_for(trip, gaps)
  Outlook { cleared, stop, surviving, uncertain, renewals, schedule: forecast }
}

// If the convoy is cleared, but has to wait where it doesn't fit, this is the run on new paperwork
// that would get it away sooner. It's only an offer, and nothing else in the outlook depends on it,
// so its search is left until it's asked for.
pub fn Outlook.sooner_way_out(self, trip: Journey) -> Run? {
  claim if result is some(way) {
    not fits_at(trip, trip.position)
      and @cleared.first() is some(first)
      and way.departure() < first.period.from
  }

  // It leads from here to the next bay that's long enough, and its dates and hours can be kept.
  claim if result is some(way) {
    way.start == trip.position
      and way.stop == trip.plan.route.next_stop(trip.position, trip.convoy)
      and can_follow(trip, [], way)
      and way.applications.all_distinct(each => each.clearance)
      and keeps_hours(trip, trip.approvals, way.passages)
  }

  road = trip.plan.route
  cleared_at = (try @cleared.first()).period.from
  if trip.convoy_fits(trip.position) { return none }

  stop = road.next_stop(trip.position, trip.convoy) else panic("a clearance ends at a bay")
  way = best_run(trip, [], trip.position, stop, trip.ready()) catch _ {
    panic("the cleared timetable is one way out")
  }

  if way.departure() < cleared_at { way } else { none }
}

// The convoy may leave at any time from the cleared departure up to this one. There's none if it
// isn't cleared, or if it doesn't fit where it is, and so should go as soon as it can. `trip` has
// to be the journey that this outlook was made from.
pub fn Outlook.latest_departure(self, trip: Journey) -> Moment? {
  claim (result is not none) == (@cleared.size > 0 and fits_at(trip, trip.position))
  claim if result is some(latest) and is_safe(trip, @cleared) { is_latest(trip, @cleared, latest) }

  // Leaving by then is as safe as leaving on time.
  claim every late: [Passage] {
    if result is some(latest)
        and is_safe(trip, @cleared)
        and is_put_back(@cleared, late)
        and late[0].period.from <= latest {
      is_safe(trip, late)
    }
  } by {
    if result is some(latest) { late_start_is_safe(trip, @cleared, latest, late) }
  }

  if @cleared.is_empty() or not trip.convoy_fits(trip.position) { return none }

  latest_start(trip, @cleared)
}

// When the convoy expects to be on each leg ahead. Past an obstacle nobody can say, so this
// supposes that it drives straight on.
fn passages_ahead(trip: Journey, cleared: [Passage], forecast: Forecast) -> List<Passage> {
  road = trip.plan.route
  planned = cleared + forecast.runs.flat_map(each => each.passages)
  planned + road.drive(trip.position + planned.size, road.legs.size, trip.ready_after(planned))
}

fn renewals_for(trip: Journey, gaps: [Gap]) -> List<Renewal> {
  claim every i, renewal in result {
    renewal.clearance < gaps.size
      and every earlier in result[..i] { earlier.clearance < renewal.clearance }
  }

  claim every id, gap in gaps {
    gap.is_empty() == every renewal in result { renewal.clearance != id }
  }

  var renewals = List<Renewal>()
  for clearance, gap in gaps {
    passage = gap.first()?.passage else continue
    flaw = latest_flaw(trip, clearance, passage) else panic("no approval is valid in a gap")
    renewals.push(Renewal { clearance, leg: passage.leg, flaw })
  }

  renewals
}

// Splits the needed paperwork that has no gap into what will hold, and what's needed past `end`.
fn survivors(trip: Journey, gaps: [Gap], end: PlaceId) -> (List<ClearanceId>, List<ClearanceId>) {
  claim every id in result.0 + result.1 { gaps.get(id) is some(gap) and gap.is_empty() }
  claim every id in result.0 { not trip.plan.needs_from(end, id) }

  is_needed_past = trip.plan.needed_from(end)
  var surviving = List<ClearanceId>(), uncertain = List<ClearanceId>()
  for id, is_needed in trip.plan.needed_from(trip.position) {
    if not is_needed or not gaps[id].is_empty() { continue }
    if is_needed_past[id] { uncertain.push(id) } else { surviving.push(id) }
  }

  (surviving, uncertain)
}
