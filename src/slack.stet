// How late the convoy may leave, and still drive the legs that it's cleared onto.
import ./cover { Cover, latest_finish }
import ./hours { wait_for }
import ./journey { Journey }
import ./period { calendar_end }
import ./route { Passage }
import ./validity { valid_approvals, wait_to_drive }

// Works back from the last of the cleared passages. Each has to be over while it's still allowed,
// and by the latest time that the next may start, so a wait between them soaks up a late start.
pub fn latest_start(trip: Journey, cleared: [Passage]) -> Moment {
  require not cleared.is_empty()

  var latest = calendar_end
  for passage in reverse cleared {
    latest = min(latest, deadline(trip, passage)) - (passage.period.until - passage.period.from)
  }

  latest
}

// A cleared passage can be put back until its paperwork runs out, unless it meets roadworks or
// closed hours first.
fn deadline(trip: Journey, passage: Passage) -> Moment {
  require wait_to_drive(trip, passage) == 0s

  var open_until = calendar_end
  for works in trip.roadworks {
    if works.leg == passage.leg and works.period.from >= passage.period.until {
      open_until = min(open_until, works.period.from)
    }
  }

  road = Cover { hours: trip.plan.route.legs[passage.leg].hours, until: open_until }
  var finish = latest_finish([road], passage.period)
  valid = valid_approvals(trip, passage)
  for id, clearance in trip.plan.clearances {
    if not clearance.legs.has(passage.leg) { continue }
    covers = valid[id]
      .filter(each => wait_for(each.hours, passage.period) == 0s)
      .map(each => Cover { hours: each.hours, until: each.period.until })
    finish = min(finish, latest_finish(covers, passage.period))
  }

  finish
}
