// How late the convoy may leave, and still drive the legs that it's cleared onto.
part lateness

import ./cover { Cover, has_cover, latest_finish }
import ./hours { allows, is_put_off, wait_past_closures }
import ./journey { Approval, Journey }
import ./period { Period, calendar_end }
import ./reach { is_safe }
import ./route { Passage }
import ./validity {
  covers_both, is_allowed, is_open, is_stretched, valid_approvals, valid_later, wait_to_drive,
}

// Works back from the last of the cleared passages. Each has to be over while it's still allowed,
// and by the latest time that the next may start, so a wait between them soaks up a late start.
pub fn latest_start(trip: Journey, cleared: [Passage]) -> Moment {
  require not cleared.is_empty()
  claim if is_safe(trip, cleared) { is_latest(trip, cleared, result) }

  var latest = calendar_end
  for at, passage in reverse cleared {
    invariant if at == cleared.size { latest == calendar_end }
    invariant if is_safe(trip, cleared) and at < cleared.size {
      cleared[at].period.from <= latest and every late: [Passage] {
        if is_put_back(cleared, late) and late[at].period.from <= latest + 1us {
          (late[at].period.from <= latest) == keeps_allowed(trip, cleared, late, at)
        }
      }
    }

    latest = min(latest, deadline(trip, passage)) - (passage.period.until - passage.period.from)
  }

  latest
}

// A cleared passage can be put back until its paperwork runs out, unless it meets roadworks or
// closed hours first.
fn deadline(trip: Journey, passage: Passage) -> Moment {
  require wait_to_drive(trip, passage) == 0s, passage.period.from < passage.period.until
  claim passage.period.until <= result <= calendar_end
  claim every late: Passage {
    if is_tried(passage, late, result) {
      is_still_allowed(trip, passage, late) == (late.period.until <= result)
    }
  }

  valid = valid_approvals(trip, passage)
  var finish = road_deadline(trip, passage)
  for id, clearance in trip.plan.clearances {
    invariant every late: Passage {
      if is_tried(passage, late, finish) {
        (late.period.until <= finish)
          == (has_road(trip, passage, late) and every done in 0..id {
            if trip.plan.clearances[done].legs.has(passage.leg) {
              has_paperwork(trip, done, passage, late)
            }
          })
      }
    }

    if clearance.legs.has(passage.leg) {
      finish = min(finish, paperwork_deadline(passage, valid[id]))
    }
  }

  finish
}

fn road_deadline(trip: Journey, passage: Passage) -> Moment {
  proved require is_allowed(trip, passage),
    passage.period.from < passage.period.until <= calendar_end
  claim passage.period.until <= result <= calendar_end
  claim every late: Passage {
    if is_tried(passage, late, result) {
      has_road(trip, passage, late) == (late.period.until <= result)
    }
  }

  var until = calendar_end
  for at, works in trip.roadworks {
    invariant every end: Moment {
      if passage.period.until <= end <= calendar_end {
        (end <= until) == every done in trip.roadworks[..at] {
          done.leg != passage.leg
            or done.period.until <= passage.period.from
            or end <= done.period.from
        }
      }
    }

    if works.leg == passage.leg and works.period.from >= passage.period.until {
      until = min(until, works.period.from)
    }
  }

  latest_finish([Cover { hours: trip.plan.route.legs[passage.leg].hours, until }], passage.period)
}

// Of one clearance's valid approvals, only those whose hours allow the drive as shown count.
fn paperwork_deadline(passage: Passage, valid: [Approval]) -> Moment {
  proved require passage.period.from < passage.period.until <= calendar_end
  proved require every each in valid { each.period.is_on_calendar() }
  claim passage.period.until <= result <= calendar_end
  claim every late: Passage {
    if is_tried(passage, late, result) {
      (late.period.until <= result) == any each in valid {
        late.period.until <= each.period.until
          and allows(each.hours, passage.period)
          and allows(each.hours, late.period)
      }
    }
  }

  var covers = List<Cover>()
  for at, approval in valid {
    invariant every late: Period {
      has_cover(covers, late, late.until) == any each in valid[..at] {
        late.until <= each.period.until
          and allows(each.hours, passage.period)
          and allows(each.hours, late)
      }
    }

    if wait_past_closures(approval.hours, passage.period) == 0s {
      covers.push(Cover { hours: approval.hours, until: approval.period.until })
    }
  }

  latest_finish(covers, passage.period)
}
