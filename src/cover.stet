// How far a drive can be put back without a break in its cover.
import ./hours { Hours, allows, is_put_off, repeats_weekly, time_left, wait_past_closures, week }
import ./period { Period, calendar_end, least }

// Covers any drive that's within the hours, and is over by `until`.
pub data Cover { hours: Hours?, until: Moment }

// One of the covers has the drive within its hours, and lasts until `end`.
pub spec fn has_cover(covers: [Cover], drive: Period, end: Moment) -> Bool {
  any each in covers { end <= each.until and allows(each.hours, drive) }
}

// The drive may finish at any time up to the one that's returned. Each of those drives has one of
// the covers for the whole of it, but one may take over while another's hours are closed.
pub fn latest_finish(covers: [Cover], drive: Period) -> Moment {
  proved require drive.from < drive.until <= calendar_end
  proved require every each in covers { each.until <= calendar_end }
  claim drive.until <= result <= calendar_end
  claim every late: Period {
    if is_put_off(drive, late) and drive.until < late.until <= result + 1us {
      has_cover(covers, late, late.until) == (late.until <= result)
    }
  }

  length = drive.until - drive.from
  var finish = drive.until, first_end = calendar_end
  loop {
    invariant every late: Period {
      if is_put_off(drive, late) and drive.until < late.until <= finish {
        has_cover(covers, late, max(late.until, first_end))
      }
    }

    next = Period { from: finish + 1us - length, until: finish + 1us }
    best = longest_lasting(covers, next) else return finish
    finish = least(best.until, time_left(best.hours, next.until).map(left => next.until + left))
    first_end = min(first_end, best.until)

    // Hours repeat, so a whole week with no break goes on until one of its covers runs out. Nothing
    // outlasts that one at its time of the week, so the break then comes within another week.
    if finish - drive.until >= week {
      prove every late: Period {
        if is_put_off(drive, late) and drive.until < late.until {
          has_cover(covers, late, first_end)
        }
      } by {
        covered_each_week(covers, drive, first_end, late)
      }

      finish = max(finish, first_end)
    }
  }
}

fn longest_lasting(covers: [Cover], drive: Period) -> Cover? {
  claim (result is not none) == has_cover(covers, drive, drive.until)
  claim if result is some(best) {
    covers.has(best) and drive.until <= best.until and allows(best.hours, drive)
  }

  covers
    .filter(each => drive.until <= each.until and wait_past_closures(each.hours, drive) == 0s)
    .max_by(each => each.until)
}

proof fn covered_each_week(covers: [Cover], drive: Period, end: Moment, late: Period) {
  require drive.from < drive.until < late.until, is_put_off(drive, late)
  require every early: Period {
    if is_put_off(drive, early) and 0s < early.until - drive.until <= week {
      has_cover(covers, early, end)
    }
  }

  claim has_cover(covers, late, end)

  lag = (late.until - drive.until - 1us) % week + 1us
  early = Period { from: drive.from + lag, until: drive.until + lag }
  prove every each in covers {
    if allows(each.hours, early) { allows(each.hours, late) }
  } by {
    repeats_weekly(each.hours, early, late)
  }
}
