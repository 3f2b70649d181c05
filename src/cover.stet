// How far a drive can be put back without a break in its cover.
import ./hours { Hours, time_left, wait_for, week }
import ./period { Period, calendar_end, least }

// Covers any drive that's within the hours, and is over by `until`.
pub data Cover { hours: Hours?, until: Moment }

// The drive may finish at any time up to the one that's returned. Each of those drives has one of
// the covers for the whole of it, but one may take over while another's hours are closed.
pub fn latest_finish(covers: [Cover], drive: Period) -> Moment {
  length = drive.until - drive.from
  var finish = drive.until, first_end = calendar_end
  loop {
    next = Period { from: finish + 1us - length, until: finish + 1us }
    best = longest_lasting(covers, next) else return finish
    finish = least(best.until, time_left(best.hours, next.until).map(left => next.until + left))
    first_end = min(first_end, best.until)

    // Hours repeat, so a whole week with no break goes on until one of its covers runs out. Nothing
    // outlasts that one at its time of the week, so the break then comes within another week.
    if finish - drive.until >= week { finish = max(finish, first_end) }
  }
}

fn longest_lasting(covers: [Cover], drive: Period) -> Cover? {
  covers
    .filter(each => drive.until <= each.until and wait_for(each.hours, drive) == 0s)
    .max_by(each => each.until)
}
