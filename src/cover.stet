// How far a drive can be put back without a break in its cover.
import ./hours { Hours, time_left, wait_for, week }
import ./period { Period, least }

// Covers any drive that's within the hours, and is over by `until`.
pub data Cover { hours: Hours?, until: Moment }

// The drive may finish at any time up to the one that's returned. Each of those drives has one of
// the covers for the whole of it, but one may take over while another's hours are closed.
pub fn latest_finish(covers: [Cover], drive: Period) -> Moment {
  length = drive.until - drive.from
  var finish = drive.until, lap_began = drive.until
  loop {
    next = Period { from: finish + 1us - length, until: finish + 1us }
    finish = covers.filter_map(cover => cover.lasts_until(next)).max() else return finish

    // Hours repeat, so a whole week with no break goes on until one of the covers runs out.
    if finish - lap_began >= week {
      first_end = covers.map(cover => cover.until).filter(until => until > lap_began).min()
      finish = max(finish, first_end else panic("something covered that week"))
      lap_began = finish
    }
  }
}

// If it covers the drive, this is when it next closes or runs out.
fn Cover.lasts_until(self, drive: Period) -> Moment? {
  if @until < drive.until or wait_for(@hours, drive) > 0s { return none }
  least(@until, time_left(@hours, drive.until).map(left => drive.until + left))
}
