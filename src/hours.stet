// Movement hours: the times of each week, in UTC, at which the convoy may be on the road.
import ./period { Period, PositiveDuration, Wait }

pub const week = 7 * 24h

// The time since Monday began.
pub type TimeOfWeek = Duration where 0s <= it < week

// A window may run on past the end of the week.
pub data Window { opens: TimeOfWeek, length: PositiveDuration }

pub fn Window.closes(self) -> Duration { @opens + @length }

data Closure { from: Duration, until: Duration } where 0s <= from < until <= week

// It keeps the times between the windows, so windows that touch or overlap have no seam.
pub type Hours { closures: List<Closure> }
  claim is_in_order(@closures)

pub Hours is Equal

spec fn is_in_order(closures: [Closure]) -> Bool {
  every i, closure in closures {
    every earlier in closures[..i] { earlier.until <= closure.from }
  }
}

pub spec fn is_in_any(windows: [Window], time: Duration) -> Bool {
  any window in windows {
    window.opens <= time < window.closes() or time + week < window.closes()
  }
}

spec fn is_closed(closures: [Closure], time: Duration) -> Bool {
  any closure in closures { closure.from <= time < closure.until }
}

pub spec fn Hours.has(self, time: Duration) -> Bool { not is_closed(@closures, time) }

// The windows may be in any order.
pub fn Hours.new(windows: [Window]) -> Hours {
  claim every time: TimeOfWeek { result.has(time) == is_in_any(windows, time) }

  // The week begins with whatever runs over from the week before.
  sorted = windows.sorted_by(window => window.opens)
  var open_until = max(sorted.map(window => window.closes() - week).max() else 0s, 0s)
  var closures = List<Closure>()
  for at, window in sorted {
    invariant every each in sorted { each.closes() - week <= open_until }
    invariant every done in sorted[..at] { done.closes() <= open_until }
    invariant every closure in closures { closure.until <= open_until }
    invariant every time: TimeOfWeek {
      if time < open_until { is_closed(closures, time) != is_in_any(sorted, time) }
    }

    if open_until < window.opens {
      closures.push(Closure { from: open_until, until: window.opens })
    }

    open_until = max(open_until, window.closes())
  }

  if open_until < week { closures.push(Closure { from: open_until, until: week }) }
  Hours { closures }
}

// 1970 began on a Thursday.
pub fn time_of_week(moment: Moment) -> TimeOfWeek {
  (moment.micros() + (3 * 24h).micros()).floor_mod(week.micros()) * 1us
}

pub spec fn Hours.is_open_at(self, moment: Moment) -> Bool {
  opaque
  @has(time_of_week(moment))
}

// No instant of the drive is out of hours. If there are no hours, any hour will do.
pub spec fn allows(hours: Hours?, drive: Period) -> Bool {
  limits = hours else return true
  every moment: Moment {
    if drive.from <= moment < drive.until { limits.is_open_at(moment) }
  }
}

// `later` is the same drive, put off.
pub spec fn is_put_off(drive: Period, later: Period) -> Bool {
  drive.from <= later.from and later.from - drive.from == later.until - drive.until
}

// The wait doesn't take the drive past `later`, or past the same time in an earlier week. A wait of
// none gives up on every time.
pub spec fn skips_nothing(wait: Wait?, drive: Period, later: Period) -> Bool {
  if is_put_off(drive, later) {
    wait is some(length) and length <= (later.from - drive.from) % week
  }
}

// Returns how long the drive has to be put off to get past the closures that it meets. It may then
// meet others, but no shorter wait will do, in this week or any other.
pub fn wait_past_closures(hours: Hours?, drive: Period) -> Wait {
  claim (result == 0s) == allows(hours, drive)
  claim every later: Period {
    if allows(hours, later) { skips_nothing(result, drive, later) }
  }

  limits = hours else return 0s
  last = limits.closures.last() else return 0s
  if drive.until <= drive.from { return 0s }

  // Only the last closure to begin before the drive ends can matter. It may be last week's.
  end = time_of_week(drive.until)
  begun = limits.closures.partition_point(closure => closure.from < end)
  reopens = if begun > 0 { limits.closures[begun - 1].until } else { last.until - week }
  wait = max(drive.until - drive.from + (reopens - end), 0s)

  spec met = if begun > 0 { limits.closures[begun - 1] } else { last }
  prove every later: Period {
    if is_put_off(drive, later) and (later.from - drive.from) % week < wait {
      not allows(hours, later)
    }
  } by {
    still_meets(limits, met, drive, later)
  }

  wait
}

// How long the hours stay open from this moment. It's none if they never close.
pub fn time_left(hours: Hours?, moment: Moment) -> Wait? {
  claim every later: Moment {
    if hours is some(limits)
        and moment <= later
        and (result is none or result is some(left) and later - moment < left) {
      limits.is_open_at(later)
    }
  }

  closures = (try hours).closures
  now = time_of_week(moment)
  next = closures.first_where(closure => now < closure.until)
    else return (try closures.first()).from + week - now

  max(next.from - now, 0s)
}

pub proof fn repeats_weekly(hours: Hours?, drive: Period, later: Period) {
  require allows(hours, drive), is_put_off(drive, later), (later.from - drive.from) % week == 0s
  claim allows(hours, later)

  limits = hours else return
  prove every moment: Moment {
    if later.from <= moment < later.until { limits.is_open_at(moment) }
  } by {
    earlier = drive.from + (moment - later.from)
    prove limits.is_open_at(earlier)
  }
}

// A drive meets the closure until it's put off past the end of it, and does again each week.
proof fn still_meets(hours: Hours, closure: Closure, drive: Period, later: Period) {
  spec end = time_of_week(drive.until)
  spec lag = (later.from - drive.from) % week
  spec monday = drive.until - drive.from - end - (if closure.from < end { 0s } else { week })

  require hours.closures.has(closure), drive.from < drive.until, is_put_off(drive, later)
  require lag < monday + closure.until

  claim not allows(hours, later)

  moment = later.from + max(monday + closure.from - lag, 0s)
  prove later.from <= moment < later.until
  prove closure.from <= time_of_week(moment) < closure.until
  one_moment_forbids(hours, later, moment)
}

proof fn one_moment_forbids(hours: Hours, drive: Period, moment: Moment) {
  require drive.from <= moment < drive.until, not hours.is_open_at(moment)
  claim not allows(hours, drive)
}
