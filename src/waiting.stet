// Why the search may skip from one useful wait to the next: a drive that's allowed between two of
// them is allowed at the shorter as well, but for its hours. Only proofs use this file.
part of reach

// The passages go from `start` to `stop` without a halt.
spec fn is_drive(trip: Journey, start: Int, stop: Int, passages: [Passage]) -> Bool {
  start < stop and passages.size == stop - start and every i, passage in passages {
    passage.leg == start + i
      and trip.plan.route.legs.get(passage.leg) is some(leg)
      and passage.period.until == passage.period.from + leg.drive
      and (i == 0 or passage.period.from == passages[i - 1].period.until)
  }
}

// The same, leaving no sooner than `ready`, and with every leg allowed.
spec fn is_way(trip: Journey, start: Int, stop: Int, ready: Moment, passages: [Passage]) -> Bool {
  is_drive(trip, start, stop, passages)
    and ready <= passages[0].period.from
    and every passage in passages { is_allowed(trip, passage) }
}

// `waits` has the time from entering the leg until each approval that it needs starts, and until
// each of its roadworks ends.
spec fn has_openings(
  trip: Journey,
  approvals: [Approval],
  passage: Passage,
  waits: [Wait],
) -> Bool {
  has_starts(trip, approvals, passage, waits) and has_ends(trip.roadworks, passage, waits)
}

spec fn has_starts(trip: Journey, approvals: [Approval], passage: Passage, waits: [Wait]) -> Bool {
  every each in approvals {
    if trip.plan.needs(passage.leg, each.clearance) and each.period.from > passage.period.from {
      any wait in waits { wait == each.period.from - passage.period.from }
    }
  }
}

spec fn has_ends(roadworks: [Roadworks], passage: Passage, waits: [Wait]) -> Bool {
  every each in roadworks {
    if each.leg == passage.leg and each.period.until > passage.period.from {
      any wait in waits { wait == each.period.until - passage.period.from }
    }
  }
}

// Entering the leg at `late` and not at `early` gains no approval that it needs.
spec fn gains_nothing(trip: Journey, approvals: [Approval], early: Passage, late: Passage) -> Bool {
  early.leg == late.leg and early.period.until <= late.period.until and every each in approvals {
    if trip.plan.needs(late.leg, each.clearance) and each.period.from <= late.period.from {
      each.period.from <= early.period.from
    }
  }
}

proof fn valid_sooner(trip: Journey, approvals: [Approval], early: Passage, late: Passage) {
  require gains_nothing(trip, approvals, early, late)
  claim every id in 0..trip.plan.clearances.size {
    every cutoff: Moment? {
      if trip.plan.needs(late.leg, id) and is_valid_by(trip, approvals, id, late, cutoff) {
        is_valid_by(trip, approvals, id, early, cutoff)
      }
    }
  }

  last = approvals.last() else return
  valid_sooner(trip, approvals[..approvals.size - 1], early, late)
  prove if trip.plan.needs(late.leg, last.clearance) {
    every each in trip.plan.clearances[last.clearance].prerequisites {
      trip.plan.needs(late.leg, each)
    }
  }
}

proof fn covers_sooner(trip: Journey, approvals: [Approval], early: Passage, late: Passage) {
  require gains_nothing(trip, approvals, early, late)
  claim every id in 0..trip.plan.clearances.size {
    if trip.plan.needs(late.leg, id) and covers(trip, approvals, id, late, late.period) {
      covers(trip, approvals, id, early, late.period)
    }
  }

  last = approvals.last() else return
  covers_sooner(trip, approvals[..approvals.size - 1], early, late)
  valid_sooner(trip, approvals[..approvals.size - 1], early, late)
  prove if trip.plan.needs(late.leg, last.clearance) {
    every each in trip.plan.clearances[last.clearance].prerequisites {
      trip.plan.needs(late.leg, each)
    }
  }
}

// An allowed leg has paperwork, which ends on the calendar. So sums of its times are exact.
proof fn allowed_on_calendar(trip: Journey, passage: Passage) {
  require passage.leg < trip.plan.route.legs.size, is_allowed(trip, passage)
  claim passage.period.is_on_calendar()

  // A plan lists some clearance for every leg.
  id = trip.plan.clearances.find_where(each => each.legs.has(passage.leg)) else return

  // One of its approvals lasts until the passage ends.
  valid_means_approved(trip, trip.approvals, id, passage, none)
}

// A drive that leaves sooner than an allowed one stays ahead of it by the same time.
proof fn keeps_its_lead(
  trip: Journey,
  start: Int,
  stop: Int,
  early: [Passage],
  late: [Passage],
  i: Size,
) {
  require is_drive(trip, start, stop, early),
    is_way(trip, start, stop, early[0].period.from, late),
    i < late.size
  decreases i

  spec lead = late[0].period.from - early[0].period.from
  claim late[i].period.from - early[i].period.from == lead
  claim late[i].period.until - early[i].period.until == lead

  // Off the calendar, adding a drive to both times might not keep them as far apart.
  allowed_on_calendar(trip, late[i])
  if i > 0 { keeps_its_lead(trip, start, stop, early, late, i - 1) }
}

// The wait after the one at `at`, if there is one, is longer than `delay`.
spec fn is_last_by(waits: [Wait], at: Int, delay: Duration) -> Bool {
  if waits.get(at + 1) is some(next) { delay < next }
}

// `late` is the same drive as `early`, put off, and `early` would be allowed if it had those hours.
spec fn lacks_only_hours(trip: Journey, early: [Passage], late: [Passage]) -> Bool {
  early.size == late.size and early.size > 0 and every i in 0..early.size {
    is_put_off(early[i].period, late[i].period)
      and late[i].period.from - early[i].period.from == late[0].period.from - early[0].period.from
      and is_allowed_during(trip, early[i], late[i].period)
  }
}

// `waits` are those of the `prompt` drive, and none of them falls after `early` and up to `late`.
proof fn allowed_sooner(
  trip: Journey,
  start: Int,
  stop: Int,
  waits: [Wait],
  prompt: [Passage],
  early: [Passage],
  late: [Passage],
) {
  require is_drive(trip, start, stop, prompt), is_drive(trip, start, stop, early)
  require prompt[0].period.from <= early[0].period.from
  require is_way(trip, start, stop, early[0].period.from, late)
  require every passage in prompt { has_openings(trip, trip.approvals, passage, waits) }
  require every wait in waits {
    wait <= early[0].period.from - prompt[0].period.from
      or wait > late[0].period.from - prompt[0].period.from
  }

  claim lacks_only_hours(trip, early, late)

  prove every i in 0..early.size {
    is_put_off(early[i].period, late[i].period)
      and late[i].period.from - early[i].period.from == late[0].period.from - early[0].period.from
  } by {
    keeps_its_lead(trip, start, stop, early, late, i)
  }

  prove every i in 0..early.size { is_allowed_during(trip, early[i], late[i].period) } by {
    keeps_its_lead(trip, start, stop, prompt, late, i)
    covers_sooner(trip, trip.approvals, early[i], late[i])
  }
}
