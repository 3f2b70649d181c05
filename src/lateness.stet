// What a late start is, and why one by the latest departure is safe. Only proofs use this file.
part of slack

// `late` is the timetable after a late start. Each leg is put back by what no wait has soaked up.
pub spec fn is_put_back(shown: [Passage], late: [Passage]) -> Bool {
  late.size == shown.size and every i, passage in late {
    is_later(shown[i], passage)
      and (i == 0 or passage.period.from == max(shown[i].period.from, late[i - 1].period.until))
  }
}

spec fn is_later(shown: Passage, late: Passage) -> Bool {
  late.leg == shown.leg and is_put_off(shown.period, late.period)
}

spec fn span_of(shown: Passage, late: Passage) -> Passage {
  Passage { leg: shown.leg, period: Period { from: shown.period.from, until: late.period.until } }
}

// No roadworks have begun by the end of the late drive, and it's within the leg's hours.
spec fn has_road(trip: Journey, shown: Passage, late: Passage) -> Bool {
  leg = trip.plan.route.legs.get(shown.leg) else return false
  late.period.is_on_calendar()
    and is_open(trip, span_of(shown, late))
    and allows(leg.hours, late.period)
}

// One approval covers the drive as shown, and lasts to cover the late one too.
spec fn has_paperwork(trip: Journey, id: Int, shown: Passage, late: Passage) -> Bool {
  covers_both(trip, trip.approvals, id, span_of(shown, late), shown.period, late.period)
}

spec fn is_still_allowed(trip: Journey, shown: Passage, late: Passage) -> Bool {
  has_road(trip, shown, late) and every id, clearance in trip.plan.clearances {
    if clearance.legs.has(shown.leg) { has_paperwork(trip, id, shown, late) }
  }
}

// `late` is the passage put back, to finish by `end` or at the next instant.
spec fn is_tried(shown: Passage, late: Passage, end: Moment) -> Bool {
  is_later(shown, late) and shown.period.until < late.period.until <= end + 1us
}

// Every departure up to this one keeps all of the legs allowed, and the next instant doesn't.
pub spec fn is_latest(trip: Journey, shown: [Passage], departure: Moment) -> Bool {
  shown.size > 0 and shown[0].period.from <= departure and every late: [Passage] {
    if is_put_back(shown, late) and late[0].period.from <= departure + 1us {
      (late[0].period.from <= departure) == keeps_allowed(trip, shown, late, 0)
    }
  }
}

spec fn keeps_allowed(trip: Journey, shown: [Passage], late: [Passage], first: Size) -> Bool {
  shown.size == late.size and every i in first..shown.size {
    late[i] == shown[i] or is_still_allowed(trip, shown[i], late[i])
  }
}

// Whoever leaves by the latest departure still has valid paperwork on every leg, meets no
// roadworks, keeps to the hours, and only halts where the convoy fits.
pub proof fn late_start_is_safe(
  trip: Journey,
  shown: [Passage],
  departure: Moment,
  late: [Passage],
) {
  require is_safe(trip, shown), is_latest(trip, shown, departure)
  require is_put_back(shown, late), late[0].period.from <= departure
  claim is_safe(trip, late)

  prove every i in 0..late.size { is_allowed(trip, late[i]) } by {
    if late[i] != shown[i] {
      valid_later(trip, trip.approvals, span_of(shown[i], late[i]), late[i])
    }
  }
}
