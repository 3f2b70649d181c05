// How long the paperwork that's valid for a passage lasts.
part of validity

// `span` is the passage with a later end, and meets no roadworks. So paperwork is valid for it just
// when it's valid for the passage, and hasn't run out by that end.
pub spec fn is_stretched(trip: Journey, passage: Passage, span: Passage) -> Bool {
  span.leg == passage.leg
    and span.period.from == passage.period.from < passage.period.until <= span.period.until
    and is_open(trip, span)
}

// One approval of the clearance is valid for all of `span`, and has hours that allow both drives.
pub spec fn covers_both(
  trip: Journey,
  approvals: [Approval],
  id: Int,
  span: Passage,
  shown: Period,
  late: Period,
) -> Bool {
  claim if result { covers(trip, approvals, id, span, late) }

  last = approvals.last() else return false
  clearance = trip.plan.clearances.get(id) else return false
  earlier = approvals[..approvals.size - 1]
  covers_both(trip, earlier, id, span, shown, late)
    or (last.clearance == id
      and stands(trip, last, span)
      and allows(last.hours, shown)
      and allows(last.hours, late)
      and every each in clearance.prerequisites {
        is_valid_by(trip, earlier, each, span, last.date)
      })
}

// `valid` says just how long the clearance lasts, by each cutoff and for any hours.
pub spec fn tells_how_long(
  trip: Journey,
  approvals: [Approval],
  id: Int,
  passage: Passage,
  valid: [Approval],
) -> Bool {
  every span: Passage {
    if is_stretched(trip, passage, span) {
      (every cutoff: Moment? {
        is_valid_by(trip, approvals, id, span, cutoff) == any each in valid {
          span.period.until <= each.period.until and is_by(each.date, cutoff)
        }
      })
        and (every late: Period {
          covers_both(trip, approvals, id, span, passage.period, late) == any each in valid {
            span.period.until <= each.period.until
              and allows(each.hours, passage.period)
              and allows(each.hours, late)
          }
        })
    }
  }
}

// Lists the approvals that are valid for the passage, for each clearance that its leg needs. Each
// is cut short if a prerequisite that it rests on runs out before it does.
pub fn valid_approvals(trip: Journey, passage: Passage) -> List<List<Approval>> {
  claim result.size == trip.plan.clearances.size
  claim every id, valid in result {
    (every each in valid { each.period.is_on_calendar() })
      and if trip.plan.needs(passage.leg, id) {
        tells_how_long(trip, trip.approvals, id, passage, valid)
      }
  }

  is_needed = trip.plan.needed_on(passage.leg)
  var valid = List.filled(trip.plan.clearances.size, List<Approval>())
  for at, approval in trip.approvals {
    invariant valid.size == trip.plan.clearances.size
    invariant every some_valid in valid {
      every each in some_valid { each.period.is_on_calendar() }
    }

    invariant every id in 0..valid.size {
      if is_needed[id] {
        tells_how_long(trip, trip.approvals[..at], id, passage, valid[id])
      }
    }

    if not is_needed[approval.clearance] or own_flaw(trip, approval, passage) is not none {
      continue
    }

    until = runs_out(trip, approval, valid) else continue
    valid[approval.clearance].push(Approval {
      ..approval,
      period: Period { ..approval.period, until },
    })
  }

  valid
}

// Of each prerequisite's valid approvals that are old enough, it goes by the one that lasts
// longest. Returns none if a prerequisite has no such approval.
fn runs_out(trip: Journey, approval: Approval, valid: [List<Approval>]) -> Moment? {
  proved require valid.size == trip.plan.clearances.size
  claim every end: Moment {
    (result is some(until) and end <= until)
      == (end <= approval.period.until
        and every each in trip.plan.clearances[approval.clearance].prerequisites {
          any other in valid[each] { end <= other.period.until and other.date <= approval.date }
        })
  }

  var until = approval.period.until
  for each in trip.plan.clearances[approval.clearance].prerequisites {
    ends = valid[each].filter_map(other => if other.date <= approval.date {
      other.period.until
    } else {
      none
    })

    until = min(until, try ends.max())
  }

  until
}

// `late` is the last part of `span`.
spec fn is_end_of(span: Passage, late: Passage) -> Bool {
  late.leg == span.leg
    and span.period.from <= late.period.from
    and late.period.until == span.period.until
}

pub proof fn valid_later(trip: Journey, approvals: [Approval], span: Passage, late: Passage) {
  require is_end_of(span, late)
  claim every id in 0..trip.plan.clearances.size {
    every cutoff: Moment? {
      if is_valid_by(trip, approvals, id, span, cutoff) {
        is_valid_by(trip, approvals, id, late, cutoff)
      }
    }
  }

  claim every id in 0..trip.plan.clearances.size {
    if covers(trip, approvals, id, span, late.period) {
      covers(trip, approvals, id, late, late.period)
    }
  }

  if approvals.size > 0 {
    valid_later(trip, approvals[..approvals.size - 1], span, late)
  }
}
