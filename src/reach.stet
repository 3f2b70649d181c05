// How far the convoy may go on the paperwork that it holds.
//
// It's cleared a stage at a time. A stage runs from one place where the convoy fits to the next, so
// it's driven without a halt, and is cleared whole or not at all.
part farthest, waiting

import ./hours { is_put_off, week }
import ./journey { Approval, Journey, Roadworks }
import ./period { Wait }
import ./route { Passage, PlaceId }
import ./validity {
  covers, is_allowed, is_allowed_during, is_valid_by, valid_means_approved, wait_to_drive,
}

// The claims' own wording of Journey.convoy_fits, so that one slip can't change both.
pub spec fn fits_at(trip: Journey, place: Int) -> Bool {
  trip.plan.route.places.get(place) is some(there)
    and there.bay is some(length)
    and length >= trip.convoy.length
}

// The passages go leg by leg from where the convoy is. Each takes its leg's driving time, is open
// and has valid paperwork. The convoy only halts, and only ends up, where it fits.
pub spec fn is_safe(trip: Journey, passages: [Passage]) -> Bool {
  ends_safely = passages.size == 0 or fits_at(trip, trip.position + passages.size)
  ends_safely and every i, passage in passages {
    passage.leg == trip.position + i
      and trip.plan.route.legs.get(passage.leg) is some(leg)
      and passage.period.until == passage.period.from + leg.drive
      and is_allowed(trip, passage)
      and if i == 0 {
        passage.period.from >= trip.ready()
      } else if fits_at(trip, passage.leg) {
        passage.period.from >= passages[i - 1].period.until
      } else {
        passage.period.from == passages[i - 1].period.until
      }
  }
}

// No safe timetable finishes any of these legs sooner.
pub spec fn is_soonest(trip: Journey, passages: [Passage]) -> Bool {
  every rival: [Passage] {
    if is_safe(trip, rival) { keeps_up(passages, rival) }
  }
}

spec fn keeps_up(passages: [Passage], rival: [Passage]) -> Bool {
  every i in 0..min(passages.size, rival.size) { passages[i].period.until <= rival[i].period.until }
}

// No safe timetable goes farther, so refusing to clear the convoy won't do.
pub spec fn is_farthest(trip: Journey, passages: [Passage]) -> Bool {
  every rival: [Passage] {
    if is_safe(trip, rival) { rival.size <= passages.size }
  }
}

// Returns the timetable to the farthest safe stop. It's empty if the convoy has to stay put.
pub fn cleared_passages(trip: Journey) -> List<Passage> {
  claim is_safe(trip, result)
  claim is_farthest(trip, result) and is_soonest(trip, result)

  // Leaving as soon as possible never costs distance, since the convoy can wait at the next stop.
  var cleared = List<Passage>()
  loop {
    // Only whole stages are added, so the loop may end at any of them.
    invariant is_safe(trip, cleared)

    // No safe timetable is ready for the next stage before this one is.
    invariant is_soonest(trip, cleared)

    start = trip.position + cleared.size
    stop = trip.plan.route.next_stop(start, trip.convoy) else break
    ready = trip.ready_after(cleared)
    proof rivals_drive_the_stage(trip, cleared, stop, ready)
    stage = earliest_drive(trip, start, stop, ready) else break
    proof stays_soonest(trip, cleared, stop, ready, stage)
    cleared.append(stage)
  }

  cleared
}

fn earliest_drive(trip: Journey, start: PlaceId, stop: PlaceId, ready: Moment) -> List<Passage>? {
  proved require start < stop
  claim if result is some(found) { is_way(trip, start, stop, ready, found) }

  // If there's any way to drive the stage, one is found that leaves no later.
  claim every rival: [Passage] {
    if is_way(trip, start, stop, ready, rival) {
      result is some(found) and found[0].period.from <= rival[0].period.from
    }
  }

  prompt = trip.plan.route.drive(start, stop, ready)
  waits = useful_waits(trip, trip.approvals, prompt)
  for at, wait in waits {
    invariant every rival: [Passage] {
      if is_way(trip, start, stop, ready, rival) {
        at < waits.size and waits[at] <= rival[0].period.from - ready
      }
    }

    // Until the next of the waits, nothing is gained but the hours, and they repeat each week.
    limit = min(waits.get(at + 1).map(next => next - wait) else week, week)
    var held_back: Wait = 0s
    while held_back < limit {
      // No way that leaves before the next wait does so at a time of the week that was skipped.
      invariant every rival: [Passage] {
        if is_way(trip, start, stop, ready, rival)
            and is_last_by(waits, at, rival[0].period.from - ready) {
          held_back <= (rival[0].period.from - ready - wait) % week
        }
      }

      passages = trip.plan.route.drive(start, stop, ready + wait + held_back)
      more = first_wait(trip, passages)
      if more == 0s { return passages }

      prove every rival: [Passage] {
        if is_way(trip, start, stop, ready, rival)
            and is_last_by(waits, at, rival[0].period.from - ready) {
          more is some(length)
            and held_back + length <= (rival[0].period.from - ready - wait) % week
        }
      } by {
        allowed_sooner(trip, start, stop, waits, prompt, passages, rival)
      }

      held_back += more else break
    }
  }

  none
}

// The wait for the first of the passages that can't be driven, or 0s if they all can.
fn first_wait(trip: Journey, passages: [Passage]) -> Wait? {
  claim if result == 0s {
    every passage in passages { is_allowed(trip, passage) }
  }

  claim every late: [Passage] {
    if lacks_only_hours(trip, passages, late) {
      result is some(wait) and wait <= (late[0].period.from - passages[0].period.from) % week
    }
  }

  for passage in passages {
    wait = try wait_to_drive(trip, passage)
    if wait > 0s { return wait }
  }

  0s
}

// The times that it's worth putting these passages off by, shortest first. Hours aside, waiting
// only helps if an approval starts or roadworks end, so no wait between two of these beats the
// shorter.
pub fn useful_waits(trip: Journey, approvals: [Approval], passages: [Passage]) -> List<Wait> {
  claim result.is_sorted() and result.first() == 0s
  claim every passage in passages { has_openings(trip, approvals, passage, result) }

  var waits: List<Wait> = [0s]
  for at, passage in passages {
    invariant waits.first() == 0s
    invariant every done in passages[..at] { has_openings(trip, approvals, done, waits) }

    entry = passage.period.from
    is_needed = trip.plan.needed_on(passage.leg)
    spec before = waits
    for i, approval in approvals {
      invariant before.is_prefix_of(waits) and has_starts(trip, approvals[..i], passage, waits)

      if is_needed[approval.clearance] and approval.period.from > entry {
        waits.push(approval.period.from - entry)
      }
    }

    for i, works in trip.roadworks {
      invariant before.is_prefix_of(waits) and has_starts(trip, approvals, passage, waits)
      invariant has_ends(trip.roadworks[..i], passage, waits)

      if works.leg == passage.leg and works.period.until > entry {
        waits.push(works.period.until - entry)
      }
    }
  }

  waits.sort()
  waits.dedup()
  waits
}
