// Why taking each stage as soon as possible can't be beaten: any safe timetable has to drive the
// same stages, and is never ready for one sooner. Only proofs use this file.
part of reach

// Any safe timetable that goes past `cleared` drives on to `stop` without a halt.
spec fn is_next_stage(trip: Journey, cleared: [Passage], stop: Int, ready: Moment) -> Bool {
  start = trip.position + cleared.size
  start < stop and every rival: [Passage] {
    if is_safe(trip, rival) and rival.size > cleared.size {
      stop <= trip.position + rival.size
        and is_way(trip, start, stop, ready, rival[cleared.size..stop - trip.position])
    }
  }
}

proof fn rivals_drive_the_stage(trip: Journey, cleared: [Passage], stop: Int, ready: Moment) {
  spec start = trip.position + cleared.size

  require is_soonest(trip, cleared), ready == (cleared.last()?.period.until else trip.ready())
  require start < stop, every passed in start + 1..stop { not fits_at(trip, passed) }

  claim is_next_stage(trip, cleared, stop, ready)
}

proof fn stays_soonest(
  trip: Journey,
  cleared: [Passage],
  stop: Int,
  ready: Moment,
  stage: [Passage],
) {
  spec start = trip.position + cleared.size

  require is_soonest(trip, cleared), is_next_stage(trip, cleared, stop, ready)
  require is_drive(trip, start, stop, stage)
  require every rival: [Passage] {
    if is_way(trip, start, stop, ready, rival) { stage[0].period.from <= rival[0].period.from }
  }

  claim is_soonest(trip, cleared + stage)

  prove every rival: [Passage] {
    if is_safe(trip, rival) and rival.size > cleared.size { keeps_up(cleared + stage, rival) }
  } by {
    theirs = rival[cleared.size..stop - trip.position]
    prove every i in 0..stage.size { stage[i].period.until <= theirs[i].period.until } by {
      keeps_its_lead(trip, start, stop, stage, theirs, i)
    }
  }
}
