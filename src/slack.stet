// How late the convoy may leave, and still drive the legs that it's cleared onto.
import ./journey { Journey }
import ./period { Period, calendar_end }
import ./route { Passage }
import ./validity { wait_to_drive }

// Works back from the last of the cleared passages. Each has to be over while it's still allowed,
// and by the latest time that the next may start, so a wait between them soaks up a late start.
pub fn latest_start(trip: Journey, cleared: [Passage]) -> Moment {
  require not cleared.is_empty()

  var latest = calendar_end
  for passage in reverse cleared {
    latest = latest_finish(trip, passage, latest) - (passage.period.until - passage.period.from)
  }

  latest
}

// The passage, kept on its leg until a later time. If that's allowed, the leg stays open and in
// hours until then, and so does paperwork that's valid for the passage as it was.
fn stretched(passage: Passage, until: Moment) -> Passage {
  Passage { leg: passage.leg, period: Period { from: passage.period.from, until } }
}

// How far the passage can be stretched, up to `limit`. It's found by halving, so that validity
// stays the only judge of what's allowed.
fn latest_finish(trip: Journey, passage: Passage, limit: Moment) -> Moment {
  require wait_to_drive(trip, passage) == 0s, passage.period.until <= limit

  if wait_to_drive(trip, stretched(passage, limit)) == 0s { return limit }

  var allowed = passage.period.until, too_late = limit
  while too_late - allowed > 1us {
    middle = allowed + (too_late - allowed) / 2
    if wait_to_drive(trip, stretched(passage, middle)) == 0s {
      allowed = middle
    } else {
      too_late = middle
    }
  }

  allowed
}
