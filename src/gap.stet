// Where paperwork falls short. A clearance's gap is the passages that need it, and that it doesn't
// hold for.
import ./journey { Approval, Journey }
import ./period { Wait }
import ./route { Passage, PlaceId }
import ./validity { Standing, covers, is_valid, standing }

// Whether the clearance is valid for each of the passages that needs it. As far as `end`, it has to
// cover their hours too.
pub spec fn holds(
  trip: Journey,
  approvals: [Approval],
  id: Int,
  passages: [Passage],
  end: PlaceId,
) -> Bool {
  every passage in passages {
    if trip.plan.needs(passage.leg, id) {
      is_valid(trip, approvals, id, passage)
        and (passage.leg >= end or covers(trip, approvals, id, passage, passage.period))
    }
  }
}

// A passage that a clearance doesn't hold for, and the least wait that could change that.
pub data Lack { passage: Passage, wait: Wait? }
pub type Gap = List<Lack>

// Returns each clearance's gap. Hours are ignored past `end`.
pub fn uncovered(
  trip: Journey,
  approvals: [Approval],
  passages: [Passage],
  end: PlaceId,
) -> List<Gap> {
  claim result.size == trip.plan.clearances.size
  claim every id, gap in result { gap.is_empty() == holds(trip, approvals, id, passages, end) }

  claim every passage in passages {
    every id, gap in result {
      if trip.plan.needs(passage.leg, id) and passage.leg < end {
        covers(trip, approvals, id, passage, passage.period)
          or any lack in gap { lack.passage == passage and lack.wait != 0s }
      }
    }
  }

  var gaps = List.filled(trip.plan.clearances.size, List<Lack>())
  for at, passage in passages {
    // The gaps are right for the passages so far.
    invariant every id, gap in gaps {
      gap.is_empty() == holds(trip, approvals, id, passages[..at], end)
    }

    needed = trip.plan.needed_on(passage.leg)
    Standing { since, waits } = standing(trip, approvals, passage, needed)
    for id, is_needed in needed {
      if is_needed and (since[id] is none or (waits[id] != 0s and passage.leg < end)) {
        gaps[id].push(Lack { passage, wait: waits[id] })
      }
    }
  }

  gaps
}
