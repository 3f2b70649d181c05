// Stretches of time.

pub type PositiveDuration = Duration where it > 0s

pub data Period { from: Moment, until: Moment }

pub fn Period.contains(self, other: Period) -> Bool {
  @from <= other.from and other.until <= @until
}

// Two periods that only touch don't overlap.
pub fn Period.overlaps(self, other: Period) -> Bool { @from < other.until and other.from < @until }
