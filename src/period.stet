// Stretches of time.
import time

pub type PositiveDuration = Duration where it > 0s
pub type Wait = Duration where it >= 0s

pub data Period { from: Moment, until: Moment }

// Two periods that only touch don't overlap.
pub fn Period.overlaps(self, other: Period) -> Bool { @from < other.until and other.from < @until }

// Dates end with the year 9999. Paperwork has to end by then too, which keeps every cleared leg
// well short of the point where adding to a Moment stops being exact.
pub const calendar_end = Moment.from_ms(time.max_millis)

pub fn Period.is_on_calendar(self) -> Bool { @until <= calendar_end }

// The lesser of two times, where none stands for never.
pub fn least<T: Ordered + Plain>(one: T, other: T?) -> T { min(one, other else one) }
