// The log of one journey, and the state that its events add up to.
import ./dimensions { Dimensions }
import ./hours { Hours }
import ./period { Period }
import ./plan { Clearance, ClearanceId, Plan }
import ./route { LegId, Passage, PlaceId }

// What an approval says. Without `from` it starts as soon as it can, without `until` it lasts its
// whole lifetime, and without `dimensions` it's for the convoy as it was on the approval's date.
// Without `hours` it has those in the plan.
pub data Terms {
  from: Moment? = none,
  until: Moment? = none,
  dimensions: Dimensions? = none,
  hours: Hours? = none,
}

pub type Event =
  | approve(clearance: Text, terms: Terms)
  | trailer(Dimensions)
  | roadworks(leg: Text, period: Period)
  | delay(until: Moment)
  | reached(place: Text)

pub type EventError =
  | out_of_order
  | unknown_clearance(Text)
  | unknown_leg(Text)
  | unknown_place(Text)
  | not_ahead(Text)
  | permit_without_dimensions
  | misplaced_hours
  | survey_in_future
  | short_notice
  | empty_period
  | outlasts_lifetime
  | off_calendar

pub data Approval {
  clearance: ClearanceId,
  date: Moment,  // The time of its entry, or the start of its period if that's earlier.
  period: Period,
  limit: Dimensions,
  hours: Hours? = none,
}

pub data Trailer { fitted: Moment, convoy: Dimensions }
pub data Roadworks { leg: LegId, period: Period }

pub type Journey {
  pub readonly plan: Plan,
  pub readonly now: Moment,
  pub readonly convoy: Dimensions,
  pub readonly trailers: List<Trailer>,  // From the first, to the one that it has now.
  pub readonly position: PlaceId = 0,
  pub readonly held_until: Moment? = none,
  pub readonly approvals: List<Approval> = [],  // In the order that they were logged.
  pub readonly roadworks: List<Roadworks> = [],
}
  claim @position < @plan.route.places.size
  claim @trailers.last() is some(latest) and latest.convoy == @convoy and latest.fitted <= @now
  claim every approval in @approvals {
    approval.clearance < @plan.clearances.size and approval.period.is_on_calendar()
  }

  claim every works in @roadworks { works.period.from < works.period.until }

// The convoy starts at the route's first place, with no paperwork.
pub fn Journey.new(take plan: Plan, now: Moment, convoy: Dimensions) -> Journey {
  claim result.plan == plan and result.now == now and result.convoy == convoy
  claim result.trailers == [Trailer { fitted: now, convoy }]
  claim result.position == 0 and result.held_until is none
  claim result.approvals.is_empty() and result.roadworks.is_empty()

  Journey { plan, now, convoy, trailers: [Trailer { fitted: now, convoy }] }
}

// Whether the place has a bay that's long enough for the convoy as it is now.
pub fn Journey.convoy_fits(self, place: PlaceId) -> Bool {
  @plan.route.places[place].can_hold(@convoy)
}

// The soonest that the convoy can move.
pub fn Journey.ready(self) -> Moment {
  claim result >= @now and (if @held_until is some(until) { result >= until })
  claim result == @now or result == @held_until

  max(@now, @held_until else @now)
}

// The soonest that it can move on once it has driven these passages.
pub fn Journey.ready_after(self, passages: [Passage]) -> Moment {
  passages.last()?.period.until else @ready()
}

// Lets time pass with nothing to report.
pub fn Journey.advance(edit self, to: Moment) {
  claim fails == (to < old @now)
  claim identical(self, Journey { ..old self, now: if fails { old @now } else { to } })

  if to < @now { fail EventError.out_of_order }
  @now = to
}

// When an approval that's logged at `at` starts, and when it ends.
spec fn start_of(clearance: Clearance, terms: Terms, at: Moment) -> Moment {
  terms.from else (if clearance.kind == :notice { at + clearance.lead } else { at })
}

spec fn end_of(clearance: Clearance, terms: Terms, at: Moment) -> Moment {
  terms.until else (start_of(clearance, terms, at) + clearance.lifetime)
}

// `size` is that of the last trailer that was fitted by the date, or of the first if none was.
spec fn was_size_on(trailers: [Trailer], date: Moment, size: Dimensions) -> Bool {
  any i, trailer in trailers {
    trailer.convoy == size
      and (i == 0 or trailer.fitted <= date)
      and every later in trailers[i + 1..] { later.fitted > date }
  }
}

spec fn are_possible_terms(clearance: Clearance, terms: Terms, at: Moment) -> Bool {
  period = Period { from: start_of(clearance, terms, at), until: end_of(clearance, terms, at) }
  suits_kind = match clearance.kind {
    :survey => period.from <= at and terms.hours is none
    :permit => terms.dimensions is not none
    :escort => true
    :notice => period.from >= at + clearance.lead and terms.hours is none
  }

  suits_kind
    and period.from < period.until <= period.from + clearance.lifetime
    and period.is_on_calendar()
}

// The event names things that are in the plan, and could have happened.
spec fn is_possible(trip: Journey, at: Moment, event: Event) -> Bool {
  at >= trip.now and match event {
    :approve(name, terms) => any clearance in trip.plan.clearances {
      clearance.name == name and are_possible_terms(clearance, terms, at)
    }
    :roadworks(name, period) => period.from < period.until
      and any leg in trip.plan.route.legs { leg.name == name }
    :reached(name) => any id, place in trip.plan.route.places {
      place.name == name and id > trip.position
    }
    :trailer(_) | :delay(_) => true
  }
}

pub fn Journey.record(edit self, at: Moment, event: Event) {
  claim succeeds == is_possible(old self, at, event)
  claim if fails { identical(self, old self) }
  claim if succeeds { @plan == old @plan and @now == at }

  // No event changes an approval once it's logged, so a new trailer can't stretch a permit.
  claim (old @approvals).is_prefix_of(@approvals)
  claim if event is not :approve(_, _) { @approvals == old @approvals }

  // A permit is logged with exactly the dimensions that it states, a notice waits out its lead
  // time, and no approval outlasts its lifetime.
  claim if succeeds and event is :approve(name, terms) {
    @approvals.size == old @approvals.size + 1
      and @approvals.last() is some(added)
      and @plan.clearances.get(added.clearance) is some(clearance)
      and clearance.name == name
      and (clearance.kind != :permit or terms.dimensions == added.limit)
      and (clearance.kind != :notice or added.period.from >= at + clearance.lead)
      and added.period.until <= added.period.from + clearance.lifetime
  }

  // An approval of any kind keeps the dates, the hours and the size that it states.
  claim if succeeds and event is :approve(_, terms) {
    @approvals.last() is some(added)
      and added.period.from == start_of(@plan.clearances[added.clearance], terms, at)
      and added.period.until == end_of(@plan.clearances[added.clearance], terms, at)
      and added.date == min(at, added.period.from)
      and added.hours == (terms.hours else @plan.clearances[added.clearance].hours)
      and if terms.dimensions is some(stated) {
        added.limit == stated
      } else {
        was_size_on(old @trailers, added.date, added.limit)
      }
  }

  // A trailer, roadworks, a delay and progress are each recorded as given, and only by that event.
  claim if succeeds and event is :trailer(convoy) {
    @convoy == convoy and @trailers == old @trailers + [Trailer { fitted: at, convoy }]
  } else {
    @convoy == old @convoy and @trailers == old @trailers
  }

  claim if succeeds and event is :roadworks(name, period) {
    @roadworks.last() is some(added)
      and @roadworks == old @roadworks + [added]
      and @plan.route.legs.get(added.leg) is some(leg)
      and leg.name == name
      and added.period == period
  } else {
    @roadworks == old @roadworks
  }

  claim if succeeds and event is :reached(name) {
    @plan.route.places[@position].name == name and @held_until is none
  } else if succeeds and event is :delay(until) {
    @position == old @position and @held_until == until
  } else {
    @position == old @position and @held_until == old @held_until
  }

  if at < @now { fail EventError.out_of_order }

  match event {
    :approve(name, terms) => @approvals.push(@approval(name, terms, at))
    :trailer(convoy) => {
      @convoy = convoy
      @trailers.push(Trailer { fitted: at, convoy })
    }
    :roadworks(name, period) => {
      leg = @plan.route.find_leg(name) else fail EventError.unknown_leg(name)
      if period.until <= period.from { fail EventError.empty_period }
      @roadworks.push(Roadworks { leg, period })
    }
    :delay(until) => @held_until = until
    :reached(name) => {
      place = @plan.route.find_place(name) else fail EventError.unknown_place(name)
      if place <= @position { fail EventError.not_ahead(name) }
      @position = place
      @held_until = none
    }
  }

  @now = at
}

fn Journey.approval(self, name: Str, terms: Terms, at: Moment) -> Approval {
  id = @plan.find_clearance(name) else fail EventError.unknown_clearance(name)
  clearance = @plan.clearances[id]
  if clearance.kind == :permit and terms.dimensions is none {
    fail EventError.permit_without_dimensions
  }

  if terms.hours is not none and not clearance.kind.may_have_hours() {
    fail EventError.misplaced_hours
  }

  period = period_granted(clearance, terms, at)
  date = min(at, period.from)
  Approval {
    clearance: id,
    date,
    period,
    limit: terms.dimensions else @convoy_on(date),
    hours: terms.hours else clearance.hours,
  }
}

// Before the log begins, the convoy is taken to have had its first trailer.
fn Journey.convoy_on(self, date: Moment) -> Dimensions {
  @trailers[@trailers.find_last_where(each => each.fitted <= date) else 0].convoy
}

fn period_granted(clearance: Clearance, terms: Terms, at: Moment) -> Period {
  // A notice's lead time runs after it's logged. Any other's has passed by the time it's approved.
  soonest = if clearance.kind == :notice { at + clearance.lead } else { at }
  from = terms.from else soonest
  if clearance.kind == :notice and from < soonest { fail EventError.short_notice }
  if clearance.kind == :survey and from > at { fail EventError.survey_in_future }

  period = Period { from, until: terms.until else (from + clearance.lifetime) }
  if not period.is_on_calendar() { fail EventError.off_calendar }
  if period.until <= from { fail EventError.empty_period }
  if period.until > from + clearance.lifetime { fail EventError.outlasts_lifetime }
  period
}
