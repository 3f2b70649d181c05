// The road: a line of places, with a leg between each and the next.
import ./dimensions { Dimensions, Metres }
import ./hours { Hours }
import ./period { Period, PositiveDuration }

// Positions in a route's lists. Leg n runs from place n to place n + 1.
pub type PlaceId = Size
pub type LegId = Size

// `bay` is the length of the place's parking. A place that has none can only be driven through.
pub data Place { name: Text, bay: Metres? = none }
pub data Leg { name: Text, drive: PositiveDuration, hours: Hours? = none }

// One leg, and when the convoy is on it.
pub data Passage { leg: LegId, period: Period }

pub type Route { pub readonly places: List<Place>, pub readonly legs: List<Leg> }
  claim @places.size == @legs.size + 1

  // A name in the plan or the log can only mean one place, or one leg.
  claim @places.all_distinct(place => place.name) and @legs.all_distinct(leg => leg.name)

pub type RouteError = no_legs | wrong_place_count | repeated_place(Text) | repeated_leg(Text)

pub fn Route.new(take places: List<Place>, take legs: List<Leg>) -> Route {
  claim if succeeds { result.places == places and result.legs == legs }

  if legs.is_empty() { fail RouteError.no_legs }
  if places.size != legs.size + 1 { fail RouteError.wrong_place_count }

  var place_names = Set<Text>(), leg_names = Set<Text>()
  for place in places {
    if not place_names.add(place.name) { fail RouteError.repeated_place(place.name) }
  }

  for leg in legs {
    if not leg_names.add(leg.name) { fail RouteError.repeated_leg(leg.name) }
  }

  Route { places, legs }
}

pub fn Route.find_place(self, name: Str) -> PlaceId? {
  @places.find_where(place => place.name == name)
}

pub fn Route.find_leg(self, name: Str) -> LegId? { @legs.find_where(leg => leg.name == name) }

pub fn Place.can_hold(self, convoy: Dimensions) -> Bool {
  @bay is some(length) and convoy.length <= length
}

// Returns the first place after `start` where the convoy can stop.
pub fn Route.next_stop(self, start: PlaceId, convoy: Dimensions) -> PlaceId? {
  claim if result is some(stop) {
    start < stop < @places.size and @places[stop].can_hold(convoy)
  }

  claim every passed in start + 1..(result else @places.size) {
    not @places[passed].can_hold(convoy)
  }

  for place in start + 1..@places.size {
    if @places[place].can_hold(convoy) { return place }
  }

  none
}

// Returns the timetable for driving from `start` to `stop` without a halt.
pub fn Route.drive(self, start: PlaceId, stop: PlaceId, departure: Moment) -> List<Passage> {
  require start <= stop <= @legs.size
  claim result.size == stop - start
  claim every i, passage in result {
    passage.leg == start + i
      and passage.period.from == (if i == 0 { departure } else { result[i - 1].period.until })
      and passage.period.until == passage.period.from + @legs[start + i].drive
  }

  var passages = List<Passage>()
  for leg in start..stop {
    from = passages.last()?.period.until else departure
    passages.push(Passage { leg, period: Period { from, until: from + @legs[leg].drive } })
  }

  passages
}
