import ./dimensions { Thousandths }
import ./fixtures { daily, hour, hours, of_length, sample_plan, start }

fn approved(name: Str, terms: Terms) -> Approval {
  var trip = start(sample_plan())
  trip.record(hour(10), :approve(name, terms))
  trip.approvals[0]
}

test "an approval lasts its lifetime, for the convoy as it was, unless it says otherwise" {
  expect approved("survey", Terms {})
    == Approval { clearance: 0, date: hour(10), period: hours(10, 210), limit: of_length(70) }
  expect approved("survey", Terms { from: hour(4) }).period == hours(4, 204)
  expect approved("escort", Terms { from: hour(30), until: hour(35) }).period == hours(30, 35)
}

type Hour = Int where 0 <= it <= 5
type Length = Int where 60 <= it <= 90

// What an approval with no size covers, if it's logged at the end of the hour `logged`.
fn size_covered(name: Str, date: Hour, logged: Int, trailers: [(Hour, Length)]) -> Dimensions {
  var trip = start(sample_plan())
  for (fitted, length) in trailers.filter(each => each.0 <= logged).sorted_by(each => each.0) {
    trip.record(hour(fitted), :trailer(of_length(Thousandths.units(length * 1000))))
  }

  trip.record(hour(logged), :approve(name, Terms { from: hour(date) }))
  trip.approvals[0].limit
}

test "however late a paper is logged, it covers what it would have on its date" (
  trailers: List<(Hour, Length)>,
  date: Hour,
  lateness: Hour,
) {
  name = each("survey", "escort")
  expect size_covered(name, date, date + lateness, trailers)
    == size_covered(name, date, date, trailers)
}

test "an approval of any kind ends when it says that it does" {
  name = each("survey", "permit", "escort", "notice")
  terms = Terms { until: hour(15), dimensions: of_length(65) }
  expect approved(name, terms).period.until == hour(15)
  expect approved(name, terms).limit == of_length(65)
}

test "a notice only counts once its lead time has run" {
  expect approved("notice", Terms {}).period == hours(13, 63)
  expect approved("notice", Terms { from: hour(13) }).period == hours(13, 63)
  expect approved("notice", Terms { from: hour(12) }) fails :short_notice
}

test "a permit has to state its dimensions" {
  expect approved("permit", Terms {}) fails :permit_without_dimensions
  expect approved("permit", Terms { dimensions: of_length(65) }).limit == of_length(65)
}

test "only a permit or an escort may state hours" {
  terms = Terms { dimensions: of_length(70), hours: daily(22, 7) }
  expect approved(each("permit", "escort"), terms).hours == daily(22, 7)
  expect approved(each("survey", "notice"), terms) fails EventError.misplaced_hours
}

test "terms that can't be right are refused" {
  expect approved("visa", Terms {}) fails :unknown_clearance("visa")
  expect approved("survey", Terms { from: hour(11) }) fails :survey_in_future
  expect approved("escort", Terms { until: hour(10) }) fails :empty_period
  expect approved("escort", Terms { until: hour(23) }) fails :outlasts_lifetime
  expect approved("escort", Terms { from: hour(1_000_000_000) }) fails :off_calendar
}

test "the latest delay holds the convoy until it ends, or the convoy moves" {
  var trip = start(sample_plan())
  trip.record(hour(1), :delay(hour(30)))
  trip.record(hour(2), :delay(hour(20)))
  expect trip.ready() == hour(20)
  trip.advance(hour(21))
  expect trip.ready() == hour(21)
  trip.record(hour(22), :delay(hour(40)))
  trip.record(hour(25), :reached("layby"))
  expect trip.ready() == hour(25) and trip.position == 2
}

test "neither time nor the convoy goes backward" {
  var trip = start(sample_plan())
  trip.record(hour(5), :reached("layby"))
  expect trip.record(hour(4), :reached("yard")) fails :out_of_order
  expect trip.advance(hour(4)) fails :out_of_order
  expect trip.record(hour(6), :reached("layby")) fails :not_ahead("layby")
  expect trip.record(hour(6), :reached("moon")) fails :unknown_place("moon")
}

test "roadworks need a known leg, and have to end after they begin" {
  var trip = start(sample_plan())
  expect trip.record(hour(0), :roadworks("e", hours(1, 2))) fails :unknown_leg("e")
  expect trip.record(hour(0), :roadworks("a", hours(2, 2))) fails :empty_period
}
