import ./fixtures {
  approve, daily, fully_approved, hour, hours, of_length, paper, sample_plan, sample_route, start,
}
import ./journey { Terms }
import ./outlook { Outlook }
import ./plan { Plan }
import ./route { Leg, Route }

fn latest(trip: Journey) -> Moment? { Outlook(trip).latest_departure(trip) }

// The four legs take eight hours, on a permit that lasts for a hundred.
fn on_one_permit(road: Route) -> Journey {
  var trip = start(Plan(road, [paper(:permit, "permit", "a b c d", lifetime: 100)]))
  approve(edit trip, "permit")
  trip
}

test "the last leg may finish just as its escort runs out" {
  var trip = fully_approved()
  expect latest(trip) == hour(4)
  trip.advance(hour(4))
  expect latest(trip) == hour(4)

  // Any later, and it's only cleared as far as the yard.
  trip.advance(hour(4) + 1us)
  expect latest(trip) == hour(6)
}

test "there's no latest departure unless the convoy is cleared, and fits where it is" {
  expect latest(start(sample_plan())) is none

  var trip = fully_approved()
  trip.record(hour(2), :reached(each("junction", "site")))
  expect latest(trip) is none

  var too_long = fully_approved()
  too_long.record(hour(4), :reached("layby"))
  expect latest(too_long) == hour(8)
  too_long.record(hour(4), :trailer(of_length(70.001)))
  expect not Outlook(too_long).cleared.is_empty() and latest(too_long) is none
}

test "a wait soaks up a late start for the legs after it, but not for those before" {
  var trip = start(sample_plan())
  approve(edit trip, "survey permit notice")
  approve(edit trip, "escort", from: 20)
  expect latest(trip) == hour(24)

  var short = start(Plan(sample_route(), [
    paper(:permit, "west", "a b", lifetime: 5),
    paper(:permit, "east", "c d"),
  ]))
  approve(edit short, "west")
  approve(edit short, "east", from: 20)
  expect latest(short) == hour(1)
}

test "a newer survey only lengthens a permit that rests on it" {
  var trip = start(Plan(sample_route(), [
    paper(:survey, "survey", "a", lifetime: 20),
    paper(:permit, "permit", "a b c d", needs: "survey"),
  ]))
  approve(edit trip, "survey permit")
  trip.advance(hour(5))
  approve(edit trip, "survey")
  approve(edit trip, "permit", from: 4)
  expect latest(trip) == hour(12)
  approve(edit trip, "permit")
  expect latest(trip) == hour(17)
}

test "a late start doesn't run into roadworks, even if they're over before the permit is" {
  var trip = on_one_permit(sample_route())
  trip.record(hour(0), :roadworks("d", hours(1, 6)))
  trip.record(hour(0), :roadworks("a", hours(94, 99)))
  expect latest(trip) == hour(92)
  trip.record(hour(0), :roadworks("b", hours(10, 11)))
  expect latest(trip) == hour(6)
}

test "a late start doesn't run past a leg's hours, even if they open again" {
  road = sample_route()
  legs =
    road.legs.map(leg => Leg { ..leg, hours: if leg.name == "b" { daily(0, 7) } else { none } })
  expect latest(on_one_permit(Route(road.places, legs))) == hour(3)
}

test "an approval only counts within its own hours, and if they cover the drive as shown" {
  var trip = start(Plan(sample_route(), [paper(:permit, "permit", "a b c d")]))
  approve(edit trip, "permit", during: daily(0, 10))
  approve(edit trip, "permit", during: daily(7, 16))
  expect latest(trip) == hour(2)

  // One that runs out far sooner now gives the most time.
  trip.record(hour(0), :approve("permit", Terms { until: hour(13), dimensions: of_length(70) }))
  expect latest(trip) == hour(5)
}

test "a prerequisite's hours don't bind the legs that it doesn't list" {
  var trip = start(Plan(sample_route(), [
    paper(:permit, "permit", "a", during: daily(0, 5)),
    paper(:escort, "escort", "b c d", needs: "permit"),
  ]))
  approve(edit trip, "permit escort")
  expect latest(trip) == hour(3)
}

test "the time is exact, up to the end of the calendar" {
  var trip =
    start(Plan(sample_route(), [paper(:escort, "escort", "a b c d", lifetime: 99_000_000)]))
  until = each(hour(8), hour(8) + 1us, calendar_end - 1us, calendar_end)
  trip.record(hour(0), :approve("escort", Terms { until }))
  expect latest(trip) == until - 8h
}
