import ./fixtures {
  approve, daily, fully_approved, hour, hours, of_length, paper, sample_plan, sample_route, start,
}
import ./journey { Terms }
import ./model { moment, ticks_to }
import ./outlook { Outlook }
import ./plan { Plan }
import ./route { Leg, Route }

fn latest(trip: Journey) -> Moment? { Outlook(trip).latest_departure(trip) }

// The four legs take eight hours, on a permit that lasts for a hundred.
fn on_one_permit(road: Route) -> Journey {
  var trip = start(Plan(road, [paper(:permit, "permit", "a b c d", lifetime: 100)]))
  approve(edit trip, "permit")
  trip
}

test "the last leg may finish just as its escort runs out" {
  var trip = fully_approved()
  expect latest(trip) == hour(4)
  trip.advance(hour(4))
  expect latest(trip) == hour(4)

  // Any later, and it's only cleared as far as the yard.
  trip.advance(hour(4) + 1us)
  expect latest(trip) == hour(6)
}

test "there's no latest departure unless the convoy is cleared, and fits where it is" {
  expect latest(start(sample_plan())) is none

  var trip = fully_approved()
  trip.record(hour(2), :reached(each("junction", "site")))
  expect latest(trip) is none

  var too_long = fully_approved()
  too_long.record(hour(4), :reached("layby"))
  expect latest(too_long) == hour(8)
  too_long.record(hour(4), :trailer(of_length(70.001)))
  expect not Outlook(too_long).cleared.is_empty() and latest(too_long) is none
}

test "a wait soaks up a late start for the legs after it, but not for those before" {
  var trip = start(sample_plan())
  approve(edit trip, "survey permit notice")
  approve(edit trip, "escort", from: 20)
  expect latest(trip) == hour(24)

  var short = start(Plan(sample_route(), [
    paper(:permit, "west", "a b", lifetime: 5),
    paper(:permit, "east", "c d"),
  ]))
  approve(edit short, "west")
  approve(edit short, "east", from: 20)
  expect latest(short) == hour(1)
}

test "a newer survey only lengthens a permit that rests on it" {
  var trip = start(Plan(sample_route(), [
    paper(:survey, "survey", "a", lifetime: 20),
    paper(:permit, "permit", "a b c d", needs: "survey"),
  ]))
  approve(edit trip, "survey permit")
  trip.advance(hour(5))
  approve(edit trip, "survey")
  approve(edit trip, "permit", from: 4)
  expect latest(trip) == hour(12)
  approve(edit trip, "permit")
  expect latest(trip) == hour(17)
}

test "a late start doesn't run into roadworks, even if they're over before the permit is" {
  var trip = on_one_permit(sample_route())
  trip.record(hour(0), :roadworks("d", hours(1, 6)))
  trip.record(hour(0), :roadworks("a", hours(94, 99)))
  expect latest(trip) == hour(92)
  trip.record(hour(0), :roadworks("b", hours(10, 11)))
  expect latest(trip) == hour(6)
}

test "a late start doesn't run past a leg's hours, even if they open again" {
  road = sample_route()
  legs =
    road.legs.map(leg => Leg { ..leg, hours: if leg.name == "b" { daily(0, 7) } else { none } })
  expect latest(on_one_permit(Route(road.places, legs))) == hour(3)
}

test "an approval only counts within its own hours, and if they cover the drive as shown" {
  var trip = start(Plan(sample_route(), [paper(:permit, "permit", "a b c d")]))
  approve(edit trip, "permit", during: daily(0, 10))
  approve(edit trip, "permit", during: daily(7, 16))
  expect latest(trip) == hour(2)

  // One that runs out far sooner now gives the most time.
  trip.record(hour(0), :approve("permit", Terms { until: hour(13), dimensions: of_length(70) }))
  expect latest(trip) == hour(5)
}

test "an approval bridges another's closed hours if both cover the drive as shown, even for centuries" {
  var trip = start(Plan(sample_route(), [
    paper(:escort, "escort", "a", lifetime: 24 * 100_000),
    paper(:permit, "permit", "b c d", lifetime: 24 * 200_000),
  ]))
  approve(edit trip, "permit")
  approve(edit trip, "escort", during: daily(0, 12))

  // If their hours only touch, a drive across the seam would have neither.
  approve(edit trip, "escort", during: daily(12, 14))
  expect latest(trip) == hour(10)

  approve(edit trip, "escort", from: -24 * 50_000, during: daily(10, 16))
  expect latest(trip) == hour(24 * 50_000 + 10)
}

test "a prerequisite's hours don't bind the legs that it doesn't list" {
  var trip = start(Plan(sample_route(), [
    paper(:permit, "permit", "a", during: daily(0, 5)),
    paper(:escort, "escort", "b c d", needs: "permit"),
  ]))
  approve(edit trip, "permit escort")
  expect latest(trip) == hour(3)
}

test "the time is exact, up to the end of the calendar" {
  var trip =
    start(Plan(sample_route(), [paper(:escort, "escort", "a b c d", lifetime: 99_000_000)]))
  until = each(hour(8), hour(8) + 1us, calendar_end - 1us, calendar_end)
  trip.record(hour(0), :approve("escort", Terms { until }))
  expect latest(trip) == until - 8h
}

fn entries(view: Outlook) -> List<Int> { view.cleared.map(each => ticks_to(each.period.from)) }

test "the latest departure is the model's" {
  has_hours = each(false, true)
  var by_paperwork = 0, by_road = 0, no_spare = 0, after_wait = 0
  for seed in 0..8000 {
    world = model.random_world(u64(seed), has_hours)
    trip = world.journey()
    shown = entries(Outlook(trip))
    expected = world.latest_departure(shown)
    expect (seed, latest(trip)) == (seed, expected.map(moment))

    time = expected else continue
    if time == world.latest_departure(shown, heeds_road: false) {
      by_paperwork += 1
    } else {
      by_road += 1
    }

    if time == shown[0] { no_spare += 1 }
    if world.put_back(shown, time) != shown.map(entry => entry + time - shown[0]) {
      after_wait += 1
    }
  }

  // The comparison shows little unless each kind of answer is common.
  expect by_paperwork > 500 and by_road > 50 and no_spare > 50 and after_wait > 50
}

test "a driver who rings in with any delay up to the latest departure is still cleared as far" {
  has_hours = each(false, true)
  for seed in 0..2000 {
    world = model.random_world(u64(seed), has_hours)
    var trip = world.journey()
    last = latest(trip) else continue
    shown = entries(Outlook(trip))
    for departure in shown[0]..=ticks_to(last) {
      for i, entry in world.put_back(shown, departure) {
        expect (seed, world.may_enter(world.position + i, entry)) == (seed, true)
      }

      trip.record(trip.now, :delay(moment(departure)))
      late = entries(Outlook(trip))
      expect (seed, late.first(), late.size >= shown.size) == (seed, departure, true)
    }
  }
}
