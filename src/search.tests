import ./fixtures {
  approve, daily, fully_approved, hour, hours, paper, sample_plan, sample_route, start,
}
import ./journey { Terms }
import ./model
import ./period { calendar_end }

// The run's applications, each with the hour to apply, and then the hour that it leaves.
fn outline(trip: Journey, from: PlaceId, stop: PlaceId) -> Text {
  run = best_run(trip, [], from, stop, trip.ready())
  steps = run.applications.map(
    each => "{trip.plan.clearances[each.clearance].name} {(each.apply - hour(0)) / 1h}, "
  )
  "{steps.join("")}leave {(run.passages[0].period.from - hour(0)) / 1h}"
}

test "lead times add up along a chain, and run side by side otherwise" {
  expect outline(start(sample_plan()), 0, 2) == "survey 0, permit 10, leave 30"
  expect outline(start(sample_plan()), 3, 4)
    == "survey 0, permit 10, escort 30, notice 30, leave 35"
}

test "an application waits for the slower of two prerequisites" {
  trip = start(Plan(sample_route(), [
    paper(:escort, "escort", "a b c d", lead: 1, needs: each("quick slow", "slow quick")),
    paper(:permit, "quick", "a", lead: 5),
    paper(:permit, "slow", "a", lead: 20),
  ]))
  expect outline(trip, 0, 2).ends_with(" 0, escort 20, leave 21")
}

test "paperwork that expires during the wait for a renewal is renewed too" {
  var trip = fully_approved()
  trip.advance(hour(93))
  expect outline(trip, 2, 3) == "escort 93, leave 98"
  trip.advance(hour(94))
  expect outline(trip, 2, 3) == "permit 94, escort 114, leave 119"
}

test "a survey is redone once the roadworks are over, and all is granted before the convoy leaves" {
  var trip = fully_approved()
  trip.record(hour(0), :roadworks("b", hours(1, 50)))
  expect outline(trip, 0, 2) == "survey 40, permit 50, leave 70"
}

test "a run reaches a leg just as it reopens, and a survey of another leg doesn't wait for that" {
  var trip = start(Plan(sample_route(), [
    paper(:survey, "survey", "a", lead: 1),
    paper(:permit, "permit", "a b c d", lead: 5, needs: "survey"),
  ]))
  trip.record(hour(0), :roadworks("b", hours(7, 50)))
  expect outline(trip, 0, 2) == "survey 42, permit 43, leave 48"
}

test "a booking that starts later is waited for, and not made again" {
  var trip = start(sample_plan())
  approve(edit trip, "survey permit")
  approve(edit trip, "escort", from: 40)
  expect outline(trip, 3, 4) == "notice 0, leave 40"
}

test "after a long delay, the survey is left late enough to last" {
  var trip = fully_approved()
  trip.record(hour(0), :delay(hour(1000)))
  expect outline(trip, 0, 2) == "survey 965, permit 975, leave 1000"
}

test "a survey leaves time for a later run's permit, even one that's already held" {
  var trip = start(Plan(sample_route(), [
    paper(:survey, "survey", "a b c d"),
    paper(:permit, "permit", "d", lead: 50, needs: "survey"),
  ]))
  approve(edit trip, "survey permit")
  trip.record(hour(0), :roadworks("a", hours(0, 10)))
  trip.record(hour(0), :delay(hour(100)))
  expect outline(trip, 0, 2) == "survey 50, leave 100"
}

test "a survey has to last for its permit's lead time and the drive" {
  permit = paper(:permit, "permit", "a b c d", lead: 20, needs: "survey")
  enough = Plan(sample_route(), [paper(:survey, "survey", "a", lifetime: 24), permit])
  too_short = Plan(sample_route(), [paper(:survey, "survey", "a", lifetime: 23), permit])
  expect outline(start(enough), 0, 2) == "survey 0, permit 0, leave 20"
  expect outline(start(too_short), 0, 2) fails :too_short_lived(0)
}

test "a lead time that runs off the calendar is an obstacle" {
  slow = Plan(sample_route(), [paper(:permit, "permit", "a b c d", lead: 300_000_000)])
  expect outline(start(slow), 0, 2) fails :off_calendar
}

test "a run is still found if only a booking for all of it would end on the calendar" {
  lifetime = (calendar_end - hour(9)) / 1h
  var trip = start(Plan(sample_route(), [
    paper(:escort, "escort", "a b c d", lifetime: lifetime, during: daily(9, 12)),
  ]))
  trip.record(hour(8), :approve("escort", Terms { until: hour(10), hours: daily(8, 2) }))

  // Leaving at 8 would take a new booking from 10, for the second leg alone.
  expect outline(trip, 0, 2) == "escort 8, leave 9"
}

test "a booking's own hours are still waited for after a lead time of many weeks" {
  var trip = start(Plan(sample_route(), [
    paper(:permit, "permit", "a b c d", lead: 24 * 30),
    paper(:escort, "escort", "a b"),
  ]))
  approve(edit trip, "escort", during: daily(6, 4))
  expect outline(trip, 0, 2) == "permit 0, leave {24 * 30 + 6}"
}

test "bookings whose hours never meet are renewed as soon as one can be, even centuries on" {
  var trip = start(Plan(sample_route(), [
    paper(:escort, "day", "a b c d", lifetime: 30_000_000, lead: 20_000_000),
    paper(:escort, "night", "a b c d", lifetime: 30_000_000, lead: 12_000_000),
  ]))
  approve(edit trip, "day", during: daily(6, 12))
  approve(edit trip, "night", during: daily(18, 12))
  expect outline(trip, 0, 2) == "night 0, leave 12000006"
}

test "an application waits for a prerequisite that's only renewed for its hours" {
  var trip = start(sample_plan())
  approve(edit trip, "survey")
  approve(edit trip, "permit", during: daily(6, 1))
  expect outline(trip, 2, 3) == "permit 0, escort 20, leave 25"
}

test "of all the times that a run could leave a bay, it takes the first with the fewest renewals" {
  has_hours = each(false, true)
  var saved_by_waiting = 0
  for seed in 0..2000 {
    var world = model.random_world(u64(seed), has_hours)
    legs_left = world.drives.size - world.position
    if legs_left == 0 { continue }
    world.bays[world.position] = 3
    stop = world.position + 1 + seed % legs_left

    // Some lead times are longer than the week that the search looks at. A notice keeps its own,
    // since the dates in the log were chosen to suit it.
    edit slow = world.papers[seed % world.papers.size]
    if seed % 7 < 3 and slow.kind != :notice { slow.lead += seed % 199 }

    times = List.filled_by(2 * model.horizon, wait => world.ready() + wait)
    ways = times.filter_map(time => world.renewals_for(stop, time).map(count => (count, time)))
    trip = world.journey()
    run = best_run(trip, [], world.position, stop, trip.ready()) catch _ {
      expect (seed, ways.size) == (seed, 0)
      continue
    }

    expect (seed, ways.min()) == (seed, (run.applications.size, model.ticks_to(run.departure())))
    if ways.min() != ways.first() { saved_by_waiting += 1 }
  }

  expect saved_by_waiting > 100
}

test "paperwork that no leg from a run's start on needs has no bearing on the run" {
  has_hours = each(false, true)
  var with_survey = 0
  for seed in 0..5000 {
    var world = model.random_world(u64(seed), has_hours)
    from = seed % world.drives.size
    ahead = List.filled_by(world.drives.size - from, i => from + i)
    expected = dates(world, from) catch _ { continue }

    for id, rules in copy world.papers {
      if ahead.any(leg => world.is_needed(id, leg)) { continue }
      world.papers[id].needs = []
      if rules.needs.any(need => world.papers[need].kind == :survey and expected.1.has(need)) {
        with_survey += 1
      }
    }

    expect (seed, dates(world, from)) == (seed, expected)
  }

  expect with_survey > 50
}

// When a run over one leg leaves, and when each paper is applied for.
fn dates(world: model.World, leg: Int) -> (Moment, Map<Int, Moment>) {
  trip = world.journey()
  run = best_run(trip, [], leg, leg + 1, trip.ready())
  applied = Map.of(run.applications, each => (model.paper_of(trip, each.clearance), each.apply))
  (run.departure(), applied)
}
