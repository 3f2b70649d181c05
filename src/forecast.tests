import ./fixtures {
  approve, fully_approved, hour, hours, of_length, paper, sample_plan, sample_route, start,
}
import ./following { after_following, applications_of, can_drive, from_here, of_each_kind, outline }
import ./model { moment, paper_of, tick, ticks_to }
import ./plan { Plan }
import ./reach { cleared_passages }

test "later runs use the paperwork that earlier ones obtained" {
  expect outline(start(sample_plan()))
    == ["0-2 at 30 [survey permit]", "2-3 at 35 [escort]", "3-4 at 37 [notice]"]
}

test "a permit isn't renewed twice because its survey is about to expire" {
  var trip = start(Plan(sample_route(), [
    paper(:survey, "survey", "a b c d", lifetime: 100, lead: 10),
    paper(:permit, "permit", "a b c d", lead: 20, needs: "survey"),
  ]))
  approve(edit trip, "survey")
  trip.advance(hour(75))
  expect outline(trip) == ["0-2 at 95 [permit]", "2-3 at 105 [survey]", "3-4 at 107 []"]
}

test "runs are joined if the first one's permit would come too soon to rest on the new survey" {
  var trip = start(Plan(sample_route(), [
    paper(:survey, "survey", "a b c d", lifetime: 100, lead: 21),
    paper(:permit, "permit", "a b c d", lead: 20, needs: "survey"),
  ]))
  approve(edit trip, "survey")
  trip.advance(hour(75))
  expect outline(trip) == ["0-3 at 116 [survey permit]", "3-4 at 122 []"]
}

test "a survey that's good for an early permit is only redone for the later run that needs it" {
  var trip = start(Plan(sample_route(), [
    paper(:survey, "survey", "a b c d", lead: 1),
    paper(:permit, "permit", "a b", lead: 2, needs: "survey"),
  ]))
  approve(edit trip, "survey")
  trip.record(hour(0), :roadworks("d", hours(1, 20)))
  expect outline(trip) == ["0-2 at 2 [permit]", "2-3 at 6 []", "3-4 at 20 [survey]"]
}

test "an escort is booked again if one booking can't last" {
  trip = start(Plan(sample_route(), [paper(:escort, "escort", "a b c d", lifetime: 5, lead: 1)]))
  expect outline(trip) == ["0-2 at 1 [escort]", "2-3 at 5 [escort]", "3-4 at 7 []"]
}

test "runs aren't joined at the cost of a good permit, unless that saves an application" {
  var trip = start(Plan(sample_route(), [
    paper(:permit, "west", "a b", lifetime: 10),
    paper(:permit, "east", "c d", lead: 20),
    paper(:escort, "escort", "a b c d", lifetime: 10, lead: 1),
  ]))
  approve(edit trip, "west")
  expect outline(trip) == ["0-2 at 1 [escort]", "2-3 at 20 [east escort]", "3-4 at 22 []"]
}

test "a convoy isn't left at a junction so that one booking can do for two runs" {
  var trip = start(Plan(sample_route(), [
    paper(:escort, "escort", "a b c d", lifetime: 12, lead: 1),
    paper(:permit, "bridge", "c", lead: 240),
  ]))
  trip.record(hour(0), :reached("junction"))
  expect outline(trip) == ["1-2 at 1 [escort]", "2-3 at 240 [escort bridge]", "3-4 at 242 []"]
}

test "a convoy isn't left at a junction until an old booking starts" {
  var trip = start(Plan(sample_route(), [
    paper(:escort, "escort", "a b", lifetime: 12, lead: 1),
    paper(:permit, "permit", "a b c d", lead: 2),
  ]))
  approve(edit trip, "escort", from: 480)
  trip.record(hour(0), :reached("junction"))
  expect outline(trip) == ["1-2 at 2 [escort permit]", "2-3 at 4 []", "3-4 at 6 []"]
}

test "runs from a junction are still joined if the convoy leaves no later" {
  var trip = start(Plan(sample_route(), [
    paper(:survey, "survey", "a b c d", lifetime: 60),
    paper(:permit, "permit", "b c", needs: "survey"),
    paper(:notice, "notice", "d", lead: 58, needs: "survey"),
  ]))
  trip.record(hour(0), :reached("junction"))
  trip.record(hour(0), :delay(hour(100)))
  expect outline(trip) == ["1-3 at 100 [survey permit]", "3-4 at 104 [survey notice]"]
}

// Apart, the first two runs each book the escort, but the second booking is listed under the third
// run. So only the first draft sees that they repeat it, and without its join there'd be five
// applications.
test "the first draft makes a join that trimming would hide from the search" {
  var trip = start(Plan(sample_route(), [
    paper(:permit, "permit", "c", lifetime: 14, lead: 10),
    paper(:escort, "escort", "a b c d", lifetime: 12, lead: 10, needs: "permit"),
    paper(:survey, "survey", "a d", lifetime: 2, lead: 10),
  ]))
  approve(edit trip, "permit")
  expect outline(trip) == ["0-3 at 20 [permit escort survey]", "3-4 at 26 [survey]"]
}

test "no paperwork helps if there's nowhere long enough to stop" {
  var trip = fully_approved()
  trip.record(hour(0), :trailer(of_length(101)))
  expect from_here(trip) == Forecast { runs: [], obstacle: :nowhere_to_stop }
}

test "by the model's rules, each run can be driven on what has been granted when it leaves" {
  has_hours = each(false, true)
  var finished = 0
  for seed in 0..5000 {
    world = model.random_world(u64(seed), has_hours)
    trip = world.journey()
    planned = from_here(trip)
    applications = applications_of(planned.runs)
    for each in applications {
      rules = world.papers[paper_of(trip, each.clearance)]
      expect each.apply >= moment(world.now) and each.granted == each.apply + rules.lead * tick
      expect each.period.from >= each.granted
        and each.period.until <= each.period.from + rules.lifetime * tick
    }

    var place = world.position, time = world.ready()
    for next in planned.runs {
      granted = applications.filter(each => each.granted <= next.departure())
      renewed = after_following(world, trip, granted)

      expect next.start == place and ticks_to(next.departure()) >= time
      time = ticks_to(next.departure())
      for leg in next.start..next.stop {
        expect (seed, renewed.may_enter(leg, time)) == (seed, true)
        time += world.drives[leg]
      }

      place = next.stop
      expect world.fits(place)
    }

    expect (planned.obstacle is none) == (place == world.drives.size)
    if planned.obstacle is none and applications.size > 1 { finished += 1 }
  }

  expect finished > 500
}

// This is stricter than the rule, which is that dates aren't worked out again when an application
// is left out. A run that loses all of its applications can leave later than it needs to, as a test
// in trim.tests shows. None of these seeds has such a run, but other seeds do.
test "if waiting is enough for a run, it applies for nothing, and leaves as soon as it can" {
  has_hours = each(false, true)
  var waited = 0
  for seed in 0..5000 {
    logged = model.random_world(u64(seed), has_hours)
    trip = logged.journey()
    runs = from_here(trip).runs
    var ready = logged.ready()
    for at, next in runs {
      world = after_following(logged, trip, applications_of(runs[..at]))
      times = List.filled_by(model.horizon, wait => ready + wait)
      soonest = times.first_where(time => can_drive(world, next, time))

      // Where the convoy doesn't fit, waiting is only enough if renewals would be no quicker.
      is_enough = soonest is not none
        and (world.fits(next.start) or soonest == world.soonest_way_out(next.stop))
      expect (seed, next.applications.is_empty()) == (seed, is_enough)
      if is_enough and soonest is some(time) {
        expect (seed, next.departure()) == (seed, moment(time))
        if time > ready { waited += 1 }
      }

      ready = ticks_to(next.arrival())
    }
  }

  expect waited > 500
}

test "a convoy that stands where it doesn't fit is forecast to leave as soon as any renewals allow" {
  has_hours = each(false, true)
  var with_renewals = 0
  for seed in 0..5000 {
    var world = model.random_world(u64(seed), has_hours)
    world.bays[world.position] = 0
    ahead = world.bays[world.position..].find_where(bay => bay >= world.bulk[0]) else continue
    soonest = world.soonest_way_out(world.position + ahead)

    runs = from_here(world.journey()).runs
    expect (seed, runs.first().map(each => ticks_to(each.departure()))) == (seed, soonest)
    if runs.first() is some(first) and first.applications.size > 0 { with_renewals += 1 }
  }

  expect with_renewals > 1000
}

test "a planner who logs the forecast as it happens is cleared for each run in turn" {
  has_hours = each(false, true)
  for seed in 0..2000 {
    world = model.random_world(u64(seed), has_hours)
    trip = world.journey()
    runs = from_here(trip).runs
    for next in runs {
      so_far = after_following(world, trip, applications_of(runs), runs, until: next.departure())
      cleared = cleared_passages(so_far.journey())
      expect (seed, cleared.first_items(next.passages.size) == next.passages) == (seed, true)
    }
  }
}

test "with long lifetimes and room at the end, there's always a whole forecast" (seed: u64) {
  var world = model.random_world(seed)
  for edit each in world.papers { each.lifetime += 50 }
  world.bays[world.drives.size] = 3
  expect from_here(world.journey()).obstacle is none
}

// The rest of this file tests the choice of halts, against other forecasts that it plans and ranks
// by itself.

// A forecast's runs that go to each of these places in turn, and then a stop at a time. Where one
// can't be driven without a halt, the convoy goes to the next bay and tries again.
fn by_way_of(world: model.World, trip: Journey, halts: [Int]) -> List<Run> {
  var runs = List<Run>()
  loop {
    from = runs.last()?.stop else trip.position
    ready = runs.last()?.arrival() else trip.ready()
    bay = from + 1 + (world.bays[from + 1..].find_where(each => each >= world.bulk[0]) else break)
    tries = [halts.first_where(each => each > from) else bay, bay]
    found = tries.filter_map(stop => some(best_run(trip, runs, from, stop, ready) catch _ {
      return none
    }))

    runs.push(found.first() else break)
  }

  trimmed(trip, runs)
}

fn halts_of(runs: [Run]) -> List<Int> { runs.map(each => Int(each.stop)) }

fn beats(one: [Run], other: [Run]) -> Bool {
  (end, other_end) = (one.last()?.stop else 0, other.last()?.stop else 0)
  end > other_end or (end == other_end and applications_of(one).size < applications_of(other).size)
}

test "a forecast only drives past a bay if that gets it farther, or saves an application in all" {
  var passed = 0
  for seed in 0..5000 {
    for world in of_each_kind(seed) {
      trip = world.journey()
      runs = from_here(trip).runs
      for at, joined in runs {
        bays = joined.passages[1..].map(each => Int(each.leg)).filter(place => world.fits(place))
        if bays.is_empty() { continue }

        expect (seed, beats(runs, by_way_of(world, trip, []))) == (seed, true)
        for added in bays.map(bay => List.filled(1, bay)) + [bays] {
          for later in [halts_of(runs[at..]), halts_of(runs[at..=at])] {
            apart = by_way_of(world, trip, halts_of(runs[..at]) + added + later)
            expect (seed, beats(runs, apart)) == (seed, true)
          }
        }

        passed += bays.size
      }
    }
  }

  expect passed > 1000
}

test "no two runs that apply for the same thing would be better joined" {
  var refused = 0
  for seed in 0..8000 {
    for world in of_each_kind(seed) {
      trip = world.journey()
      runs = from_here(trip).runs
      for last, next in runs {
        again = next.applications.map(each => each.clearance)
        for first, earlier in runs[..last] {
          if not earlier.applications.any(each => again.has(each.clearance)) { continue }
          for later in [halts_of(runs[last..]), halts_of(runs[last..=last])] {
            joined = by_way_of(world, trip, halts_of(runs[..first]) + later)
            if joined[first].stop != next.stop { continue }
            if not world.fits(earlier.start) and joined[first].departure() > earlier.departure() {
              continue
            }

            expect (seed, beats(joined, runs)) == (seed, false)
            refused += 1
          }
        }
      }
    }
  }

  expect refused > 500
}
