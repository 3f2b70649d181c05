import ./fixtures {
  approve, daily, fully_approved, hour, hours, of_length, paper, sample_plan, sample_route, start,
}
import ./model
import ./plan { Plan }

// The hour at which the convoy enters each leg that it's cleared onto.
fn entries(trip: Journey) -> List<Int> {
  cleared_passages(trip).map(passage => (passage.period.from - hour(0)) / 1h)
}

test "with no paperwork the convoy stays, and with all of it the convoy gets through" {
  expect entries(start(sample_plan())) == []
  expect entries(fully_approved()) == [0, 2, 4, 6]
}

test "a leg with valid paperwork is refused if the stage's next leg has none" {
  var trip = fully_approved()
  trip.record(hour(0), :delay(hour(96)))
  expect entries(trip) == [96, 98]

  // The permit now ends partway along b, and there's nowhere to stop after a.
  trip.record(hour(0), :delay(hour(97)))
  expect entries(trip) == []
}

test "a longer trailer can't be cleared to a bay that it no longer fits" {
  var trip = start(sample_plan())
  approve(edit trip, "survey permit")
  expect entries(trip) == [0, 2]
  trip.record(hour(0), :trailer(of_length(70.001)))
  expect entries(trip) == []
}

test "the convoy waits for its escort at the last place where it fits" {
  var trip = start(sample_plan())
  approve(edit trip, "survey permit notice")
  approve(edit trip, "escort", from: 20)
  expect entries(trip) == [0, 2, 20, 22]
  trip.record(hour(0), :trailer(of_length(75)))
  expect entries(trip) == [16, 18, 20, 22]
}

test "roadworks are waited out on a leg that needs no survey" {
  var trip = start(Plan(sample_route(), [paper(:permit, "permit", "a b c d")]))
  approve(edit trip, "permit")
  trip.record(hour(0), :roadworks("b", hours(3, 10)))
  trip.record(hour(0), :roadworks("a", hours(9, 11)))
  expect entries(trip) == [11, 13, 15, 17]
}

test "a convoy that's between stops is cleared from where it is" {
  var trip = fully_approved()
  trip.record(hour(7), :reached("junction"))
  expect entries(trip) == [7, 9]
}

test "a stage is held back until its last leg's hours line up, exactly" {
  var trip = start(Plan(sample_route(), [
    paper(:permit, "permit", "a b c d"),
    paper(:escort, "escort", "b", during: daily(22, 2)),
  ]))
  approve(edit trip, "permit escort")
  expect entries(trip) == [20, 22, 24, 26]
  trip.advance(hour(20) + 1us)
  expect cleared_passages(trip)[0].period.from == hour(44)
}

test "an approval that has lapsed doesn't lend its hours to one that's valid" {
  var trip = start(Plan(sample_route(), [paper(:permit, "permit", "a b c d", during: daily(6, 4))]))
  approve(edit trip, "permit", from: -1000, during: daily(0, 24))
  approve(edit trip, "permit")
  expect entries(trip) == [6, 8, 30, 32]
}

test "no way of driving and waiting gets farther, or gets there sooner" {
  has_hours = each(false, true)
  var stayed = 0, part_way = 0, through = 0
  for seed in 0..5000 {
    world = model.random_world(u64(seed), has_hours)
    cleared = cleared_passages(world.journey())
    (stop, arrival) = world.farthest()
    expect (seed, world.position + cleared.size) == (seed, stop)
    if cleared.last() is some(last) {
      expect (seed, last.period.until) == (seed, model.moment(arrival))
    }

    if cleared.is_empty() {
      stayed += 1
    } else if stop < world.drives.size {
      part_way += 1
    } else {
      through += 1
    }
  }

  // The comparison shows little unless each outcome is common.
  expect stayed > 500 and part_way > 500 and through > 500
}
