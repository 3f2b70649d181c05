// How the tests make a forecast, and follow it as a planner would.
import ./fixtures { hour }
import ./forecast { Forecast }
import ./journey { Journey }
import ./model { Step, World, paper_of, ticks_to }
import ./run { Application, Run }

pub fn of_each_kind(seed: Int) -> List<World> {
  [model.random_haul(u64(seed)), model.random_world(u64(seed), has_hours: seed % 2 == 0)]
}

pub fn from_here(trip: Journey) -> Forecast { Forecast(trip, trip.position, trip.ready()) }

fn hour_of(time: Moment) -> Int { (time - hour(0)) / 1h }

pub fn outline(trip: Journey) -> List<Text> {
  from_here(trip).runs.map(each => {
    names = each.applications.map(one => trip.plan.clearances[one.clearance].name)
    "{each.start}-{each.stop} at {hour_of(each.departure())} [{names.join(" ")}]"
  })
}

pub fn applications_of(runs: [Run]) -> List<Application> {
  runs.flat_map(each => each.applications)
}

// The world once a planner has logged these applications, with prerequisites first within a tick,
// and the arrival of each run that's driven. With `until`, it's the world as of that time. The
// model can judge the result, or give its log to the library.
pub fn after_following(
  take world: World,
  trip: Journey,
  applications: [Application],
  driven: [Run] = [],
  until: Moment? = none,
) -> World {
  var steps = driven.map(run => (run.arrival(), Step.reached(run.stop)))
  for each in applications.sorted_by(each => each.clearance) {
    (from, end) = (ticks_to(each.period.from), ticks_to(each.period.until))
    approval = Step.approve(paper_of(trip, each.clearance), from, end, world.bulk, [])
    steps.push((logged_at(trip, each), approval))
  }

  for (at, step) in steps.sorted_by(each => each.0) {
    if until is some(last) and at > last { break }
    world.now = ticks_to(at)
    world.record(step)
  }

  if until is some(last) { world.now = ticks_to(last) }
  world
}

// A notice is logged when it's given, and anything else when it's granted.
fn logged_at(trip: Journey, application: Application) -> Moment {
  if trip.plan.clearances[application.clearance].kind == :notice {
    application.apply
  } else {
    application.granted
  }
}

// Whether the model would let the run leave at this tick.
pub fn can_drive(world: World, next: Run, departure: Int) -> Bool {
  for leg in next.start..next.stop {
    if not world.may_enter(leg, departure + world.drives[next.start..leg].sum()) { return false }
  }

  true
}
