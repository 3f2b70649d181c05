// These tests look at whole forecasts, since it takes several runs to leave anything out.
import ./fixtures { approve, daily, hour, hours, paper, sample_route, start }
import ./following { after_following, applications_of, can_drive, from_here, of_each_kind, outline }
import ./model { paper_of, ticks_to }
import ./route { Leg, Place, Route }
import ./run { Application }

// Each leg can only be driven at midnight, and every place has a bay.
fn by_night() -> Route {
  road = sample_route()
  Route(
    road.places.map(each => Place { ..each, bay: 100 }),
    road.legs.map(each => Leg { ..each, hours: daily(0, 2) }),
  )
}

test "a later survey doesn't replace one that a permit is applied for on" {
  var trip = start(Plan(by_night(), [
    paper(:survey, "survey", "a b c d", lifetime: 110),
    paper(:permit, "permit", "a b c d", lead: 100, needs: "survey"),
  ]))
  trip.record(hour(0), :delay(hour(240)))
  expect outline(trip)
    == ["0-1 at 240 [survey permit]", "1-2 at 264 [survey]", "2-3 at 288 []", "3-4 at 312 []"]
}

test "a notice that its own run can do without is listed under the run that can't" {
  trip = start(Plan(by_night(), [
    paper(:escort, "escort", "a b c d", lifetime: 26),
    paper(:notice, "notice", "a b c d", lifetime: 50, needs: "escort"),
  ]))
  expect outline(trip)
    == ["0-1 at 0 [escort notice]", "1-2 at 24 []", "2-3 at 48 [escort]", "3-4 at 72 [notice]"]
}

test "a run keeps its time when the permit that it waited for is left out" {
  var trip = start(Plan(by_night(), [
    paper(:survey, "survey", "a b c d"),
    paper(:permit, "permit", "a b c d", lead: 120, needs: "survey"),
  ]))
  trip.record(hour(0), :roadworks("b", hours(0, 72)))
  expect outline(trip)
    == ["0-1 at 120 [survey permit]", "1-2 at 192 [survey]", "2-3 at 216 []", "3-4 at 240 []"]
}

test "a run keeps its time even if all of its applications are left out" {
  var trip = start(Plan(by_night(), [
    paper(:survey, "survey", "a b c d"),
    paper(:permit, "permit", "a c", lead: 120, needs: "survey"),
  ]))
  for leg in ["b", "c"] { trip.record(hour(0), :roadworks(leg, hours(0, 72))) }
  expect outline(trip)
    == ["0-1 at 120 [survey permit]", "1-2 at 144 [survey]", "2-3 at 192 []", "3-4 at 216 []"]
}

test "a survey isn't moved above a permit that's applied for sooner, even if an old one backs that" {
  var trip = start(Plan(by_night(), [
    paper(:survey, "survey", "a b c d"),
    paper(:permit, "permit", "b", lead: 10, needs: "survey"),
    paper(:permit, "town", "d", lead: 60, needs: "survey"),
  ]))
  approve(edit trip, "survey")
  trip.record(hour(0), :roadworks("a", hours(0, 10)))
  trip.record(hour(0), :roadworks("c", hours(0, 20)))
  expect outline(trip)
    == ["0-1 at 24 [survey]", "1-2 at 48 [permit]", "2-3 at 72 [survey]", "3-4 at 96 [town]"]
}

// Whether a planner who makes just these applications is cleared for the run on time, and has been
// granted its prerequisites for the run before making each one that's listed under it.
fn works_out(world: model.World, trip: Journey, made: [Application], next: Run) -> Bool {
  for listed in next.applications.filter(each => made.has(each)) {
    held = after_following(world, trip, made.filter(each => each.granted <= listed.apply))
    number = paper_of(trip, listed.clearance)
    for passage in next.passages.filter(each => world.is_needed(number, each.leg)) {
      for need in world.papers[number].needs {
        if not held.holds(held.grants, need, passage.leg, ticks_to(passage.period.from)) {
          return false
        }
      }
    }
  }

  on_leaving = after_following(world, trip, made, until: next.departure())
  can_drive(on_leaving, next, ticks_to(next.departure()))
}

// This is stricter than the rule, which is that paperwork waits for a prerequisite that's listed
// under its own run or an earlier one. `works_out` accepts an older approval of the prerequisite,
// so it can call an application needless, or listed too soon, that the rule keeps where it is. None
// of these seeds fails for that, but other seeds do.
test "no application could be left out, and each is listed under the first run that needs it" {
  // In one of these an application has to stay early, and in the other a run needs two of a kind.
  rare = [36565, 55442]
  var repeated = 0
  for seed in List.filled_by(4000, n => n) + rare {
    for world in of_each_kind(seed) {
      trip = world.journey()
      runs = from_here(trip).runs
      all = applications_of(runs)
      for at, next in runs {
        so_far = applications_of(runs[..=at])
        expect (seed, works_out(world, trip, so_far, next)) == (seed, true)
        for left_out in next.applications {
          rest = all.filter(each => each != left_out)
          expect rest.size == all.size - 1
          spoiled = runs.find_where(each => not works_out(world, trip, rest, each)) else runs.size
          expect (seed, spoiled < runs.size) == (seed, true)

          // It can't be listed with a prerequisite that's granted after it's applied for.
          needs = trip.plan.clearances[left_out.clearance].prerequisites
          has_to_stay = applications_of(runs[..=spoiled])
            .any(each => needs.has(each.clearance) and each.granted > left_out.apply)
          is_needed = not works_out(world, trip, so_far.filter(each => each != left_out), next)
          expect (seed, is_needed or has_to_stay) == (seed, true)
          if rest.any(each => each.clearance == left_out.clearance) { repeated += 1 }
        }
      }
    }
  }

  expect repeated > 5000
}
