import ./fixtures {
  approve, fully_approved, hour, hours, of_length, paper, sample_plan, sample_route, start,
}
import ./journey { Terms }
import ./model { paper_of, ticks_to }
import ./plan { Plan }

fn outline(trip: Journey) -> Text {
  view = Outlook(trip)
  kept = view.surviving.map(id => trip.plan.clearances[id].name).join(" ")
  redone = view.renewals.map(each => trip.plan.clearances[each.clearance].name).join(" ")
  "to {trip.plan.route.places[view.stop].name}, keep [{kept}], redo [{redone}]"
}

test "a longer delay costs more of the paperwork" {
  var trip = fully_approved()
  expect outline(trip) == "to site, keep [survey permit escort notice], redo []"
  trip.record(hour(0), :delay(hour(5)))
  expect outline(trip) == "to yard, keep [survey permit notice], redo [escort]"
  trip.record(hour(0), :delay(hour(60)))
  expect outline(trip) == "to layby, keep [survey permit], redo [escort notice]"
  trip.record(hour(0), :delay(hour(300)))
  expect outline(trip) == "to port, keep [], redo [survey permit escort notice]"
}

test "a survey with room to spare survives a trailer that its permit doesn't" {
  var trip = start(sample_plan())
  approve(edit trip, "survey")
  trip.record(hour(0), :approve("permit", Terms { dimensions: of_length(70) }))
  approve(edit trip, "escort notice")
  trip.record(hour(0), :trailer(of_length(72)))
  expect outline(trip) == "to port, keep [survey], redo [permit escort notice]"
  expect Outlook(trip).renewals == [
    Renewal { clearance: 1, leg: 0, flaw: :too_small },
    Renewal { clearance: 2, leg: 2, flaw: :expired(hour(12)) },  // A permit takes 20 hours.
    Renewal { clearance: 3, leg: 3, flaw: :lost_prerequisite(1) },
  ]
}

test "paperwork for legs that are behind the convoy is left alone" {
  var trip =
    start(Plan(sample_route(), [paper(:permit, "west", "a b"), paper(:permit, "east", "c d")]))
  trip.record(hour(4), :reached("layby"))
  expect outline(trip) == "to layby, keep [], redo [east]"
  trip.record(hour(8), :reached("site"))
  expect outline(trip) == "to site, keep [], redo []"
}

test "a sooner way out allows for a delay, and leaves the rest of the outlook alone" {
  var trip = start(Plan(sample_route(), [paper(:escort, "escort", "a b c d", lead: 1)]))
  approve(edit trip, "escort", from: 480)
  expect Outlook(trip).sooner_way_out(trip) is none

  trip.record(hour(0), :reached("junction"))
  trip.record(hour(0), :delay(hour(479)))
  expect Outlook(trip).sooner_way_out(trip)?.departure() == hour(479)
  expect outline(trip) == "to site, keep [escort], redo []"

  trip.record(hour(0), :delay(hour(480)))
  expect Outlook(trip).sooner_way_out(trip) is none
}

test "renewals are still listed past an obstacle" {
  var trip = fully_approved()
  trip.record(hour(0), :trailer(of_length(101)))
  expect outline(trip) == "to port, keep [], redo [survey permit escort notice]"
}

test "a survey that would hold on a drive straight on isn't a renewal, even if it's the obstacle" {
  var trip = start(Plan(sample_route(), [
    paper(:survey, "survey", "a b c d", lifetime: 8),
    paper(:permit, "permit", "a b c d", lead: 20, needs: "survey"),
  ]))
  approve(edit trip, "survey")
  expect outline(trip) == "to port, keep [], redo [permit]"
  expect Outlook(trip).uncertain == [0]
  expect Outlook(trip).schedule == Forecast { runs: [], obstacle: :too_short_lived(0) }
}

test "the renewals are just what the model finds invalid, and just what the forecast applies for" {
  has_hours = each(false, true)
  for seed in 0..5000 {
    world = model.random_world(u64(seed), has_hours)
    trip = world.journey()
    view = Outlook(trip)
    if view.schedule.obstacle is not none { continue }

    timetable = view.cleared + view.schedule.runs.flat_map(each => each.passages)
    applications = view.schedule.runs.flat_map(each => each.applications)
    for id in 0..world.papers.size {
      number = paper_of(trip, id)
      needing = timetable.filter(each => world.is_needed(number, each.leg))
      holds = needing.all(each => world.has_valid(number, each.leg, ticks_to(each.period.from)))
      expect (seed, view.surviving.has(id)) == (seed, holds and needing.size > 0)
      expect (seed, view.renewals.any(each => each.clearance == id)) == (seed, not holds)
      expect (seed, applications.any(each => each.clearance == id)) == (seed, not holds)
    }

    expect view.renewals.is_empty() == (view.stop == world.drives.size)
  }
}
