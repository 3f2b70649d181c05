// Puts an outlook into words.
import unicode
import ./dimensions { Thousandths }
import ./fields { format_moment }
import ./journey { Journey }
import ./outlook { Outlook, Renewal }
import ./plan { ClearanceId }
import ./run { Application, Obstacle, Run }

pub fn status(trip: Journey, view: Outlook, shows_slack: Bool = false) -> Text {
  slack = if shows_slack { slack_line(trip, view) } else { "" }
  sections = [
    situation(trip),
    "{verdict(trip, view)}\n{timetable(trip, view)}{slack}",
    view.sooner_way_out(trip).map(way => planned_run(trip, "Sooner way out", way)) else "",
    listed(trip, "Still good", view.surviving),
    listed(trip, "Not certain, since it's needed past the forecast", view.uncertain),
    renewals(trip, view),
    forecast(trip, view),
    view.schedule.obstacle.map(each => obstacle(trip, view, each)) else "",
  ]
  sections.filter(section => not section.is_empty()).join("\n")
}

// The verdict and the renewals alone, to go under an entry of the log.
pub fn summary(trip: Journey, view: Outlook) -> Text {
  names = view.renewals.map(renewal => trip.plan.clearances[renewal.clearance].name)
  needs = if names.is_empty() { "" } else { "  Needs {names.join(", ")}.\n" }
  "  {verdict(trip, view)}\n{needs}"
}

fn situation(trip: Journey) -> Text {
  size = trip.convoy
  here = trip.plan.route.places[trip.position]
  fits = trip.convoy_fits(trip.position)
  warning = if fits { "" } else { ", which is NOT a safe stopping place for it" }
  "As of {format_moment(trip.now)} the convoy is at {here.name}{warning}.\n"
    + "It is {number(size.length)} m long, {number(size.width)} m wide and "
    + "{number(size.height)} m high, and weighs {number(size.weight)} t.\n"
}

fn verdict(trip: Journey, view: Outlook) -> Text {
  place = trip.plan.route.places[view.stop].name
  is_at_end = view.stop == trip.plan.route.legs.size
  last = view.cleared.last() else {
    return if is_at_end { "Arrived at {place}." } else { "Not cleared to leave {place}." }
  }

  extent = if is_at_end { "all the way to" } else { "as far as" }
  "Cleared {extent} {place}, leaving {format_moment(view.cleared[0].period.from)} "
    + "and arriving {format_moment(last.period.until)}."
}

fn timetable(trip: Journey, view: Outlook) -> Text {
  road = trip.plan.route
  var rows = List<List<Text>>()
  for i, passage in view.cleared {
    (here, next) = (road.places[passage.leg].name, road.places[passage.leg + 1].name)
    entry = format_moment(passage.period.from)
    if view.cleared.get(i - 1)?.period.until is some(arrival) and arrival < passage.period.from {
      rows.push([format_moment(arrival), "wait", "at {here} until {entry}"])
    }

    rows.push([entry, road.legs[passage.leg].name, "{here} to {next}"])
  }

  indented(rows)
}

fn slack_line(trip: Journey, view: Outlook) -> Text {
  latest = view.latest_departure(trip) else return ""
  first = view.cleared[0].period.from
  from = if first > trip.now { "from {format_moment(first)} " } else { "" }
  "Cleared to leave at any time {from}up to {format_moment(latest)}.\n"
}

fn listed(trip: Journey, title: Str, ids: [ClearanceId]) -> Text {
  if ids.is_empty() { return "" }
  "{title}:\n" + indented(ids.map(id => [trip.plan.clearances[id].name]))
}

fn renewals(trip: Journey, view: Outlook) -> Text {
  if view.renewals.is_empty() { return "" }

  var rows = List<List<Text>>()
  for index, renewal in view.renewals {
    rows.push(["{index + 1}.", trip.plan.clearances[renewal.clearance].name, reason(trip, renewal)])
  }

  "Renewals, in order:\n" + indented(rows)
}

fn reason(trip: Journey, renewal: Renewal) -> Text {
  leg = trip.plan.route.legs[renewal.leg].name
  match renewal.flaw {
    :never_approved => "not approved yet, and needed for {leg}"
    :too_small => "doesn't cover the convoy's dimensions"
    :road_changed => "out of date after the roadworks on {leg}"
    :expired(at) => "runs out at {format_moment(at)}, too soon for {leg}"
    :not_started(at) => "starts at {format_moment(at)}, too late for {leg}"
    :lost_prerequisite(id) => "has no valid {trip.plan.clearances[id].name} behind it for {leg}"
    :out_of_hours => "doesn't cover the hours of the drive on {leg}"
  }
}

fn forecast(trip: Journey, view: Outlook) -> Text {
  view.schedule.runs.map(each => planned_run(trip, "Forecast", each)).join("")
}

fn planned_run(trip: Journey, title: Str, next: Run) -> Text {
  places = trip.plan.route.places
  "{title}, not cleared: leave {places[next.start].name} {format_moment(next.departure())}, "
    + "reach {places[next.stop].name} {format_moment(next.arrival())}.\n"
    + indented(next.applications.map(each => application_row(trip, each)))
}

fn application_row(trip: Journey, application: Application) -> List<Text> {
  clearance = trip.plan.clearances[application.clearance]
  verb = match clearance.kind {
    :survey => "order"
    :permit => "apply for"
    :escort => "book"
    :notice => "give"
  }

  [
    format_moment(application.apply),
    "{verb} {clearance.name}",
    "valid from {format_moment(application.period.from)}",
  ]
}

fn obstacle(trip: Journey, view: Outlook, found: Obstacle) -> Text {
  place = trip.plan.route.places[view.schedule.end(view.stop)].name
  why = match found {
    :nowhere_to_stop => "no stopping place after it is {number(trip.convoy.length)} m long"
    :too_short_lived(id) =>
      "a new {trip.plan.clearances[id].name} would run out before the next stop"
    :off_calendar => "the paperwork would run past the year 9999"
    :hours_never_line_up => "the movement hours leave no time to reach the next stop"
  }

  "There is no forecast past {place}: {why}.\n"
    + "Paperwork past there is judged as if the convoy drove straight on.\n"
}

fn number(amount: Thousandths) -> Text { amount.text().without_trailing_zeros() }

fn indented(rows: [List<Text>]) -> Text {
  unicode.format_table(rows, []).lines().map(line => "  {line}\n").join("")
}
