// Leaves out the applications that a forecast can do without.
//
// A run is planned knowing only the runs before it. But a later run's survey may be granted in time
// for an earlier one, and paperwork rests on all that's logged before it, whichever run that's for.
import ./journey { Approval, Journey }
import ./period { Period }
import ./plan { Plan }
import ./run { Application, Run, is_workable, uncovered }

// The runs keep their times, and the applications that are left keep their dates. Each is listed
// under the first run that needs it.
pub fn trimmed(trip: Journey, take runs: List<Run>) -> List<Run> {
  claim if is_workable(trip, old runs) { is_workable(trip, result) }

  // Leaving out one application may free another, which was only there for its sake.
  loop {
    var listing = Listing(trip, runs)
    listing.leave_out_needless(trip, runs)
    listing.move_to_first_needs(trip, runs)
    runs = listing.applied_to(runs)
    if listing.entries.all(each => each.run is not none) { return runs }
  }
}

type Entry {
  application: Application,
  run: Size?,              // The run that it's listed under, or none if it's left out.
  is_final: Bool = false,  // Until it is, an earlier run may count on having it moved there.
}

// What could help to clear one run, in the order that it would be logged. Each planned approval
// comes with the position of its entry.
type Support { logged: List<Approval>, planned: List<(Size, Approval)> }

type Listing {
  entries: List<Entry>,
  supports: List<Support>,

  // The positions of the entries that share their clearance with another. Nothing could stand in
  // for any of the rest.
  repeats: List<Size>,
}

fn Listing.new(trip: Journey, runs: [Run]) -> Listing {
  var entries = List<Entry>(), counts = List.filled(trip.plan.clearances.size, 0)
  for run, each in runs {
    for application in each.applications {
      entries.push(Entry { application, run })
      counts[application.clearance] += 1
    }
  }

  var repeats = List<Size>()
  for at, entry in entries {
    if counts[entry.application.clearance] > 1 { repeats.push(at) }
  }

  Listing { supports: runs.map(each => support_for(trip, entries, each)), entries, repeats }
}

// Paperwork is tried before its prerequisites, and one clearance's applications in the order of
// their runs, so that it's the latest survey that stays.
fn Listing.leave_out_needless(edit self, trip: Journey, runs: [Run]) {
  for at in @repeats.sorted_by(at => -@entries[at].application.clearance) {
    if @first_need(trip, runs, at) is none { @entries[at].run = none }
  }
}

// This goes from the last to the first, so a run that could use either of two keeps its own.
fn Listing.move_to_first_needs(edit self, trip: Journey, runs: [Run]) {
  for at in @repeats.reversed() {
    if @entries[at].run is not none
        and @first_need(trip, runs, at) is some(run)
        and @may_move(trip.plan, runs, at, run, without: at) {
      @entries[at].run = run
    }

    @entries[at].is_final = true
  }
}

// The first run that wouldn't be cleared without this entry.
fn Listing.first_need(self, trip: Journey, runs: [Run], without: Size) -> Size? {
  for run, support in @supports {
    if not support.planned.any(((at, _)) => at == without) { continue }

    var approvals = copy support.logged
    for (at, approval) in support.planned {
      listed = @entries[at].run else continue
      if at == without { continue }
      if listed <= run
          or (not @entries[at].is_final and @may_move(trip.plan, runs, at, run, without)) {
        approvals.push(approval)
      }
    }

    gaps = uncovered(trip, approvals, runs[run].passages, runs[run].stop)
    if gaps.any(gap => not gap.is_empty()) { return run }
  }

  none
}

// Whether the entry is granted by the time that the run leaves, and listing it there would have
// nothing applied for before a prerequisite from its own run or an earlier one is granted.
fn Listing.may_move(self, plan: Plan, runs: [Run], at: Size, run: Size, without: Size) -> Bool {
  moved = @entries[at].application
  for position, other in @entries {
    listed = other.run else continue
    if position == without { continue }
    if listed >= run and is_too_soon(plan, other.application, moved) { return false }
    if listed <= run and is_too_soon(plan, moved, other.application) { return false }
  }

  moved.granted <= runs[run].departure()
}

fn is_too_soon(plan: Plan, application: Application, other: Application) -> Bool {
  application.apply < other.granted
    and plan.clearances[application.clearance].prerequisites.has(other.clearance)
}

fn Listing.applied_to(self, runs: [Run]) -> List<Run> {
  List.filled_by(runs.size, run => Run { ..runs[run], applications: @listed_under(run) })
}

fn Listing.listed_under(self, run: Size) -> List<Application> {
  var applications = List<Application>()
  for entry in @entries {
    if entry.run == run { applications.push_unique(entry.application) }
  }

  applications.sorted_by(each => each.clearance)
}

fn support_for(trip: Journey, entries: [Entry], run: Run) -> Support {
  is_needed = trip.plan.needed_between(run.start, run.stop)
  drive = Period { from: run.departure(), until: run.arrival() }
  var planned = List<(Size, Approval)>()
  for at, Entry { application, .. } in entries {
    if is_needed[application.clearance] and application.period.overlaps(drive) {
      planned.push((at, as_logged(trip, application)))
    }
  }

  // Within a minute, prerequisites are logged first.
  planned.sort_by(((_, approval)) => (approval.date, approval.clearance))
  logged = trip.approvals.filter(each => is_needed[each.clearance] and each.period.overlaps(drive))
  Support { logged, planned }
}

// A notice is logged when it's given, and anything else when it's granted.
fn as_logged(trip: Journey, application: Application) -> Approval {
  clearance = trip.plan.clearances[application.clearance]
  Approval {
    clearance: application.clearance,
    date: if clearance.kind == :notice { application.apply } else { application.granted },
    period: application.period,
    limit: trip.convoy,
    hours: clearance.hours,
  }
}
