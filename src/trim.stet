// Leaves out the applications that a forecast can do without.
//
// A run is planned knowing only the runs before it. But a later run's survey may be granted in time
// for an earlier one, and paperwork rests on all that's logged before it, whichever run that's for.
import ./journey { Approval, Journey }
import ./plan { ClearanceId, Plan }
import ./route { Passage }
import ./run { Application, Run, is_workable }
import ./validity { own_flaw, standing }

// The runs keep their times, and the applications that are left keep their dates. Each is listed
// under the first run that needs it.
pub fn trimmed(trip: Journey, take runs: List<Run>) -> List<Run> {
  claim if is_workable(trip, old runs) { is_workable(trip, result) }

  // Leaving out one application may free another, which was only there for its sake.
  loop {
    invariant if is_workable(trip, old runs) { is_workable(trip, runs) }

    var listing = Listing(trip, runs)
    listing.leave_out_needless(trip, runs)
    listing.move_to_first_needs(trip, runs)
    runs = listing.applied_to(runs)
    if listing.entries.all(each => each.run is not none) { return runs }
  }
}

// A position in a listing's entries, which are in the order of the runs that they came from.
type EntryId = Size

type Entry {
  application: Application,
  approval: Approval,
  run: Size?,              // The run that it's listed under, or none if it's left out.
  is_final: Bool = false,  // Until it is, an earlier run may count on having it moved there.
}

// Each entry that's listed can be applied for on its date, and is granted in time for its run.
spec fn are_in_time(trip: Journey, runs: [Run], entries: [Entry]) -> Bool {
  every entry in entries {
    if entry.run is some(listed) {
      runs.get(listed) is some(run)
        and trip.plan.clearances.get(entry.application.clearance) is some(clearance)
        and trip.now <= entry.application.apply
        and entry.application.apply + clearance.lead == entry.application.granted
        and entry.application.granted <= run.departure()
        and every other in entries {
          if other.run is some(earlier)
              and earlier <= listed
              and clearance.prerequisites.has(other.application.clearance) {
            other.application.granted <= entry.application.apply
          }
        }
    }
  }
}

// The new paperwork that one passage calls for.
type Demand {
  run: Size,
  is_logged: List<Bool>,  // For each clearance, whether the log has a valid approval of it.

  // For each clearance that the log doesn't cover, the entries that could, oldest first.
  options: Map<ClearanceId, List<EntryId>>,

  // One way to clear the passage. Any entry that isn't in it can go without a second look.
  choice: Choice = [],
}

// For each clearance, the entry that's used, if one is.
type Choice = List<EntryId?>

type Listing {
  entries: List<Entry>,
  by_clearance: List<List<EntryId>>,
  dependents: List<List<ClearanceId>>,  // For each clearance, those that need it directly.

  // The clearances with more than one entry. Nothing could stand in for an entry of any other.
  repeated: List<ClearanceId>,
  demands: List<Demand> = [],
}

fn Listing.new(trip: Journey, runs: [Run]) -> Listing {
  claim if is_workable(trip, runs) { are_in_time(trip, runs, result.entries) }

  entries = entries_of(trip, runs)
  var by_clearance = List.filled(trip.plan.clearances.size, List<EntryId>())
  for at, entry in entries { by_clearance[entry.application.clearance].push(at) }

  var dependents = List.filled(trip.plan.clearances.size, List<ClearanceId>())
  var repeated = List<ClearanceId>()
  for id, clearance in trip.plan.clearances {
    for each in clearance.prerequisites { dependents[each].push(id) }
    if by_clearance[id].size > 1 { repeated.push(id) }
  }

  var listing = Listing { entries, by_clearance, dependents, repeated }
  listing.demands = listing.demands_of(trip, runs)
  listing
}

fn entries_of(trip: Journey, runs: [Run]) -> List<Entry> {
  claim every entry in result {
    entry.run is some(at) and runs.get(at) is some(run) and run.applications.has(entry.application)
  }

  var entries = List<Entry>()
  for run, each in runs {
    for application in each.applications {
      entries.push(Entry { application, approval: application.as_logged(trip), run })
    }
  }

  entries
}

fn Listing.demands_of(self, trip: Journey, runs: [Run]) -> List<Demand> {
  var demands = List<Demand>()
  for run, each in runs {
    for passage in each.passages {
      var demand = @demand_of(trip, run, passage) else continue
      demand.choice =
        @choose(trip.plan, runs, demand) else panic("a run is planned with all that it lacks")
      demands.push(demand)
    }
  }

  demands
}

// Returns none if the passage needs nothing that's applied for twice.
fn Listing.demand_of(self, trip: Journey, run: Size, passage: Passage) -> Demand? {
  is_needed = trip.plan.needed_on(passage.leg)
  if not @repeated.any(id => is_needed[id]) { return none }

  logged = standing(trip, trip.approvals, passage, is_needed)
  var options = Map<ClearanceId, List<EntryId>>()
  for id, entries in @by_clearance {
    if not is_needed[id] or logged.waits[id] == 0s { continue }
    var usable = entries.filter(at => own_flaw(trip, @entries[at].approval, passage) is none)
    usable.sort_by(at => @entries[at].approval.date)
    options[id] = usable
  }

  Demand { run, is_logged: logged.since.map(date => date is not none), options }
}

// Paperwork is tried before its prerequisites, and one clearance's applications in the order of
// their runs, so that it's the latest survey that stays.
fn Listing.leave_out_needless(edit self, trip: Journey, runs: [Run]) {
  claim if are_in_time(trip, runs, old @entries) { are_in_time(trip, runs, @entries) }

  for at in @repeated.reversed().flat_map(id => @by_clearance[id]) {
    if @first_need(trip.plan, runs, at) is none { @settle(trip, runs, at, none) }
  }
}

// This goes from the last to the first, so a run that could use either of two keeps its own.
fn Listing.move_to_first_needs(edit self, trip: Journey, runs: [Run]) {
  claim if are_in_time(trip, runs, old @entries) { are_in_time(trip, runs, @entries) }

  for at in reverse @repeated.flat_map(id => @by_clearance[id]).sorted() {
    if @entries[at].run is not none { @settle(trip, runs, at, @first_need(trip.plan, runs, at)) }
  }
}

// Leaves the entry out, or lists it under a run for good. It stays where it is if it can't be
// moved.
fn Listing.settle(edit self, trip: Journey, runs: [Run], at: EntryId, run: Size?) {
  require at < @entries.size, @entries[at].run is not none
  claim if are_in_time(trip, runs, old @entries) { are_in_time(trip, runs, @entries) }

  has_to_stay =
    run is some(to) and run != @entries[at].run and not @may_move(trip.plan, runs, at, to)
  if not has_to_stay { @entries[at].run = run }
  @entries[at].is_final = true
  id = @entries[at].application.clearance
  for i in 0..@demands.size {
    if @demands[i].choice[id] == at and @demands[i].run < (@entries[at].run else runs.size) {
      @demands[i].choice =
        @choose(trip.plan, runs, @demands[i]) else panic("no run loses what it needs")
    }
  }
}

// The first run that wouldn't be cleared without this entry.
fn Listing.first_need(self, plan: Plan, runs: [Run], at: EntryId) -> Size? {
  id = @entries[at].application.clearance
  @demands.first_where(demand => {
    demand.choice[id] == at
      and (demand.options[id].all(other => other == at or @entries[other].run is none)
        or @choose(plan, runs, demand, without: at) is none)
  })?.run
}

// Picks each clearance's oldest valid entry, since the most can rest on that. Returns none if the
// passage can't be cleared.
fn Listing.choose(
  self,
  plan: Plan,
  runs: [Run],
  demand: Demand,
  without: EntryId? = none,
) -> Choice? {
  var choice = List<EntryId?>.filled(plan.clearances.size, none)
  for id, options in demand.options {
    found = try options.first_where(at => {
      @is_available(runs, at, demand.run, without)
        and plan.clearances[id].prerequisites.all(each => {
          demand.is_logged[each]
            or (choice[each] is some(other)
              and @entries[other].approval.date <= @entries[at].approval.date)
        })
    })

    choice[id] = found
  }

  choice
}

// Whether the entry is listed by this run, or could still be moved up to it. For that, it has to be
// granted before the run leaves, and before anything from there on that needs it is applied for.
fn Listing.is_available(self, runs: [Run], at: EntryId, run: Size, without: EntryId?) -> Bool {
  entry = @entries[at]
  listed = entry.run else return false
  if at == without { return false }
  if listed <= run { return true }

  not entry.is_final
    and entry.application.granted <= runs[run].departure()
    and @dependents[entry.application.clearance].all(id => @by_clearance[id].all(other => {
      other == without
        or not (@entries[other].run is some(its_run) and its_run >= run)
        or entry.application.granted <= @entries[other].application.apply
    }))
}

// Whether the entry is granted by the time that the run leaves, and listing it there would have
// nothing applied for before a prerequisite from its own run or an earlier one is granted.
fn Listing.may_move(self, plan: Plan, runs: [Run], at: EntryId, run: Size) -> Bool {
  require at < @entries.size, run < runs.size
  claim if result {
    @entries[at].application.granted <= runs[run].departure() and every other in @entries {
      if other.run is some(listed) {
        (listed < run or not is_too_soon(plan, other.application, @entries[at].application))
          and (listed > run or not is_too_soon(plan, @entries[at].application, other.application))
      }
    }
  }

  moved = @entries[at].application
  for other in @entries {
    listed = other.run else continue
    if listed >= run and is_too_soon(plan, other.application, moved) { return false }
    if listed <= run and is_too_soon(plan, moved, other.application) { return false }
  }

  moved.granted <= runs[run].departure()
}

fn is_too_soon(plan: Plan, application: Application, other: Application) -> Bool {
  application.apply < other.granted
    and plan.clearances[application.clearance].prerequisites.has(other.clearance)
}

fn Listing.applied_to(self, runs: [Run]) -> List<Run> {
  List.filled_by(runs.size, run => Run { ..runs[run], applications: @listed_under(run) })
}

fn Listing.listed_under(self, run: Size) -> List<Application> {
  claim every each in result {
    any entry in @entries { entry.run == run and entry.application == each }
  }

  claim every i, each in result {
    every ahead in result[..i] { ahead != each and ahead.clearance <= each.clearance }
  }

  listed = @entries
    .filter(each => each.run == run)
    .map(each => each.application)
    .sorted_by(each => each.clearance)
  var applications = List<Application>()
  for at, application in listed {
    invariant every each in applications { listed[..at].has(each) }

    applications.push_unique(application)
  }

  applications
}
