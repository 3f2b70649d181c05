// Leaves out the applications that a forecast can do without.
//
// A run is planned knowing only the runs before it. But a later run's survey may be granted in time
// for an earlier one, and paperwork rests on all that's logged before it, whichever run that's for.
import ./journey { Journey }
import ./listing { Listing, RowId }
import ./plan { ClearanceId, Plan }
import ./route { Passage }
import ./run { Run, is_workable }
import ./validity { own_flaw, standing }

// The runs keep their times, and the applications that are left keep their dates. Each is listed
// under the first run that needs it.
pub fn trimmed(trip: Journey, take runs: List<Run>) -> List<Run> {
  claim if is_workable(trip, old runs) { is_workable(trip, result) }

  // Leaving out one application may free another, which was only there for its sake.
  loop {
    invariant if is_workable(trip, old runs) { is_workable(trip, runs) }

    var listing = Listing(trip, runs)
    var demands = demands_of(trip, runs, listing)
    leave_out_needless(trip, runs, edit listing, edit demands)
    move_to_first_needs(trip, runs, edit listing, edit demands)
    runs = listing.applied_to(runs)
    if listing.rows.all(each => each.placement is not :left_out) { return runs }
  }
}

// The new paperwork that one passage calls for.
type Demand {
  run: Size,
  is_logged: List<Bool>,  // For each clearance, whether the log has a valid approval of it.

  // For each clearance that the log doesn't cover, the rows that could, oldest first.
  options: Map<ClearanceId, List<RowId>>,

  // One way to clear the passage. Any row that isn't in it can go without a second look.
  choice: Choice = [],
}

// For each clearance, the row that's used, if one is.
type Choice = List<RowId?>

// The clearances with more than one row. Nothing could stand in for a row of any other.
fn repeated_in(listing: Listing) -> List<ClearanceId> {
  var repeated = List<ClearanceId>()
  for id, rows in listing.by_clearance {
    if rows.size > 1 { repeated.push(id) }
  }

  repeated
}

fn demands_of(trip: Journey, runs: [Run], listing: Listing) -> List<Demand> {
  repeated = repeated_in(listing)
  var demands = List<Demand>()
  for run, each in runs {
    for passage in each.passages {
      var demand = demand_of(trip, listing, repeated, run, passage) else continue
      demand.choice = demand.choose(trip.plan, runs, listing)
        else panic("a run is planned with all that it lacks")
      demands.push(demand)
    }
  }

  demands
}

// Returns none if the passage needs nothing that's applied for twice.
fn demand_of(
  trip: Journey,
  listing: Listing,
  repeated: [ClearanceId],
  run: Size,
  passage: Passage,
) -> Demand? {
  is_needed = trip.plan.needed_on(passage.leg)
  if not repeated.any(id => is_needed[id]) { return none }

  logged = standing(trip, trip.approvals, passage, is_needed)
  var options = Map<ClearanceId, List<RowId>>()
  for id, rows in listing.by_clearance {
    if not is_needed[id] or logged.waits[id] == 0s { continue }
    var usable = rows.filter(at => own_flaw(trip, listing.rows[at].approval, passage) is none)
    usable.sort_by(at => listing.rows[at].approval.date)
    options[id] = usable
  }

  Demand { run, is_logged: logged.since.map(date => date is not none), options }
}

// Picks each clearance's oldest valid row, since the most can rest on that. Returns none if the
// passage can't be cleared.
fn Demand.choose(
  self,
  plan: Plan,
  runs: [Run],
  listing: Listing,
  without: RowId? = none,
) -> Choice? {
  var choice = List<RowId?>.filled(plan.clearances.size, none)
  for id, options in @options {
    found = try options.first_where(at => {
      listing.is_available(plan, runs, at, @run, without)
        and plan.clearances[id].prerequisites.all(each => {
          @is_logged[each]
            or (choice[each] is some(other)
              and listing.rows[other].approval.date <= listing.rows[at].approval.date)
        })
    })

    choice[id] = found
  }

  choice
}

// Paperwork is tried before its prerequisites, and one clearance's applications in the order of
// their runs, so that it's the latest survey that stays.
fn leave_out_needless(trip: Journey, runs: [Run], edit listing: Listing, edit demands: [Demand]) {
  claim if (old listing).is_sound(trip, runs) { listing.is_sound(trip, runs) }

  for at in repeated_in(listing).reversed().flat_map(id => listing.by_clearance[id]) {
    if first_need(trip.plan, runs, listing, demands, at) is none {
      listing.leave_out(at)
      choose_again(trip.plan, runs, listing, edit demands, at)
    }
  }
}

// This goes from the last to the first, so a run that could use either of two keeps its own.
fn move_to_first_needs(trip: Journey, runs: [Run], edit listing: Listing, edit demands: [Demand]) {
  claim if (old listing).is_sound(trip, runs) { listing.is_sound(trip, runs) }

  for at in reverse repeated_in(listing).flat_map(id => listing.by_clearance[id]).sorted() {
    if listing.rows[at].placement is :left_out { continue }
    match first_need(trip.plan, runs, listing, demands, at) {
      some(run) => listing.fix_under(trip, runs, at, run)
      none => listing.leave_out(at)
    }

    choose_again(trip.plan, runs, listing, edit demands, at)
  }
}

// The first run that wouldn't be cleared without this row.
fn first_need(plan: Plan, runs: [Run], listing: Listing, demands: [Demand], at: RowId) -> Size? {
  id = listing.rows[at].application.clearance
  demands.first_where(demand => {
    demand.choice[id] == at
      and (demand.options[id].all(
        other => other == at or listing.rows[other].placement is :left_out
      ) or demand.choose(plan, runs, listing, without: at) is none)
  })?.run
}

// Finds another choice for each demand that counted on this row, if it's no longer listed in time.
fn choose_again(plan: Plan, runs: [Run], listing: Listing, edit demands: [Demand], at: RowId) {
  id = listing.rows[at].application.clearance
  listed = listing.rows[at].run() else runs.size
  for edit demand in demands {
    if demand.run < listed and demand.choice[id] == at {
      demand.choice = demand.choose(plan, runs, listing) else panic("no run loses what it needs")
    }
  }
}
