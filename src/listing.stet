// Which run each of a forecast's applications is listed under, and where else its dates would let
// it go. trim.stet decides what to move or leave out.
import ./journey { Approval, Journey }
import ./plan { ClearanceId, Plan }
import ./run { Application, Run, is_workable }

pub type Placement =
  | movable(run: Size)  // It's where it was planned, and an earlier run may still count on it.
  | fixed(run: Size)
  | left_out

pub data Row { application: Application, approval: Approval, placement: Placement }

// A position in a listing's rows, which are in the order of the runs that they were planned for.
pub type RowId = Size

// The run that it's listed under, or none if it's left out.
pub fn Row.run(self) -> Size? {
  match @placement {
    :movable(run) | :fixed(run) => run
    :left_out => none
  }
}

pub type Listing {
  pub readonly rows: List<Row>,
  pub readonly by_clearance: List<List<RowId>>,
  dependents: List<List<ClearanceId>>,  // For each clearance, those that need it directly.
}

pub spec fn Listing.is_sound(self, trip: Journey, runs: [Run]) -> Bool {
  has_every_row(@by_clearance, @rows)
    and has_every_dependent(@dependents, trip.plan)
    and are_in_time(trip, runs, @rows)
}

spec fn has_every_row(by_clearance: [List<RowId>], rows: [Row]) -> Bool {
  every at, row in rows {
    by_clearance.get(row.application.clearance) is some(ids) and ids.has(at)
  }
}

spec fn has_every_dependent(dependents: [List<ClearanceId>], plan: Plan) -> Bool {
  every id, clearance in plan.clearances {
    every each in clearance.prerequisites { dependents.get(each) is some(ids) and ids.has(id) }
  }
}

// Each row that's listed can be applied for on its date, and is granted in time for its run.
spec fn are_in_time(trip: Journey, runs: [Run], rows: [Row]) -> Bool {
  every row in rows {
    if row.run() is some(listed) {
      runs.get(listed) is some(run)
        and trip.plan.clearances.get(row.application.clearance) is some(clearance)
        and trip.now <= row.application.apply
        and row.application.apply + clearance.lead == row.application.granted
        and row.application.granted <= run.departure()
        and every other in rows {
          if other.run() is some(earlier)
              and earlier <= listed
              and clearance.prerequisites.has(other.application.clearance) {
            other.application.granted <= row.application.apply
          }
        }
    }
  }
}

pub fn Listing.new(trip: Journey, runs: [Run]) -> Listing {
  claim if is_workable(trip, runs) { result.is_sound(trip, runs) }

  rows = rows_of(trip, runs)
  var by_clearance = List.filled(trip.plan.clearances.size, List<RowId>())
  for at, row in rows {
    invariant has_every_row(by_clearance, rows[..at])

    by_clearance[row.application.clearance].push(at)
  }

  var dependents = List.filled(trip.plan.clearances.size, List<ClearanceId>())
  for id, clearance in trip.plan.clearances {
    for each in clearance.prerequisites { dependents[each].push(id) }
  }

  Listing { rows, by_clearance, dependents }
}

fn rows_of(trip: Journey, runs: [Run]) -> List<Row> {
  claim every row in result {
    row.run() is some(at) and runs.get(at) is some(run) and run.applications.has(row.application)
  }

  var rows = List<Row>()
  for run, each in runs {
    for application in each.applications {
      rows.push(Row {
        application,
        approval: application.as_logged(trip),
        placement: :movable(run),
      })
    }
  }

  rows
}

pub fn Listing.leave_out(edit self, at: RowId) { @rows[at].placement = :left_out }

// Lists the row under this run for good, or where it is if it may not move there.
pub fn Listing.fix_under(edit self, trip: Journey, runs: [Run], at: RowId, run: Size) {
  require at < @rows.size, run < runs.size
  claim if (old self).is_sound(trip, runs) { @is_sound(trip, runs) }

  listed = @rows[at].run() else panic("a row that's left out stays out")
  moves = run != listed and @may_move(trip.plan, runs, at, run)
  @rows[at].placement = :fixed(if moves { run } else { listed })
}

// Whether the run can count on the row, which is listed by then or could still be moved up to it.
// The row `without` is taken to be left out.
pub fn Listing.is_available(
  self,
  plan: Plan,
  runs: [Run],
  at: RowId,
  run: Size,
  without: RowId?,
) -> Bool {
  at != without and match @rows[at].placement {
    :movable(listed) => listed <= run or @may_move(plan, runs, at, run, without)
    :fixed(listed) => listed <= run
    :left_out => false
  }
}

// Whether the row is granted by the time that the run leaves, and listing it there would have
// nothing applied for before a prerequisite from its own run or an earlier one is granted.
fn Listing.may_move(
  self,
  plan: Plan,
  runs: [Run],
  at: RowId,
  run: Size,
  without: RowId? = none,
) -> Bool {
  require at < @rows.size, run < runs.size
  claim if result
      and without is none
      and has_every_row(@by_clearance, @rows)
      and has_every_dependent(@dependents, plan) {
    @rows[at].application.granted <= runs[run].departure() and every other in @rows {
      if other.run() is some(listed) {
        (listed < run or not is_too_soon(plan, other.application, @rows[at].application))
          and (listed > run or not is_too_soon(plan, @rows[at].application, other.application))
      }
    }
  }

  moved = @rows[at].application
  moved.granted <= runs[run].departure()
    and @all_listed(@dependents[moved.clearance], without, (dependent, listed) => {
      listed < run or moved.granted <= dependent.apply
    })
    and @all_listed(plan.clearances[moved.clearance].prerequisites, without, (needed, listed) => {
      listed > run or needed.granted <= moved.apply
    })
}

// Tests each listed application for these clearances, along with the run that it's under.
fn Listing.all_listed(
  self,
  ids: [ClearanceId],
  without: RowId?,
  passes: fn(Application, Size) -> Bool,
) -> Bool {
  ids.all(id => @by_clearance[id].all(at => {
    listed = @rows[at].run() else return true
    at == without or passes(@rows[at].application, listed)
  }))
}

spec fn is_too_soon(plan: Plan, application: Application, other: Application) -> Bool {
  application.apply < other.granted
    and plan.clearances.get(application.clearance) is some(clearance)
    and clearance.prerequisites.has(other.clearance)
}

pub fn Listing.applied_to(self, runs: [Run]) -> List<Run> {
  List.filled_by(runs.size, run => Run { ..runs[run], applications: @listed_under(run) })
}

fn Listing.listed_under(self, run: Size) -> List<Application> {
  claim every each in result {
    any row in @rows { row.run() == run and row.application == each }
  }

  claim every i, each in result {
    every ahead in result[..i] { ahead != each and ahead.clearance <= each.clearance }
  }

  listed = @rows
    .filter(each => each.run() == run)
    .map(each => each.application)
    .sorted_by(each => each.clearance)
  var applications = List<Application>()
  for at, application in listed {
    invariant every each in applications { listed[..at].has(each) }

    applications.push_unique(application)
  }

  applications
}
