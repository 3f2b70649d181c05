// What the planner supplies: the route, and the clearances that each leg needs.
import graph
import ./hours { Hours, wait_past_closures }
import ./period { PositiveDuration, Wait }
import ./route { LegId, Passage, PlaceId, Route }

pub type Kind = survey | permit | escort | notice
pub type LeadTime = Duration where it >= 0s

pub fn Kind.may_have_hours(self) -> Bool { self is :permit | :escort }

// A clearance as the planner describes it, with its legs and prerequisites by name.
pub data Requirement {
  kind: Kind,
  name: Text,
  legs: List<Text>,
  lifetime: PositiveDuration,
  lead: LeadTime,  // From applying for it, or giving it if it's a notice, until it can be used.
  prerequisites: List<Text> = [],
  hours: Hours? = none,  // They go with each approval that doesn't state its own.
}

// A position in a plan's list of clearances.
pub type ClearanceId = Size

pub data Clearance {
  kind: Kind,
  name: Text,
  legs: List<LegId>,
  lifetime: PositiveDuration,
  lead: LeadTime,
  prerequisites: List<ClearanceId>,
  hours: Hours?,
}

// The wait that an approval with these hours calls for. They only bind the legs that are listed.
pub fn Clearance.wait_for_approval_hours(self, hours: Hours?, passage: Passage) -> Wait {
  if hours is not none and @legs.has(passage.leg) {
    wait_past_closures(hours, passage.period)
  } else {
    0s
  }
}

pub type Plan {
  pub readonly route: Route,
  pub readonly clearances: List<Clearance>,
  needed: List<List<Bool>>,  // What needed_on returns for each leg, since every search asks.
}
  // Each clearance comes after its prerequisites, so one pass over the list follows every chain.
  claim is_in_dependency_order(@clearances)

  // A name in the log can only mean one clearance.
  claim @clearances.all_distinct(clearance => clearance.name)

  // No leg can be driven without paperwork.
  claim every leg in 0..@route.legs.size {
    any each in @clearances { each.legs.has(leg) }
  }

  claim every leg, marks in @needed {
    is_spread(@clearances, @clearances.map(each => each.legs.has(leg)), marks, 0)
  }

spec fn is_in_dependency_order(clearances: [Clearance]) -> Bool {
  every id, clearance in clearances {
    every earlier in clearance.prerequisites { earlier < id }
  }
}

// The clearance says all that the requirement does, and no more: each of its numbers stands for the
// leg or the prerequisite that the planner named in that position.
spec fn is_as_written(
  clearance: Clearance,
  requirement: Requirement,
  route: Route,
  clearances: [Clearance],
) -> Bool {
  clearance.kind == requirement.kind
    and clearance.name == requirement.name
    and clearance.lifetime == requirement.lifetime
    and clearance.lead == requirement.lead
    and clearance.hours == requirement.hours
    and clearance.legs.size == requirement.legs.size
    and clearance.prerequisites.size == requirement.prerequisites.size
    and (every i, id in clearance.legs {
      route.legs.get(id) is some(leg) and leg.name == requirement.legs[i]
    })
    and (every i, id in clearance.prerequisites {
      clearances.get(id) is some(other) and other.name == requirement.prerequisites[i]
    })
}

pub type PlanError =
  | repeated_clearance(Text)
  | unknown_leg(clearance: Text, leg: Text)
  | unknown_prerequisite(clearance: Text, prerequisite: Text)
  | circular(List<Text>)
  | leg_without_paperwork(Text)
  | misplaced_hours(Text)

// The requirements may be in any order.
pub fn Plan.new(take route: Route, requirements: [Requirement]) -> Plan {
  // Nothing that the planner wrote is dropped or changed, and nothing is added.
  claim if succeeds {
    result.route == route and result.clearances.size == requirements.size
  }

  claim if succeeds {
    every requirement in requirements {
      any each in result.clearances { is_as_written(each, requirement, route, result.clearances) }
    }
  }

  order = dependency_order(requirements)
  var clearances = List<Clearance>(), ids = Map<Text, ClearanceId>()
  for done, position in order {
    invariant clearances.size == done
    invariant every name, id in ids { id < clearances.size and clearances[id].name == name }
    invariant every id, clearance in clearances {
      is_as_written(clearance, requirements[order[id]], route, clearances)
    }

    Requirement { kind, name, legs, lifetime, lead, prerequisites, hours } = requirements[position]
    if hours is not none and not kind.may_have_hours() { fail PlanError.misplaced_hours(name) }

    clearances.push(Clearance {
      kind,
      name,
      legs: legs.map(leg => route.find_leg(leg) else fail PlanError.unknown_leg(name, leg)),
      lifetime,
      lead,
      prerequisites: prerequisites.map(
        each => ids.get(each) else panic("prerequisites come first")
      ),
      hours,
    })

    ids[name] = clearances.size - 1
  }

  covered = Set.of(clearances.flat_map(clearance => clearance.legs))
  for id, leg in route.legs {
    if not covered.has(id) { fail PlanError.leg_without_paperwork(leg.name) }
  }

  var needed = List<List<Bool>>()
  for leg in 0..route.legs.size {
    invariant needed.size == leg and every done, marks in needed {
      is_spread(clearances, clearances.map(each => each.legs.has(done)), marks, 0)
    }

    needed.push(with_prerequisites(clearances, clearances.map(each => each.legs.has(leg))))
  }

  Plan { route, clearances, needed }
}

// Returns the positions of the requirements, each after those of its prerequisites.
fn dependency_order(requirements: [Requirement]) -> List<u32> {
  claim if succeeds { requirements.all_distinct(requirement => requirement.name) }
  claim if succeeds {
    result.size == requirements.size
      and result.all_distinct(position => position)
      and (every position in result { position < requirements.size })
      and (every position in 0..requirements.size {
        any each in result { each == position }
      })
  }

  var positions = Map<Text, Int>()
  for position, requirement in requirements {
    if positions.has(requirement.name) { fail PlanError.repeated_clearance(requirement.name) }
    positions[requirement.name] = position
  }

  edges = requirements.map(requirement => requirement.prerequisites.map(name => {
    positions.get(name) else fail PlanError.unknown_prerequisite(requirement.name, name)
  }))

  order = graph.Graph.of_lists(edges).reverse_toposort() catch cycle {
    fail PlanError.circular(cycle.nodes.map(position => requirements[position].name))
  }

  // Every position is there, which leaves no room for one to be there twice.
  proof pigeonhole(range_list(0, order.size), n => n, order.map(position => Int(position)))
  order
}

pub fn Plan.find_clearance(self, name: Str) -> ClearanceId? {
  @clearances.find_where(clearance => clearance.name == name)
}

// Whether `other` is a prerequisite of `id`, or of one of its prerequisites, and so on.
pub spec fn Plan.rests_on(self, id: Int, other: Int) -> Bool {
  decreases id
  claim if result { other < id }

  clearance = @clearances.get(id) else return false
  any each in clearance.prerequisites { each == other or @rests_on(each, other) }
}

// Whether the leg needs the clearance, directly or as a prerequisite.
pub spec fn Plan.needs(self, leg: LegId, id: Int) -> Bool {
  decreases @clearances.size - id

  clearance = @clearances.get(id) else return false
  clearance.legs.has(leg) or any later in id + 1..@clearances.size {
    @clearances[later].prerequisites.has(id) and @needs(leg, later)
  }
}

pub spec fn Plan.needs_from(self, place: PlaceId, id: Int) -> Bool {
  any leg in place..@route.legs.size { @needs(leg, id) }
}

// Says for each clearance whether the leg needs it.
pub fn Plan.needed_on(self, leg: LegId) -> List<Bool> {
  claim result.size == @clearances.size
  claim every id in 0..result.size { result[id] == @needs(leg, id) } by {
    spread_is_needed(self, leg, result, 0)
  }

  @needed[leg]
}

// The same, for all of the legs from a place to the end of the route.
pub fn Plan.needed_from(self, place: PlaceId) -> List<Bool> {
  claim result.size == @clearances.size
  claim every id in 0..result.size {
    if @needs_from(place, id) { result[id] }
  } by {
    spread_has_needed(self, place, result, 0)
  }

  with_prerequisites(
    @clearances,
    @clearances.map(clearance => clearance.legs.any(leg => leg >= place)),
  )
}

// `after` marks just what `before` does, and the prerequisites of what it marks from `first` on.
spec fn is_spread(clearances: [Clearance], before: [Bool], after: [Bool], first: Size) -> Bool {
  count = clearances.size
  before.size == count and after.size == count and every id in 0..count {
    after[id]
      == (before[id]
        or any later in first..count { after[later] and clearances[later].prerequisites.has(id) })
  }
}

fn with_prerequisites(clearances: [Clearance], take is_needed: List<Bool>) -> List<Bool> {
  proved require is_needed.size == clearances.size, is_in_dependency_order(clearances)
  claim is_spread(clearances, old is_needed, result, 0)

  for id, clearance in reverse clearances {
    // Prerequisites come earlier, so the marks from `id` on are final.
    invariant is_spread(clearances, old is_needed, is_needed, id)

    if not is_needed[id] { continue }
    spec so_far = is_needed
    for at, prerequisite in clearance.prerequisites {
      invariant every other in 0..is_needed.size {
        is_needed[other] == (so_far[other] or clearance.prerequisites[..at].has(other))
      }

      is_needed[prerequisite] = true
    }
  }

  is_needed
}

proof fn spread_is_needed(plan: Plan, leg: LegId, marks: [Bool], first: Size) {
  require is_spread(
    plan.clearances,
    plan.clearances.map(clearance => clearance.legs.has(leg)),
    marks,
    0,
  )
  decreases marks.size - first
  claim every id in first..marks.size { marks[id] == plan.needs(leg, id) }

  if first < marks.size { spread_is_needed(plan, leg, marks, first + 1) }
}

proof fn spread_has_needed(plan: Plan, place: PlaceId, marks: [Bool], first: Size) {
  require is_spread(
    plan.clearances,
    plan.clearances.map(each => each.legs.any(leg => leg >= place)),
    marks,
    0,
  )
  decreases marks.size - first
  claim every id in first..marks.size {
    if plan.needs_from(place, id) { marks[id] }
  }

  if first < marks.size { spread_has_needed(plan, place, marks, first + 1) }
}
