// What the planner supplies: the route, and the clearances that each leg needs.
import graph
import ./period { PositiveDuration }
import ./route { LegId, PlaceId, Route }

pub type Kind = survey | permit | escort | notice
pub type LeadTime = Duration where it >= 0s

// A clearance as the planner describes it, with its legs and prerequisites by name.
pub data Requirement {
  kind: Kind,
  name: Text,
  legs: List<Text>,
  lifetime: PositiveDuration,
  lead: LeadTime,  // From applying for it, or giving it if it's a notice, until it can be used.
  prerequisites: List<Text> = [],
}

// A position in a plan's list of clearances.
pub type ClearanceId = Size

pub data Clearance {
  kind: Kind,
  name: Text,
  legs: List<LegId>,
  lifetime: PositiveDuration,
  lead: LeadTime,
  prerequisites: List<ClearanceId>,
}

pub type Plan { pub readonly route: Route, pub readonly clearances: List<Clearance> }
  // Each clearance comes after its prerequisites, so one pass over the list follows every chain.
  claim is_in_dependency_order(@clearances)

spec fn is_in_dependency_order(clearances: [Clearance]) -> Bool {
  every id, clearance in clearances {
    every earlier in clearance.prerequisites { earlier < id }
  }
}

pub type PlanError =
  | repeated_clearance(Text)
  | unknown_leg(clearance: Text, leg: Text)
  | unknown_prerequisite(clearance: Text, prerequisite: Text)
  | circular(List<Text>)
  | leg_without_paperwork(Text)

// The requirements may be in any order.
pub fn Plan.new(take route: Route, requirements: [Requirement]) -> Plan {
  var clearances = List<Clearance>(), ids = Map<Text, ClearanceId>()
  for position in dependency_order(requirements) {
    invariant every _, id in ids { id < clearances.size }

    Requirement { kind, name, legs, lifetime, lead, prerequisites } = requirements[position]
    clearances.push(Clearance {
      kind,
      name,
      legs: legs.map(leg => route.find_leg(leg) else fail PlanError.unknown_leg(name, leg)),
      lifetime,
      lead,
      prerequisites: prerequisites.map(
        each => ids.get(each) else panic("prerequisites come first")
      ),
    })

    ids[name] = clearances.size - 1
  }

  covered = Set.of(clearances.flat_map(clearance => clearance.legs))
  for id, leg in route.legs {
    if not covered.has(id) { fail PlanError.leg_without_paperwork(leg.name) }
  }

  Plan { route, clearances }
}

// Returns the positions of the requirements, each after those of its prerequisites.
fn dependency_order(requirements: [Requirement]) -> List<u32> {
  var positions = Map<Text, Int>()
  for position, requirement in requirements {
    if positions.has(requirement.name) { fail PlanError.repeated_clearance(requirement.name) }
    positions[requirement.name] = position
  }

  edges = requirements.map(requirement => requirement.prerequisites.map(name => {
    positions.get(name) else fail PlanError.unknown_prerequisite(requirement.name, name)
  }))

  graph.Graph.of_lists(edges).reverse_toposort() catch cycle {
    fail PlanError.circular(cycle.nodes.map(position => requirements[position].name))
  }
}

pub fn Plan.find_clearance(self, name: Str) -> ClearanceId? {
  @clearances.find_where(clearance => clearance.name == name)
}

// Says for each clearance whether the leg needs it, directly or as a prerequisite.
pub fn Plan.needed_on(self, leg: LegId) -> List<Bool> {
  @with_prerequisites(@clearances.map(clearance => clearance.legs.has(leg)))
}

// The same, for all of the legs from a place to the end of the route.
pub fn Plan.needed_from(self, place: PlaceId) -> List<Bool> {
  @with_prerequisites(@clearances.map(clearance => clearance.legs.any(leg => leg >= place)))
}

fn Plan.with_prerequisites(self, take is_needed: List<Bool>) -> List<Bool> {
  for id, clearance in reverse @clearances {
    if not is_needed[id] { continue }
    for prerequisite in clearance.prerequisites { is_needed[prerequisite] = true }
  }

  is_needed
}
