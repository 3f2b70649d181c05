// Reads a plan from text. README.md describes the format.
import ./fields { BadFile, BadLine, Fields, each_line }
import ./plan { Kind, Plan, PlanError, Requirement }
import ./route { Leg, Place, Route, RouteError }

pub fn parse(text: Str) -> Plan {
  var places = List<Place>(), legs = List<Leg>(), requirements = List<Requirement>()
  each_line(text, (edit line) => {
    keyword = line.word(keywords)
    match keyword {
      "place" if places.size > legs.size => fail BadLine {
        message: "expected a leg before this place",
      }
      "place" => places.push(read_place(edit line))
      "leg" if places.size == legs.size => fail BadLine {
        message: "expected a place before this leg",
      }
      "leg" => legs.push(read_leg(edit line))
      else => {
        kind = Kind.from_name(keyword) else fail BadLine { message: "expected {keywords}" }
        requirements.push(read_requirement(kind, edit line))
      }
    }
  })

  road = Route(places, legs) catch problem { fail BadFile { message: route_message(problem) } }
  Plan(road, requirements) catch problem { fail BadFile { message: plan_message(problem) } }
}

const keywords = "place, leg, survey, permit, escort or notice"

fn read_place(edit line: Fields) -> Place {
  Place { name: line.word("a name"), bay: if line.has("bay") { line.measure("bay") } else { none } }
}

fn read_leg(edit line: Fields) -> Leg {
  Leg { name: line.word("a name"), drive: line.positive_duration("drive"), hours: line.hours() }
}

fn read_requirement(kind: Kind, edit line: Fields) -> Requirement {
  // The plan refuses this too, but it can't give the line.
  if line.has("hours") and not kind.may_have_hours() {
    fail BadLine { message: "only a permit or an escort can have hours" }
  }

  Requirement {
    kind,
    name: line.word("a name"),
    legs: line.names("legs"),
    lifetime: line.positive_duration("lifetime"),
    lead: line.duration("lead"),
    prerequisites: if line.has("needs") { line.names("needs") } else { [] },
    hours: line.hours(),
  }
}

fn route_message(problem: RouteError) -> Text {
  match problem {
    :no_legs => "the route has no legs"
    :wrong_place_count => "the route has to end at a place"
    :repeated_place(name) => "two places are called {name}"
    :repeated_leg(name) => "two legs are called {name}"
  }
}

fn plan_message(problem: PlanError) -> Text {
  match problem {
    :repeated_clearance(name) => "two clearances are called {name}"
    :unknown_leg(name, leg) => "{name} is for {leg}, which isn't a leg"
    :unknown_prerequisite(name, other) => "{name} needs {other}, which isn't a clearance"
    :circular(names) => "prerequisites go in a circle: {names.join(" needs ")} needs {names[0]}"
    :leg_without_paperwork(leg) => "no clearance is listed for {leg}"
    :misplaced_hours(name) => "{name} can't have hours, since it isn't a permit or an escort"
  }
}
