// Short ways for the tests to write times, sizes and routes.
import ./dimensions { Dimensions, Metres }
import ./hours as weekly { Hours, Window }
import ./journey { Journey, Terms }
import ./period { Period }
import ./plan { Kind, Plan, Requirement }
import ./route { Leg, Place, Route }

pub fn hour(n: Int) -> Moment { Moment.epoch() + n * 1h }

pub fn hours(from: Int, until: Int) -> Period { Period { from: hour(from), until: hour(until) } }

// Opens at this hour of each day, for so many hours.
pub fn daily(opens: Int, length: Int) -> Hours {
  Hours(List.filled_by(7, day => Window { opens: day * 24h + opens * 1h, length: length * 1h }))
}

pub fn of_length(length: Metres) -> Dimensions {
  Dimensions { length, width: 4, height: 4, weight: 60 }
}

// Each leg takes two hours, and the numbers are the lengths of the bays:
//
//   port 100 --a-- junction --b-- layby 70 --c-- yard 90 --d-- site 100
pub fn sample_route() -> Route {
  Route(
    [
      Place { name: "port", bay: 100 },
      Place { name: "junction" },
      Place { name: "layby", bay: 70 },
      Place { name: "yard", bay: 90 },
      Place { name: "site", bay: 100 },
    ],
    ["a", "b", "c", "d"].map(name => Leg { name, drive: 2h }),
  )
}

// `legs` and `needs` are names with spaces between them, and the times are in hours.
pub fn paper(
  kind: Kind,
  name: Str,
  legs: Str,
  lifetime: Int = 1000,
  lead: Int = 0,
  needs: Str = "",
  during: Hours? = none,
) -> Requirement {
  Requirement {
    kind,
    name,
    legs: legs.words().map(word => copy word),
    lifetime: lifetime * 1h,
    lead: lead * 1h,
    prerequisites: needs.words().map(word => copy word),
    hours: during,
  }
}

// One chain of paperwork for the whole of the sample route.
pub fn sample_plan() -> Plan {
  Plan(sample_route(), [
    paper(:survey, "survey", "a b c d", lifetime: 200, lead: 10),
    paper(:permit, "permit", "a b c d", lifetime: 100, lead: 20, needs: "survey"),
    paper(:escort, "escort", "c d", lifetime: 12, lead: 5, needs: "permit"),
    paper(:notice, "notice", "d", lifetime: 50, lead: 3, needs: "permit"),
  ])
}

// A convoy of 70 metres, at hour 0.
pub fn start(plan: Plan) -> Journey { Journey(plan, hour(0), of_length(70)) }

// Logs an approval of each of the names, for a convoy of up to 80 metres.
pub fn approve(edit trip: Journey, names: Str, from: Int? = none, during: Hours? = none) {
  terms = Terms { from: from.map(n => hour(n)), dimensions: of_length(80), hours: during }
  for name in names.words() { trip.record(trip.now, :approve(name, terms)) }
}

pub fn fully_approved() -> Journey {
  var trip = start(sample_plan())
  approve(edit trip, "survey permit escort notice")
  trip
}
