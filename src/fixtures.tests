// Short ways for the tests to write times, sizes and routes.
import ./dimensions { Dimensions, Metres }
import ./period { Period }
import ./route { Leg, Place, Route }

pub fn hour(n: Int) -> Moment { Moment.epoch() + n * 1h }

pub fn hours(from: Int, until: Int) -> Period { Period { from: hour(from), until: hour(until) } }

pub fn of_length(length: Metres) -> Dimensions {
  Dimensions { length, width: 4, height: 4, weight: 60 }
}

// Each leg takes two hours, and the numbers are the lengths of the bays:
//
//   port 100 --a-- junction --b-- layby 70 --c-- yard 90 --d-- site 100
pub fn sample_route() -> Route {
  Route(
    [
      Place { name: "port", bay: 100 },
      Place { name: "junction" },
      Place { name: "layby", bay: 70 },
      Place { name: "yard", bay: 90 },
      Place { name: "site", bay: 100 },
    ],
    ["a", "b", "c", "d"].map(name => Leg { name, drive: 2h }),
  )
}
