// Reads a journey's log from text, and replays it. README.md describes the format.
import ./dimensions { Dimensions }
import ./fields { BadFile, BadLine, Fields, each_line, moment_example, parse_moment }
import ./journey { Event, EventError, Journey, Terms }
import ./period { Period }
import ./plan { Plan }

pub data Entry { line: Int, text: Text, at: Moment, event: Event }

pub fn parse(text: Str) -> List<Entry> {
  var entries = List<Entry>()
  each_line(text, (edit line) => {
    at = parse_moment(line.word(moment_example))
      else fail BadLine { message: "expected {moment_example}" }

    // Checked here as well as in the replay, which may be given only the entries up to some time.
    if entries.last() is some(last) and at < last.at {
      fail BadLine { message: event_message(:out_of_order) }
    }

    event = read_event(edit line)
    entries.push(Entry { line: line.number, text: line.text, at, event })
  })

  entries
}

// Returns the journey after the last entry, and shows it to `observe` after each.
pub fn replay(take plan: Plan, entries: [Entry], observe: fn(Entry, Journey)) -> Journey {
  first = entries.first() else fail BadFile { message: "nothing has been logged yet" }
  :trailer(convoy) = first.event
    else fail BadFile { line: first.line, message: "the first entry has to be a trailer" }

  var trip = Journey(plan, first.at, convoy)
  for entry in entries {
    trip.record(entry.at, entry.event) catch problem {
      fail BadFile { line: entry.line, message: event_message(problem) }
    }

    observe(entry, trip)
  }

  trip
}

const keywords = "trailer, approve, roadworks, delay or reached"

fn read_event(edit line: Fields) -> Event {
  match line.word(keywords) {
    "trailer" => :trailer(read_dimensions(edit line))
    "approve" => :approve(line.word("a clearance"), read_terms(edit line))
    "roadworks" => :roadworks(line.word("a leg"), Period {
      from: line.moment("from"),
      until: line.moment("until"),
    })
    "delay" => :delay(line.moment("until"))
    "reached" => :reached(line.word("a place"))
    else => fail BadLine { message: "expected {keywords}" }
  }
}

fn read_dimensions(edit line: Fields) -> Dimensions {
  Dimensions {
    length: line.measure("length"),
    width: line.measure("width"),
    height: line.measure("height"),
    weight: line.measure("weight"),
  }
}

fn read_terms(edit line: Fields) -> Terms {
  states_a_size = ["length", "width", "height", "weight"].any(key => line.has(key))
  Terms {
    from: if line.has("from") { line.moment("from") } else { none },
    until: if line.has("until") { line.moment("until") } else { none },
    dimensions: if states_a_size { read_dimensions(edit line) } else { none },
    hours: line.hours(),
  }
}

fn event_message(problem: EventError) -> Text {
  match problem {
    :out_of_order => "this is earlier than the entry before it"
    :unknown_clearance(name) => "the plan has no clearance called {name}"
    :unknown_leg(name) => "the plan has no leg called {name}"
    :unknown_place(name) => "the plan has no place called {name}"
    :not_ahead(name) => "the convoy has already reached {name}"
    :permit_without_dimensions => "a permit has to state its length, width, height and weight"
    :misplaced_hours => "only a permit or an escort can have hours"
    :survey_in_future => "a survey can't be dated later than its entry"
    :short_notice => "a notice can't start until its lead time has run"
    :empty_period => "this has to end after it starts"
    :outlasts_lifetime => "this would last longer than the lifetime in the plan"
    :off_calendar => "this would last past the year 9999"
  }
}
