import ./fixtures { hour, hours, of_length, sample_plan }
import ./model
import ./model_text { log_text, writable_world }

const first_line = "1970-01-01T01:00 trailer length=70 width=4 height=4 weight=60\n"

test "each kind of event is read" {
  entries = parse(
    first_line + """
      1970-01-01T02:00 approve survey
      1970-01-01T02:00 approve permit weight=4 height=3 width=2.5 length=1 until=1970-01-01T09:00
      1970-01-01T03:00 approve escort from=1970-01-02T00:00
      1970-01-01T04:00 roadworks b from=1970-01-01T05:00 until=1970-01-01T06:00
      1970-01-01T05:00 delay until=1970-01-01T07:00
      1970-01-01T09:00   reached junction  # At last.
      """
  )
  stated = Dimensions { length: 1, width: 2.5, height: 3, weight: 4 }
  expect entries.map(entry => entry.event) == [
    :trailer(of_length(70)),
    :approve("survey", Terms {}),
    :approve("permit", Terms { until: hour(9), dimensions: stated }),
    :approve("escort", Terms { from: hour(24) }),
    :roadworks("b", hours(5, 6)),
    :delay(hour(7)),
    :reached("junction"),
  ]
  expect entries[6].text == "1970-01-01T09:00 reached junction"

  var counts = List<Int>()
  trip = replay(sample_plan(), entries, (_, so_far) => counts.push(so_far.approvals.size))
  expect counts == [0, 1, 2, 3, 3, 3, 3]
  expect trip.now == hour(9) and trip.position == 1
}

test "a random log is read just as it was written, and all of it is replayed" {
  has_hours = each(false, true)
  for seed in 0..2000 {
    world = writable_world(u64(seed), has_hours)
    entries = parse(log_text(world))
    expect entries.map(entry => (entry.at, entry.event))
      == world.log.map(((at, step)) => (model.moment(at), step.event()))

    var trip = replay(world.plan(), entries, (_, _) => {})
    trip.advance(model.moment(world.now))
    expect trip == world.journey()
  }
}

fn mistake(text: Str) -> Text {
  plan = sample_plan()
  _ = replay(plan, parse(text), (_, _) => {}) catch bad {
    return "{bad.line else 0}: {bad.message}"
  }

  "none"
}

test "a mistake in an entry is reported with its line" {
  (line, message) = each(
    ("approve survey", "expected a time such as 2027-03-01T08:00"),
    ("1970-01-01T00:59 approve survey", "this is earlier than the entry before it"),
    ("1970-01-01T02:00 park", "expected trailer, approve, roadworks, delay or reached"),
    ("1970-01-01T02:00 delay until=noon", "until= should be a time such as 2027-03-01T08:00"),
    ("1970-01-01T02:00 approve permit length=80 width=4 height=4", "weight= is missing"),
    (
      "1970-01-01T02:00 approve permit",
      "a permit has to state its length, width, height and weight",
    ),
    ("1970-01-01T02:00 approve survey untill=1970-01-01T03:00", "didn't expect untill="),
    (
      "1970-01-01T02:00 approve escort hours=sat",
      "hours= should be windows such as mon-fri/22:00-05:00,sun/06:00-10:00",
    ),
    (
      "1970-01-01T02:00 approve survey hours=00:00-24:00",
      "only a permit or an escort can have hours",
    ),
    ("1970-01-01T02:00 reached port", "the convoy has already reached port"),
    ("1970-01-01T02:00 reached moon", "the plan has no place called moon"),
    (
      "1970-01-01T02:00 roadworks e from=1970-01-01T03:00 until=1970-01-01T04:00",
      "the plan has no leg called e",
    ),
    (
      "1970-01-01T02:00 approve survey from=1970-01-01T02:01",
      "a survey can't be dated later than its entry",
    ),
    (
      "1970-01-01T02:00 approve notice from=1970-01-01T04:59",
      "a notice can't start until its lead time has run",
    ),
    ("1970-01-01T02:00 approve notice until=1970-01-01T05:00", "this has to end after it starts"),
    (
      "1970-01-01T02:00 approve escort until=1970-01-01T14:01",
      "this would last longer than the lifetime in the plan",
    ),
    ("9999-12-31T23:00 approve escort", "this would last past the year 9999"),
  )
  expect mistake(first_line + line) == "2: {message}"
}

test "a size that's only partly stated is refused, and isn't taken to be the convoy's" {
  (stated, missing) = each(
    ("length=1", "width"),
    ("width=1", "length"),
    ("height=1", "length"),
    ("weight=1", "length"),
  )
  expect mistake(first_line + "1970-01-01T02:00 approve survey {stated}")
    == "2: {missing}= is missing"
}

test "a log begins with the convoy's size" {
  expect mistake("# Nothing yet") == "0: nothing has been logged yet"
  expect mistake("\n1970-01-01T00:00 approve survey") == "2: the first entry has to be a trailer"
}
