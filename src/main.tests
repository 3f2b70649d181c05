// These tests run the real main on a simulated machine.
import server/scenarios { CommandResult, run_command, write_file }
import ./model
import ./model_text { log_text, plan_text, time_text, writable_world }

pub const example_plan: Str = embed "../examples/blade.plan"
pub const example_log: Str = embed "../examples/blade.log"
const example_status: Str = embed "../test/blade.status"

pub const one_leg = "place x bay=80\nleg a drive=1h\nplace y bay=80"
pub const one_road = "place port bay=100\nleg road drive=2h\nplace site bay=100"
pub const dock_escort = "escort dock-escort legs=dock-road lifetime=12h lead=1h"

// Two legs with a bay between them.
pub fn via_yard(town_hours: Str = "") -> Text {
  """
    place port bay=100
    leg dock-road drive=1h
    place yard bay=100
    leg town drive=2h {town_hours}
    place site bay=100
    """
}

// One leg, and a permit for it.
pub fn county_road(leg: Str = "drive=2h", end: Str = "bay=100") -> Text {
  """
    place a bay=100
    leg l1 {leg}
    place b {end}
    permit county legs=l1 lifetime=28d lead=5d
    """
}

pub const size = "length=70 width=4 height=4 weight=60"
pub const tall_size = "length=70 width=4 height=5 weight=60"

// The first entry of a log. March 1st is a Monday.
pub const trailer: Text = "2027-03-01T08:00 trailer {size}"
pub const tall_trailer: Text = "2027-03-01T08:00 trailer {tall_size}"
pub const midnight_trailer: Text = "2027-03-01T00:00 trailer {size}"

// Runs the command on a new machine, whose files `plan` and `log` have these lines.
pub fn run_on(plan_lines: [Str], log_lines: [Str], command: Str = "plan log") -> CommandResult {
  (plan, log) = (plan_lines.join("\n"), log_lines.join("\n"))
  var ran: CommandResult? = none
  scenarios.run(main, autostart: false, files: [("plan", plan), ("log", log)], () => {
    ran = run_command(command)
  })

  ran else panic("the scene has run")
}

// A success that prints these lines, and nothing else.
pub fn printed(lines: Str) -> CommandResult { CommandResult { stdout: "{lines}\n" } }

fn with_example(scene: fn()) {
  scenarios.run(
    main,
    autostart: false,
    files: [("plan", example_plan), ("log", example_log)],
    scene,
  )
}

test "the example's status" with scenarios {
  with_example(() => {
    expect run_command("plan log") == CommandResult { stdout: example_status }
  })
}

test "a convoy that fits nowhere is told why there's no forecast" with scenarios {
  with_example(() => {
    write_file(
      "log",
      example_log + "2027-03-10T07:00 trailer length=151 width=4 height=4 weight=60",
    )
    output = run_command("plan log").stdout
    expect output.contains("\nNot cleared to leave roundabout.\n")
    expect output.contains("no forecast past roundabout: no stopping place after it is 151 m long.")
  })
}

test "a convoy that has arrived needs nothing" with scenarios {
  with_example(() => {
    write_file("log", example_log + "2027-03-20T07:00 reached windy-rigg")
    expect run_command("plan log").stdout.ends_with("62 t.\n\nArrived at windy-rigg.\n")
  })
}

test "--at leaves out later entries, and lets time pass after the last" with scenarios {
  with_example(() => {
    expect run_command("plan log --at 2027-03-09T15:59").stdout.contains("Cleared all the way")
    expect run_command("plan log --at 2027-03-09T16:00").stdout.contains("as far as quarry-yard")

    // The bridge notice has run out, and the convoy is too long to wait at the truck stop.
    late = run_command("plan log --at 2027-03-16T00:00").stdout
    expect late.contains("Not cleared to leave roundabout.")
    expect late.contains("bridge-notice  runs out at 2027-03-15T12:00, too soon for river-bridge")

    expect run_command("plan log --at 2027-01-01T00:00")
      == CommandResult { exit_code: 1, stderr: "convoy: log: nothing has been logged yet\n" }
    expect run_command("plan log --at noon").exit_code == 2
  })
}

test "--replay shows what each entry did, and then the status" with scenarios {
  with_example(() => {
    output = run_command("plan log --replay").stdout
    expect output.ends_with(example_status)
    expect output.contains("""
      2027-03-09T16:00 trailer length=78 width=4.2 height=4.6 weight=62
        Cleared as far as quarry-yard, leaving 2027-03-10T06:00 and arriving 2027-03-10T10:15.
        Needs moor-permit, police-escort.
      """)
  })
}

test "the command reports on a random journey as of any time, as if its log ended there" (
  seed: u64,
  entry: u8,
  has_hours: Bool,
) with scenarios {
  world = writable_world(seed, has_hours)
  now = world.log[Int(entry) % world.log.size].0 + Int(entry) % 2
  trip = model.World { ..world, now, log: world.log.filter(each => each.0 <= now) }.journey()
  with_example(() => {
    write_file("plan", plan_text(world))
    write_file("log", log_text(world))
    expect run_command("plan log --at {time_text(now)}")
      == CommandResult { stdout: report.status(trip, Outlook(trip)) }
  })
}

fn status_for(clearances: Str, entries: Str) -> Text {
  write_file("plan", one_leg + "\n" + clearances)
  write_file("log", midnight_trailer + "\n" + entries)
  run_command("plan log").stdout
}

test "paperwork that would run off the calendar ends the forecast" with scenarios {
  with_example(() => {
    times = each("lifetime=3000000d lead=1d", "lifetime=1d lead=3000000d")
    expect status_for("escort e legs=a {times}", "")
      .contains("no forecast past x: the paperwork would run past the year 9999.")
  })
}

fn expect_report(plan_lines: Str, log_lines: Str, expected: Str, command: Str = "plan log") {
  with_example(() => {
    write_file("plan", plan_lines)
    write_file("log", log_lines)
    expect run_command(command) == CommandResult { stdout: "{expected}\n" }
  })
}

const past_roundabout = """
  place port bay=100
  leg dock-road drive=1h
  place roundabout
  leg bypass drive=2h
  place truck-stop bay=100
  leg moor-road drive=3h
  place site bay=100
  escort dock-escort legs=dock-road lifetime=12h lead=1h
  escort police legs=bypass,moor-road lifetime=12h lead=1h
  """

test "three weeks on a roundabout come with the offer of a sooner way out" with scenarios {
  log = """
    2027-03-01T08:00 trailer length=70 width=4 height=5 weight=60
    2027-03-01T08:00 approve dock-escort
    2027-03-01T08:00 approve police from=2027-03-22T08:00
    2027-03-01T09:00 reached roundabout
    """
  expect_report(past_roundabout, log, """
    As of 2027-03-01T09:00 the convoy is at roundabout, which is NOT a safe stopping place for it.
    It is 70 m long, 4 m wide and 5 m high, and weighs 60 t.

    Cleared all the way to site, leaving 2027-03-22T08:00 and arriving 2027-03-22T13:00.
      2027-03-22T08:00  bypass     roundabout to truck-stop
      2027-03-22T10:00  moor-road  truck-stop to site

    Sooner way out, not cleared: leave roundabout 2027-03-01T10:00, reach truck-stop 2027-03-01T12:00.
      2027-03-01T09:00  book police  valid from 2027-03-01T10:00

    Still good:
      police
    """)
}

test "no way out is offered if a new escort would come no sooner" with scenarios {
  log = """
    2027-03-01T08:00 trailer length=70 width=4 height=5 weight=60
    2027-03-01T08:00 approve dock-escort
    2027-03-01T08:00 approve police from=2027-03-01T10:00
    2027-03-01T09:00 reached roundabout
    """
  expect_report(past_roundabout, log, """
    As of 2027-03-01T09:00 the convoy is at roundabout, which is NOT a safe stopping place for it.
    It is 70 m long, 4 m wide and 5 m high, and weighs 60 t.

    Cleared all the way to site, leaving 2027-03-01T10:00 and arriving 2027-03-01T15:00.
      2027-03-01T10:00  bypass     roundabout to truck-stop
      2027-03-01T12:00  moor-road  truck-stop to site

    Still good:
      police
    """)
}

const short_lived_survey = """
  place port bay=100
  leg dock-road drive=1h
  place yard bay=100
  leg road drive=2h
  place site bay=100
  escort dock-escort legs=dock-road lifetime=12h lead=1h
  survey road-survey legs=road lifetime=4d lead=1d
  permit road-permit legs=road lifetime=28d lead=5d needs=road-survey
  """

test "a survey that can't last until its permit comes isn't called still good" with scenarios {
  log = """
    2027-03-01T08:00 trailer length=70 width=4 height=5 weight=60
    2027-03-01T09:00 approve dock-escort
    2027-03-01T09:00 approve road-survey
    """
  expect_report(short_lived_survey, log, """
    As of 2027-03-01T09:00 the convoy is at port.
    It is 70 m long, 4 m wide and 5 m high, and weighs 60 t.

    Cleared as far as yard, leaving 2027-03-01T09:00 and arriving 2027-03-01T10:00.
      2027-03-01T09:00  dock-road  port to yard

    Still good:
      dock-escort

    Not certain, since it's needed past the forecast:
      road-survey

    Renewals, in order:
      1.  road-permit  not approved yet, and needed for road

    There is no forecast past yard: a new road-survey would run out before the next stop.
    Paperwork past there is judged as if the convoy drove straight on.
    """)
}

test "a wait for an escort gets a row, unless it's before the first leg" with scenarios {
  log = """
    2027-03-01T08:00 trailer length=70 width=4 height=5 weight=60
    2027-03-01T08:00 approve dock-escort from=2027-03-01T09:00
    2027-03-01T08:00 approve police until=2027-03-01T12:00
    2027-03-01T08:00 approve police from=2027-03-01T12:01
    """
  expect_report(past_roundabout, log, """
    As of 2027-03-01T08:00 the convoy is at port.
    It is 70 m long, 4 m wide and 5 m high, and weighs 60 t.

    Cleared all the way to site, leaving 2027-03-01T09:00 and arriving 2027-03-01T15:01.
      2027-03-01T09:00  dock-road  port to roundabout
      2027-03-01T10:00  bypass     roundabout to truck-stop
      2027-03-01T12:00  wait       at truck-stop until 2027-03-01T12:01
      2027-03-01T12:01  moor-road  truck-stop to site

    Still good:
      dock-escort
      police
    """)
}

test "a permit that's behind the convoy doesn't bring a survey forward" with scenarios {
  road = """
    place port bay=100
    leg dock drive=1h
    place a bay=100
    leg l1 drive=4h hours=22:00-05:00
    place b bay=100
    leg l2 drive=4h hours=22:00-05:00
    place c bay=100
    leg l3 drive=4h hours=22:00-05:00
    place d bay=100
    survey road legs=dock,l1,l2,l3 lifetime=14d lead=1d
    permit harbour legs=dock lifetime=30d lead=13d needs=road
    """
  log = """
    2027-03-01T08:00 trailer length=70 width=4 height=4 weight=60
    2027-03-01T08:00 approve road
    2027-03-01T08:00 approve harbour length=70 width=4 height=4 weight=60
    2027-03-01T09:00 reached a
    2027-03-01T09:00 delay until=2027-04-01T22:00
    """
  expected = """
    As of 2027-03-01T09:00 the convoy is at a.
    It is 70 m long, 4 m wide and 4 m high, and weighs 60 t.

    Not cleared to leave a.

    Renewals, in order:
      1.  road  runs out at 2027-03-15T08:00, too soon for l1

    Forecast, not cleared: leave a 2027-04-01T22:00, reach b 2027-04-02T02:00.
      2027-03-31T22:00  order road  valid from 2027-04-01T22:00
    Forecast, not cleared: leave b 2027-04-02T22:00, reach c 2027-04-03T02:00.
    Forecast, not cleared: leave c 2027-04-03T22:00, reach d 2027-04-04T02:00.
    """
  expect_report(road, log, expected)
}

test "a notice that rests on both nights' bookings is given once" with scenarios {
  road = """
    place a bay=100
    leg l1 drive=4h hours=22:00-05:00
    place b bay=100
    leg l2 drive=4h hours=22:00-05:00
    place c bay=100
    escort police legs=l1,l2 lifetime=12h lead=1d
    notice council legs=l1,l2 lifetime=14d lead=2d needs=police
    """
  log = """
    2027-03-01T08:00 trailer length=70 width=4 height=4 weight=60
    """
  expected = """
    As of 2027-03-01T08:00 the convoy is at a.
    It is 70 m long, 4 m wide and 4 m high, and weighs 60 t.

    Not cleared to leave a.

    Renewals, in order:
      1.  police   not approved yet, and needed for l1
      2.  council  not approved yet, and needed for l1

    Forecast, not cleared: leave a 2027-03-04T22:00, reach b 2027-03-05T02:00.
      2027-03-01T08:00  book police   valid from 2027-03-04T22:00
      2027-03-02T08:00  give council  valid from 2027-03-04T22:00
    Forecast, not cleared: leave b 2027-03-05T22:00, reach c 2027-03-06T02:00.
      2027-03-01T08:00  book police  valid from 2027-03-05T22:00
    """
  expect_report(road, log, expected)
}

test "the last night's survey does for all three, and is listed under the first" with scenarios {
  road = """
    place a bay=100
    leg l1 drive=4h hours=22:00-05:00
    place b bay=100
    leg l2 drive=4h hours=22:00-05:00
    place c bay=100
    leg l3 drive=4h hours=22:00-05:00
    place d bay=100
    survey road legs=l1,l2,l3 lifetime=14d lead=1d
    permit town legs=l3 lifetime=30d lead=13d needs=road
    """
  log = """
    2027-03-01T08:00 trailer length=70 width=4 height=4 weight=60
    2027-03-01T09:00 delay until=2027-04-01T22:00
    """
  expected = """
    As of 2027-03-01T09:00 the convoy is at a.
    It is 70 m long, 4 m wide and 4 m high, and weighs 60 t.

    Not cleared to leave a.

    Renewals, in order:
      1.  road  not approved yet, and needed for l1
      2.  town  not approved yet, and needed for l3

    Forecast, not cleared: leave a 2027-04-01T22:00, reach b 2027-04-02T02:00.
      2027-03-20T22:00  order road  valid from 2027-03-21T22:00
    Forecast, not cleared: leave b 2027-04-02T22:00, reach c 2027-04-03T02:00.
    Forecast, not cleared: leave c 2027-04-03T22:00, reach d 2027-04-04T02:00.
      2027-03-21T22:00  apply for town  valid from 2027-04-03T22:00
    """
  expect_report(road, log, expected)
}

test "runs aren't joined to save a booking if a later run would lose more" with scenarios {
  road = """
    place a bay=100
    leg l1 drive=6h
    place b bay=100
    leg l2 drive=1h
    place c bay=100
    leg l3 drive=1h
    place d bay=100
    escort police legs=l1,l2 lifetime=12h lead=1d
    permit county legs=l2 lifetime=30d lead=5d
    survey bridge legs=l3 lifetime=90d lead=10d
    permit crossing legs=l3 lifetime=30d lead=20d needs=bridge
    """
  log = """
    2027-03-01T08:00 trailer length=70 width=4 height=4 weight=60
    2027-03-01T08:00 approve bridge until=2027-03-06T12:00
    2027-03-01T08:00 approve crossing length=70 width=4 height=4 weight=60
    """
  expected = """
    As of 2027-03-01T08:00 the convoy is at a.
    It is 70 m long, 4 m wide and 4 m high, and weighs 60 t.

    Not cleared to leave a.

    Still good:
      bridge
      crossing

    Renewals, in order:
      1.  police  not approved yet, and needed for l1
      2.  county  not approved yet, and needed for l2

    Forecast, not cleared: leave a 2027-03-02T08:00, reach b 2027-03-02T14:00.
      2027-03-01T08:00  book police  valid from 2027-03-02T08:00
    Forecast, not cleared: leave b 2027-03-06T08:00, reach c 2027-03-06T09:00.
      2027-03-01T08:00  book police       valid from 2027-03-06T08:00
      2027-03-01T08:00  apply for county  valid from 2027-03-06T08:00
    Forecast, not cleared: leave c 2027-03-06T09:00, reach d 2027-03-06T10:00.
    """
  expect_report(road, log, expected)
}

test "runs aren't joined if the forecast would then end early" with scenarios {
  road = """
    place a bay=100
    leg l1 drive=6h
    place b bay=100
    leg l2 drive=1h
    place c bay=100
    leg l3 drive=1h
    place d bay=100
    escort police legs=l1,l2 lifetime=12h lead=1d
    permit county legs=l2 lifetime=30d lead=5d
    survey bridge legs=l3 lifetime=14d lead=10d
    permit crossing legs=l3 lifetime=30d lead=20d needs=bridge
    """
  log = """
    2027-03-01T08:00 trailer length=70 width=4 height=4 weight=60
    2027-03-01T08:00 approve bridge until=2027-03-06T12:00
    2027-03-01T08:00 approve crossing length=70 width=4 height=4 weight=60
    """
  expected = """
    As of 2027-03-01T08:00 the convoy is at a.
    It is 70 m long, 4 m wide and 4 m high, and weighs 60 t.

    Not cleared to leave a.

    Still good:
      bridge
      crossing

    Renewals, in order:
      1.  police  not approved yet, and needed for l1
      2.  county  not approved yet, and needed for l2

    Forecast, not cleared: leave a 2027-03-02T08:00, reach b 2027-03-02T14:00.
      2027-03-01T08:00  book police  valid from 2027-03-02T08:00
    Forecast, not cleared: leave b 2027-03-06T08:00, reach c 2027-03-06T09:00.
      2027-03-01T08:00  book police       valid from 2027-03-06T08:00
      2027-03-01T08:00  apply for county  valid from 2027-03-06T08:00
    Forecast, not cleared: leave c 2027-03-06T09:00, reach d 2027-03-06T10:00.
    """
  expect_report(road, log, expected)
}

test "two runs that book one escort are joined, though the second is itself a join" with scenarios {
  road = """
    place a bay=100
    leg l1 drive=1h
    place b bay=100
    leg l2 drive=1h
    place c bay=100
    leg l3 drive=1h
    place d bay=100
    escort police legs=l1,l3 lifetime=12h lead=1d
    escort pilot legs=l2,l3 lifetime=12h lead=2d
    permit county legs=l3 lifetime=30d lead=5d
    """
  log = """
    2027-03-01T08:00 trailer length=70 width=4 height=4 weight=60
    """
  expected = """
    As of 2027-03-01T08:00 the convoy is at a.
    It is 70 m long, 4 m wide and 4 m high, and weighs 60 t.

    Not cleared to leave a.

    Renewals, in order:
      1.  police  not approved yet, and needed for l1
      2.  pilot   not approved yet, and needed for l2
      3.  county  not approved yet, and needed for l3

    Forecast, not cleared: leave a 2027-03-06T08:00, reach d 2027-03-06T11:00.
      2027-03-01T08:00  book police       valid from 2027-03-06T08:00
      2027-03-01T08:00  book pilot        valid from 2027-03-06T09:00
      2027-03-01T08:00  apply for county  valid from 2027-03-06T10:00
    """
  expect_report(road, log, expected)
}

test "a run still waits for a permit that has been left out" with scenarios {
  road = """
    place a bay=100
    leg l1 drive=4h hours=22:00-05:00
    place b bay=100
    leg l2 drive=4h hours=22:00-05:00
    place c bay=100
    leg l3 drive=4h hours=22:00-05:00
    place d bay=100
    survey road legs=l1,l2,l3 lifetime=90d lead=1d
    permit county legs=l1,l2,l3 lifetime=30d lead=10d needs=road
    """
  log = """
    2027-03-01T08:00 trailer length=70 width=4 height=4 weight=60
    2027-03-01T08:00 roadworks l2 from=2027-03-01T08:00 until=2027-03-09T08:00
    """
  expected = """
    As of 2027-03-01T08:00 the convoy is at a.
    It is 70 m long, 4 m wide and 4 m high, and weighs 60 t.

    Not cleared to leave a.

    Renewals, in order:
      1.  road    not approved yet, and needed for l1
      2.  county  not approved yet, and needed for l1

    Forecast, not cleared: leave a 2027-03-12T22:00, reach b 2027-03-13T02:00.
      2027-03-01T22:00  order road        valid from 2027-03-02T22:00
      2027-03-02T22:00  apply for county  valid from 2027-03-12T22:00
    Forecast, not cleared: leave b 2027-03-19T22:00, reach c 2027-03-20T02:00.
      2027-03-08T22:00  order road  valid from 2027-03-09T22:00
    Forecast, not cleared: leave c 2027-03-20T22:00, reach d 2027-03-21T02:00.
    """
  expect_report(road, log, expected)
}

test "a bay that's a millimetre short ends the forecast" with scenarios {
  road = """
    place a bay=100
    leg l1 drive=2h
    place b bay=69.999
    permit county legs=l1 lifetime=28d lead=5d
    """
  log = """
    2027-03-01T08:00 trailer length=70 width=4 height=4 weight=60
    2027-03-01T08:00 approve county length=70 width=4 height=4 weight=60 from=2027-03-05T08:00
    """
  expected = """
    As of 2027-03-01T08:00 the convoy is at a.
    It is 70 m long, 4 m wide and 4 m high, and weighs 60 t.

    Not cleared to leave a.

    Renewals, in order:
      1.  county  starts at 2027-03-05T08:00, too late for l1

    There is no forecast past a: no stopping place after it is 70 m long.
    Paperwork past there is judged as if the convoy drove straight on.
    """
  expect_report(road, log, expected)
}

test "--replay shows a permit lost to a heavier trailer, and good again on the old one"
    with scenarios {
  road = """
    place a bay=100
    leg l1 drive=2h
    place b bay=100
    permit county legs=l1 lifetime=28d lead=5d
    """
  log = """
    2027-03-01T08:00 trailer length=70 width=4 height=4 weight=60
    2027-03-01T08:00 approve county length=70 width=4 height=4 weight=60
    2027-03-02T08:00 trailer length=70 width=4 height=4 weight=60.001
    2027-03-03T08:00 trailer length=70 width=4 height=4 weight=60
    2027-03-03T10:00 reached b
    """
  expected = """
    2027-03-01T08:00 trailer length=70 width=4 height=4 weight=60
      Not cleared to leave a.
      Needs county.

    2027-03-01T08:00 approve county length=70 width=4 height=4 weight=60
      Cleared all the way to b, leaving 2027-03-01T08:00 and arriving 2027-03-01T10:00.

    2027-03-02T08:00 trailer length=70 width=4 height=4 weight=60.001
      Not cleared to leave a.
      Needs county.

    2027-03-03T08:00 trailer length=70 width=4 height=4 weight=60
      Cleared all the way to b, leaving 2027-03-03T08:00 and arriving 2027-03-03T10:00.

    2027-03-03T10:00 reached b
      Arrived at b.

    As of 2027-03-03T10:00 the convoy is at b.
    It is 70 m long, 4 m wide and 4 m high, and weighs 60 t.

    Arrived at b.
    """
  expect_report(road, log, expected, command: "plan log --replay")
}

test "the forecast ends where one run would need two bookings" with scenarios {
  road = """
    place a bay=100
    leg l1 drive=5h
    place b
    leg l2 drive=5h
    place c bay=100
    escort police legs=l1,l2 lifetime=8h lead=1d
    """
  log = """
    2027-03-01T08:00 trailer length=70 width=4 height=4 weight=60
    """
  expected = """
    As of 2027-03-01T08:00 the convoy is at a.
    It is 70 m long, 4 m wide and 4 m high, and weighs 60 t.

    Not cleared to leave a.

    Renewals, in order:
      1.  police  not approved yet, and needed for l1

    There is no forecast past a: a new police would run out before the next stop.
    Paperwork past there is judged as if the convoy drove straight on.
    """
  expect_report(road, log, expected)
}
