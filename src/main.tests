// These tests run the real main on a simulated machine.
import server/scenarios { CommandResult, run_command, write_file }
import ./model
import ./model_text { log_text, plan_text, time_text, writable_world }

pub const example_plan: Str = embed "../examples/blade.plan"
pub const example_log: Str = embed "../examples/blade.log"
const example_status: Str = embed "../test/blade.status"

pub const one_leg = "place x bay=80\nleg a drive=1h\nplace y bay=80"
pub const one_road = "place port bay=100\nleg road drive=2h\nplace site bay=100"
pub const dock_escort = "escort dock-escort legs=dock-road lifetime=12h lead=1h"

// Two legs with a bay between them.
pub fn via_yard(town_hours: Str = "") -> Text {
  """
    place port bay=100
    leg dock-road drive=1h
    place yard bay=100
    leg town drive=2h {town_hours}
    place site bay=100
    """
}

// One leg, and a permit for it.
pub fn county_road(leg: Str = "drive=2h", end: Str = "bay=100") -> Text {
  """
    place a bay=100
    leg l1 {leg}
    place b {end}
    permit county legs=l1 lifetime=28d lead=5d
    """
}

pub const size = "length=70 width=4 height=4 weight=60"
pub const tall_size = "length=70 width=4 height=5 weight=60"

// The first entry of a log. March 1st is a Monday.
pub const trailer: Text = "2027-03-01T08:00 trailer {size}"
pub const tall_trailer: Text = "2027-03-01T08:00 trailer {tall_size}"
pub const midnight_trailer: Text = "2027-03-01T00:00 trailer {size}"

// Runs the command on a new machine, whose files `plan` and `log` have these lines.
pub fn run_on(plan_lines: [Str], log_lines: [Str], command: Str = "plan log") -> CommandResult {
  (plan, log) = (plan_lines.join("\n"), log_lines.join("\n"))
  var ran: CommandResult? = none
  scenarios.run(main, autostart: false, files: [("plan", plan), ("log", log)], () => {
    ran = run_command(command)
  })

  ran else panic("the scene has run")
}

// A success that prints these lines, and nothing else.
pub fn printed(lines: Str) -> CommandResult { CommandResult { stdout: "{lines}\n" } }

fn with_example(scene: fn()) {
  scenarios.run(
    main,
    autostart: false,
    files: [("plan", example_plan), ("log", example_log)],
    scene,
  )
}

test "the example's status" with scenarios {
  with_example(() => {
    expect run_command("plan log") == CommandResult { stdout: example_status }
  })
}

test "a convoy that has arrived needs nothing" with scenarios {
  with_example(() => {
    write_file("log", example_log + "2027-03-20T07:00 reached windy-rigg")
    expect run_command("plan log").stdout.ends_with("62 t.\n\nArrived at windy-rigg.\n")
  })
}

test "--at leaves out later entries, and lets time pass after the last" with scenarios {
  with_example(() => {
    expect run_command("plan log --at 2027-03-09T15:59").stdout.contains("Cleared all the way")
    expect run_command("plan log --at 2027-03-09T16:00").stdout.contains("as far as quarry-yard")

    // The bridge notice has run out, and the convoy is too long to wait at the truck stop.
    late = run_command("plan log --at 2027-03-16T00:00").stdout
    expect late.contains("Not cleared to leave roundabout.")
    expect late.contains("bridge-notice  runs out at 2027-03-15T12:00, too soon for river-bridge")

    expect run_command("plan log --at 2027-01-01T00:00")
      == CommandResult { exit_code: 1, stderr: "convoy: log: nothing has been logged yet\n" }
    expect run_command("plan log --at noon").exit_code == 2
  })
}

test "--replay shows what each entry did, and then the status" with scenarios {
  with_example(() => {
    output = run_command("plan log --replay").stdout
    expect output.ends_with(example_status)
    expect output.contains("""
      2027-03-09T16:00 trailer length=78 width=4.2 height=4.6 weight=62
        Cleared as far as quarry-yard, leaving 2027-03-10T06:00 and arriving 2027-03-10T10:15.
        Needs moor-permit, police-escort.
      """)
  })
}

test "the command reports on a random journey as of any time, as if its log ended there" (
  seed: u64,
  entry: u8,
  has_hours: Bool,
) with scenarios {
  world = writable_world(seed, has_hours)
  now = world.log[Int(entry) % world.log.size].0 + Int(entry) % 2
  trip = model.World { ..world, now, log: world.log.filter(each => each.0 <= now) }.journey()
  with_example(() => {
    write_file("plan", plan_text(world))
    write_file("log", log_text(world))
    expect run_command("plan log --at {time_text(now)}")
      == CommandResult { stdout: report.status(trip, Outlook(trip)) }
  })
}

fn status_for(clearances: Str, entries: Str) -> Text {
  write_file("plan", one_leg + "\n" + clearances)
  write_file("log", midnight_trailer + "\n" + entries)
  run_command("plan log").stdout
}

fn expect_report(plan_lines: Str, log_lines: Str, expected: Str, command: Str = "plan log") {
  with_example(() => {
    write_file("plan", plan_lines)
    write_file("log", log_lines)
    expect run_command(command) == CommandResult { stdout: "{expected}\n" }
  })
}

const past_roundabout = """
  place port bay=100
  leg dock-road drive=1h
  place roundabout
  leg bypass drive=2h
  place truck-stop bay=100
  leg moor-road drive=3h
  place site bay=100
  escort dock-escort legs=dock-road lifetime=12h lead=1h
  escort police legs=bypass,moor-road lifetime=12h lead=1h
  """

test "three weeks on a roundabout come with the offer of a sooner way out" with scenarios {
  log = """
    2027-03-01T08:00 trailer length=70 width=4 height=5 weight=60
    2027-03-01T08:00 approve dock-escort
    2027-03-01T08:00 approve police from=2027-03-22T08:00
    2027-03-01T09:00 reached roundabout
    """
  expect_report(past_roundabout, log, """
    As of 2027-03-01T09:00 the convoy is at roundabout, which is NOT a safe stopping place for it.
    It is 70 m long, 4 m wide and 5 m high, and weighs 60 t.

    Cleared all the way to site, leaving 2027-03-22T08:00 and arriving 2027-03-22T13:00.
      2027-03-22T08:00  bypass     roundabout to truck-stop
      2027-03-22T10:00  moor-road  truck-stop to site

    Sooner way out, not cleared: leave roundabout 2027-03-01T10:00, reach truck-stop 2027-03-01T12:00.
      2027-03-01T09:00  book police  valid from 2027-03-01T10:00

    Still good:
      police
    """)
}

test "no way out is offered if a new escort would come no sooner" with scenarios {
  log = """
    2027-03-01T08:00 trailer length=70 width=4 height=5 weight=60
    2027-03-01T08:00 approve dock-escort
    2027-03-01T08:00 approve police from=2027-03-01T10:00
    2027-03-01T09:00 reached roundabout
    """
  expect_report(past_roundabout, log, """
    As of 2027-03-01T09:00 the convoy is at roundabout, which is NOT a safe stopping place for it.
    It is 70 m long, 4 m wide and 5 m high, and weighs 60 t.

    Cleared all the way to site, leaving 2027-03-01T10:00 and arriving 2027-03-01T15:00.
      2027-03-01T10:00  bypass     roundabout to truck-stop
      2027-03-01T12:00  moor-road  truck-stop to site

    Still good:
      police
    """)
}

test "a wait for an escort gets a row, unless it's before the first leg" with scenarios {
  log = """
    2027-03-01T08:00 trailer length=70 width=4 height=5 weight=60
    2027-03-01T08:00 approve dock-escort from=2027-03-01T09:00
    2027-03-01T08:00 approve police until=2027-03-01T12:00
    2027-03-01T08:00 approve police from=2027-03-01T12:01
    """
  expect_report(past_roundabout, log, """
    As of 2027-03-01T08:00 the convoy is at port.
    It is 70 m long, 4 m wide and 5 m high, and weighs 60 t.

    Cleared all the way to site, leaving 2027-03-01T09:00 and arriving 2027-03-01T15:01.
      2027-03-01T09:00  dock-road  port to roundabout
      2027-03-01T10:00  bypass     roundabout to truck-stop
      2027-03-01T12:00  wait       at truck-stop until 2027-03-01T12:01
      2027-03-01T12:01  moor-road  truck-stop to site

    Still good:
      dock-escort
      police
    """)
}

test "--replay shows a permit lost to a heavier trailer, and good again on the old one"
    with scenarios {
  road = """
    place a bay=100
    leg l1 drive=2h
    place b bay=100
    permit county legs=l1 lifetime=28d lead=5d
    """
  log = """
    2027-03-01T08:00 trailer length=70 width=4 height=4 weight=60
    2027-03-01T08:00 approve county length=70 width=4 height=4 weight=60
    2027-03-02T08:00 trailer length=70 width=4 height=4 weight=60.001
    2027-03-03T08:00 trailer length=70 width=4 height=4 weight=60
    2027-03-03T10:00 reached b
    """
  expected = """
    2027-03-01T08:00 trailer length=70 width=4 height=4 weight=60
      Not cleared to leave a.
      Needs county.

    2027-03-01T08:00 approve county length=70 width=4 height=4 weight=60
      Cleared all the way to b, leaving 2027-03-01T08:00 and arriving 2027-03-01T10:00.

    2027-03-02T08:00 trailer length=70 width=4 height=4 weight=60.001
      Not cleared to leave a.
      Needs county.

    2027-03-03T08:00 trailer length=70 width=4 height=4 weight=60
      Cleared all the way to b, leaving 2027-03-03T08:00 and arriving 2027-03-03T10:00.

    2027-03-03T10:00 reached b
      Arrived at b.

    As of 2027-03-03T10:00 the convoy is at b.
    It is 70 m long, 4 m wide and 4 m high, and weighs 60 t.

    Arrived at b.
    """
  expect_report(road, log, expected, command: "plan log --replay")
}
