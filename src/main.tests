// These tests run the real main on a simulated machine. This file has the example, --at and
// --replay, and what the files main_*.tests share. Each of those has one subject.
import server/scenarios { CommandResult, run_command }
import ./model
import ./model_text { log_text, plan_text, time_text, writable_world }

// Runs the command on a new machine, whose files `plan` and `log` have these lines.
pub fn run_on(plan_lines: [Str], log_lines: [Str], command: Str = "plan log") -> CommandResult {
  (plan, log) = (plan_lines.join("\n"), log_lines.join("\n"))
  var ran: CommandResult? = none
  scenarios.run(main, autostart: false, files: [("plan", plan), ("log", log)], () => {
    ran = run_command(command)
  })

  ran else panic("the scene has run")
}

// A success that prints these lines, and nothing else.
pub fn printed(lines: Str) -> CommandResult { CommandResult { stdout: "{lines}\n" } }

pub const example_plan: Str = embed "../examples/blade.plan"
pub const example_log: Str = embed "../examples/blade.log"
const example_status: Str = embed "../test/blade.status"

pub const one_leg = "place x bay=80\nleg a drive=1h\nplace y bay=80"
pub const one_road = "place port bay=100\nleg road drive=2h\nplace site bay=100"
pub const dock_escort = "escort dock-escort legs=dock-road lifetime=12h lead=1h"

// Two legs with a bay between them.
pub fn via_yard(town_hours: Str = "") -> Text {
  """
    place port bay=100
    leg dock-road drive=1h
    place yard bay=100
    leg town drive=2h {town_hours}
    place site bay=100
    """
}

// One leg, and a permit for it.
pub fn county_road(leg: Str = "drive=2h", end: Str = "bay=100") -> Text {
  """
    place a bay=100
    leg l1 {leg}
    place b {end}
    permit county legs=l1 lifetime=28d lead=5d
    """
}

pub const size = "length=70 width=4 height=4 weight=60"
pub const tall_size = "length=70 width=4 height=5 weight=60"

// The first entry of a log. March 1st is a Monday.
pub const trailer: Text = "2027-03-01T08:00 trailer {size}"
pub const tall_trailer: Text = "2027-03-01T08:00 trailer {tall_size}"
pub const midnight_trailer: Text = "2027-03-01T00:00 trailer {size}"

fn run_example(options: Str) -> CommandResult {
  run_on([example_plan], [example_log], "plan log {options}")
}

test "the example's status" with scenarios {
  expect run_example("") == CommandResult { stdout: example_status }
}

const readme: Str = embed "../README.md"

test "README.md shows the example as it runs" with scenarios {
  for text in [example_plan, example_log, example_status] {
    expect readme.contains("```text\n{text}```")
  }

  output = run_example("--at 2027-03-09T12:00 --slack").stdout
  line = try output.lines().first_where(each => each.starts_with("Cleared to leave"))
  expect readme.contains("```text\n{line}\n```")
}

test "a convoy that has arrived needs nothing" with scenarios {
  ran = run_on([example_plan], [example_log, "2027-03-20T07:00 reached windy-rigg"])
  expect ran.stdout.ends_with("62 t.\n\nArrived at windy-rigg.\n")
}

test "--at leaves out later entries, and lets time pass after the last" with scenarios {
  expect run_example("--at 2027-03-09T15:59").stdout.contains("Cleared all the way")
  expect run_example("--at 2027-03-09T16:00").stdout.contains("as far as quarry-yard")

  // The bridge notice has run out, and the convoy is too long to wait at the truck stop.
  late = run_example("--at 2027-03-16T00:00").stdout
  expect late.contains("Not cleared to leave roundabout.")
  expect late.contains("bridge-notice  runs out at 2027-03-15T12:00, too soon for river-bridge")

  expect run_example("--at 2027-01-01T00:00")
    == CommandResult { exit_code: 1, stderr: "convoy: log: nothing has been logged yet\n" }
  expect run_example("--at noon").exit_code == 2
}

test "the command reports on a random journey as of any time, as if its log ended there" (
  seed: u64,
  entry: u8,
  has_hours: Bool,
) with scenarios {
  world = writable_world(seed, has_hours)
  now = world.log[Int(entry) % world.log.size].0 + Int(entry) % 2
  trip = model.World { ..world, now, log: world.log.filter(each => each.0 <= now) }.journey()
  expect run_on([plan_text(world)], [log_text(world)], "plan log --at {time_text(now)}")
    == CommandResult { stdout: report.status(trip, Outlook(trip)) }
}

test "--replay shows what each entry did, and then the status" with scenarios {
  output = run_example("--replay").stdout
  expect output.ends_with(example_status)
  expect output.contains("""
    2027-03-09T16:00 trailer length=78 width=4.2 height=4.6 weight=62
      Cleared as far as quarry-yard, leaving 2027-03-10T06:00 and arriving 2027-03-10T10:15.
      Needs moor-permit, police-escort.
    """)
}

test "--replay shows a permit lost to a heavier trailer, and good again on the old one"
    with scenarios {
  log = """
    2027-03-01T08:00 approve county {size}
    2027-03-02T08:00 trailer length=70 width=4 height=4 weight=60.001
    2027-03-03T08:00 trailer length=70 width=4 height=4 weight=60
    2027-03-03T10:00 reached b
    """
  ran = run_on([county_road()], [trailer, log], "plan log --replay")
  expect ran == printed("""
    2027-03-01T08:00 trailer length=70 width=4 height=4 weight=60
      Not cleared to leave a.
      Needs county.

    2027-03-01T08:00 approve county length=70 width=4 height=4 weight=60
      Cleared all the way to b, leaving 2027-03-01T08:00 and arriving 2027-03-01T10:00.

    2027-03-02T08:00 trailer length=70 width=4 height=4 weight=60.001
      Not cleared to leave a.
      Needs county.

    2027-03-03T08:00 trailer length=70 width=4 height=4 weight=60
      Cleared all the way to b, leaving 2027-03-03T08:00 and arriving 2027-03-03T10:00.

    2027-03-03T10:00 reached b
      Arrived at b.

    As of 2027-03-03T10:00 the convoy is at b.
    It is 70 m long, 4 m wide and 4 m high, and weighs 60 t.

    Arrived at b.
    """)
}
