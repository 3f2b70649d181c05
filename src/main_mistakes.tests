// How the command refuses a plan or a log.
import tasks
import server/scenarios { CommandResult }
import ./log_file
import ./main {
  example_log, example_plan, midnight_trailer, one_leg, run_on, tall_trailer, trailer,
}
import ./outlook { Outlook }
import ./plan_file
import ./report

fn refused(why: Str) -> CommandResult { CommandResult { exit_code: 1, stderr: "convoy: {why}\n" } }

const escort = "escort e legs=a lifetime=9d lead=0m"

// Changes one byte, or cuts the text there.
fn damaged(text: Str, position: u16, new_byte: u8?) -> Text {
  var input = copy text.bytes
  index = Int(position) % input.size
  if new_byte is some(byte) { input[index] = byte } else { input.truncate(index) }
  input.utf8_lossy()
}

test "a mistake in either file prints no clearance" with scenarios {
  expect run_on([example_plan], [example_log], "plan x")
    == CommandResult { exit_code: 2, stderr: "convoy: \"x\": no such file or folder\n" }
  expect run_on([example_plan], [example_log + "2027-03-11T07:00 approve visa"])
    == refused("log, line 12: the plan has no clearance called visa")
  expect run_on(["place port"], [example_log + "2027-03-11T07:00 approve visa"])
    == refused("plan: the route has no legs")
}

test "--at doesn't hide an entry that's out of order" with scenarios {
  mistyped = "2027-04-01T01:00 trailer length=99 width=4 height=4 weight=60"
  log = "{midnight_trailer}\n{mistyped}\n2027-03-01T02:00 approve e"
  expect run_on([one_leg, escort], [log], "plan log --at 2027-03-02T00:00")
    == refused("log, line 3: this is earlier than the entry before it")
}

test "a trailer change isn't lost in a comment that ends with a bare CR" with scenarios {
  longer = "2027-03-01T01:00 trailer length=99 width=4 height=4 weight=60"
  log = "2027-03-01T00:00 approve e  # By phone.\r{longer}\n"
  expect run_on([one_leg, escort], [midnight_trailer, log])
    == refused("log, line 2: there's a line break here that isn't LF or CR LF")
}

test "a # inside a word doesn't drop the rest of its line, in either file" with scenarios {
  why = "a # only starts a comment after white space, or at the start of a line"
  log = "2027-03-01T08:00 approve e#2 from=2027-03-20T08:00"
  expect run_on([one_leg, escort], [midnight_trailer, log]) == refused("log, line 2: {why}")
  expect run_on(["place layby#2 bay=100"], [midnight_trailer, log])
    == refused("plan, line 1: {why}")
}

test "a window that ends when it starts is refused by its line" with scenarios {
  road = """
    place port bay=100
    leg road drive=2h hours=22:00-05:00
    place site bay=100
    escort police legs=road lifetime=12h lead=1d hours=22:00-22:00
    """
  why = "hours= should be windows such as mon-fri/22:00-05:00,sun/06:00-10:00"
  expect run_on([road], [tall_trailer, "2027-03-01T08:00 approve police"])
    == refused("plan, line 4: {why}")
}

test "a circle of prerequisites is refused" with scenarios {
  road = """
    place a bay=100
    leg l1 drive=2h
    place b bay=100
    permit county legs=l1 lifetime=28d lead=5d needs=police
    escort police legs=l1 lifetime=12h lead=1d needs=county
    """
  ran = run_on([road], [trailer])
  expect ran.exit_code == 1 and ran.stdout == "" and ran.stderr.contains("circle")
}

test "damaged input is answered or refused, with no crash or hang" (
  in_plan: Bool,
  position: u16,
  new_byte: u8?,
) {
  plan_text = if in_plan { damaged(example_plan, position, new_byte) } else { copy example_plan }
  log_text = if in_plan { copy example_log } else { damaged(example_log, position, new_byte) }
  tasks.isolated(limits: tasks.Limits { cpu: :total(5s), memory: 1 << 28 }, () => {
    trip = log_file.replay(
      plan_file.parse(plan_text),
      log_file.parse(log_text),
      (_, _) => {},
    ) catch _ {
      return
    }

    _ = report.status(trip, Outlook(trip), shows_slack: true)
  })
}
