// These tests run the real main on a simulated machine.
import tasks
import server/scenarios { CommandResult, run_command, write_file }

const example_plan: Str = embed "../examples/blade.plan"
const example_log: Str = embed "../examples/blade.log"
const example_status: Str = embed "../test/blade.status"

fn with_example(scene: fn()) {
  scenarios.run(
    main,
    autostart: false,
    files: [("plan", example_plan), ("log", example_log)],
    scene,
  )
}

test "the example's status" with scenarios {
  with_example(() => {
    expect run_command("plan log") == CommandResult { stdout: example_status }
  })
}

test "a convoy that fits nowhere is told why there's no forecast" with scenarios {
  with_example(() => {
    write_file(
      "log",
      example_log + "2027-03-10T07:00 trailer length=151 width=4 height=4 weight=60",
    )
    output = run_command("plan log").stdout
    expect output.contains("\nNot cleared to leave roundabout.\n")
    expect output.contains("no forecast past roundabout: no stopping place after it is 151 m long.")
  })
}

test "a convoy that has arrived needs nothing" with scenarios {
  with_example(() => {
    write_file("log", example_log + "2027-03-20T07:00 reached windy-rigg")
    expect run_command("plan log").stdout.ends_with("62 t.\n\nArrived at windy-rigg.\n")
  })
}

test "--at leaves out later entries, and lets time pass after the last" with scenarios {
  with_example(() => {
    expect run_command("plan log --at 2027-03-09T15:59").stdout.contains("Cleared all the way")
    expect run_command("plan log --at 2027-03-09T16:00").stdout.contains("as far as quarry-yard")

    // The bridge notice has run out, and the convoy is too long to wait at the truck stop.
    late = run_command("plan log --at 2027-03-16T00:00").stdout
    expect late.contains("Not cleared to leave roundabout.")
    expect late.contains("bridge-notice  runs out at 2027-03-15T12:00, too soon for river-bridge")

    expect run_command("plan log --at 2027-01-01T00:00")
      == CommandResult { exit_code: 1, stderr: "convoy: log: nothing has been logged yet\n" }
    expect run_command("plan log --at noon").exit_code == 2
  })
}

test "--replay shows what each entry did, and then the status" with scenarios {
  with_example(() => {
    output = run_command("plan log --replay").stdout
    expect output.ends_with(example_status)
    expect output.contains("""
      2027-03-09T16:00 trailer length=78 width=4.2 height=4.6 weight=62
        Cleared as far as quarry-yard, leaving 2027-03-10T06:00 and arriving 2027-03-10T10:15.
        Needs moor-permit, police-escort.
      """)
  })
}

test "a mistake in either file prints no clearance" with scenarios {
  with_example(() => {
    expect run_command("plan x")
      == CommandResult { exit_code: 2, stderr: "convoy: \"x\": no such file or folder\n" }

    write_file("log", example_log + "2027-03-11T07:00 approve visa")
    expect run_command("plan log") == CommandResult {
      exit_code: 1,
      stderr: "convoy: log, line 12: the plan has no clearance called visa\n",
    }

    write_file("plan", "place port")
    expect run_command("plan log")
      == CommandResult { exit_code: 1, stderr: "convoy: plan: the route has no legs\n" }
  })
}

// Changes one byte, or cuts the text there.
fn damaged(text: Str, position: u16, new_byte: u8?) -> Text {
  var input = copy text.bytes
  index = Int(position) % input.size
  if new_byte is some(byte) { input[index] = byte } else { input.truncate(index) }
  input.utf8_lossy()
}

test "damaged input is answered or refused, with no crash or hang" (
  in_plan: Bool,
  position: u16,
  new_byte: u8?,
) {
  plan_text = if in_plan { damaged(example_plan, position, new_byte) } else { copy example_plan }
  log_text = if in_plan { copy example_log } else { damaged(example_log, position, new_byte) }
  tasks.isolated(limits: tasks.Limits { cpu: :total(5s), memory: 1 << 28 }, () => {
    trip = log_file.replay(
      plan_file.parse(plan_text),
      log_file.parse(log_text),
      (_, _) => {},
    ) catch _ {
      return
    }

    _ = report.status(trip, Outlook(trip))
  })
}
