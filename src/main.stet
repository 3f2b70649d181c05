// The `convoy` command. This is the only module that reads files or prints.
import cli
import io
import system
import ./fields { BadFile, format_moment, parse_moment }
import ./log_file { Entry }
import ./outlook { Outlook }
import ./plan { Plan }
import ./plan_file
import ./report

// Says how far an oversize convoy may go, and which paperwork must be redone.
data Options {
  plan: cli.File,  // the route, and the clearances that it needs
  log: cli.File,   // what has happened so far
  at: Time?,       // report as of this time, and not as of the last entry
  replay: Bool,    // first show the verdict after each entry
  slack: Bool,     // also say how late the convoy may leave
}

Options is cli.Cli { plan as "PLAN", log as "LOG", at as "--at TIME" }

data Time { moment: Moment }

Time is Shown {
  fn text(self) -> Text { format_moment(@moment) }
}

Time is FromText {
  misfit = "must be a time such as 2027-03-01T08:00"
  fn read(text: Str) -> Time? { Time { moment: try parse_moment(text) } }
}

type Failure = mistake(Text) | unreadable(Text)

fn read(file: cli.File) -> Text {
  io.read_text(file.path()) catch e { fail Failure.unreadable("{e}") }
}

fn mistake_in(file: Str, bad: BadFile) -> Failure {
  place = if bad.line is some(line) { "{file}, line {line}" } else { "{file}" }
  :mistake("{place}: {bad.message}")
}

fn answer(options: Options) -> Text {
  (plan_text, log_text) = (read(options.plan), read(options.log))
  plan = plan_file.parse(plan_text) catch bad { fail mistake_in("plan", bad) }
  report_on(plan, log_file.parse(log_text), options) catch bad { fail mistake_in("log", bad) }
}

fn report_on(take plan: Plan, take entries: List<Entry>, options: Options) -> Text {
  if options.at is some(at) { entries.retain(entry => entry.at <= at.moment) }

  var history = ""
  var trip = log_file.replay(plan, entries, (entry, so_far) => {
    if options.replay {
      history.add("{entry.text}\n{report.summary(so_far, Outlook(so_far))}\n")
    }
  })

  if options.at is some(at) {
    trip.advance(at.moment) catch _ { panic("later entries were left out") }
  }

  history + report.status(trip, Outlook(trip), shows_slack: options.slack)
}

fn report_error(exit_code: u8, message: Str) -> u8 {
  io.report(exit_code, "convoy: {system.unquoted_line(message)}")
}

fn main() -> u8 {
  options = cli.read<Options>("convoy") catch e { return cli.report(e) }
  output = answer(options) catch failure {
    return match failure {
      :mistake(message) => report_error(1, message)
      :unreadable(message) => report_error(2, message)
    }
  }

  io.with_stdout(add => add(output)) catch e {
    return report_error(3, "the output is incomplete: {e}")
  }

  0
}
