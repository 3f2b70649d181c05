// The `convoy` command. This is the only module that reads files or prints.
import cli
import io
import system
import ./fields { BadFile }
import ./log_file
import ./outlook { Outlook }
import ./plan_file
import ./report

// Says how far an oversize convoy may go, and which paperwork must be redone.
data Options {
  plan: cli.File,  // the route, and the clearances that it needs
  log: cli.File,   // what has happened so far
}

Options is cli.Cli { plan as "PLAN", log as "LOG" }

type Failure = mistake(Text) | unreadable(Text)

fn read(file: cli.File) -> Text {
  io.read_text(file.path()) catch e { fail Failure.unreadable("{e}") }
}

fn mistake_in(file: Str, bad: BadFile) -> Failure {
  place = if bad.line is some(line) { "{file}, line {line}" } else { "{file}" }
  :mistake("{place}: {bad.message}")
}

fn answer(options: Options) -> Text {
  (plan_text, log_text) = (read(options.plan), read(options.log))
  plan = plan_file.parse(plan_text) catch bad { fail mistake_in("plan", bad) }
  trip = log_file.replay(plan, log_file.parse(log_text), (_, _) => {}) catch bad {
    fail mistake_in("log", bad)
  }

  report.status(trip, Outlook(trip))
}

fn report_error(exit_code: u8, message: Str) -> u8 {
  io.report(exit_code, "convoy: {system.unquoted_line(message)}")
}

fn main() -> u8 {
  options = cli.read<Options>("convoy") catch e { return cli.report(e) }
  output = answer(options) catch failure {
    return match failure {
      :mistake(message) => report_error(1, message)
      :unreadable(message) => report_error(2, message)
    }
  }

  io.with_stdout(add => add(output)) catch e {
    return report_error(3, "the output is incomplete: {e}")
  }

  0
}
