// rehearsals ROSTER [OPTIONS]
//
// Reads announcements from standard input, and tells the singers that they concern through the
// messaging service at MESSAGING_URL. Progress goes to standard error, and the closing report to
// standard output.
import cli
import io
import rate_limit
import sockets
import system
import uuid
import ./dispatch { Dispatch }
import ./messaging
import ./report { Report }
import ./roster { Roster }
import ./worker

// There's no way to reach the service that skips the rate limit.
claim never uses network except [worker.make_call]

// Sends rehearsal notices and venue corrections, for the announcements on standard input.
// MESSAGING_URL and MESSAGING_TOKEN say how to reach the messaging service.
data Options {
  roster: cli.File,       // a CSV file with the columns name, section and address
  rate: Rate = 5,         // the most calls to start in any --per
  per: Period = 1s,       // the period that --rate counts over
  parallel: Count = 4,    // the most calls to have under way at once
  timeout: Period = 10s,  // the time limit for each call
}

Options is cli.Cli {
  roster as "ROSTER", per as "--per DURATION", timeout as "--timeout DURATION"
}

type Rate = Int where 1 <= it <= 1_000_000
type Count = Int where 1 <= it <= 1000
type Period = Duration where 0s < it <= 24h

table Exit     | code: u8 {
  all_clear    | 0
  unfinished   | 1
  cannot_start | 2
  report_lost  | 3
}

fn fail_with(exit: Exit, message: Str) -> u8 {
  io.report(exit.code, "rehearsals: {system.unquoted_line(message)}")
}

fn load_roster(file: cli.File) -> Roster {
  text = io.read_text(file.path()) catch e { fail roster.InvalidRoster { reason: "{e}" } }
  roster.parse(text)
}

fn print_report(closing: Report) -> u8 {
  // The exit code is 0 only if nobody is owed anything and all the input was acted on. Unless it's
  // 3, the whole report was written.
  claim result == 3
    or (io.printed() == closing.text().bytes
      and result == if closing.owed.is_empty() and closing.problems.is_empty() { 0 } else { 1 })
  claim (result == 3) == io.write_stdout failed _

  io.write_stdout(closing.text()) catch e {
    io.print_error(closing.text().trim_end())  // Nothing else records who is owed.
    return fail_with(:report_lost, "can't write the report: {e}")
  }

  if closing.is_all_clear() { Exit.all_clear.code } else { Exit.unfinished.code }
}

fn main() -> u8 {
  options = cli.read<Options>("rehearsals") catch e { return cli.report(e) }
  singers = load_roster(options.roster) catch e {
    return fail_with(:cannot_start, "can't use the roster: {e.reason}")
  }

  service = messaging.from_env(options.timeout) catch e { return fail_with(:cannot_start, "{e}") }

  start = Dispatch.new(singers, "{uuid.v4(Random.bytes(16))}")
  rate = rate_limit.WindowLimit { n: options.rate, per: options.per }
  limits = worker.Limits { parallel_calls: options.parallel, rate }

  // Later signals are ignored, so that an impatient second Ctrl-C can't lose the report.
  sockets.receive_signals([:int, :term, :hup], signals => {
    print_report(worker.run(start, service, limits, signals))
  })
}
