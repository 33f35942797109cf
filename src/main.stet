// The command that drives the library. Only this module reads files, the clock or the arguments.

must only panic explicitly

import cli
import io
import json
import strikes { History, Policy, Standing }
import system
import time
import tzdata
import ./future_at
import ./old_export

// Replays a cycling studio's bookings, and explains each rider's standing.
data Options {
  policy: cli.File,
  history: cli.FileOrDash,
  at: time.Timestamp?,  // report as of this time, such as 2027-01-08T12:00:00Z, instead of now
  rider: Text?,         // report on this rider alone
  zone: Text = "UTC",   // the time zone for the text report, such as Europe/Berlin
  json: Bool,           // print a line of JSON for each rider, instead of text
}

Options is cli.Cli {
  policy as "POLICY",
  history as "HISTORY",
  at as "--at TIME",
  rider as "--rider NAME",
  zone as "--zone ZONE"
}

table Cause   | exit_code: u8 {
  bad_data    | 1
  bad_command | 2
  lost_output | 3
}

data Failure { cause: Cause, message: Text }

fn read_policy(file: cli.File) -> Policy {
  source = io.reader(file.path()).read_all() catch e {
    fail Failure { cause: :bad_command, message: "{e}" }
  }

  strikes.parse_policy(source) catch e {
    fail Failure { cause: :bad_data, message: "{file.text()}: {e}" }
  }
}

fn bad_line(file: cli.FileOrDash, line: Int, reason: Str) -> Failure {
  Failure { cause: :bad_data, message: "{file.text()}: line {line}: {reason}" }
}

fn read_history(file: cli.FileOrDash) -> History {
  source = io.reader_or_stdin(file.path()).read_all() catch e {
    fail Failure { cause: :bad_command, message: "{e}" }
  }

  text = source.utf8() else fail Failure { cause: :bad_data, message: "{file.text()}: not UTF-8" }
  strikes.parse_history(text) catch e { fail bad_line(file, e.line, e.reason) }
}

fn replay(terms: Policy, past: History, as_of: Moment, file: cli.FileOrDash) -> List<Standing> {
  proved require past.lines.size == past.events.size

  strikes.replay(terms, past.events, as_of) catch e {
    fail bad_line(file, past.lines[e.index], e.problem.message())
  }
}

fn refuse_old_export(past: History, everyone: [Standing], file: cli.FileOrDash) {
  latest = old_export.stale_since(past.events, everyone) else return
  message = "{file.text()}: this may be an old export, since its latest event is at {latest} and a "
    + "class that ended after that has no check-in. Pass the export's time as --at"
  fail Failure { cause: :bad_data, message }
}

fn refuse_future_at(everyone: [Standing], now: Moment) {
  class_ends = future_at.judged_too_soon(everyone, now) else return
  message = "--at is in the future, and the report would judge a class that doesn't end until "
    + "{class_ends}"
  fail Failure { cause: :bad_command, message }
}

fn only_rider(take standings: List<Standing>, name: Str) -> List<Standing> {
  standings.retain(each => each.rider == name)
  if standings.is_empty() {
    fail Failure { cause: :bad_command, message: "{name} hasn't had a place in any class" }
  }

  standings
}

// The order of these steps is a rule, since the first that fails gives the message and exit code.
fn wanted_standings(options: Options, terms: Policy) -> List<Standing> {
  // 1. A mistake in the data comes first. The clock is read after the history, which may be slow to
  // arrive, so that "now" is no earlier than the export.
  past = read_history(options.history)
  now = Clock.now()
  everyone = replay(terms, past, options.at.map(at => at.moment()) else now, options.history)

  // 2. Then a class that the history can't have seen. Both checks need everyone's standings, even
  // with --rider. An --at says that the export is complete.
  if options.at is none { refuse_old_export(past, everyone, options.history) }
  refuse_future_at(everyone, now)

  // 3. So the rider is picked last.
  if options.rider is some(name) { only_rider(everyone, name) } else { everyone }
}

// Whether each of the rider's strikes, even one that's waived or lapsed, is for a class that has
// ended by `now`.
spec fn judges_only_past(told: Standing, now: Moment) -> Bool {
  every place in told.places {
    not place.outcome.verdict.is_strike_unless_waived() or place.ends <= now
  }
}

fn run(options: Options) {
  // Whatever --at says, no report gives a strike for a class that hasn't ended by the real clock.
  claim before strikes.explain(_, told, _) {
    last Clock.now returned now and judges_only_past(told, now)
  }

  claim before json.encode<Standing>(told) {
    last Clock.now returned now and judges_only_past(told, now)
  }

  // A wrong zone is reported before the policy is read, and a wrong policy before the history is.
  local = tzdata.load(options.zone)
    else fail Failure { cause: :bad_command, message: "{options.zone} isn't a time zone" }
  terms = read_policy(options.policy)
  standings = wanted_standings(options, terms)
  io.with_stdout(add => {
    for index, each in standings {
      if options.json {
        add("{json.encode(each)}\n")
      } else {
        if index > 0 { add("\n") }
        add(strikes.explain(terms, each, local))
      }
    }
  }) catch e {
    fail Failure { cause: :lost_output, message: "the output is incomplete: {e}" }
  }
}

fn main() -> u8 {
  options = cli.read<Options>("strikes") catch e { return cli.report(e) }
  run(options) catch failure {
    return io.report(failure.cause.exit_code, "strikes: {system.unquoted_line(failure.message)}")
  }

  0
}
