// fridge-log: puts a clinic fridge's readings back on the real timeline. README.md has the rest.
import cli
import io
import system
import ./checks
import ./evidence { Evidence }
import ./log_file
import ./options { Options }
import ./outages
import ./placement { Contradiction }
import ./repaired_log
import ./report
import ./review { Review }
import ./rows { Remark }

// Why there's no report.
data Failure { message: Text }

fn parse_file<T: Owned>(file: cli.File, parse: fn([u8]) -> T fails Remark) -> T {
  contents = io.read(file.path()) catch e { fail Failure { message: "{e.unquoted()}" } }
  parse(contents) catch e {
    fail Failure { message: "{file.text()}: line {e.line}: {e.message}" }
  }
}

fn explain(contradiction: Contradiction) -> Text {
  match contradiction {
    :no_room => "the log's pieces don't fit in order between --started and --downloaded"
    :evidence(source) =>
      "{report.name_of(source)} can't be squared with the log and the other evidence: "
        + "look for a mistake, or raise --slack or --tolerance"
  }
}

fn review_files(given: Options) -> Review {
  (setup, margins) = given.validate(Env.args()) catch e { fail Failure { message: e.message } }
  log = parse_file(given.log, contents => log_file.parse(contents, setup.format, setup.logger))

  var evidence = Evidence { margins }
  if given.outages is some(file) { evidence.outages = parse_file(file, outages.parse) }
  if given.checks is some(file) { evidence.checks = parse_file(file, checks.parse) }

  // Rejected lines may be the real cause, as they are when --format or --factory is wrong.
  hint = log.rejected.first()
      .map(first => "; also, log line {first.line} was rejected: {first.message}")
    else ""
  Review(setup, log, evidence) catch e { fail Failure { message: explain(e) + hint } }
}

fn stop(code: u8, message: Str) -> u8 {
  io.report(code, "fridge-log: {system.unquoted_line(message)}")
}

fn main() -> u8 {
  given = cli.read<Options>("fridge-log") catch e { return cli.report(e) }
  found = review_files(given) catch e { return stop(2, e.message) }
  output = if given.readings { repaired_log.csv(found) } else { report.text(found) }
  io.write_stdout(output) catch e { return stop(2, "the output is incomplete: {e}") }

  rejected = found.log.rejected.size
  if rejected == 0 {
    0
  } else {
    stop(1, "rejected {rejected.with_noun("line", "lines")} of the log")
  }
}
