// What the tests in this folder share. They run the whole command, with a file for each subject.
import server/scenarios { CommandResult }
import ../main { run_with_files }

// A log and its evidence, with the three options that every run needs.
pub data Case {
  log: Text,
  started: Text,
  downloaded: Text,
  interval: Text,            // for --every
  checks: List<Text> = [],   // the lines of checks.csv, after its header
  outages: List<Text> = [],  // the lines of outages.csv, after its header
}

// An hour on a set clock, and then a reset piece that begins warm.
pub const usual = Case {
  log: """
    time,temperature
    2026-03-02 08:00,4
    2026-03-02 08:30,5
    2026-03-02 09:00,5
    2000-01-01 00:00,11
    2000-01-01 00:30,9
    2000-01-01 01:00,6
    2000-01-01 01:30,5
    """,
  started: "2026-03-02 08:00",
  downloaded: "2026-03-02 14:00",
  interval: "30m",
}

pub fn Case.required_arguments(self) -> Text {
  "log.csv --started '{@started}' --downloaded '{@downloaded}' --every {@interval}"
}

// Runs the command with these further options. It only gets a file of evidence that has lines.
pub fn Case.run(self, options: Str = "") -> CommandResult {
  var arguments = @required_arguments()
  if not @checks.is_empty() { arguments.add(" --checks checks.csv") }
  if not @outages.is_empty() { arguments.add(" --outages outages.csv") }

  checks = "time,temperature,logger_clock\n{@checks.join("\n")}\n"
  outages = "start,end\n{@outages.join("\n")}\n"
  run_with_files(
    [("log.csv", @log), ("checks.csv", checks), ("outages.csv", outages)],
    "{arguments} {options}",
  )
}

// How a run ends if there's no report.
pub fn refusal(message: Str) -> CommandResult {
  CommandResult { exit_code: 2, stderr: "fridge-log: {message}\n" }
}

// How a run ends if it prints `output` but rejects some of the log, such as "2 lines".
pub fn with_rejected(lines: Str, output: Str) -> CommandResult {
  CommandResult {
    exit_code: 1,
    stdout: output,
    stderr: "fridge-log: rejected {lines} of the log\n",
  }
}
