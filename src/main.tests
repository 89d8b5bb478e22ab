// Runs the real main on a simulated machine, and tries README.md's example. The other tests of the
// whole command are in end_to_end/.
import server/scenarios { CommandResult, run_command }

// Runs the command once, on a new machine that has these files.
pub fn run_with_files(files: [(Str, [u8])], arguments: Str) -> CommandResult {
  var outcome = CommandResult {}
  scenarios.run(main, autostart: false, files: files, () => { outcome = run_command(arguments) })
  outcome
}

const readme: [u8] = embed "../README.md"
const example_log: [u8] = embed "../example/log.csv"
const example_checks: [u8] = embed "../example/checks.csv"
const example_outages: [u8] = embed "../example/outages.csv"

// Runs the command that README.md shows, with these further options.
fn run_example(options: Str = "") -> CommandResult {
  text = readme.utf8_lossy()
  rest = text.cut_text("\n    tmp/main ").1 else panic("README.md shows no command")
  arguments = rest.cut_text("\n\n").0.replace("\\\n", "")
  run_with_files(
    [
      ("example/log.csv", example_log),
      ("example/checks.csv", example_checks),
      ("example/outages.csv", example_outages),
    ],
    "{arguments} {options}",
  )
}

test "README.md shows what its example prints" with scenarios {
  outcome = run_example()
  expect outcome.exit_code == 0 and outcome.stderr == ""
  expect readme.contains("```\n{outcome.stdout}```")

  in_hours = run_example("--hours").stdout.lines().last_items(6).join("\n")
  expect readme.contains("```\n{in_hours}\n```")
}

test "the alarms of README.md's example" with scenarios {
  expected = """
    Heat alarm (above 8 C for 600 min): ruled out
    Earliest start    Latest end                    Lasts  Verdict    Seen
    2026-03-02 07:30  2026-03-02 12:15  60 min to 285 min  ruled out  11.2 C
    2026-03-02 12:55  2026-03-02 15:30  30 min to 155 min  ruled out  8.6 C

    Freeze alarm (-0.5 C or below for 60 min): UNKNOWN
    Earliest start    Latest end                   Lasts  Verdict  Seen
    2026-03-02 07:30  2026-03-02 11:15  0 min to 225 min  UNKNOWN  nothing
    2026-03-02 12:55  2026-03-02 15:00  0 min to 125 min  UNKNOWN  nothing
    2026-03-02 14:55  2026-03-02 17:00  0 min to 125 min  UNKNOWN  nothing

    """
  expect run_example("--alarms") == CommandResult { stdout: "{run_example().stdout}\n{expected}" }
  expect readme.contains("```\n{expected}```")
}
