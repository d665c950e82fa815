// For the tests that run the real main on a simulated machine, with its queue in the folder q.
import server/scenarios { CommandResult, run_command }

// Runs a command that has to succeed, and returns its output.
pub fn output_of(command: Str) -> Text {
  outcome = run_command("q {command}")
  expect outcome.exit_code == 0 and outcome.stderr == ""
  outcome.stdout
}

pub fn failure(exit_code: Int, message: Str) -> CommandResult {
  CommandResult { exit_code, stderr: "returnq: {message}\n" }
}

// A parcel's line, without its deadline.
pub fn without_deadline(line: Str) -> Text { line.cut_last('\t').0 }
