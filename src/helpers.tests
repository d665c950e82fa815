// For the tests that run the real main on a simulated machine, with its queue in the folder q.
import server/scenarios { CommandResult, move_clock, read_file_bytes, run_command }
import ./main { with_machine }

// The deadline of a hold that would outlast the calendar, such as one of 9999999d.
pub const calendar_end = "+020237-04-25T10:45:03.423488Z"

// Between them, these commands show all that a user can see of a queue.
pub const whole_state: List<Text> = ["q list", "q records"]

// Runs a command that has to succeed, and returns its output.
pub fn output_of(command: Str) -> Text {
  outcome = run_command("q {command}")
  expect outcome.exit_code == 0 and outcome.stderr == ""
  outcome.stdout
}

pub fn failure(exit_code: Int, message: Str) -> CommandResult {
  CommandResult { exit_code, stderr: "returnq: {message}\n" }
}

// A parcel's line, without its deadline.
pub fn without_deadline(line: Str) -> Text { line.cut_last('\t').0 }

pub fn numbers_of_records(options: Str) -> Text {
  output_of("records {options}").lines().map(line => line.cut('\t').0).join(" ")
}

pub fn with_queue(scene: fn()) {
  with_machine(() => {
    expect run_command("q init") == CommandResult {}
    scene()
  })
}

// Parcel a is set aside, b is held under delivery 2, and c is waiting.
pub fn with_busy_queue(scene: fn()) {
  with_queue(() => {
    _ = output_of("add a --attempts 1")
    _ = output_of("add b c")
    _ = output_of("claim ann")
    move_clock(1h)
    _ = output_of("claim bob --hold 24h")
    scene()
  })
}

// Each of these succeeds on the busy queue.
pub table SampleCommand | arguments: Str {
  init                  | "q init"
  add                   | "q add d e"
  claim_one             | "q claim cat --hold 24h"
  ack                   | "q ack b 2"
  release               | "q release b 2"
  allow                 | "q allow a 2"
  resolve               | "q resolve a"
  list                  | "q list"
}

// The busy queue, once a has been resolved as record 1.
pub fn with_record(scene: fn()) {
  with_busy_queue(() => {
    _ = output_of("resolve a --verdict reject --by sue")
    scene()
  })
}

// The busy queue, with a log so long that its next change compacts it.
pub fn with_long_log(scene: fn()) {
  with_busy_queue(() => {
    _ = output_of("add{" c".repeat(101)}")
    expect read_file_bytes("q/log.b") is none
    scene()
    _ = output_of("add c")
    expect read_file_bytes("q/log.b") is not none
  })
}
