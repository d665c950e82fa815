// Commands that wait for their turn, and commands that are run at the same time.
import tasks
import time
import server/scenarios {
  CommandResult, HostProcess, check_concurrent, main_host, move_clock, run_command, start_command,
}
import ./helpers {
  SampleCommand, failure, output_of, whole_state, with_busy_queue, with_long_log, with_queue,
  with_record, without_deadline,
}
import ./journal
import ./main { with_machine }

const still_waiting = "returnq: still waiting for other commands to finish\n"

// Has the queue's turn, as another command would, until `scene` ends.
fn holding_turn<R>(scene: fn() -> R) -> R {
  main_host().run_function(() => {
    _turn = journal.open("q")
    scene()
  })
}

// Starts a command, which has to be still waiting after this long.
fn start_waiting(arguments: Str, duration: Duration) -> HostProcess {
  process = start_command(arguments)
  expect process.wait_for_exit(duration) is none
  process
}

// Runs a command that has to wait for its turn until an hour has passed.
fn run_after_waiting(command: Str) -> CommandResult {
  process = holding_turn(() => {
    waiting = start_waiting("q {command}", 1s)
    move_clock(1h)
    waiting
  })

  exit_code = process.wait_for_exit(1m) else panic("the command never got its turn")
  CommandResult { exit_code, stdout: process.stdout(), stderr: process.stderr() }
}

test "waiting for a turn doesn't shorten a delivery" with scenarios {
  with_queue(() => {
    _ = output_of("add a")
    line = run_after_waiting("claim ann --hold 15m").stdout
    move_clock(14m)
    expect without_deadline(line) == "a\theld\t1/3\t1\tann" and output_of("list") == line
  })
}

test "deadlines are judged at the time of a command's turn" with scenarios {
  with_queue(() => {
    _ = output_of("add a --attempts 1")
    _ = output_of("claim ann --hold 15m")
    expect run_after_waiting("ack a 1")
      == failure(1, "refused: the parcel is set aside for a supervisor")
  })
}

test "a record's time is that of its turn, written as a deadline is" with scenarios {
  with_queue(() => {
    _ = output_of("add a")
    _ = output_of("claim ann")
    earliest = Clock.now() + 1h
    _ = run_after_waiting("ack a 1")
    expect output_of("records --times").trim().cut_last('\t') is (fields, some(last))
      and "{fields}\n" == output_of("records")
      and time.parse(last) is some(left_at)
      and last == "{left_at}"
      and earliest <= left_at <= Clock.now()
  })
}

test "an acknowledgment that has waited long doesn't miss its turn" with scenarios {
  set_time_limit(120s)
  with_queue(() => {
    _ = output_of("add a --attempts 1")
    _ = output_of("claim ann --hold 1m")
    ack = holding_turn(() => start_waiting("q ack a 1 --verdict scrap", 50s))

    // A later command comes just after that turn has ended, and its own outlasts the hold.
    scenarios.wait(6ms)
    holding_turn(() => move_clock(1m))

    expect ack.wait_for_exit(1s) == 0
    expect ack.stderr() == still_waiting
    expect output_of("records") == "1\ta\tinspected\tscrap\t1/1\t1\tann\t-\n"
  })
}

type SecondsWaited = Int where 0 <= it <= 25

test "however long a command has waited, it's as quick to take a turn that's free" (
  command: SampleCommand,
  seconds: SecondsWaited,
) with scenarios {
  set_time_limit(120s)
  with_busy_queue(() => {
    process = holding_turn(() => start_waiting(command.arguments, 1s * seconds + 500ms))

    // A command that comes 6 ms after that turn has ended has to go second.
    scenarios.wait(6ms)
    expect holding_turn(() => process.wait_for_exit(1s)) == 0

    expect process.stderr() == if seconds >= 10 { still_waiting } else { "" }
  })
}

test "a command that's killed or suspended while it waits holds nobody up" with scenarios {
  with_queue(() => {
    (first, second) = holding_turn(() => {
      earlier = start_waiting("q add a", 11s)
      later = start_waiting("q add b", 1s)
      earlier.signal(each(:kill, :stop))
      (earlier, later)
    })

    expect second.wait_for_exit(1s) == 0
    first.signal(:kill)
    expect output_of("list") == "b\twaiting\t0/3\t-\t-\t-\n"
  })
}

test "two commands at once act as if one ran after the other" with scenarios {
  set_time_limit(120s)
  with_busy_queue(() => {
    check_concurrent(
      each(SampleCommand.all).arguments,
      each(SampleCommand.all).arguments,
      reads: whole_state,
    )
  })
}

test "commands that make, use and forget records at once act as if in turn" with scenarios {
  set_time_limit(120s)
  with_record(() => {
    first = each("ack b 2 --verdict scrap", "add a b", "forget 1")
    second = each("ack b 2 --verdict scrap", "ack b 2", "add a b --again", "forget 2", "records")
    check_concurrent("q {first}", "q {second}", reads: whole_state)
  })
}

test "other commands wait for a compaction" with scenarios {
  with_long_log(
    () => check_concurrent("q ack b 2", each(SampleCommand.all).arguments, reads: whole_state)
  )
}

// An `init` that found no queue mustn't put an empty one over what another has made since.
test "inspectors who all make the queue at once keep what they add" with scenarios {
  with_machine(() => {
    _ = simulate(only: [], () => {
      tasks.map_index(2, i => output_of("init") + output_of("add parcel{i}"))
    })

    expect output_of("list").lines().map(line => line.cut('\t').0).sorted()
      == ["parcel0", "parcel1"]
  })
}

test "a late acknowledgment and a new claim can't both succeed" with scenarios {
  with_queue(() => {
    _ = output_of("add a")
    _ = output_of("claim ann")
    move_clock(1h)
    commands = ["q ack a 1", "q claim bob --hold 24h"]
    outcomes = simulate(only: [], () => tasks.map_index(2, i => run_command(commands[i])))

    codes = (outcomes[0].exit_code, outcomes[1].exit_code)
    expect codes == (0, 3) or codes == (1, 0)
    expect output_of("list") == outcomes[1].stdout
  })
}

test "taking away a parcel's last attempt and claiming it can't both succeed" with scenarios {
  with_queue(() => {
    _ = output_of("add a --attempts 2")
    _ = output_of("claim ann")
    move_clock(1h)
    commands = ["q allow a 1", "q claim bob --hold 24h"]
    outcomes = simulate(only: [], () => tasks.map_index(2, i => run_command(commands[i])))

    seen = (outcomes[0].exit_code, outcomes[1].exit_code, without_deadline(output_of("list")))
    expect seen == (0, 3, "a\tset-aside\t1/1\t1\tann") or seen == (1, 0, "a\theld\t2/2\t2\tbob")
  })
}

test "of two releases at once, neither ends the delivery that comes between them" with scenarios {
  with_queue(() => {
    _ = output_of("add a")
    _ = output_of("claim ann --hold 24h")
    commands = ["q release a 1", "q claim bob --hold 24h", "q release a 1"]
    outcomes = simulate(only: [], () => tasks.map_index(3, i => run_command(commands[i])))

    expect [outcomes[0].exit_code, outcomes[2].exit_code].sorted() == [0, 1]
    expect output_of("list --only held") == outcomes[1].stdout
  })
}
