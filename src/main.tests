import server/scenarios { CommandResult, read_file, run_command, start_command, write_file }
import ./helpers { failure, output_of }

fn with_queue(scene: fn()) {
  scenarios.run(main, autostart: false, () => {
    expect run_command("q init") == CommandResult {}
    scene()
  })
}

test "added parcels are listed in order, and none twice" with scenarios {
  with_queue(() => {
    expect output_of("list") == ""
    expect output_of("add b a b") == "b\tadded\na\tadded\nb\talready-queued\n"
    expect output_of("add a café --attempts 1") == "a\talready-queued\ncafé\tadded\n"
    expect output_of("init") == ""
    expect output_of("list")
      == "b\twaiting\t0/3\t-\t-\t-\na\twaiting\t0/3\t-\t-\t-\ncafé\twaiting\t0/1\t-\t-\t-\n"
    expect output_of("list --only held") == ""
  })
}

test "a mistyped folder doesn't become a second queue" with scenarios {
  with_queue(() => {
    expect run_command("qq add a") == failure(4, "there's no queue in qq: make one with init")
    expect run_command(". list") == failure(4, "there's no queue in .: make one with init")
  })
}

test "a bad command line changes nothing" with scenarios {
  with_queue(() => {
    for arguments in ["", "add", "add a ''", "add a 'b '", "add 'a\tb'", "add a --attempts 0"] {
      expect run_command("q {arguments}").exit_code == 2
    }

    expect output_of("list") == ""
  })
}

test "a damaged queue is reported and left as it is" with scenarios {
  with_queue(() => {
    _ = output_of("add a")
    write_file("q/log", "x")
    expect run_command("q {each("list", "add b")}") == failure(4, "q/log is damaged or missing")
    expect read_file("q/log") == "x"
  })
}

test "a reader that goes away ends the tool with 141" with scenarios {
  with_queue(() => {
    _ = output_of("add a")
    process = start_command("q list")
    process.close_output()
    expect process.wait_for_exit(1m) == 141
  })
}
