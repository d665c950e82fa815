// The command line itself. Each other subject that runs `main` has a file of its own.
import server/scenarios { read_file_bytes, run_command, start_command }
import ./helpers { calendar_end, failure, output_of, with_busy_queue, with_queue }

// Starts a machine with no queue. It isn't among the other helpers because `main` is private.
pub fn with_machine(scene: fn()) { scenarios.run(main, autostart: false, scene: scene) }

test "a mistyped folder doesn't become a second queue" with scenarios {
  with_queue(() => {
    expect run_command("qq add a") == failure(4, "there's no queue in qq: make one with init")
    expect run_command(". list") == failure(4, "there's no queue in .: make one with init")
  })
}

test "a bad command line changes nothing" with scenarios {
  with_queue(() => {
    for arguments in [
      "",
      "add",
      "add a ''",
      "add a 'b '",
      "add ' b'",
      "add 'b\u{a0}'",
      "add 'a\tb'",
      "add 'a\u{1b}b'",
      "add a --attempts 0",
      "claim",
      "claim 'a\nb'",
      "claim ann --hold 0s",
      "ack a",
      "ack a x",
      "ack 'a\nb' 1",
      "ack a 1 --verdict keep",
      "ack a 1 --verdict Scrap",
      "ack a 1 --verdict -",
      "ack a 1 --note",
      "ack a 1 --note ''",
      "ack a 1 --note 'a '",
      "ack a 1 --note 'a\tb'",
      "ack a 1 --by sue",
      "release a",
      "release a x",
      "release 'a\nb' 1",
      "allow a",
      "allow a 0",
      "allow a -1",
      "allow a x",
      "allow a 1.5",
      "allow a 9223372036854775808",
      "allow a 1 2",
      "allow '' 1",
      "allow 'a\nb' 1",
      "resolve 'a\nb'",
      "resolve a --verdict ''",
      "resolve a --note 'a\nb'",
      "resolve a --by ''",
      "resolve a --by ' sue'",
      "resolve a --by 'a\tb'",
      "list --only lost",
      "forget",
      "forget 0",
      "forget -1",
      "forget x",
      "records --after -1",
      "records --after x",
      "records --verdict -",
      "records --parcel ''",
      "records --parcel 'a\tb'",
    ] {
      expect run_command("q {arguments}").exit_code == 2
    }

    expect output_of("list") == ""
  })
}

test "an option that takes a value can't be given twice" with scenarios {
  with_busy_queue(() => {
    (command, option, first, other) = each(
      ("add d", "--attempts", "1", "2"),
      ("claim cat", "--hold", "30m", "1h"),
      ("ack b 2", "--verdict", "scrap", "restock"),
      ("ack b 2", "--note", "wet", "torn"),
      ("resolve a", "--verdict", "scrap", "restock"),
      ("resolve a", "--note", "wet", "torn"),
      ("resolve a", "--by", "sue", "tom"),
      ("list", "--only", "held", "waiting"),
      ("records", "--parcel", "a", "b"),
      ("records", "--verdict", "repair", "restock"),
      ("records", "--after", "0", "1"),
    )

    head = read_file_bytes("q/head")
    for second in [first, other] {
      for (a, b) in [(" ", " "), (" ", "="), ("=", " "), ("=", "=")] {
        outcome = run_command("q {command} {option}{a}{first} {option}{b}{second}")
        expect outcome.exit_code == 2 and outcome.stdout == ""
        expect outcome.stderr.contains("{option} was given twice")
      }
    }

    expect read_file_bytes("q/head") == head
  })
}

test "a flag or a label can be given twice, unlike a hold or a verdict" with scenarios {
  with_queue(() => {
    expect output_of("add RMA-1 RMA-2 RMA-1 --again --again")
      == "RMA-1\tadded\nRMA-2\tadded\nRMA-1\talready-queued\n"
    expect run_command("q claim bob --hold 30m --hold=30m").exit_code == 2
    expect output_of("claim ann --hold 9999999d") == "RMA-1\theld\t1/3\t1\tann\t{calendar_end}\n"

    note = `"as new, says the buyer`
    expect run_command("q ack RMA-1 1 --verdict scrap --verdict restock").exit_code == 2
    expect output_of("ack RMA-1 1 --verdict scrap --note '{note}'") == "RMA-1\tinspected\n"
    expect run_command("q records --verdict scrap --verdict restock").exit_code == 2
    expect output_of("records --verdict scrap --parcel RMA-1")
      == "1\tRMA-1\tinspected\tscrap\t1/3\t1\tann\t{note}\n"

    expect output_of("records --times --times") == output_of("records --times")
    expect output_of("add --again RMA-1 --again") == "RMA-1\tadded\n"
  })
}

test "a reader that goes away ends the tool with 141" with scenarios {
  with_queue(() => {
    _ = output_of("add a")
    process = start_command("q list")
    process.close_output()
    expect process.wait_for_exit(1m) == 141
  })
}
