// The records of finished parcels, as the commands make, use, show and forget them.
import server/scenarios { CommandResult, move_clock, power_loss, read_file_bytes, run_command }
import ./helpers {
  calendar_end, failure, numbers_of_records, output_of, with_busy_queue, with_queue,
}

test "each parcel that leaves gets a record, in the order of leaving" with scenarios {
  with_queue(() => {
    _ = output_of("add a --attempts 1")
    _ = output_of("add b")
    for inspector in ["ann", "bob"] { _ = output_of("claim {inspector}") }
    move_clock(2h)
    _ = output_of("claim cat")
    expect output_of("records") == ""

    _ = output_of("ack b 3")
    move_clock(-1h)
    _ = output_of("resolve a")
    power_loss()
    expect output_of("records")
      == "1\tb\tinspected\t-\t2/3\t3\tcat\t-\n2\ta\tresolved\t-\t1/1\t1\t-\t-\n"
  })
}

test "a record has the verdict, note and name that were given" with scenarios {
  with_queue(() => {
    verdict = each("restock", "repair", "scrap", "reject")
    _ = output_of("add a b --attempts 1")
    _ = output_of("claim ann --hold 24h")
    _ = output_of("claim bob")
    move_clock(1h)
    expect output_of("ack a 1 --verdict {verdict} --note 'écran\u{a0}cassé'") == "a\tinspected\n"
    expect output_of("resolve b --by 'Sue B' --note=-x --verdict {verdict}") == "b\tresolved\n"
    expect output_of("records").lines() == [
      "1\ta\tinspected\t{verdict}\t1/1\t1\tann\técran\u{a0}cassé",
      "2\tb\tresolved\t{verdict}\t1/1\t2\tSue B\t-x",
    ]
  })
}

test "a repeated acknowledgment has to say the same, and changes nothing" with scenarios {
  with_queue(() => {
    findings = ["", "--verdict scrap", "--verdict repair", "--note -", "--verdict scrap --note x"]
    first = findings[each(0..findings.size)]
    _ = output_of("add a")
    _ = output_of("claim ann")
    _ = output_of("ack a 1 {first}")
    if each(false, true) {
      _ = output_of("add a --again")
      _ = output_of("claim bob")
    }

    head = read_file_bytes("q/head")
    for second in findings {
      expect run_command("q ack a 1 {second}")
        == if second == first {
          CommandResult { stdout: "a\talready-inspected\n" }
        } else {
          failure(1, "refused: the parcel was already inspected, with another verdict or note")
        }
    }

    expect read_file_bytes("q/head") == head
  })
}

test "nothing else that names a finished parcel counts as a repeat" with scenarios {
  with_busy_queue(() => {
    _ = output_of("resolve a")
    _ = output_of("ack b 2")
    for command in ["ack a 1", "ack a 2", "ack b 1", "resolve a", "resolve b", "release b 2"] {
      expect run_command("q {command}") == failure(1, "refused: the parcel isn't in the queue")
    }

    expect numbers_of_records("") == "1 2"
  })
}

test "a finished parcel only goes back in line with --again" with scenarios {
  with_queue(() => {
    expect output_of("add RMA-1 RMA-2 --attempts 2") == "RMA-1\tadded\nRMA-2\tadded\n"
    expect output_of("claim ann --hold 9999999d") == "RMA-1\theld\t1/2\t1\tann\t{calendar_end}\n"
    ack = "ack RMA-1 1 --verdict scrap --note 'cracked screen'"
    expect output_of(ack) == "RMA-1\tinspected\n"

    expect output_of("add RMA-1 RMA-2 RMA-3")
      == "RMA-1\talready-finished\nRMA-2\talready-queued\nRMA-3\tadded\n"
    expect output_of("add RMA-1 RMA-1") == "RMA-1\talready-finished\n".repeat(2)
    expect output_of("add RMA-1 RMA-2 --again") == "RMA-1\tadded\nRMA-2\talready-queued\n"
    expect output_of("add RMA-1") == "RMA-1\talready-queued\n"
    expect output_of(ack) == "RMA-1\talready-inspected\n"

    expect output_of("records") == "1\tRMA-1\tinspected\tscrap\t1/2\t1\tann\tcracked screen\n"
    expect output_of("list").lines() == [
      "RMA-2\twaiting\t0/2\t-\t-\t-",
      "RMA-3\twaiting\t0/3\t-\t-\t-",
      "RMA-1\twaiting\t0/3\t-\t-\t-",
    ]
  })
}

test "a record is shown only if it matches all that's given" with scenarios {
  with_queue(() => {
    _ = output_of("add a b c d")
    for _ in 0..4 { _ = output_of("claim ann") }
    for ack in ["a 1 --verdict scrap", "b 2", "c 3 --verdict repair", "d 4 --verdict scrap"] {
      _ = output_of("ack {ack}")
    }

    for (options, numbers) in [
      ("--after 0", "1 2 3 4"),
      ("--after 2", "3 4"),
      ("--after 4", ""),
      ("--after {Int.max_value()}", ""),
      ("--parcel b", "2"),
      ("--parcel B", ""),
      ("--verdict scrap", "1 4"),
      ("--verdict reject", ""),
      ("--verdict scrap --after 1", "4"),
      ("--verdict scrap --parcel b", ""),
      ("--verdict scrap --parcel d --after 3 --times", "4"),
      ("--verdict scrap --parcel d --after 4", ""),
    ] {
      expect numbers_of_records(options) == numbers
    }
  })
}

test "forgotten records never existed, but their numbers aren't used again" with scenarios {
  with_queue(() => {
    no_such_record = failure(1, "refused: no record has had that number")
    expect run_command("q forget 1") == no_such_record
    for (label, delivery) in [("a", 1), ("b", 2), ("a", 3)] {
      _ = output_of("add {label} --again")
      _ = output_of("claim ann")
      _ = output_of("ack {label} {delivery}")
    }

    expect run_command("q forget {each(4, Int.max_value())}") == no_such_record
    expect output_of("forget 2") == "forgot\t2\n"
    for last in [1, 2] { expect output_of("forget {last}") == "forgot\t0\n" }
    expect output_of("records") == "3\ta\tinspected\t-\t1/3\t3\tann\t-\n"
    expect run_command("q ack a 1") == failure(1, "refused: the parcel isn't in the queue")
    expect output_of("add a b") == "a\talready-finished\nb\tadded\n"

    expect output_of("forget 3") == "forgot\t1\n"
    power_loss()
    expect output_of("forget 3") == "forgot\t0\n" and output_of("records") == ""
    _ = output_of("claim bob")
    _ = output_of("ack b 4")
    expect numbers_of_records("--after 3") == "4"
  })
}
