// The everyday commands, run one after another.
import time
import server/scenarios { move_clock, power_loss, read_file_bytes, run_command }
import ./helpers { calendar_end, failure, output_of, with_busy_queue, with_queue, without_deadline }

test "added parcels are listed in order, and none twice" with scenarios {
  with_queue(() => {
    expect output_of("list") == ""
    expect output_of("add b a b") == "b\tadded\na\tadded\nb\talready-queued\n"
    expect output_of("add a café --attempts 1") == "a\talready-queued\ncafé\tadded\n"
    expect output_of("init") == ""
    expect output_of("list")
      == "b\twaiting\t0/3\t-\t-\t-\na\twaiting\t0/3\t-\t-\t-\ncafé\twaiting\t0/1\t-\t-\t-\n"
    expect output_of("list --only held") == ""
  })
}

test "a claim's deadline is its time plus the hold" with scenarios {
  with_queue(() => {
    _ = output_of("add a")
    earliest = Clock.now() + 2h
    line = output_of("claim ann --hold 2h")
    expect time.parse(line.trim().cut_last('\t').1 else "") is some(deadline)
      and earliest <= deadline <= Clock.now() + 2h
  })
}

test "a hold that outlasts the calendar doesn't wrap around" with scenarios {
  with_queue(() => {
    _ = output_of("add a")
    line = output_of("claim ann --hold 300000000h")
    expect without_deadline(line) == "a\theld\t1/3\t1\tann" and output_of("list") == line
    expect run_command("q claim bob") == failure(3, "no parcel is waiting")
  })
}

test "a late acknowledgment is refused, and the newer delivery stands" with scenarios {
  with_queue(() => {
    _ = output_of("add a")
    expect without_deadline(output_of("claim ann")) == "a\theld\t1/3\t1\tann"
    move_clock(14m)
    expect run_command("q claim bob") == failure(3, "no parcel is waiting")

    move_clock(1m)
    newer = output_of("claim bob")
    expect without_deadline(newer) == "a\theld\t2/3\t2\tbob"
    power_loss()
    expect run_command("q ack a 1")
      == failure(1, "refused: the parcel has gone out again, or never had that delivery")
    expect output_of("list") == newer

    expect output_of("ack a 2") == "a\tinspected\n"
    expect output_of("ack a 2") == "a\talready-inspected\n"
    expect run_command("q ack a 1") == failure(1, "refused: the parcel isn't in the queue")
    expect output_of("list") == ""
  })
}

test "a parcel that uses up its attempts goes to a supervisor" with scenarios {
  with_queue(() => {
    _ = output_of("add a --attempts 1")
    _ = output_of("claim ann --hold 30s")
    expect run_command("q resolve a") == failure(1, "refused: the parcel isn't set aside")

    move_clock(30s)
    expect without_deadline(output_of("list --only set-aside")) == "a\tset-aside\t1/1\t1\tann"
    expect run_command("q claim bob") == failure(3, "no parcel is waiting")
    expect run_command("q ack a 1")
      == failure(1, "refused: the parcel is set aside for a supervisor")

    expect output_of("resolve a") == "a\tresolved\n"
    expect output_of("add a") == "a\talready-finished\n"
    expect output_of("add a --again") == "a\tadded\n"
    expect without_deadline(output_of("claim bob")) == "a\theld\t1/3\t2\tbob"
  })
}

test "a mistaken hold can be released, but not once the parcel has gone out again" with scenarios {
  with_queue(() => {
    expect output_of("add RMA-1 RMA-2 --attempts 2") == "RMA-1\tadded\nRMA-2\tadded\n"
    expect output_of("claim ann --hold 9999999d") == "RMA-1\theld\t1/2\t1\tann\t{calendar_end}\n"
    expect output_of("release RMA-1 1") == "RMA-1\treleased\n"
    power_loss()
    expect run_command("q release RMA-1 1") == failure(1, "refused: the parcel isn't held")

    newer = output_of("claim bob --hold 9999999d")
    expect newer == "RMA-1\theld\t2/2\t2\tbob\t{calendar_end}\n"
    expect run_command("q release RMA-1 1")
      == failure(1, "refused: the parcel has gone out again, or never had that delivery")
    expect output_of("list") == "{newer}RMA-2\twaiting\t0/2\t-\t-\t-\n"
  })
}

test "a parcel that's set aside can be sent out again, with no record" with scenarios {
  with_queue(() => {
    expect output_of("add RMA-1 RMA-2 --attempts 1") == "RMA-1\tadded\nRMA-2\tadded\n"
    expect output_of("claim ann --hold 9999999d") == "RMA-1\theld\t1/1\t1\tann\t{calendar_end}\n"
    expect output_of("release RMA-1 1") == "RMA-1\treleased\n"
    expect output_of("allow RMA-1 5") == "RMA-1\twaiting\t1/5\n"
    expect output_of("allow RMA-1 3") == "RMA-1\twaiting\t1/3\n"
    power_loss()
    expect output_of("add RMA-1 --attempts 9") == "RMA-1\talready-queued\n"
    expect output_of("claim bob --hold 9999999d") == "RMA-1\theld\t2/3\t2\tbob\t{calendar_end}\n"
    expect run_command("q allow RMA-9 2") == failure(1, "refused: the parcel isn't in the queue")
    expect output_of("records") == ""

    _ = output_of("ack RMA-1 2")
    expect output_of("records") == "1\tRMA-1\tinspected\t-\t2/3\t2\tbob\t-\n"
    expect run_command("q allow RMA-1 3") == failure(1, "refused: the parcel isn't in the queue")
  })
}

test "a parcel that's allowed fewer attempts is set aside sooner" with scenarios {
  with_queue(() => {
    _ = output_of("add a b")
    for _ in 0..2 { expect output_of("allow a 2") == "a\twaiting\t0/2\n" }
    expect output_of("list") == "a\twaiting\t0/2\t-\t-\t-\nb\twaiting\t0/3\t-\t-\t-\n"

    _ = output_of("claim ann")
    move_clock(1h)
    for _ in 0..2 { expect output_of("allow a 1") == "a\tset-aside\t1/1\n" }
    expect without_deadline(output_of("claim bob")) == "b\theld\t1/3\t2\tbob"
    expect run_command("q ack a 1")
      == failure(1, "refused: the parcel is set aside for a supervisor")

    _ = output_of("resolve a")
    expect output_of("records") == "1\ta\tresolved\t-\t1/1\t1\t-\t-\n"
  })
}

test "a late acknowledgment counts again once its parcel is allowed more" with scenarios {
  with_busy_queue(() => {
    expect output_of("allow a {Int.max_value()}") == "a\twaiting\t1/{Int.max_value()}\n"
    expect run_command("q resolve a") == failure(1, "refused: the parcel isn't set aside")
    expect output_of("ack a 1") == "a\tinspected\n"
  })
}

test "allow leaves alone a parcel that's held, or that has used more attempts" with scenarios {
  with_queue(() => {
    _ = output_of("add a")
    _ = output_of("claim ann")
    move_clock(1h)
    _ = output_of("claim bob")
    head = read_file_bytes("q/head")
    for attempts in 1..=4 {
      expect run_command("q allow a {attempts}")
        == failure(1, "refused: the parcel is held by an inspector")
    }

    move_clock(1h)
    expect run_command("q allow a 1")
      == failure(1, "refused: the parcel has already used more attempts than that")
    expect read_file_bytes("q/head") == head
  })
}
