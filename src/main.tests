import server/scenarios { read_file_bytes, run_command, start_command }
import ./helpers { calendar_end, failure, output_of, with_busy_queue, with_queue, without_deadline }

// Starts a machine with no queue. It isn't among the other helpers because `main` is private.
pub fn with_machine(scene: fn()) { scenarios.run(main, autostart: false, scene: scene) }

test "a mistyped folder doesn't become a second queue" with scenarios {
  with_queue(() => {
    expect run_command("qq add a") == failure(4, "there's no queue in qq: make one with init")
    expect run_command(". list") == failure(4, "there's no queue in .: make one with init")
  })
}

test "labels are compared exactly" with scenarios {
  with_queue(() => {
    labels = ["rma 1", "RMA 1", "RMA  1", "caf\u{e9}", "cafe\u{301}"]
    for label in labels { expect output_of("add '{label}'") == "{label}\tadded\n" }
    expect output_of("list") == labels.map(label => "{label}\twaiting\t0/3\t-\t-\t-\n").join("")
  })
}

test "a label or a note may begin with a dash" with scenarios {
  with_queue(() => {
    expect output_of("add --attempts 1 -- -h") == "-h\tadded\n"
    expect output_of("claim ann --hold 9999999d") == "-h\theld\t1/1\t1\tann\t{calendar_end}\n"
    expect output_of("release -- -h 1") == "-h\treleased\n"
    expect run_command("q claim bob") == failure(3, "no parcel is waiting")

    expect output_of("resolve --verdict reject --note=-dented --by sue -- -h") == "-h\tresolved\n"
    expect output_of("records --after 0 --parcel=-h")
      == "1\t-h\tresolved\treject\t1/1\t1\tsue\t-dented\n"
    expect output_of("forget 1") == "forgot\t1\n"
  })
}

test "a label with a byte-order mark is refused, and so is its whole add" with scenarios {
  with_queue(() => {
    expect run_command("q add {each("", "--attempts 2 --")} RMA-2 \u{feff}RMA-1") == failure(
      2,
      "the label \"\u{feff}RMA-1\" holds U+FEFF, an invisible character or odd space (see --help)",
    )

    expect output_of("list") == ""
  })
}

// The first and last codes of each range of Default_Ignorable_Code_Point, and then of White_Space
// apart from U+0020, as Unicode lists them.
const hidden_ranges: List<(u32, u32)> = [
  (0xad, 0xad),
  (0x34f, 0x34f),
  (0x61c, 0x61c),
  (0x115f, 0x1160),
  (0x17b4, 0x17b5),
  (0x180b, 0x180f),
  (0x200b, 0x200f),
  (0x202a, 0x202e),
  (0x2060, 0x206f),
  (0x3164, 0x3164),
  (0xfe00, 0xfe0f),
  (0xfeff, 0xfeff),
  (0xffa0, 0xffa0),
  (0xfff0, 0xfff8),
  (0x1bca0, 0x1bca3),
  (0x1d173, 0x1d17a),
  (0xe0000, 0xe0fff),

  (0x9, 0xd),
  (0x85, 0x85),
  (0xa0, 0xa0),
  (0x1680, 0x1680),
  (0x2000, 0x200a),
  (0x2028, 0x2029),
  (0x202f, 0x202f),
  (0x205f, 0x205f),
  (0x3000, 0x3000),
]

test "add names an invisible character or an odd space, wherever it is" with scenarios {
  with_queue(() => {
    for (first, last) in hidden_ranges {
      for code in [first, last] {
        c = Char.of(code) else panic("it's a character")
        for label in ["{c}RMA-1", "RMA{c}-1", "RMA-1{c}", "{c}"] {
          outcome = run_command("q add good '{label}' fine")
          expect outcome.exit_code == 2 and outcome.stdout == ""
          expect outcome.stderr.contains("U+{Int(code).hex(4).upper_ascii()}")
        }
      }
    }

    expect output_of("list") == ""
  })
}

test "a new label can hold every other character that a name can" {
  for code in 0..=0x10ffff {
    c = Char.of(u32(code)) else continue
    is_listed = hidden_ranges.any(((first, last)) => first <= code <= last)
    expect (NewLabel.of("a{c}b") is not none) == (is_name("a{c}b") and not is_listed)
  }
}

test "an inspector's name may hold what a new label can't" with scenarios {
  with_queue(() => {
    name = "ann\u{200c}e\u{a0}b"
    _ = output_of("add a")
    expect without_deadline(output_of("claim '{name}'")) == "a\theld\t1/3\t1\t{name}"
  })
}

test "a bad command line changes nothing" with scenarios {
  with_queue(() => {
    for arguments in [
      "",
      "add",
      "add a ''",
      "add a 'b '",
      "add ' b'",
      "add 'b\u{a0}'",
      "add 'a\tb'",
      "add 'a\u{1b}b'",
      "add a --attempts 0",
      "claim",
      "claim 'a\nb'",
      "claim ann --hold 0s",
      "ack a",
      "ack a x",
      "ack 'a\nb' 1",
      "ack a 1 --verdict keep",
      "ack a 1 --verdict Scrap",
      "ack a 1 --verdict -",
      "ack a 1 --note",
      "ack a 1 --note ''",
      "ack a 1 --note 'a '",
      "ack a 1 --note 'a\tb'",
      "ack a 1 --by sue",
      "release a",
      "release a x",
      "release 'a\nb' 1",
      "allow a",
      "allow a 0",
      "allow a -1",
      "allow a x",
      "allow a 1.5",
      "allow a 9223372036854775808",
      "allow a 1 2",
      "allow '' 1",
      "allow 'a\nb' 1",
      "resolve 'a\nb'",
      "resolve a --verdict ''",
      "resolve a --note 'a\nb'",
      "resolve a --by ''",
      "resolve a --by ' sue'",
      "resolve a --by 'a\tb'",
      "list --only lost",
      "forget",
      "forget 0",
      "forget -1",
      "forget x",
      "records --after -1",
      "records --after x",
      "records --verdict -",
      "records --parcel ''",
      "records --parcel 'a\tb'",
    ] {
      expect run_command("q {arguments}").exit_code == 2
    }

    expect output_of("list") == ""
  })
}

test "an option that takes a value can't be given twice" with scenarios {
  with_busy_queue(() => {
    (command, option, first, other) = each(
      ("add d", "--attempts", "1", "2"),
      ("claim cat", "--hold", "30m", "1h"),
      ("ack b 2", "--verdict", "scrap", "restock"),
      ("ack b 2", "--note", "wet", "torn"),
      ("resolve a", "--verdict", "scrap", "restock"),
      ("resolve a", "--note", "wet", "torn"),
      ("resolve a", "--by", "sue", "tom"),
      ("list", "--only", "held", "waiting"),
      ("records", "--parcel", "a", "b"),
      ("records", "--verdict", "repair", "restock"),
      ("records", "--after", "0", "1"),
    )

    head = read_file_bytes("q/head")
    for second in [first, other] {
      for (a, b) in [(" ", " "), (" ", "="), ("=", " "), ("=", "=")] {
        outcome = run_command("q {command} {option}{a}{first} {option}{b}{second}")
        expect outcome.exit_code == 2 and outcome.stdout == ""
        expect outcome.stderr.contains("{option} was given twice")
      }
    }

    expect read_file_bytes("q/head") == head
  })
}

test "a flag or a label can be given twice, unlike a hold or a verdict" with scenarios {
  with_queue(() => {
    expect output_of("add RMA-1 RMA-2 RMA-1 --again --again")
      == "RMA-1\tadded\nRMA-2\tadded\nRMA-1\talready-queued\n"
    expect run_command("q claim bob --hold 30m --hold=30m").exit_code == 2
    expect output_of("claim ann --hold 9999999d") == "RMA-1\theld\t1/3\t1\tann\t{calendar_end}\n"

    note = `"as new, says the buyer`
    expect run_command("q ack RMA-1 1 --verdict scrap --verdict restock").exit_code == 2
    expect output_of("ack RMA-1 1 --verdict scrap --note '{note}'") == "RMA-1\tinspected\n"
    expect run_command("q records --verdict scrap --verdict restock").exit_code == 2
    expect output_of("records --verdict scrap --parcel RMA-1")
      == "1\tRMA-1\tinspected\tscrap\t1/3\t1\tann\t{note}\n"

    expect output_of("records --times --times") == output_of("records --times")
    expect output_of("add --again RMA-1 --again") == "RMA-1\tadded\n"
  })
}

test "a reader that goes away ends the tool with 141" with scenarios {
  with_queue(() => {
    _ = output_of("add a")
    process = start_command("q list")
    process.close_output()
    expect process.wait_for_exit(1m) == 141
  })
}
