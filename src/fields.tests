// The first and last codes of each range of Default_Ignorable_Code_Point, and then of White_Space
// apart from U+0020, as Unicode lists them.
import server/scenarios { run_command }
import ./helpers { calendar_end, failure, output_of, with_queue, without_deadline }

const hidden_ranges: List<(u32, u32)> = [
  (0xad, 0xad),
  (0x34f, 0x34f),
  (0x61c, 0x61c),
  (0x115f, 0x1160),
  (0x17b4, 0x17b5),
  (0x180b, 0x180f),
  (0x200b, 0x200f),
  (0x202a, 0x202e),
  (0x2060, 0x206f),
  (0x3164, 0x3164),
  (0xfe00, 0xfe0f),
  (0xfeff, 0xfeff),
  (0xffa0, 0xffa0),
  (0xfff0, 0xfff8),
  (0x1bca0, 0x1bca3),
  (0x1d173, 0x1d17a),
  (0xe0000, 0xe0fff),

  (0x9, 0xd),
  (0x85, 0x85),
  (0xa0, 0xa0),
  (0x1680, 0x1680),
  (0x2000, 0x200a),
  (0x2028, 0x2029),
  (0x202f, 0x202f),
  (0x205f, 0x205f),
  (0x3000, 0x3000),
]

test "labels are compared exactly" with scenarios {
  with_queue(() => {
    labels = ["rma 1", "RMA 1", "RMA  1", "caf\u{e9}", "cafe\u{301}"]
    for label in labels { expect output_of("add '{label}'") == "{label}\tadded\n" }
    expect output_of("list") == labels.map(label => "{label}\twaiting\t0/3\t-\t-\t-\n").join("")
  })
}

test "a label or a note may begin with a dash" with scenarios {
  with_queue(() => {
    expect output_of("add --attempts 1 -- -h") == "-h\tadded\n"
    expect output_of("claim ann --hold 9999999d") == "-h\theld\t1/1\t1\tann\t{calendar_end}\n"
    expect output_of("release -- -h 1") == "-h\treleased\n"
    expect run_command("q claim bob") == failure(3, "no parcel is waiting")

    expect output_of("resolve --verdict reject --note=-dented --by sue -- -h") == "-h\tresolved\n"
    expect output_of("records --after 0 --parcel=-h")
      == "1\t-h\tresolved\treject\t1/1\t1\tsue\t-dented\n"
    expect output_of("forget 1") == "forgot\t1\n"
  })
}

test "a label with a byte-order mark is refused, and so is its whole add" with scenarios {
  with_queue(() => {
    expect run_command("q add {each("", "--attempts 2 --")} RMA-2 \u{feff}RMA-1") == failure(
      2,
      "the label \"\u{feff}RMA-1\" holds U+FEFF, an invisible character or odd space (see --help)",
    )

    expect output_of("list") == ""
  })
}

test "add names an invisible character or an odd space, wherever it is" with scenarios {
  with_queue(() => {
    for (first, last) in hidden_ranges {
      for code in [first, last] {
        c = Char.of(code) else panic("it's a character")
        for label in ["{c}RMA-1", "RMA{c}-1", "RMA-1{c}", "{c}"] {
          outcome = run_command("q add good '{label}' fine")
          expect outcome.exit_code == 2 and outcome.stdout == ""
          expect outcome.stderr.contains("U+{Int(code).hex(4).upper_ascii()}")
        }
      }
    }

    expect output_of("list") == ""
  })
}

test "a new label can hold every other character that a name can" {
  for code in 0..=0x10ffff {
    c = Char.of(u32(code)) else continue
    is_listed = hidden_ranges.any(((first, last)) => first <= code <= last)
    expect (NewLabel.of("a{c}b") is not none) == (is_field("a{c}b") and not is_listed)
  }
}

test "an inspector's name may hold what a new label can't" with scenarios {
  with_queue(() => {
    name = "ann\u{200c}e\u{a0}b"
    _ = output_of("add a")
    expect without_deadline(output_of("claim '{name}'")) == "a\theld\t1/3\t1\t{name}"
  })
}
