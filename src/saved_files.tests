// Queues that are on the disk already: those of earlier builds, a damaged one and a shared one.
import codec
import file_details
import server/scenarios { main_host, read_file, run_command, write_file }
import ./helpers {
  calendar_end, failure, numbers_of_records, output_of, with_long_log, with_queue, without_deadline,
}
import ./main { with_machine }

// The files head and log.b, in hex.
data SavedFiles { head: Text, log: List<Text> }

// Files that the first release reads and writes: a snapshot, and then each kind of change, with an
// acknowledgment that came after its deadline.
const files_from_first_release = SavedFiles {
  head: "86cce93e83006e87abfcfac0e9ca1b761fc04c18eb",
  log: [
    "c12ea183f609391cadc56645617369646584731b614d5c692afa0183894b766b0e711ec15915b06064060243616e",
    "6e01024468656c6484731b614d5c692afa0183894b766b0e711eb8e133b8cbab070343626f620303446c61746584",
    "731b614d5c692afa00e003040504c22073c3ba27446c617465436361741eacde15b06064061eabde15b0606406c2",
    "2073c2e503446c617465041e50e415b0606406c22073c190b24561736964651ed7ea15b0606406c22073c24d2962",
    "45636166c3a9436e6577021eacf015b0606406c22073c3ba2745636166c3a94364616e1ee17634b8cbab071ee1f6",
    "15b0606406",
  ],
}

// Files from when `add` took invisible characters. The first two labels are in a snapshot, and the
// others in a change.
const files_with_invisible_characters = SavedFiles {
  head: "ba9ca04083006e87abfcfac0e9ca1ba6983073186a",
  log: [
    "c12ea183f609391cadc56448efbbbf524d412d3184731b614d5c692afa0183894b766b0e711f0000000000000008",
    "0143616e6e020146524d41c2a03284731b614d5c692afa00e002020302c22073c24d296248524d412de2808b3345",
    "524d412d31011eb5c4b32b616406",
  ],
}

// Files from when records were new. The first was forgotten, the next is in a snapshot, and the
// others are in changes.
const files_with_records = SavedFiles {
  head: "0400725683006e87abfcfac0e9ca1b2e7a38a818db",
  log: [
    "c12ea184f609391cadc5f0f264416484731b614d5c692afa0183894b766b0e711f0000000000000008044364616e",
    "0104416384731b614d5c692afa0183894b766b0e711f000000000000000803436361740103050582b6925fe9a109",
    "7b00731bc21c5c69766b088130b8b1b890c343626f62011eeff0e78c6164060102c0077882d68ba79dc0e6224664",
    "656e74656441620203c22073c248be4163031e641fe88c616406c22073c33af6416382d68ba79dc0f24fe0437375",
    "651ede30e88c616406c22073c3c33141640482d68ba79dc0e01de01e2440e88c616406",
  ],
}

// Files from when `allow` was new. The allowance of c is in a snapshot. Those of b and d are in
// changes, and b has used its extra attempt.
const files_with_allowances = SavedFiles {
  head: "2741d5fb83006e87abfcfac0e9ca1b327bcd8b1895",
  log: [
    "c12ea184f609391cadc5f0f266416484731b614d5c692afa00e00104416284731b614d5c692afa0183894b766b0e",
    "711e6464b04b6364060243626f620102416384731b614d5c692afa00e00503050382b6925fe96002c22073c28306",
    "4162021ee475b04b636406c22073c3ba274162436361741f00000000000000081efa79b04b636406c22073c28306",
    "4164041e767db04b636406",
  ],
}

fn with_saved(files: SavedFiles, scene: fn()) {
  with_machine(() => {
    write_file("q/head", codec.from_hex(files.head) else panic("it's hex"))
    write_file("q/log.b", codec.from_hex(files.log.join("")) else panic("it's hex"))
    scene()
  })
}

// Replay asks the rules again, so a stricter rule could make a sound queue look damaged. And
// `stet accept` doesn't know of the files' names or checksums.
test "a queue that's already on someone's disk can still be used" with scenarios {
  with_saved(files_from_first_release, () => {
    expect output_of("list").lines() == [
      "held\theld\t1/3\t3\tbob\t2038-06-03T22:18:14.093240Z",
      "café\theld\t1/2\t5\tdan\t2038-06-03T22:18:14.131425Z",
      "new\twaiting\t0/2\t-\t-\t-",
    ]

    expect without_deadline(output_of("claim ann")) == "new\theld\t1/2\t6\tann"
  })
}

test "parcels that left before records were kept have none" with scenarios {
  with_saved(files_from_first_release, () => {
    expect output_of("records") == ""
    expect output_of("add late aside") == "late\tadded\naside\tadded\n"
    expect run_command("q ack late 4")
      == failure(1, "refused: the parcel has gone out again, or never had that delivery")

    _ = output_of("ack held 3")
    expect output_of("records") == "1\theld\tinspected\t-\t1/3\t3\tbob\t-\n"
  })
}

test "records that are already on someone's disk read as they did" with scenarios {
  with_saved(files_with_records, () => {
    expect output_of("records --times").lines() == [
      "2\tb\tinspected\trepair\t1/1\t2\tbob\tdented\t2027-01-06T07:19:58.879983Z",
      "3\tc\tresolved\treject\t1/1\t3\tsue\t-\t2027-01-06T07:19:58.896350Z",
      "4\td\tinspected\trestock\t1/1\t4\tdan\t-\t2027-01-06T07:19:58.900260Z",
    ]
  })
}

test "allowances that are already on someone's disk read as they did" with scenarios {
  with_saved(files_with_allowances, () => {
    expect output_of("list").lines() == [
      "b\theld\t2/2\t3\tcat\t{calendar_end}",
      "c\twaiting\t0/5\t-\t-\t-",
      "d\twaiting\t0/4\t-\t-\t-",
    ]
  })
}

test "saved labels with invisible characters can be taken out, but not added" with scenarios {
  with_saved(files_with_invisible_characters, () => {
    expect output_of("list")
      == "\u{feff}RMA-1\theld\t1/2\t1\tann\t{calendar_end}\n"
        + "RMA\u{a0}2\twaiting\t0/2\t-\t-\t-\n"
        + "RMA-\u{200b}3\twaiting\t0/1\t-\t-\t-\n"
        + "RMA-1\twaiting\t0/1\t-\t-\t-\n"

    expect run_command("q add \u{feff}RMA-1").exit_code == 2
    expect output_of("ack \u{feff}RMA-1 1") == "\u{feff}RMA-1\tinspected\n"

    expect without_deadline(output_of("claim bob")) == "RMA\u{a0}2\theld\t1/2\t2\tbob"
    expect run_command("q ack 'RMA 2' 2") == failure(1, "refused: the parcel isn't in the queue")
    expect output_of("ack 'RMA\u{a0}2' 2") == "RMA\u{a0}2\tinspected\n"

    expect without_deadline(output_of("claim bob")) == "RMA-\u{200b}3\theld\t1/1\t3\tbob"
    expect output_of("release RMA-\u{200b}3 3") == "RMA-\u{200b}3\treleased\n"
    expect output_of("allow RMA-\u{200b}3 1") == "RMA-\u{200b}3\tset-aside\t1/1\n"
    expect output_of("resolve RMA-\u{200b}3") == "RMA-\u{200b}3\tresolved\n"
    expect output_of("list") == "RMA-1\twaiting\t0/1\t-\t-\t-\n"

    expect numbers_of_records("--parcel \u{feff}RMA-1") == "1"
    expect numbers_of_records("--parcel RMA-1") == ""
  })
}

test "a damaged queue is reported and left as it is" with scenarios {
  with_queue(() => {
    _ = output_of("add a")
    write_file("q/log.a", "x")
    expect run_command("q {each("list", "add b")}") == failure(4, "q/log.a is damaged or missing")
    expect read_file("q/log.a") == "x"
  })
}

test "a queue that a group shares is still the group's after a compaction" with scenarios {
  with_long_log(() => {
    main_host().run_function(() => {
      file_details.chmod("q/log.a", 0o660)
      file_details.chown("q/log.a", none, 100)
    })

    _ = output_of("ack b 2")
    expect main_host().run_function(() => file_details.metadata("q/log.b", false)) is some(log)
      and (log.mode, log.group) == (0o660, 100)
  })
}
