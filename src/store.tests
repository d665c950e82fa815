import system { FakeDisk }
import ./ledger { Finding }

with Fs, Disk, FileInfo, FileControl = FakeDisk.new()

fn commit(change: Change) -> Queue { open("q").commit(change) }

test "deadlines and attempt counts survive a power cut" {
  create("q")
  deadline = Clock.now() + 10m + 1us
  _ = commit(:add(["a", "b"], 2))
  committed = commit(:deliver("a", "ann", deadline))
  Disk.restart(each(0..10))

  store = open("q")
  reopened = store.queue
  expect reopened == committed
  expect reopened.items["a"].attempts == 1
  expect reopened.items["a"].latest_delivery?.deadline == deadline
}

test "a refused change writes nothing" {
  create("q")
  _ = commit(:add(["a"], 2))
  files = copy Fs.files
  expect commit(:finish_inspected("a", 1, Finding {})) fails :not_latest_delivery
  expect Fs.files == files
}

fn append_raw(entry: [u8]) {
  var opened = journal.open("q")
  opened.append(entry)
}

test "an entry that makes no sense is damage, even with a good checksum" {
  create("q")
  impossible = bytes.encode(LogEntry.change(:finish_resolved("a", Finding {}, none), Clock.now()))
  append_raw(each(impossible, concat(["nonsense"])))
  expect open("q") fails journal.Damaged { file: "q/log.a" }
}

test "the files stay small as parcels pass through, and compacting loses nothing" {
  forgets = each(false, true)
  create("q")
  deadline = Clock.now() + 1h
  _ = commit(:add(["held", "waiting"], 2))
  _ = commit(:deliver("held", "ann", deadline))
  for delivery in 2..200 {
    changes: List<Change> = [
      :add(["a"], 1),
      :deliver("a", "bob", deadline),
      :finish_inspected("a", delivery, Finding {}),
    ]
    for change in changes {
      committed = commit(change)
      expect open("q").queue == committed
    }

    if forgets { expect commit(:forget(delivery - 1)) == open("q").queue }
    records = if forgets { 0 } else { delivery - 1 }
    expect Fs.files.values().sum(file => file.size) < 8000 + 100 * records
  }
}

test "the files stay small when adds have nothing left to add" {
  create("q")
  for _ in 0..600 { _ = commit(:add([], 1)) }
  expect Fs.files.values().sum(file => file.size) < 3000
}
