// A queue kept in a journal, as the list of changes that made it.
import bytes { Bytes }
import ./journal { Journal }
import ./queue { Change, Queue }

type Record = change(change: Change, at: Moment)
Record is Bytes { is_saved = true }

claim every record: Record { bytes.try_decode<Record>(bytes.encode(record)) == record }

// One process's turn at the queue. Others wait until it's committed or dropped.
pub type Store { journal: Journal, pub readonly queue: Queue, pub readonly now: Moment }

pub fn create(path: Path) { journal.create(path) }

pub fn open(path: Path) -> Store {
  opened = journal.open(path)
  queue = replay(opened.contents()) else fail opened.damage()

  // The clock is read last, so that waiting for a turn doesn't shorten a delivery.
  Store { journal: opened, queue, now: Clock.now() }
}

// Makes the change durable, ends the turn and returns the new queue.
pub fn Store.commit(take self, change: Change) -> Queue {
  // Only a change that the rules accepted is saved, and success means that it was.
  claim before Journal.append(_, record) {
    record == bytes.encode(Record.change(change, old @now))
      and any Queue.apply(_, applied, at) returned _ { applied == change and at == old @now }
  }

  claim if succeeds { Journal.append returned _ }

  @queue.apply(change, @now)
  @journal.append(bytes.encode(Record.change(change, @now)))
  take @queue
}

// Returns none if the bytes aren't records that this program could have written.
fn replay(contents: [u8]) -> Queue? {
  var replayed = Queue.new(), position = 0
  while position < contents.size {
    match try bytes.try_decode_at<Record>(contents, edit position) {
      :change(change, at) => replayed.apply(change, at) catch _ { return none }
    }
  }

  replayed
}
