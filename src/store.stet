// A queue kept in a journal, as a snapshot and the changes that were made after it.
part history

import bytes { Bytes }
import io
import ./journal { Journal }
import ./queue { Change, Queue }

// So many mentions of parcels are worth no compaction, however few parcels there are.
const spare_mentions = 100

// The journal is a series of these.
type LogEntry = change(change: Change, at: Moment) | snapshot(Queue)
LogEntry is Bytes { is_saved = true }

claim every entry: LogEntry { bytes.try_decode<LogEntry>(bytes.encode(entry)) == entry }

// One process's turn at the queue. Others wait until it's committed or dropped.
pub type Store {
  journal: Journal,
  mentions: Int,  // how many times the journal names a parcel, in the line or in the ledger
  pub readonly queue: Queue,
  pub readonly now: Moment,
}

pub fn create(path: Path) {
  claim never uses files except [journal.create]

  journal.create(path)
}

pub fn open(path: Path) -> Store {
  claim never uses files except [journal.open, Journal.contents]

  // The clock is read last, so that waiting for a turn doesn't shorten a delivery.
  claim before Clock.now() { replay returned _ }
  claim before replay(_) { journal.open(path) returned _ }
  claim if succeeds { last Clock.now returned result.now }

  // If the journal holds what `commit` saved, this gives back the queue that it returned.
  claim if succeeds { Journal.contents returned _ }
  claim every Journal.contents(_) returned contents {
    every saved: Queue {
      if restores(contents, saved) {
        succeeds and result.queue == saved and restores(contents, result.queue)
      }
    }
  }

  opened = journal.open(path)
  (replayed, mentions) = replay(opened.contents()) else fail opened.damage()
  Store { journal: opened, mentions, queue: replayed, now: Clock.now() }
}

// Makes the change durable, ends the turn and returns the new queue.
pub fn Store.commit(take self, change: Change) -> Queue {
  claim never uses files except [Journal.append, Journal.rewrite]

  // Only a change that the rules accepted is saved, and success means that it was.
  claim before Journal.append(_, entry) {
    entry == bytes.encode(LogEntry.change(change, old @now))
      and any Queue.apply(_, applied, at) returned _ { applied == change and at == old @now }
  }

  claim Queue.apply.calls.size <= 1 and Journal.append.calls.size <= 1
  claim if succeeds {
    Journal.append returned _
      and any Queue.apply(committed, _, _) returned _ { identical(committed, result) }
  }

  claim if succeeds {
    (old @queue).allows(change, old @now) and (old @queue).becomes(change, old @now, result)
  }

  claim (fails queue.Refusal(_)) == not (old @queue).allows(change, old @now)
  claim if fails queue.Refusal(_) or fails io.Error(_) { journal.save_head never called }

  // Whatever it leaves in the journal restores the queue that it returns.
  claim every Journal.append(_, entry) returned _ {
    succeeds and every contents: List<u8> {
      if restores(contents, old @queue) { restores(contents + entry, result) }
    }
  }

  claim before Journal.rewrite(_, contents) {
    Journal.append returned _
      and any Queue.apply(committed, _, _) returned _ { restores(contents, committed) }
  }

  @queue.apply(change, @now)
  entry = bytes.encode(LogEntry.change(change, @now))
  proof change_restores(old @queue, entry, change, @now, @queue)
  @journal.append(entry)

  // Replaying a `forget` moves every record that's left, so those mustn't pile up in the log.
  mentions = @mentions + mentions_in_change(change)
  is_mostly_history = mentions > 2 * mentions_in_snapshot(@queue) + spare_mentions
  if is_mostly_history or change is :forget(_) { @compact() }
  take @queue
}

// The change is safe by now, so a failure here mustn't be reported as the change's.
fn Store.compact(edit self) {
  claim before Journal.rewrite(_, contents) { restores(contents, old @queue) }

  snapshot = bytes.encode(LogEntry.snapshot(@queue))
  proof snapshot_restores(snapshot, @queue)
  @journal.rewrite(snapshot) catch e {
    cause = match e {
      io.Error(error) => error
      journal.Unconfirmed(unconfirmed) => unconfirmed.cause
    }

    Log.line("returnq: the change is saved, but the log couldn't be compacted: {cause}")
  }
}

fn mentions_in_change(change: Change) -> Int {
  match change {
    :add(parcels, _) => max(parcels.size, 1)  // One that skipped every label still takes up room.
    :deliver(_, _, _) | :finish_inspected(_, _, _) | :finish_resolved(_, _, _) | :release(_, _) => 1
    :allow(_, _) | :forget(_) | :old_acknowledge(_, _) | :old_resolve(_) => 1
  }
}

fn mentions_in_snapshot(saved: Queue) -> Int { saved.items.size + saved.ledger.records.size }

// Returns the queue and the number of mentions, or none if this program couldn't have written the
// bytes.
fn replay(contents: [u8]) -> (Queue, Int)? {
  claim every saved: Queue {
    if restores(contents, saved) { result is some((replayed, _)) and replayed == saved }
  }

  var replayed = Queue.new(), mentions = 0, position = 0
  spec var count = 0
  while position < contents.size {
    invariant is_replayed(contents, count, position, replayed)

    spec start = position
    entry = try bytes.try_decode_at<LogEntry>(contents, edit position)
    prove is_next(contents, count, entry, position)
    match take entry {
      :change(change, at) => {
        proof change_is_repeated(contents, count, start, position, replayed, change, at)
        replayed.apply(change, at) catch _ { return none }
        mentions += mentions_in_change(change)
      }
      :snapshot(saved) => {
        mentions += mentions_in_snapshot(saved)
        replayed = saved
      }
    }

    spec count += 1
  }

  (replayed, mentions)
}
