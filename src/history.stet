// What a journal's bytes mean, for the claims that reopening it gives back the committed queue.
// None of this runs.
part of store

// An entry, where it ends in the journal, and the queues before and after it.
spec data Step { entry: LogEntry, end: Int, earlier: Queue, later: Queue }
spec data History { steps: List<Step> }

// The bytes are a series of entries, which lead from an unused queue to this one.
pub spec fn restores(contents: [u8], saved: Queue) -> Bool {
  any history: History {
    history.is_told_by(contents) and history.leads_to(history.steps.size, saved)
  }
}

// Where the first `count` steps end, and the queue that they lead to.
spec fn History.end_of(self, count: Int) -> Int { @steps.get(count - 1)?.end else 0 }

spec fn History.leads_to(self, count: Int, reached: Queue) -> Bool {
  if @steps.get(count - 1) is some(step) { step.later == reached } else { reached.is_unused() }
}

spec fn History.is_told_by(self, contents: [u8]) -> Bool {
  @end_of(@steps.size) == contents.size and every count, step in @steps {
    0 <= @end_of(count) < step.end <= contents.size
      and bytes.spells(contents[@end_of(count)..step.end], step.entry)
      and match step.entry {
        :snapshot(saved) => saved == step.later
        :change(change, at) => @leads_to(count, step.earlier)
          and step.earlier.allows(change, at)
          and step.earlier.becomes(change, at, step.later)
      }
  }
}

// A journal starts out empty, so this is where the claims of `open` and `commit` start from.
pub proof fn empty_restores(unused: Queue) {
  require unused.is_unused()
  claim restores([], unused)

  prove History { steps: [] }.is_told_by([])
}

proof fn snapshot_restores(contents: [u8], saved: Queue) {
  require bytes.spells(contents, LogEntry.snapshot(saved))
  claim restores(contents, saved)

  step = Step { entry: :snapshot(saved), end: contents.size, earlier: saved, later: saved }
  history = History { steps: [step] }
  prove history.is_told_by(contents) and history.leads_to(1, saved)
}

proof fn change_restores(earlier: Queue, entry: [u8], change: Change, at: Moment, later: Queue) {
  require bytes.spells(entry, LogEntry.change(change, at))
  require earlier.allows(change, at), earlier.becomes(change, at, later)
  claim every contents: List<u8> {
    if restores(contents, earlier) { restores(contents + entry, later) }
  } by {
    prove every history: History {
      if history.is_told_by(contents) and history.leads_to(history.steps.size, earlier) {
        restores(contents + entry, later)
      }
    } by {
      step = Step { entry: :change(change, at), end: contents.size + entry.size, earlier, later }
      longer = History { steps: history.steps + [step] }
      prove longer.is_told_by(contents + entry)
    }
  }
}

// The first `count` entries end at this position, and lead to this queue.
spec fn is_replayed(contents: [u8], count: Int, position: Int, replayed: Queue) -> Bool {
  count >= 0 and every history: History {
    if history.is_told_by(contents) {
      count <= history.steps.size
        and position == history.end_of(count)
        and history.leads_to(count, replayed)
    }
  }
}

// This entry comes after the first `count`, and ends here.
spec fn is_next(contents: [u8], count: Int, entry: LogEntry, end: Int) -> Bool {
  every history: History {
    if history.is_told_by(contents) {
      history.steps.get(count) is some(step) and step.entry == entry and step.end == end
    }
  }
}

// The change that comes next was allowed when it was saved, so it's allowed again, with the same
// outcome.
proof fn change_is_repeated(
  contents: [u8],
  count: Int,
  start: Int,
  end: Int,
  earlier: Queue,
  change: Change,
  at: Moment,
) {
  require is_replayed(contents, count, start, earlier),
    is_next(contents, count, :change(change, at), end)
  claim every history: History {
    if history.is_told_by(contents) { earlier.allows(change, at) }
  } by {
    step = history.steps[count]
    prove step.entry == :change(change, at)
    prove step.earlier == earlier
    prove step.earlier.allows(change, at)
  }

  claim every later: Queue {
    if earlier.becomes(change, at, later) { is_replayed(contents, count + 1, end, later) }
  } by {
    prove every history: History {
      if history.is_told_by(contents) { history.steps[count].later == later }
    } by {
      step = history.steps[count]
      queue.outcome_is_unique(step.earlier, earlier, change, at, step.later, later)
    }
  }
}
