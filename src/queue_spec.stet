// When a change is accepted (`allows`) and exactly what it does (`becomes`). Then come the other
// terms that claims use, and last the proof that a change has only one outcome. None of this runs.
part of queue

pub spec fn Queue.allows(self, change: Change, now: Moment) -> Bool {
  match change {
    :add(_, _) => true
    :deliver(parcel, _, _) => @items.get(parcel) is some(item) and item.state(now) == :waiting
    :finish_inspected(parcel, number, _) | :old_acknowledge(parcel, number) => @items.get(parcel)
        is some(item)
      and item.latest_delivery?.number == number
      and item.state(now) != :set_aside
    :finish_resolved(parcel, _, _) | :old_resolve(parcel) =>
      @items.get(parcel) is some(item) and item.state(now) == :set_aside
    :release(parcel, number) => @items.get(parcel) is some(item)
      and item.latest_delivery?.number == number
      and item.state(now) == :held
    :allow(parcel, allowed_attempts) => @items.get(parcel) is some(item)
      and item.state(now) != :held
      and item.attempts <= allowed_attempts
    :forget(last) => 1 <= last < @ledger.next_number
  }
}

// Exactly what an accepted change does. It leaves nothing open but the order inside the map.
pub spec fn Queue.becomes(self, change: Change, now: Moment, later: Queue) -> Bool {
  @line_becomes(change, now, later) and @ledger_becomes(change, now, later.ledger)
}

spec fn Queue.line_becomes(self, change: Change, now: Moment, later: Queue) -> Bool {
  match change {
    :add(parcels, allowed_attempts) => @gains(parcels, parcels.size, allowed_attempts, later)
    :deliver(parcel, inspector, deadline) => @differs_only_in(parcel, later)
      and later.next_delivery == @next_delivery + 1
      and @items.get(parcel) is some(was)
      and later.items.get(parcel) is some(item)
      and item.attempts == was.attempts + 1
      and item == Item {
        ..was,
        attempts: item.attempts,
        latest_delivery: Delivery { number: @next_delivery, inspector, deadline },
      }
    :finish_inspected(parcel, _, _) | :finish_resolved(parcel, _, _) => @loses(parcel, later)
    :old_acknowledge(parcel, _) | :old_resolve(parcel) => @loses(parcel, later)
    :release(parcel, _) => @differs_only_in(parcel, later)
      and later.next_delivery == @next_delivery
      and @items.get(parcel) is some(was)
      and later.items.get(parcel) == was.ended_at(now)
    :allow(parcel, allowed_attempts) => @differs_only_in(parcel, later)
      and later.next_delivery == @next_delivery
      and @items.get(parcel) is some(was)
      and later.items.get(parcel) == Item { ..was, allowed_attempts }
    :forget(_) => later.items == @items
      and later.next_place == @next_place
      and later.next_delivery == @next_delivery
  }
}

spec fn Queue.ledger_becomes(self, change: Change, now: Moment, later: Ledger) -> Bool {
  match change {
    :finish_inspected(parcel, delivery, finding) => @items.get(parcel) is some(item)
      and @ledger.gains(
        Record {
          number: @ledger.next_number,
          parcel,
          outcome: :inspected,
          finding,
          attempts: item.attempts,
          allowed_attempts: item.allowed_attempts,
          delivery,
          who: item.latest_delivery?.inspector,
          left_at: now,
        },
        later,
      )
    :finish_resolved(parcel, finding, by) => @items.get(parcel) is some(item)
      and @ledger.gains(
        Record {
          number: @ledger.next_number,
          parcel,
          outcome: :resolved,
          finding,
          attempts: item.attempts,
          allowed_attempts: item.allowed_attempts,
          delivery: item.latest_delivery?.number,
          who: by,
          left_at: now,
        },
        later,
      )
    :forget(last) => @ledger.loses(last, later)
    :add(_, _) | :deliver(_, _, _) | :release(_, _) | :allow(_, _) => later == @ledger
    :old_acknowledge(_, _) | :old_resolve(_) => later == @ledger
  }
}

spec fn Queue.differs_only_in(self, parcel: Text, later: Queue) -> Bool {
  later.next_place == @next_place and every other: Text {
    other == parcel or later.items.get(other) == @items.get(other)
  }
}

spec fn Queue.loses(self, parcel: Text, later: Queue) -> Bool {
  @differs_only_in(parcel, later)
    and later.next_delivery == @next_delivery
    and not later.items.has(parcel)
}

// The same item, except that its latest delivery has this deadline.
spec fn Item.ended_at(self, deadline: Moment) -> Item {
  delivery = @latest_delivery else return self
  Item { ..self, latest_delivery: Delivery { ..delivery, deadline } }
}

// The new ones among the first `count` parcels have taken the next places, in order.
spec fn Queue.gains(
  self,
  parcels: [Text],
  count: Int,
  allowed_attempts: Attempts,
  later: Queue,
) -> Bool {
  later.next_delivery == @next_delivery
    and later.next_place == @next_place + @new_among(parcels, count)
    and (every parcel, item in @items { later.items.get(parcel) == item })
    and (every position in 0..count {
      if @is_new(parcels, position) {
        later.items.get(parcels[position]) is some(item)
          and item.place == @next_place + @new_among(parcels, position)
          and item == Item { place: item.place, allowed_attempts }
      }
    })
    and every parcel, _ in later.items {
      @items.has(parcel)
        or any position in 0..count { @is_new(parcels, position) and parcels[position] == parcel }
    }
}

// The parcel at this position isn't in the queue, and the list hasn't named it before.
pub spec fn Queue.is_new(self, parcels: [Text], position: Int) -> Bool {
  parcels.get(position) is some(parcel)
    and not @items.has(parcel)
    and every earlier in 0..position { parcels[earlier] != parcel }
}

// How many of the first `count` parcels in the list are new.
pub spec fn Queue.new_among(self, parcels: [Text], count: Int) -> Int {
  if count <= 0 { return 0 }
  @new_among(parcels, count - 1) + if @is_new(parcels, count - 1) { 1 } else { 0 }
}

pub spec fn Queue.is_unused(self) -> Bool {
  @items.is_empty() and @next_place == 1 and @next_delivery == 1 and @ledger.is_unused()
}

// This isn't a claim on the type, since reading a snapshot would then compare every two parcels.
pub spec fn Queue.has_distinct_places(self) -> Bool {
  every parcel, item in @items {
    every other, other_item in @items { parcel == other or item.place != other_item.place }
  }
}

// Both parcels are in the queue, and the first is nearer the front.
pub spec fn Queue.is_ahead(self, first: Text, second: Text) -> Bool {
  @items.get(first) is some(ahead)
    and @items.get(second) is some(behind)
    and ahead.place < behind.place
}

// The parcel is waiting, and none that's waiting is ahead of it.
pub spec fn Queue.is_first_waiting(self, parcel: Text, now: Moment) -> Bool {
  @items.get(parcel) is some(first) and first.state(now) == :waiting and every _, item in @items {
    if item.state(now) == :waiting { first.place <= item.place }
  }
}

// It has a record, and isn't in the queue again.
pub spec fn Queue.is_finished(self, parcel: Text) -> Bool {
  not @items.has(parcel) and any record in @ledger.records { record.parcel == parcel }
}

// The delivery has been given out, and isn't this parcel's latest.
pub spec fn Queue.is_stale(self, parcel: Text, delivery: Int) -> Bool {
  delivery < @next_delivery and @items.get(parcel)?.latest_delivery?.number != delivery
}

// No record names a delivery that can still be acknowledged, so none is mistaken for a repeat.
pub spec fn Queue.has_only_stale_records(self) -> Bool {
  every record in @ledger.records {
    if record.delivery is some(number) { @is_stale(record.parcel, number) }
  }
}

pub spec fn Change.is_from_old_log(self) -> Bool {
  self is :old_acknowledge(_, _) | :old_resolve(_)
}

// The same change to equal queues gives equal queues, however their maps are ordered.
pub proof fn outcome_is_unique(
  one: Queue,
  other: Queue,
  change: Change,
  now: Moment,
  one_later: Queue,
  other_later: Queue,
) {
  require one == other, one.becomes(change, now, one_later), other.becomes(change, now, other_later)
  claim one_later == other_later

  if change is :add(parcels, _) {
    prove every count in 0..=parcels.size {
      one.new_among(parcels, count) == other.new_among(parcels, count)
    } by {
      same_are_new(one, other, parcels, count)
    }
  }
}

proof fn same_are_new(one: Queue, other: Queue, parcels: [Text], count: Int) {
  require one == other
  claim one.new_among(parcels, count) == other.new_among(parcels, count)
}
