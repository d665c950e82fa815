// The rules that `Queue.apply` claims, about the queues before and after a change. They're worded
// apart from `allows` and `becomes` in queue_spec.stet, so that a slip in those would break one.
// None of this runs.
part of queue

// Every change

// A change leaves alone every parcel in the queue but the one that it names, if any.
spec fn others_are_left_alone(earlier: Queue, change: Change, later: Queue) -> Bool {
  every parcel, item in earlier.items {
    later.items.get(parcel) == item or match change {
      :add(_, _) | :forget(_) => false
      :deliver(named, _, _) | :release(named, _) | :allow(named, _) => named == parcel
      :finish_inspected(named, _, _) | :finish_resolved(named, _, _) => named == parcel
      :old_acknowledge(named, _) | :old_resolve(named) => named == parcel
    }
  }
}

// Holds

// Until the deadline, nothing but that delivery's own acknowledgment or release touches a parcel.
spec fn holds_are_respected(earlier: Queue, change: Change, now: Moment, later: Queue) -> Bool {
  every parcel, item in earlier.items {
    if item.latest_delivery is some(delivery) and now < delivery.deadline {
      later.items.get(parcel) == item
        or (change is :finish_inspected(named, number, _) | :old_acknowledge(named, number)
          and named == parcel
          and number == delivery.number)
        or (change == :release(parcel, delivery.number)
          and later.items.get(parcel) == item.ended_at(now))
    }
  }
}

// A release frees the parcel at once, and neither takes it out nor gives back an attempt.
spec fn release_frees_at_once(earlier: Queue, change: Change, now: Moment, later: Queue) -> Bool {
  :release(parcel, _) = change else return true
  earlier.items.get(parcel) is some(was)
    and later.items.get(parcel) is some(item)
    and item.attempts == was.attempts
    and item.state(now) == if was.attempts < was.allowed_attempts { :waiting } else { :set_aside }
}

// Late acknowledgments

// Once a parcel goes out again, its earlier deliveries are stale.
spec fn earlier_deliveries_go_stale(earlier: Queue, change: Change, later: Queue) -> Bool {
  :deliver(parcel, _, _) = change else return true
  every number in 1..earlier.next_delivery { later.is_stale(parcel, number) }
}

// They stay so whatever happens next, even if the parcel leaves and is added again.
spec fn stale_deliveries_stay_stale(earlier: Queue, later: Queue) -> Bool {
  every parcel: Text {
    every number: Int {
      if earlier.is_stale(parcel, number) { later.is_stale(parcel, number) }
    }
  }
}

// The change would acknowledge or release a stale delivery, so it has to be refused.
spec fn names_stale_delivery(earlier: Queue, change: Change) -> Bool {
  change is :finish_inspected(parcel, number, _)
      | :old_acknowledge(parcel, number)
      | :release(parcel, number)
    and earlier.is_stale(parcel, number)
}

// Attempts

// A new allowance leaves the parcel waiting if it has attempts left, and set aside if not.
spec fn allowance_decides_state(earlier: Queue, change: Change, now: Moment, later: Queue) -> Bool {
  :allow(parcel, allowed_attempts) = change else return true
  earlier.items.get(parcel) is some(was)
    and later.items.get(parcel) is some(item)
    and item.allowed_attempts == allowed_attempts
    and item.state(now) == if was.attempts < allowed_attempts { :waiting } else { :set_aside }
}

// No other change alters an allowance, and none at all gives back an attempt that was used.
spec fn attempts_and_allowances_are_kept(earlier: Queue, change: Change, later: Queue) -> Bool {
  every parcel, was in earlier.items {
    if later.items.get(parcel) is some(item) {
      item.attempts >= was.attempts
        and (item.allowed_attempts == was.allowed_attempts
          or change == :allow(parcel, item.allowed_attempts))
    }
  }
}

// The line

spec fn added_parcels_are_queued(change: Change, later: Queue) -> Bool {
  :add(parcels, _) = change else return true
  every parcel in parcels { later.items.has(parcel) }
}

// Only adding brings in parcels. They go behind all that were there, with no attempts used.
spec fn only_add_brings_parcels(earlier: Queue, change: Change, later: Queue) -> Bool {
  every parcel, item in later.items {
    if not earlier.items.has(parcel) {
      change is :add(parcels, allowed_attempts)
        and parcels.has(parcel)
        and item == Item { place: item.place, allowed_attempts }
        and item.place >= earlier.next_place
    }
  }
}

// Each new parcel is behind all that were named before it.
spec fn new_parcels_keep_their_order(earlier: Queue, change: Change, later: Queue) -> Bool {
  :add(parcels, _) = change else return true
  every position in 0..parcels.size {
    if earlier.is_new(parcels, position) {
      every prior in 0..position { later.is_ahead(parcels[prior], parcels[position]) }
    }
  }
}

// A parcel stays ahead of those behind it, and is ahead of any that come.
spec fn nobody_jumps_the_line(earlier: Queue, later: Queue) -> Bool {
  every parcel, _ in earlier.items {
    every other, _ in later.items {
      was_first = earlier.is_ahead(parcel, other) or not earlier.items.has(other)
      if was_first and later.items.has(parcel) { later.is_ahead(parcel, other) }
    }
  }
}

// Records

// Each parcel that leaves gets the next number, and no other record is made with it.
spec fn leaving_makes_a_record(earlier: Queue, change: Change, later: Queue) -> Bool {
  every parcel, _ in earlier.items {
    if not later.items.has(parcel) and not change.is_from_old_log() {
      later.ledger.next_number == earlier.ledger.next_number + 1
        and later.ledger.numbered(earlier.ledger.next_number) is some(record)
        and record.parcel == parcel
    }
  }
}

// Any record is one that was there before, or else tells of a parcel that has just left.
spec fn only_leaving_makes_a_record(earlier: Queue, later: Queue) -> Bool {
  every record in later.ledger.records {
    earlier.ledger.numbered(record.number) == record
      or (record.number == earlier.ledger.next_number
        and earlier.items.has(record.parcel)
        and not later.items.has(record.parcel))
  }
}

// A record stays as it is until a `forget` that covers it is accepted.
spec fn records_stay_until_forgotten(
  earlier: Queue,
  change: Change,
  is_accepted: Bool,
  later: Queue,
) -> Bool {
  every record in earlier.ledger.records {
    if is_accepted and change is :forget(last) and record.number <= last {
      later.ledger.numbered(record.number) is none
    } else {
      later.ledger.numbered(record.number) == record
    }
  }
}

// So no record's number is given out again, even once it's forgotten.
spec fn record_numbers_never_go_back(earlier: Queue, later: Queue) -> Bool {
  later.ledger.next_number >= earlier.ledger.next_number
}
