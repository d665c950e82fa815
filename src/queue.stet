// The queue and its changes. Nothing here reads a clock or a file: each change comes with its time.
part queue_rules, queue_spec

import bytes { Bytes }
import ./ledger { Finding, Ledger, Record }

pub type Attempts = Int where it >= 1, "has to be at least 1"

// One handing out of a parcel. No other delivery from the same queue has its number.
pub data Delivery { number: Int, inspector: Text, deadline: Moment }

pub data Item {
  place: Int,  // A lower place is nearer the front of the line.
  allowed_attempts: Attempts,
  attempts: Int = 0,
  latest_delivery: Delivery? = none,
}

pub table State | label: Str {
  waiting       | "waiting"
  held          | "held"
  set_aside     | "set-aside"
}

// The state isn't stored, so a deadline passes without anything having to be written.
pub fn Item.state(self, now: Moment) -> State {
  claim (result == :held) == (@latest_delivery is some(delivery) and now < delivery.deadline)
  claim if result != :held { (result == :waiting) == (@attempts < @allowed_attempts) }

  if @latest_delivery is some(delivery) and now < delivery.deadline { return :held }
  if @attempts < @allowed_attempts { :waiting } else { :set_aside }
}

// The items are found by their parcels' labels.
pub type Queue {
  pub readonly items: Map<Text, Item> = Map(),
  pub readonly next_place: Int = 1,
  pub readonly next_delivery: Int = 1,
  pub readonly ledger: Ledger = Ledger.new(),
}
  claim every _, item in @items { 0 <= item.attempts <= item.allowed_attempts }
  claim every _, item in @items { item.place < @next_place }
  claim every _, item in @items {
    if item.latest_delivery is some(delivery) { delivery.number < @next_delivery }
  }

pub Queue is Bytes

pub fn Queue.new() -> Queue {
  claim result.is_unused() and result.has_distinct_places() and result.has_only_stale_records()

  Queue {}
}

pub type Change =
  | add(parcels: List<Text>, allowed_attempts: Attempts)
  | deliver(parcel: Text, inspector: Text, deadline: Moment)
  | finish_inspected(parcel: Text, delivery: Int, finding: Finding)
  | finish_resolved(parcel: Text, finding: Finding, by: Text?)
  | release(parcel: Text, delivery: Int)
  | allow(parcel: Text, allowed_attempts: Attempts)
  | forget(last: Int)
  // Only logs from before records were kept have these two. They take a parcel out and make none.
  | old_acknowledge(parcel: Text, delivery: Int)
  | old_resolve(parcel: Text)

pub Change is Bytes {
  old_acknowledge as "acknowledge"
  old_resolve as "resolve"
}

pub table Refusal       | reason: Str {
  not_in_queue          | "the parcel isn't in the queue"
  not_waiting           | "the parcel isn't waiting"
  not_latest_delivery   | "the parcel has gone out again, or never had that delivery"
  set_aside             | "the parcel is set aside for a supervisor"
  not_set_aside         | "the parcel isn't set aside"
  not_held              | "the parcel isn't held"
  held                  | "the parcel is held by an inspector"
  used_more_attempts    | "the parcel has already used more attempts than that"
  inspected_differently | "the parcel was already inspected, with another verdict or note"
  no_such_record        | "no record has had that number"
}

// The parcel that a claim should get.
pub fn Queue.first_waiting(self, now: Moment) -> Text? {
  claim (result is none) == every _, item in @items { item.state(now) != :waiting }
  claim if result is some(parcel) { @is_first_waiting(parcel, now) }

  // Nobody ties with it, so the answer doesn't depend on how the map is ordered.
  claim if @has_distinct_places() and result is some(parcel) {
    every other, item in @items {
      if other != parcel and item.state(now) == :waiting { @is_ahead(parcel, other) }
    }
  }

  var first: (Str, Int)? = none
  for parcel, item in @items {
    invariant if first is some((chosen, place)) {
      @items.get(chosen) is some(best) and best.place == place and best.state(now) == :waiting
    }

    if item.state(now) != :waiting { continue }
    if first is some((_, place)) and place <= item.place { continue }
    first = (parcel, item.place)
  }

  (parcel, _) = try first
  parcel
}

// Goes through the records just once, however many parcels are named.
pub fn Queue.finished_among(self, parcels: [Text]) -> Set<Text> {
  claim every parcel in parcels { result.has(parcel) == @is_finished(parcel) }

  named = Set.of(parcels)
  var finished = Set<Text>()
  for record in @ledger.records {
    if named.has(record.parcel) and not @items.has(record.parcel) { finished.add(record.parcel) }
  }

  finished
}

// Returns true if this acknowledgment has a record already, and refuses it if that record differs.
pub fn Queue.check_repeat(self, parcel: Str, delivery: Int, finding: Finding) -> Bool {
  recorded = @ledger.inspection(parcel, delivery) else return false
  if recorded != finding { fail Refusal.inspected_differently }
  true
}

// The only way to change a queue. queue_rules.stet spells out each rule, in this order.
pub fn Queue.apply(edit self, change: Change, now: Moment) {
  // Every change
  claim succeeds == (old self).allows(change, now)
  claim if fails { identical(self, old self) } else { (old self).becomes(change, now, self) }
  claim others_are_left_alone(old self, change, self)

  // Holds
  claim holds_are_respected(old self, change, now, self)
  claim if succeeds { release_frees_at_once(old self, change, now, self) }

  // Late acknowledgments
  claim if succeeds { earlier_deliveries_go_stale(old self, change, self) }
  claim stale_deliveries_stay_stale(old self, self)
  claim if names_stale_delivery(old self, change) { fails }

  // Attempts
  claim if succeeds { allowance_decides_state(old self, change, now, self) }
  claim attempts_and_allowances_are_kept(old self, change, self)

  // The line
  claim added_parcels_are_queued(change, self)
  claim only_add_brings_parcels(old self, change, self)
  claim new_parcels_keep_their_order(old self, change, self)
  claim nobody_jumps_the_line(old self, self)
  claim if (old self).has_distinct_places() { @has_distinct_places() }

  // Records
  claim leaving_makes_a_record(old self, change, self)
  claim only_leaving_makes_a_record(old self, self)
  claim records_stay_until_forgotten(old self, change, succeeds, self)
  claim record_numbers_never_go_back(old self, self)
  claim if (old self).has_only_stale_records() { @has_only_stale_records() }

  match change {
    :add(parcels, allowed_attempts) => @add(parcels, allowed_attempts)
    :deliver(parcel, inspector, deadline) => @deliver(parcel, inspector, deadline, now)
    :finish_inspected(parcel, delivery, finding) => {
      item = @acknowledge(parcel, delivery, now)
      @record(parcel, item, :inspected, finding, item.latest_delivery?.inspector, now)
    }
    :finish_resolved(parcel, finding, by) => {
      item = @resolve(parcel, now)
      @record(parcel, item, :resolved, finding, by, now)
    }
    :release(parcel, delivery) => @release(parcel, delivery, now)
    :allow(parcel, allowed_attempts) => @allow(parcel, allowed_attempts, now)
    :forget(last) => @forget(last)
    :old_acknowledge(parcel, delivery) => _ = @acknowledge(parcel, delivery, now)
    :old_resolve(parcel) => _ = @resolve(parcel, now)
  }
}

// A parcel that's already there is left alone. In line twice, it could go to two inspectors.
fn Queue.add(edit self, parcels: [Text], allowed_attempts: Attempts) {
  claim (old self).gains(parcels, parcels.size, allowed_attempts, self)
  claim every position in 0..parcels.size {
    if (old self).is_new(parcels, position) {
      every earlier in 0..position { @is_ahead(parcels[earlier], parcels[position]) }
    }
  }

  for done, parcel in parcels {
    invariant (old self).gains(parcels, done, allowed_attempts, self)
    invariant every position in 0..done { @items.has(parcels[position]) }
    invariant every _, item in @items { item.place < @next_place }
    invariant every position in 0..done {
      if (old self).is_new(parcels, position) {
        every earlier in 0..position { @is_ahead(parcels[earlier], parcels[position]) }
      }
    }

    if @items.has(parcel) { continue }
    @items[parcel] = Item { place: @next_place, allowed_attempts }
    @next_place += 1
  }
}

fn Queue.deliver(edit self, parcel: Str, inspector: Str, deadline: Moment, now: Moment) {
  edit item = @items.get(parcel) else fail Refusal.not_in_queue
  if item.state(now) != :waiting { fail Refusal.not_waiting }

  item.attempts += 1
  item.latest_delivery = Delivery { number: @next_delivery, inspector, deadline }
  @next_delivery += 1
}

fn Queue.acknowledge(edit self, parcel: Str, delivery: Int, now: Moment) -> Item {
  item = @items.get(parcel) else fail Refusal.not_in_queue
  _ = item.check_latest(delivery)
  if item.state(now) == :set_aside { fail Refusal.set_aside }

  @items.swap_remove(parcel) else panic("it was just found")
}

fn Queue.release(edit self, parcel: Str, delivery: Int, now: Moment) {
  edit item = @items.get(parcel) else fail Refusal.not_in_queue
  latest = item.check_latest(delivery)
  if item.state(now) != :held { fail Refusal.not_held }

  item.latest_delivery = Delivery { ..latest, deadline: now }
}

// Refuses any number but that of the parcel's latest delivery, which it returns.
fn Item.check_latest(self, delivery: Int) -> read Delivery {
  if @latest_delivery is some(latest) and latest.number == delivery { return latest }
  fail Refusal.not_latest_delivery
}

fn Queue.resolve(edit self, parcel: Str, now: Moment) -> Item {
  item = @items.get(parcel) else fail Refusal.not_in_queue
  if item.state(now) != :set_aside { fail Refusal.not_set_aside }

  @items.swap_remove(parcel) else panic("it was just found")
}

fn Queue.record(
  edit self,
  parcel: Str,
  item: Item,
  outcome: ledger.Outcome,
  finding: Finding,
  who: Text?,
  now: Moment,
) {
  @ledger.add(Record {
    number: @ledger.next_number,
    parcel,
    outcome,
    finding,
    attempts: item.attempts,
    allowed_attempts: item.allowed_attempts,
    delivery: item.latest_delivery?.number,
    who,
    left_at: now,
  })
}

// A held parcel is its inspector's, and attempts that have been used can't be taken back.
fn Queue.allow(edit self, parcel: Str, allowed_attempts: Attempts, now: Moment) {
  edit item = @items.get(parcel) else fail Refusal.not_in_queue
  if item.state(now) == :held { fail Refusal.held }
  if item.attempts > allowed_attempts { fail Refusal.used_more_attempts }

  item.allowed_attempts = allowed_attempts
}

fn Queue.forget(edit self, last: Int) {
  if not (1 <= last < @ledger.next_number) { fail Refusal.no_such_record }

  @ledger.forget(last)
}
