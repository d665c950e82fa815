fn minute(count: Int) -> Moment { Moment.epoch() + 1m * count }

fn queue_of(parcels: List<Text>, allowed_attempts: Attempts) -> Queue {
  var queue = Queue.new()
  queue.apply(:add(parcels, allowed_attempts), minute(0))
  queue
}

// Delivers the first waiting parcel for ten minutes.
fn Queue.claim_at(edit self, now: Moment) -> Text? {
  parcel = try @first_waiting(now)
  @apply(:deliver(parcel, "ann", now + 10m), now)
  parcel
}

fn Queue.ack_at(edit self, parcel: Str, delivery: Int, now: Moment) {
  @apply(:finish_inspected(parcel, delivery, Finding {}), now)
}

fn Queue.resolve_at(edit self, parcel: Str, now: Moment) {
  @apply(:finish_resolved(parcel, Finding {}, none), now)
}

test "parcels go out in the order that they came" {
  var queue = queue_of(["b", "c", "a"], 3)
  expect queue.claim_at(minute(0)) == "b"
  expect queue.claim_at(minute(0)) == "c"
  expect queue.claim_at(minute(0)) == "a"
  expect queue.claim_at(minute(0)) is none
}

test "a parcel is hidden until its deadline, and then has its old place" {
  var queue = queue_of(["a", "b"], 3)
  _ = queue.claim_at(minute(0))
  expect queue.first_waiting(minute(10) - 1us) == "b"
  expect queue.apply(:deliver("a", "bob", minute(20)), minute(10) - 1us) fails :not_waiting
  expect queue.first_waiting(minute(10)) == "a"
}

test "a parcel is set aside when its last attempt runs out" {
  var queue = queue_of(["a"], 2)
  _ = queue.claim_at(minute(0))
  _ = queue.claim_at(minute(10))
  expect queue.items["a"].state(minute(19)) == :held
  expect queue.items["a"].state(minute(20)) == :set_aside
  expect queue.claim_at(minute(each(-5, 19, 20, 1_000_000))) is none
}

test "adding a parcel again changes nothing" {
  var queue = queue_of(["a", "a"], 3)
  _ = queue.claim_at(minute(0))
  earlier = copy queue
  queue.apply(:add(["a"], 9), minute(1))
  expect queue == earlier and queue.items.size == 1
}

test "an acknowledgment takes the parcel out, once" {
  var queue = queue_of(["a", "b", "c"], 3)
  _ = queue.claim_at(minute(0))
  queue.ack_at("a", 1, minute(1))
  expect queue.ack_at("a", 1, minute(1)) fails :not_in_queue
  expect queue.first_waiting(minute(60)) == "b"
}

test "a late acknowledgment is refused once the parcel has gone out again" {
  var queue = queue_of(["a"], 3)
  _ = queue.claim_at(minute(0))
  _ = queue.claim_at(minute(10))

  // It makes no difference if the clock has gone back, or the second deadline has passed too.
  expect queue.ack_at("a", 1, minute(each(5, 11, 30))) fails :not_latest_delivery
  expect queue.items["a"].latest_delivery
    == Delivery { number: 2, inspector: "ann", deadline: minute(20) }
}

test "a late acknowledgment counts if the parcel is still waiting" {
  var queue = queue_of(["a"], 3)
  _ = queue.claim_at(minute(0))
  queue.ack_at("a", 1, minute(60))
  expect queue.items.is_empty()
}

test "an old delivery can't acknowledge a parcel that was added again" {
  var queue = queue_of(["a"], 3)
  _ = queue.claim_at(minute(0))
  queue.ack_at("a", 1, minute(1))
  queue.apply(:add(["a"], 3), minute(2))
  expect queue.ack_at("a", 1, minute(3)) fails :not_latest_delivery
  _ = queue.claim_at(minute(3))
  expect queue.ack_at("a", 1, minute(4)) fails :not_latest_delivery
}

test "only a supervisor takes out a parcel that's set aside" {
  var queue = queue_of(["a"], 1)
  expect queue.resolve_at("a", minute(0)) fails :not_set_aside
  _ = queue.claim_at(minute(0))
  expect queue.resolve_at("a", minute(9)) fails :not_set_aside
  expect queue.ack_at("a", 1, minute(10)) fails :set_aside
  queue.resolve_at("a", minute(10))
  expect queue.items.is_empty()
}

test "a release moves the deadline to that moment, and the parcel has its old place" {
  var queue = queue_of(["a", "b"], 3)
  _ = queue.claim_at(minute(0))
  now = each(minute(-5), minute(0), minute(10) - 1us)
  queue.apply(:release("a", 1), now)
  expect queue.items["a"].latest_delivery == Delivery { number: 1, inspector: "ann", deadline: now }
  expect queue.apply(:release("a", 1), now) fails :not_held
  expect queue.claim_at(now) == "a" and queue.items["a"].attempts == 2
}

test "only the delivery that holds a parcel can release it" {
  var queue = queue_of(["a", "b", "c"], 3)
  _ = queue.claim_at(minute(0))
  _ = queue.claim_at(minute(0))
  expect queue.apply(:release("d", 1), minute(1)) fails :not_in_queue
  expect queue.apply(:release(each("b", "c"), 1), minute(1)) fails :not_latest_delivery
  expect queue.apply(:release("a", 1), minute(10)) fails :not_held

  _ = queue.claim_at(minute(10))
  expect queue.apply(:release("a", 1), minute(each(5, 11, 30))) fails :not_latest_delivery
}

test "a parcel that's allowed more attempts goes out again, from its old place" {
  var queue = queue_of(["a", "b"], 1)
  _ = queue.claim_at(minute(0))
  expect queue.first_waiting(minute(10)) == "b"
  queue.apply(:allow("a", each(2, 3, Int.max_value())), minute(10))
  expect queue.claim_at(minute(10)) == "a" and queue.items["a"].attempts == 2
}

test "a parcel that's allowed just the attempts that it has used is set aside" {
  var queue = queue_of(["a", "b"], 3)
  _ = queue.claim_at(minute(0))
  queue.apply(:allow("a", 1), minute(10))
  expect queue.items["a"].state(minute(10)) == :set_aside
  expect queue.claim_at(minute(10)) == "b"
}

test "a held parcel's allowance can't be changed until its deadline" {
  var queue = queue_of(["a"], 2)
  _ = queue.claim_at(minute(0))
  change: Change = :allow("a", each(1, 2, 3))
  expect queue.apply(change, each(minute(-5), minute(0), minute(10) - 1us)) fails :held
  queue.apply(change, minute(10))
}

test "a parcel can't be allowed fewer attempts than it has used" {
  var queue = queue_of(["a"], each(2, 3))
  _ = queue.claim_at(minute(0))
  _ = queue.claim_at(minute(10))
  expect queue.apply(:allow("a", 1), minute(19)) fails :held
  expect queue.apply(:allow("a", 1), minute(20)) fails :used_more_attempts
}
