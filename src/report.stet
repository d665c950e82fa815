// What the commands print: lines with tabs between their fields.
import ./ledger { Filter, Ledger, Record }
import ./queue { Item, Queue, State }

// What `add` does with each label, given the queue as it was before.
pub fn additions(labels: [Text], skipped: Set<Text>, earlier: Queue) -> Text {
  var output = "", seen = Set<Text>()
  for label in labels {
    if skipped.has(label) {
      output.add("{label}\talready-finished\n")
      continue
    }

    is_new = seen.add(label) and not earlier.items.has(label)
    output.add("{label}\t{if is_new { "added" } else { "already-queued" }}\n")
  }

  output
}

pub fn inspected(parcel: Str) -> Text { "{parcel}\tinspected\n" }
pub fn already_inspected(parcel: Str) -> Text { "{parcel}\talready-inspected\n" }
pub fn released(parcel: Str) -> Text { "{parcel}\treleased\n" }
pub fn resolved(parcel: Str) -> Text { "{parcel}\tresolved\n" }
pub fn forgot(count: Int) -> Text { "forgot\t{count}\n" }

// The parcel, its state and its attempts, and then its latest delivery's number, inspector and
// deadline.
pub fn line(parcel: Str, item: Item, now: Moment) -> Text {
  var text = summary(parcel, item, now)
  if item.latest_delivery is some(latest) {
    text.add("\t{latest.number}\t{latest.inspector}\t{latest.deadline}\n")
  } else {
    text.add("\t-\t-\t-\n")
  }

  text
}

// Just the parcel, its state and its attempts.
pub fn short_line(parcel: Str, item: Item, now: Moment) -> Text {
  summary(parcel, item, now) + "\n"
}

fn summary(parcel: Str, item: Item, now: Moment) -> Text {
  "{parcel}\t{item.state(now).label}\t{item.attempts}/{item.allowed_attempts}"
}

// The parcels in the order of their places, or only those in one state.
pub fn listing(listed: Queue, only: State?, now: Moment) -> Text {
  var lines = List<(Int, Text)>()
  for parcel, item in listed.items {
    if only is none or only == item.state(now) { lines.push((item.place, line(parcel, item, now))) }
  }

  lines.sort_by_int(((place, _)) => place)
  var output = ""
  for (_, text) in lines { output.add(text) }
  output
}

// The records that match, in the order of their numbers.
pub fn records(listed: Ledger, filter: Filter, shows_times: Bool) -> Text {
  var output = ""
  for record in listed.records {
    if filter.matches(record) { output.add(record_line(record, shows_times)) }
  }

  output
}

fn record_line(record: Record, shows_time: Bool) -> Text {
  what = "{record.parcel}\t{record.outcome.name}\t{record.finding.verdict?.name else "-"}"
  attempts = "{record.attempts}/{record.allowed_attempts}"
  delivery = if record.delivery is some(number) { "{number}" } else { "-" }
  who = record.who else "-"
  note = record.finding.note else "-"
  time = if shows_time { "\t{record.left_at}" } else { "" }
  "{record.number}\t{what}\t{attempts}\t{delivery}\t{who}\t{note}{time}\n"
}
