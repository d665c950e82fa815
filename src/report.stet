// What the commands print: a line for each parcel, with tabs between its fields.
import ./queue { Item, Queue, State }

// The parcel, its state and its attempts, and then its latest delivery's number, inspector and
// deadline.
pub fn line(parcel: Str, item: Item, now: Moment) -> Text {
  delivery = if item.latest_delivery is some(latest) {
    "{latest.number}\t{latest.inspector}\t{latest.deadline}"
  } else {
    "-\t-\t-"
  }

  "{parcel}\t{item.state(now).label}\t{item.attempts}/{item.allowed_attempts}\t{delivery}\n"
}

// The parcels in the order of their places, or only those in one state.
pub fn listing(listed: Queue, only: State?, now: Moment) -> Text {
  var lines = List<(Int, Text)>()
  for parcel, item in listed.items {
    if only is none or only == item.state(now) { lines.push((item.place, line(parcel, item, now))) }
  }

  lines.sort_by_int(((place, _)) => place)
  var output = ""
  for (_, text) in lines { output.add(text) }
  output
}
