# Notes

## Rules that must always hold
1. No parcel is ever held by two inspectors at once. Only its own delivery's acknowledgment or
   release touches a parcel that's held.
2. An acknowledgment or a release ends only the delivery that it names. If the parcel has gone out
   again, I'm refused, and the newer delivery stands.
3. A parcel never goes out more often than it's allowed to. Then it's set aside for a supervisor.
4. `allow` changes only that one parcel's allowance, and uses no delivery number.
5. No parcel is lost: it stays in the queue until its inspector or a supervisor takes it out.
6. If any parcel is waiting, a claim gets the one that has been in the queue longest.
7. Each parcel that leaves the queue gets exactly one record, in that same change. No record is made
   in any other way, even with a kill or a power cut.
8. A record never changes, and only `forget` removes it.
9. Records are numbered from 1 in the order of leaving, whatever the clock says. No number is used
   again, even after all are forgotten, unless older files are restored. So if I poll with `--after`
   the last number that I saw, I see each record once.
10. After a kill or a power cut, each command has either happened completely or left no trace.
    Whatever was confirmed is still there, with its deadlines and attempt counts.
11. Every queue that's already saved still opens as it was, and each of its parcels can still be
    taken out, whatever its label.
12. No label newly enters a queue with a character that Unicode marks as default ignorable, or with
    any space but U+0020.
13. Commands take turns one at a time. None loses its chance of a turn by having waited longer than
    others, and one that's killed, whether waiting or working, holds nobody up.

## Other rules
- Only `init` makes a queue, so a mistyped folder is an error. On an existing queue it does nothing.
- A label, an inspector's name, a `--by` name or a note can't be empty, begin or end with a space,
  or hold a control character.
- `add` refuses a label that breaks rule 12 even if it's in the queue already. It reports only the
  first wrong label, and that label's first such character. Names and notes may hold them, and so
  may a label that's given to any other command.
- Adding a parcel that's in the queue, in any state, succeeds, prints `already-queued`, and leaves
  its place and attempts as they were. A label that's skipped as finished gets `already-finished`
  each time that it's named.
- A parcel that comes back by `add --again` starts afresh, with the attempts that this `add` gives.
- `add`, `allow` and `resolve` mean whichever parcel has that label now. So an `add --again` that's
  run twice brings back a parcel that was inspected in between, and a late `resolve` takes out a
  later return with the same label, if that's set aside too.
- Delivery numbers count up across the whole queue.
- A hold that would outlast the calendar ends at its last moment, in the year 20237.
- If the clock is set back, even a parcel that was set aside can be held again by its latest
  inspector.
- `allow` can make a late acknowledgment count again, by leaving its parcel waiting, or stop it from
  counting, by setting the parcel aside.
- An `ack` is a repeat even if its label is in the queue again. A verdict or note that's left out
  matches only one that was left out, so a note of `-` isn't the same as none, though `records`
  prints them alike.
- A release is refused with an acknowledgment's reason if the parcel isn't in the queue, or that
  isn't its latest delivery. Otherwise, if the deadline has passed, it's "the parcel isn't held".
- `allow` is refused with the first of these that applies: "the parcel isn't in the queue", "the
  parcel is held by an inspector", and "the parcel has already used more attempts than that".
- If compacting the log into a snapshot fails, the command warns and still succeeds, since its
  change is saved.
- The files keep the mode, group and ACL that their owner gives them. A new log takes those of the
  log that it replaces, and the first takes the head's. If the mode can't be kept, there's a
  warning, and the file is never more open than it should be.
