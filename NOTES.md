# Notes

## Rules that must always hold
1. No parcel is ever held by two inspectors at once. Only its own delivery's acknowledgment or
   release touches a parcel that's held.
2. If I acknowledge a parcel after it has gone out again, I'm refused, and the newer delivery
   stands.
3. A parcel never goes out more often than it's allowed to. Then it's set aside for a supervisor.
4. No parcel is lost: it stays in the queue until its inspector or a supervisor takes it out.
5. If any parcel is waiting, a claim gets the one that has been in the queue longest.
6. Whatever a command confirmed is still there after a kill or a power cut, with its deadlines and
   attempt counts.
7. A command that's interrupted has either happened completely or left no trace.
8. No label newly enters a queue with a character that Unicode marks as default ignorable, or with
   any space but U+0020.
9. Every queue that's already saved still opens as it was, and each of its parcels can still be
   taken out, whatever its label. Parcels that left before records were kept have none.
10. A release ends only the delivery that it names. If the parcel has gone out again, I'm refused,
    and the newer delivery stands.
11. Each parcel that leaves the queue gets exactly one record, in that same change. No record is
    made in any other way, even with a kill or a power cut.
12. A record never changes, and only `forget` removes it. Its number isn't used again, even after
    all are forgotten, unless older files are restored.
13. Records are numbered from 1 in the order of leaving, whatever the clock says. So if I poll with
    `--after` the last number that I saw, I see each record once.
14. `allow` changes only that one parcel's allowance. It makes no record, and uses no delivery
    number.
15. No command loses its chance of a turn by having waited longer than others.
16. Commands take turns one at a time, and one that's killed, whether waiting or working, holds
    nobody up.

## Other rules
- A parcel is known by its label, compared exactly. Adding one that's in the queue, in any state,
  succeeds, prints `already-queued`, and leaves its place and attempts as they were.
- `add` skips a label that has a record of either kind and isn't in the queue, and prints
  `already-finished` each time that it's named. `add --again` queues it as a new return, prints
  `added`, and keeps its records.
- One `add` is one change: all of the parcels that it doesn't skip go in, or none.
- A label, an inspector's name, a `--by` name or a note can't be empty, begin or end with a space,
  or hold a control character.
- `add` also refuses a label that breaks rule 8, even one that's in the queue already. That's a
  wrong command line, and the message gives the label and its first such character's code. Only the
  first wrong label is reported. The other commands, names and notes don't have this rule.
- Only `init` makes a queue, so a mistyped folder is an error. On an existing queue it does nothing.
- Delivery numbers count up across the whole queue, and are never used twice, unless older files
  are restored.
- Restoring an older `head`, or the whole folder, isn't noticed. Later changes are dropped with no
  warning, and their delivery and record numbers are used again.
- Anyone who gives the parcel and its latest delivery's number can acknowledge or release it.
  Names aren't checked, and a record names the delivery's inspector, whoever ran `ack`.
- A late acknowledgment counts while the parcel is waiting, and is refused while it's set aside. So
  `allow` can make the latest delivery's count again, or stop it from counting.
- An acknowledgment with the label and delivery of an `inspected` record changes nothing, even if
  the label is in the queue again. It prints `already-inspected` if the verdict and note are the
  same, and is refused otherwise. One that's left out matches only one that was left out, so a note
  of `-` isn't the same as none, though `records` prints them alike.
- `forget N` removes the records up to N, and is refused if no record has had that number. To `add`
  and `ack`, a forgotten record never existed. A label counts as finished until all of its records
  are forgotten.
- A release makes its delivery's deadline this moment, and changes nothing else. From then on it's
  like any deadline that has passed, so the attempt stays used.
- A release is refused with an acknowledgment's reason if the parcel isn't in the queue, or that
  isn't its latest delivery. Otherwise, if the deadline has passed, it's "the parcel isn't held", as
  for a repeated release.
- `allow` is refused with the first of these that applies: "the parcel isn't in the queue", "the
  parcel is held by an inspector", and "the parcel has already used more attempts than that".
- Deadlines follow the machine's clock, and so does being set aside. If it's set back, a parcel
  whose deadline had passed is held by its latest inspector again, even one that was released or set
  aside. No earlier delivery comes back.
- A parcel stays set aside until a supervisor gives it more attempts with `allow`, or takes it out
  with `resolve`. After `resolve` it can be added afresh, with `--again`, and then has the attempts
  that this `add` gives it.
- `add`, `allow` and `resolve` mean whichever parcel has that label now. So an `add --again` that's
  run twice brings back a parcel that was inspected in between, and a late `resolve` takes out a
  later return with the same label, if that's set aside too. Of two `allow`s, the later one stands.
- A hold that would outlast the calendar ends at its last moment, in the year 20237.
- If compacting fails, the command warns and still succeeds, since its change is saved.
- The files keep the mode, group and ACL that their owner gives them. A new log takes those of the
  log that it replaces, and the first takes the head's. If the mode can't be kept, there's a
  warning, and the file is never more open than it should be. A change by someone who isn't in the
  files' group fails with exit code 4, and isn't saved.
