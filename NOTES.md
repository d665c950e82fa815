# Notes

## Open questions
- **Does an acknowledgment count after its deadline, if the parcel hasn't gone out again?** The spec
  only refuses one that comes after a newer delivery. It's accepted, since the parcel was inspected
  and nobody else has it. But when the last attempt's deadline has passed, the parcel is the
  supervisor's, and the acknowledgment is refused. If the answer changes, replay still has to accept
  the late acknowledgments that are already in people's logs.
- **What does a supervisor do with a parcel that's set aside?** The spec doesn't say. It stays in
  the queue until `resolve` takes it out, and after that it can be added afresh.
- **Should being set aside be final?** It follows the clock. If that's set back past the deadline,
  `resolve` is refused, and an acknowledgment that was refused is accepted. The alternative is to
  save that a parcel is set aside, but then a clock that jumps ahead sets parcels aside for good.
- **Should a supervisor be able to end a hold?** After a mistyped `--hold`, or a claim while the
  clock was years ahead, the parcel is hidden until then. The only way out is to `ack` it as if it
  had been inspected, and add it again. The alternative is a command to release it, or a limit on
  holds.
- **Should a repeated `add` or `resolve` be recognized?** They name only the label. So an `add`
  that's run again after a kill brings back a parcel that was inspected in between, and a late
  `resolve` takes out a later return with the same label, if that's set aside too. The alternative
  is a request id for `add`, and a delivery's number for `resolve`.
- **Does restoring older files have to be noticed?** An older `head` over the same log passes for a
  queue whose later changes were half-written. They're dropped with no warning, and their delivery
  numbers are used again, as they are after restoring the whole folder. The alternative is to report
  more than one record past the head as damage, which wouldn't notice a whole folder.

## Rules that must always hold
1. No parcel is ever held by two inspectors at once.
2. If I acknowledge a parcel after it has gone out again, I'm refused, and the newer delivery stands.
3. A parcel never goes out more often than it's allowed to. Then it's set aside for a supervisor.
4. No parcel is lost: it stays in the queue until its inspector or a supervisor takes it out.
5. If any parcel is waiting, a claim gets the one that has been in the queue longest.
6. Whatever a command confirmed is still there after a kill or a power cut, with its deadlines and
   attempt counts.
7. A command that's interrupted has either happened completely or left no trace.
8. No label newly enters a queue with a character that Unicode marks as default ignorable, or with
   any space but U+0020.
9. Every queue that's already saved still opens as it was, and each of its parcels can still be taken
   out, whatever its label.

## Other rules
- A parcel is known by its label, compared exactly. Adding one that's in the queue, in any state,
  succeeds, prints `already-queued`, and leaves its place and attempts as they were.
- One `add` is one change: all of its parcels go in, or none.
- A label or an inspector's name can't be empty, begin or end with a space, or hold a control
  character.
- `add` also refuses a label that breaks rule 8, even one that's in the queue already. That's a wrong
  command line, and the message gives the first such label and its first such character's code. The
  other commands, and inspectors' names, don't have this rule.
- Only `init` makes a queue, so a mistyped folder is an error. On an existing queue it does nothing.
- Delivery numbers count up across the whole queue, and are never used twice.
- Anyone who gives the parcel and its latest delivery's number can acknowledge it. Inspectors' names
  are for the listing, and aren't checked.
- An acknowledgment that's repeated is refused, since the parcel isn't in the queue any more.
- Deadlines follow the machine's clock. If it's set back, a parcel whose deadline had passed is held
  by its latest inspector again, even one that was set aside. No earlier delivery comes back.
- A hold that would outlast the calendar ends at its last moment, in the year 20237.
- If compacting fails, the command warns and still succeeds, since its change is saved.
- The files keep the mode, group and ACL that their owner gives them. A new log takes those of the
  log that it replaces, and the first takes the head's. If they can't be set, there's a warning, and
  the file is never more open than it should be.
