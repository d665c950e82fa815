# Notes

## Open questions
- **Does an acknowledgment count after its deadline, if the parcel hasn't gone out again?** The spec
  only refuses one that comes after a newer delivery. It's accepted, since the parcel was inspected
  and nobody else has it. But when the last attempt's deadline has passed, the parcel is the
  supervisor's, and the acknowledgment is refused.
- **What does a supervisor do with a parcel that's set aside?** The spec doesn't say. It stays in
  the queue until `resolve` takes it out, and after that it can be added afresh.

## Rules that must always hold
1. No parcel is ever held by two inspectors at once.
2. If I acknowledge a parcel after it has gone out again, I'm refused, and the newer delivery stands.
3. A parcel never goes out more often than it's allowed to. Then it's set aside for a supervisor.
4. No parcel is lost: it stays in the queue until its inspector or a supervisor takes it out.
5. If any parcel is waiting, a claim gets the one that has been in the queue longest.
6. Whatever a command confirmed is still there after a kill or a power cut, with its deadlines and
   attempt counts.
7. A command that's interrupted has either happened completely or left no trace.
