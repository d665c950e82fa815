# returnq

A crash-safe queue of returned parcels that wait for inspection, kept in a folder. Any number of
inspectors on one machine can use it at once. `stet build` writes the program to tmp/main, which is
called `returnq` below.

    returnq returns init
    returnq returns add RMA-1 RMA-2 --attempts 2    # 3 attempts by default
    returnq returns claim ann --hold 30m            # 15 minutes by default
    returnq returns list                            # or --only waiting, held or set-aside
    returnq returns ack RMA-1 1                     # the parcel, and its delivery's number

`claim` and `list` print a line for each parcel, with tabs between the fields: the parcel, its state,
its attempts used and allowed, and its latest delivery's number, inspector and deadline.

    RMA-1   held      1/2   1   ann   2027-01-06T09:30:00.000Z
    RMA-2   waiting   0/2   -   -     -

At its deadline a parcel is waiting again, in its old place, or is set aside if that was its last
attempt. A supervisor takes such a parcel out with `returnq DIR resolve PARCEL`.

| Exit code | Meaning |
|-|-|
| 0 | Done, and on the disk |
| 1 | Refused, as a late acknowledgment is. Nothing changed |
| 2 | A wrong command line |
| 3 | No parcel is waiting |
| 4 | The queue is missing or damaged, or the disk failed. The message says if the change may have been saved |
| 5 | Done, but the output was lost |

After a kill, run `init`, `add`, `ack` or `resolve` again: `add` skips parcels that are still in the
queue. A killed `claim` may have taken a parcel. `list` then shows it under the inspector's name, and
its deadline passes as usual.

## The files
`log.a` or `log.b` holds a snapshot and the changes since. `head` says which log is in use, how many
of its bytes count, and their CRC-32C. A change is synced to the log, and then takes effect when the
head is replaced by a rename. Bytes past the head's size are half-written, and are ignored. Anything
wrong before that is damage, which every command that reads the queue reports, and none repairs.
When most of the log is history, a snapshot in the other log replaces it.

Each command locks the folder and reads the whole queue. With a million parcels, that takes about
0.2 s and 130 to 250 MB.

## What's proved
For every queue, change and time (src/queue.stet):
- Until a delivery's deadline, nothing but its own acknowledgment changes or removes the parcel. So
  it can't go to a second inspector.
- Once a parcel has gone out again, no earlier delivery can ever acknowledge it, and a refusal
  changes nothing.
- Each delivery uses one attempt, and a parcel never uses more than it's allowed.
- A parcel leaves only if its latest delivery is acknowledged before it's set aside, or if it's
  resolved after. Both of those always work.
- The search for a parcel finds a waiting one with the lowest place, if there is any. A parcel keeps
  its place, and new ones go behind those that were there.

For saving: `add`, `claim`, `ack` and `resolve` each commit at most one change, which these rules
accepted, and succeed only after the head is saved. An append syncs the log before it saves the head.
A record decodes as what was encoded.

## What's only tested
- That this survives crashes. The real program runs on a simulated machine, with a kill, a power cut
  or a failing disk at each file operation, compaction included. A script also kills real processes.
- That commands take turns, so the rules above hold for inspectors who act at the same moment.
- That replaying and compacting give back the same queue, and that damage is noticed.
- That each command asks for the right change at the right time, keeps the order within one `add`,
  and prints the right lines. The commands are compared with a plain model, on a simulated clock
  that the tests move both ways.
