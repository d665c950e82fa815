# returnq

A crash-safe queue of returned parcels that wait for inspection, kept in a folder. Any number of
inspectors on one machine can use it at once. `stet build` writes the program to tmp/main, which is
called `returnq` below.

    returnq returns init
    returnq returns add RMA-1 RMA-2 --attempts 2    # 3 attempts by default
    returnq returns claim ann --hold 30m            # 15 minutes by default
    returnq returns list                            # or --only waiting, held or set-aside
    returnq returns ack RMA-1 1                     # the parcel, and its delivery's number
    returnq returns release RMA-1 1                 # or end that hold, with no inspection
    returnq returns allow RMA-2 5                   # its attempts in all, counting those used
    returnq returns records                         # the parcels that have left
    returnq returns forget 1                        # remove the records up to this number

`claim` and `list` print a line for each parcel, with tabs between the fields: the parcel, its state,
its attempts used and allowed, and its latest delivery's number, inspector and deadline.

    RMA-1   held      1/2   1   ann   2027-01-06T09:30:00.000Z
    RMA-2   waiting   0/2   -   -     -

At its deadline a parcel is waiting again, in its old place, or is set aside if that was its last
attempt. A supervisor sends such a parcel out again with `allow`, or takes it out with
`returnq DIR resolve PARCEL`.

`release` ends a hold early, as after `--hold 30d` for `30m`, by making its deadline this moment.
The attempt stays used, so releasing the last one sets the parcel aside. It's refused unless that
delivery holds the parcel now.

`allow PARCEL N` sets how many attempts a parcel is allowed in all, counting those that it has used.
N is at least 1, and may be higher than before, lower or the same. The parcel keeps its place, and
gets no record. It's waiting if it has attempts left, and set aside if not. `allow` prints its
label, that state, and its attempts used and allowed, with tabs between them.

    RMA-2   waiting   0/5

It's refused if the parcel isn't in the queue, if an inspector holds it, or if it has already used
more than N attempts. For a held parcel, wait for the deadline or `release` it first.

| Exit code | Meaning |
|-|-|
| 0 | Done, and on the disk |
| 1 | Refused, as a late acknowledgment is. Nothing changed |
| 2 | A wrong command line |
| 3 | No parcel is waiting |
| 4 | The queue is missing or damaged, or the disk failed. The message says if the change may have been saved |
| 5 | Done, but the output was lost |
| 141 | Done, but the output's reader had gone, as after `head`. There's no message |

After a kill, run any command but `claim` again. `add` skips parcels that are still in the queue,
and without `--again` those that have a record. If the first run got through, `ack` prints
`already-inspected`, `forget` counts 0, `resolve` says that the parcel isn't in the queue, and
`release` says that it isn't held, or has since gone out again or left. `allow` sets the same number
again, so it adds no more attempts, and may be refused if the parcel has since gone out.
A killed `claim` may have taken a parcel. `list` then shows it under the inspector's name, and its
deadline passes as usual.

In a script, put `--` before the labels. Otherwise one such as `-h` is read as an option. Join
an option's value to its name if it may begin with a dash, as in `--note=-dented` or `--parcel=-h`.

Giving an option that takes a value twice is a wrong command line, even if the values are equal.
`--again`, `--times` and labels may be repeated.

## Records
A parcel that leaves the queue gets a record, in that same change. `ack` and `resolve` take
`--verdict` (`restock`, `repair`, `scrap` or `reject`) and `--note TEXT`, and `resolve` also takes
`--by NAME`. All are optional. Parcels that left before records were kept have none.

`records` prints them in the order of leaving, with tabs between the fields: the record's number,
the label, how it left, the verdict, the attempts used and allowed, the latest delivery's number,
who (that delivery's inspector, or the `--by` name) and the note. `--times` adds when it left.

    1   RMA-1   inspected   scrap   1/2   1   ann   cracked screen
    2   RMA-2   resolved    -       2/2   3   -     -

`--parcel LABEL`, `--verdict VERDICT` and `--after N` narrow the list, and all that are given must
match. To see each record once, poll with `--after` the last number that you got. Only use the
output of a run that exits with 0, since another's last line may be cut short.

**Fields are never quoted or escaped,** in any command's output. None holds a tab or a line break,
but one may begin with `"` or `=`. So turn quoting off in whatever reads them, as with
`quoting=csv.QUOTE_NONE` in Python, and import every field as text. Otherwise a note such as
`"as new, says the buyer` can swallow the records after it, and a spreadsheet can take one for a
formula.

- **A repeated `ack`** changes nothing. It prints `already-inspected` if its verdict and note are
  the record's, and is refused otherwise.
- **`add` skips a label that has a record** and isn't in the queue, and prints `already-finished`.
  `add --again` queues it as a new return, and its records stay.
- **`forget N`** removes the records numbered N or lower, and prints how many went. It doesn't know
  what has been exported or polled. Their numbers aren't used again, but to `add` and `ack` they
  never existed, so importing an old list of labels puts those parcels back in line.

## Labels
`add` refuses a label that holds an invisible character (one that Unicode marks as default
ignorable, such as the byte-order mark that begins a spreadsheet's export), or any space but the
ordinary one. It exits with 2 and adds none of its parcels. The message gives the label and the
character's code, as in `U+FEFF`. If such a label is in a queue already, the other commands take it,
spelled exactly as `list` prints it.

Labels are otherwise compared exactly. So other look-alikes, such as two spellings of é, are
different parcels, and can go to different inspectors.

## Taking turns
Commands take turns one at a time, but not strictly in the order that they were run. Each one tries
for its turn when it starts, and then every 5 ms, however long it has waited. The first to try once
the queue is free goes next. So all that are waiting have the same chance at each turn, and a long
wait never lowers it. A command that's killed, whether waiting or working, holds nobody up.

After 10 s, a command prints `returnq: still waiting for other commands to finish` on standard
error, once, and keeps waiting. There's no limit to a wait, and an `ack` is judged when its turn
comes, so choose a hold that leaves time for one.

**Around a thousand commands at once can slow the queue sharply,** because those that wait take the
processors from the one that's working. On four cores and with 100,000 parcels, 500 claims at once
take about 12 s, but a thousand have taken from 55 s to over three minutes.

## The files
`log.a` or `log.b` holds a snapshot and the changes since. `head` says which log is in use, how many
of its bytes count, and their CRC-32C. A change is synced to the log, and then takes effect when the
head is replaced by a rename. Bytes past the head's size are half-written, and are ignored. Anything
wrong before that is damage, which every command that reads the queue reports, and none repairs.
After a `forget`, or when most of the log is history, a snapshot in the other log replaces it.

**Update every copy of the program together.** A build from before records reports a queue as
damaged once this one has made a record or a snapshot in it. Until then it still takes parcels out,
with no record. A build from before `allow` reports a queue as damaged from an `allow` until the
next snapshot.

**To back up a queue,** even while inspectors work, copy it into a new folder under `flock`. That
takes a turn as a command does, so nothing changes between one file's copy and the next. A copy
that's made without it may be damaged.

    mkdir backup && flock returns cp -a returns/. backup

**Never copy a queue with hard links,** as `cp -al` does. The two would share a log, so a change to
either can damage the other and lose its parcels. That goes for restoring a backup too.

**Stop all commands before moving or replacing the folder,** including those that are waiting for
their turn. Holding `flock` isn't enough: a command that's waiting would go on to change the old
folder, and report success.

**Restoring older files isn't noticed,** whether it's just `head` or the whole folder. It drops the
later changes, and their delivery and record numbers are used again. So a number that was given out
before the restore may come to name someone else's delivery, and whoever polls with `--after` misses
the new records that have old numbers.

To share a queue between accounts, let their group write the folder and its files, as with
`chgrp -R inspectors returns && chmod -R g+w returns`. Later logs keep that.
**Everyone who changes the queue has to be in that group, including the files' owner.** Each change
makes a new `head`, and only a member can give it that group. An owner who isn't one can still run
`list` and `records`, but `add`, `claim` and every other change exit with 4. The message says that
the change may or may not have been saved, and that access is denied. In this case it wasn't saved.

Each command locks the folder and reads the whole queue. With a million parcels, that takes 0.1 to
0.5 s and 130 to 310 MB. The most is for listing them when they've all gone out.

The records are read too, even by `claim`, `release` and `list`, so `forget` those that you've
exported. This is what a million take, each with a verdict and a two-word note, in a log of 60 to
90 MB. The cost of any parcels in the queue comes on top.

| Command | Time | Memory |
|-|-|-|
| `claim`, `ack`, `release`, `allow`, `resolve`, `list`, or `records` with few matches | 0.1 to 0.4 s | 230 to 260 MB |
| `add`, with up to 100,000 labels | 0.3 to 0.6 s | 230 to 270 MB |
| `records`, printing them all | 0.5 to 0.6 s | 230 to 260 MB |
| `forget`, or another command that writes a snapshot | 0.3 to 0.7 s | 230 to 260 MB |

## What's proved
**The rules,** for every queue, change and time (src/queue.stet and src/ledger.stet):
- Until a delivery's deadline, nothing but its own acknowledgment or release changes or removes the
  parcel. So it can't go to a second inspector.
- A release is accepted exactly when its delivery holds the parcel. It makes that deadline this
  moment, and changes nothing else.
- Once a parcel has gone out again, no earlier delivery can ever acknowledge or release it, and a
  refusal changes nothing.
- Each delivery uses one attempt and the next number, and a parcel never uses more attempts than
  it's allowed. No change gives an attempt back.
- `allow` is accepted exactly when the parcel is in the queue, isn't held, and has used at most N
  attempts. It makes that parcel's allowance N, which leaves it waiting or set aside, and changes
  nothing else. No other change alters the allowance of a parcel in the queue.
- A parcel that's set aside leaves only by `resolve`. Any other leaves only when its latest delivery
  is acknowledged, even if it was set aside until an `allow`. The rules always accept both of those.
- New parcels go behind those that were there, in the order that they were named. Nobody jumps the
  line, and no change makes two parcels share a place.
- Each parcel that leaves gets one record, with the next number, its attempts and latest delivery,
  the verdict, note and name, and that time. Nothing else makes a record. Only replaying a log from
  before records takes a parcel out without one.
- A record never changes, and its number is never given out again. `forget` removes exactly those
  up to its number, and is accepted exactly when that number has been given out.
- A first acknowledgment is never taken for a repeat, since no record names a delivery that could
  still be acknowledged.

**The commands** `add`, `claim`, `ack`, `release`, `allow`, `resolve` and `forget` (src/main.stet):
- Each saves the change that it was asked for, and no other. It reads the clock after it has waited
  for its turn, and nothing goes to standard output until the change is saved.
- Without `--again`, `add` leaves out exactly the labels that have a record and aren't in the queue.
- An `ack` with the label and delivery of an `inspected` record changes nothing. It only succeeds
  if its verdict and note are the record's, and is only refused if they differ.
- `claim` takes the first waiting parcel, for that inspector and that hold, and prints the line for
  that same delivery. It only gets none if no parcel is waiting, or if the storage fails.
- `allow` prints the line for the parcel as it was saved, with its state at that moment.
- No label that's added holds an invisible character or an odd space. Which characters those are
  comes from the standard library, and is tested against Unicode's lists.
- If the rules refuse a change, or the disk fails while it's being added to the log, the head isn't
  touched. That a command's message says truly whether its change was saved is only tested.

**Saving** (src/store.stet and src/journal.stet):
- Reading the log gives back the queue that was saved, with its deadlines, attempts, places and
  records, after any series of changes and snapshots.
- A change never overwrites earlier ones in the log, and is on the disk before the head counts it.
- A snapshot never overwrites the log that's in use. It's on the disk before the head names it, and
  the old log is removed only after that.
- The head is synced to the disk, and reads back as it was saved. A log's bytes are only used if
  they match the head's size and checksum. `init` saves a head only where there's none.

**Where the proofs stop.**
- Each is about one command. They don't say that the next command finds on the disk what this one
  wrote, or what a crash leaves there, or that the lock keeps others out.
- Deadlines follow the machine's clock. If it jumps ahead, holds end early, and those parcels can go
  out again. If it's set back, a parcel's latest hold can come back, even one that was released.
- Nobody's name is checked. Whoever gives a delivery's number can acknowledge or release it.
- Reading the command line, and how a line of output is written, are only tested.
- They don't rule out that a command stops with an internal error (a panic), and they assume that
  the standard library keeps its claims and that memory doesn't run out.

## What's checked as it runs
A command reports damage if a checksum is wrong, if the rules refuse a change in the log, if a
snapshot's attempts, places or delivery numbers are out of range, or if its records' numbers have a
gap. It doesn't check that a snapshot's places are distinct, or that its records name no delivery
that could still be acknowledged. Those follow from how the snapshot was made.

## What's only tested
- That this survives crashes. The real program runs on a simulated machine, with a kill, a power cut
  or a failing disk at each file operation, snapshots included. A script also kills real processes.
- That commands take turns, so the rules above hold for inspectors who act at the same moment.
- That a command is as quick to take a free turn after a long wait, and that one that's killed
  holds nobody up. slow/ has two longer runs, which the gate leaves out: sixteen inspectors on a
  million parcels, and a thousand claims at once.
- That commands wait for a backup under `flock`, and that the copy opens.
- That polling with `--after` shows each record once, through kills and power cuts.
- That damage is noticed, that the files stay small and keep their mode and group, and that files
  already saved can still be read.
- Reading the command line, what `add`, `ack`, `release`, `resolve` and `forget` print, all of
  `list` and `records`, and which message and exit code each failure gives. The commands' output and
  exit codes are compared with a plain model's, with times to the minute, on a simulated clock that
  the tests move both ways.
