# returnq

returnq keeps the line of returned parcels that wait for a warehouse inspector. It hands each parcel
to one inspector at a time, hands it out again if that inspector doesn't finish, and keeps a record
of what was decided. The queue is a folder of files, which many inspectors on one machine can use at
once. If a command is killed or the power fails, its change has either happened completely or left
no trace, and everything that was confirmed is still there.

This page explains [the commands](#the-commands), then
[how to look after a queue](#looking-after-a-queue), and then [what's proved](#whats-proved) and
[what's only tested](#whats-only-tested).

## How a parcel moves through the queue
A parcel is known by its **label**, such as `RMA-1`. It joins the end of the line, and is
**waiting** there.

An inspector **claims** the first parcel that's waiting. Each such handing out is a **delivery**,
which has a number of its own. A delivery comes with a **hold**, which is the time for which the
parcel is hidden from other inspectors. The parcel is **held** until that ends, at its **deadline**.

After the inspection, the inspector **acknowledges** the delivery, and may give a **verdict** on
what should happen to the goods. The parcel then leaves the queue, and gets a **record**.

If the deadline comes first, the parcel is waiting again, in its old place. A late acknowledgment
still counts while it waits, but is refused once the parcel has gone out again.

Each delivery uses one **attempt**, and a parcel is allowed only so many. When the hold of its last
attempt ends, the parcel is **set aside**. Nobody can claim or acknowledge it then, and it stays
until a supervisor allows it more attempts or takes it out.

## A first run
`stet build` writes the program to tmp/main, and `alias returnq="$PWD/tmp/main"` gives it the name
that's used here. These commands make a queue in the folder `returns` and add two parcels. Ann then
claims the first one for 30 minutes.

    $ returnq returns init
    $ returnq returns add RMA-1 RMA-2 --attempts 2
    RMA-1   added
    RMA-2   added
    $ returnq returns claim ann --hold 30m
    RMA-1   held   1/2   1   ann   2027-01-06T09:30:00.412907Z

That line says that RMA-1 is held and has used one of its two attempts. Then come the delivery's
number, its inspector and its deadline, which will be different when you run this. Ann acknowledges
with the label and that number. RMA-1 now has record 1, and RMA-2 is still waiting.

    $ returnq returns ack RMA-1 1 --verdict scrap --note 'cracked screen'
    RMA-1   inspected
    $ returnq returns records
    1   RMA-1   inspected   scrap   1/2   1   ann   cracked screen
    $ returnq returns list
    RMA-2   waiting   0/2   -   -   -

Every command puts tabs between its fields, which this page shows as spaces, and prints `-` for a
field that has no value.

## The commands
Each command is run as `returnq DIR COMMAND`, where DIR is the queue's folder.

| Command | What it does |
|-|-|
| `init` | It makes an empty queue. |
| `add LABEL...` | It puts parcels at the end of the line. Each is allowed 3 attempts, or `--attempts N`. |
| `claim INSPECTOR` | It delivers the first waiting parcel. The hold is 15 minutes, or `--hold TIME`. |
| `ack LABEL DELIVERY` | It acknowledges that delivery, which takes the parcel out. |
| `release LABEL DELIVERY` | It ends that delivery's hold now, with no inspection. |
| `allow LABEL N` | It sets how many attempts the parcel is allowed. |
| `resolve LABEL` | It takes out a parcel that's set aside. |
| `list` | It shows the parcels from the front of the line. `--only` picks `waiting`, `held` or `set-aside`. |
| `records` | It shows the records of the parcels that have left. |
| `forget N` | It removes the records up to number N. |

`claim` and `list` print a line for each parcel. It has the label, the state, the attempts used and
allowed, and the latest delivery's number, inspector and deadline.

### Ending a hold early
`release` makes a delivery's deadline this moment, which helps if someone typed `--hold 30d` for
`30m`. The attempt stays used, so releasing the last one sets the parcel aside. It's refused unless
that delivery holds the parcel now.

### Allowing more or fewer attempts
`allow LABEL N` sets how many attempts a parcel is allowed in all, counting those that it has used.
N is at least 1, and may be higher than before, lower or the same. The parcel keeps its place, and
gets no record. It's waiting if it has attempts left, and set aside if not. `allow` prints its
label, that state, and its attempts used and allowed.

    $ returnq returns allow RMA-2 5
    RMA-2   waiting   0/5

It's refused if the parcel isn't in the queue, if an inspector holds it, or if it has already used
more than N attempts. For a held parcel, wait for the deadline or `release` it first.

### Records
A parcel that leaves the queue gets a record, in that same change. `ack` and `resolve` take
`--verdict` (`restock`, `repair`, `scrap` or `reject`) and `--note TEXT`, and `resolve` also takes
`--by NAME`. All are optional. Parcels that left before records were kept have none.

`records` prints them in the order of leaving. Each line has the record's number, the label, how the
parcel left, the verdict, the attempts used and allowed, the latest delivery's number, who (that
delivery's inspector, or the `--by` name) and the note. `--times` adds when it left.

    1   RMA-1   inspected   scrap   1/2   1   ann   cracked screen
    2   RMA-2   resolved    -       2/2   3   -     -

`--parcel LABEL`, `--verdict VERDICT` and `--after N` narrow the list, and all that are given must
match. To see each record once, poll with `--after` the last number that you got. Only use the
output of a run that exits with 0, since another's last line may be cut short.

- **A repeated `ack`** changes nothing. It prints `already-inspected` if its verdict and note are
  the record's, and is refused otherwise.
- **`add` skips a label that has a record** and isn't in the queue, and prints `already-finished`.
  `add --again` queues it as a new return, and its records stay.
- **`forget N`** removes the records numbered N or lower, and prints how many went. It doesn't know
  what has been exported or polled. Their numbers aren't used again, but to `add` and `ack` they
  never existed, so importing an old list of labels puts those parcels back in line.

### Labels
`add` refuses a label that holds an invisible character (one that Unicode marks as default
ignorable, such as the byte-order mark that begins a spreadsheet's export), or any space but the
ordinary one. It exits with 2 and adds none of its parcels. The message gives the label and the
character's code, as in `U+FEFF`. If such a label is in a queue already, the other commands take it,
spelled exactly as `list` prints it.

Labels are otherwise compared exactly. So other look-alikes, such as two spellings of é, are
different parcels, and can go to different inspectors.

### Taking turns
Commands take turns one at a time, but not strictly in the order that they were run. Each one tries
for its turn when it starts, and then every 5 ms, however long it has waited. The first to try once
the queue is free goes next. So all that are waiting have the same chance at each turn, and a long
wait never lowers it. A command that's killed, whether waiting or working, holds nobody up.

After 10 s, a command prints `returnq: still waiting for other commands to finish` on standard
error, once, and keeps waiting. There's no limit to a wait, and an `ack` is judged when its turn
comes, so choose a hold that leaves time for one.

### Exit codes
| Code | Meaning |
|-|-|
| 0 | The command is done, and its change is on the disk. |
| 1 | It was refused, as an acknowledgment that's too late is. Nothing changed. |
| 2 | The command line is wrong. |
| 3 | No parcel is waiting. |
| 4 | The queue is missing or damaged, or the disk failed. The message says if the change may have been saved. |
| 5 | The command is done, but its output was lost. |
| 141 | The command is done, but its output's reader had gone, as after `head`. There's no message. |

Giving an option that takes a value twice is a wrong command line, even if the values are equal.
`--again`, `--times` and labels may be repeated.

### After a command is killed
After a kill, run any command but `claim` again. `add` skips parcels that are still in the queue,
and without `--again` those that have a record. If the first run got through, `ack` prints
`already-inspected`, `forget` counts 0, `resolve` says that the parcel isn't in the queue, and
`release` says that it isn't held, or has since gone out again or left. `allow` sets the same number
again, so it adds no more attempts, and may be refused if the parcel has since gone out.
A killed `claim` may have taken a parcel. `list` then shows it under the inspector's name, and its
deadline passes as usual.

### Scripts and exports
In a script, put `--` before the labels. Otherwise one such as `-h` is read as an option. Join
an option's value to its name if it may begin with a dash, as in `--note=-dented` or `--parcel=-h`.

**Fields are never quoted or escaped,** in any command's output. None holds a tab or a line break,
but one may begin with `"` or `=`. So turn quoting off in whatever reads them, as with
`quoting=csv.QUOTE_NONE` in Python, and import every field as text. Otherwise a note such as
`"as new, says the buyer` can swallow the records after it, and a spreadsheet can take one for a
formula.

## Looking after a queue
### The files
`log.a` or `log.b` holds a snapshot, which is a copy of the whole queue, and the changes since.
`head` says which log is in use, how many of its bytes count, and their checksum (CRC-32C). A change
is synced to the log, and then takes effect when the head is replaced by a rename. Bytes past the
head's size are half-written, and are ignored. Anything wrong before that is damage, which every
command that reads the queue reports, and none repairs. After a `forget`, or when most of the log is
history, a snapshot in the other log replaces it.

### Backing up and restoring
**To back up a queue,** even while inspectors work, copy it into a new folder under `flock`. That
takes a turn as a command does, so nothing changes between one file's copy and the next. A copy
that's made without it may be damaged.

    mkdir backup && flock returns cp -a returns/. backup

**Never copy a queue with hard links,** as `cp -al` does. The two would share a log, so a change to
either can damage the other and lose its parcels. That goes for restoring a backup too.

**Stop all commands before moving or replacing the folder,** including those that are waiting for
their turn. Holding `flock` isn't enough: a command that's waiting would go on to change the old
folder, and report success.

**Restoring older files isn't noticed,** whether it's just `head` or the whole folder. It drops the
later changes, and their delivery and record numbers are used again. So a number that was given out
before the restore may come to name someone else's delivery, and whoever polls with `--after` misses
the new records that have old numbers.

### Sharing between accounts
To share a queue between accounts, let their group write the folder and its files, as with
`chgrp -R inspectors returns && chmod -R g+w returns`. Later logs keep that.
**Everyone who changes the queue has to be in that group, including the files' owner.** Each change
makes a new `head`, and only a member can give it that group. An owner who isn't one can still run
`list` and `records`, but `add`, `claim` and every other change exit with 4. The message says that
the change may or may not have been saved, and that access is denied. In this case it wasn't saved.

### Upgrading
**Update every copy of the program together.** A build from before records reports a queue as
damaged once this one has made a record or a snapshot in it. Until then it still takes parcels out,
with no record. A build from before `allow` reports a queue as damaged from an `allow` until the
next snapshot.

### Speed and memory
Each command locks the folder and reads the whole queue. With a million parcels, that takes 0.1 to
0.5 s and 130 to 310 MB. The most is for listing them when they've all gone out.

The records are read too, even by `claim`, `release` and `list`, so `forget` those that you've
exported. This is what a million take, each with a verdict and a two-word note, in a log of 60 to
90 MB. The cost of any parcels in the queue comes on top.

| Command | Time | Memory |
|-|-|-|
| `claim`, `ack`, `release`, `allow`, `resolve`, `list`, or `records` with few matches | 0.1 to 0.4 s | 230 to 260 MB |
| `add`, with up to 100,000 labels | 0.3 to 0.6 s | 230 to 270 MB |
| `records`, printing them all | 0.5 to 0.6 s | 230 to 260 MB |
| `forget`, or another command that writes a snapshot | 0.3 to 0.7 s | 230 to 260 MB |

**Around a thousand commands at once can slow the queue sharply,** because those that wait take the
processors from the one that's working. On four cores and with 100,000 parcels, 500 claims at once
take about 12 s, but a thousand have taken from 55 s to over three minutes.

## What's proved
The program is written in Stet, whose compiler proves statements about the code for every input.
`stet prove` checks those below. In the source each begins with the word `claim`, which has nothing
to do with the command of that name.

### The queue's rules
These hold for every queue, change and time. `Queue.apply` in src/queue.stet claims them, under the
same subjects, and the names in parentheses say where to look. `allows` says exactly when a change
is accepted, and `becomes` exactly what it does. Those two and the names that begin with `has_` are
in src/queue_spec.stet, and the rest are in src/queue_rules.stet.

**Every change**
- A change that's refused changes nothing (the second claim of `Queue.apply`).
- A change leaves alone every parcel in the queue but the one that it names
  (`others_are_left_alone`).
- A parcel that's set aside leaves only by `resolve`. Any other leaves only when its latest delivery
  is acknowledged, even if it was set aside until an `allow`. The rules always accept both of those
  (`allows`, `becomes`).

**Holds**
- Until a delivery's deadline, nothing but its own acknowledgment or release changes or removes the
  parcel. So it can't go to a second inspector (`holds_are_respected`).
- A release is accepted exactly when its delivery holds the parcel (`allows`). It makes that
  deadline this moment, and changes nothing else (`becomes`, `release_frees_at_once`).

**Late acknowledgments**
- Once a parcel has gone out again, no earlier delivery can ever acknowledge or release it
  (`earlier_deliveries_go_stale`, `stale_deliveries_stay_stale`, `names_stale_delivery`).

**Attempts**
- Each delivery uses one attempt and the next number (`becomes`).
- A parcel never uses more attempts than it's allowed (the first claim on the type `Queue`).
- `allow` is accepted exactly when the parcel is in the queue, isn't held, and has used at most N
  attempts (`allows`). It makes that parcel's allowance N, which leaves it waiting or set aside, and
  changes nothing else (`becomes`, `allowance_decides_state`).
- No other change alters the allowance of a parcel in the queue, and none at all gives an attempt
  back (`attempts_and_allowances_are_kept`).

**The line**
- New parcels go behind those that were there, in the order that they were named
  (`added_parcels_are_queued`, `only_add_brings_parcels`, `new_parcels_keep_their_order`).
- Nobody jumps the line (`nobody_jumps_the_line`), and no change makes two parcels share a place
  (`has_distinct_places`).

**Records**
- Each parcel that leaves gets one record, with the next number (`leaving_makes_a_record`). It has
  the parcel's attempts and latest delivery, the verdict, note and name, and that time (`becomes`).
  Only replaying a log from before records takes a parcel out without one.
- Nothing else makes a record (`only_leaving_makes_a_record`).
- A record never changes, and `forget` removes exactly those up to its number
  (`records_stay_until_forgotten`). It's accepted exactly when that number has been given out
  (`allows`).
- A record's number is never given out again (`record_numbers_never_go_back`).
- A first acknowledgment is never taken for a repeat, since no record names a delivery that could
  still be acknowledged (`has_only_stale_records`).

### What each command does
These cover `add`, `claim`, `ack`, `release`, `allow`, `resolve` and `forget`. Their claims are in
src/main.stet, on `run`, on `main` and just above `main`. Those about the clock and the head are in
src/store.stet.
- Each saves the change that it was asked for, and no other. It reads the clock after it has waited
  for its turn, and nothing goes to standard output until the change is saved.
- Without `--again`, `add` leaves out exactly the labels that have a record and aren't in the queue.
- An `ack` with the label and delivery of an `inspected` record changes nothing. It only succeeds
  if its verdict and note are the record's, and is only refused if they differ.
- `claim` takes the first waiting parcel, for that inspector and that hold, and prints the line for
  that same delivery. It only gets none if no parcel is waiting, or if the storage fails.
- `allow` prints the line for the parcel as it was saved, with its state at that moment.
- No label that's added holds an invisible character or an odd space. Which characters those are
  comes from the standard library, and is tested against Unicode's lists.
- If the rules refuse a change, or the disk fails while it's being added to the log, the head isn't
  touched. That a command's message says truly whether its change was saved is only tested.

### Saving
The claims for the first of these are on `open` and `Store.commit` in src/store.stet, and the others
are in src/journal.stet.
- Reading the log gives back the queue that was saved, with its deadlines, attempts, places and
  records, after any series of changes and snapshots.
- A change never overwrites earlier ones in the log, and is on the disk before the head counts it.
- A snapshot never overwrites the log that's in use. It's on the disk before the head names it, and
  the old log is removed only after that.
- The head is synced to the disk, and reads back as it was saved. A log's bytes are only used if
  they match the head's size and checksum. `init` saves a head only where there's none.

### Where the proofs stop
- Each proof is about one command. None says that the next command finds on the disk what this one
  wrote, or what a crash leaves there, or that the lock keeps others out.
- Deadlines follow the machine's clock. If it jumps ahead, holds end early, and those parcels can go
  out again. If it's set back, a parcel's latest hold can come back, even one that was released.
- Nobody's name is checked. Whoever gives a delivery's number can acknowledge or release it.
- Reading the command line, and how a line of output is written, are only tested.
- The proofs don't rule out that a command stops with an internal error (a panic), and they assume
  that the standard library keeps its claims and that memory doesn't run out.

## What's checked as it runs
A command reports damage if a checksum is wrong, if the rules refuse a change in the log, if a
snapshot's attempts, places or delivery numbers are out of range, or if its records' numbers have a
gap. It doesn't check that a snapshot's places are distinct, or that its records name no delivery
that could still be acknowledged. Those follow from how the snapshot was made.

## What's only tested
`stet test --scripts` runs the tests. Most of them run the real program on a simulated machine.
- The queue survives crashes. It meets a kill, a power cut or a failing disk at each file operation,
  snapshots included (src/crashes.tests). A script also kills real processes (test/kills.py).
- Polling with `--after` shows each record once, through those kills and power cuts.
- Commands take turns, so the rules above hold for inspectors who act at the same moment. A command
  is as quick to take a free turn after a long wait, and one that's killed holds nobody up
  (src/turns.tests).
- Commands wait for a backup under `flock`, and the copy opens (test/backup.sh).
- Damage is noticed, the files stay small and keep their mode and group, and files that are already
  saved can still be read (src/journal.tests, src/store.tests and src/saved_files.tests).
- The command line is read as this page says (src/main.tests and src/fields.tests), and the examples
  above run as shown (test/readme.py).
- Only tests cover what `add`, `ack`, `release`, `resolve` and `forget` print, all of `list` and
  `records`, and which message and exit code each failure gives (src/commands.tests and
  src/records.tests). The commands' output and exit codes are also compared with a plain model's,
  with times to the minute, on a simulated clock that moves both ways (src/against_model.tests).

Two longer runs have to be started by hand. slow/busy.py has sixteen inspectors share a million
parcels. slow/crowd.sh makes a thousand claims at once, and on four cores it usually misses its
limit of a minute.
