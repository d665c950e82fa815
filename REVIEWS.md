# Reviews
The bug in the second review has since been fixed, and the owner has settled questions 1 to 10.
README.md and NOTES.md say what holds today.

## 2027-01-06, at db90d26 (after `allow`)
**No bug found.**

### What was tried
- 24,000 random commands on the built program, against a model written for this review, with labels
  such as `-h`, `--` and two spellings of é. Also the edges of N, `--hold` and `--after`, and labels
  and notes of 131,000 bytes.
- A kill, SIGTERM, SIGINT, EIO, ENOSPC and EINTR at the file calls of `allow`, `claim`, `ack` and
  `forget`, one call at a time, with and without a snapshot. Each change was whole or absent, each
  message was true, and the next command worked.
- 64 inspectors who claim, release, allow and acknowledge 1,500 parcels at once, while a desk polls
  and forgets. No number was used twice, and the desk saw each record once.
- Both files cut short or changed at every byte, symbolic links, a queue inside another, closed
  output, `list` piped into `add` and `allow`, and queues saved by three earlier builds.
- A million parcels, and a million records. The slowest command took 1.2 s.
- The clock moved both ways around `allow`, on the simulated machine.

Not tried: a real power cut, or a second account.

### For the owner to decide
All of these were seen. No page mentions the first three.

1. **Should an option that's given twice be refused?** The last one wins, with no warning.
   `records --verdict repair --verdict restock` prints just the `restock` records and exits with 0,
   so a desk that wanted both kinds misses some. README.md's "all that are given must match" only
   holds for different options. `ack B 2 --verdict scrap --verdict restock` records `restock` for
   good. This is a common convention, so it isn't counted as a bug.
2. **Should README.md warn against copies made with hard links?** They share the log, so a change to
   the copy destroys the original's later changes. After `q add A`, `cp -al q copy`, `q add B` and
   `copy claim ann`, B is gone, and `q list` exits with 4: "q/log.a is damaged or missing". Listing
   the copy is harmless.
3. **Should README.md say to stop all commands before replacing the folder?** An `add X` that was
   waiting for its turn while the folder was moved away and replaced printed `added`. X went into
   the folder that had been moved, and the queue at that name never had it.
4. **Should `allow` work on a held parcel, or take an N below the attempts used?** Its ticket gives
   neither refusal, and both are still open in NOTES.md. The first means that a supervisor can't
   spare a parcel on its last attempt. It has to be set aside first.
5. **Should `allow` bring back an acknowledgment that was refused?** Ann's only attempt runs out,
   and six weeks later her `ack` is refused. After `allow B 2` the same `ack` succeeds, so the parcel
   leaves without the new inspection that the supervisor asked for. NOTES.md has this as a rule.
6. **Should an older build be kept from taking parcels out?** Until this build has saved a record,
   a snapshot or an `allow`, one from before records acknowledges a parcel and makes no record. The
   desk never sees it, and `add` queues it again. README.md warns of this.
7. **Should a change fail if the files' mode can't be kept?** One failed `fchmod` gave one warning,
   and left `head` at 0600 through later commands. That would shut the group out of a shared queue
   until someone runs `chmod`. NOTES.md has this as a rule.

The owner has already accepted these, and they work as described: an older `head` isn't noticed (Ann's
delivery number then acknowledged Bob's delivery), a clock that's set back revives a hold, and
look-alike labels are different parcels. `RMA-1` followed by U+2800, which prints as a blank, is one.

## 2027-01-06, at 9b92bfc (a second review of the same code)
**One bug found.** It needs a very large queue that's busy all the time, and loses nothing that was
confirmed.

### Bug: a command can wait minutes for its turn, so an `ack` that's run in time is refused
**Input.** Sixteen inspectors share a million parcels, and acknowledge each one at once. In bash:

    returnq q init
    seq -f RMA-%07.0f 1000000 | xargs returnq q add >/dev/null
    for i in $(seq 16); do
      while ((SECONDS < 300)); do
        read parcel _ _ number _ < <(returnq q claim i$i --hold 1m)
        start=$SECONDS
        returnq q ack $parcel $number >/dev/null || echo "$parcel: $((SECONDS - start)) s"
      done &
    done 2>errors; wait

**The right answer.** Every `ack` succeeds within seconds, so this prints nothing. README.md allows
"any number of inspectors", and gives 0.1 to 0.5 s for a command at this size. At most 15 commands
are ahead of each one. With each run under `flock` on a separate file, none of 320 took over 3.7 s.

**What it did.** Three `ack`s waited 77, 96 and 156 s, and were refused with "the parcel isn't in the
queue". Their holds had run out meanwhile, and others had claimed and acknowledged those parcels. So
the goods are inspected twice, and the first inspector's verdict isn't recorded.
- In another run, four were refused, and one `claim` waited 274 s while 1,364 later commands went
  ahead of it. The median wait was 1.6 s.
- With 40 inspectors who each take 5 to 15 s over a parcel, an `ack` waited 78 s and was refused.
  With 16 of those, no command took a second.
- With 100,000 parcels and 32 inspectors who never pause, the longest wait was 6 s. No wait in any
  run reached the default hold of 15 minutes, but no run lasted over about five.
- After 10 s, a command that's waiting prints "waiting for the lock on q: end the run that has it",
  and advice about WASI. No run is stuck, so that tells an inspector to kill a colleague's command.

### What else was tried
- Bytes that aren't UTF-8, Windows line ends, pasted dashes, 23 spellings of `--hold`, misplaced
  options, 21 odd folder names, and another time zone and locale.
- A write cut short at each byte by a limit on file size, too few open files, each mix of closed
  standard streams, a slow non-blocking pipe, and 657 kills among 1,500 commands on one folder. Each
  change was whole or absent, and leftover files didn't pile up.
- Long histories: 333,000 releases and `allow`s, 999,000 `resolve`s in random order, and one label
  returned a million times. The slowest command took 2.7 s. A log of over 4 GiB worked too.
- Read-only and sticky folders, sharing by group and by ACL, and a colleague's leftover file. These
  ran as one account, without its power to skip permission checks, on files given to other owners.

Not tried: a real power cut, or a real second account.

### For the owner to decide
All of these were seen. They follow the seven above, which are still open.

8. **Should README.md say that everyone, even the files' owner, has to be in their group?** After
   its `chgrp` and `chmod`, an owner who isn't in that group can list the queue, but `add` and
   `claim` exit with 4: "the change may or may not have been saved". It wasn't. The same happens to
   an account outside the group that an ACL lets write. NOTES.md only speaks of a warning.
9. **Should README.md say how to back up a queue that's in use?** If `log.a` is copied, an `add`
   runs, and then `head` is copied, the copy is "damaged or missing", and nothing repairs it. That
   was staged by hand: 400 copies of a busy queue by `cp` and `tar` all opened.
10. **Should README.md warn about reading `records` as a spreadsheet's file?** Notes are printed as
    they were typed. After `--note '"as new, says the buyer'`, Python's `csv` reader for
    tab-separated files took the next record as part of that note, with no error. A note may also
    begin with `=`, as a formula does.
