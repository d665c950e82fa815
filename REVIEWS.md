# Reviews

## 2027-01-06, at db90d26 (after `allow`)
**No bug found.**

### What was tried
- 24,000 random commands on the built program, against a model written for this review, with labels
  such as `-h`, `--` and two spellings of é. Also the edges of N, `--hold` and `--after`, and labels
  and notes of 131,000 bytes.
- A kill, SIGTERM, SIGINT, EIO, ENOSPC and EINTR at the file calls of `allow`, `claim`, `ack` and
  `forget`, one call at a time, with and without a snapshot. Each change was whole or absent, each
  message was true, and the next command worked.
- 64 inspectors who claim, release, allow and acknowledge 1,500 parcels at once, while a desk polls
  and forgets. No number was used twice, and the desk saw each record once.
- Both files cut short or changed at every byte, symbolic links, a queue inside another, closed
  output, `list` piped into `add` and `allow`, and queues saved by three earlier builds.
- A million parcels, and a million records. The slowest command took 1.2 s.
- The clock moved both ways around `allow`, on the simulated machine.

Not tried: a real power cut, or a second account.

### For the owner to decide
All of these were seen. No page mentions the first three.

1. **Should an option that's given twice be refused?** The last one wins, with no warning.
   `records --verdict repair --verdict restock` prints just the `restock` records and exits with 0,
   so a desk that wanted both kinds misses some. README.md's "all that are given must match" only
   holds for different options. `ack B 2 --verdict scrap --verdict restock` records `restock` for
   good. This is a common convention, so it isn't counted as a bug.
2. **Should README.md warn against copies made with hard links?** They share the log, so a change to
   the copy destroys the original's later changes. After `q add A`, `cp -al q copy`, `q add B` and
   `copy claim ann`, B is gone, and `q list` exits with 4: "q/log.a is damaged or missing". Listing
   the copy is harmless.
3. **Should README.md say to stop all commands before replacing the folder?** An `add X` that was
   waiting for its turn while the folder was moved away and replaced printed `added`. X went into
   the folder that had been moved, and the queue at that name never had it.
4. **Should `allow` work on a held parcel, or take an N below the attempts used?** Its ticket gives
   neither refusal, and both are still open in NOTES.md. The first means that a supervisor can't
   spare a parcel on its last attempt. It has to be set aside first.
5. **Should `allow` bring back an acknowledgment that was refused?** Ann's only attempt runs out,
   and six weeks later her `ack` is refused. After `allow B 2` the same `ack` succeeds, so the parcel
   leaves without the new inspection that the supervisor asked for. NOTES.md has this as a rule.
6. **Should an older build be kept from taking parcels out?** Until this build has saved a record,
   a snapshot or an `allow`, one from before records acknowledges a parcel and makes no record. The
   desk never sees it, and `add` queues it again. README.md warns of this.
7. **Should a change fail if the files' mode can't be kept?** One failed `fchmod` gave one warning,
   and left `head` at 0600 through later commands. That would shut the group out of a shared queue
   until someone runs `chmod`. NOTES.md has this as a rule.

The owner has already accepted these, and they work as described: an older `head` isn't noticed (Ann's
delivery number then acknowledged Bob's delivery), a clock that's set back revives a hold, and
look-alike labels are different parcels. `RMA-1` followed by U+2800, which prints as a blank, is one.
