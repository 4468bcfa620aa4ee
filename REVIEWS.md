# Reviews

## 2027-01-09, at 55f68e3

Two bugs. Neither puts a wrong lot or status in a trace.

### What was tried
- 1,000 random histories of 90 commands through the built program, with cancels, late steps, rulings
  and restarts, against a model written for this review. Refusals, STOP, "Status changed", statuses,
  the lots in batch traces, the batches and kettles in lot traces, and held batches all agreed.
- Each file cut short, or with a byte changed, dropped or zeroed, at every place: all 4,132 were
  refused. A kill or a disk error at a scan's opens, writes, syncs and renames, a limit on file size,
  closed or full output, and six stations at once: no pour that got "Go ahead" was lost.
- Odd names and numbers, stray bytes at a station, `history` piped into a station, a 20 MB name and
  120,000 jars in one fill. On five years of records, the slowest command took a second.
- Links, backups and restores. A linked folder works, and files linked out of it are refused.
- Not tried: a real power cut, or several real users. Restarts were made by rewriting the boot ids.

### Bugs

**1. If the journal's folder is a link, the README's backup saves nothing, and doesn't say so.**

```sh
mkdir disk; ln -s disk books      # as when the journal is kept on another disk
export KETTLE_JOURNAL=books
kettle init; kettle add-kettle K1; kettle start A K1; kettle scan A WINE
flock --shared books cp -rT books "backup-$(date +%F)"      # from the README
truncate -s 100 books/journal                               # damage
flock books cp -rT "backup-$(date +%F)" books               # from the README
kettle holds
```

- *Right:* `holds` lists batch A, since the README gives these commands as the way to survive damage,
  and `kettle` works through the link.
- *Seen:* both commands exit with 0, but the backup is only another link to `disk`. Until the damage
  it even looks good to `kettle --journal backup-…`. Afterward, the journal and the backup both give
  "the journal is damaged: line 1 is missing or has been changed", and every record is lost.
- The restore also fails if the folder itself is lost. After `rm -r books`, it says "cannot overwrite
  non-directory" and leaves an empty *file* named `books`. Then `kettle` says "it isn't a folder", and
  the backup command copies that file and exits with 0.

**2. A lot that's withdrawn before it's used can't be traced.**

```sh
kettle approve L --certificate c
kettle withdraw L --reason forged
kettle trace lot L
```

- *Right:* "lot L: NOT APPROVED" and "It's in no batch.", as it says "It's in no batch." before the
  withdrawal. NOTES.md says that the journal has a lot's name once it's been approved, even if that
  was withdrawn.
- *Seen:* "the journal has no lot L", and exit code 1, just as for a mistyped name. So a supervisor
  who acts on a supplier's recall can't tell "never used" from "wrong name". The model test at
  src/reports.tests:305 expects this answer too.

### For the owner to decide
README.md or NOTES.md names or allows each of these. All were seen, and each could hurt.

1. **A cook can end a hold with no supervisor.** Scan WINE into A and confirm it, so A is HELD. After
   `cancel A`, `holds` only says "kettle K1", with no lot or batch. After the cook confirms a cleaning,
   it says "Nothing is held or in doubt.", and nothing records what became of the sauce. Should a
   batch with something in it take a supervisor to cancel? This is NOTES.md's first open question.
2. **After a cancel for the wrong kettle, the lots stay with the wrong kettle.** Start A in K1 while
   really cooking in K2, pour WINE, cancel, and start B in K2. `transfer A B` is refused, and unless
   WINE is scanned again, B is released with no sign of it. Should the cancel's receipt list what has
   to be scanned again?
3. **A `was-clean` on a mistaken start outlives its cancel.** K1 has a residue of WINE, and X is started
   in it by mistake, and gets STOP. A supervisor looks at the kettle that's really in use, and gives
   `was-clean`. X is cancelled, and K1's next batch gets no STOP and is released. Should the cancel
   undo that ruling, or at least name it?
4. **A release says nothing of a transfer in doubt that may be out of date.** Mark a transfer from A
   into B unsure, and then pour WINE into A. Only that cook's receipt warns. B is released without a
   word, though it has WINE if the transfer was done afterward. Should the release warn, or wait for a
   ruling?
5. **A restore silently undoes a withdrawal.** Back up, withdraw a lot and restore, and a batch with
   that lot is released. Also, the README says to keep a copy of a damaged journal, and doing that
   with its backup command overwrites the day's good backup.
6. **A mistyped user id can leave no real supervisor.** `appoint 10001`, which is nobody, and then
   `dismiss` of oneself are both accepted. Nobody can release a batch until that user is created.

### What's called proved
In a scratch copy, each of these slips passed `stet prove`, and was caught by the tests. README.md now
says that those jobs are only tested.
- A new `cancel` is refused unless it's a supervisor's. The claim only covers replaying one.
- A receipt is worked out from the kitchen before its step, so scanning WINE says "Go ahead".
- Reading the journal skips every withdrawal.
