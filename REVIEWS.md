# Reviews

## 2027-01-09, at 55f68e3

Two bugs. Neither puts a wrong lot or status in a trace.

### What was tried
- 1,000 random histories of 90 commands through the built program, with cancels, late steps, rulings
  and restarts, against a model written for this review. Refusals, STOP, "Status changed", statuses,
  the lots in batch traces, the batches and kettles in lot traces, and held batches all agreed.
- Each file cut short, or with a byte changed, dropped or zeroed, at every place: all 4,132 were
  refused. A kill or a disk error at a scan's opens, writes, syncs and renames, a limit on file size,
  closed or full output, and six stations at once: no pour that got "Go ahead" was lost.
- Odd names and numbers, stray bytes at a station, `history` piped into a station, a 20 MB name and
  120,000 jars in one fill. On five years of records, the slowest command took a second.
- Links, backups and restores. A linked folder works, and files linked out of it are refused.
- Not tried: a real power cut, or several real users. Restarts were made by rewriting the boot ids.

### Bugs

**1. If the journal's folder is a link, the README's backup saves nothing, and doesn't say so.**

```sh
mkdir disk; ln -s disk books      # as when the journal is kept on another disk
export KETTLE_JOURNAL=books
kettle init; kettle add-kettle K1; kettle start A K1; kettle scan A WINE
flock --shared books cp -rT books "backup-$(date +%F)"      # from the README
truncate -s 100 books/journal                               # damage
flock books cp -rT "backup-$(date +%F)" books               # from the README
kettle holds
```

- *Right:* `holds` lists batch A, since the README gives these commands as the way to survive damage,
  and `kettle` works through the link.
- *Seen:* both commands exit with 0, but the backup is only another link to `disk`. Until the damage
  it even looks good to `kettle --journal backup-…`. Afterward, the journal and the backup both give
  "the journal is damaged: line 1 is missing or has been changed", and every record is lost.
- The restore also fails if the folder itself is lost. After `rm -r books`, it says "cannot overwrite
  non-directory" and leaves an empty *file* named `books`. Then `kettle` says "it isn't a folder", and
  the backup command copies that file and exits with 0.

**2. A lot that's withdrawn before it's used can't be traced.**

```sh
kettle approve L --certificate c
kettle withdraw L --reason forged
kettle trace lot L
```

- *Right:* "lot L: NOT APPROVED" and "It's in no batch.", as it says "It's in no batch." before the
  withdrawal. NOTES.md says that the journal has a lot's name once it's been approved, even if that
  was withdrawn.
- *Seen:* "the journal has no lot L", and exit code 1, just as for a mistyped name. So a supervisor
  who acts on a supplier's recall can't tell "never used" from "wrong name". The model test at
  src/reports.tests:305 expects this answer too.

### For the owner to decide
README.md or NOTES.md names or allows each of these. All were seen, and each could hurt.

1. **A cook can end a hold with no supervisor.** Scan WINE into A and confirm it, so A is HELD. After
   `cancel A`, `holds` only says "kettle K1", with no lot or batch. After the cook confirms a cleaning,
   it says "Nothing is held or in doubt.", and nothing records what became of the sauce. Should a
   batch with something in it take a supervisor to cancel? This is NOTES.md's first open question.
2. **After a cancel for the wrong kettle, the lots stay with the wrong kettle.** Start A in K1 while
   really cooking in K2, pour WINE, cancel, and start B in K2. `transfer A B` is refused, and unless
   WINE is scanned again, B is released with no sign of it. Should the cancel's receipt list what has
   to be scanned again?
3. **A `was-clean` on a mistaken start outlives its cancel.** K1 has a residue of WINE, and X is started
   in it by mistake, and gets STOP. A supervisor looks at the kettle that's really in use, and gives
   `was-clean`. X is cancelled, and K1's next batch gets no STOP and is released. Should the cancel
   undo that ruling, or at least name it?
4. **A release says nothing of a transfer in doubt that may be out of date.** Mark a transfer from A
   into B unsure, and then pour WINE into A. Only that cook's receipt warns. B is released without a
   word, though it has WINE if the transfer was done afterward. Should the release warn, or wait for a
   ruling?
5. **A restore silently undoes a withdrawal.** Back up, withdraw a lot and restore, and a batch with
   that lot is released. Also, the README says to keep a copy of a damaged journal, and doing that
   with its backup command overwrites the day's good backup.
6. **A mistyped user id can leave no real supervisor.** `appoint 10001`, which is nobody, and then
   `dismiss` of oneself are both accepted. Nobody can release a batch until that user is created.

### What's called proved
In a scratch copy, each of these slips passed `stet prove`, and was caught by the tests. README.md now
says that those jobs are only tested.
- A new `cancel` is refused unless it's a supervisor's. The claim only covers replaying one.
- A receipt is worked out from the kitchen before its step, so scanning WINE says "Go ahead".
- Reading the journal skips every withdrawal.

## 2027-01-09, second review, at 9800626

Two more bugs. Neither loses a record, or puts a wrong lot or status in a trace. The code hasn't changed
since the review above, so its bugs and questions still stand.

### What was tried
- Older journals: 600 random ones, written by the builds at five earlier tickets, with restarts and with
  names that are now refused. Today's build printed the same reports, in 27,694 comparisons.
- The lines that explain a trace: 2,000 random histories with many cancels and late steps, against a
  model written for this review. "In doubt" lines agreed, and the doubts in traces and `holds` accounted
  for every possible lot. "Entered late" only differed as in bug 2.
- A shared folder: the README's modes, other umasks, a colleague's files and a read-only copy. The cook
  was user 0 with no capabilities, in the files' group, so that modes counted.
- A station on a terminal: CR, CRLF, Ctrl-C, SIGTERM, a hang-up and control characters. Its input closed
  or cut short, and its folder replaced or its link moved while it ran.
- Every Unicode character but NUL in a lot's name: each was refused, or read back unchanged. Odd paths,
  names that look like options, and the README's example on a release build.
- A station fed 120 lines at once on five years of records. Other cooks' scans still took under a second.
- Not tried: a real power cut, several real users, or the default folder.

### Bugs

**1. If one of the two files is lost, the README's restore locks every cook out.**

```sh
umask 022; export KETTLE_JOURNAL=books
mkdir -m 2770 books; (umask 007; kettle init)      # shared, as the README says
kettle add-kettle K1; kettle start A K1
flock --shared books cp -rT books backup           # from the README
rm books/seal                                      # damage
flock books cp -rT backup books                    # from the README
chown -R 1001 books                                # as if a colleague had done all that
setpriv --bounding-set=-all --inh-caps=-all kettle scan A CHILLI      # a cook in the group
```

- *Right:* the scan is saved with a receipt, as it is before the damage, and as it is after a restore
  over files that are still there. The README says that damage stops commands "until both files are
  restored".
- *Seen:* the restore exits with 0, but `seal` now has mode 640, where it had 660. The scan exits with 3:
  `"books/seal": access is denied: this may not have been saved`. Its step is saved all the same, and
  stays open, since the cook's `confirm`, `unsure` and every other write are denied too. Cooks are also
  locked out if `journal` was the lost file. Whoever restored it sees nothing wrong, since their own
  commands work. It lasts until someone runs `chmod g+w`, which the README doesn't mention.

**2. A late step into a cancelled batch vanishes from later jars' "Entered late" once it's ruled out.**

```sh
kettle add-kettle K1; kettle start X K1; kettle cancel X --reason mistyped
kettle start B K1; kettle finish B; kettle fill B J1; kettle release B
kettle late pour X WINE --before 2 --reason paper      # step 5, and B is now RECALL
kettle rule-out 5 --reason misread
kettle trace jar J1
```

- *Right:* "Entered late" has `step 5 (late, before step 2): pour lot WINE into batch X: ruled out`.
  NOTES.md says that it has "the late steps on its way, even those that are ruled out", unless one is
  cut off, and nothing cleaned K1. The line is there if X is finished instead of cancelled. NOTES.md's
  exception for a cancelled batch is only about doubts.
- *Seen:* "released" and "It has no recorded ingredients.", with no "Entered late". So the jar's trace
  shows an auditor no sign of the entry that had it recalled. `trace lot WINE` still lists the step.
  The model test at src/reports.tests:71 expects this answer too.

### For the owner to decide
None of these breaks a rule in README.md or NOTES.md. All were seen, and each could hurt.

1. **A fill from the wrong batch can't be put right.** J1 is filled from B, which has WINE, but the cook
   types `fill A J1`. `fill B J1` is then refused, and no ruling or late step applies. J1 is released
   with A, and `holds` never lists it. Should a supervisor be able to correct a fill?
2. **A discard after a release hides every later recall.** Release A with its jars, and later discard it
   because its leftover was thrown away. When its lot is withdrawn, `holds` lists no batch or jar, and
   traces say "discarded" and not RECALL. It can't be undone. Should discarding a released batch warn
   that it covers the jars too?
3. **The README's way to enter a pour whose time isn't known doesn't work for a transfer.** WINE goes
   into A, and then B is split into C. A transfer from A into B, entered `--unsure` before both and
   again after both, leaves C with no WINE, and C is released. It has WINE if the transfer came in
   between. `late transfer --help` offers `--unsure` for "or not then". Should the README warn of this?
4. **A batch that was cooked wholly on paper can't pass on its residue.** P, with WINE, is cooked in K1
   in an outage, and B is started there in the journal before P is entered. P can then only go after B,
   `late transfer P B` is refused, and B is released. A `late pour --unsure` of each of P's lots into B
   does work. Should the README say so, or should a start be allowed late?
5. **`rule-in` on a cleaning that was done later clears the batches in between.** K1 has WINE, its
   cleaning is left unsure, and B is cooked there. The cook cleans K1 after B, and a supervisor rules the
   old step in. B can then be released. The README warns of this, but the receipt doesn't. Nor does the
   receipt of a `rule-in` or a `withdraw` that makes a released batch RECALL say so. Should they end with
   "Status changed", as a late step's does?
6. **A station can't take a GS1 barcode that has a separator (byte 0x1D),** as many with a lot number do.
   It says "that isn't a lot's code, so scan it again" every time. Also, input that's cut short in
   `OKRA-7` ends in `OK`, which confirms the pour before it. Do the kitchen's scanners send either?
