# Notes

## Open questions about the spec
None.

## Rules that must always hold
1. A lot that may have entered a batch appears in every downstream trace until a supervisor rules it
   out.
2. No batch is released with an unapproved possible ingredient.
3. An unconfirmed cleaning never breaks the chain between batches.
4. A lot is only called definite if someone vouched for every step of its way.
5. Once a cook has been told to pour, no crash or power cut makes the journal forget it.
6. A damaged journal is never taken for a shorter one.
7. A jar keeps the batch that it was filled from, even once that's discarded.
8. Only a supervisor's approval or withdrawal of a lot changes the approval list.
9. A residue only leaves a kettle when someone vouches that it was cleaned or was clean, or rules out
   a step that brought it.
10. No cook is told to go ahead into a batch that may hold an unapproved lot.
11. Every journal written so far opens, and gives the same reports, but that a batch that was released
    and then discarded is "discarded after release", and a withdrawn lot can always be traced.
12. A step entered late leaves every batch, jar and kettle with just the definite and possible lots that
    it would have had if the step had been saved at its place.
13. A step's number never changes, and always means the same step.
14. A cancelled batch never gets a jar, and is never released.
15. A cancel erases nothing: `history` keeps the start, and every step keeps its number.
16. README.md's backup and restore, run as shown, bring back a journal that every cook can use, or fail
    and say so.
17. A jar that was released stays open to recall, until a supervisor says that it was destroyed.
18. Only a supervisor can take a batch off the holds once something has gone into it.

## Other rules that a user would notice
- Approval goes by the list as it is now. So a lot that's approved after it was poured lets its batches
  go, and withdrawing a lot marks those already released for recall. Approvals don't expire.
- A batch with doubts may be released if every lot that may be in it is approved. The doubts stay in
  its trace, and on the supervisor's list.
- Any confirmed cleaning breaks the chain, even for a residue that calls for a ritual cleansing (sertu).
- A supervisor is a Linux user whom another supervisor has appointed. Cooks have to be able to write
  the journal's files, so this stops mistakes, and not forgery.
- The journal can't tell if its end is lost while its seal is out of date. As after a restored backup,
  people have to enter the missing records again.
- A step is open from when it's saved until it's confirmed, marked unsure, or the machine restarts.
  After that only a supervisor can settle it. A killed command leaves its step open.
- Only the user who saved a step can confirm it. They or a supervisor can mark it unsure.
- While a step is open, any step whose order against it would matter is refused: taking from,
  finishing or cancelling a batch that's being added to, adding to one that's being taken from, or
  using a kettle that's being cleaned. Several pours into one batch may be open at once. A late step is
  only held up by an open step that comes before its place.
- Nothing is taken to be poured unless it's scanned or entered late, and only a late step can add to a
  finished or cancelled batch.
- A late step is refused if, at its place, its receiving batch wasn't cooking, its source hadn't been
  started or had been cancelled, or its kettle had a batch cooking. A cancelled batch counts as cooking
  until its cancel, so a late step may go before that. No release or discard stops a late step, even
  one before its place, and nor does a kettle that was only declared afterward.
- A late step is named as `step 10 (late, before step 4)` everywhere, even in a refusal. `history` shows
  the state that it was entered with, and a trace shows its present one.
- A late step's receipt has no "Go ahead" or STOP. Its "Status changed" never has a discarded or
  cancelled batch, or one that was already held and only gained another lot.
- A trace's "Entered late" has the late steps on its way, even those that are ruled out. A jar's or a
  batch's leaves out one that's cut off from it, as by a later cleaning that someone vouched for. A
  cancelled batch whose pours and transfers are all ruled out leaves no mark on the next batch, even
  under "Entered late".
- A receipt's "In doubt" lines come last, in the kitchen's order, and leave out a transfer that's been
  ruled on. A late step's receipt has them all, whether they're before its place or after it. Saving a
  transfer again, or entering it late, doesn't settle the old one, so its line stays until a supervisor
  does.
- What goes into a batch after a split doesn't reach the part that was split off.
- A step or a fill that gets a STOP is saved like any other, and the exit code is 0. The line lists
  the batch's unapproved lots, sorted.
- A residue is only ever possible, never definite. A new kettle counts as clean.
- A supervisor can rule on any step but an open one, a finish or a cancel, even if it was confirmed. A
  start takes `was-clean` in place of `rule-out`. The latest ruling stands, and a released batch that
  it taints is shown as RECALL.
- In an older journal, a start that was ruled out means that its kettle was clean. Reports and
  `history` show it just as they show a `was-clean`.
- A batch has to be finished before it's put in jars, released or discarded, and then takes nothing
  more in. Its leftovers can be reused, even while it's held, until it's discarded.
- Discarding a batch takes it off the holds, and clears nothing that it passed on. `--jars-destroyed`
  is accepted for any batch, and isn't saved. One that's "discarded after release", with jars or
  without, is a discarded batch in every other way.
- A cook can cancel a batch that's only held for its kettle's residue, or was only transferred from. If
  a pour or a transfer into it is still open, they're told that it takes a supervisor, and not to wait.
  A cook's cancel that's already saved stands, whatever is in its batch.
- A cancel is no cleaning. The kettle keeps its residue, and the cancelled batch's trace and the lot's
  still show that the residue may have got into it. A `was-clean` on its start still counts.
- The next batch's doubts only name a cancelled batch if a pour or a transfer into it isn't ruled out,
  or if sauce came from it by a transfer. That goes by the rulings and late steps as they stand now.
- `holds` still lists a cancelled batch's kettle if that may hold an unapproved lot, and its steps that
  are in doubt.
- Names are compared exactly, including case. Those of batches and jars are never reused.
- A name with a hidden character is refused before any other rule is tried. U+200E and U+200F make a
  wrong command line, as other marks of direction do. The journal has a lot's name once it's been
  scanned or approved, even if that was ruled out or withdrawn. Such an old name and the plain one
  are still two lots.
- Any lot whose name the journal has can be traced, even if it's in no batch. Any other is refused.
- A byte-order mark at the very start of a station's input is dropped, and is no part of a name.
- Approving a lot again replaces its certificate. The last supervisor can't be dismissed.
- At a station, a pour that gets no OK before the next line or the end of input is marked unsure. A
  line that's refused doesn't stop the station, which exits with 1 at the end. If a restored backup
  doesn't have the pour that's waiting, the next line is refused. A lot named OK, in any case,
  has to be entered by `scan`.
- A command that's killed or meets a failing disk may or may not leave its record, and a power cut can
  change which. While the last record could still be lost, every report counts it and ends with a
  warning, until the next command that writes.
- Times are in UTC, and are only shown. What counts is the kitchen's order, which is the order of
  saving, with each late step just before the step that it names.
