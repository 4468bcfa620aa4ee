# Notes

## Rules that must always hold
1. A lot that may have entered a batch appears in every downstream trace until a supervisor rules it
   out. A residue only leaves a kettle when someone vouches that it was cleaned or was clean, or rules
   out a step that brought it, so an unconfirmed cleaning never breaks the chain between batches.
2. A lot is only called definite if someone vouched for every step of its way.
3. No batch is released with an unapproved possible ingredient, and no cook is told to go ahead into one.
4. Only a supervisor's approval or withdrawal of a lot changes the approval list.
5. Only a supervisor can take a batch off the holds once something has gone into it.
6. A jar keeps the batch that it was filled from, even once that's discarded. If it was released, it
   stays open to recall until a supervisor says that it was destroyed.
7. A cancelled batch never gets a jar, and is never released.
8. No step is erased, even by a cancel, and its number always means the same step.
9. A step entered late leaves every batch, jar and kettle with just the definite and possible lots that
   it would have had if the step had been saved at its place.
10. Once a cook has been told to pour, no crash or power cut makes the journal forget it.
11. A damaged journal is never taken for a shorter one.
12. Every journal written so far opens, and gives the reports that it gives today.
13. README.md's backup and restore, run as shown, bring back a journal that every cook can use, or fail
    and say so.

## Other rules that a user would notice

### Approvals and releases
- Approval goes by the list as it is now, so a lot that's approved after it was poured lets its batches
  go. Approvals don't expire, and approving a lot again replaces its certificate.
- Doubts don't stop a release. They stay in the batch's trace, and in `holds`.
- A batch has to be finished before it's put in jars, released or discarded, and then only a late step
  can add to it. Its leftovers can be reused, even while it's held, until it's discarded.
- A discard clears nothing that its batch passed on. `--jars-destroyed` is accepted for any batch, and
  isn't saved. One that had been released, with jars or without, is "discarded after release", and is a
  discarded batch in every other way.

### Steps and rulings
- Traces, holds, releases and STOP go by the *kitchen's order*. That's the order of saving, with each late
  step just before the step that it names. `history` keeps the order of saving. Times are in UTC, and
  are only shown.
- What goes into a batch after a split doesn't reach the part that was split off.
- A new kettle counts as clean. Any confirmed cleaning removes a residue, even one that calls for a
  ritual cleansing (sertu).
- A killed command leaves its step open. The step's cook or a supervisor can mark it unsure.
- While a step is open, any step whose order against it would matter is refused: taking from,
  finishing or cancelling a batch that's being added to, adding to one that's being taken from, or
  using a kettle that's being cleaned. Several pours into one batch may be open at once.
- A supervisor can rule on any step but an open one, a finish or a cancel, even if it was confirmed. The
  latest ruling stands.
- A start can't be ruled out. It takes `was-clean`, which `rule-in` undoes. In an older journal, a start
  that was ruled out counts as a `was-clean`, and is shown as one.
- A step or a fill that gets a STOP is saved like any other, and the exit code is 0. The line lists just
  the batch's unapproved lots, sorted.
- A receipt's "In doubt" lines come last, in the kitchen's order. A late step's receipt has them all,
  whether they're before its place or after it. Saving a transfer again, or entering it late, doesn't
  settle the old one, so its line stays until a supervisor rules on it.

### Late steps
- A late step may name another late one. Those that name the same step keep the order they're typed in.
- It's refused if, at its place, its receiving batch wasn't cooking, its source hadn't been started or had
  been cancelled, or its kettle had a batch cooking. A cancelled batch counts as cooking until its
  cancel. No release or discard stops a late step, and nor does a kettle that was only declared
  afterward. An open step only holds it up if that comes before its place.
- It's named as `step 10 (late, before step 4)` everywhere, even in a refusal. `history` shows the state
  that it was entered with, and a trace shows its present one.
- Its receipt has no "Go ahead" or STOP. "Status changed" never has a discarded or cancelled batch, or
  one that was already held and only gained another lot.
- A trace lists the late steps on its way under "Entered late", even those that are ruled out. A jar's or
  a batch's leaves out one that's cut off from it, as by a later cleaning that someone vouched for.

### Cancels
- A cancelled batch can still be traced, as "cancelled". Only a late step can use it, though its earlier
  steps can still be confirmed or ruled on, and a `was-clean` on its start still counts.
- `holds` doesn't list it, but does list its kettle if that may hold an unapproved lot, and its steps that
  are in doubt. Its own trace and a lot's still show a residue that may have got into it.
- A cook who cancels a batch with a pour or a transfer into it still open is told that it takes a
  supervisor, and not to wait. A cook's cancel that's already saved stands, whatever is in its batch.
- A cancelled batch leaves no mark on its kettle's next one, in the doubts or under "Entered late", unless
  a pour or a transfer into it isn't ruled out, or sauce came from it by a transfer. That goes by the
  rulings and late steps as they stand now.

### Names
- Names are compared exactly, including case. Those of batches and jars are never reused.
- A name with a hidden character is refused before any other rule is tried, even if it's only looked up,
  unless the journal has it for that kind of thing. Such an old name and the plain one are two names.
  U+200E and U+200F make a wrong command line, as other marks of direction do.
- The journal has a lot's name once it's been scanned, entered late or approved, even if that was ruled out
  or withdrawn. Any such lot can be traced, even if it's in no batch, and any other is refused.

### The station
- A pour that gets no OK before the next line or the end of input is marked unsure. A lot named OK, in
  any case, has to be entered by `scan`. A byte-order mark at the very start of the input is dropped.
- A line that's refused doesn't stop the station, which exits with 1 at the end. If a restored backup
  doesn't have the pour that's waiting, the next line is refused.

### The journal
- Cooks have to be able to write its files, so the need for a supervisor stops mistakes, and not forgery.
- A command that's killed or meets a failing disk may or may not leave its record, and a power cut can
  change which. While the last record could still be lost, every report counts it and ends with a
  warning, until the next command that writes.
- It can't tell if its end is lost while its seal is out of date. As after a restore, people have to enter
  the missing records again.
