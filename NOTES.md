# Notes

## Open questions about the spec
- **When does a lot have to be on the approval list?** We judge by the list as it is now. So a lot
  that's approved after it was poured lets its batches go, and withdrawing a lot marks the batches
  that were already released for recall. Approvals don't expire by themselves.
- **May a batch be released while a pour is in doubt?** Yes, if every lot that may be in it is
  approved. The doubt stays in its trace, and on the supervisor's list.
- **Does an ordinary cleaning clear every kind of residue?** We take any confirmed cleaning to break
  the chain. The journal doesn't know which residues call for a ritual cleansing (sertu).
- **Who is a supervisor?** A Linux user whom another supervisor has appointed. Cooks have to be able
  to write the journal's files, so this stops mistakes, and not forgery.

## Rules that must always hold
1. A lot that may have entered a batch appears in every downstream trace until a supervisor rules it
   out.
2. No batch is released with an unapproved possible ingredient.
3. An unconfirmed cleaning never breaks the chain between batches.
4. A lot is only called definite if someone vouched for every step of its way.
5. Once a cook has been told to pour, no crash or power cut makes the journal forget it.
6. A damaged journal is never taken for a shorter one.
