// The state of the kitchen, and what's always true of it. The rules that change it are in the
// parts.
part kitchen/admit  // what's asked of just a new record
part kitchen/apply  // what any record does, which hands it to one of the next four
part kitchen/batches
part kitchen/work
part kitchen/late_steps
part kitchen/lists
part kitchen/name_checks
part kitchen/promises  // what `apply` claims
part kitchen/specs     // the terms that claims use

import ./names { Noun }
import ./records { Event, Label, LateEntry, Record, StepNumber, User, Work }
import ./refusals { Refusal }
import ./report_rules { is_held }
import ./requests { Pour, Request }
import ./steps { Certainty, Kind, Outcome, Place, Step }
import ./tracing

pub type Stage = cooking | finished | released | discarded | discarded_after_release | cancelled
pub data Batch { kettle: Text, stage: Stage }

pub type Kitchen {
  pub readonly steps: List<Step> = [],  // as they were saved, so an index is a step's number less 1
  pub readonly order: List<Size> = [],  // their indexes in the kitchen's order, which traces go by
  pub readonly supervisors: Set<User> = Set(),
  pub readonly batches: Map<Text, Batch> = Map(),
  pub readonly jars: Map<Text, Text> = Map(),  // the batch that each was filled from
  pub readonly approved: Map<Text, Text> = Map(),  // each lot's certificate
  withdrawn: Set<Text> = Set(),  // every lot that has ever been taken off the approval list
  kettles: Map<Text, Text?> = Map(),  // the batch that's cooking in each
  open: Map<Size, User> = Map(),  // the cook of each open step, by its index in `steps`
  boot: Text = "",
}
  // Every step has just one place in the kitchen's order.
  claim every index in @order { index < @steps.size }
  claim every index in 0..@steps.size { @order.has(index) }
  claim every at in 0..@order.size, later in at + 1..@order.size { @order[at] != @order[later] }
  claim every step in @steps {
    if step.kind is :cleaning | :start { step.from is :kettle(_) }
  }
  claim every step in @steps {
    if step.kind == :cleaning { step.into == step.from }
  }
  claim every step in @steps {
    if step.into is :batch(name) { @batches.has(name) }
  }
  claim every index, _ in @open { index < @steps.size and @steps[index].outcome == :open }
  claim every index, step in @steps {
    if step.outcome == :open { @open.has(index) }
  }
  // Nothing is taken from a place while a step into it is open.
  claim every at in 0..@order.size, later in at + 1..@order.size {
    if @open.has(@order[at]) { @steps[@order[later]].from != @steps[@order[at]].into }
  }
  // Nor is anything added to a place while a step out of it is open.
  claim every at in 0..@order.size, later in at + 1..@order.size {
    if @open.has(@order[at]) { @steps[@order[later]].into != @steps[@order[at]].from }
  }
  // A kettle has just one batch at a time, so whatever passes between two goes by way of a residue.
  claim every name, batch in @batches {
    if batch.stage == :cooking {
      @kettles.get(batch.kettle) is some(some(cooking)) and cooking == name
    }
  }
  // **A cancelled batch never gets a jar,** and nor does one that's still cooking.
  claim every _, name in @jars {
    @batches.get(name) is some(batch) and batch.stage is not :cooking | :cancelled
  }
  // **A jar keeps its batch for good,** so it can always be traced, and its name is never reused.
  claim every method {
    every jar, batch in old @jars { @jars.get(jar) == batch }
  }
  // A batch is never forgotten or moved to another kettle, and only changes stage in these ways.
  claim every method {
    every name, was in old @batches {
      @batches.get(name) is some(now) and now.kettle == was.kettle and match was.stage {
        :cooking => now.stage is :cooking | :finished | :cancelled
        :finished => now.stage is :finished | :released | :discarded
        // **A release is never forgotten,** even once the batch is discarded.
        :released => now.stage is :released | :discarded_after_release
        // These are final. So **a cancelled batch is never released,** before its cancel or after.
        :discarded | :discarded_after_release | :cancelled => now.stage == was.stage
      }
    }
  }

pub fn Kitchen.new() -> Kitchen { Kitchen {} }

// Returns the lots that may be in a batch and aren't on the approval list.
pub fn Kitchen.unapproved_in(self, batch: Str) -> List<Text> {
  claim every lot: Text {
    result.has(lot) == (may_hold(@timeline(), :batch(batch), :lot(lot)) and not @approved.has(lot))
  }

  tracing.lots_in(@steps, @order, :possible, batch).filter(lot => not @approved.has(lot))
}

// Follows all the unapproved lots at once, to find every batch that's held or has to be recalled.
pub fn Kitchen.trace_unapproved(self) -> tracing.Trace {
  claim every batch: Text, lot: Text {
    if may_hold(@timeline(), :batch(batch), :lot(lot)) and not @approved.has(lot) {
      result.places.has(:batch(batch))
    }
  } by {
    tracing.leaves_by_a_step(@timeline(), :lot(lot), :batch(batch))
  }

  claim every kettle: Text, lot: Text {
    if may_hold(@timeline(), :kettle(kettle), :lot(lot)) and not @approved.has(lot) {
      result.places.has(:kettle(kettle))
    }
  } by {
    tracing.leaves_by_a_step(@timeline(), :lot(lot), :kettle(kettle))
  }

  // It raises no false alarm.
  claim every place in result.places {
    any lot: Text {
      may_hold(@timeline(), place, :lot(lot)) and not @approved.has(lot)
    }
  }

  tracing.downstream(@steps, @order, :possible, @unapproved_lots())
}

// Returns the lots that were ever scanned or entered late, and aren't on the approval list.
pub fn Kitchen.unapproved_lots(self) -> Set<Place> {
  claim every place in result { place is :lot(lot) and not @approved.has(lot) }
  claim every step in @steps {
    if step.from is :lot(lot) and not @approved.has(lot) { result.has(step.from) }
  }

  var lots = Set<Place>()
  for at, step in @steps {
    invariant every i in 0..at {
      if @steps[i].from is :lot(lot) and not @approved.has(lot) { lots.has(@steps[i].from) }
    }

    if step.from is :lot(lot) and not @approved.has(lot) { lots.add(step.from) }
  }

  lots
}
