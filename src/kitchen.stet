// The state of the kitchen, and the rules for what may be recorded next.
part kitchen/apply
part kitchen/batches
part kitchen/work
part kitchen/late_steps
part kitchen/lists
part kitchen/name_checks
part kitchen/promises
part kitchen/specs

import ./names { Noun }
import ./records { Event, Label, LateEntry, Record, StepNumber, User, Work }
import ./refusals { Refusal }
import ./report_rules { is_held }
import ./steps { Certainty, Kind, Outcome, Place, Step }
import ./tracing

pub type Stage = cooking | finished | released | discarded | discarded_after_release | cancelled
pub data Batch { kettle: Text, stage: Stage }

pub type Kitchen {
  pub readonly steps: List<Step> = [],  // as they were saved, so an index is a step's number less 1
  pub readonly order: List<Size> = [],  // their indexes in the kitchen's order, which traces go by
  pub readonly supervisors: Set<User> = Set(),
  pub readonly batches: Map<Text, Batch> = Map(),
  pub readonly jars: Map<Text, Text> = Map(),  // the batch that each was filled from
  pub readonly approved: Map<Text, Text> = Map(),  // each lot's certificate
  withdrawn: Set<Text> = Set(),  // every lot that has ever been taken off the approval list
  kettles: Map<Text, Text?> = Map(),  // the batch that's cooking in each
  open: Map<Size, User> = Map(),  // the cook of each open step, by its index in `steps`
  boot: Text = "",
}
  // Every step has just one place in the kitchen's order.
  claim every index in @order { index < @steps.size }
  claim every index in 0..@steps.size { @order.has(index) }
  claim every at in 0..@order.size, later in at + 1..@order.size { @order[at] != @order[later] }
  claim every step in @steps {
    if step.kind is :cleaning | :start { step.from is :kettle(_) }
  }
  claim every step in @steps {
    if step.kind == :cleaning { step.into == step.from }
  }
  claim every step in @steps {
    if step.into is :batch(name) { @batches.has(name) }
  }
  claim every index, _ in @open { index < @steps.size and @steps[index].outcome == :open }
  claim every index, step in @steps {
    if step.outcome == :open { @open.has(index) }
  }
  // Nothing is taken from a place while a step into it is open.
  claim every at in 0..@order.size, later in at + 1..@order.size {
    if @open.has(@order[at]) { @steps[@order[later]].from != @steps[@order[at]].into }
  }
  // Nor is anything added to a place while a step out of it is open.
  claim every at in 0..@order.size, later in at + 1..@order.size {
    if @open.has(@order[at]) { @steps[@order[later]].into != @steps[@order[at]].from }
  }
  // A kettle has just one batch at a time, so whatever passes between two goes by way of a residue.
  claim every name, batch in @batches {
    if batch.stage == :cooking {
      @kettles.get(batch.kettle) is some(some(cooking)) and cooking == name
    }
  }
  // **A cancelled batch never gets a jar,** and nor does one that's still cooking.
  claim every _, name in @jars {
    @batches.get(name) is some(batch) and batch.stage is not :cooking | :cancelled
  }
  // **A jar keeps its batch for good,** so it can always be traced, and its name is never reused.
  claim every method {
    every jar, batch in old @jars { @jars.get(jar) == batch }
  }
  // A batch is never forgotten or moved to another kettle, and only changes stage in these ways.
  claim every method {
    every name, was in old @batches {
      @batches.get(name) is some(now) and now.kettle == was.kettle and match was.stage {
        :cooking => now.stage is :cooking | :finished | :cancelled
        :finished => now.stage is :finished | :released | :discarded
        // **A release is never forgotten,** even once the batch is discarded.
        :released => now.stage is :released | :discarded_after_release
        // These are final. So **a cancelled batch is never released,** before its cancel or after.
        :discarded | :discarded_after_release | :cancelled => now.stage == was.stage
      }
    }
  }

pub fn Kitchen.new() -> Kitchen { Kitchen {} }

// Applies a new record, or fails with the reason that it isn't allowed. `jars_destroyed` is the
// user's word that a discard is meant to cover jars that were released.
//
// `apply` doesn't judge a release, or what was cooking at a
// late step's place. Those take a pass over every step, which is too slow to repeat for each one in
// a journal that's being read. It also accepts what older journals have: a name with a hidden
// character, a start that's ruled out, which means that its kettle was clean, a discard of jars
// that were released, and a cook's cancel of a batch that something had gone into.
pub fn Kitchen.admit(edit self, record: Record, jars_destroyed: Bool = false) {
  // **No batch is released with an unapproved possible ingredient.**
  claim if succeeds and record.event is :release(batch) {
    every lot: Text {
      if may_hold(@timeline(), :batch(batch), :lot(lot)) { @approved.has(lot) }
    }
  }

  // A supervisor can always release a finished batch whose possible lots are all approved.
  claim if record.event is :release(batch)
      and (old @supervisors).has(record.user)
      and (old @batches).get(batch)?.stage == :finished
      and (old self).unapproved_in(batch).is_empty() {
    succeeds
  }

  // Nothing else releases a batch.
  claim every name, batch in @batches {
    if batch.stage == :released and (old @batches).get(name)?.stage != :released {
      succeeds and record.event is :release(released) and released == name
    }
  }

  // **Only a supervisor can take a batch off the holds once something has gone into it.**
  claim every name: Text {
    if is_held(old self, name) and was_added_to(old @steps, name) and not is_held(self, name) {
      (old @supervisors).has(record.user)
    }
  }

  // Nor can a cook cancel such a batch while it isn't held.
  claim if succeeds and record.event is :cancel(name, _) and was_added_to(old @steps, name) {
    (old @supervisors).has(record.user)
  }

  // Any other cancel of a batch that's cooking is accepted, unless it has to wait for an open step.
  claim if record.event is :cancel(name, _)
      and (old @batches).get(name) is some(batch)
      and batch.stage == :cooking
      and is_independent(ending(:cancel, name, batch), old @steps, old @open)
      and ((old @supervisors).has(record.user) or not was_added_to(old @steps, name)) {
    succeeds
  }

  // **A jar that was released stays open to recall, until someone says that it was destroyed.**
  claim every _, name in old @jars {
    if (old @batches).get(name)?.stage == :released and not jars_destroyed {
      @batches.get(name)?.stage == :released
    }
  }

  // A supervisor needn't say that of any other batch.
  claim if record.event is :discard(batch, _) and (old @supervisors).has(record.user) {
    succeeds == match (old @batches).get(batch)?.stage {
      some(:finished) => true
      some(:released) => jars_destroyed or every _, from in old @jars { from != batch }
      else => false
    }
  }

  // **A residue only leaves a kettle when someone vouches that it was cleaned or was clean, or
  // rules out a step that brought it.** The same goes for what's in a batch.
  claim every source: Place, place: Place {
    if may_hold(old @timeline(), place, source) and not may_hold(@timeline(), place, source) {
      accounts_for(record.event, old self, source)
    }
  } by {
    if not accounts_for(record.event, old self, source) {
      if succeeds and record.event is :late(entry) {
        at = place_of(old self, entry.before)
        tracing.insertion_loses_nothing(
          old @timeline(),
          at,
          as_if_on_time(old self, entry)[at],
          source,
          place,
        )
      } else if @steps.size == old @steps.size {
        prove @order == old @order
        prove every at in 0..@order.size {
          if may_hold((old @timeline())[..at], (old @timeline())[at].from, source) {
            kind_met(old self, @order[at] + 1, source) == (old @timeline())[at].kind
          }
        }

        tracing.only_lost_where_met(old @timeline(), @timeline(), source, place)
      }
    }
  }

  // A late step is only accepted at a place where it could have been done.
  claim if succeeds and record.event is :late(entry) {
    was_possible(entry.work, steps_before(old self, entry.before))
  }

  // No record brings in a name that has a hidden character.
  claim every noun: Noun, name: Text {
    if looks_like_another(name) and has_name(self, noun, name) { has_name(old self, noun, name) }
  }

  // A new record does just what it will do when it's replayed, so `apply`'s claims hold here too.
  claim if succeeds { identical(self, replayed(old self, record)) }

  @check_names(record.event)
  if record.event is :release(batch) {
    @check_not_cancelled(batch)  // It isn't held, whatever may be in it.
    lots = @unapproved_in(batch)
    if not lots.is_empty() { fail Refusal.held(batch, lots) }
  }

  if record.event is :rule_out(number, _) and @steps.get(number - 1)?.kind == :start {
    fail Refusal.is_a_start(number)
  }

  if record.event is :late(entry) {
    @check_supervisor(record.user)
    @check_was_possible(entry)
  }

  if record.event is :cancel(batch, _) and not @supervisors.has(record.user) {
    @check_cooking(batch)
    @check_nothing_added(batch)
  }

  if record.event is :discard(batch, _) and not jars_destroyed {
    @check_supervisor(record.user)
    @check_no_released_jars(batch)
  }

  @apply(record)
}

// Returns the lots that may be in a batch and aren't on the approval list.
pub fn Kitchen.unapproved_in(self, batch: Str) -> List<Text> {
  claim every lot: Text {
    result.has(lot) == (may_hold(@timeline(), :batch(batch), :lot(lot)) and not @approved.has(lot))
  }

  tracing.lots_in(@steps, @order, :possible, batch).filter(lot => not @approved.has(lot))
}

// Follows all the unapproved lots at once, to find every batch that's held or has to be recalled.
pub fn Kitchen.trace_unapproved(self) -> tracing.Trace {
  claim every batch: Text, lot: Text {
    if may_hold(@timeline(), :batch(batch), :lot(lot)) and not @approved.has(lot) {
      result.places.has(:batch(batch))
    }
  } by {
    tracing.leaves_by_a_step(@timeline(), :lot(lot), :batch(batch))
  }

  claim every kettle: Text, lot: Text {
    if may_hold(@timeline(), :kettle(kettle), :lot(lot)) and not @approved.has(lot) {
      result.places.has(:kettle(kettle))
    }
  } by {
    tracing.leaves_by_a_step(@timeline(), :lot(lot), :kettle(kettle))
  }

  // It raises no false alarm.
  claim every place in result.places {
    any lot: Text {
      may_hold(@timeline(), place, :lot(lot)) and not @approved.has(lot)
    }
  }

  tracing.downstream(@steps, @order, :possible, @unapproved_lots())
}

// Returns the lots that were ever scanned or entered late, and aren't on the approval list.
pub fn Kitchen.unapproved_lots(self) -> Set<Place> {
  claim every place in result { place is :lot(lot) and not @approved.has(lot) }
  claim every step in @steps {
    if step.from is :lot(lot) and not @approved.has(lot) { result.has(step.from) }
  }

  var lots = Set<Place>()
  for at, step in @steps {
    invariant every i in 0..at {
      if @steps[i].from is :lot(lot) and not @approved.has(lot) { lots.has(@steps[i].from) }
    }

    if step.from is :lot(lot) and not @approved.has(lot) { lots.add(step.from) }
  }

  lots
}

fn Kitchen.check_nothing_added(self, batch: Str) {
  place = Place.batch(batch)
  if @steps.any(step => step.into == place and step.may_add()) { fail Refusal.was_added_to(batch) }
}

fn Kitchen.check_no_released_jars(self, batch: Str) {
  if @batches.get(batch)?.stage == :released and @jars.any((_, from) => from == batch) {
    fail Refusal.jars_released(batch)
  }
}
