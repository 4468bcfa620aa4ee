// The state of the kitchen, and the rules for what may be recorded next.
part kitchen/batches
part kitchen/work
part kitchen/late_steps
part kitchen/lists
part kitchen/name_checks
part kitchen/specs

import ./names { Noun }
import ./records { Event, LateEntry, Record, StepNumber, User, Work }
import ./refusals { Refusal }
import ./report_rules { is_held }
import ./steps { Certainty, Kind, Outcome, Place, Step }
import ./tracing

// In the order that they come, though only a batch that's cooking can be cancelled.
pub type Stage = cooking | finished | released | discarded | discarded_after_release | cancelled
pub data Batch { kettle: Text, stage: Stage }

pub type Kitchen {
  pub readonly steps: List<Step> = [],  // as they were saved, so an index is a step's number less 1
  pub readonly order: List<Size> = [],  // their indexes in the kitchen's order, which traces go by
  pub readonly supervisors: Set<User> = Set(),
  pub readonly batches: Map<Text, Batch> = Map(),
  pub readonly jars: Map<Text, Text> = Map(),  // the batch that each was filled from
  pub readonly approved: Map<Text, Text> = Map(),  // each lot's certificate
  withdrawn: Set<Text> = Set(),  // every lot that has ever been taken off the approval list
  kettles: Map<Text, Text?> = Map(),  // the batch that's cooking in each
  open: Map<Size, User> = Map(),  // the cook of each open step, by its index in `steps`
  boot: Text = "",
}
  // Every step has just one place in the kitchen's order.
  claim every index in @order { index < @steps.size }
  claim every index in 0..@steps.size { @order.has(index) }
  claim every at in 0..@order.size, later in at + 1..@order.size { @order[at] != @order[later] }
  claim every step in @steps {
    if step.kind is :cleaning | :start { step.from is :kettle(_) }
  }
  claim every step in @steps {
    if step.kind == :cleaning { step.into == step.from }
  }
  claim every step in @steps {
    if step.into is :batch(name) { @batches.has(name) }
  }
  claim every index, _ in @open { index < @steps.size and @steps[index].outcome == :open }
  claim every index, step in @steps {
    if step.outcome == :open { @open.has(index) }
  }
  // Nothing is taken from a place while a step into it is open.
  claim every at in 0..@order.size, later in at + 1..@order.size {
    if @open.has(@order[at]) { @steps[@order[later]].from != @steps[@order[at]].into }
  }
  // Nor is anything added to a place while a step out of it is open.
  claim every at in 0..@order.size, later in at + 1..@order.size {
    if @open.has(@order[at]) { @steps[@order[later]].into != @steps[@order[at]].from }
  }
  // A kettle has just one batch at a time, so whatever passes between two goes by way of a residue.
  claim every name, batch in @batches {
    if batch.stage == :cooking {
      @kettles.get(batch.kettle) is some(some(cooking)) and cooking == name
    }
  }
  // **A cancelled batch never gets a jar,** and nor does one that's still cooking.
  claim every _, name in @jars {
    @batches.get(name) is some(batch) and batch.stage is not :cooking | :cancelled
  }
  // **A jar keeps its batch for good,** so it can always be traced, and its name is never reused.
  claim every method {
    every jar, batch in old @jars { @jars.get(jar) == batch }
  }
  // A batch is never forgotten, moved to another kettle or sent back to an earlier stage.
  claim every method {
    every name, was in old @batches {
      @batches.get(name) is some(now)
        and now.kettle == was.kettle
        and Int(now.stage) >= Int(was.stage)
    }
  }
  // **A release is never forgotten,** even once the batch is discarded.
  claim every method {
    every name, was in old @batches {
      if was.stage is :released | :discarded_after_release {
        @batches.get(name)?.stage is some(:released | :discarded_after_release)
      }
    }
  }
  // A discard is final.
  claim every method {
    every name, was in old @batches {
      if was.stage is :discarded | :discarded_after_release { @batches.get(name) == was }
    }
  }
  // **A cancelled batch is never released,** before its cancel or after it.
  claim every method {
    every name, was in old @batches {
      was.stage == :cooking
        or (was.stage == :cancelled) == (@batches.get(name)?.stage == :cancelled)
    }
  }

pub fn Kitchen.new() -> Kitchen { Kitchen {} }

// Applies a new record, or fails with the reason that it isn't allowed. `jars_destroyed` is the
// user's word that a discard is meant to cover jars that were released.
pub fn Kitchen.admit(edit self, record: Record, jars_destroyed: Bool = false) {
  // **No batch is released with an unapproved possible ingredient.**
  claim if succeeds and record.event is :release(batch) {
    every lot: Text {
      if may_hold(@timeline(), :batch(batch), :lot(lot)) { @approved.has(lot) }
    }
  }

  // A supervisor can always release a finished batch whose possible lots are all approved.
  claim if record.event is :release(batch)
      and (old @supervisors).has(record.user)
      and (old @batches).get(batch)?.stage == :finished
      and (old self).unapproved_in(batch).is_empty() {
    succeeds
  }

  // Nothing else releases a batch.
  claim every name, batch in @batches {
    if batch.stage == :released and (old @batches).get(name)?.stage != :released {
      succeeds and record.event is :release(released) and released == name
    }
  }

  // **Only a supervisor can take a batch off the holds once something has gone into it.**
  claim every name: Text {
    if is_held(old self, name) and was_added_to(old @steps, name) and not is_held(self, name) {
      (old @supervisors).has(record.user)
    }
  }

  // Nor can a cook cancel such a batch while it isn't held.
  claim if succeeds and record.event is :cancel(name, _) and was_added_to(old @steps, name) {
    (old @supervisors).has(record.user)
  }

  // Any other cancel of a batch that's cooking is accepted, unless it has to wait for an open step.
  claim if record.event is :cancel(name, _)
      and (old @batches).get(name) is some(batch)
      and batch.stage == :cooking
      and is_independent(ending(:cancel, name, batch), old @steps, old @open)
      and ((old @supervisors).has(record.user) or not was_added_to(old @steps, name)) {
    succeeds
  }

  // **A jar that was released stays open to recall, until someone says that it was destroyed.**
  claim every _, name in old @jars {
    if (old @batches).get(name)?.stage == :released and not jars_destroyed {
      @batches.get(name)?.stage == :released
    }
  }

  // A supervisor needn't say that of any other batch.
  claim if record.event is :discard(batch, _) and (old @supervisors).has(record.user) {
    succeeds == match (old @batches).get(batch)?.stage {
      some(:finished) => true
      some(:released) => jars_destroyed or every _, from in old @jars { from != batch }
      else => false
    }
  }

  // **A residue only leaves a kettle when someone vouches that it was cleaned or was clean, or
  // rules out a step that brought it.** The same goes for what's in a batch.
  claim every source: Place, place: Place {
    if may_hold(old @timeline(), place, source) and not may_hold(@timeline(), place, source) {
      accounts_for(record.event, old self, source)
    }
  } by {
    if not accounts_for(record.event, old self, source) {
      if succeeds and record.event is :late(entry) {
        at = place_of(old self, entry.before)
        tracing.insertion_loses_nothing(
          old @timeline(),
          at,
          as_if_on_time(old self, entry)[at],
          source,
          place,
        )
      } else if @steps.size == old @steps.size {
        prove @order == old @order
        prove every at in 0..@order.size {
          if may_hold((old @timeline())[..at], (old @timeline())[at].from, source) {
            kind_met(old self, @order[at] + 1, source) == (old @timeline())[at].kind
          }
        }

        tracing.only_lost_where_met(old @timeline(), @timeline(), source, place)
      }
    }
  }

  // A late step is only accepted at a place where it could have been done.
  claim if succeeds and record.event is :late(entry) {
    was_possible(entry.work, steps_before(old self, entry.before))
  }

  // No record brings in a name that has a hidden character.
  claim every noun: Noun, name: Text {
    if looks_like_another(name) and has_name(self, noun, name) { has_name(old self, noun, name) }
  }

  // A new record does just what it will do when it's replayed, so `apply`'s claims hold here too.
  claim if succeeds { identical(self, replayed(old self, record)) }

  @check_names(record.event)
  if record.event is :release(batch) {
    @check_not_cancelled(batch)  // It isn't held, whatever may be in it.
    lots = @unapproved_in(batch)
    if not lots.is_empty() { fail Refusal.held(batch, lots) }
  }

  if record.event is :rule_out(number, _) and @steps.get(number - 1)?.kind == :start {
    fail Refusal.is_a_start(number)
  }

  if record.event is :late(entry) {
    @check_supervisor(record.user)
    @check_was_possible(entry)
  }

  if record.event is :cancel(batch, _) and not @supervisors.has(record.user) {
    @check_cooking(batch)
    @check_nothing_added(batch)
  }

  if record.event is :discard(batch, _) and not jars_destroyed {
    @check_supervisor(record.user)
    @check_no_released_jars(batch)
  }

  @apply(record)
}

// Applies a record that may be an old one. It doesn't judge a release, or what was cooking at a
// late step's place. Those take a pass over every step, which is too slow to repeat for each one in
// a journal that's being read. It also accepts what older journals have: a name with a hidden
// character, a start that's ruled out, which means that its kettle was clean, a discard of jars
// that were released, and a cook's cancel of a batch that something had gone into.
pub fn Kitchen.apply(edit self, record: Record) {
  // **A possible ingredient stays until a supervisor rules it out.** The only other thing that
  // removes one is a cleaning that someone vouches for. A cook's only clears that kettle.
  claim every place: Place {
    is_kept(old @timeline(), @timeline(), place)
      or (step_ruled_on(record.event) is not none and (old @supervisors).has(record.user))
      or (is_sure_late_cleaning(record.event) and (old @supervisors).has(record.user))
      or (record.event is :confirm(number) and is_cleaning_of(old @steps, number, place))
  }

  // It's there as soon as it's scanned, and follows each transfer and each use of a kettle.
  claim if succeeds {
    match record.event {
      :pour(batch, lot) => may_hold(@timeline(), :batch(batch), :lot(lot))
      :transfer(from, into) => is_carried(old @timeline(), :batch(from), @timeline(), :batch(into))
      :finish(batch) | :cancel(batch, _) => (old @batches).get(batch) is some(cooked)
        and is_carried(old @timeline(), :batch(batch), @timeline(), :kettle(cooked.kettle))
      :start(batch, kettle) =>
        is_carried(old @timeline(), :kettle(kettle), @timeline(), :batch(batch))
      else => true
    }
  }

  // A pour, a transfer or a cleaning only counts as done once someone vouches for that very step.
  claim every i, step in @steps {
    if step.kind is :pour | :transfer | :cleaning and step.outcome is :confirmed | :ruled_in {
      (old @steps).get(i) == step
        or (record.event is :confirm(number) | :rule_in(number, _) and number == i + 1)
        or (record.event is :late(entry) and not entry.is_unsure and i == old @steps.size)
    }
  } by {
    cases i < old @steps.size
  }

  // A ruling on one step settles no other.
  claim every i, step in @steps {
    if step.outcome is :ruled_in | :ruled_out and (old @steps).get(i) != step {
      step_ruled_on(record.event) == i + 1 or (record.event is :late(_) and i == old @steps.size)
    }
  }

  // No step is ever dropped or rewritten. Only its outcome changes, by a restart or by a record
  // that names it, and then to just what that record says.
  claim @steps.size >= old @steps.size
  claim every i, step in old @steps {
    @steps[i] == Step {
      ..step,
      outcome: match record.event {
        :confirm(number) if succeeds and number == i + 1 => :confirmed
        :unsure(number) if succeeds and number == i + 1 => :unsure
        :rule_in(number, _) if succeeds and number == i + 1 => :ruled_in
        :rule_out(number, _) if succeeds and number == i + 1 => :ruled_out
        :was_clean(number, _) if succeeds and number == i + 1 => :ruled_out
        else => if step.outcome == :open and record.boot != old @boot {
          :interrupted
        } else {
          step.outcome
        }
      },
    }
  }

  // A kettle is only found clean at a start.
  claim if succeeds and record.event is :was_clean(number, _) {
    @steps.get(number - 1)?.kind == :start
  }

  // A finish or a cancel is never ruled on.
  claim if succeeds and step_ruled_on(record.event) is some(number) {
    @steps.get(number - 1)?.kind is some(:pour | :transfer | :cleaning | :start)
  }

  // Only a late step can still use a cancelled or a discarded batch.
  claim every name: Text {
    if succeeds and names_batch(record.event, name) {
      (old @batches).get(name)?.stage
        is not some(:cancelled | :discarded | :discarded_after_release)
    }
  }

  // A saved cancel of a batch that's cooking stands, whoever gave it, unless a step was open.
  claim if record.event is :cancel(name, _)
      and (old @batches).get(name) is some(batch)
      and batch.stage == :cooking
      and is_independent(ending(:cancel, name, batch), old @steps, old @open) {
    succeeds and @kettles.get(batch.kettle) is some(none)
  }

  // A record adds the one step that it describes, if any.
  claim if succeeds and step_of(record.event, @batches) is some(step) {
    @steps.size == old @steps.size + 1 and @steps.last() == step
  } else {
    @steps.size == old @steps.size
  }

  // A late step goes just before the step that it names, any other goes last, and none changes
  // places.
  claim if succeeds and record.event is :late(entry) {
    (old @order).get(place_of(old self, entry.before)) == entry.before - 1
      and @order == tracing.inserted(old @order, place_of(old self, entry.before), old @steps.size)
  } else if @steps.size > old @steps.size {
    @order == old @order + [old @steps.size]
  } else {
    @order == old @order
  }

  // **A late step leaves everything with just the definite and possible lots that it would have had
  // if the step had been saved at its place.**
  claim every certainty: Certainty, source: Place, place: Place {
    if succeeds and record.event is :late(entry) {
      tracing.reaches(@timeline(), certainty, source, place)
        == tracing.reaches(as_if_on_time(old self, entry), certainty, source, place)
    }
  } by {
    if succeeds and record.event is :late(entry) {
      tracing.same_effect(as_if_on_time(old self, entry), @timeline(), certainty, source, place)
    }
  }

  // A step can only be confirmed by the cook who saved it, and before the machine restarts.
  claim if succeeds and record.event is :confirm(number) {
    (old @open).get(number - 1) == record.user and record.boot == old @boot
  }

  claim every index, cook in @open {
    if index < old @steps.size { (old @open).get(index) == cook } else { cook == record.user }
  }

  // A jar comes from the batch that it was filled from.
  claim match record.event {
    :fill(batch, jars) if succeeds => is_filled(old @jars, batch, jars, @jars)
    else => identical(@jars, old @jars)
  }

  // Once a batch has ended, only a ruling or a late step changes what may be in it or its jars.
  claim every name: Text, source: Place {
    if (old @batches).get(name) is some(batch)
        and batch.stage != :cooking
        and step_ruled_on(record.event) is none
        and record.event is not :late(_) {
      may_hold(@timeline(), :batch(name), source) == may_hold(old @timeline(), :batch(name), source)
    }
  }

  // A batch is in the kettle that its start named, which is where its residue will be left.
  claim if succeeds and record.event is :start(batch, kettle) {
    @batches.get(batch)?.kettle == kettle
  }

  // A batch only moves on by a record that names it.
  claim every name: Text {
    @batches.get(name)?.stage == match record.event {
      :start(named, _) if succeeds and named == name => some(Stage.cooking)
      :finish(named) if succeeds and named == name => some(Stage.finished)
      :cancel(named, _) if succeeds and named == name => some(Stage.cancelled)
      :release(named) if succeeds and named == name => some(Stage.released)
      :discard(named, _) if succeeds and named == name => match (old @batches).get(name)?.stage {
        some(:released) => some(Stage.discarded_after_release)
        else => some(Stage.discarded)
      }
      else => (old @batches).get(name)?.stage
    }
  }

  // Only a supervisor's approval or withdrawal changes the approval list, and only for its own lot.
  claim every lot: Text {
    @approved.get(lot) == match record.event {
      :approve(named, certificate) if succeeds and named == lot => some(certificate)
      :withdraw(named, _) if succeeds and named == lot => none
      else => (old @approved).get(lot)
    }
  }

  // A kettle is only known once it's declared, and a lot only withdrawn once it's approved.
  claim every name: Text {
    @kettles.has(name)
      == ((old @kettles).has(name)
        or (succeeds and record.event is :add_kettle(added) and added == name))
  }

  // A lot that has ever been approved stays known.
  claim every lot: Text {
    if (old @approved).has(lot) or (old @withdrawn).has(lot) {
      @approved.has(lot) or @withdrawn.has(lot)
    }
  }

  claim every lot in @withdrawn { (old @withdrawn).has(lot) or (old @approved).has(lot) }

  // Only the founding, an appointment or a dismissal changes who is a supervisor.
  claim every user: User {
    @supervisors.has(user) == match record.event {
      :found if succeeds => user == record.user
      :appoint(named) if succeeds and named == user => true
      :dismiss(named) if succeeds and named == user => false
      else => (old @supervisors).has(user)
    }
  }

  // A kitchen is only founded once, so nobody can take it over that way.
  claim if not (old @supervisors).is_empty() {
    not @supervisors.is_empty() and (fails or record.event != :found)
  }

  // A record takes a supervisor unless it's listed as a cook's, even if it's of a new kind.
  claim if succeeds and not (old @supervisors).has(record.user) { is_open_to_cooks(record.event) }

  // A supervisor can always approve a lot, withdraw one that's on the list, or replay a release.
  claim if (old @supervisors).has(record.user) {
    match record.event {
      :approve(_, _) => succeeds
      :withdraw(lot, _) => succeeds == (old @approved).has(lot)
      :release(batch) => succeeds == ((old @batches).get(batch)?.stage == :finished)
      else => true
    }
  }

  @notice_boot(record.boot)
  user = record.user
  if record.event.needs_supervisor() { @check_supervisor(user) }

  match record.event {
    :found => @found(user)
    :appoint(other) => @appoint(other)
    :dismiss(other) => @dismiss(other)
    :add_kettle(kettle) => @add_kettle(kettle)
    :start(batch, kettle) => @start(batch, kettle)
    :pour(batch, lot) => @pour(batch, lot, user)
    :transfer(from, into) => @transfer(from, into, user)
    :clean(kettle) => @clean(kettle, user)
    :confirm(number) => @confirm(number, user)
    :unsure(number) => @mark_unsure(number, user)
    :finish(batch) => @end(batch, :finish, :finished)
    :cancel(batch, _) => @end(batch, :cancel, :cancelled)
    :fill(batch, jars) => @fill(batch, jars)
    :approve(lot, certificate) => @approved[lot] = certificate
    :withdraw(lot, _) => @withdraw(lot)
    :rule_in(number, _) => @rule(number, :ruled_in)
    :rule_out(number, _) => @rule(number, :ruled_out)
    :was_clean(number, _) => @find_clean(number)
    :late(entry) => @enter_late(entry)
    :release(batch) => @release(batch)
    :discard(batch, _) => @discard(batch)
  }
}

// Returns the lots that may be in a batch and aren't on the approval list.
pub fn Kitchen.unapproved_in(self, batch: Str) -> List<Text> {
  claim every lot: Text {
    result.has(lot) == (may_hold(@timeline(), :batch(batch), :lot(lot)) and not @approved.has(lot))
  }

  tracing.lots_in(@steps, @order, :possible, batch).filter(lot => not @approved.has(lot))
}

// Follows all the unapproved lots at once, to find every batch that's held or has to be recalled.
pub fn Kitchen.trace_unapproved(self) -> tracing.Trace {
  claim every batch: Text, lot: Text {
    if may_hold(@timeline(), :batch(batch), :lot(lot)) and not @approved.has(lot) {
      result.places.has(:batch(batch))
    }
  } by {
    tracing.leaves_by_a_step(@timeline(), :lot(lot), :batch(batch))
  }

  claim every kettle: Text, lot: Text {
    if may_hold(@timeline(), :kettle(kettle), :lot(lot)) and not @approved.has(lot) {
      result.places.has(:kettle(kettle))
    }
  } by {
    tracing.leaves_by_a_step(@timeline(), :lot(lot), :kettle(kettle))
  }

  // It raises no false alarm.
  claim every place in result.places {
    any lot: Text {
      may_hold(@timeline(), place, :lot(lot)) and not @approved.has(lot)
    }
  }

  tracing.downstream(@steps, @order, :possible, @unapproved_lots())
}

// Returns the lots that were ever scanned or entered late, and aren't on the approval list.
pub fn Kitchen.unapproved_lots(self) -> Set<Place> {
  claim every place in result { place is :lot(lot) and not @approved.has(lot) }
  claim every step in @steps {
    if step.from is :lot(lot) and not @approved.has(lot) { result.has(step.from) }
  }

  var lots = Set<Place>()
  for at, step in @steps {
    invariant every i in 0..at {
      if @steps[i].from is :lot(lot) and not @approved.has(lot) { lots.has(@steps[i].from) }
    }

    if step.from is :lot(lot) and not @approved.has(lot) { lots.add(step.from) }
  }

  lots
}

fn Kitchen.check_nothing_added(self, batch: Str) {
  place = Place.batch(batch)
  if @steps.any(step => step.into == place and step.may_add()) { fail Refusal.was_added_to(batch) }
}

fn Kitchen.check_no_released_jars(self, batch: Str) {
  if @batches.get(batch)?.stage == :released and @jars.any((_, from) => from == batch) {
    fail Refusal.jars_released(batch)
  }
}
