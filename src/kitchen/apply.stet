// What each record does to the kitchen, whether it's new or is being read back from the journal.
part of kitchen

fn Kitchen.carry_out(edit self, record: Record) {
  @notice_boot(record.boot)
  user = record.user
  if record.event.needs_supervisor() { @check_supervisor(user) }

  match record.event {
    :found => @found(user)
    :appoint(other) => @appoint(other)
    :dismiss(other) => @dismiss(other)
    :add_kettle(kettle) => @add_kettle(kettle)
    :start(batch, kettle) => @start(batch, kettle)
    :pour(batch, lot) => @pour(batch, lot, user)
    :transfer(from, into) => @transfer(from, into, user)
    :clean(kettle) => @clean(kettle, user)
    :confirm(number) => @confirm(number, user)
    :unsure(number) => @mark_unsure(number, user)
    :finish(batch) => @end(batch, :finish, :finished)
    :cancel(batch, _) => @end(batch, :cancel, :cancelled)
    :fill(batch, jars) => @fill(batch, jars)
    :approve(lot, certificate) => @approved[lot] = certificate
    :withdraw(lot, _) => @withdraw(lot)
    :rule_in(number, _) => @rule(number, :ruled_in)
    :rule_out(number, _) => @rule(number, :ruled_out)
    :was_clean(number, _) => @find_clean(number)
    :late(entry) => @enter_late(entry)
    :release(batch) => @release(batch)
    :discard(batch, _) => @discard(batch)
  }
}

// Carries out a record, or fails with the reason that it isn't allowed. The claims say all that
// any record may change. A new one has to pass `admit` too.
pub fn Kitchen.apply(edit self, record: Record) {
  // ---- Which steps there are ----

  // A record adds the one step that it describes, if any.
  claim if succeeds and step_of(record.event, @batches) is some(step) {
    @steps.size == old @steps.size + 1 and @steps.last() == step
  } else {
    @steps.size == old @steps.size
  }

  // A late step goes just before the step that it names, any other goes last, and none changes
  // places.
  claim if succeeds and record.event is :late(entry) {
    (old @order).get(place_of(old self, entry.before)) == entry.before - 1
      and @order == tracing.inserted(old @order, place_of(old self, entry.before), old @steps.size)
  } else if @steps.size > old @steps.size {
    @order == old @order + [old @steps.size]
  } else {
    @order == old @order
  }

  // ---- How a step is settled ----

  // No step is ever dropped or rewritten. Only its outcome changes, by a restart or by a record
  // that names it, and then to just what that record says. So a ruling on one step settles no
  // other, and an open step only counts as done once someone vouches for that very step.
  claim @steps.size >= old @steps.size
  claim every i, step in old @steps {
    @steps[i] == Step {
      ..step,
      outcome: match record.event {
        :confirm(number) if succeeds and number == i + 1 => :confirmed
        :unsure(number) if succeeds and number == i + 1 => :unsure
        :rule_in(number, _) if succeeds and number == i + 1 => :ruled_in
        :rule_out(number, _) if succeeds and number == i + 1 => :ruled_out
        :was_clean(number, _) if succeeds and number == i + 1 => :ruled_out
        else => if step.outcome == :open and record.boot != old @boot {
          :interrupted
        } else {
          step.outcome
        }
      },
    }
  }

  // A step can only be confirmed by the cook who saved it, and before the machine restarts.
  claim if succeeds and record.event is :confirm(number) {
    (old @open).get(number - 1) == record.user and record.boot == old @boot
  }

  // An open step's cook is the user who saved it.
  claim every index, cook in @open {
    if index < old @steps.size { (old @open).get(index) == cook } else { cook == record.user }
  }

  // A kettle is only found clean at a start.
  claim if succeeds and record.event is :was_clean(number, _) {
    @steps.get(number - 1)?.kind == :start
  }

  // A finish or a cancel is never ruled on.
  claim if succeeds and step_ruled_on(record.event) is some(number) {
    @steps.get(number - 1)?.kind is some(:pour | :transfer | :cleaning | :start)
  }

  // ---- Where a lot may be ----

  // A lot is there as soon as it's scanned, and follows each transfer and each use of a kettle.
  claim if succeeds {
    match record.event {
      :pour(batch, lot) => may_hold(@timeline(), :batch(batch), :lot(lot))
      :transfer(from, into) => is_carried(old @timeline(), :batch(from), @timeline(), :batch(into))
      :finish(batch) | :cancel(batch, _) => (old @batches).get(batch) is some(cooked)
        and is_carried(old @timeline(), :batch(batch), @timeline(), :kettle(cooked.kettle))
      :start(batch, kettle) =>
        is_carried(old @timeline(), :kettle(kettle), @timeline(), :batch(batch))
      else => true
    }
  }

  // **A possible ingredient stays until a supervisor rules it out.** The only other thing that
  // removes one is a cleaning that someone vouches for. A cook's only clears that kettle.
  claim every place: Place {
    is_kept(old @timeline(), @timeline(), place)
      or (step_ruled_on(record.event) is not none and (old @supervisors).has(record.user))
      or (is_sure_late_cleaning(record.event) and (old @supervisors).has(record.user))
      or (record.event is :confirm(number) and is_cleaning_of(old @steps, number, place))
  }

  // Once a batch has ended, only a ruling or a late step changes what may be in it or its jars.
  claim every name: Text, source: Place {
    if (old @batches).get(name) is some(batch)
        and batch.stage != :cooking
        and step_ruled_on(record.event) is none
        and record.event is not :late(_) {
      may_hold(@timeline(), :batch(name), source) == may_hold(old @timeline(), :batch(name), source)
    }
  }

  // **A late step leaves everything with just the definite and possible lots that it would have had
  // if the step had been saved at its place.**
  claim every certainty: Certainty, source: Place, place: Place {
    if succeeds and record.event is :late(entry) {
      tracing.reaches(@timeline(), certainty, source, place)
        == tracing.reaches(as_if_on_time(old self, entry), certainty, source, place)
    }
  } by {
    if succeeds and record.event is :late(entry) {
      tracing.same_effect(as_if_on_time(old self, entry), @timeline(), certainty, source, place)
    }
  }

  // ---- Batches and jars ----

  // A batch only moves on by a record that names it.
  claim every name: Text {
    @batches.get(name)?.stage == match record.event {
      :start(named, _) if succeeds and named == name => some(Stage.cooking)
      :finish(named) if succeeds and named == name => some(Stage.finished)
      :cancel(named, _) if succeeds and named == name => some(Stage.cancelled)
      :release(named) if succeeds and named == name => some(Stage.released)
      :discard(named, _) if succeeds and named == name => match (old @batches).get(name)?.stage {
        some(:released) => some(Stage.discarded_after_release)
        else => some(Stage.discarded)
      }
      else => (old @batches).get(name)?.stage
    }
  }

  // A batch is in the kettle that its start named, which is where its residue will be left.
  claim if succeeds and record.event is :start(batch, kettle) {
    @batches.get(batch)?.kettle == kettle
  }

  // Only a late step can still use a cancelled or a discarded batch.
  claim every name: Text {
    if succeeds and names_batch(record.event, name) {
      (old @batches).get(name)?.stage
        is not some(:cancelled | :discarded | :discarded_after_release)
    }
  }

  // A saved cancel of a batch that's cooking stands, whoever gave it, unless a step was open.
  claim if record.event is :cancel(name, _)
      and (old @batches).get(name) is some(batch)
      and batch.stage == :cooking
      and is_independent(ending(:cancel, name, batch), old @steps, old @open) {
    succeeds and @kettles.get(batch.kettle) is some(none)
  }

  // A jar comes from the batch that it was filled from.
  claim match record.event {
    :fill(batch, jars) if succeeds => is_filled(old @jars, batch, jars, @jars)
    else => identical(@jars, old @jars)
  }

  // ---- Kettles and the approval list ----

  // A kettle is only known once it's declared.
  claim every name: Text {
    @kettles.has(name)
      == ((old @kettles).has(name)
        or (succeeds and record.event is :add_kettle(added) and added == name))
  }

  // Only a supervisor's approval or withdrawal changes the approval list, and only for its own lot.
  claim every lot: Text {
    @approved.get(lot) == match record.event {
      :approve(named, certificate) if succeeds and named == lot => some(certificate)
      :withdraw(named, _) if succeeds and named == lot => none
      else => (old @approved).get(lot)
    }
  }

  // A lot that has ever been approved stays known.
  claim every lot: Text {
    if (old @approved).has(lot) or (old @withdrawn).has(lot) {
      @approved.has(lot) or @withdrawn.has(lot)
    }
  }

  // A lot is only withdrawn once it's approved.
  claim every lot in @withdrawn { (old @withdrawn).has(lot) or (old @approved).has(lot) }

  // ---- Who may do what ----

  // Only the founding, an appointment or a dismissal changes who is a supervisor.
  claim every user: User {
    @supervisors.has(user) == match record.event {
      :found if succeeds => user == record.user
      :appoint(named) if succeeds and named == user => true
      :dismiss(named) if succeeds and named == user => false
      else => (old @supervisors).has(user)
    }
  }

  // A kitchen is only founded once, so nobody can take it over that way.
  claim if not (old @supervisors).is_empty() {
    not @supervisors.is_empty() and (fails or record.event != :found)
  }

  // A record takes a supervisor unless it's listed as a cook's, even if it's of a new kind.
  claim if succeeds and not (old @supervisors).has(record.user) { is_open_to_cooks(record.event) }

  // A supervisor can always approve a lot, withdraw one that's on the list, or replay a release.
  claim if (old @supervisors).has(record.user) {
    match record.event {
      :approve(_, _) => succeeds
      :withdraw(lot, _) => succeeds == (old @approved).has(lot)
      :release(batch) => succeeds == ((old @batches).get(batch)?.stage == :finished)
      else => true
    }
  }

  @carry_out(record)
}
