// All that a record may do to the kitchen, as `apply` claims it. `was` is the kitchen before the
// record, `now` is the kitchen after it, and `accepted` is false if the record was refused.
part of kitchen

// ---- Which steps there are ----

// A record adds the one step that it describes, if any.
spec fn adds_just_its_step(was: Kitchen, event: Event, accepted: Bool, now: Kitchen) -> Bool {
  if accepted and step_of(event, now.batches) is some(step) {
    now.steps.size == was.steps.size + 1 and now.steps.last() == step
  } else {
    now.steps.size == was.steps.size
  }
}

// A late step goes just before the step that it names, any other goes last, and none changes
// places.
spec fn keeps_the_order(was: Kitchen, event: Event, accepted: Bool, now: Kitchen) -> Bool {
  if accepted and event is :late(entry) {
    was.order.get(place_of(was, entry.before)) == entry.before - 1
      and now.order == tracing.inserted(was.order, place_of(was, entry.before), was.steps.size)
  } else if now.steps.size > was.steps.size {
    now.order == was.order + [was.steps.size]
  } else {
    now.order == was.order
  }
}

// ---- How a step is settled ----

// No step is ever dropped or rewritten. Only its outcome changes, by a restart or by a record that
// names it, and then to just what that record says. So a ruling on one step settles no other, and
// an open step only counts as done once someone vouches for that very step.
spec fn settles_just_its_step(was: Kitchen, record: Record, accepted: Bool, now: Kitchen) -> Bool {
  now.steps.size >= was.steps.size and every i, step in was.steps {
    now.steps[i] == Step {
      ..step,
      outcome: match record.event {
        :confirm(number) if accepted and number == i + 1 => :confirmed
        :unsure(number) if accepted and number == i + 1 => :unsure
        :rule_in(number, _) if accepted and number == i + 1 => :ruled_in
        :rule_out(number, _) if accepted and number == i + 1 => :ruled_out
        :was_clean(number, _) if accepted and number == i + 1 => :ruled_out
        else => if step.outcome == :open and record.boot != was.boot {
          :interrupted
        } else {
          step.outcome
        }
      },
    }
  }
}

// A step can only be confirmed by the cook who saved it, and before the machine restarts.
spec fn is_confirmed_by_its_cook(was: Kitchen, record: Record) -> Bool {
  :confirm(number) = record.event else return true
  was.open.get(number - 1) == record.user and record.boot == was.boot
}

// An open step's cook is the user who saved it.
spec fn keeps_each_steps_cook(was: Kitchen, user: User, now: Kitchen) -> Bool {
  every index, cook in now.open {
    if index < was.steps.size { was.open.get(index) == cook } else { cook == user }
  }
}

// A kettle is only found clean at a start, and a finish or a cancel is never ruled on.
spec fn ruling_fits_its_step(event: Event, now: Kitchen) -> Bool {
  number = step_ruled_on(event) else return true
  kind = now.steps.get(number - 1)?.kind
  if event is :was_clean(_, _) {
    kind == :start
  } else {
    kind is some(:pour | :transfer | :cleaning | :start)
  }
}

// ---- Where a lot may be ----

// A lot is there as soon as it's scanned, and follows each transfer and each use of a kettle.
spec fn carries_lots_along(was: Kitchen, event: Event, now: Kitchen) -> Bool {
  match event {
    :pour(batch, lot) => may_hold(now.timeline(), :batch(batch), :lot(lot))
    :transfer(from, into) => is_carried(was.timeline(), :batch(from), now.timeline(), :batch(into))
    :finish(batch) | :cancel(batch, _) => was.batches.get(batch) is some(cooked)
      and is_carried(was.timeline(), :batch(batch), now.timeline(), :kettle(cooked.kettle))
    :start(batch, kettle) =>
      is_carried(was.timeline(), :kettle(kettle), now.timeline(), :batch(batch))
    else => true
  }
}

// **A possible ingredient stays until a supervisor rules it out.** The only other thing that
// removes one is a cleaning that someone vouches for. A cook's only clears that kettle.
spec fn keeps_possible_lots(was: Kitchen, record: Record, now: Kitchen) -> Bool {
  every place: Place {
    is_kept(was.timeline(), now.timeline(), place)
      or (step_ruled_on(record.event) is not none and was.supervisors.has(record.user))
      or (is_sure_late_cleaning(record.event) and was.supervisors.has(record.user))
      or (record.event is :confirm(number) and is_cleaning_of(was.steps, number, place))
  }
}

// Once a batch has ended, only a ruling or a late step changes what may be in it or its jars.
spec fn leaves_ended_batches_alone(was: Kitchen, event: Event, now: Kitchen) -> Bool {
  every name: Text, source: Place {
    if was.batches.get(name) is some(batch)
        and batch.stage != :cooking
        and step_ruled_on(event) is none
        and event is not :late(_) {
      may_hold(now.timeline(), :batch(name), source)
        == may_hold(was.timeline(), :batch(name), source)
    }
  }
}

// **A late step leaves everything with just the definite and possible lots that it would have had
// if the step had been saved at its place.**
spec fn traces_as_if_on_time(
  was: Kitchen,
  entry: LateEntry,
  now: Kitchen,
  certainty: Certainty,
  source: Place,
  place: Place,
) -> Bool {
  tracing.reaches(now.timeline(), certainty, source, place)
    == tracing.reaches(as_if_on_time(was, entry), certainty, source, place)
}

// ---- Batches and jars ----

// A batch only moves on by a record that names it.
spec fn moves_on_just_its_batch(was: Kitchen, event: Event, accepted: Bool, now: Kitchen) -> Bool {
  every name: Text {
    now.batches.get(name)?.stage == match event {
      :start(named, _) if accepted and named == name => some(Stage.cooking)
      :finish(named) if accepted and named == name => some(Stage.finished)
      :cancel(named, _) if accepted and named == name => some(Stage.cancelled)
      :release(named) if accepted and named == name => some(Stage.released)
      :discard(named, _) if accepted and named == name => match was.batches.get(name)?.stage {
        some(:released) => some(Stage.discarded_after_release)
        else => some(Stage.discarded)
      }
      else => was.batches.get(name)?.stage
    }
  }
}

// A batch is in the kettle that its start named, which is where its residue will be left.
spec fn starts_in_its_kettle(event: Event, now: Kitchen) -> Bool {
  :start(batch, kettle) = event else return true
  now.batches.get(batch)?.kettle == kettle
}

// Only a late step can still use a cancelled or a discarded batch.
spec fn uses_no_dropped_batch(was: Kitchen, event: Event) -> Bool {
  match event {
    :start(batch, _) | :pour(batch, _) | :finish(batch) | :cancel(batch, _) =>
      not is_dropped(was, batch)
    :fill(batch, _) | :release(batch) | :discard(batch, _) => not is_dropped(was, batch)
    :transfer(from, into) => not is_dropped(was, from) and not is_dropped(was, into)
    else => true
  }
}

// A saved cancel of a batch that's cooking stands, whoever gave it, unless a step was open.
spec fn saved_cancel_stands(was: Kitchen, event: Event, accepted: Bool, now: Kitchen) -> Bool {
  if event is :cancel(name, _)
      and was.batches.get(name) is some(batch)
      and batch.stage == :cooking
      and is_independent(ending(:cancel, name, batch), was.steps, was.open) {
    accepted and now.kettles.get(batch.kettle) is some(none)
  } else {
    true
  }
}

// A jar comes from the batch that it was filled from.
spec fn fills_just_its_jars(was: Kitchen, event: Event, accepted: Bool, now: Kitchen) -> Bool {
  match event {
    :fill(batch, jars) if accepted => is_filled(was.jars, batch, jars, now.jars)
    else => identical(now.jars, was.jars)
  }
}

// ---- Kettles and the approval list ----

// A kettle is only known once it's declared.
spec fn declares_just_its_kettle(was: Kitchen, event: Event, accepted: Bool, now: Kitchen) -> Bool {
  every name: Text {
    now.kettles.has(name)
      == (was.kettles.has(name) or (accepted and event is :add_kettle(added) and added == name))
  }
}

// Only a supervisor's approval or withdrawal changes the approval list, and only for its own lot.
spec fn approves_just_its_lot(was: Kitchen, event: Event, accepted: Bool, now: Kitchen) -> Bool {
  every lot: Text {
    now.approved.get(lot) == match event {
      :approve(named, certificate) if accepted and named == lot => some(certificate)
      :withdraw(named, _) if accepted and named == lot => none
      else => was.approved.get(lot)
    }
  }
}

// A lot that has ever been approved stays known, and a lot is only withdrawn once it's approved.
spec fn remembers_approved_lots(was: Kitchen, now: Kitchen) -> Bool {
  (every lot: Text {
    if was.approved.has(lot) or was.withdrawn.has(lot) {
      now.approved.has(lot) or now.withdrawn.has(lot)
    }
  }) and every lot in now.withdrawn { was.withdrawn.has(lot) or was.approved.has(lot) }
}

// ---- Who may do what ----

// Only the founding, an appointment or a dismissal changes who is a supervisor.
spec fn appoints_just_its_user(was: Kitchen, record: Record, accepted: Bool, now: Kitchen) -> Bool {
  every user: User {
    now.supervisors.has(user) == match record.event {
      :found if accepted => user == record.user
      :appoint(named) if accepted and named == user => true
      :dismiss(named) if accepted and named == user => false
      else => was.supervisors.has(user)
    }
  }
}

// A kitchen is only founded once, so nobody can take it over that way.
spec fn is_only_founded_once(was: Kitchen, event: Event, accepted: Bool, now: Kitchen) -> Bool {
  was.supervisors.is_empty()
    or (not now.supervisors.is_empty() and (not accepted or event != :found))
}

// A record takes a supervisor unless it's listed as a cook's, even if it's of a new kind.
spec fn is_the_users_to_record(was: Kitchen, record: Record) -> Bool {
  was.supervisors.has(record.user) or is_open_to_cooks(record.event)
}

// A supervisor can always approve a lot, withdraw one that's on the list, or replay a release.
spec fn obeys_a_supervisor(was: Kitchen, record: Record, accepted: Bool) -> Bool {
  not was.supervisors.has(record.user) or match record.event {
    :approve(_, _) => accepted
    :withdraw(lot, _) => accepted == was.approved.has(lot)
    :release(batch) => accepted == (was.batches.get(batch)?.stage == :finished)
    else => true
  }
}
