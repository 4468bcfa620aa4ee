// What's asked of just a new record. It has to pass `apply` too, as every record does each time
// that the journal is read. The rules here can't go there, for one of three reasons:
// - They take a pass over every step, which is too slow to repeat for each record in a journal.
//   Those are the check of a release's lots, and of what was cooking at a late step's place.
// - They go by something that isn't saved: `--jars-destroyed`, or the pour that a station waits on.
// - Older journals have records that break them, and still have to open. That's all the others.
part of kitchen

// These checks come before `apply`, so they pick the refusal that a user sees. Some begin with one
// of `apply`'s own, where its refusal tells the user more than theirs would.
fn Kitchen.check_new(self, request: Request, user: User) {
  @check_names(request.event())
  match request {
    :plain(:release(batch)) => @check_release(batch)
    :plain(:rule_out(number, _)) => @check_rule_out(number)
    :plain(:late(entry)) => @check_late(entry, user)
    :plain(:cancel(batch, _)) => @check_cancel(batch, user)
    :plain(:discard(batch, _)) => @check_discard(batch, user)
    :confirm_pour(pour) | :abandon_pour(pour) => @check_still_saved(pour)
    :plain(_) | :discard_with_jars(_, _) => {}
  }
}

fn Kitchen.check_release(self, batch: Str) {
  @check_not_cancelled(batch)  // First, since a cancelled batch isn't held, whatever may be in it.
  lots = @unapproved_in(batch)
  if not lots.is_empty() { fail Refusal.held(batch, lots) }
}

// Someone who rules out a start may mean to take its batch back. But `apply` takes it to mean that
// the kettle was clean, as it does in older journals.
fn Kitchen.check_rule_out(self, number: StepNumber) {
  if @steps.get(number - 1)?.kind == :start { fail Refusal.is_a_start(number) }
}

fn Kitchen.check_late(self, entry: LateEntry, user: User) {
  @check_supervisor(user)  // First, since choosing another place wouldn't help a cook.
  @check_was_possible(entry)
}

// A cancel takes a batch off the holds, so a cook may only cancel one that nothing has gone into.
fn Kitchen.check_cancel(self, batch: Str, user: User) {
  if @supervisors.has(user) { return }
  @check_cooking(batch)  // First, since a supervisor couldn't cancel any other batch either.
  place = Place.batch(batch)
  if @steps.any(step => step.into == place and step.may_add()) { fail Refusal.was_added_to(batch) }
}

// A discard takes released jars out of any recall, so it needs the word that they were destroyed.
fn Kitchen.check_discard(self, batch: Str, user: User) {
  @check_supervisor(user)  // First, since `--jars-destroyed` wouldn't help a cook.
  if @batches.get(batch)?.stage == :released and @jars.any((_, from) => from == batch) {
    fail Refusal.jars_released(batch)
  }
}

// If a backup was restored while a station waited, its pour's number may now be another step's.
fn Kitchen.check_still_saved(self, pour: Pour) {
  step = @steps.get(pour.step - 1) else fail Refusal.pour_lost(pour.step)
  if step.from != :lot(pour.lot) or step.into != :batch(pour.batch) or step.before is not none {
    fail Refusal.pour_lost(pour.step)
  }
}

// Carries out a request and returns the record to save, or fails with the reason that it isn't
// allowed.
pub fn Kitchen.admit(edit self, request: Request, time: Moment, boot: Str, user: User) -> Record {
  spec event = request.event()

  // **No batch is released with an unapproved possible ingredient.**
  claim if succeeds and event is :release(batch) {
    every lot: Text {
      if may_hold(@timeline(), :batch(batch), :lot(lot)) { @approved.has(lot) }
    }
  }

  // A supervisor can always release a finished batch whose possible lots are all approved.
  claim if event is :release(batch)
      and (old @supervisors).has(user)
      and (old @batches).get(batch)?.stage == :finished
      and (old self).unapproved_in(batch).is_empty() {
    succeeds
  }

  // Nothing else releases a batch.
  claim every name, batch in @batches {
    if batch.stage == :released and (old @batches).get(name)?.stage != :released {
      succeeds and event is :release(released) and released == name
    }
  }

  // **Only a supervisor can take a batch off the holds once something has gone into it.**
  claim every name: Text {
    if is_held(old self, name) and was_added_to(old @steps, name) and not is_held(self, name) {
      (old @supervisors).has(user)
    }
  }

  // Nor can a cook cancel such a batch while it isn't held.
  claim if succeeds and event is :cancel(name, _) and was_added_to(old @steps, name) {
    (old @supervisors).has(user)
  }

  // Any other cancel of a batch that's cooking is accepted, unless it has to wait for an open step.
  claim if event is :cancel(name, _)
      and (old @batches).get(name) is some(batch)
      and batch.stage == :cooking
      and is_independent(ending(:cancel, name, batch), old @steps, old @open)
      and ((old @supervisors).has(user) or not was_added_to(old @steps, name)) {
    succeeds
  }

  // **A jar that was released stays open to recall, until someone says that it was destroyed.**
  claim every _, name in old @jars {
    if (old @batches).get(name)?.stage == :released and request is not :discard_with_jars(_, _) {
      @batches.get(name)?.stage == :released
    }
  }

  // A supervisor needn't say that of any other batch.
  claim if event is :discard(batch, _) and (old @supervisors).has(user) {
    succeeds == match (old @batches).get(batch)?.stage {
      some(:finished) => true
      some(:released) => request is :discard_with_jars(_, _)
        or every _, from in old @jars { from != batch }
      else => false
    }
  }

  // **A residue only leaves a kettle when someone vouches that it was cleaned or was clean, or
  // rules out a step that brought it.** The same goes for what's in a batch.
  claim every source: Place, place: Place {
    if may_hold(old @timeline(), place, source) and not may_hold(@timeline(), place, source) {
      accounts_for(event, old self, source)
    }
  } by {
    if not accounts_for(event, old self, source) {
      if succeeds and event is :late(entry) {
        at = place_of(old self, entry.before)
        tracing.insertion_loses_nothing(
          old @timeline(),
          at,
          as_if_on_time(old self, entry)[at],
          source,
          place,
        )
      } else if @steps.size == old @steps.size {
        tracing.only_lost_where_met(old @timeline(), @timeline(), source, place)
      }
    }
  }

  // A late step is only accepted at a place where it could have been done.
  claim if succeeds and event is :late(entry) {
    was_possible(entry.work, steps_before(old self, entry.before))
  }

  // No record brings in a name that has a hidden character.
  claim every noun: Noun, name: Text {
    if looks_like_another(name) and has_name(self, noun, name) { has_name(old self, noun, name) }
  }

  // The record has what was asked for, and nothing else.
  claim if succeeds { result == Record { at: time, boot, user, event } }

  // A new record does just what it will do when it's replayed, so `apply`'s claims hold here too.
  claim if succeeds { identical(self, replayed(old self, result)) }

  @check_new(request, user)
  record = Record { at: time, boot, user, event: request.event() }
  @apply(record)
  record
}
