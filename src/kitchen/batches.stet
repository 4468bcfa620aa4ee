// A batch's life, from its start in a kettle to its release or discard.
part of kitchen

fn Kitchen.start(edit self, batch: Str, kettle: Str) {
  claim every name: Text { @kettles.has(name) == (old @kettles).has(name) }
  claim identical(@open, old @open)

  if @batches.has(batch) { fail Refusal.name_taken(:batch, batch) }
  @check_free(kettle)
  step = Step { kind: :start, from: :kettle(kettle), into: :batch(batch), outcome: :confirmed }
  @check_may_come_next(step)
  @batches[batch] = Batch { kettle, stage: :cooking }
  @kettles[kettle] = batch
  @add_step(step, cook: none)
}

// The two ways that a batch stops cooking, each with the step that it adds and the stage after it.
table Ending | kind: Kind | stage: Stage {
  finish     | :finish    | :finished
  cancel     | :cancel    | :cancelled
}

// Finishes or cancels a batch. Either way, whatever may be in it stays in its kettle, since a
// cancel neither cleans that nor rules out a pour.
fn Kitchen.end(edit self, batch: Str, how: Ending) {
  claim every name: Text { @kettles.has(name) == (old @kettles).has(name) }
  claim identical(@open, old @open)

  @check_cooking(batch)
  kettle = copy @batch(batch).kettle
  step = Step { kind: how.kind, from: :batch(batch), into: :kettle(kettle), outcome: :confirmed }
  @check_may_come_next(step)
  @add_step(step, cook: none)
  @kettles[kettle] = none
  @batches[batch] = Batch { kettle, stage: how.stage }
}

// A batch has to be finished first, so that each of its jars holds just what it does.
fn Kitchen.fill(edit self, batch: Str, jars: [Text]) {
  claim if succeeds { is_filled(old @jars, batch, jars, @jars) }
  claim if succeeds { not is_dropped(old self, batch) }
  claim if fails { identical(self, old self) }
  claim identical(self, Kitchen { ..old self, jars: @jars })

  @check_in_stock(batch)
  var seen = Set<Text>()
  for jar in jars {
    if @jars.has(jar) or seen.has(jar) { fail Refusal.name_taken(:jar, jar) }
    seen.add(jar)
  }

  for jar in jars { @jars[jar] = batch }
}

fn Kitchen.release(edit self, batch: Str) {
  claim succeeds == ((old @batches).get(batch)?.stage == :finished)

  @check_in_stock(batch)
  if @batch(batch).stage == :released { fail Refusal.already_released(batch) }
  @batches[batch].stage = :released
}

// This ends a hold or a recall. What the batch passed on to others stays in their traces.
fn Kitchen.discard(edit self, batch: Str) {
  @check_in_stock(batch)
  edit stage = @batches[batch].stage
  stage = if stage == :released { :discarded_after_release } else { :discarded }
}

pub fn Kitchen.batch(self, name: Str) -> read Batch {
  @batches.get(name) else fail Refusal.unknown(:batch, name)
}

fn Kitchen.check_free(self, kettle: Str) {
  contents = @kettles.get(kettle) else fail Refusal.unknown(:kettle, kettle)
  if contents is some(batch) { fail Refusal.kettle_in_use(kettle, batch) }
}

fn Kitchen.check_not_cancelled(self, batch: Str) {
  if @batches.get(batch)?.stage == :cancelled { fail Refusal.cancelled(batch) }
}

pub fn Kitchen.check_cooking(self, batch: Str) {
  claim succeeds == (@batches.get(batch)?.stage == :cooking)

  @check_not_cancelled(batch)
  if @batch(batch).stage != :cooking { fail Refusal.already_finished(batch) }
}

fn Kitchen.check_in_stock(self, batch: Str) {
  claim succeeds == (@batches.get(batch)?.stage is some(:finished | :released))

  match @batch(batch).stage {
    :cooking => fail Refusal.still_cooking(batch)
    :discarded | :discarded_after_release => fail Refusal.discarded(batch)
    :cancelled => fail Refusal.cancelled(batch)
    :finished | :released => {}
  }
}
