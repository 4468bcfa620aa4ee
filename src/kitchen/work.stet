// Pours, transfers and cleanings: how one is saved as a step, and how a step is settled.
part of kitchen

// ---- Saving a step ----

// An unapproved lot is recorded like any other, since it may be in the kettle already.
fn Kitchen.pour(edit self, batch: Label, lot: Label, cook: User) {
  claim if succeeds { may_hold(@timeline(), :batch(batch), :lot(lot)) }

  proof tracing.lot_holds_itself(@timeline(), :lot(lot))
  @check_cooking(batch)
  step = Step.of(:pour(batch, lot), :open)
  @check_may_come_next(step)
  @add_step(step, cook)
}

// The source may be finished, which is how a leftover is reused.
fn Kitchen.transfer(edit self, from: Label, into: Label, cook: User) {
  claim if succeeds { uses_no_dropped_batch(old self, :transfer(from, into)) }

  @check_not_cancelled(from)
  if from == into { fail Refusal.into_itself }
  if @batch(from).stage is :discarded | :discarded_after_release { fail Refusal.discarded(from) }
  @check_cooking(into)
  step = Step.of(:transfer(from, into), :open)
  @check_may_come_next(step)
  @add_step(step, cook)
}

fn Kitchen.clean(edit self, kettle: Label, cook: User) {
  @check_free(kettle)
  step = Step.of(:clean(kettle), :open)
  @check_may_come_next(step)
  @add_step(step, cook)
}

// A step that has a cook is open until they confirm it. It really happens at some time in between,
// but is traced from where it was saved. So no step may come in between if their order would
// matter.
fn Kitchen.check_may_come_next(self, step: Step) {
  claim succeeds == is_independent(step, @steps, @open)

  for index, _ in @open {
    if step.depends_on_order(@steps[index]) { fail Refusal.waiting_for(index + 1) }
  }
}

fn Kitchen.add_step(edit self, take step: Step, cook: User?) {
  proved require is_independent(step, @steps, @open)
  proved require step.outcome == if cook is none { :confirmed } else { :open }
  proved require if step.kind is :cleaning | :start { step.from is :kettle(_) }
  proved require if step.kind == :cleaning { step.into == step.from and cook is not none }
  proved require if step.into is :batch(name) { @batches.has(name) }
  claim every place: Place { is_kept(old @timeline(), @timeline(), place) }
  claim if old step.kind != :cleaning {
    is_carried(old @timeline(), old step.from, @timeline(), old step.into)
  }

  claim every source: Place, place: Place {
    if place != old step.into {
      may_hold(@timeline(), place, source) == may_hold(old @timeline(), place, source)
    }
  }

  claim @steps == old @steps + [old step]
  claim if cook is none { identical(@open, old @open) }
  claim every index, user in @open {
    if index < old @steps.size { (old @open).get(index) == user } else { cook == user }
  }

  claim @order == old @order + [old @steps.size]
  claim identical(self, Kitchen { ..old self, steps: @steps, order: @order, open: @open })

  if cook is some(user) { @open[@steps.size] = user }
  @order.push(@steps.size)
  @steps.push(step)
}

// ---- Settling a step ----

fn Kitchen.confirm(edit self, number: StepNumber, user: User) {
  index = @index_of(number)
  if user != @cook_of_open_step(index) { fail Refusal.not_your_step(number) }
  @close(index, :confirmed)
}

// A supervisor may do this for a cook who has gone home.
fn Kitchen.mark_unsure(edit self, number: StepNumber, user: User) {
  claim every place: Place { is_kept(old @timeline(), @timeline(), place) }

  index = @index_of(number)
  if user != @cook_of_open_step(index) and not @supervisors.has(user) {
    fail Refusal.not_your_step(number)
  }

  @close(index, :unsure)
}

fn Kitchen.close(edit self, index: Size, outcome: Outcome) {
  proved require @open.has(index) and outcome is :confirmed | :unsure
  claim @steps == (old @steps).with_item_at(index, Step { ..old @steps[index], outcome })
  claim every other, cook in @open { (old @open).get(other) == cook }
  claim identical(self, Kitchen { ..old self, steps: @steps, open: @open })
  claim every source: Place, place: Place {
    if not (outcome == :confirmed and is_cleaning_of(old @steps, index + 1, place)) {
      may_hold(@timeline(), place, source) == may_hold(old @timeline(), place, source)
    }
  } by {
    if outcome == :confirmed and @steps[index].kind == :cleaning {
      at = @order.find(index) else 0
      tracing.cleaning_stays_in_kettle(old @timeline(), @timeline(), at, source, place)
    } else {
      tracing.same_effect(old @timeline(), @timeline(), :possible, source, place)
    }
  }

  @steps[index].outcome = outcome
  _ = @open.swap_remove(index)
}

// Once the machine has restarted, the steps that were open are for a supervisor to decide.
pub fn Kitchen.notice_boot(edit self, boot: Str) {
  // A power cut changes no list of possible ingredients.
  claim every source: Place, place: Place {
    may_hold(@timeline(), place, source) == may_hold(old @timeline(), place, source)
  } by {
    tracing.same_effect(old @timeline(), @timeline(), :possible, source, place)
  }

  claim @steps.size == old @steps.size
  claim every i, step in old @steps {
    @steps[i] == step
      or (step.outcome == :open and @steps[i] == Step { ..step, outcome: :interrupted })
  }

  claim if boot != old @boot {
    every step in @steps { step.outcome != :open }
  }

  // A restart interrupts every open step, and nothing else does.
  claim if boot == old @boot { identical(self, old self) } else { @open.is_empty() }
  claim @boot == boot
  claim identical(self, Kitchen { ..old self, steps: @steps, open: @open, boot: @boot })

  if boot == @boot { return }
  for index, _ in @open { @steps[index].outcome = :interrupted }
  @open.clear()
  @boot = boot
}

// The latest ruling stands, and may overturn a cook's word or an earlier ruling.
fn Kitchen.rule(edit self, number: StepNumber, outcome: Outcome) {
  proved require outcome is :ruled_in | :ruled_out

  index = @index_of(number)
  if @steps[index].kind is :finish | :cancel { fail Refusal.nothing_to_rule(number) }
  if @open.has(index) { fail Refusal.waiting_for(number) }  // Its cook may be about to pour.
  @steps[index].outcome = outcome
}

// This rules out the residue that a start would have picked up.
fn Kitchen.find_clean(edit self, number: StepNumber) {
  step = @steps[@index_of(number)]
  if step.kind != :start { fail Refusal.not_a_start(number, step.before) }
  @rule(number, :ruled_out)
}

fn Kitchen.index_of(self, number: StepNumber) -> Size {
  if number > @steps.size { fail Refusal.unknown_step(number) }
  number - 1
}

fn Kitchen.cook_of_open_step(self, index: Size) -> User {
  step = @steps[index]
  @open.get(index) else fail Refusal.not_open(index + 1, step.before, step.outcome)
}
