// The state of the kitchen, and the rules for what may be recorded next.
import ./records { Record, StepNumber, User }
import ./refusals { Refusal }
import ./steps { Kind, Outcome, Place, Step }
import ./tracing

pub type Stage = cooking | finished | released
pub data Batch { kettle: Text, stage: Stage }

pub type Kitchen {
  pub readonly steps: List<Step> = [],
  pub readonly supervisors: Set<User> = Set(),
  pub readonly batches: Map<Text, Batch> = Map(),
  pub readonly jars: Map<Text, Text> = Map(),  // the batch that each was filled from
  pub readonly approved: Map<Text, Text> = Map(),  // each lot's certificate
  kettles: Map<Text, Text?> = Map(),  // the batch that's cooking in each
  open: Map<Size, User> = Map(),  // the cook of each open step, by its index in `steps`
  boot: Text = "",
}

pub fn Kitchen.new() -> Kitchen { Kitchen {} }

// Once the machine has restarted, the steps that were open are for a supervisor to decide.
pub fn Kitchen.notice_boot(edit self, boot: Str) {
  if boot == @boot { return }
  for index, _ in @open { @steps[index].outcome = :interrupted }
  @open.clear()
  @boot = boot
}

// Applies a new record, or fails with the reason that it isn't allowed.
pub fn Kitchen.admit(edit self, record: Record) {
  if record.event is :release(batch) {
    lots = @unapproved_in(batch)
    if not lots.is_empty() { fail Refusal.held(batch, lots) }
  }

  @apply(record)
}

// Applies a record without judging a release. That takes a pass over every step, which is too slow
// to repeat for each release in a journal that's being read.
pub fn Kitchen.apply(edit self, record: Record) {
  @notice_boot(record.boot)
  user = record.user
  if record.event.needs_supervisor() { @check_supervisor(user) }

  match record.event {
    :found => @found(user)
    :appoint(other) => @appoint(other)
    :dismiss(other) => @dismiss(other)
    :add_kettle(kettle) => @add_kettle(kettle)
    :start(batch, kettle) => @start(batch, kettle)
    :pour(batch, lot) => @pour(batch, lot, user)
    :transfer(from, into) => @transfer(from, into, user)
    :clean(kettle) => @clean(kettle, user)
    :confirm(number) => @confirm(number, user)
    :unsure(number) => @mark_unsure(number, user)
    :finish(batch) => @finish(batch)
    :fill(batch, jars) => @fill(batch, jars)
    :approve(lot, certificate) => @approved[lot] = certificate
    :withdraw(lot, _) => @withdraw(lot)
    :rule_in(number, _) => @rule(number, :ruled_in)
    :rule_out(number, _) => @rule(number, :ruled_out)
    :release(batch) => @release(batch)
  }
}

pub fn Kitchen.batch(self, name: Str) -> read Batch {
  @batches.get(name) else fail Refusal.unknown("batch", name)
}

// Returns the lots that may be in a batch and aren't on the approval list.
pub fn Kitchen.unapproved_in(self, batch: Str) -> List<Text> {
  var lots = List<Text>()
  for place in tracing.upstream(@steps, :possible, :batch(batch)) {
    if place is :lot(lot) and not @approved.has(lot) { lots.push(lot) }
  }

  lots.sorted()
}

fn Kitchen.check_supervisor(self, user: User) {
  if not @supervisors.has(user) { fail Refusal.not_supervisor(user) }
}

fn Kitchen.found(edit self, user: User) {
  if not @supervisors.is_empty() { fail Refusal.already_founded }
  @supervisors.add(user)
}

fn Kitchen.appoint(edit self, user: User) {
  if @supervisors.has(user) { fail Refusal.already_supervisor(user) }
  @supervisors.add(user)
}

fn Kitchen.dismiss(edit self, user: User) {
  @check_supervisor(user)
  if @supervisors.size == 1 { fail Refusal.last_supervisor }
  _ = @supervisors.swap_remove(user)
}

// Kettles are declared, because a mistyped name would otherwise pass for a new, clean kettle.
fn Kitchen.add_kettle(edit self, kettle: Str) {
  if @kettles.has(kettle) { fail Refusal.name_taken("kettle", kettle) }
  @kettles[kettle] = none
}

fn Kitchen.check_free(self, kettle: Str) {
  contents = @kettles.get(kettle) else fail Refusal.unknown("kettle", kettle)
  if contents is some(batch) { fail Refusal.kettle_in_use(kettle, batch) }
}

fn Kitchen.check_cooking(self, batch: Str) {
  if @batch(batch).stage != :cooking { fail Refusal.already_finished(batch) }
}

fn Kitchen.start(edit self, batch: Str, kettle: Str) {
  if @batches.has(batch) { fail Refusal.name_taken("batch", batch) }
  @check_free(kettle)
  @add_step(:start, :kettle(kettle), :batch(batch), cook: none)
  @batches[batch] = Batch { kettle, stage: :cooking }
  @kettles[kettle] = batch
}

// An unapproved lot is recorded like any other, since it may be in the kettle already.
fn Kitchen.pour(edit self, batch: Str, lot: Str, cook: User) {
  @check_cooking(batch)
  @add_step(:pour, :lot(lot), :batch(batch), cook)
}

// The source may be finished, which is how a leftover is reused.
fn Kitchen.transfer(edit self, from: Str, into: Str, cook: User) {
  if from == into { fail Refusal.into_itself }
  _ = @batch(from)
  @check_cooking(into)
  @add_step(:transfer, :batch(from), :batch(into), cook)
}

fn Kitchen.clean(edit self, kettle: Str, cook: User) {
  @check_free(kettle)
  @add_step(:cleaning, :kettle(kettle), :kettle(kettle), cook)
}

fn Kitchen.finish(edit self, batch: Str) {
  @check_cooking(batch)
  kettle = copy @batch(batch).kettle
  @add_step(:finish, :batch(batch), :kettle(kettle), cook: none)
  @kettles[kettle] = none
  @batches[batch] = Batch { kettle, stage: :finished }
}

// A step that has a cook is open until they confirm it. It really happens at some time in between,
// but is traced from where it was saved. So no step may come in between if their order would
// matter.
fn Kitchen.add_step(edit self, kind: Kind, take from: Place, take into: Place, cook: User?) {
  step = Step { kind, from, into, outcome: if cook is none { :confirmed } else { :open } }
  for index, _ in @open {
    if step.depends_on_order(@steps[index]) { fail Refusal.waiting_for(index + 1) }
  }

  if cook is some(user) { @open[@steps.size] = user }
  @steps.push(step)
}

fn Kitchen.index_of(self, number: StepNumber) -> Size {
  if number > @steps.size { fail Refusal.unknown("step", "{number}") }
  number - 1
}

fn Kitchen.cook_of_open_step(self, index: Size) -> User {
  @open.get(index) else fail Refusal.not_open(index + 1, @steps[index].outcome)
}

fn Kitchen.confirm(edit self, number: StepNumber, user: User) {
  index = @index_of(number)
  if user != @cook_of_open_step(index) { fail Refusal.not_your_step(number) }
  @close(index, :confirmed)
}

// A supervisor may do this for a cook who has gone home.
fn Kitchen.mark_unsure(edit self, number: StepNumber, user: User) {
  index = @index_of(number)
  if user != @cook_of_open_step(index) and not @supervisors.has(user) {
    fail Refusal.not_your_step(number)
  }

  @close(index, :unsure)
}

fn Kitchen.close(edit self, index: Size, outcome: Outcome) {
  @steps[index].outcome = outcome
  _ = @open.swap_remove(index)
}

// The latest ruling stands, and may overturn a cook's word or an earlier ruling.
fn Kitchen.rule(edit self, number: StepNumber, outcome: Outcome) {
  index = @index_of(number)
  if @steps[index].kind == :finish { fail Refusal.nothing_to_rule(number) }
  if @open.has(index) { fail Refusal.waiting_for(number) }  // Its cook may be about to pour.
  @steps[index].outcome = outcome
}

fn Kitchen.withdraw(edit self, lot: Str) {
  if @approved.swap_remove(lot) is none { fail Refusal.not_approved(lot) }
}

// A batch has to be finished first, so that each of its jars holds just what it does.
fn Kitchen.fill(edit self, batch: Str, jars: [Text]) {
  if @batch(batch).stage == :cooking { fail Refusal.still_cooking(batch) }
  var seen = Set<Text>()
  for jar in jars {
    if @jars.has(jar) or seen.has(jar) { fail Refusal.name_taken("jar", jar) }
    seen.add(jar)
  }

  for jar in jars { @jars[jar] = batch }
}

fn Kitchen.release(edit self, name: Str) {
  edit batch = @batches.get(name) else fail Refusal.unknown("batch", name)
  match batch.stage {
    :cooking => fail Refusal.still_cooking(name)
    :finished => batch.stage = :released
    :released => fail Refusal.already_released(name)
  }
}
