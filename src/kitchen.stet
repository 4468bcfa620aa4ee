// The state of the kitchen, and the rules for what may be recorded next.
import ./records { Record, StepNumber, User }
import ./refusals { Refusal }
import ./steps { Kind, Outcome, Place, Step }

pub type Stage = cooking | finished
pub data Batch { kettle: Text, stage: Stage }

pub type Kitchen {
  pub readonly steps: List<Step> = [],
  pub readonly supervisors: Set<User> = Set(),
  pub readonly batches: Map<Text, Batch> = Map(),
  kettles: Map<Text, Text?> = Map(),  // the batch that's cooking in each
  open: Map<Size, User> = Map(),      // the cook of each open step, by its index in `steps`
  boot: Text = "",
}

pub fn Kitchen.new() -> Kitchen { Kitchen {} }

// Once the machine has restarted, the steps that were open are for a supervisor to decide.
pub fn Kitchen.notice_boot(edit self, boot: Str) {
  if boot == @boot { return }
  for index, _ in @open { @steps[index].outcome = :interrupted }
  @open.clear()
  @boot = boot
}

// Applies a record, or fails with the reason that it isn't allowed.
pub fn Kitchen.apply(edit self, record: Record) {
  @notice_boot(record.boot)
  user = record.user
  if record.event.needs_supervisor() { @check_supervisor(user) }

  match record.event {
    :found => @found(user)
    :appoint(other) => @appoint(other)
    :dismiss(other) => @dismiss(other)
    :add_kettle(kettle) => @add_kettle(kettle)
    :start(batch, kettle) => @start(batch, kettle)
    :pour(batch, lot) => @pour(batch, lot, user)
    :transfer(from, into) => @transfer(from, into, user)
    :clean(kettle) => @clean(kettle, user)
    :confirm(number) => @confirm(number, user)
    :unsure(number) => @mark_unsure(number, user)
    :finish(batch) => @finish(batch)
  }
}

pub fn Kitchen.batch(self, name: Str) -> read Batch {
  @batches.get(name) else fail Refusal.unknown("batch", name)
}

fn Kitchen.check_supervisor(self, user: User) {
  if not @supervisors.has(user) { fail Refusal.not_supervisor(user) }
}

fn Kitchen.found(edit self, user: User) {
  if not @supervisors.is_empty() { fail Refusal.already_founded }
  @supervisors.add(user)
}

fn Kitchen.appoint(edit self, user: User) {
  if @supervisors.has(user) { fail Refusal.already_supervisor(user) }
  @supervisors.add(user)
}

fn Kitchen.dismiss(edit self, user: User) {
  @check_supervisor(user)
  if @supervisors.size == 1 { fail Refusal.last_supervisor }
  _ = @supervisors.swap_remove(user)
}

// Kettles are declared, because a mistyped name would otherwise pass for a new, clean kettle.
fn Kitchen.add_kettle(edit self, kettle: Str) {
  if @kettles.has(kettle) { fail Refusal.name_taken("kettle", kettle) }
  @kettles[kettle] = none
}

fn Kitchen.check_free(self, kettle: Str) {
  contents = @kettles.get(kettle) else fail Refusal.unknown("kettle", kettle)
  if contents is some(batch) { fail Refusal.kettle_in_use(kettle, batch) }
}

fn Kitchen.check_cooking(self, batch: Str) {
  if @batch(batch).stage != :cooking { fail Refusal.already_finished(batch) }
}

fn Kitchen.start(edit self, batch: Str, kettle: Str) {
  if @batches.has(batch) { fail Refusal.name_taken("batch", batch) }
  @check_free(kettle)
  @add_step(:start, :kettle(kettle), :batch(batch), cook: none)
  @batches[batch] = Batch { kettle, stage: :cooking }
  @kettles[kettle] = batch
}

fn Kitchen.pour(edit self, batch: Str, lot: Str, cook: User) {
  @check_cooking(batch)
  @add_step(:pour, :lot(lot), :batch(batch), cook)
}

// The source may be finished, which is how a leftover is reused.
fn Kitchen.transfer(edit self, from: Str, into: Str, cook: User) {
  if from == into { fail Refusal.into_itself }
  _ = @batch(from)
  @check_cooking(into)
  @add_step(:transfer, :batch(from), :batch(into), cook)
}

fn Kitchen.clean(edit self, kettle: Str, cook: User) {
  @check_free(kettle)
  @add_step(:cleaning, :kettle(kettle), :kettle(kettle), cook)
}

fn Kitchen.finish(edit self, batch: Str) {
  @check_cooking(batch)
  kettle = copy @batch(batch).kettle
  @add_step(:finish, :batch(batch), :kettle(kettle), cook: none)
  @kettles[kettle] = none
  @batches[batch] = Batch { kettle, stage: :finished }
}

// A step that has a cook is open until they confirm it. It really happens at some time in between,
// but is traced from where it was saved. So no step may come in between if their order would
// matter.
fn Kitchen.add_step(edit self, kind: Kind, take from: Place, take into: Place, cook: User?) {
  step = Step { kind, from, into, outcome: if cook is none { :confirmed } else { :open } }
  for index, _ in @open {
    if step.depends_on_order(@steps[index]) { fail Refusal.waiting_for(index + 1) }
  }

  if cook is some(user) { @open[@steps.size] = user }
  @steps.push(step)
}

fn Kitchen.index_of(self, number: StepNumber) -> Size {
  if number > @steps.size { fail Refusal.unknown("step", "{number}") }
  number - 1
}

fn Kitchen.cook_of_open_step(self, index: Size) -> User {
  @open.get(index) else fail Refusal.not_open(index + 1, @steps[index].outcome)
}

fn Kitchen.confirm(edit self, number: StepNumber, user: User) {
  index = @index_of(number)
  if user != @cook_of_open_step(index) { fail Refusal.not_your_step(number) }
  @close(index, :confirmed)
}

// A supervisor may do this for a cook who has gone home.
fn Kitchen.mark_unsure(edit self, number: StepNumber, user: User) {
  index = @index_of(number)
  if user != @cook_of_open_step(index) and not @supervisors.has(user) {
    fail Refusal.not_your_step(number)
  }

  @close(index, :unsure)
}

fn Kitchen.close(edit self, index: Size, outcome: Outcome) {
  @steps[index].outcome = outcome
  _ = @open.swap_remove(index)
}
