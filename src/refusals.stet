// Why the kitchen won't record something, in words that tell the user what to do next.
import ./names { Noun }
import ./steps { Outcome, step_name }

pub type Refusal =
  | already_founded
  | not_supervisor(user: Int)
  | already_supervisor(user: Int)
  | last_supervisor
  | unknown(noun: Noun, name: Text)
  | unknown_step(step: Int)
  | name_taken(noun: Noun, name: Text)
  | hidden_character(noun: Noun, character: Char)
  | kettle_in_use(kettle: Text, batch: Text)
  | already_finished(batch: Text)
  | into_itself
  | waiting_for(step: Int)
  | not_open(step: Int, before: Int?, outcome: Outcome)
  | not_your_step(step: Int)
  | nothing_to_rule(step: Int)
  | is_a_start(step: Int)
  | not_a_start(step: Int, before: Int?)
  | was_not_cooking(batch: Text)
  | was_not_started(batch: Text)
  | was_cancelled(batch: Text)
  | was_in_use(kettle: Text, batch: Text)
  | not_approved(lot: Text)
  | still_cooking(batch: Text)
  | already_released(batch: Text)
  | jars_released(batch: Text)
  | discarded(batch: Text)
  | was_added_to(batch: Text)
  | cancelled(batch: Text)
  | nothing_to_confirm
  | pour_lost(step: Int)
  | unreadable_code
  | lines_not_saved(count: Int)
  | held(batch: Text, lots: List<Text>)

pub fn Refusal.message(self) -> Text {
  match self {
    :already_founded => "there's already a journal here"
    :not_supervisor(user) => "user {user} isn't a supervisor"
    :already_supervisor(user) => "user {user} is already a supervisor"
    :last_supervisor => "the kitchen would have no supervisor left"
    :unknown(noun, name) => "the journal has no {noun.name} {name}"
    :unknown_step(step) => "the journal has no step {step}"
    :name_taken(noun, name) => "there's already a {noun.name} {name}"
    :hidden_character(noun, character) =>
      "that {noun.name} name has an invisible character or an unusual space, "
        + "U+{Int(character).hex(4).upper_ascii()}, so type it again"
    :kettle_in_use(kettle, batch) => "batch {batch} is still cooking in kettle {kettle}"
    :already_finished(batch) => "batch {batch} is already finished"
    :into_itself => "a batch can't be transferred into itself"
    :waiting_for(step) => "step {step} is still open, so first confirm it or mark it unsure"
    :not_open(step, _, :confirmed) => "step {step} is already confirmed"
    :not_open(step, before, outcome) =>
      "{step_name(step, before)} is {outcome.words()}, so tell a supervisor what happened"
    :not_your_step(step) => "step {step} belongs to another cook"
    :nothing_to_rule(step) => "step {step} only ends a batch, so there's nothing to rule on"
    :is_a_start(step) => "step {step} is a start: to take it back, use `kettle cancel` while its "
      + "batch is cooking, or if its kettle was clean, a supervisor can say so with `kettle was-clean`"
    :not_a_start(step, before) => "{step_name(step, before)} isn't the start of a batch"
    :was_not_cooking(batch) => "batch {batch} wasn't cooking at that point"
    :was_not_started(batch) => "batch {batch} hadn't been started at that point"
    :was_cancelled(batch) => "batch {batch} had been cancelled at that point"
    :was_in_use(kettle, batch) => "batch {batch} was cooking in kettle {kettle} at that point"
    :not_approved(lot) => "lot {lot} isn't on the approval list"
    :still_cooking(batch) => "batch {batch} isn't finished yet"
    :already_released(batch) => "batch {batch} is already released"
    :jars_released(batch) => "batch {batch} was released with jars, and a discard takes them out "
      + "of any recall, so add --jars-destroyed if they were all destroyed"
    :discarded(batch) => "batch {batch} has been discarded"
    :was_added_to(batch) =>
      "something may have gone into batch {batch}, so it takes a supervisor to cancel it"
    :cancelled(batch) => "batch {batch} has been cancelled"
    :nothing_to_confirm => "no pour is waiting for an OK"
    :pour_lost(step) => "the journal no longer has that pour as step {step}, so tell a supervisor"
    :unreadable_code => "that isn't a lot's code, so scan it again"
    :lines_not_saved(count) => "{count.with_noun("line", "lines")} couldn't be saved"
    :held(batch, lots) => "batch {batch} is held, as it may contain unapproved {lots.join(", ")}"
  }
}
