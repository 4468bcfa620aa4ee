// Puts records and steps into words.
import time
import ./kitchen { Kitchen }
import ./records { Event, Record, StepNumber }
import ./steps { Place, Step, step_name }

pub fn place_name(place: Place) -> Text {
  match place {
    :lot(name) => "lot {name}"
    :batch(name) => "batch {name}"
    :kettle(name) => "kettle {name}"
  }
}

pub fn step_title(steps: [Step], index: Size) -> Text {
  step = steps[index]
  (from, into) = (place_name(step.from), place_name(step.into))
  what = match step.kind {
    :pour => "pour {from} into {into}"
    :transfer => "transfer from {from} into {into}"
    :start => "start {into} in {from}"
    :finish => "finish {from} in {into}"
    :cancel => "cancel {from} in {into}"
    :cleaning => "clean {from}"
  }

  "{step_name(index + 1, step.before)}: {what}"
}

// A step with its state.
pub fn step_line(steps: [Step], index: Size) -> Text {
  "{step_title(steps, index)}: {steps[index].outcome.words()}"
}

// Describes an event, given the kitchen just after it.
pub fn describe(event: Event, kitchen: Kitchen) -> Text {
  steps = kitchen.steps
  last = steps.size - 1
  match event {
    :found => "began the journal"
    :appoint(user) => "appointed user {user} as a supervisor"
    :dismiss(user) => "dismissed user {user} as a supervisor"
    :add_kettle(kettle) => "added kettle {kettle}"
    :start(_, _) | :pour(_, _) | :transfer(_, _) | :clean(_) | :finish(_) => step_title(steps, last)
    :cancel(_, reason) => "{step_title(steps, last)} ({reason})"
    :late(entry) => "{step_line(steps, last)} ({entry.reason})"
    :confirm(number) => "confirmed {step_settled(steps, number)}"
    :unsure(number) => "unsure of {step_settled(steps, number)}"
    :fill(batch, jars) => "filled from batch {batch}: {jars.join(", ")}"
    :approve(lot, certificate) => "approved lot {lot} ({certificate})"
    :withdraw(lot, reason) => "withdrew lot {lot} ({reason})"
    :rule_in(number, reason) => "ruled in {step_settled(steps, number)} ({reason})"
    :rule_out(number, reason) | :was_clean(number, reason) =>
      "ruled out {step_settled(steps, number)} ({reason})"
    :release(batch) => "released batch {batch}"
    :discard(batch, reason) => "discarded batch {batch} ({reason})"
  }
}

// What a confirmation or a ruling is about. At a start, there's only the residue to settle.
fn step_settled(steps: [Step], number: StepNumber) -> Text {
  index = number - 1
  title = step_title(steps, index)
  if steps[index].kind == :start { "residue at {title}" } else { title }
}

pub fn history_line(record: Record, kitchen: Kitchen) -> Text {
  "{time.format(record.at)}  user {record.user}  {describe(record.event, kitchen)}\n"
}
