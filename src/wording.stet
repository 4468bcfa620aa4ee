// Puts records and steps into words.
import time
import ./kitchen { Kitchen }
import ./records { Event, LateEntry, Record, StepNumber }
import ./report_rules { is_tainted }
import ./reports
import ./steps { Place, Step, step_name }

pub fn place_name(place: Place) -> Text {
  match place {
    :lot(name) => "lot {name}"
    :batch(name) => "batch {name}"
    :kettle(name) => "kettle {name}"
  }
}

pub fn step_title(steps: [Step], index: Size) -> Text {
  step = steps[index]
  (from, into) = (place_name(step.from), place_name(step.into))
  what = match step.kind {
    :pour => "pour {from} into {into}"
    :transfer => "transfer from {from} into {into}"
    :start => "start {into} in {from}"
    :finish => "finish {from} in {into}"
    :cancel => "cancel {from} in {into}"
    :cleaning => "clean {from}"
  }

  "{step_name(index + 1, step.before)}: {what}"
}

// A step with its state.
pub fn step_line(steps: [Step], index: Size) -> Text {
  "{step_title(steps, index)}: {steps[index].outcome.words()}"
}

// Describes an event, given the kitchen just after it.
fn describe(event: Event, kitchen: Kitchen) -> Text {
  steps = kitchen.steps
  last = steps.size - 1
  match event {
    :found => "began the journal"
    :appoint(user) => "appointed user {user} as a supervisor"
    :dismiss(user) => "dismissed user {user} as a supervisor"
    :add_kettle(kettle) => "added kettle {kettle}"
    :start(_, _) | :pour(_, _) | :transfer(_, _) | :clean(_) | :finish(_) => step_title(steps, last)
    :cancel(_, reason) => "{step_title(steps, last)} ({reason})"
    :late(entry) => "{step_line(steps, last)} ({entry.reason})"
    :confirm(number) => "confirmed {step_settled(steps, number)}"
    :unsure(number) => "unsure of {step_settled(steps, number)}"
    :fill(batch, jars) => "filled from batch {batch}: {jars.join(", ")}"
    :approve(lot, certificate) => "approved lot {lot} ({certificate})"
    :withdraw(lot, reason) => "withdrew lot {lot} ({reason})"
    :rule_in(number, reason) => "ruled in {step_settled(steps, number)} ({reason})"
    :rule_out(number, reason) | :was_clean(number, reason) =>
      "ruled out {step_settled(steps, number)} ({reason})"
    :release(batch) => "released batch {batch}"
    :discard(batch, reason) => "discarded batch {batch} ({reason})"
  }
}

// What a confirmation or a ruling is about. At a start, there's only the residue to settle.
fn step_settled(steps: [Step], number: StepNumber) -> Text {
  index = number - 1
  title = step_title(steps, index)
  if steps[index].kind == :start { "residue at {title}" } else { title }
}

pub fn history_line(record: Record, kitchen: Kitchen) -> Text {
  "{time.format(record.at)}  user {record.user}  {describe(record.event, kitchen)}\n"
}

// The batch that a cook is about to add to, or is putting in jars.
spec fn batch_worked_on(event: Event) -> Text? {
  match event {
    :start(batch, _) | :pour(batch, _) | :transfer(_, batch) | :fill(batch, _) => batch
    else => none
  }
}

spec fn stop_words(lots: [Text]) -> [u8] {
  "STOP and call a supervisor. Not on the approval list: ".bytes
    + lots.map(lot => lot.bytes).join(", ".bytes)
    + ['\n']
}

// What the user is told once an event is saved.
pub fn receipt(event: Event, kitchen: Kitchen) -> Text {
  // **No cook is told to go ahead into a batch that may hold an unapproved lot.** They're told to
  // stop.
  claim if batch_worked_on(event) is some(batch) and is_tainted(kitchen, :batch(batch)) {
    result.bytes
      == describe(event, kitchen).bytes
        + ['\n']
        + stop_words(kitchen.unapproved_in(batch))
        + reminders(event, kitchen).bytes
  }

  advice: Text = match event {
    :pour(batch, _) | :transfer(_, batch) => stop_or(go_ahead, kitchen.unapproved_in(batch))
    :start(batch, _) | :fill(batch, _) => stop_or("", kitchen.unapproved_in(batch))
    :clean(_) => go_ahead
    :late(_) => reports.status_changes(kitchen).text()
    else => ""
  }

  "{describe(event, kitchen)}\n{advice}{reminders(event, kitchen)}"
}

const go_ahead: Str = "Saved. Go ahead, and then confirm it.\n"

fn stop_or(all_clear: Str, unapproved: [Text]) -> Text {
  claim if not unapproved.is_empty() { result.bytes == stop_words(unapproved) }

  if unapproved.is_empty() { return all_clear }
  "STOP and call a supervisor. Not on the approval list: {unapproved.join(", ")}\n"
}

// A transfer is traced from where it was saved. If it's done after something more has gone into its
// source, it carries that too, and the journal can only know if it's saved again.
fn reminders(event: Event, kitchen: Kitchen) -> Text {
  source: Place = match event {
    :pour(batch, _) | :transfer(_, batch) => :batch(batch)
    :late(LateEntry { work: :pour(batch, _) | :transfer(_, batch), .. }) => :batch(batch)
    else => return ""
  }

  var text = ""
  for index in kitchen.order {
    step = kitchen.steps[index]
    if step.kind == :transfer and step.outcome is :interrupted | :unsure and step.from == source {
      title = step_title(kitchen.steps, index)
      text += "In doubt: {title}. If it's still to be done, save it again.\n"
    }
  }

  text
}
