// What a user is told once an event is saved: whether to go ahead or STOP, and what's in doubt.
import ./kitchen { Kitchen }
import ./records { Event, LateEntry }
import ./report_rules { is_tainted }
import ./reports
import ./steps { Place }
import ./wording { describe, step_title }

// `kitchen` is the one just after the event.
pub fn receipt(event: Event, kitchen: Kitchen) -> Text {
  // **No cook is told to go ahead into a batch that may hold an unapproved lot.** They're told to
  // stop.
  claim if batch_worked_on(event) is some(batch) and is_tainted(kitchen, :batch(batch)) {
    result.bytes
      == describe(event, kitchen).bytes
        + ['\n']
        + stop_words(kitchen.unapproved_in(batch))
        + reminders(event, kitchen).bytes
  }

  advice: Text = match event {
    :pour(batch, _) | :transfer(_, batch) => stop_or(go_ahead, kitchen.unapproved_in(batch))
    :start(batch, _) | :fill(batch, _) => stop_or("", kitchen.unapproved_in(batch))
    :clean(_) => go_ahead
    :late(_) => reports.status_changes(kitchen).text()
    else => ""
  }

  "{describe(event, kitchen)}\n{advice}{reminders(event, kitchen)}"
}

const go_ahead: Str = "Saved. Go ahead, and then confirm it.\n"

fn stop_or(all_clear: Str, unapproved: [Text]) -> Text {
  claim if not unapproved.is_empty() { result.bytes == stop_words(unapproved) }

  if unapproved.is_empty() { return all_clear }
  "STOP and call a supervisor. Not on the approval list: {unapproved.join(", ")}\n"
}

// A transfer is traced from where it was saved. If it's done after something more has gone into its
// source, it carries that too, and the journal can only know if it's saved again.
fn reminders(event: Event, kitchen: Kitchen) -> Text {
  source: Place = match event {
    :pour(batch, _) | :transfer(_, batch) => :batch(batch)
    :late(LateEntry { work: :pour(batch, _) | :transfer(_, batch), .. }) => :batch(batch)
    else => return ""
  }

  var text = ""
  for index in kitchen.order {
    step = kitchen.steps[index]
    if step.kind == :transfer and step.outcome is :interrupted | :unsure and step.from == source {
      title = step_title(kitchen.steps, index)
      text += "In doubt: {title}. If it's still to be done, save it again.\n"
    }
  }

  text
}

// The batch that a cook is about to add to, or is putting in jars.
spec fn batch_worked_on(event: Event) -> Text? {
  match event {
    :start(batch, _) | :pour(batch, _) | :transfer(_, batch) | :fill(batch, _) => batch
    else => none
  }
}

spec fn stop_words(lots: [Text]) -> [u8] {
  "STOP and call a supervisor. Not on the approval list: ".bytes
    + lots.map(lot => lot.bytes).join(", ".bytes)
    + ['\n']
}
