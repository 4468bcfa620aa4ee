// A cook's station, where a barcode scanner types lines. Each is a lot that's about to be poured,
// or OK to confirm the latest one.
import io
import ./journal
import ./output { print }
import ./records { Label, StepNumber }
import ./refusals { Refusal }
import ./wording

// The lock is only held while a line is saved, so any number of stations can run at once.
pub fn run(folder: Path, batch: Label) {
  journal.load(folder).kitchen.check_cooking(batch)
  print("Batch {batch}: scan a lot, pour it, and then scan OK.\n")

  var pending: StepNumber? = none, refused = 0
  io.each_stdin_line(line => {
    code = line.trim()
    if code.is_empty() { return }

    // OK only ever confirms the line just before it, even if that one was refused.
    pending = handle(folder, batch, code, pending.take()) catch Refusal(refusal) {
      print("NOT SAVED: {refusal.message()}\n")
      refused += 1
      none
    }
  })

  if pending is some(step) { abandon(folder, step) }
  if refused > 0 { fail Refusal.lines_not_saved(refused) }
}

// Returns the step that now waits for an OK, if any.
fn handle(folder: Path, batch: Label, code: [u8], pending: StepNumber?) -> StepNumber? {
  if code.equals_no_case_ascii("OK") {
    step = pending else fail Refusal.nothing_to_confirm
    print(wording.receipt(:confirm(step), journal.add(folder, :confirm(step))))
    return none
  }

  if pending is some(step) { abandon(folder, step) }
  text = code.utf8() else fail Refusal.unreadable_code
  lot = Label.of(text) else fail Refusal.unreadable_code
  kitchen = journal.add(folder, :pour(batch, lot))
  print(wording.receipt(:pour(batch, lot), kitchen))
  kitchen.steps.size
}

// Leaves a pour that got no OK to a supervisor, unless it was closed from somewhere else.
fn abandon(folder: Path, step: StepNumber) {
  kitchen = journal.add(folder, :unsure(step)) catch Refusal(:not_open(_, _)) { return }
  print(wording.receipt(:unsure(step), kitchen))
}
