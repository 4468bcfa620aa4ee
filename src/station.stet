// A cook's station, where a barcode scanner types lines. Each is a lot that's about to be poured,
// or OK to confirm the latest one.
import io
import ./journal
import ./names
import ./output { print }
import ./receipts
import ./records { Label }
import ./refusals { Refusal }
import ./requests { Pour }

// The lock is only held while a line is saved, so any number of stations can run at once.
pub fn run(folder: Path, batch: Label) {
  check_batch(folder, batch)
  print("Batch {batch}: scan a lot, pour it, and then scan OK.\n")

  var pending: Pour? = none, refused = 0
  io.each_stdin_line(line => {
    code = line.trim()
    if code.is_empty() { return }

    // OK only ever confirms the line just before it, even if that one was refused.
    pending = handle(folder, batch, code, pending.take()) catch Refusal(refusal) {
      print("NOT SAVED: {refusal.message()}\n")
      refused += 1
      none
    }
  })

  if pending is some(pour) { abandon(folder, pour) }
  if refused > 0 { fail Refusal.lines_not_saved(refused) }
}

fn check_batch(folder: Path, batch: Label) {
  kitchen = journal.load(folder).kitchen
  kitchen.check_name(:batch, batch)
  kitchen.check_cooking(batch)
}

// Returns the pour that now waits for an OK, if any.
fn handle(folder: Path, batch: Label, code: [u8], pending: Pour?) -> Pour? {
  if code.equals_no_case_ascii("OK") {
    pour = pending else fail Refusal.nothing_to_confirm
    kitchen = journal.add(folder, :confirm_pour(pour))
    print(receipts.receipt(:confirm(pour.step), kitchen))
    return none
  }

  if pending is some(pour) { abandon(folder, pour) }
  lot = read_lot(code)
  kitchen = journal.add(folder, :plain(:pour(batch, lot)))
  print(receipts.receipt(:pour(batch, lot), kitchen))
  Pour { step: kitchen.steps.size, batch, lot }
}

fn read_lot(code: [u8]) -> Label {
  text = code.utf8() else fail Refusal.unreadable_code
  if Label.of(text) is some(lot) { return lot }

  // No Label has a mark that turns the text's direction, so the kitchen's rules never see those.
  if names.first_hidden(text) is some(character) { fail Refusal.hidden_character(:lot, character) }
  fail Refusal.unreadable_code
}

// Leaves a pour that got no OK to a supervisor, unless it was closed from somewhere else.
fn abandon(folder: Path, pour: Pour) {
  kitchen = journal.add(folder, :abandon_pour(pour)) catch Refusal(:not_open(_, _, _)) { return }
  print(receipts.receipt(:unsure(pour.step), kitchen))
}
