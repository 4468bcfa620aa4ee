// What each report has to say, word for word. Only claims use this, and it shares no helper with
// the code that writes the reports.
import ./kitchen { Kitchen }
import ./layout { Report }
import ./steps { Place }
import ./tracing

pub spec fn may_be_in(kitchen: Kitchen, lot: Str, place: Place) -> Bool {
  tracing.reaches(kitchen.timeline(), :possible, :lot(lot), place)
}

pub spec fn is_surely_in(kitchen: Kitchen, lot: Str, place: Place) -> Bool {
  tracing.reaches(kitchen.timeline(), :definite, :lot(lot), place)
}

pub spec fn is_tainted(kitchen: Kitchen, place: Place) -> Bool {
  any lot: Text {
    may_be_in(kitchen, lot, place) and not kitchen.approved.has(lot)
  }
}

pub spec fn lot_words(kitchen: Kitchen, lot: Str) -> [u8] {
  certificate = kitchen.approved.get(lot) else return "lot {lot}: NOT APPROVED".bytes
  "lot {lot}: approved ({certificate})".bytes
}

// A batch with its status. No claim uses this for a name that isn't a batch's.
pub spec fn batch_words(kitchen: Kitchen, name: Str) -> [u8] {
  tainted = is_tainted(kitchen, :batch(name))
  "batch {name}: ".bytes + match kitchen.batches.get(name)?.stage {
    some(:cooking) => if tainted { "cooking, HELD".bytes } else { "cooking".bytes }
    some(:finished) => if tainted { "HELD".bytes } else { "ready for release".bytes }
    some(:released) => if tainted { "RECALL".bytes } else { "released".bytes }
    some(:cancelled) => "cancelled".bytes
    some(:discarded_after_release) => "discarded after release".bytes
    some(:discarded) | none => "discarded".bytes
  }
}

// Every lot that may be in the batch is listed, and says whether it's approved.
pub spec fn omits_no_lot(report: Report, kitchen: Kitchen, batch: Str) -> Bool {
  every lot: Text {
    if may_be_in(kitchen, lot, :batch(batch)) {
      title = if is_surely_in(kitchen, lot, :batch(batch)) { "Definite" } else { "Possible" }
      report.lists(title, lot_words(kitchen, lot))
    }
  }
}

// No lot is called definite or possible unless it is.
pub spec fn invents_no_lot(report: Report, kitchen: Kitchen, batch: Str) -> Bool {
  every section in report.sections {
    every line in section.lines {
      if section.title == "Definite" {
        any lot: Text {
          is_surely_in(kitchen, lot, :batch(batch)) and line.bytes == lot_words(kitchen, lot)
        }
      } else if section.title == "Possible" {
        any lot: Text {
          may_be_in(kitchen, lot, :batch(batch)) and line.bytes == lot_words(kitchen, lot)
        }
      }
    }
  }
}

// A batch with its status and all its jars, in the order that they were filled.
pub spec fn batch_and_jars(kitchen: Kitchen, name: Str) -> [u8] {
  jars = jars_from(kitchen.jars.entry_list(), name)
  if jars.is_empty() { return batch_words(kitchen, name) }
  batch_words(kitchen, name) + "; jars ".bytes + jars.map(jar => jar.bytes).join(", ".bytes)
}

pub spec fn jars_from(fillings: [MapEntry<Text, Text>], batch: Str) -> [Text] {
  fillings.filter(filling => filling.value == batch).map(filling => filling.key)
}

// Every batch that the lot may be in is listed, whatever its stage.
pub spec fn omits_no_batch(report: Report, kitchen: Kitchen, lot: Str) -> Bool {
  every name: Text {
    if may_be_in(kitchen, lot, :batch(name)) {
      title = if is_surely_in(kitchen, lot, :batch(name)) { "Definitely in" } else { "Possibly in" }
      report.lists(title, batch_and_jars(kitchen, name))
    }
  }
}

// A lot isn't said to be definitely in a batch unless it is.
pub spec fn overstates_no_batch(report: Report, kitchen: Kitchen, lot: Str) -> Bool {
  every section in report.sections {
    every line in section.lines {
      if section.title == "Definitely in" {
        any name: Text {
          is_surely_in(kitchen, lot, :batch(name)) and line.bytes == batch_and_jars(kitchen, name)
        }
      }
    }
  }
}

// A batch is held, or has to be recalled, from when it's started until it's discarded or cancelled.
pub spec fn is_held(kitchen: Kitchen, name: Str) -> Bool {
  kitchen.batches.get(name) is some(batch)
    and batch.stage is :cooking | :finished | :released
    and is_tainted(kitchen, :batch(name))
}
