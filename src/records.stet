// What the journal saves. Everything else is worked out by replaying these.
import json { Json }

// The name of a lot, a batch, a kettle or a jar, or someone's note. It's compared exactly.
pub type Label = Text where is_label(it), "has to be one line, with no space at either end"

fn is_label(text: Str) -> Bool {
  not text.is_empty() and text == text.trim() and not text.chars.any(c => c.is_unsafe_to_print())
}

// A Linux user id.
pub type User = Int where 0 <= it < 0xffff_ffff

// Steps are numbered from 1, in the order that they were saved.
pub type StepNumber = Int where it >= 1

pub type Jars = List<Label> where it.size > 0

pub type Work =
  | pour(batch: Label, lot: Label)
  | transfer(from: Label, into: Label)
  | clean(kettle: Label)

// Work that was done off the record, just before the step that's named.
pub data LateEntry { work: Work, before: StepNumber, reason: Label, is_unsure: Bool }

pub type Event =
  | found
  | appoint(user: User)
  | dismiss(user: User)
  | add_kettle(kettle: Label)
  | start(batch: Label, kettle: Label)
  | pour(batch: Label, lot: Label)
  | transfer(from: Label, into: Label)
  | clean(kettle: Label)
  | confirm(step: StepNumber)
  | unsure(step: StepNumber)
  | finish(batch: Label)
  | fill(batch: Label, jars: Jars)
  | approve(lot: Label, certificate: Label)
  | withdraw(lot: Label, reason: Label)
  | rule_in(step: StepNumber, reason: Label)
  | rule_out(step: StepNumber, reason: Label)
  | release(batch: Label)
  | discard(batch: Label, reason: Label)
  | was_clean(step: StepNumber, reason: Label)
  | late(entry: LateEntry)
  | cancel(batch: Label, reason: Label)

// `boot` is the kernel's id for the time between two restarts. The order of the records is what
// counts, so `at` is only shown, and a clock that's wrong after a power cut does no harm.
pub data Record { at: Moment, boot: Text, user: User, event: Event }

pub Record is Json { is_saved = true }

// A cook may record the others, but not always. A new cancel takes a supervisor once something has
// gone into its batch (`Kitchen.check_cancel`), and so does marking another cook's step unsure.
pub table Event.always_needs_supervisor(self) -> Bool {
  :appoint(_) or :dismiss(_) or :add_kettle(_)        => true
  :approve(_, _) or :withdraw(_, _) or :release(_)    => true
  :rule_in(_, _) or :rule_out(_, _)                   => true
  :discard(_, _) or :was_clean(_, _) or :late(_)      => true
  :found or :start(_, _) or :finish(_) or :fill(_, _) => false
  :pour(_, _) or :transfer(_, _) or :clean(_)         => false
  :confirm(_) or :unsure(_) or :cancel(_, _)          => false
}
