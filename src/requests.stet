// What a command asks to have recorded. Most just give an event. The others also say something that
// `Kitchen.admit` goes by, and that the journal doesn't save.
import ./records { Event, Label, StepNumber }

// A pour that a station has saved, and that waits for its OK.
pub data Pour { step: StepNumber, batch: Label, lot: Label }

pub type Request =
  | plain(Event)
  | discard_with_jars(batch: Label, reason: Label)  // with the word that its jars were destroyed
  | confirm_pour(Pour)                              // only if that step is still this pour
  | abandon_pour(Pour)                              // mark it unsure, on the same condition

// The event that's saved if the request is accepted.
pub fn Request.event(self) -> Event {
  claim if self is :plain(event) { result == event }

  match self {
    :plain(event) => event
    :discard_with_jars(batch, reason) => :discard(batch, reason)
    :confirm_pour(pour) => :confirm(pour.step)
    :abandon_pour(pour) => :unsure(pour.step)
  }
}
