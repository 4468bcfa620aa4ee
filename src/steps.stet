// The steps by which ingredients move around the kitchen.
import ./records { StepNumber, Work }

// Anything that an ingredient can be in.
pub type Place = lot(Text) | batch(Text) | kettle(Text)

pub type Kind =
  | pour      // from a lot into a batch
  | transfer  // from one batch into another: a split, a blend or a reused leftover
  | start     // a batch begins, and picks up whatever its kettle holds
  | finish    // a batch ends, and leaves a residue in its kettle
  | cancel    // a batch is taken back, and whatever may be in it stays in its kettle
  | cleaning  // of a kettle, which is both `from` and `into`

// What the journal knows about whether a step happened.
pub type Outcome =
  | open         // it's saved, and its cook has yet to confirm it
  | interrupted  // it was still open when the machine went down
  | unsure       // its cook couldn't confirm it, or it was entered late as unsure
  | confirmed    // by its cook
  | ruled_in     // a supervisor found that it happened
  | ruled_out    // a supervisor found that it didn't, or for a start, that the kettle was clean

pub data Step {
  kind: Kind,
  from: Place,
  into: Place,
  outcome: Outcome,
  before: StepNumber? = none,  // if it was entered late, the step that it was put before
}

// The step that some work stands for, whether a cook saves it on time or it's entered late.
pub fn Step.of(take work: Work, outcome: Outcome, before: StepNumber? = none) -> Step {
  match take work {
    :pour(batch, lot) => Step { kind: :pour, from: :lot(lot), into: :batch(batch), outcome, before }
    :transfer(from, into) => Step {
      kind: :transfer,
      from: :batch(from),
      into: :batch(into),
      outcome,
      before,
    }
    :clean(kettle) => Step {
      kind: :cleaning,
      from: :kettle(kettle),
      into: :kettle(kettle),
      outcome,
      before,
    }
  }
}

pub type Certainty = definite | possible

pub table Outcome.is_vouched_for(self) -> Bool {
  :confirmed or :ruled_in                        => true
  :open or :interrupted or :unsure or :ruled_out => false
}

pub table Outcome.is_unsettled(self) -> Bool {
  :open or :interrupted or :unsure      => true
  :confirmed or :ruled_in or :ruled_out => false
}

pub table Outcome.words(self) -> Str {
  :open        => "waiting for its cook"
  :interrupted => "in doubt after a power cut or restart"
  :unsure      => "marked unsure"
  :confirmed   => "confirmed"
  :ruled_in    => "ruled in"
  :ruled_out   => "ruled out"
}

// How a step is named, given its number and its `before`.
pub fn step_name(number: Int, before: Int?) -> Text {
  match before {
    some(next) => "step {number} (late, before step {next})"
    none => "step {number}"
  }
}

// Whether it matters which of two steps happens first.
pub fn Step.depends_on_order(self, other: Step) -> Bool {
  @into == other.from or @from == other.into
}

// Whether what was in `from` is now in `into` too, with this certainty.
pub fn Step.carries(self, certainty: Certainty) -> Bool {
  match @kind {
    :cleaning => false
    :start | :finish | :cancel => certainty == :possible and @outcome != :ruled_out
    :pour | :transfer => match certainty {
      :definite => @outcome.is_vouched_for()
      :possible => @outcome != :ruled_out
    }
  }
}

// Whether it's a pour or a transfer that isn't ruled out.
pub fn Step.may_add(self) -> Bool { @kind is :pour | :transfer and @carries(:possible) }

// Whether `from` is known to have nothing in it after this step.
pub fn Step.empties(self) -> Bool {
  match @kind {
    :cleaning => @outcome.is_vouched_for()
    :start => @outcome == :ruled_out
    :pour | :transfer | :finish | :cancel => false
  }
}
