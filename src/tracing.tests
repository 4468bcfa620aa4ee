import ./steps { Outcome }

fn pour(lot: Str, batch: Str, outcome: Outcome = :confirmed) -> Step {
  Step { kind: :pour, from: :lot(lot), into: :batch(batch), outcome }
}

fn transfer(from: Str, into: Str, outcome: Outcome = :confirmed) -> Step {
  Step { kind: :transfer, from: :batch(from), into: :batch(into), outcome }
}

fn start(batch: Str, outcome: Outcome = :confirmed) -> Step {
  Step { kind: :start, from: :kettle("K"), into: :batch(batch), outcome }
}

fn finish(batch: Str) -> Step {
  Step { kind: :finish, from: :batch(batch), into: :kettle("K"), outcome: :confirmed }
}

fn cleaning(outcome: Outcome) -> Step {
  Step { kind: :cleaning, from: :kettle("K"), into: :kettle("K"), outcome }
}

// How sure we are that the chilli is in this batch. The two directions have to agree.
fn chilli_in(steps: [Step], batch: Str) -> Certainty? {
  var order = List<Size>()
  for index in 0..steps.size { order.push(index) }
  for certainty in [Certainty.definite, Certainty.possible] {
    is_found =
      upstream(steps, order, certainty, Set.of([Place.batch(batch)])).places.has(:lot("chilli"))
    sources = Set.of([Place.lot("chilli")])
    expect downstream(steps, order, certainty, sources).places.has(:batch(batch)) == is_found
    if is_found { return certainty }
  }

  none
}

test "a lot is only as sure as the least sure step on its way" {
  expect chilli_in([pour("chilli", "A"), transfer("A", "B")], "B") == :definite
  expect chilli_in([pour("chilli", "A", :interrupted), transfer("A", "B")], "B") == :possible
  expect chilli_in([pour("chilli", "A"), transfer("A", "B", :unsure)], "B") == :possible
  expect chilli_in([pour("chilli", "A", :ruled_out), transfer("A", "B")], "B") is none
}

test "ruling out one way in leaves the others" {
  steps = [pour("chilli", "A", :open), pour("chilli", "B", :ruled_out), transfer("A", "B")]
  expect chilli_in(steps, "B") == :possible
}

test "what's poured after a split stays out of it, until it's blended back" {
  steps: List<Step> = [transfer("A", "B"), pour("chilli", "A")]
  expect chilli_in(steps, "B") is none
  expect chilli_in(steps + [transfer("B", "A"), transfer("A", "B")], "B") == :definite
}

test "only a cleaning that someone vouched for stops a residue" {
  outcome = each(Outcome.all)
  steps = [pour("chilli", "A"), finish("A"), cleaning(outcome), start("B"), finish("B"), start("C")]
  if outcome is :confirmed | :ruled_in {
    expect chilli_in(steps, "C") is none
  } else {
    expect chilli_in(steps, "C") == :possible
  }
}

test "a kettle that was found clean passes nothing to later batches either" {
  steps = [pour("chilli", "A"), finish("A"), start("B", :ruled_out), finish("B"), start("C")]
  expect chilli_in(steps, "B") is none and chilli_in(steps, "C") is none
}
