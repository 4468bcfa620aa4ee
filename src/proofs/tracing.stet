// How a trace changes when the list of steps does.
part of tracing

// A trace only depends on what each step passes on and shows clean. So a doubt loses nothing, and
// it makes no difference that a step was entered late.
pub proof fn same_effect(
  was: [Step],
  now: [Step],
  certainty: Certainty,
  source: Place,
  place: Place,
) {
  require was.size == now.size
  require every i in 0..was.size {
    was[i].from == now[i].from
      and was[i].into == now[i].into
      and passes_on(was[i], certainty) == passes_on(now[i], certainty)
      and shows_clean(was[i]) == shows_clean(now[i])
  }

  claim reaches(was, certainty, source, place) == reaches(now, certainty, source, place)

  if was.size > 0 {
    last = was.size - 1
    same_effect(was[..last], now[..last], certainty, source, place)
    same_effect(was[..last], now[..last], certainty, source, was[last].from)
  }
}

// Whether a step still passes on what it did, and hasn't come to show a kettle clean.
pub spec fn loses_nothing(was: Step, now: Step) -> Bool {
  (passes_on(now, :possible) or not passes_on(was, :possible))
    and (shows_clean(was) or not shows_clean(now))
}

// Ruling a step out or showing a kettle clean loses nothing of a source that never got to the step.
pub proof fn only_lost_where_met(was: [Step], now: [Step], source: Place, place: Place) {
  require was.size == now.size
  require every i in 0..was.size { was[i].from == now[i].from and was[i].into == now[i].into }
  require every i in 0..was.size {
    if reaches(was[..i], :possible, source, was[i].from) { loses_nothing(was[i], now[i]) }
  }

  claim if reaches(was, :possible, source, place) { reaches(now, :possible, source, place) }

  if was.size > 0 {
    last = was.size - 1
    only_lost_where_met(was[..last], now[..last], source, place)
    only_lost_where_met(was[..last], now[..last], source, was[last].from)
  }
}

// Nor does one more step, wherever it goes, unless it cleans a kettle that the source had got to.
pub proof fn insertion_loses_nothing(
  was: [Step],
  at: Int,
  step: Step,
  source: Place,
  place: Place,
) {
  require 0 <= at <= was.size
  require if shows_clean(step) { not reaches(was[..at], :possible, source, step.from) }
  claim if reaches(was, :possible, source, place) {
    reaches(inserted(was, at, step), :possible, source, place)
  }

  if at < was.size {
    last = was.size - 1
    insertion_loses_nothing(was[..last], at, step, source, place)
    insertion_loses_nothing(was[..last], at, step, source, was[last].from)
  }
}

// If no step has drawn on a kettle since its cleaning, that cleaning's outcome affects nothing
// else.
pub proof fn cleaning_stays_in_kettle(
  was: [Step],
  now: [Step],
  at: Int,
  source: Place,
  place: Place,
) {
  require was.size == now.size and 0 <= at < was.size
  require every i in 0..was.size { i == at or was[i] == now[i] }
  require was[at].kind == :cleaning and now[at].kind == :cleaning and was[at].from == now[at].from
  require every i in at + 1..was.size { was[i].from != was[at].from }
  require place != was[at].from
  claim reaches(was, :possible, source, place) == reaches(now, :possible, source, place)

  last = was.size - 1
  if at < last {
    cleaning_stays_in_kettle(was[..last], now[..last], at, source, place)
    cleaning_stays_in_kettle(was[..last], now[..last], at, source, was[last].from)
  }
}

// Only kettles are ever emptied, so a lot always holds itself.
pub proof fn lot_holds_itself(steps: [Step], lot: Place) {
  require lot is :lot(_)
  require every step in steps {
    if step.kind is :cleaning | :start { step.from is :kettle(_) }
  }

  claim reaches(steps, :possible, lot, lot)

  if steps.size > 0 { lot_holds_itself(steps[..steps.size - 1], lot) }
}

// Whatever is somewhere new has left its source by some step.
pub proof fn leaves_by_a_step(steps: [Step], source: Place, place: Place) {
  require reaches(steps, :possible, source, place) and source != place
  claim any step in steps { step.from == source }

  last = steps.size - 1
  if reaches(steps[..last], :possible, source, place) {
    leaves_by_a_step(steps[..last], source, place)
  } else if steps[last].from != source {
    leaves_by_a_step(steps[..last], source, steps[last].from)
  }
}

// And it has arrived by some step.
pub proof fn arrives_by_a_step(steps: [Step], source: Place, place: Place) {
  require reaches(steps, :possible, source, place) and source != place
  claim any step in steps { step.into == place }

  last = steps.size - 1
  if reaches(steps[..last], :possible, source, place) {
    arrives_by_a_step(steps[..last], source, place)
  }
}

// Whatever is definite is possible too.
pub proof fn definite_is_possible(steps: [Step], source: Place, place: Place) {
  require reaches(steps, :definite, source, place)
  claim reaches(steps, :possible, source, place)

  if steps.last() is some(last) {
    earlier = steps[..steps.size - 1]
    from = if reaches(earlier, :definite, source, place) { place } else { last.from }
    definite_is_possible(earlier, source, from)
  }
}

// **An unconfirmed cleaning never breaks the chain.** What a batch left in its kettle is still
// there after any steps, unless one is a cleaning that someone vouched for, or a start at which a
// supervisor found the kettle clean. It's worded by outcomes, so that it checks `shows_clean` too.
// `finish` may be a cancel.
pub proof fn residue_stays(steps: [Step], finish: Int, source: Place) {
  require 0 <= finish < steps.size
  require steps[finish].kind is :finish | :cancel and steps[finish].outcome == :confirmed
  require reaches(steps[..finish], :possible, source, steps[finish].from)
  require every i in finish + 1..steps.size {
    if steps[i].from == steps[finish].into {
      (steps[i].kind == :cleaning
          and steps[i].outcome is :open | :interrupted | :unsure | :ruled_out)
        or (steps[i].kind == :start and steps[i].outcome != :ruled_out)
    }
  }

  claim reaches(steps, :possible, source, steps[finish].into)

  last = steps.size - 1
  if finish < last { residue_stays(steps[..last], finish, source) }
}

// That residue is then in the kettle's next batch for good, whatever steps follow.
pub proof fn residue_reaches_next_batch(steps: [Step], finish: Int, start: Int, source: Place) {
  require 0 <= finish < start < steps.size
  require steps[finish].kind is :finish | :cancel and steps[finish].outcome == :confirmed
  require reaches(steps[..finish], :possible, source, steps[finish].from)
  require every i in finish + 1..start {
    if steps[i].from == steps[finish].into {
      (steps[i].kind == :cleaning
          and steps[i].outcome is :open | :interrupted | :unsure | :ruled_out)
        or (steps[i].kind == :start and steps[i].outcome != :ruled_out)
    }
  }

  require steps[start].kind == :start and steps[start].outcome != :ruled_out
  require steps[start].from == steps[finish].into and steps[start].into is :batch(_)
  require every step in steps {
    if step.kind is :cleaning | :start { step.from is :kettle(_) }
  }

  claim reaches(steps, :possible, source, steps[start].into)

  last = steps.size - 1
  if start < last {
    residue_reaches_next_batch(steps[..last], finish, start, source)
  } else {
    residue_stays(steps[..last], finish, source)
  }
}
