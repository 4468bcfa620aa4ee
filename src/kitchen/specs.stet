// The terms that the kitchen's claims are stated in. Only claims use these. Some look like the code
// that they check, and have to stay apart from it, or one slip would change both.
part of kitchen

// ---- Where a lot may be ----

pub spec fn Kitchen.timeline(self) -> [Step] { tracing.in_order(@steps, @order) }

// How many steps come before this one in the kitchen's order.
spec fn place_of(kitchen: Kitchen, number: Int) -> Int {
  claim 0 <= result <= kitchen.order.size
  claim every at in 0..kitchen.order.size {
    if kitchen.order[at] == number - 1 { result == at }
  }

  kitchen.order.find_where(index => index == number - 1) else 0
}

spec fn steps_before(kitchen: Kitchen, number: Int) -> [Step] {
  kitchen.timeline()[..place_of(kitchen, number)]
}

spec fn may_hold(steps: [Step], place: Place, source: Place) -> Bool {
  tracing.reaches(steps, :possible, source, place)
}

// Whatever may have been in `from` before may be in `into` now.
spec fn is_carried(was: [Step], from: Place, now: [Step], into: Place) -> Bool {
  every source: Place {
    if may_hold(was, from, source) { may_hold(now, into, source) }
  }
}

spec fn is_kept(was: [Step], now: [Step], place: Place) -> Bool {
  is_carried(was, place, now, place)
}

// ---- What may take a lot out of a place ----

spec fn step_ruled_on(event: Event) -> StepNumber? {
  match event {
    :rule_in(number, _) | :rule_out(number, _) | :was_clean(number, _) => number
    else => none
  }
}

spec fn is_cleaning_of(steps: [Step], number: Int, place: Place) -> Bool {
  steps.get(number - 1) is some(step)
    and step.kind == :cleaning
    and step.from == place
    and place is :kettle(_)
}

spec fn is_sure_late_cleaning(event: Event) -> Bool {
  event is :late(entry) and entry.work is :clean(_) and not entry.is_unsure
}

// Whether someone vouches for a clean kettle, or rules out a pour or a transfer, at a step that
// `source` may have got to.
spec fn accounts_for(event: Event, kitchen: Kitchen, source: Place) -> Bool {
  match event {
    :confirm(number) | :rule_in(number, _) => kind_met(kitchen, number, source) == :cleaning
    :rule_out(number, _) => kind_met(kitchen, number, source) is some(:pour | :transfer)
    :was_clean(number, _) => kind_met(kitchen, number, source) == :start
    :late(LateEntry { work: :clean(kettle), before, is_unsure: false, .. }) =>
      may_hold(steps_before(kitchen, before), :kettle(kettle), source)
    else => false
  }
}

// The kind of this step, if `source` may have been in the place that it took from or cleaned.
spec fn kind_met(kitchen: Kitchen, number: Int, source: Place) -> Kind? {
  step = try kitchen.steps.get(number - 1)
  if may_hold(steps_before(kitchen, number), step.from, source) { step.kind } else { none }
}

// ---- The step that a record adds ----

// The step that an event stands for. A start, a finish or a cancel needs no confirmation.
spec fn step_of(event: Event, batches: Map<Text, Batch>) -> Step? {
  match event {
    :pour(batch, lot) => step_of_work(:pour(batch, lot))
    :transfer(from, into) => step_of_work(:transfer(from, into))
    :clean(kettle) => step_of_work(:clean(kettle))
    :start(batch, kettle) => Step {
      kind: :start,
      from: :kettle(kettle),
      into: :batch(batch),
      outcome: :confirmed,
    }
    :finish(name) if batches.get(name) is some(batch) => ending(:finish, name, batch)
    :cancel(name, _) if batches.get(name) is some(batch) => ending(:cancel, name, batch)
    :late(entry) => Step {
      ..step_of_work(entry.work),
      outcome: if entry.is_unsure { :unsure } else { :ruled_in },
      before: entry.before,
    }
    else => none
  }
}

spec fn step_of_work(work: Work) -> Step {
  match work {
    :pour(batch, lot) => Step { kind: :pour, from: :lot(lot), into: :batch(batch), outcome: :open }
    :transfer(from, into) => Step {
      kind: :transfer,
      from: :batch(from),
      into: :batch(into),
      outcome: :open,
    }
    :clean(kettle) => Step {
      kind: :cleaning,
      from: :kettle(kettle),
      into: :kettle(kettle),
      outcome: :open,
    }
  }
}

spec fn ending(kind: Kind, name: Str, batch: Batch) -> Step {
  Step { kind, from: :batch(name), into: :kettle(batch.kettle), outcome: :confirmed }
}

// The step takes from no place that an open step adds to, and adds to none that one takes from.
spec fn is_independent(step: Step, steps: [Step], open: Map<Size, User>) -> Bool {
  every index, _ in open {
    steps.get(index) is some(other) and step.from != other.into and step.into != other.from
  }
}

// The steps that there would be if a cook had saved this work at its place, and had then confirmed
// it or marked it unsure.
spec fn as_if_on_time(kitchen: Kitchen, entry: LateEntry) -> [Step] {
  step = Step {
    ..step_of_work(entry.work),
    outcome: if entry.is_unsure { :unsure } else { :confirmed },
  }

  tracing.inserted(kitchen.timeline(), place_of(kitchen, entry.before), step)
}

// ---- Batches and jars ----

spec fn is_dropped(kitchen: Kitchen, batch: Str) -> Bool {
  kitchen.batches.get(batch)?.stage is some(:cancelled | :discarded | :discarded_after_release)
}

spec fn was_started(steps: [Step], batch: Str) -> Bool {
  any step in steps { step.kind == :start and step.into == :batch(batch) }
}

spec fn was_finished(steps: [Step], batch: Str) -> Bool {
  any step in steps { step.kind == :finish and step.from == :batch(batch) }
}

spec fn was_cancelled(steps: [Step], batch: Str) -> Bool {
  any step in steps { step.kind == :cancel and step.from == :batch(batch) }
}

spec fn was_cooking(steps: [Step], batch: Str) -> Bool {
  was_started(steps, batch) and not was_finished(steps, batch) and not was_cancelled(steps, batch)
}

// Whether what was cooking after these steps allowed this work.
spec fn was_possible(work: Work, steps: [Step]) -> Bool {
  match work {
    :pour(batch, _) => was_cooking(steps, batch)
    :transfer(from, into) =>
      was_started(steps, from) and not was_cancelled(steps, from) and was_cooking(steps, into)
    :clean(kettle) => every step in steps {
      if step.kind == :start and step.from == :kettle(kettle) and step.into is :batch(batch) {
        not was_cooking(steps, batch)
      }
    }
  }
}

// Whether a pour or a transfer may have put something in this batch.
spec fn was_added_to(steps: [Step], batch: Str) -> Bool {
  any step in steps {
    step.kind is :pour | :transfer and step.into == :batch(batch) and step.outcome != :ruled_out
  }
}

// The jars that were named, and no others, have been added, and each is from this batch.
spec fn is_filled(was: Map<Text, Text>, batch: Str, jars: [Text], now: Map<Text, Text>) -> Bool {
  (every jar in jars { not was.has(jar) and now.get(jar) == batch })
    and every jar, _ in now { was.has(jar) or jars.has(jar) }
}

// ---- Names, people and replays ----

// The owner's list of characters that make one name look like another.
spec fn looks_like_another(name: Str) -> Bool {
  any c in name.chars.remaining() {
    Int(c) is 0xa0 | 0xad | 0x1680 | 0x2000..=0x200f | 0x202f | 0x205f | 0x2060 | 0x3000 | 0xfeff
  }
}

pub spec fn has_name(kitchen: Kitchen, noun: Noun, name: Str) -> Bool {
  match noun {
    :lot => kitchen.approved.has(name)
      or kitchen.withdrawn.has(name)
      or any step in kitchen.steps { step.from == :lot(name) }
    :batch => kitchen.batches.has(name)
    :kettle => kitchen.kettles.has(name)
    :jar => kitchen.jars.has(name)
  }
}

// All that someone who isn't a supervisor may record. It's kept apart from
// `always_needs_supervisor`, which it checks.
spec fn is_open_to_cooks(event: Event) -> Bool {
  event is :found | :start(_, _) | :finish(_) | :cancel(_, _) | :fill(_, _)
    or event is :pour(_, _) | :transfer(_, _) | :clean(_) | :confirm(_) | :unsure(_)
}

// The kitchen that a later command gets by replaying a record. Only claims use this.
fn replayed(kitchen: Kitchen, record: Record) -> Kitchen {
  var next = copy kitchen
  next.apply(record)
  next
}
