// Work that was done off the record, which a supervisor enters at its place by `kettle late`.
part of kitchen

// An open step that comes after its place doesn't hold it up, since it was done before that was
// saved.
fn Kitchen.enter_late(edit self, entry: LateEntry) {
  claim if fails { identical(self, old self) }
  claim identical(self, Kitchen { ..old self, steps: @steps, order: @order })
  claim if succeeds and step_of(:late(entry), @batches) is some(step) {
    @steps == old @steps + [step]
      and @timeline() == tracing.inserted(old @timeline(), place_of(old self, entry.before), step)
  }

  claim if succeeds {
    (old @order).get(place_of(old self, entry.before)) == entry.before - 1
      and @order == tracing.inserted(old @order, place_of(old self, entry.before), old @steps.size)
  }

  claim every source: Place, place: Place {
    if may_hold(old @timeline(), place, source) and not may_hold(@timeline(), place, source) {
      accounts_for(:late(entry), old self, source)
    }
  } by {
    if succeeds
        and step_of(:late(entry), @batches) is some(step)
        and not accounts_for(:late(entry), old self, source) {
      tracing.insertion_loses_nothing(
        old @timeline(),
        place_of(old self, entry.before),
        step,
        source,
        place,
      )
    }
  }

  @check_makes_sense(entry.work)
  step = late_step(entry)
  at = @position(@index_of(entry.before))
  for index, _ in @open {
    if step.depends_on_order(@steps[index]) and @position(index) < at {
      fail Refusal.waiting_for(index + 1)
    }
  }

  prove every i in 0..at {
    if @open.has(@order[i]) { not step.depends_on_order(@steps[@order[i]]) }
  }

  @order.insert(at, @steps.size)
  @steps.push(step)
}

fn late_step(entry: LateEntry) -> Step {
  Step.of(entry.work, if entry.is_unsure { :unsure } else { :ruled_in }, entry.before)
}

// Refuses work that couldn't have been done at any place.
fn Kitchen.check_makes_sense(self, work: Work) {
  match work {
    :pour(batch, _) => @check_known(:batch, batch)
    :transfer(from, into) => {
      if from == into { fail Refusal.into_itself }
      @check_known(:batch, from)
      @check_known(:batch, into)
    }
    :clean(kettle) => @check_known(:kettle, kettle)
  }
}

// Where a step comes in the kitchen's order. The search starts from where the next step that was
// on time was saved, so it only has late steps to get past, however long the journal is.
fn Kitchen.position(self, index: Size) -> Size {
  claim result < @order.size and @order[result] == index

  var first = index
  while @steps[first].before is some(next) { first = next - 1 }
  first + (@order[first..].find(index) else panic("every step has a place"))
}

// Refuses a late step that doesn't fit what was cooking at its place.
fn Kitchen.check_was_possible(self, entry: LateEntry) {
  claim if succeeds { was_possible(entry.work, steps_before(self, entry.before)) }

  @check_makes_sense(entry.work)
  step = late_step(entry)
  earlier = @order[..@position(@index_of(entry.before))]
  starts = earlier.filter(index => @steps[index].kind == :start).map(index => copy @steps[index])
  ends = earlier.filter(index => @steps[index].kind is :finish | :cancel)
  ended = Set.of(ends.map(index => copy @steps[index].from))
  cooking = starts.filter(start => not ended.has(start.into))

  spec timeline = steps_before(self, entry.before)
  prove every batch: Text {
    ended.has(:batch(batch)) == (was_finished(timeline, batch) or was_cancelled(timeline, batch))
  }

  for index in ends {
    end = @steps[index]
    if end.kind == :cancel
        and end.from is :batch(batch)
        and (end.from == step.from or end.from == step.into) {
      fail Refusal.was_cancelled(batch)
    }
  }

  if step.from is :batch(source) and not starts.any(start => start.into == step.from) {
    fail Refusal.was_not_started(source)
  }

  if step.into is :batch(batch) and not cooking.any(start => start.into == step.into) {
    fail Refusal.was_not_cooking(batch)
  }

  if step.from is :kettle(kettle) {
    for start in cooking {
      if start.from == step.from and start.into is :batch(batch) {
        fail Refusal.was_in_use(kettle, batch)
      }
    }
  }
}
