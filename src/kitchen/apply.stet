// What each record does to the kitchen, whether it's new or is being read back from the journal.
part of kitchen

// Carries out a record, or fails with the reason that it isn't allowed. A new one has to pass
// `admit` too. promises.stet spells out these claims, in the same order.
pub fn Kitchen.apply(edit self, record: Record) {
  // Which steps there are
  claim adds_just_its_step(old self, record.event, succeeds, self)
  claim keeps_the_order(old self, record.event, succeeds, self)

  // How a step is settled
  claim settles_just_its_step(old self, record, succeeds, self)
  claim if succeeds { is_confirmed_by_its_cook(old self, record) }
  claim keeps_each_steps_cook(old self, record.user, self)
  claim if succeeds { ruling_fits_its_step(record.event, self) }

  // Where a lot may be
  claim if succeeds { carries_lots_along(old self, record.event, self) }
  claim keeps_possible_lots(old self, record, self)
  claim leaves_ended_batches_alone(old self, record.event, self)
  claim every certainty: Certainty, source: Place, place: Place {
    if succeeds and record.event is :late(entry) {
      traces_as_if_on_time(old self, entry, self, certainty, source, place)
    }
  } by {
    if succeeds and record.event is :late(entry) {
      tracing.same_effect(as_if_on_time(old self, entry), @timeline(), certainty, source, place)
    }
  }

  // Batches and jars
  claim moves_on_just_its_batch(old self, record.event, succeeds, self)
  claim if succeeds { starts_in_its_kettle(record.event, self) }
  claim if succeeds { uses_no_dropped_batch(old self, record.event) }
  claim saved_cancel_stands(old self, record.event, succeeds, self)
  claim fills_just_its_jars(old self, record.event, succeeds, self)

  // Kettles and the approval list
  claim declares_just_its_kettle(old self, record.event, succeeds, self)
  claim approves_just_its_lot(old self, record.event, succeeds, self)
  claim remembers_approved_lots(old self, self)

  // Who may do what
  claim appoints_just_its_user(old self, record, succeeds, self)
  claim is_only_founded_once(old self, record.event, succeeds, self)
  claim if succeeds { is_the_users_to_record(old self, record) }
  claim obeys_a_supervisor(old self, record, succeeds)

  @notice_boot(record.boot)
  user = record.user
  if record.event.always_needs_supervisor() { @check_supervisor(user) }

  match record.event {
    :found => @found(user)
    :appoint(other) => @appoint(other)
    :dismiss(other) => @dismiss(other)
    :add_kettle(kettle) => @add_kettle(kettle)
    :start(batch, kettle) => @start(batch, kettle)
    :pour(batch, lot) => @pour(batch, lot, user)
    :transfer(from, into) => @transfer(from, into, user)
    :clean(kettle) => @clean(kettle, user)
    :confirm(number) => @confirm(number, user)
    :unsure(number) => @mark_unsure(number, user)
    :finish(batch) => @end(batch, :finish)
    :cancel(batch, _) => @end(batch, :cancel)
    :fill(batch, jars) => @fill(batch, jars)
    :approve(lot, certificate) => @approved[lot] = certificate
    :withdraw(lot, _) => @withdraw(lot)
    :rule_in(number, _) => @rule(number, :ruled_in)
    :rule_out(number, _) => @rule(number, :ruled_out)
    :was_clean(number, _) => @find_clean(number)
    :late(entry) => @enter_late(entry)
    :release(batch) => @release(batch)
    :discard(batch, _) => @discard(batch)
  }
}
