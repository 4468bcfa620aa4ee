// Which names the journal has, and the refusal of a new one that has a hidden character.
part of kitchen

// Whether the journal has ever had this name for this kind of thing.
fn Kitchen.knows(self, noun: Noun, name: Str) -> Bool {
  match noun {
    :lot =>
      @approved.has(name) or @withdrawn.has(name) or @steps.any(step => step.from == :lot(name))
    :batch => @batches.has(name)
    :kettle => @kettles.has(name)
    :jar => @jars.has(name)
  }
}

pub fn Kitchen.check_known(self, noun: Noun, name: Str) {
  if not @knows(noun, name) { fail Refusal.unknown(noun, name) }
}

// Refuses a name with a hidden character, unless the journal already has it for this kind of thing.
pub fn Kitchen.check_name(self, noun: Noun, name: Str) {
  claim fails == (looks_like_another(name) and not has_name(self, noun, name))

  character = names.first_hidden(name) else return
  if not @knows(noun, name) { fail Refusal.hidden_character(noun, character) }
}

fn Kitchen.check_names(self, event: Event) {
  claim if succeeds and event is :fill(_, jars) {
    every jar in jars { not looks_like_another(jar) or @jars.has(jar) }
  }

  match event {
    :add_kettle(kettle) | :clean(kettle) | :late(LateEntry { work: :clean(kettle), .. }) =>
      @check_name(:kettle, kettle)
    :approve(lot, _) | :withdraw(lot, _) => @check_name(:lot, lot)
    :finish(batch) | :cancel(batch, _) | :release(batch) | :discard(batch, _) =>
      @check_name(:batch, batch)
    :start(batch, kettle) => {
      @check_name(:batch, batch)
      @check_name(:kettle, kettle)
    }
    :pour(batch, lot) | :late(LateEntry { work: :pour(batch, lot), .. }) => {
      @check_name(:batch, batch)
      @check_name(:lot, lot)
    }
    :transfer(from, into) | :late(LateEntry { work: :transfer(from, into), .. }) => {
      @check_name(:batch, from)
      @check_name(:batch, into)
    }
    :fill(batch, jars) => {
      @check_name(:batch, batch)
      for jar in jars { @check_name(:jar, jar) }
    }
    :found | :appoint(_) | :dismiss(_) | :confirm(_) | :unsure(_) => {}
    :rule_in(_, _) | :rule_out(_, _) | :was_clean(_, _) => {}
  }
}
