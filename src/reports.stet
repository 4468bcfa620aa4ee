// The reports that people read: what's in a jar or a batch, where a lot went, and what's held.
import ./kitchen { Kitchen, Stage, has_name }
import ./layout { Report, Section }
import ./refusals { Refusal }
import ./report_rules {
  batch_and_jars, batch_words, invents_no_lot, is_held, is_tainted, jars_from, lot_words, may_be_in,
  omits_no_batch, omits_no_lot, overstates_no_batch,
}
import ./steps { Place, Step }
import ./tracing
import ./wording { step_line }

// A stage is never shown alone, since a ruling or a withdrawal can taint a batch after its release.
table status(stage: Stage, has_unapproved: Bool) -> Str {
  :cooking                 | false => "cooking"
  :cooking                 | true  => "cooking, HELD"
  :finished                | false => "ready for release"
  :finished                | true  => "HELD"
  :released                | false => "released"
  :released                | true  => "RECALL"
  :discarded               | _     => "discarded"
  :discarded_after_release | _     => "discarded after release"
  :cancelled               | _     => "cancelled"
}

pub fn of_jar(kitchen: Kitchen, jar: Str) -> Report {
  // **Every jar can be traced, and its trace has every lot that may be in its batch.**
  claim succeeds == kitchen.jars.has(jar)
  claim if succeeds and kitchen.jars.get(jar) is some(batch) {
    omits_no_lot(result, kitchen, batch)
      and invents_no_lot(result, kitchen, batch)
      and result.opening.starts_with(
        "jar {jar} was filled from ".bytes + batch_words(kitchen, batch) + ['\n']
      )
  }

  kitchen.check_name(:jar, jar)
  batch = kitchen.jars.get(jar) else fail Refusal.unknown(:jar, jar)
  var report = contents(kitchen, batch)
  report.opening = "jar {jar} was filled from {report.opening}"
  report
}

pub fn of_batch(kitchen: Kitchen, batch: Str) -> Report {
  // **So can every batch,** and its trace lists its jars too.
  claim succeeds == kitchen.batches.has(batch)
  claim if succeeds {
    omits_no_lot(result, kitchen, batch)
      and invents_no_lot(result, kitchen, batch)
      and result.opening.starts_with(batch_words(kitchen, batch) + ['\n'])
  }

  claim every jar, from in kitchen.jars {
    if succeeds and from == batch { result.lists("Jars", jar) }
  }

  kitchen.check_name(:batch, batch)
  jars = kitchen.jars.filter_map((jar, from) => if from == batch { copy jar } else { none })
  var report = contents(kitchen, batch)
  report.sections.push(Section { title: "Jars", lines: jars })
  report
}

fn contents(kitchen: Kitchen, batch: Str) -> Report {
  claim succeeds == kitchen.batches.has(batch)
  claim if succeeds { omits_no_lot(result, kitchen, batch) }
  claim if succeeds { invents_no_lot(result, kitchen, batch) }
  claim if succeeds {
    result.opening.starts_with(batch_words(kitchen, batch) + ['\n'])
  }

  stage = kitchen.batch(batch).stage
  lots = tracing.lots_in(kitchen.steps, kitchen.order, :possible, batch)
  definite = Set.of(tracing.lots_in(kitchen.steps, kitchen.order, :definite, batch))
  route = route_to(kitchen, Set.of([Place.batch(batch)]))

  var opening = "batch {batch}: {status(stage, lots.any(lot => not kitchen.approved.has(lot)))}\n"
  if lots.is_empty() { opening += "It has no recorded ingredients.\n" }
  surely = lots.filter(lot => definite.has(lot)).map(lot => lot_line(kitchen, lot))
  maybe = lots.filter(lot => not definite.has(lot)).map(lot => lot_line(kitchen, lot))
  Report {
    opening,
    sections: [
      Section { title: "Definite", lines: surely },
      Section { title: "Possible", lines: maybe },
      Section { title: "Doubts on the way", lines: doubts(kitchen.steps, route) },
      Section { title: "Entered late", lines: late_lines(kitchen.steps, route) },
    ],
  }
}

pub fn of_lot(kitchen: Kitchen, lot: Str) -> Report {
  // **A lot's trace has every batch and jar that it may have reached,** and every kettle it may be
  // in.
  claim every name: Text {
    if may_be_in(kitchen, lot, :batch(name)) { succeeds }
  } by {
    tracing.leaves_by_a_step(kitchen.timeline(), :lot(lot), :batch(name))
  }

  // Every lot that the journal has ever had can be traced, and no other name.
  claim succeeds == has_name(kitchen, :lot, lot)

  claim if succeeds { omits_no_batch(result, kitchen, lot) }
  claim if succeeds { overstates_no_batch(result, kitchen, lot) }
  claim if succeeds { result.opening.starts_with(lot_words(kitchen, lot) + ['\n']) }
  claim every name: Text {
    if succeeds and may_be_in(kitchen, lot, :kettle(name)) {
      result.lists("Possibly in", "kettle {name}")
    }
  }

  prove every name: Text {
    if may_be_in(kitchen, lot, :batch(name)) { kitchen.batches.has(name) }
  } by {
    tracing.arrives_by_a_step(kitchen.timeline(), :lot(lot), :batch(name))
  }

  kitchen.check_name(:lot, lot)
  kitchen.check_known(:lot, lot)

  source = Place.lot(lot)
  possible = tracing.downstream(kitchen.steps, kitchen.order, :possible, Set.of([source]))
  definite = tracing.downstream(kitchen.steps, kitchen.order, :definite, Set.of([source])).places
  held = kitchen.trace_unapproved().places
  surely = batch_lines(kitchen, definite, held)
  maybe = batch_lines(kitchen, possible.places.difference(definite), held)

  // Going forward, an empty cancel leads the search nowhere new, since its kettle had the lot
  // already. So it can be left out afterward, and one search gives both the places and the route.
  route = without_empty_cancels(kitchen.steps, possible.route)

  var opening = "{lot_line(kitchen, lot)}\n"
  if surely.is_empty() and maybe.is_empty() { opening += "It's in no batch.\n" }
  Report {
    opening,
    sections: [
      Section { title: "Definitely in", lines: surely },
      Section { title: "Possibly in", lines: maybe + kettle_lines(possible.places) },
      Section { title: "Doubts on the way", lines: doubts(kitchen.steps, route) },
      Section { title: "Entered late", lines: late_lines(kitchen.steps, route) },
    ],
  }
}

pub fn holds(kitchen: Kitchen) -> Report {
  // **Every held batch is listed with its jars,** and so is each unapproved lot that may be in it.
  claim every name: Text {
    if is_held(kitchen, name) {
      result.lists("Batches that may contain an unapproved lot", batch_and_jars(kitchen, name))
    }
  }

  claim every name: Text, lot: Text {
    if is_held(kitchen, name)
        and may_be_in(kitchen, lot, :batch(name))
        and not kitchen.approved.has(lot) {
      result.lists("Unapproved lots behind these holds", "lot {lot}")
    }
  }

  claim every name: Text {
    if is_tainted(kitchen, :kettle(name)) {
      result.lists("Kettles that may hold an unapproved lot", "kettle {name}")
    }
  }

  // No step that's waiting or in doubt is kept from the supervisor.
  claim every index, step in kitchen.steps {
    if step.outcome is :open | :interrupted | :unsure {
      line = step_line(kitchen.steps, index)
      result.lists("Doubts behind these holds", line)
        or result.lists("Other unconfirmed steps", line)
    }
  }

  // It only gives the all-clear if it has nothing to list.
  claim result.opening.is_empty() or every section in result.sections { section.lines.is_empty() }

  tainted = kitchen.trace_unapproved()
  held = still_around(kitchen, tainted.places)
  prove every name: Text { held.has(:batch(name)) == is_held(kitchen, name) }

  // A step is behind a hold if it's both after an unapproved lot and before a held batch.
  after_unapproved = Set.of(tainted.route)
  route = route_to(kitchen, held).filter(index => after_unapproved.has(index))
  behind = doubts(kitchen.steps, route)

  origins = tracing.upstream(kitchen.steps, kitchen.order, :possible, held)
  lots = origins.places.filter(place => place is :lot(lot) and not kitchen.approved.has(lot))
  prove every name: Text, lot: Text {
    if is_held(kitchen, name) and may_be_in(kitchen, lot, :batch(name)) {
      origins.places.has(:lot(lot))
    }
  }

  sections: List<Section> = [
    Section {
      title: "Batches that may contain an unapproved lot",
      lines: batch_lines(kitchen, held, held),
    },
    Section { title: "Unapproved lots behind these holds", lines: sorted_names(lots) },
    Section { title: "Doubts behind these holds", lines: behind },
    Section {
      title: "Kettles that may hold an unapproved lot",
      lines: kettle_lines(tainted.places),
    },
    Section { title: "Other unconfirmed steps", lines: other_unsettled(kitchen, behind) },
  ]

  is_clear = sections.all(section => section.lines.is_empty())
  Report { opening: if is_clear { "Nothing is held or in doubt.\n" } else { "" }, sections }
}

// Lists the batches whose status would be different without the step that was saved last.
pub fn status_changes(kitchen: Kitchen) -> Report {
  without = kitchen.order.filter(index => index != kitchen.steps.size - 1)
  was = tracing.downstream(kitchen.steps, without, :possible, kitchen.unapproved_lots()).places
  now = kitchen.trace_unapproved().places
  changed = still_around(kitchen, now.difference(was).union(was.difference(now)))
  lines = batch_lines(kitchen, changed, now)
  Report { opening: "", sections: [Section { title: "Status changed", lines }] }
}

// Returns the batches among these places that haven't been discarded or cancelled.
fn still_around(kitchen: Kitchen, places: Set<Place>) -> Set<Place> {
  claim every name: Text {
    result.has(:batch(name))
      == (places.has(:batch(name))
        and kitchen.batches.get(name) is some(batch)
        and batch.stage is :cooking | :finished | :released)
  }

  var found = Set<Place>()
  for name, batch in kitchen.batches {
    if batch.stage is :cooking | :finished | :released and places.has(:batch(name)) {
      found.add(:batch(name))
    }
  }

  found
}

// Lists the steps that are waiting or in doubt, apart from those that are listed already. It goes
// by their lines, and not by the route, since `doubts` doesn't list every such step on a route: a
// cleaning with no residue to remove is left out. A line has its step's number, so no two are
// alike.
fn other_unsettled(kitchen: Kitchen, already: [Text]) -> List<Text> {
  claim every index, step in kitchen.steps {
    if step.outcome is :open | :interrupted | :unsure {
      already.has(step_line(kitchen.steps, index)) or result.has(step_line(kitchen.steps, index))
    }
  }

  listed = Set.of(already)
  var others = List<Text>()
  for index in kitchen.order {
    if not kitchen.steps[index].outcome.is_unsettled() { continue }
    line = step_line(kitchen.steps, index)
    if not listed.has(line) { others.push(line) }
  }

  others
}

pub fn approval_list(kitchen: Kitchen) -> Text {
  kitchen.approved.keys().sorted().map(lot => "{lot_line(kitchen, lot)}\n").join("")
}

fn kettle_lines(places: Set<Place>) -> List<Text> {
  claim every name: Text {
    if places.has(:kettle(name)) {
      any line in result { line.bytes == "kettle {name}".bytes }
    }
  }

  sorted_names(places.filter(place => place is :kettle(_)))
}

fn sorted_names(places: Set<Place>) -> List<Text> {
  claim every place in places { result.has(wording.place_name(place)) }
  claim every lot: Text {
    if places.has(:lot(lot)) {
      any line in result { line.bytes == "lot {lot}".bytes }
    }
  }

  places.map(wording.place_name).sorted()
}

fn lot_line(kitchen: Kitchen, lot: Str) -> Text {
  claim result.bytes == lot_words(kitchen, lot)

  match kitchen.approved.get(lot) {
    some(certificate) => "lot {lot}: approved ({certificate})"
    none => "lot {lot}: NOT APPROVED"
  }
}

// Lists the batches among these places, oldest first, each with its status and its jars.
fn batch_lines(kitchen: Kitchen, places: Set<Place>, held: Set<Place>) -> List<Text> {
  proved require every name, _ in kitchen.batches {
    if places.has(:batch(name)) { held.has(:batch(name)) == is_tainted(kitchen, :batch(name)) }
  }

  claim every name, _ in kitchen.batches {
    if places.has(:batch(name)) {
      any line in result { line.bytes == batch_and_jars(kitchen, name) }
    }
  }

  claim every line in result {
    any name, _ in kitchen.batches {
      places.has(:batch(name)) and line.bytes == batch_and_jars(kitchen, name)
    }
  }

  jars = jars_by_batch(kitchen.jars, places)
  var lines = List<Text>()
  for name, batch in kitchen.batches {
    if not places.has(:batch(name)) { continue }
    var line = "batch {name}: {status(batch.stage, held.has(:batch(name)))}"
    if jars.get(name) is some(filled) { line += "; jars {filled.join(", ")}" }
    prove line.bytes == batch_and_jars(kitchen, name)
    lines.push(line)
  }

  lines
}

fn jars_by_batch(jars: Map<Text, Text>, places: Set<Place>) -> Map<Text, List<Text>> {
  claim every name: Text {
    if places.has(:batch(name)) { is_grouped(result, jars.entry_list(), name) }
  }

  var groups = Map<Text, List<Text>>()
  spec var done = 0
  for jar, batch in jars {
    invariant done + _rest.size() == jars.size
    invariant every name: Text {
      if places.has(:batch(name)) { is_grouped(groups, jars.entry_list()[..done], name) }
    }

    spec done += 1
    if places.has(:batch(batch)) { groups.get_or_insert(batch, []).push(jar) }
  }

  groups
}

spec fn is_grouped(
  groups: Map<Text, List<Text>>,
  fillings: [MapEntry<Text, Text>],
  batch: Str,
) -> Bool {
  match groups.get(batch) {
    some(jars) => not jars.is_empty() and jars == jars_from(fillings, batch)
    none => jars_from(fillings, batch).is_empty()
  }
}

// Returns the steps that explain what's in these places. Empty cancels are left out before the
// search. Going backward, one would lead it into the cancelled batch, and put that batch's start on
// the route.
fn route_to(kitchen: Kitchen, targets: Set<Place>) -> List<Size> {
  order = without_empty_cancels(kitchen.steps, kitchen.order)
  tracing.upstream(kitchen.steps, order, :possible, targets).route
}

// Leaves out the cancel of each batch that nothing was put in. It only gives its kettle what that
// already had, so no trace is explained by way of it.
fn without_empty_cancels(steps: [Step], indexes: [Size]) -> List<Size> {
  var empty = Set<Place>()
  for step in steps {
    if step.kind == :cancel { empty.add(step.from) }
  }

  for step in steps {
    if step.may_add() { _ = empty.swap_remove(step.into) }
  }

  indexes.filter(index => steps[index].kind != :cancel or not empty.has(steps[index].from))
}

// Lists the steps on a route that a supervisor could rule on to make its trace surer.
fn doubts(steps: [Step], route: [Size]) -> List<Text> {
  var residue_of = Map<Place, Place>(), lines = List<Text>()  // the last batch in each dirty kettle
  for index in route {
    step = steps[index]
    if step.empties() { _ = residue_of.swap_remove(step.from) }
    match step.kind {
      :finish | :cancel => residue_of[step.into] = step.from
      :start => if residue_of.get(step.from) is some(batch) {
        title = wording.step_title(steps, index)
        lines.push("{title}: no confirmed cleaning since {wording.place_name(batch)}")
      }
      :pour | :transfer => if step.outcome.is_unsettled() { lines.push(step_line(steps, index)) }
      :cleaning => if step.outcome.is_unsettled() and residue_of.has(step.from) {
        lines.push(step_line(steps, index))
      }
    }
  }

  lines
}

// Lists the late steps on a route, whatever their states, for auditors.
fn late_lines(steps: [Step], route: [Size]) -> List<Text> {
  route.filter(index => steps[index].before is not none).map(index => step_line(steps, index))
}
