// The reports that people read: what's in a jar or a batch, where a lot went, and what's held.
import ./kitchen { Kitchen, Stage }
import ./refusals { Refusal }
import ./steps { Place, Step }
import ./tracing
import ./wording

// A stage is never shown alone, since a ruling or a withdrawal can taint a batch after its release.
table status(stage: Stage, has_unapproved: Bool) -> Str {
  :cooking   | false => "cooking"
  :cooking   | true  => "cooking, HELD"
  :finished  | false => "ready for release"
  :finished  | true  => "HELD"
  :released  | false => "released"
  :released  | true  => "RECALL"
  :discarded | _     => "discarded"
}

pub fn of_jar(kitchen: Kitchen, jar: Str) -> Text {
  batch = kitchen.jars.get(jar) else fail Refusal.unknown("jar", jar)
  "jar {jar} was filled from {contents(kitchen, batch)}"
}

pub fn of_batch(kitchen: Kitchen, batch: Str) -> Text {
  jars = kitchen.jars.filter_map((jar, from) => if from == batch { copy jar } else { none })
  contents(kitchen, batch) + section("Jars", jars)
}

fn contents(kitchen: Kitchen, batch: Str) -> Text {
  stage = kitchen.batch(batch).stage
  lots = tracing.lots_in(kitchen.steps, :possible, batch)
  definite = Set.of(tracing.lots_in(kitchen.steps, :definite, batch))
  route = tracing.upstream(kitchen.steps, :possible, Set.of([Place.batch(batch)])).route

  var text = "batch {batch}: {status(stage, lots.any(lot => not kitchen.approved.has(lot)))}\n"
  if lots.is_empty() { text += "It has no recorded ingredients.\n" }
  text += section(
    "Definite",
    lots.filter(lot => definite.has(lot)).map(lot => lot_line(kitchen, lot)),
  )
  text += section(
    "Possible",
    lots.filter(lot => not definite.has(lot)).map(lot => lot_line(kitchen, lot)),
  )
  text + section("Doubts on the way", doubts(kitchen.steps, route))
}

pub fn of_lot(kitchen: Kitchen, lot: Str) -> Text {
  source = Place.lot(lot)
  if not kitchen.approved.has(lot) and not kitchen.steps.any(step => step.from == source) {
    fail Refusal.unknown("lot", lot)
  }

  possible = tracing.downstream(kitchen.steps, :possible, Set.of([source]))
  definite = tracing.downstream(kitchen.steps, :definite, Set.of([source])).places
  held = kitchen.trace_unapproved().places
  surely = batch_lines(kitchen, definite, held)
  maybe = batch_lines(kitchen, possible.places.difference(definite), held)

  var text = "{lot_line(kitchen, lot)}\n"
  if surely.is_empty() and maybe.is_empty() { text += "It's in no batch.\n" }
  text += section("Definitely in", surely)
  text += section("Possibly in", maybe + kettle_lines(possible.places))
  text + section("Doubts on the way", doubts(kitchen.steps, possible.route))
}

pub fn holds(kitchen: Kitchen) -> Text {
  tainted = kitchen.trace_unapproved()
  var held = Set<Place>()
  for name, batch in kitchen.batches {
    if batch.stage != :discarded and tainted.places.has(:batch(name)) { held.add(:batch(name)) }
  }

  // A step is behind a hold if it's both after an unapproved lot and before a held batch.
  origins = tracing.upstream(kitchen.steps, :possible, held)
  after_unapproved = Set.of(tainted.route)
  behind = doubts(kitchen.steps, origins.route.filter(index => after_unapproved.has(index)))
  lots = origins.places.filter(place => place is :lot(lot) and not kitchen.approved.has(lot))

  listed = Set.of(behind)
  var others = List<Text>()
  for index, step in kitchen.steps {
    if not step.outcome.is_unsettled() { continue }
    line = step_line(kitchen.steps, index)
    if not listed.has(line) { others.push(line) }
  }

  var text = section("Batches that may contain an unapproved lot", batch_lines(kitchen, held, held))
  text += section("Unapproved lots behind these holds", sorted_names(lots))
  text += section("Doubts behind these holds", behind)
  text += section("Kettles that may hold an unapproved lot", kettle_lines(tainted.places))
  text += section("Other unconfirmed steps", others)
  if text.is_empty() { "Nothing is held or in doubt.\n" } else { text }
}

pub fn approval_list(kitchen: Kitchen) -> Text {
  kitchen.approved.keys().sorted().map(lot => "{lot_line(kitchen, lot)}\n").join("")
}

fn kettle_lines(places: Set<Place>) -> List<Text> {
  sorted_names(places.filter(place => place is :kettle(_)))
}

fn sorted_names(places: Set<Place>) -> List<Text> { places.map(wording.place_name).sorted() }

fn lot_line(kitchen: Kitchen, lot: Str) -> Text {
  match kitchen.approved.get(lot) {
    some(certificate) => "lot {lot}: approved ({certificate})"
    none => "lot {lot}: NOT APPROVED"
  }
}

// Lists the batches among these places, oldest first, each with its status and its jars.
fn batch_lines(kitchen: Kitchen, places: Set<Place>, held: Set<Place>) -> List<Text> {
  var jars = Map<Text, List<Text>>(), lines = List<Text>()
  for jar, batch in kitchen.jars {
    if places.has(:batch(batch)) { jars.get_or_insert(batch, []).push(jar) }
  }

  for name, batch in kitchen.batches {
    if not places.has(:batch(name)) { continue }
    var line = "batch {name}: {status(batch.stage, held.has(:batch(name)))}"
    if jars.get(name) is some(filled) { line += "; jars {filled.join(", ")}" }
    lines.push(line)
  }

  lines
}

// Lists the steps on a route that a supervisor could rule on to make its trace surer.
fn doubts(steps: [Step], route: [Size]) -> List<Text> {
  var residue_of = Map<Place, Place>(), lines = List<Text>()  // the last batch in each dirty kettle
  for index in route {
    step = steps[index]
    if step.empties() { _ = residue_of.swap_remove(step.from) }
    match step.kind {
      :finish => residue_of[step.into] = step.from
      :start => if residue_of.swap_remove(step.from) is some(batch) {
        title = wording.step_title(steps, index + 1)
        lines.push("{title}: no confirmed cleaning since {wording.place_name(batch)}")
      }
      :pour | :transfer => if step.outcome.is_unsettled() { lines.push(step_line(steps, index)) }
      :cleaning => if step.outcome.is_unsettled() and residue_of.has(step.from) {
        lines.push(step_line(steps, index))
      }
    }
  }

  lines
}

fn step_line(steps: [Step], index: Size) -> Text {
  "{wording.step_title(steps, index + 1)}: {steps[index].outcome.words()}"
}

fn section(title: Str, lines: [Text]) -> Text {
  if lines.is_empty() { return "" }
  "{title}:\n  {lines.join("\n  ")}\n"
}
