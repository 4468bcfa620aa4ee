// Compares every report and receipt with a slow and plain model's, on random histories.
import random
import ./choices { recent }
import ./receipts
import ./records { Event, LateEntry, User, Work }
import ./requests { Request }
import ./steps { Certainty, Outcome }

// What the model knows of a place. Doubts and late steps are given by their numbers.
data Load {
  definite: Set<Text> = Set(),
  possible: Set<Text> = Set(),
  doubts: Set<Int> = Set(),
  late: Set<Int> = Set(),
}

// `exposed` has the lots that may have been where the step took from.
data Mention { number: Int, line: Text, exposed: Set<Text> }

// The model goes forward once, and carries everything along. It uses none of the tracing code.
type Model {
  kitchen: Kitchen,
  loads: Map<Place, Load> = Map(),
  residues: Map<Place, Place> = Map(),  // the batch that left each dirty kettle
  used: Set<Place> = Set(),             // the batches that something may have been put in
  doubts: List<Mention> = [],
  late: List<Mention> = [],
}

// The steps with their numbers, each late one just before the step that it names.
fn in_kitchen_order(kitchen: Kitchen) -> List<(Int, Step)> {
  var listed = List<(Int, Step)>()
  for index, step in kitchen.steps {
    at = listed.find_where(((number, _)) => step.before == number) else listed.size
    listed.insert(at, (index + 1, step))
  }

  listed
}

fn Model.of(kitchen: Kitchen) -> Model {
  var model = Model { kitchen }
  for (number, step) in in_kitchen_order(kitchen) {
    exposed = model.load(step.from).possible
    model.follow(number, step)
    if step.before is none { continue }
    line = "{model.title(number)}: {step.outcome.words()}"
    model.late.push(Mention { number, line, exposed })
    model.loads.get_or_insert(step.into, Load {}).late.add(number)
  }

  model
}

fn Model.title(self, number: Int) -> Text { wording.step_title(@kitchen.steps, number - 1) }

fn Model.load(self, place: Place) -> Load {
  if place is :lot(lot) {
    return Load { definite: Set.of([lot]), possible: Set.of([lot]) }
  }

  @loads.get(place) else Load {}
}

fn Model.follow(edit self, number: Int, step: Step) {
  is_vouched_for = step.outcome is :confirmed | :ruled_in
  if (step.kind == :cleaning and is_vouched_for)
      or (step.kind == :start and step.outcome == :ruled_out) {
    @loads[step.from] = Load {}
    _ = @residues.swap_remove(step.from)
    return
  }

  if step.outcome == :ruled_out { return }
  if step.kind is :pour | :transfer { @used.add(step.into) }
  if step.kind == :cancel and not @used.has(step.from) { return }

  from = @load(step.from)
  var into = @load(step.into)
  into.possible.add_all(from.possible)
  into.doubts.add_all(from.doubts)
  into.late.add_all(from.late)
  if step.kind is :pour | :transfer and is_vouched_for { into.definite.add_all(from.definite) }
  if step.kind is :finish | :cancel { @residues[step.into] = step.from }

  residue = @residues.get(step.from)
  reason: Text? = match step.kind {
    :start if residue is some(:batch(batch)) => "no confirmed cleaning since batch {batch}"
    :cleaning if residue is not none => step.outcome.words()
    :pour | :transfer if not is_vouched_for => step.outcome.words()
    else => none
  }

  if reason is some(words) {
    line = "{@title(number)}: {words}"
    @doubts.push(Mention { number, line, exposed: from.possible })
    into.doubts.add(number)
  }

  @loads[step.into] = into
}

fn Model.unapproved(self, lots: Set<Text>) -> Set<Text> {
  lots.filter(lot => not @kitchen.approved.has(lot))
}

fn Model.is_tainted(self, place: Place) -> Bool {
  not @unapproved(@load(place).possible).is_empty()
}

fn Model.heading(self, name: Str) -> Text {
  is_tainted = @is_tainted(:batch(name))
  words = match @kitchen.batches[name].stage {
    :cooking => if is_tainted { "cooking, HELD" } else { "cooking" }
    :finished => if is_tainted { "HELD" } else { "ready for release" }
    :released => if is_tainted { "RECALL" } else { "released" }
    :discarded => "discarded"
    :discarded_after_release => "discarded after release"
    :cancelled => "cancelled"
  }

  "batch {name}: {words}"
}

fn Model.jars(self, name: Str) -> List<Text> {
  @kitchen.jars.keys().filter(jar => @kitchen.jars[jar] == name)
}

fn Model.batch_line(self, name: Str) -> Text {
  @heading(name) + if @jars(name).is_empty() { "" } else { "; jars {@jars(name).join(", ")}" }
}

fn Model.lot_line(self, lot: Str) -> Text {
  "lot {lot}: {@kitchen.approved.get(lot).map(given => "approved ({given})") else "NOT APPROVED"}"
}

fn Model.doubt_lines(self, is_wanted: fn(Mention) -> Bool) -> List<Text> {
  @doubts.filter(is_wanted).map(doubt => copy doubt.line)
}

fn Model.late_lines(self, is_wanted: fn(Mention) -> Bool) -> List<Text> {
  @late.filter(is_wanted).map(late => copy late.line)
}

fn titled(title: Str, lines: [Text]) -> Text {
  if lines.is_empty() { "" } else { "{title}:\n" + lines.map(line => "  {line}\n").join("") }
}

fn Model.contents(self, name: Str) -> Text {
  load = @load(:batch(name))
  only_possible = load.possible.difference(load.definite)
  "{@heading(name)}\n"
    + (if load.possible.is_empty() { "It has no recorded ingredients.\n" } else { "" })
    + titled("Definite", load.definite.keys().sorted().map(lot => @lot_line(lot)))
    + titled("Possible", only_possible.keys().sorted().map(lot => @lot_line(lot)))
    + titled("Doubts on the way", @doubt_lines(doubt => load.doubts.has(doubt.number)))
    + titled("Entered late", @late_lines(late => load.late.has(late.number)))
}

fn Model.spread(self, lot: Str) -> Text {
  reached = @kitchen.batches.keys().filter(name => @load(:batch(name)).possible.has(lot))
  surely = reached.filter(name => @load(:batch(name)).definite.has(lot))
  maybe = reached.filter(name => not surely.has(name)).map(name => @batch_line(name))
  dirty = kettles.filter(name => @load(:kettle(name)).possible.has(lot))
  "{@lot_line(lot)}\n"
    + (if reached.is_empty() { "It's in no batch.\n" } else { "" })
    + titled("Definitely in", surely.map(name => @batch_line(name)))
    + titled("Possibly in", maybe + dirty.map(name => "kettle {name}"))
    + titled("Doubts on the way", @doubt_lines(doubt => doubt.exposed.has(lot)))
    + titled("Entered late", @late_lines(late => late.exposed.has(lot)))
}

fn Model.holds(self) -> Text {
  held = @kitchen.batches.keys()
    .filter(name => @kitchen.batches[name].stage is :cooking | :finished | :released)
    .filter(name => @is_tainted(:batch(name)))
  lots = Set.of(held.flat_map(name => @unapproved(@load(:batch(name)).possible).keys()))
  dirty = kettles.filter(name => @is_tainted(:kettle(name)))
  behind = @doubt_lines(
    doubt => not @unapproved(doubt.exposed).is_empty()
      and held.any(name => @load(:batch(name)).doubts.has(doubt.number))
  )

  var others = List<Text>()
  for (number, step) in in_kitchen_order(@kitchen) {
    line = "{@title(number)}: {step.outcome.words()}"
    if step.outcome is :open | :interrupted | :unsure and not behind.has(line) { others.push(line) }
  }

  text = titled("Batches that may contain an unapproved lot", held.map(name => @batch_line(name)))
    + titled("Unapproved lots behind these holds", lots.keys().sorted().map(lot => "lot {lot}"))
    + titled("Doubts behind these holds", behind)
    + titled("Kettles that may hold an unapproved lot", dirty.map(name => "kettle {name}"))
    + titled("Other unconfirmed steps", others)
  if text.is_empty() { "Nothing is held or in doubt.\n" } else { text }
}

// The lines of a receipt that come after its first. `was` is the kitchen before the event.
fn Model.advice(self, event: Event, was: Kitchen) -> List<Text> {
  go_ahead: List<Text> = ["Saved. Go ahead, and then confirm it."]
  match event {
    :pour(batch, _) | :transfer(_, batch) => (@stop(batch) else go_ahead) + @reminders(batch)
    :start(batch, _) | :fill(batch, _) => @stop(batch) else []
    :clean(_) => go_ahead
    :late(entry) => match entry.work {
      :pour(batch, _) | :transfer(_, batch) => @changes(Model.of(was)) + @reminders(batch)
      :clean(_) => @changes(Model.of(was))
    }
    else => []
  }
}

fn Model.changes(self, was: Model) -> List<Text> {
  changed = @kitchen.batches.keys().filter(name => @heading(name) != was.heading(name))
  titled("Status changed", changed.map(name => @batch_line(name))).lines().map(line => copy line)
}

fn Model.stop(self, batch: Str) -> List<Text>? {
  lots = @unapproved(@load(:batch(batch)).possible).keys().sorted()
  if lots.is_empty() { return none }
  ["STOP and call a supervisor. Not on the approval list: {lots.join(", ")}"]
}

fn Model.reminders(self, batch: Str) -> List<Text> {
  var lines = List<Text>()
  for (number, step) in in_kitchen_order(@kitchen) {
    late = step.before.map(before => " (late, before step {before})") else ""
    if step.from == :batch(batch)
        and step.into is :batch(into)
        and step.outcome is :unsure | :interrupted {
      lines.push(
        "In doubt: step {number}{late}: transfer from batch {batch} into batch {into}. "
          + "If it's still to be done, save it again."
      )
    }
  }

  lines
}

// A lot, a batch and a kettle may have the same name, so these overlap.
const kettles: List<Text> = ["0", "1"]
const pantry: List<Text> = ["0", "1", "2", "3", "4"]

fn random_entry(edit rng: random.Rng, kitchen: Kitchen) -> LateEntry {
  batch = "{recent(edit rng, kitchen.batches.size)}"
  work: Work = match rng.below(3) {
    0 => :pour(batch, pantry[rng.below(pantry.size)])
    1 => :transfer("{recent(edit rng, kitchen.batches.size)}", batch)
    else => :clean(kettles[rng.below(kettles.size)])
  }

  before = 1 + max(0, recent(edit rng, kitchen.steps.size) - rng.below(5))
  LateEntry { work, before, reason: "paper log", is_unsure: rng.below(3) == 0 }
}

fn random_event(edit rng: random.Rng, kitchen: Kitchen) -> Event {
  batch = "{recent(edit rng, kitchen.batches.size)}"
  other = "{recent(edit rng, kitchen.batches.size)}"
  step = 1 + recent(edit rng, kitchen.steps.size)
  (kettle, lot) = (kettles[rng.below(kettles.size)], pantry[rng.below(pantry.size)])
  match rng.below(40) {
    0..=2 => :start("{kitchen.batches.size}", kettle)
    3..=6 => :pour(batch, lot)
    7..=9 => :transfer(other, batch)
    10..=11 => :clean(kettle)
    12..=16 => :confirm(step)
    17 => :unsure(step)
    18..=20 => :finish(batch)
    21..=22 => :fill(batch, ["J{kitchen.jars.size}", "J{kitchen.jars.size + 1}"])
    23 => :approve(lot, "C{rng.below(9)}")
    24 => :withdraw(lot, "lapsed")
    25 => :rule_in(step, "seen")
    26 => if kitchen.steps.get(step - 1)?.kind == :start {
      :was_clean(step, "seen")
    } else {
      :rule_out(step, "seen")
    }
    27..=28 => :release(batch)
    29 => :discard(batch, "spoiled")
    30..=31 => :cancel(batch, "mistyped")
    else => :late(random_entry(edit rng, kitchen))
  }
}

fn lot_named(event: Event) -> Text? {
  match event {
    :approve(lot, _) | :pour(_, lot) | :late(LateEntry { work: :pour(_, lot), .. }) => lot
    else => none
  }
}

// `named` has every lot that a record has named.
fn expect_same_reports(kitchen: Kitchen, named: Set<Text>) {
  model = Model.of(kitchen)
  expect holds(kitchen).text() == model.holds()
  expect approval_list(kitchen)
    == pantry
      .filter(lot => kitchen.approved.has(lot))
      .map(lot => "{model.lot_line(lot)}\n")
      .join("")
  for name, _ in kitchen.batches {
    expect of_batch(kitchen, name).text() == model.contents(name) + titled("Jars", model.jars(name))
  }

  for jar, name in kitchen.jars {
    expect of_jar(kitchen, jar).text() == "jar {jar} was filled from {model.contents(name)}"
  }

  for lot in pantry {
    if named.has(lot) {
      expect of_lot(kitchen, lot).text() == model.spread(lot)
    } else {
      expect of_lot(kitchen, lot) fails :unknown(:lot, _)
    }
  }
}

const supervisor = 1
const cook = 2

fn Kitchen.ask(edit self, request: Request, boots: Int = 0, user: User = supervisor) {
  _ = @admit(request, Moment.epoch(), "{boots}", user)
}

fn new_kitchen() -> Kitchen {
  var kitchen = Kitchen.new()
  opening = [Event.found]
    + kettles.map(kettle => Event.add_kettle(kettle))
    + pantry[..3].map(lot => Event.approve(lot, "C"))
  for event in opening { kitchen.ask(:plain(event)) }
  kitchen
}

test "every report and receipt is the same as the model's" (seed: u64) {
  var kitchen = new_kitchen(), rng = random.new(seed), boots = 0
  var named = Set.of(kitchen.approved.keys())
  for _ in 0..5 {
    for _ in 0..50 {
      if rng.below(15) == 0 { boots += 1 }
      event = random_event(edit rng, kitchen)
      request: Request = match event {
        :discard(batch, reason) if rng.below(2) == 0 => :discard_with_jars(batch, reason)
        else => :plain(event)
      }

      was = copy kitchen
      kitchen.ask(request, boots) catch _ { continue }

      if lot_named(event) is some(lot) { named.add(lot) }
      advice = receipts.receipt(event, kitchen).lines()[1..].map(line => copy line)
      expect advice == Model.of(kitchen).advice(event, was)
    }

    expect_same_reports(kitchen, named)
  }
}

// The batches on the holds that a pour or a transfer may have put something in.
fn held_after_use(kitchen: Kitchen) -> Set<Place> {
  listed = holds(kitchen).text()
  Model.of(kitchen).used.filter(place => listed.contains("\n  {wording.place_name(place)}: "))
}

test "nothing that a cook records takes a batch off the holds, once something has gone into it" (
  seed: u64,
) {
  var kitchen = new_kitchen(), rng = random.new(seed), boots = 0
  for _ in 0..200 {
    if rng.below(15) == 0 { boots += 1 }
    request = Request.plain(random_event(edit rng, kitchen))
    was = copy kitchen
    kitchen.ask(request, boots, user: cook) catch _ {
      kitchen.ask(request, boots) catch _ {}
      continue
    }

    expect held_after_use(kitchen).has_all(held_after_use(was))
  }
}

// What's said of a kettle's next batch, after a start there or in another kettle was taken back.
fn next_batch_reports(take kitchen: Kitchen, kettle: Str, mistaken_in: Str) -> List<Text>? {
  for event in [
    Event.add_kettle("spare"),
    :start("OOPS", mistaken_in),
    :cancel("OOPS", "mistyped"),
    :start("NEXT", kettle),
  ] {
    kitchen.ask(:plain(event)) catch _ { return none }
  }

  [of_batch(kitchen, "NEXT").text(), holds(kitchen).text()]
}

test "a start that's taken back leaves no mark on its kettle's next batch" (seed: u64) {
  var kitchen = new_kitchen(), rng = random.new(seed)
  for _ in 0..100 {
    kitchen.ask(:plain(random_event(edit rng, kitchen))) catch _ { continue }
    for kettle in kettles {
      expect next_batch_reports(kitchen, kettle, mistaken_in: kettle)
        == next_batch_reports(kitchen, kettle, mistaken_in: "spare")
    }
  }
}

// The kitchen that results if each of these steps is saved on time, or none if one is refused.
fn saved_on_time(steps: [Step]) -> Kitchen? {
  var kitchen = new_kitchen()
  for index, step in steps {
    saving: Event = match (step.from, step.into) {
      (:lot(lot), :batch(batch)) => :pour(batch, lot)
      (:batch(from), :batch(into)) => :transfer(from, into)
      (:kettle(kettle), :batch(batch)) => :start(batch, kettle)
      (:batch(batch), :kettle(_)) if step.kind == :cancel => :cancel(batch, "mistyped")
      (:batch(batch), :kettle(_)) => :finish(batch)
      (:kettle(kettle), :kettle(_)) => :clean(kettle)
      else => panic("no step goes that way")
    }

    number = index + 1
    settling: List<Event> = match (step.kind, step.outcome) {
      (:start, :ruled_out) => [:was_clean(number, "seen")]
      (:start | :finish | :cancel, _) | (_, :open) => []
      (_, :confirmed | :ruled_in) => [:confirm(number)]
      (_, :unsure | :interrupted) => [:unsure(number)]
      (_, :ruled_out) => [:unsure(number), :rule_out(number, "seen")]
    }

    for event in [saving] + settling {
      kitchen.ask(:plain(event)) catch _ { return none }
    }
  }

  kitchen
}

fn with_entry(kitchen: Kitchen, entry: LateEntry) -> List<Step>? {
  outcome: Outcome = if entry.is_unsure { :unsure } else { :confirmed }
  step = match entry.work {
    :pour(batch, lot) => Step { kind: :pour, from: :lot(lot), into: :batch(batch), outcome }
    :transfer(from, into) => Step {
      kind: :transfer,
      from: :batch(from),
      into: :batch(into),
      outcome,
    }
    :clean(name) => Step { kind: :cleaning, from: :kettle(name), into: :kettle(name), outcome }
  }

  listed = in_kitchen_order(kitchen)
  var steps = listed.map(((_, other)) => other)
  steps.insert(try listed.find_where(((number, _)) => number == entry.before), step)
  steps
}

fn places_of(kitchen: Kitchen, lot: Str, certainty: Certainty) -> Set<Place> {
  tracing.downstream(kitchen.steps, kitchen.order, certainty, Set.of([Place.lot(lot)])).places
}

test "a late step is accepted and traced just as if it had been saved at its place" (seed: u64) {
  var kitchen = new_kitchen(), rng = random.new(seed), boots = 0
  for _ in 0..150 {
    if rng.below(15) == 0 { boots += 1 }
    kitchen.notice_boot("{boots}")
    event = random_event(edit rng, kitchen)
    :late(entry) = event else {
      kitchen.ask(:plain(event), boots) catch _ {}
      continue
    }

    on_time = if with_entry(kitchen, entry) is some(steps) { saved_on_time(steps) } else { none }
    some(twin) = on_time else {
      expect kitchen.ask(:plain(event), boots) fails _
      continue
    }

    kitchen.ask(:plain(event), boots)
    for lot in pantry {
      for certainty in Certainty.all {
        expect places_of(kitchen, lot, certainty) == places_of(twin, lot, certainty)
      }
    }
  }
}
