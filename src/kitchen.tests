import random
import ./choices { recent }
import ./receipts
import ./records { Label }
import ./steps { Certainty }

const supervisor = 1
const cook = 2
const other_cook = 3

fn Kitchen.tell(edit self, user: User, event: Event, boot: Str = "first") {
  _ = @admit(:plain(event), Moment.epoch(), boot, user)
}

// Batch A is cooking in K1 and B in K2, which took steps 1 and 2. K3 is free.
fn busy_kitchen() -> Kitchen {
  var kitchen = Kitchen.new()
  kitchen.tell(supervisor, :found)
  for number in 1..=3 { kitchen.tell(supervisor, :add_kettle("K{number}")) }
  kitchen.tell(cook, :start("A", "K1"))
  kitchen.tell(cook, :start("B", "K2"))
  kitchen
}

test "only a supervisor appoints one, and there's always one left" {
  var kitchen = busy_kitchen()
  expect kitchen.tell(cook, :found) fails :already_founded
  expect kitchen.tell(cook, :appoint(cook)) fails :not_supervisor(2)
  expect kitchen.tell(cook, :dismiss(supervisor)) fails :not_supervisor(2)
  expect kitchen.tell(supervisor, :dismiss(supervisor)) fails :last_supervisor
  kitchen.tell(supervisor, :appoint(cook))
  kitchen.tell(cook, :dismiss(supervisor))
  expect kitchen.tell(supervisor, :add_kettle("K4")) fails :not_supervisor(1)
}

test "a kettle holds one batch, and names aren't guessed or reused" {
  var kitchen = busy_kitchen()
  expect kitchen.tell(cook, :start("C", "K1")) fails :kettle_in_use("K1", "A")
  expect kitchen.tell(cook, :clean("K1")) fails :kettle_in_use("K1", "A")
  expect kitchen.tell(cook, :start("C", "k3")) fails :unknown(:kettle, "k3")
  expect kitchen.tell(supervisor, :add_kettle("K1")) fails :name_taken(:kettle, "K1")
  kitchen.tell(cook, :finish("A"))
  expect kitchen.tell(cook, :start("A", "K1")) fails :name_taken(:batch, "A")
  kitchen.tell(cook, :start("C", "K1"))
}

test "a finished batch takes nothing in, but its leftovers can be used" {
  var kitchen = busy_kitchen()
  kitchen.tell(cook, :finish("A"))
  expect kitchen.tell(cook, :pour("A", "salt")) fails :already_finished("A")
  expect kitchen.tell(cook, :transfer("B", "A")) fails :already_finished("A")
  expect kitchen.tell(cook, :transfer("B", "B")) fails :into_itself
  expect kitchen.tell(cook, :transfer("Z", "B")) fails :unknown(:batch, "Z")
  kitchen.tell(cook, :transfer("A", "B"))
}

test "a step is confirmed once, by its own cook" {
  var kitchen = busy_kitchen()
  kitchen.tell(cook, :pour("A", "salt"))
  expect kitchen.tell(cook, :confirm(4)) fails :unknown_step(4)
  expect kitchen.tell(supervisor, :confirm(3)) fails :not_your_step(3)
  expect kitchen.tell(other_cook, :unsure(3)) fails :not_your_step(3)
  kitchen.tell(cook, :confirm(3))
  expect kitchen.tell(cook, :confirm(3)) fails :not_open(3, none, :confirmed)
}

test "after a restart, a cook can't confirm what was open" {
  var kitchen = busy_kitchen()
  kitchen.tell(cook, :clean("K3"))
  expect kitchen.tell(cook, :confirm(3), boot: "second") fails :not_open(3, none, :interrupted)
  kitchen.tell(cook, :start("C", "K3"), boot: "second")
}

test "an open step holds up just the steps whose order matters" {
  var kitchen = busy_kitchen()
  kitchen.tell(cook, :transfer("A", "B"))
  kitchen.tell(other_cook, :pour("B", "salt"))
  expect kitchen.tell(other_cook, :pour("A", "salt")) fails :waiting_for(3)
  expect kitchen.tell(other_cook, :finish("B")) fails :waiting_for(3)
  kitchen.tell(supervisor, :unsure(3))
  kitchen.tell(other_cook, :pour("A", "salt"))
  kitchen.tell(cook, :clean("K3"))
  expect kitchen.tell(cook, :start("C", "K3")) fails :waiting_for(6)
}

test "a doubtful pour holds a later batch until it's ruled out" {
  var kitchen = busy_kitchen()
  kitchen.tell(cook, :pour("A", "wine"))
  kitchen.tell(cook, :unsure(3))
  kitchen.tell(cook, :transfer("A", "B"))
  kitchen.tell(cook, :confirm(4))
  kitchen.tell(cook, :finish("B"))
  expect kitchen.tell(supervisor, :release("B")) fails :held("B", ["wine"])
  expect kitchen.tell(cook, :rule_out(3, "sealed")) fails :not_supervisor(2)
  kitchen.tell(supervisor, :rule_out(3, "sealed"))
  expect kitchen.tell(cook, :release("B")) fails :not_supervisor(2)
  kitchen.tell(supervisor, :release("B"))
  expect kitchen.tell(supervisor, :release("B")) fails :already_released("B")

  kitchen.tell(supervisor, :rule_in(3, "that was another bottle"))
  expect kitchen.unapproved_in("B") == ["wine"]
}

test "a release goes by the approval list as it is now" {
  var kitchen = busy_kitchen()
  kitchen.tell(supervisor, :approve("soy", "JAKIM 1"))
  kitchen.tell(cook, :pour("A", "soy"))
  expect kitchen.tell(supervisor, :release("A")) fails :still_cooking("A")
  kitchen.tell(cook, :unsure(3))
  kitchen.tell(cook, :finish("A"))
  kitchen.tell(supervisor, :withdraw("soy", "lapsed"))
  expect kitchen.tell(supervisor, :withdraw("soy", "lapsed")) fails :not_approved("soy")
  expect kitchen.tell(supervisor, :release("A")) fails :held("A", ["soy"])
  expect kitchen.tell(cook, :approve("soy", "JAKIM 2")) fails :not_supervisor(2)
  kitchen.tell(supervisor, :approve("soy", "JAKIM 2"))
  kitchen.tell(supervisor, :release("A"))
}

test "ruling in a pour says that it happened, and not that its lot is approved" {
  var kitchen = busy_kitchen()
  kitchen.tell(cook, :pour("A", "wine"))
  kitchen.tell(cook, :unsure(3))
  kitchen.tell(cook, :finish("A"))
  kitchen.tell(supervisor, :rule_in(3, "the bottle is empty"))
  expect kitchen.tell(supervisor, :release("A")) fails :held("A", ["wine"])
}

test "there's no ruling on an open step or a finish" {
  var kitchen = busy_kitchen()
  kitchen.tell(cook, :pour("A", "soy"))
  kitchen.tell(cook, :finish("B"))
  expect kitchen.tell(supervisor, :rule_out(3, "no")) fails :waiting_for(3)
  expect kitchen.tell(supervisor, :rule_out(4, "no")) fails :nothing_to_rule(4)
}

test "only a supervisor finds a kettle clean, and only at a start" {
  var kitchen = busy_kitchen()
  for event in [Event.pour("A", "soy"), :unsure(3), :finish("A"), :transfer("A", "B")] {
    kitchen.tell(cook, event)
  }

  kitchen.tell(cook, :clean("K3"))
  for number in 3..=6 {
    expect kitchen.tell(supervisor, :was_clean(number, "swabbed")) fails :not_a_start(_, none)
  }

  expect kitchen.tell(supervisor, :was_clean(7, "swabbed")) fails :unknown_step(7)
  expect kitchen.tell(cook, :was_clean(1, "swabbed")) fails :not_supervisor(2)
  kitchen.tell(supervisor, :was_clean(1, "swabbed"))
  expect kitchen.tell(supervisor, :rule_out(each(1, 2), "wrong kettle")) fails :is_a_start(_)
}

test "a jar is filled once, from a finished batch" {
  var kitchen = busy_kitchen()
  expect kitchen.tell(cook, :fill("A", ["J1"])) fails :still_cooking("A")
  kitchen.tell(cook, :finish("A"))
  expect kitchen.tell(cook, :fill("A", ["J1", "J1"])) fails :name_taken(:jar, "J1")
  kitchen.tell(cook, :fill("A", ["J1"]))
  expect kitchen.tell(cook, :fill("A", ["J2", "J1"])) fails :name_taken(:jar, "J1")
  expect kitchen.jars.keys() == ["J1"]
}

test "a discarded batch is of no more use" {
  var kitchen = busy_kitchen()
  expect kitchen.tell(supervisor, :discard("A", "burnt")) fails :still_cooking("A")
  kitchen.tell(cook, :finish("A"))
  expect kitchen.tell(cook, :discard("A", "burnt")) fails :not_supervisor(2)
  kitchen.tell(supervisor, :discard("A", "burnt"))
  expect kitchen.tell(supervisor, :release("A")) fails :discarded("A")
  expect kitchen.tell(cook, :fill("A", ["J1"])) fails :discarded("A")
  expect kitchen.tell(cook, :transfer("A", "B")) fails :discarded("A")
}

test "a discarded batch keeps its name, and so do its jars" {
  var kitchen = busy_kitchen()
  for batch in ["A", "B"] { kitchen.tell(cook, :finish(batch)) }
  kitchen.tell(cook, :fill("A", ["J1"]))
  kitchen.tell(supervisor, :discard("A", "burnt"))
  expect kitchen.jars.get("J1") == "A"
  expect kitchen.tell(cook, :fill("B", ["J1"])) fails :name_taken(:jar, "J1")
  expect kitchen.tell(cook, :start("A", "K1")) fails :name_taken(:batch, "A")
}

test "any cook can cancel an empty batch, but only while it's cooking" {
  var kitchen = busy_kitchen()
  expect kitchen.tell(cook, :cancel("Z", "mistyped")) fails :unknown(:batch, "Z")
  for event in [Event.finish("B"), :release("B"), :discard("B", "burnt")] {
    kitchen.tell(supervisor, event)
    expect kitchen.tell(cook, :cancel("B", "mistyped")) fails :already_finished("B")
  }

  kitchen.tell(other_cook, :cancel("A", "mistyped"))
  expect kitchen.tell(cook, :start("A", "K1")) fails :name_taken(:batch, "A")
  kitchen.tell(cook, each(Event.start("C", "K1"), Event.clean("K1")))
}

test "a cancel waits for a pour that's open, and takes no lot out of the kettle" {
  var kitchen = busy_kitchen()
  kitchen.tell(cook, :pour("A", "wine"))
  expect kitchen.tell(supervisor, :cancel("A", "mistyped")) fails :waiting_for(3)
  kitchen.tell(cook, each(Event.confirm(3), Event.unsure(3)))
  kitchen.tell(supervisor, :cancel("A", "oops"))
  for event in [Event.start("C", "K1"), :finish("C")] { kitchen.tell(cook, event) }
  expect kitchen.tell(supervisor, :release("C")) fails :held("C", ["wine"])
  kitchen.tell(supervisor, :rule_out(3, "sealed"))
  kitchen.tell(supervisor, :release("C"))
}

test "a cancel takes a supervisor until every pour and transfer into its batch is ruled out" {
  var kitchen = busy_kitchen()
  kitchen.tell(supervisor, :approve("soy", "JAKIM 1"))
  kitchen.tell(
    supervisor,
    each(Event.pour("A", "soy"), Event.transfer("B", "A"), late(:pour("A", "soy"), 2)),
  )

  cancel = Event.cancel("A", "oops")
  for boot in ["first", "second"] {
    expect kitchen.tell(cook, cancel, boot) fails :was_added_to("A")
  }

  kitchen.tell(supervisor, :rule_in(3, "seen"), boot: "second")
  expect kitchen.tell(cook, cancel, boot: "second") fails :was_added_to("A")
  kitchen.tell(supervisor, :rule_out(3, "sealed"), boot: "second")
  kitchen.tell(cook, cancel, boot: "second")
}

test "a cook can cancel a batch that's only held for its kettle's residue, or was only taken from" {
  var kitchen = busy_kitchen()
  for event in [Event.pour("A", "wine"), :confirm(3), :finish("A"), :start("C", "K1")] {
    kitchen.tell(cook, event)
  }

  expect kitchen.tell(cook, :cancel("A", "oops")) fails :already_finished("A")
  for event in [Event.transfer("C", "B"), :unsure(6), :cancel("C", "oops")] {
    kitchen.tell(cook, event)
  }

  expect kitchen.tell(cook, :cancel("B", "oops")) fails :was_added_to("B")
}

test "just the listed characters are refused, and only in names" {
  listed = [0xa0, 0xad, 0x1680, 0x202f, 0x205f, 0x2060, 0x3000, 0xfeff]
  var kitchen = busy_kitchen()
  for code in 0..0x10100 {
    character = Char.of(u32(code)) else continue
    text = Label.of("SOY{character}9") else continue
    kitchen.tell(supervisor, :approve("soy", text))
    kitchen.tell(supervisor, :withdraw("soy", text))
    if listed.has(code) or 0x2000 <= code <= 0x200f {
      expect kitchen.tell(supervisor, :approve(text, "C")) fails :hidden_character(:lot, _)
    } else {
      kitchen.tell(supervisor, :approve(text, "C"))
    }
  }
}

test "a lot that an old journal approved keeps its name once it's withdrawn" {
  var kitchen = busy_kitchen()
  lot: Label = "SOY\u{a0}9"
  kitchen.apply(Record {
    at: Moment.epoch(),
    boot: "first",
    user: supervisor,
    event: :approve(lot, "C"),
  })

  kitchen.tell(supervisor, :withdraw(lot, "lapsed"))
  expect kitchen.tell(supervisor, :withdraw(lot, "lapsed")) fails :not_approved(_)
  kitchen.tell(supervisor, :approve(lot, "C"))
}

fn late(work: Work, before: StepNumber, is_unsure: Bool = false) -> Event {
  :late(LateEntry { work, before, reason: "paper log", is_unsure })
}

test "a late step gets the next number, and goes just before the step that it names" {
  var kitchen = busy_kitchen()
  for event in [Event.transfer("A", "B"), :confirm(3), :finish("B")] { kitchen.tell(cook, event) }
  kitchen.tell(supervisor, late(:pour("A", "wine"), 4))
  expect kitchen.unapproved_in("B").is_empty()

  for before in [3, 3, 7] { kitchen.tell(supervisor, late(:pour("A", "mirin"), before)) }
  expect kitchen.order.map(index => index + 1) == [1, 2, 6, 8, 7, 3, 5, 4]
  expect kitchen.tell(supervisor, :release("B")) fails :held("B", ["mirin"])
  for number in 6..=8 { kitchen.tell(supervisor, :rule_out(number, "misread")) }
  kitchen.tell(supervisor, :release("B"))
}

test "a late step is a supervisor's, names what's known, and is never open" {
  var kitchen = busy_kitchen()
  expect kitchen.tell(cook, late(:pour("A", "soy"), 1)) fails :not_supervisor(2)
  expect kitchen.tell(supervisor, late(:pour("A", "soy"), 3)) fails :unknown_step(3)
  expect kitchen.tell(supervisor, late(:clean("K9"), 2)) fails :unknown(:kettle, "K9")
  expect kitchen.tell(supervisor, late(:transfer("A", "A"), 2)) fails :into_itself
  expect kitchen.tell(supervisor, late(:transfer("Z", "Z"), 2)) fails :into_itself
  for work in [Work.pour("Z", "soy"), :transfer("Z", "A"), :transfer("A", "Z")] {
    for before in [2, 3] {
      expect kitchen.tell(supervisor, late(work, before)) fails :unknown(:batch, "Z")
    }
  }

  kitchen.tell(supervisor, late(:pour("A", "soy"), 2))
  kitchen.tell(supervisor, late(:clean("K3"), 3, is_unsure: true))
  expect kitchen.tell(supervisor, :unsure(3)) fails :not_open(3, some(2), :ruled_in)
  expect kitchen.tell(supervisor, :confirm(4)) fails :not_open(4, some(3), :unsure)
  expect kitchen.tell(supervisor, :was_clean(4, "swabbed")) fails :not_a_start(4, some(3))
}

test "a late step has to fit what was cooking at its place, whatever came later" {
  var kitchen = busy_kitchen()
  for event in [Event.finish("A"), :discard("A", "burnt"), :finish("B"), :release("B")] {
    kitchen.tell(supervisor, event)
  }

  expect kitchen.tell(supervisor, late(:pour("A", "soy"), each(1, 4))) fails :was_not_cooking("A")
  expect kitchen.tell(supervisor, late(:transfer("A", "B"), 2)) fails :was_not_cooking("B")
  expect kitchen.tell(supervisor, late(:transfer("B", "A"), 2)) fails :was_not_started("B")
  expect kitchen.tell(supervisor, late(:clean("K1"), each(2, 3))) fails :was_in_use("K1", "A")
  for before in [2, 3] { kitchen.tell(supervisor, late(:pour("A", "soy"), before)) }
  for before in [3, 4] { kitchen.tell(supervisor, late(:transfer("A", "B"), before)) }
  for before in [1, 4] { kitchen.tell(supervisor, late(:clean("K1"), before)) }
}

test "a late step can use a cancelled batch before its cancel, and its kettle afterward" {
  var kitchen = busy_kitchen()
  for event in [Event.cancel("A", "mistyped"), :start("C", "K1")] { kitchen.tell(cook, event) }
  uses_of_batch = [Work.pour("A", "wine"), :transfer("A", "B"), :transfer("B", "A")]
  for work in uses_of_batch {
    expect kitchen.tell(supervisor, late(work, 4)) fails :was_cancelled("A")
  }

  expect kitchen.tell(supervisor, late(:clean("K1"), 3)) fails :was_in_use("K1", "A")
  for work in uses_of_batch { kitchen.tell(supervisor, late(work, 3)) }
  for batch in ["B", "C"] { expect kitchen.unapproved_in(batch) == ["wine"] }
  kitchen.tell(supervisor, late(:clean("K1"), 4))
  expect kitchen.unapproved_in("C").is_empty()
}

test "an open step holds up just the late steps that would follow it, if their order matters" {
  var kitchen = busy_kitchen()
  for event in [Event.transfer("A", "B"), :clean("K3"), :pour("B", "salt")] {
    kitchen.tell(cook, event)
  }

  expect kitchen.tell(supervisor, late(:pour("A", "soy"), 4)) fails :waiting_for(3)
  expect kitchen.tell(supervisor, late(:transfer("B", "A"), 4)) fails :waiting_for(3)
  expect kitchen.tell(supervisor, late(:clean("K3"), 5)) fails :waiting_for(4)
  kitchen.tell(supervisor, late(:pour("A", "soy"), 3))
  kitchen.tell(supervisor, late(:pour("B", "soy"), 4))
  kitchen.tell(supervisor, late(:clean("K3"), 4))
  expect kitchen.tell(supervisor, late(:pour("A", "soy"), 7)) fails :waiting_for(3)
  kitchen.tell(supervisor, late(:pour("A", "soy"), 7), boot: "second")
}

// A model of the real kitchen, which knows what the journal can't: whether and when each step was
// carried out. Its people forget things and lose power, but don't lie.
type Chore = pour(lot: Text, batch: Text) | transfer(from: Text, into: Text) | clean(kettle: Text)

type Task {
  number: StepNumber,
  chore: Chore,
  is_done: Bool = false,
  is_abandoned: Bool = false,
  is_called_off: Bool = false,  // by a ruling, or by a receipt that says to save it again
}

type World {
  kitchen: Kitchen,
  lots_in: Map<Text, Set<Text>> = Map(),  // for each batch and kettle
  kettle_of: Map<Text, Text> = Map.of_pairs([("A", "K1"), ("B", "K2")]),
  tasks: List<Task> = [],
  boots: Int = 0,
}

fn World.is_accepted(edit self, user: User, event: Event) -> Bool {
  @kitchen.tell(user, event, boot: "{@boots}") catch _ { return false }
  true
}

fn World.contents(self, vessel: Str) -> Set<Text> { @lots_in.get(vessel) else Set<Text>() }

fn World.mix(edit self, from: Str, into: Str) {
  @lots_in[into] = @contents(into).union(@contents(from))
}

fn World.plan(edit self, event: Event, take chore: Chore) {
  if not @is_accepted(cook, event) { return }
  receipt = receipts.receipt(event, @kitchen)
  for edit task in @tasks {
    if receipt.contains("In doubt: step {task.number}:") { task.is_called_off = true }
  }

  @tasks.push(Task { number: @kitchen.steps.size, chore })
}

fn World.carry_out(edit self, index: Int) {
  if @tasks[index].is_done or @tasks[index].is_abandoned { return }
  @tasks[index].is_done = true
  match copy @tasks[index].chore {
    :pour(lot, batch) => @lots_in.get_or_insert(batch, Set()).add(lot)
    :transfer(from, into) => @mix(from, into)
    :clean(kettle) => @lots_in[kettle] = Set()
  }
}

fn World.report(edit self, index: Int, remembers: Bool) {
  task = copy @tasks[index]
  event: Event = if task.is_done and remembers {
    :confirm(task.number)
  } else {
    :unsure(task.number)
  }

  if @is_accepted(cook, event) { @tasks[index].is_abandoned = true }
}

fn World.investigate(edit self, index: Int) {
  task = copy @tasks[index]
  ruling: Event = if task.is_done {
    :rule_in(task.number, "seen")
  } else {
    :rule_out(task.number, "seen")
  }

  if @is_accepted(supervisor, ruling) { @tasks[index].is_called_off = true }
}

// A cook goes back to a pour or a transfer that was left in doubt, and records nothing.
fn World.go_back_to(edit self, index: Int) {
  if not @tasks[index].is_abandoned or @tasks[index].is_called_off { return }
  if @tasks[index].chore is :clean(_) { return }
  @tasks[index].is_abandoned = false
  @carry_out(index)
  @tasks[index].is_abandoned = true
}

fn World.cut_power(edit self) {
  @boots += 1
  for edit task in @tasks { task.is_abandoned = true }
}

fn World.act(edit self, edit rng: random.Rng) {
  names = @kettle_of.keys()
  (batch, other) = (names[recent(edit rng, names.size)], names[recent(edit rng, names.size)])
  (kettle, lot) = ("K{1 + rng.below(3)}", "L{rng.below(12)}")
  match rng.below(25) {
    0..=2 => @plan(:pour(batch, lot), :pour(lot, batch))
    3..=4 => @plan(:transfer(other, batch), :transfer(other, batch))
    5..=6 => @plan(:clean(kettle), :clean(kettle))
    7..=8 => {
      name = "batch {names.size}"
      if @is_accepted(cook, :start(name, kettle)) {
        @kettle_of[name] = kettle
        @mix(kettle, name)
      }
    }
    9..=10 => if @is_accepted(cook, :finish(batch)) { @mix(batch, copy @kettle_of[batch]) }
    11 => @cut_power()
    12 => _ = @is_accepted(supervisor, :approve(lot, "certificate"))
    13 => if @is_accepted(supervisor, :release(batch)) {
      expect @contents(batch).all(each_lot => @kitchen.approved.has(each_lot))
    }
    14 => if @is_accepted(supervisor, :cancel(batch, "oops")) {
      @mix(batch, copy @kettle_of[batch])
    }
    else => if not @tasks.is_empty() {
      index = recent(edit rng, @tasks.size)
      match rng.below(8) {
        0..=3 => @carry_out(index)
        4..=6 => @report(index, remembers: rng.below(4) > 0)
        else => @investigate(index)
      }
    }
  }
}

fn World.traced(self, batch: Str, certainty: Certainty) -> Set<Text> {
  Set.of(tracing.lots_in(@kitchen.steps, @kitchen.order, certainty, batch))
}

test "what's really in a batch lies between its definite and possible lots" (seed: u64) {
  var world = World { kitchen: busy_kitchen() }, rng = random.new(seed)
  for _ in 0..200 {
    world.act(edit rng)
    batch = world.kettle_of.keys()[recent(edit rng, world.kettle_of.size)]
    expect world.traced(batch, :possible).has_all(world.contents(batch))
    expect world.contents(batch).has_all(world.traced(batch, :definite))
  }

  // Once every doubt is settled, the trace has nothing extra.
  world.cut_power()
  for index in 0..world.tasks.size { world.investigate(index) }
  for batch, _ in world.kettle_of {
    expect world.traced(batch, :possible) == world.contents(batch)
  }
}

test "going back to a step in doubt gets no lot past the trace, if cooks heed their receipts" (
  seed: u64,
) {
  var world = World { kitchen: busy_kitchen() }, rng = random.new(seed)
  for _ in 0..200 {
    world.act(edit rng)
    if not world.tasks.is_empty() and rng.below(4) == 0 {
      world.go_back_to(rng.below(world.tasks.size))
    }

    for batch, _ in world.kettle_of {
      expect world.traced(batch, :possible).has_all(world.contents(batch))
    }
  }
}
