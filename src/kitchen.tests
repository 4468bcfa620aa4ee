import ./records { Event }

const supervisor = 1
const cook = 2
const other_cook = 3

fn Kitchen.tell(edit self, user: User, event: Event, boot: Str = "first") {
  @admit(Record { at: Moment.epoch(), boot, user, event })
}

// Batch A is cooking in K1 and B in K2, which took steps 1 and 2. K3 is free.
fn busy_kitchen() -> Kitchen {
  var kitchen = Kitchen.new()
  kitchen.tell(supervisor, :found)
  for number in 1..=3 { kitchen.tell(supervisor, :add_kettle("K{number}")) }
  kitchen.tell(cook, :start("A", "K1"))
  kitchen.tell(cook, :start("B", "K2"))
  kitchen
}

test "only a supervisor appoints one, and there's always one left" {
  var kitchen = busy_kitchen()
  expect kitchen.tell(cook, :found) fails :already_founded
  expect kitchen.tell(cook, :appoint(cook)) fails :not_supervisor(2)
  expect kitchen.tell(cook, :dismiss(supervisor)) fails :not_supervisor(2)
  expect kitchen.tell(supervisor, :dismiss(supervisor)) fails :last_supervisor
  kitchen.tell(supervisor, :appoint(cook))
  kitchen.tell(cook, :dismiss(supervisor))
  expect kitchen.tell(supervisor, :add_kettle("K4")) fails :not_supervisor(1)
}

test "a kettle holds one batch, and names aren't guessed or reused" {
  var kitchen = busy_kitchen()
  expect kitchen.tell(cook, :start("C", "K1")) fails :kettle_in_use("K1", "A")
  expect kitchen.tell(cook, :clean("K1")) fails :kettle_in_use("K1", "A")
  expect kitchen.tell(cook, :start("C", "k3")) fails :unknown("kettle", "k3")
  expect kitchen.tell(supervisor, :add_kettle("K1")) fails :name_taken("kettle", "K1")
  kitchen.tell(cook, :finish("A"))
  expect kitchen.tell(cook, :start("A", "K1")) fails :name_taken("batch", "A")
  kitchen.tell(cook, :start("C", "K1"))
}

test "a finished batch takes nothing in, but its leftovers can be used" {
  var kitchen = busy_kitchen()
  kitchen.tell(cook, :finish("A"))
  expect kitchen.tell(cook, :pour("A", "salt")) fails :already_finished("A")
  expect kitchen.tell(cook, :transfer("B", "A")) fails :already_finished("A")
  expect kitchen.tell(cook, :transfer("B", "B")) fails :into_itself
  expect kitchen.tell(cook, :transfer("Z", "B")) fails :unknown("batch", "Z")
  kitchen.tell(cook, :transfer("A", "B"))
}

test "a step is confirmed once, by its own cook" {
  var kitchen = busy_kitchen()
  kitchen.tell(cook, :pour("A", "salt"))
  expect kitchen.tell(cook, :confirm(4)) fails :unknown("step", "4")
  expect kitchen.tell(supervisor, :confirm(3)) fails :not_your_step(3)
  expect kitchen.tell(other_cook, :unsure(3)) fails :not_your_step(3)
  kitchen.tell(cook, :confirm(3))
  expect kitchen.tell(cook, :confirm(3)) fails :not_open(3, :confirmed)
}

test "after a restart, a cook can't confirm what was open" {
  var kitchen = busy_kitchen()
  kitchen.tell(cook, :clean("K3"))
  expect kitchen.tell(cook, :confirm(3), boot: "second") fails :not_open(3, :interrupted)
  kitchen.tell(cook, :start("C", "K3"), boot: "second")
}

test "an open step holds up just the steps whose order matters" {
  var kitchen = busy_kitchen()
  kitchen.tell(cook, :transfer("A", "B"))
  kitchen.tell(other_cook, :pour("B", "salt"))
  expect kitchen.tell(other_cook, :pour("A", "salt")) fails :waiting_for(3)
  expect kitchen.tell(other_cook, :finish("B")) fails :waiting_for(3)
  kitchen.tell(supervisor, :unsure(3))
  kitchen.tell(other_cook, :pour("A", "salt"))
  kitchen.tell(cook, :clean("K3"))
  expect kitchen.tell(cook, :start("C", "K3")) fails :waiting_for(6)
}

test "a doubtful pour holds a later batch until it's ruled out" {
  var kitchen = busy_kitchen()
  kitchen.tell(cook, :pour("A", "wine"))
  kitchen.tell(cook, :unsure(3))
  kitchen.tell(cook, :transfer("A", "B"))
  kitchen.tell(cook, :confirm(4))
  kitchen.tell(cook, :finish("B"))
  expect kitchen.tell(supervisor, :release("B")) fails :held("B", ["wine"])
  expect kitchen.tell(cook, :rule_out(3, "sealed")) fails :not_supervisor(2)
  kitchen.tell(supervisor, :rule_out(3, "sealed"))
  expect kitchen.tell(cook, :release("B")) fails :not_supervisor(2)
  kitchen.tell(supervisor, :release("B"))
  expect kitchen.tell(supervisor, :release("B")) fails :already_released("B")

  kitchen.tell(supervisor, :rule_in(3, "that was another bottle"))
  expect kitchen.unapproved_in("B") == ["wine"]
}

test "a release goes by the approval list as it is now" {
  var kitchen = busy_kitchen()
  kitchen.tell(supervisor, :approve("soy", "JAKIM 1"))
  kitchen.tell(cook, :pour("A", "soy"))
  expect kitchen.tell(supervisor, :release("A")) fails :still_cooking("A")
  kitchen.tell(cook, :unsure(3))
  kitchen.tell(cook, :finish("A"))
  kitchen.tell(supervisor, :withdraw("soy", "lapsed"))
  expect kitchen.tell(supervisor, :withdraw("soy", "lapsed")) fails :not_approved("soy")
  expect kitchen.tell(supervisor, :release("A")) fails :held("A", ["soy"])
  expect kitchen.tell(cook, :approve("soy", "JAKIM 2")) fails :not_supervisor(2)
  kitchen.tell(supervisor, :approve("soy", "JAKIM 2"))
  kitchen.tell(supervisor, :release("A"))
}

test "there's no ruling on an open step or a finish" {
  var kitchen = busy_kitchen()
  kitchen.tell(cook, :pour("A", "soy"))
  kitchen.tell(cook, :finish("B"))
  expect kitchen.tell(supervisor, :rule_out(3, "no")) fails :waiting_for(3)
  expect kitchen.tell(supervisor, :rule_out(4, "no")) fails :nothing_to_rule(4)
}

test "a jar is filled once, from a finished batch" {
  var kitchen = busy_kitchen()
  expect kitchen.tell(cook, :fill("A", ["J1"])) fails :still_cooking("A")
  kitchen.tell(cook, :finish("A"))
  expect kitchen.tell(cook, :fill("A", ["J1", "J1"])) fails :name_taken("jar", "J1")
  kitchen.tell(cook, :fill("A", ["J1"]))
  expect kitchen.tell(cook, :fill("A", ["J2", "J1"])) fails :name_taken("jar", "J1")
  expect kitchen.jars.keys() == ["J1"]
}
