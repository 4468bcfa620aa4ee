// These tests run the real main on a simulated machine. This file has the helpers, and the tests of
// the command line as a whole. commands/ has a file for each other subject.
import server/scenarios {
  CommandResult, power_loss, read_file, run_command, start_command, write_file,
}
import ./records { Event, Record, User }

pub const boot_id_file: Str = "/proc/sys/kernel/random/boot_id"

pub fn on_new_machine(scene: fn()) {
  scenarios.run(main, autostart: false, settings: ["KETTLE_JOURNAL=books"], () => {
    write_file(boot_id_file, "first\n")
    scene()
  })
}

// Runs a scene in a kitchen that has kettles K1 and K2, and approves of chilli and soy.
pub fn in_kitchen(scene: fn()) {
  on_new_machine(() => {
    run_all(["init", "add-kettle K1", "add-kettle K2"])
    run_all(["approve chilli --certificate C1", "approve soy --certificate C2"])
    scene()
  })
}

pub fn output_of(arguments: Str) -> Text {
  outcome = run_command(arguments)
  expect outcome == CommandResult { stdout: outcome.stdout }
  outcome.stdout
}

pub fn run_all(commands: [Str]) {
  for command in commands { _ = output_of(command) }
}

pub fn failure(exit_code: Int, message: Str) -> CommandResult {
  CommandResult { exit_code, stderr: "kettle: {message}\n" }
}

pub fn cut_power() {
  power_loss()
  write_file(boot_id_file, "boot at {Clock.now()}\n")
}

// The tests run as user 0, whom `init` made the supervisor. This hands that job to someone else.
pub fn become_a_cook() { run_all(["appoint 7", "dismiss 0"]) }

pub fn saved_journal() -> Text { read_file("books/journal") else panic("there's no journal") }
pub fn saved_seal() -> Text { read_file("books/seal") else panic("there's no seal") }

// Adds records without asking the kitchen's rules, as an older version with fewer of them could.
pub fn add_old_records(old_events: [Event], user: User = 0) {
  var whole = saved_journal()
  var end = lines.parse_seal(saved_seal()) else panic("the seal is damaged")
  for event in old_events {
    (line, next) = end.next_line(Record { at: Clock.now(), boot: "first", user, event })
    whole += line
    end = next
  }

  write_file("books/journal", whole)
  write_file("books/seal", end.seal())
}

// The history, without its times and users.
pub fn events() -> List<Text> {
  output_of("history").lines().map(line => copy (line.split_text("  ").last() else line))
}

// A had wine in K1, and then OOPS was started there as step 4, with no cleaning in between.
pub fn start_in_the_wrong_kettle() {
  run_all(["start A K1", "scan A WINE", "confirm 2", "finish A", "start OOPS K1"])
}

test "each command records the event that it names" with scenarios {
  in_kitchen(() => {
    script: List<(Text, Text)> = [
      ("add-kettle K3", "added kettle K3"),
      ("approve salt --certificate C3", "approved lot salt (C3)"),
      ("withdraw soy --reason R", "withdrew lot soy (R)"),
      ("start A K1", "step 1: start batch A in kettle K1"),
      ("start B K2", "step 2: start batch B in kettle K2"),
      ("scan A salt", "step 3: pour lot salt into batch A"),
      ("confirm 3", "confirmed step 3: pour lot salt into batch A"),
      ("transfer A B", "step 4: transfer from batch A into batch B"),
      ("unsure 4", "unsure of step 4: transfer from batch A into batch B"),
      ("rule-in 4 --reason R", "ruled in step 4: transfer from batch A into batch B (R)"),
      ("rule-out 3 --reason R", "ruled out step 3: pour lot salt into batch A (R)"),
      ("was-clean 2 --reason R", "ruled out residue at step 2: start batch B in kettle K2 (R)"),
      ("finish A", "step 5: finish batch A in kettle K1"),
      ("clean K1", "step 6: clean kettle K1"),
      (
        "late pour A salt --before 4 --reason R",
        "step 7 (late, before step 4): pour lot salt into batch A: ruled in (R)",
      ),
      (
        "late transfer B A --before 7 --reason R --unsure",
        "step 8 (late, before step 7): transfer from batch B into batch A: marked unsure (R)",
      ),
      (
        "late clean K2 --before 2 --reason R",
        "step 9 (late, before step 2): clean kettle K2: ruled in (R)",
      ),
      ("rule-out 9 --reason R", "ruled out step 9 (late, before step 2): clean kettle K2 (R)"),
      ("fill A J1 J2", "filled from batch A: J1, J2"),
      ("release A", "released batch A"),
      ("discard A --reason R --jars-destroyed", "discarded batch A (R)"),
      ("appoint 7", "appointed user 7 as a supervisor"),
      ("dismiss 7", "dismissed user 7 as a supervisor"),
    ]

    for (command, event) in script { expect output_of(command).lines()[0] == event }

    expect events()[5..] == script.map(((_, event)) => event)
  })
}

test "a refused command saves nothing" with scenarios {
  in_kitchen(() => {
    saved = saved_journal()
    expect run_command("init") == failure(1, "there's already a journal here")
    expect run_command("scan A soy") == failure(1, "the journal has no batch A")
    expect run_command(each("start '' K1", "start ' A' K1", "confirm 0", "fill A")).exit_code == 2
    expect run_command("--journal elsewhere start A K1")
      == failure(3, "there's no journal in elsewhere: `kettle init` begins one")
    expect saved_journal() == saved
  })
}

test "a supervisor who has been dismissed can't change the approval list" with scenarios {
  in_kitchen(() => {
    become_a_cook()
    expect run_command(
      each("approve wine --certificate C3", "withdraw soy --reason R", "appoint 0")
    ) == failure(1, "user 0 isn't a supervisor")
    expect output_of("approved") == "lot chilli: approved (C1)\nlot soy: approved (C2)\n"
  })
}

test "a receipt that can't be printed has its own exit code" with scenarios {
  in_kitchen(() => {
    process = start_command("start A K1")
    process.close_output()
    expect process.wait_for_exit(1m) == 4
    expect events().has("step 1: start batch A in kettle K1")
  })
}
