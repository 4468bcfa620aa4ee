// These tests run the real main on a simulated machine. This file has the helpers, and the tests of
// the command line as a whole. commands/ has a file for each other subject.
import server/scenarios {
  CommandResult, power_loss, read_file, run_command, start_command, write_file,
}
import ./records { Event, Record, User }

pub const boot_id_file: Str = "/proc/sys/kernel/random/boot_id"

pub fn on_new_machine(scene: fn()) {
  scenarios.run(main, autostart: false, settings: ["KETTLE_JOURNAL=books"], () => {
    write_file(boot_id_file, "first\n")
    scene()
  })
}

// Runs a scene in a kitchen that has kettles K1 and K2, and approves of chilli and soy.
pub fn in_kitchen(scene: fn()) {
  on_new_machine(() => {
    run_all(["init", "add-kettle K1", "add-kettle K2"])
    run_all(["approve chilli --certificate C1", "approve soy --certificate C2"])
    scene()
  })
}

pub fn output_of(arguments: Str) -> Text {
  outcome = run_command(arguments)
  expect outcome == CommandResult { stdout: outcome.stdout }
  outcome.stdout
}

pub fn run_all(commands: [Str]) {
  for command in commands { _ = output_of(command) }
}

pub fn failure(exit_code: Int, message: Str) -> CommandResult {
  CommandResult { exit_code, stderr: "kettle: {message}\n" }
}

pub fn cut_power() {
  power_loss()
  write_file(boot_id_file, "boot at {Clock.now()}\n")
}

// The tests run as user 0, whom `init` made the supervisor. This hands that job to someone else.
pub fn become_a_cook() { run_all(["appoint 7", "dismiss 0"]) }

pub fn saved_journal() -> Text { read_file("books/journal") else panic("there's no journal") }
pub fn saved_seal() -> Text { read_file("books/seal") else panic("there's no seal") }

// Adds records without asking the kitchen's rules, as an older version with fewer of them could.
pub fn add_old_records(old_events: [Event], user: User = 0) {
  var whole = saved_journal()
  var end = lines.parse_seal(saved_seal()) else panic("the seal is damaged")
  for event in old_events {
    (line, next) = end.next_line(Record { at: Clock.now(), boot: "first", user, event })
    whole += line
    end = next
  }

  write_file("books/journal", whole)
  write_file("books/seal", end.seal())
}

// The history, without its times and users.
pub fn events() -> List<Text> {
  output_of("history").lines().map(line => copy (line.split_text("  ").last() else line))
}

// A had wine in K1, and then OOPS was started there as step 4, with no cleaning in between.
pub fn start_in_the_wrong_kettle() {
  run_all(["start A K1", "scan A WINE", "confirm 2", "finish A", "start OOPS K1"])
}

test "each command records the event that it names" with scenarios {
  in_kitchen(() => {
    script: List<(Text, Text)> = [
      ("add-kettle K3", "added kettle K3"),
      ("approve salt --certificate C3", "approved lot salt (C3)"),
      ("withdraw soy --reason R", "withdrew lot soy (R)"),
      ("start A K1", "step 1: start batch A in kettle K1"),
      ("start B K2", "step 2: start batch B in kettle K2"),
      ("scan A salt", "step 3: pour lot salt into batch A"),
      ("confirm 3", "confirmed step 3: pour lot salt into batch A"),
      ("transfer A B", "step 4: transfer from batch A into batch B"),
      ("unsure 4", "unsure of step 4: transfer from batch A into batch B"),
      ("rule-in 4 --reason R", "ruled in step 4: transfer from batch A into batch B (R)"),
      ("rule-out 3 --reason R", "ruled out step 3: pour lot salt into batch A (R)"),
      ("was-clean 2 --reason R", "ruled out residue at step 2: start batch B in kettle K2 (R)"),
      ("finish A", "step 5: finish batch A in kettle K1"),
      ("clean K1", "step 6: clean kettle K1"),
      (
        "late pour A salt --before 4 --reason R",
        "step 7 (late, before step 4): pour lot salt into batch A: ruled in (R)",
      ),
      (
        "late transfer B A --before 7 --reason R --unsure",
        "step 8 (late, before step 7): transfer from batch B into batch A: marked unsure (R)",
      ),
      (
        "late clean K2 --before 2 --reason R",
        "step 9 (late, before step 2): clean kettle K2: ruled in (R)",
      ),
      ("rule-out 9 --reason R", "ruled out step 9 (late, before step 2): clean kettle K2 (R)"),
      ("fill A J1 J2", "filled from batch A: J1, J2"),
      ("release A", "released batch A"),
      ("discard A --reason R --jars-destroyed", "discarded batch A (R)"),
      ("appoint 7", "appointed user 7 as a supervisor"),
      ("dismiss 7", "dismissed user 7 as a supervisor"),
    ]

    for (command, event) in script { expect output_of(command).lines()[0] == event }

    expect events()[5..] == script.map(((_, event)) => event)
  })
}

const journal_of_two_users: Str = """
  c784b12d \{"at":"2027-01-08T08:00:00Z","boot":"earlier","user":0,"event":"found"\}
  8de3bfca \{"at":"2027-01-08T08:01:00Z","boot":"earlier","user":0,"event":\{"add_kettle":"K1"\}\}
  e74428d0 \{"at":"2027-01-08T08:02:00Z","boot":"earlier","user":5,"event":\{"start":["A","K1"]\}\}
  e9a316b9 \{"at":"2027-01-08T08:03:00Z","boot":"earlier","user":5,"event":\{"finish":"A"\}\}
  85ed1ae4 \{"at":"2027-01-08T08:04:00Z","boot":"earlier","user":0,"event":\{"late":\{"work":\{"pour":["A","WINE"]\},"before":2,"reason":"paper log","is_unsure":true\}\}\}
  0d8daea2 \{"at":"2027-01-08T08:05:00Z","boot":"earlier","user":0,"event":\{"rule_out":[3,"sealed"]\}\}
  c51e9ada \{"at":"2027-01-08T08:06:00Z","boot":"earlier","user":0,"event":\{"was_clean":[1,"swabbed"]\}\}

  """

test "the history gives each record's time and user" with scenarios {
  in_kitchen(() => {
    write_file("books/journal", journal_of_two_users)
    write_file("books/seal", "718 c51e9ada\n")
    expect output_of("history") == """
      2027-01-08T08:00:00.000Z  user 0  began the journal
      2027-01-08T08:01:00.000Z  user 0  added kettle K1
      2027-01-08T08:02:00.000Z  user 5  step 1: start batch A in kettle K1
      2027-01-08T08:03:00.000Z  user 5  step 2: finish batch A in kettle K1
      2027-01-08T08:04:00.000Z  user 0  step 3 (late, before step 2): pour lot WINE into batch A: marked unsure (paper log)
      2027-01-08T08:05:00.000Z  user 0  ruled out step 3 (late, before step 2): pour lot WINE into batch A (sealed)
      2027-01-08T08:06:00.000Z  user 0  ruled out residue at step 1: start batch A in kettle K1 (swabbed)

      """
  })
}

test "a refused command saves nothing" with scenarios {
  in_kitchen(() => {
    saved = saved_journal()
    expect run_command("init") == failure(1, "there's already a journal here")
    expect run_command("scan A soy") == failure(1, "the journal has no batch A")
    expect run_command(each("start '' K1", "start ' A' K1", "confirm 0", "fill A")).exit_code == 2
    expect run_command("--journal elsewhere start A K1")
      == failure(3, "there's no journal in elsewhere: `kettle init` begins one")
    expect saved_journal() == saved
  })
}

test "which refusal comes first, when a cook's command breaks several rules" with scenarios {
  in_kitchen(() => {
    start_in_the_wrong_kettle()
    run_all(["scan OOPS soy", "confirm 5", "cancel OOPS --reason R"])
    run_all(["start B K2", "finish B", "fill B J1", "release B", "start C K2", "scan C WINE"])
    become_a_cook()
    not_supervisor = "user 0 isn't a supervisor"
    for (command, message) in [
      ("late pour 'A\u{a0}' soy --before 99 --reason R", "that batch name has an invisible"),
      ("discard 'B\u{a0}' --reason R --jars-destroyed", "that batch name has an invisible"),
      ("release OOPS", "batch OOPS has been cancelled"),
      ("release A", "batch A is held"),
      ("release C", "batch C is held"),
      ("release B", not_supervisor),
      ("rule-out 1 --reason R", "step 1 is a start"),
      ("late pour A soy --before 4 --reason R", not_supervisor),
      ("late pour Z soy --before 99 --reason R", not_supervisor),
      ("discard B --reason leftover", not_supervisor),
      ("cancel A --reason R", "batch A is already finished"),
      ("cancel OOPS --reason R", "batch OOPS has been cancelled"),
      ("cancel C --reason R", "something may have gone into batch C"),
    ] {
      outcome = run_command(command)
      expect outcome.exit_code == 1 and outcome.stdout == ""
      expect outcome.stderr.starts_with("kettle: {message}")
    }
  })
}

test "a supervisor who has been dismissed can't change the approval list" with scenarios {
  in_kitchen(() => {
    become_a_cook()
    expect run_command(
      each("approve wine --certificate C3", "withdraw soy --reason R", "appoint 0")
    ) == failure(1, "user 0 isn't a supervisor")
    expect output_of("approved") == "lot chilli: approved (C1)\nlot soy: approved (C2)\n"
  })
}

test "a receipt that can't be printed has its own exit code" with scenarios {
  in_kitchen(() => {
    process = start_command("start A K1")
    process.close_output()
    expect process.wait_for_exit(1m) == 4
    expect events().has("step 1: start batch A in kettle K1")
  })
}
