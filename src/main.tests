// These tests run the real main on a simulated machine. This file has the helpers, and the tests of
// the command line as a whole. commands/ has a file for each other subject.
import tasks
import server/scenarios {
  CommandResult, HostProcess, becomes_true, check_concurrent, power_loss, read_file, remove_file,
  run_command, set_disk_fault, start_command, write_file,
}
import ./records { Event, Record, User }

pub const boot_id_file: Str = "/proc/sys/kernel/random/boot_id"

pub fn on_new_machine(scene: fn()) {
  scenarios.run(main, autostart: false, settings: ["KETTLE_JOURNAL=books"], () => {
    write_file(boot_id_file, "first\n")
    scene()
  })
}

// Runs a scene in a kitchen that has kettles K1 and K2, and approves of chilli and soy.
pub fn in_kitchen(scene: fn()) {
  on_new_machine(() => {
    run_all(["init", "add-kettle K1", "add-kettle K2"])
    run_all(["approve chilli --certificate C1", "approve soy --certificate C2"])
    scene()
  })
}

pub fn output_of(arguments: Str) -> Text {
  outcome = run_command(arguments)
  expect outcome == CommandResult { stdout: outcome.stdout }
  outcome.stdout
}

pub fn run_all(commands: [Str]) {
  for command in commands { _ = output_of(command) }
}

pub fn failure(exit_code: Int, message: Str) -> CommandResult {
  CommandResult { exit_code, stderr: "kettle: {message}\n" }
}

pub fn cut_power() {
  power_loss()
  write_file(boot_id_file, "boot at {Clock.now()}\n")
}

// The tests run as user 0, whom `init` made the supervisor. This hands that job to someone else.
pub fn become_a_cook() { run_all(["appoint 7", "dismiss 0"]) }

pub fn saved_journal() -> Text { read_file("books/journal") else panic("there's no journal") }
pub fn saved_seal() -> Text { read_file("books/seal") else panic("there's no seal") }

// Adds records without asking the kitchen's rules, as an older version with fewer of them could.
pub fn add_old_records(old_events: [Event], user: User = 0) {
  var whole = saved_journal()
  var end = lines.parse_seal(saved_seal()) else panic("the seal is damaged")
  for event in old_events {
    (line, next) = end.next_line(Record { at: Clock.now(), boot: "first", user, event })
    whole += line
    end = next
  }

  write_file("books/journal", whole)
  write_file("books/seal", end.seal())
}

// The history, without its times and users.
pub fn events() -> List<Text> {
  output_of("history").lines().map(line => copy (line.split_text("  ").last() else line))
}

// A had wine in K1, and then OOPS was started there as step 4, with no cleaning in between.
pub fn start_in_the_wrong_kettle() {
  run_all(["start A K1", "scan A WINE", "confirm 2", "finish A", "start OOPS K1"])
}

test "each command records the event that it names" with scenarios {
  in_kitchen(() => {
    script: List<(Text, Text)> = [
      ("add-kettle K3", "added kettle K3"),
      ("approve salt --certificate C3", "approved lot salt (C3)"),
      ("withdraw soy --reason R", "withdrew lot soy (R)"),
      ("start A K1", "step 1: start batch A in kettle K1"),
      ("start B K2", "step 2: start batch B in kettle K2"),
      ("scan A salt", "step 3: pour lot salt into batch A"),
      ("confirm 3", "confirmed step 3: pour lot salt into batch A"),
      ("transfer A B", "step 4: transfer from batch A into batch B"),
      ("unsure 4", "unsure of step 4: transfer from batch A into batch B"),
      ("rule-in 4 --reason R", "ruled in step 4: transfer from batch A into batch B (R)"),
      ("rule-out 3 --reason R", "ruled out step 3: pour lot salt into batch A (R)"),
      ("was-clean 2 --reason R", "ruled out residue at step 2: start batch B in kettle K2 (R)"),
      ("finish A", "step 5: finish batch A in kettle K1"),
      ("clean K1", "step 6: clean kettle K1"),
      (
        "late pour A salt --before 4 --reason R",
        "step 7 (late, before step 4): pour lot salt into batch A: ruled in (R)",
      ),
      (
        "late transfer B A --before 7 --reason R --unsure",
        "step 8 (late, before step 7): transfer from batch B into batch A: marked unsure (R)",
      ),
      (
        "late clean K2 --before 2 --reason R",
        "step 9 (late, before step 2): clean kettle K2: ruled in (R)",
      ),
      ("rule-out 9 --reason R", "ruled out step 9 (late, before step 2): clean kettle K2 (R)"),
      ("fill A J1 J2", "filled from batch A: J1, J2"),
      ("release A", "released batch A"),
      ("discard A --reason R --jars-destroyed", "discarded batch A (R)"),
      ("appoint 7", "appointed user 7 as a supervisor"),
      ("dismiss 7", "dismissed user 7 as a supervisor"),
    ]

    for (command, event) in script { expect output_of(command).lines()[0] == event }

    expect events()[5..] == script.map(((_, event)) => event)
  })
}

test "a refused command saves nothing" with scenarios {
  in_kitchen(() => {
    saved = saved_journal()
    expect run_command("init") == failure(1, "there's already a journal here")
    expect run_command("scan A soy") == failure(1, "the journal has no batch A")
    expect run_command(each("start '' K1", "start ' A' K1", "confirm 0", "fill A")).exit_code == 2
    expect run_command("--journal elsewhere start A K1")
      == failure(3, "there's no journal in elsewhere: `kettle init` begins one")
    expect saved_journal() == saved
  })
}

test "a supervisor who has been dismissed can't change the approval list" with scenarios {
  in_kitchen(() => {
    become_a_cook()
    expect run_command(
      each("approve wine --certificate C3", "withdraw soy --reason R", "appoint 0")
    ) == failure(1, "user 0 isn't a supervisor")
    expect output_of("approved") == "lot chilli: approved (C1)\nlot soy: approved (C2)\n"
  })
}

test "a receipt that can't be printed has its own exit code" with scenarios {
  in_kitchen(() => {
    process = start_command("start A K1")
    process.close_output()
    expect process.wait_for_exit(1m) == 4
    expect events().has("step 1: start batch A in kettle K1")
  })
}

fn hidden_in(noun: Str, code: Str) -> Text {
  "that {noun} name has an invisible character or an unusual space, {code}, so type it again"
}

test "a pasted name with a no-break space isn't taken for another lot" with scenarios {
  in_kitchen(() => {
    run_all(["approve 'SOY 9' --certificate C3"])
    command = each("withdraw 'SOY\u{a0}9' --reason recalled", "trace lot 'SOY\u{a0}9'")
    expect run_command(command) == failure(1, hidden_in("lot", "U+00A0"))
  })
}

// Every operand that's a name, as a ?, with the kind of thing that it names.
const name_operands: List<(Text, Text)> = [
  ("start ? K2", "batch"),
  ("start B ?", "kettle"),
  ("scan ? soy", "batch"),
  ("scan A ?", "lot"),
  ("station ?", "batch"),
  ("transfer ? A", "batch"),
  ("transfer A ?", "batch"),
  ("clean ?", "kettle"),
  ("finish ?", "batch"),
  ("cancel ? --reason R", "batch"),
  ("fill ? J1", "batch"),
  ("fill A J1 ?", "jar"),
  ("trace jar ?", "jar"),
  ("trace batch ?", "batch"),
  ("trace lot ?", "lot"),
  ("add-kettle ?", "kettle"),
  ("approve ? --certificate C", "lot"),
  ("withdraw ? --reason R", "lot"),
  ("late pour ? soy --before 2 --reason R", "batch"),
  ("late pour A ? --before 2 --reason R", "lot"),
  ("late transfer ? A --before 2 --reason R", "batch"),
  ("late transfer A ? --before 2 --reason R", "batch"),
  ("late clean ? --before 2 --reason R", "kettle"),
  ("release ?", "batch"),
  ("discard ? --reason R", "batch"),
]

test "every command refuses a hidden character, unless that kind of thing has the name"
    with scenarios {
  in_kitchen(() => {
    name = "X\u{200b}\u{a0}Y"
    run_all(["start A K1", "start OLD K2", "finish OLD"])
    (known, old_event) = each(
      ("nothing", Event.appoint(7)),
      ("lot", Event.approve(name, "C")),
      ("lot", Event.pour("A", name)),
      ("batch", Event.start(name, "K2")),
      ("kettle", Event.add_kettle(name)),
      ("jar", Event.fill("OLD", [name])),
    )

    add_old_records([old_event])
    for (command, noun) in name_operands {
      saved = saved_journal()
      outcome = run_command(command.replace("?", "'{name}'"))
      if noun == known {
        expect outcome.exit_code <= 1 and not outcome.stderr.contains("U+")
      } else {
        expect outcome == failure(1, hidden_in(noun, "U+200B"))
        expect saved_journal() == saved
      }
    }
  })
}

test "a hidden character is a refused line at a station, and a wrong command line stays one"
    with scenarios {
  in_kitchen(() => {
    run_all(["start A K1"])
    expect run_command(
      each("scan A 'X\u{200e}'", "scan A 'X\u{200f}'", "scan A ' X\u{a0}'")
    ).exit_code == 2

    // A byte-order mark that begins the input is no part of a name.
    outcome =
      run_command("station A", input: "\u{feff}soy\n\u{feff}soy\nOK\nsoy\u{a0}\nsoy\u{200e}\n")
    expect outcome.exit_code == 1
      and outcome.stdout.lines()[1..] == [
        "step 2: pour lot soy into batch A",
        "Saved. Go ahead, and then confirm it.",
        "unsure of step 2: pour lot soy into batch A",
        "NOT SAVED: {hidden_in("lot", "U+FEFF")}",
        "NOT SAVED: no pour is waiting for an OK",
        "NOT SAVED: {hidden_in("lot", "U+00A0")}",
        "NOT SAVED: {hidden_in("lot", "U+200E")}",
      ]
  })
}

// A journal from before `was-clean`. Its lot SOY 9 has a no-break space.
const old_journal: Str = """
  c784b12d \{"at":"2027-01-08T08:00:00Z","boot":"earlier","user":0,"event":"found"\}
  8de3bfca \{"at":"2027-01-08T08:01:00Z","boot":"earlier","user":0,"event":\{"add_kettle":"K1"\}\}
  ec87318d \{"at":"2027-01-08T08:02:00Z","boot":"earlier","user":0,"event":\{"add_kettle":"K2"\}\}
  5a4e8c4b \{"at":"2027-01-08T08:03:00Z","boot":"earlier","user":0,"event":\{"approve":["CHILLI","JAKIM 1"]\}\}
  353201b6 \{"at":"2027-01-08T08:04:00Z","boot":"earlier","user":0,"event":\{"start":["A","K1"]\}\}
  f0c30837 \{"at":"2027-01-08T08:05:00Z","boot":"earlier","user":0,"event":\{"pour":["A","WINE"]\}\}
  ced3c312 \{"at":"2027-01-08T08:06:00Z","boot":"earlier","user":0,"event":\{"confirm":2\}\}
  5a710b94 \{"at":"2027-01-08T08:07:00Z","boot":"earlier","user":0,"event":\{"finish":"A"\}\}
  c7b23469 \{"at":"2027-01-08T08:08:00Z","boot":"earlier","user":0,"event":\{"start":["OOPS","K1"]\}\}
  e1f34564 \{"at":"2027-01-08T08:09:00Z","boot":"earlier","user":0,"event":\{"rule_out":[4,"it was washed"]\}\}
  2decfa45 \{"at":"2027-01-08T08:10:00Z","boot":"earlier","user":0,"event":\{"approve":["SOY\u{a0}9","JAKIM 2"]\}\}
  2996b4b7 \{"at":"2027-01-08T08:11:00Z","boot":"earlier","user":0,"event":\{"pour":["OOPS","SOY\u{a0}9"]\}\}
  5f1a6885 \{"at":"2027-01-08T08:12:00Z","boot":"earlier","user":0,"event":\{"confirm":5\}\}

  """

test "an old journal opens, with its ruled-out start and its pasted name" with scenarios {
  in_kitchen(() => {
    write_file("books/journal", old_journal)
    write_file("books/seal", "1233 5f1a6885\n")
    expect output_of("trace lot 'SOY\u{a0}9'")
      == "lot SOY\u{a0}9: approved (JAKIM 2)\nDefinitely in:\n  batch OOPS: cooking\n"
    expect run_command("station OOPS", input: "SOY\u{a0}9\nOK\n").exit_code == 0
    run_all(["finish OOPS", "release OOPS", "withdraw 'SOY\u{a0}9' --reason recalled"])
    expect output_of("trace batch OOPS").starts_with("batch OOPS: RECALL\n")
  })
}

// Part of A was split into B as step 4, and B was released. C then followed A in K1, as step 7.
fn cook_and_split() {
  run_all(["approve CHILLI --certificate 'JAKIM 1'", "start A K1", "scan A CHILLI", "confirm 2"])
  run_all(["start B K2", "transfer A B", "confirm 4", "finish B", "fill B J1 J2", "release B"])
  run_all(["finish A", "start C K1", "scan C CHILLI", "confirm 8", "finish C", "fill C J3"])
}

test "a late pour reaches what was split off after it, and a late cleaning frees the next batch"
    with scenarios {
  in_kitchen(() => {
    cook_and_split()
    expect output_of("late pour A MIRIN --before 4 --reason 'paper log'") == """
      step 10 (late, before step 4): pour lot MIRIN into batch A: ruled in (paper log)
      Status changed:
        batch A: HELD
        batch B: RECALL; jars J1, J2
        batch C: HELD; jars J3

      """
    expect output_of("fill B J4").lines()[1..]
      == ["STOP and call a supervisor. Not on the approval list: MIRIN"]
    expect output_of("late clean K1 --before 7 --reason 'not signed' --unsure")
      == "step 11 (late, before step 7): clean kettle K1: marked unsure (not signed)\n"
    expect run_command("release C").exit_code == 1
    expect output_of("late clean K1 --before 11 --reason 'signed sheet'") == """
      step 12 (late, before step 11): clean kettle K1: ruled in (signed sheet)
      Status changed:
        batch C: ready for release; jars J3

      """
    run_all(["release C"])
  })
}

// D had wine and was discarded. E was finished as step 6, and its transfer into F is in doubt.
fn discard_and_release() {
  run_all(["add-kettle K3", "start D K1", "start E K2", "start F K3", "transfer E F", "unsure 4"])
  run_all(["scan D WINE", "confirm 5", "finish E", "fill E J1", "release E"])
  run_all(["finish D", "discard D --reason wine"])
}

test "a late transfer can be from a batch that's since been discarded" with scenarios {
  in_kitchen(() => {
    discard_and_release()
    expect output_of("late transfer D E --before 6 --reason 'a ladle or two' --unsure") == """
      step 8 (late, before step 6): transfer from batch D into batch E: marked unsure (a ladle or two)
      Status changed:
        batch E: RECALL; jars J1
      In doubt: step 4: transfer from batch E into batch F. If it's still to be done, save it again.

      """
  })
}

test "a jar's or a batch's trace lists the late steps on its way, as they stand now"
    with scenarios {
  in_kitchen(() => {
    cook_and_split()
    run_all(["late pour A MIRIN --before 4 --reason 'paper log'"])
    expect output_of("trace jar J1") == """
      jar J1 was filled from batch B: RECALL
      Definite:
        lot CHILLI: approved (JAKIM 1)
        lot MIRIN: NOT APPROVED
      Entered late:
        step 10 (late, before step 4): pour lot MIRIN into batch A: ruled in

      """
    run_all([
      "late clean K1 --before 7 --reason R --unsure",
      "late clean K1 --before 11 --reason R",
    ])
    expect output_of("trace batch C") == """
      batch C: ready for release
      Definite:
        lot CHILLI: approved (JAKIM 1)
      Entered late:
        step 12 (late, before step 11): clean kettle K1: ruled in
        step 11 (late, before step 7): clean kettle K1: marked unsure
      Jars:
        J3

      """
    run_all(["rule-out 10 --reason misread"])
    pour = "step 10 (late, before step 4): pour lot MIRIN into batch A"
    for subject in ["jar J1", "lot MIRIN"] {
      expect output_of("trace {subject}").ends_with("\nEntered late:\n  {pour}: ruled out\n")
    }

    expect events().has("{pour}: ruled in (paper log)")
  })
}

test "a lot's trace lists the late steps that it met" with scenarios {
  in_kitchen(() => {
    discard_and_release()
    run_all(["late transfer D E --before 6 --reason 'a ladle or two' --unsure"])
    expect output_of("trace lot WINE") == """
      lot WINE: NOT APPROVED
      Definitely in:
        batch D: discarded
      Possibly in:
        batch E: RECALL; jars J1
        kettle K1
        kettle K2
      Doubts on the way:
        step 8 (late, before step 6): transfer from batch D into batch E: marked unsure
      Entered late:
        step 8 (late, before step 6): transfer from batch D into batch E: marked unsure

      """
  })
}

test "a late step that's refused saves nothing, and a refusal names one as late" with scenarios {
  in_kitchen(() => {
    cook_and_split()
    run_all(["late pour A MIRIN --before 4 --reason R"])
    saved = saved_journal()
    for (command, message) in [
      ("late clean K1 --before 6 --reason R", "batch A was cooking in kettle K1 at that point"),
      ("late pour A soy --before 7 --reason R", "batch A wasn't cooking at that point"),
      ("late transfer C A --before 10 --reason R", "batch C hadn't been started at that point"),
      ("late pour A soy --before 11 --reason R", "the journal has no step 11"),
      ("was-clean 10 --reason R", "step 10 (late, before step 4) isn't the start of a batch"),
      (
        "confirm 10",
        "step 10 (late, before step 4) is ruled in, so tell a supervisor what happened",
      ),
    ] {
      expect run_command(command) == failure(1, message)
    }

    for command in [
      "late pour A soy --reason R",
      "late pour A soy --before 4",
      "late finish A --before 4 --reason R",
    ] {
      expect run_command(command).exit_code == 2
    }

    expect saved_journal() == saved
  })
}

test "a late pour and a release at once act as if one came first" with scenarios {
  in_kitchen(() => {
    run_all(["start A K1", "finish A"])
    check_concurrent("release A", "late pour A wine --before 2 --reason R", reads: ["holds"])
  })
}
