// These tests run the real main on a simulated machine. This file has the helpers, and the tests of
// the command line as a whole. commands/ has a file for each other subject.
import tasks
import server/scenarios {
  CommandResult, HostProcess, becomes_true, check_concurrent, power_loss, read_file, remove_file,
  run_command, set_disk_fault, start_command, write_file,
}
import ./records { Event, Record, User }

pub const boot_id_file: Str = "/proc/sys/kernel/random/boot_id"

pub fn on_new_machine(scene: fn()) {
  scenarios.run(main, autostart: false, settings: ["KETTLE_JOURNAL=books"], () => {
    write_file(boot_id_file, "first\n")
    scene()
  })
}

// Runs a scene in a kitchen that has kettles K1 and K2, and approves of chilli and soy.
pub fn in_kitchen(scene: fn()) {
  on_new_machine(() => {
    run_all(["init", "add-kettle K1", "add-kettle K2"])
    run_all(["approve chilli --certificate C1", "approve soy --certificate C2"])
    scene()
  })
}

pub fn output_of(arguments: Str) -> Text {
  outcome = run_command(arguments)
  expect outcome == CommandResult { stdout: outcome.stdout }
  outcome.stdout
}

pub fn run_all(commands: [Str]) {
  for command in commands { _ = output_of(command) }
}

pub fn failure(exit_code: Int, message: Str) -> CommandResult {
  CommandResult { exit_code, stderr: "kettle: {message}\n" }
}

pub fn cut_power() {
  power_loss()
  write_file(boot_id_file, "boot at {Clock.now()}\n")
}

// The tests run as user 0, whom `init` made the supervisor. This hands that job to someone else.
pub fn become_a_cook() { run_all(["appoint 7", "dismiss 0"]) }

pub fn saved_journal() -> Text { read_file("books/journal") else panic("there's no journal") }
pub fn saved_seal() -> Text { read_file("books/seal") else panic("there's no seal") }

// Adds records without asking the kitchen's rules, as an older version with fewer of them could.
pub fn add_old_records(old_events: [Event], user: User = 0) {
  var whole = saved_journal()
  var end = lines.parse_seal(saved_seal()) else panic("the seal is damaged")
  for event in old_events {
    (line, next) = end.next_line(Record { at: Clock.now(), boot: "first", user, event })
    whole += line
    end = next
  }

  write_file("books/journal", whole)
  write_file("books/seal", end.seal())
}

// The history, without its times and users.
pub fn events() -> List<Text> {
  output_of("history").lines().map(line => copy (line.split_text("  ").last() else line))
}

// A had wine in K1, and then OOPS was started there as step 4, with no cleaning in between.
pub fn start_in_the_wrong_kettle() {
  run_all(["start A K1", "scan A WINE", "confirm 2", "finish A", "start OOPS K1"])
}

test "each command records the event that it names" with scenarios {
  in_kitchen(() => {
    script: List<(Text, Text)> = [
      ("add-kettle K3", "added kettle K3"),
      ("approve salt --certificate C3", "approved lot salt (C3)"),
      ("withdraw soy --reason R", "withdrew lot soy (R)"),
      ("start A K1", "step 1: start batch A in kettle K1"),
      ("start B K2", "step 2: start batch B in kettle K2"),
      ("scan A salt", "step 3: pour lot salt into batch A"),
      ("confirm 3", "confirmed step 3: pour lot salt into batch A"),
      ("transfer A B", "step 4: transfer from batch A into batch B"),
      ("unsure 4", "unsure of step 4: transfer from batch A into batch B"),
      ("rule-in 4 --reason R", "ruled in step 4: transfer from batch A into batch B (R)"),
      ("rule-out 3 --reason R", "ruled out step 3: pour lot salt into batch A (R)"),
      ("was-clean 2 --reason R", "ruled out residue at step 2: start batch B in kettle K2 (R)"),
      ("finish A", "step 5: finish batch A in kettle K1"),
      ("clean K1", "step 6: clean kettle K1"),
      (
        "late pour A salt --before 4 --reason R",
        "step 7 (late, before step 4): pour lot salt into batch A: ruled in (R)",
      ),
      (
        "late transfer B A --before 7 --reason R --unsure",
        "step 8 (late, before step 7): transfer from batch B into batch A: marked unsure (R)",
      ),
      (
        "late clean K2 --before 2 --reason R",
        "step 9 (late, before step 2): clean kettle K2: ruled in (R)",
      ),
      ("rule-out 9 --reason R", "ruled out step 9 (late, before step 2): clean kettle K2 (R)"),
      ("fill A J1 J2", "filled from batch A: J1, J2"),
      ("release A", "released batch A"),
      ("discard A --reason R --jars-destroyed", "discarded batch A (R)"),
      ("appoint 7", "appointed user 7 as a supervisor"),
      ("dismiss 7", "dismissed user 7 as a supervisor"),
    ]

    for (command, event) in script { expect output_of(command).lines()[0] == event }

    expect events()[5..] == script.map(((_, event)) => event)
  })
}

test "a cook is stopped wherever an unapproved lot may come in" with scenarios {
  in_kitchen(() => {
    stop = "\nSTOP and call a supervisor. Not on the approval list: wine\n"
    run_all(["start A K1", "start B K2"])
    expect output_of("scan A wine") == "step 3: pour lot wine into batch A{stop}"
    run_all(["unsure 3", "finish A"])
    expect output_of("transfer A B") == "step 5: transfer from batch A into batch B{stop}"
    expect output_of("start C K1") == "step 6: start batch C in kettle K1{stop}"
    expect run_command("release A")
      == failure(1, "batch A is held, as it may contain unapproved wine")
  })
}

test "STOP is said again for as long as the batch may hold an unapproved lot" with scenarios {
  in_kitchen(() => {
    stop = "STOP and call a supervisor. Not on the approval list: WINE"
    start_in_the_wrong_kettle()
    expect output_of("scan OOPS chilli") == "step 5: pour lot chilli into batch OOPS\n{stop}\n"
    expect output_of("fill A J1 J2") == "filled from batch A: J1, J2\n{stop}\n"
    run_all(["start B K2"])
    expect output_of("transfer B OOPS") == "step 7: transfer from batch B into batch OOPS\n{stop}\n"

    outcome = run_command("station OOPS", input: "soy\nOK\nALE\nOK\n")
    expect outcome.exit_code == 0
      and outcome.stdout.lines()[1..] == [
        "step 8: pour lot soy into batch OOPS",
        stop,
        "confirmed step 8: pour lot soy into batch OOPS",
        "step 9: pour lot ALE into batch OOPS",
        "STOP and call a supervisor. Not on the approval list: ALE, WINE",
        "confirmed step 9: pour lot ALE into batch OOPS",
      ]

    run_all(["was-clean 4 --reason R", "rule-out 9 --reason R"])
    expect output_of("scan OOPS soy").lines()[1..] == ["Saved. Go ahead, and then confirm it."]
  })
}

test "adding to a batch reminds the cook of each transfer out of it that's in doubt"
    with scenarios {
  in_kitchen(() => {
    go_ahead = "Saved. Go ahead, and then confirm it."
    reminder = "transfer from batch D into batch E. If it's still to be done, save it again."
    (first, second) = ("In doubt: step 3: {reminder}", "In doubt: step 5: {reminder}")
    run_all(["start D K1", "start E K2", "transfer D E"])
    cut_power()
    expect output_of("scan D chilli")
      == "step 4: pour lot chilli into batch D\n{go_ahead}\n{first}\n"

    run_all(["confirm 4", "transfer D E", "unsure 5"])
    expect output_of("transfer E D").lines()[1..] == [go_ahead, first, second]
    run_all(["confirm 6", each("rule-in 3 --reason R", "rule-out 3 --reason R")])
    expect run_command("station D", input: "WINE\nOK\n").stdout.lines()[1..] == [
      "step 7: pour lot WINE into batch D",
      "STOP and call a supervisor. Not on the approval list: WINE",
      second,
      "confirmed step 7: pour lot WINE into batch D",
    ]

    // The transfer is still traced from when it was saved, until it's saved again.
    expect output_of("scan E soy").lines()[1..] == [go_ahead]
    run_all(["confirm 8", "transfer D E"])
    expect output_of("trace batch E").contains("lot WINE: NOT APPROVED")
  })
}

test "a refused command saves nothing" with scenarios {
  in_kitchen(() => {
    saved = saved_journal()
    expect run_command("init") == failure(1, "there's already a journal here")
    expect run_command("scan A soy") == failure(1, "the journal has no batch A")
    expect run_command(each("start '' K1", "start ' A' K1", "confirm 0", "fill A")).exit_code == 2
    expect run_command("--journal elsewhere start A K1")
      == failure(3, "there's no journal in elsewhere: `kettle init` begins one")
    expect saved_journal() == saved
  })
}

test "a supervisor who has been dismissed can't change the approval list" with scenarios {
  in_kitchen(() => {
    become_a_cook()
    expect run_command(
      each("approve wine --certificate C3", "withdraw soy --reason R", "appoint 0")
    ) == failure(1, "user 0 isn't a supervisor")
    expect output_of("approved") == "lot chilli: approved (C1)\nlot soy: approved (C2)\n"
  })
}

test "a receipt that can't be printed has its own exit code" with scenarios {
  in_kitchen(() => {
    process = start_command("start A K1")
    process.close_output()
    expect process.wait_for_exit(1m) == 4
    expect events().has("step 1: start batch A in kettle K1")
  })
}

// A's wine is in doubt. Some of A goes into B before that, and its leftover goes into C after it.
// D follows C in K1, after a cleaning that the power cut interrupted too.
fn cook_through_power_cuts() {
  run_all(["start A K1", "scan A chilli", "confirm 2", "start B K2", "transfer A B", "confirm 4"])
  run_all(["scan A wine"])
  cut_power()
  run_all([
    "finish A", "finish B", "start C K2", "transfer A C", "confirm 9", "finish C", "clean K2",
  ])
  cut_power()
  run_all(["start D K2", "scan D soy", "confirm 13", "finish D"])
  run_all(["fill B B1", "fill C C1 C2", "fill D D1"])
}

test "a doubt follows the sauce through a leftover and a kettle into a jar" with scenarios {
  in_kitchen(() => {
    cook_through_power_cuts()
    expect output_of("trace jar D1") == """
      jar D1 was filled from batch D: HELD
      Definite:
        lot soy: approved (C2)
      Possible:
        lot chilli: approved (C1)
        lot wine: NOT APPROVED
      Doubts on the way:
        step 5: pour lot wine into batch A: in doubt after a power cut or restart
        step 8: start batch C in kettle K2: no confirmed cleaning since batch B
        step 11: clean kettle K2: in doubt after a power cut or restart
        step 12: start batch D in kettle K2: no confirmed cleaning since batch C

      """
    expect output_of("trace batch B") == """
      batch B: ready for release
      Definite:
        lot chilli: approved (C1)
      Jars:
        B1

      """
    expect output_of("trace lot wine") == """
      lot wine: NOT APPROVED
      Possibly in:
        batch A: HELD
        batch C: HELD; jars C1, C2
        batch D: HELD; jars D1
        kettle K1
        kettle K2
      Doubts on the way:
        step 5: pour lot wine into batch A: in doubt after a power cut or restart
        step 11: clean kettle K2: in doubt after a power cut or restart
        step 12: start batch D in kettle K2: no confirmed cleaning since batch C

      """
  })
}

test "each way of settling the doubt lets the batch go" with scenarios {
  in_kitchen(() => {
    cook_through_power_cuts()
    expect run_command("release D").exit_code == 1
    run_all([each("rule-out 5 --reason R", "rule-in 11 --reason R", "was-clean 12 --reason R")])
    expect not output_of("trace jar D1").contains("wine")
    run_all(["release D"])
    expect output_of("trace jar D1").starts_with("jar D1 was filled from batch D: released\n")
  })
}

test "a kettle that's found clean passes nothing on, until its start is ruled in" with scenarios {
  in_kitchen(() => {
    start_in_the_wrong_kettle()
    run_all(["scan OOPS chilli"])
    receipt = "ruled out residue at step 4: start batch OOPS in kettle K1 (it was washed)"
    if each(true, false) {
      expect output_of("was-clean 4 --reason 'it was washed'") == "{receipt}\n"
    } else {
      add_old_records([:rule_out(4, "it was washed")])
    }

    expect events().last() == receipt
    expect output_of("trace batch OOPS") == """
      batch OOPS: cooking
      Possible:
        lot chilli: approved (C1)
      Doubts on the way:
        step 5: pour lot chilli into batch OOPS: waiting for its cook

      """
    run_all(["rule-in 4 --reason 'that was K2'"])
    expect output_of("trace batch OOPS").contains("lot WINE: NOT APPROVED")
  })
}

test "a mistyped name isn't reported as an empty trace" with scenarios {
  in_kitchen(() => {
    noun = each("jar", "batch", "lot")
    expect run_command("trace {noun} X") == failure(1, "the journal has no {noun} X")
    expect output_of("trace lot soy") == "lot soy: approved (C2)\nIt's in no batch.\n"
  })
}

fn hidden_in(noun: Str, code: Str) -> Text {
  "that {noun} name has an invisible character or an unusual space, {code}, so type it again"
}

test "a pasted name with a no-break space isn't taken for another lot" with scenarios {
  in_kitchen(() => {
    run_all(["approve 'SOY 9' --certificate C3"])
    command = each("withdraw 'SOY\u{a0}9' --reason recalled", "trace lot 'SOY\u{a0}9'")
    expect run_command(command) == failure(1, hidden_in("lot", "U+00A0"))
  })
}

// Every operand that's a name, as a ?, with the kind of thing that it names.
const name_operands: List<(Text, Text)> = [
  ("start ? K2", "batch"),
  ("start B ?", "kettle"),
  ("scan ? soy", "batch"),
  ("scan A ?", "lot"),
  ("station ?", "batch"),
  ("transfer ? A", "batch"),
  ("transfer A ?", "batch"),
  ("clean ?", "kettle"),
  ("finish ?", "batch"),
  ("cancel ? --reason R", "batch"),
  ("fill ? J1", "batch"),
  ("fill A J1 ?", "jar"),
  ("trace jar ?", "jar"),
  ("trace batch ?", "batch"),
  ("trace lot ?", "lot"),
  ("add-kettle ?", "kettle"),
  ("approve ? --certificate C", "lot"),
  ("withdraw ? --reason R", "lot"),
  ("late pour ? soy --before 2 --reason R", "batch"),
  ("late pour A ? --before 2 --reason R", "lot"),
  ("late transfer ? A --before 2 --reason R", "batch"),
  ("late transfer A ? --before 2 --reason R", "batch"),
  ("late clean ? --before 2 --reason R", "kettle"),
  ("release ?", "batch"),
  ("discard ? --reason R", "batch"),
]

test "every command refuses a hidden character, unless that kind of thing has the name"
    with scenarios {
  in_kitchen(() => {
    name = "X\u{200b}\u{a0}Y"
    run_all(["start A K1", "start OLD K2", "finish OLD"])
    (known, old_event) = each(
      ("nothing", Event.appoint(7)),
      ("lot", Event.approve(name, "C")),
      ("lot", Event.pour("A", name)),
      ("batch", Event.start(name, "K2")),
      ("kettle", Event.add_kettle(name)),
      ("jar", Event.fill("OLD", [name])),
    )

    add_old_records([old_event])
    for (command, noun) in name_operands {
      saved = saved_journal()
      outcome = run_command(command.replace("?", "'{name}'"))
      if noun == known {
        expect outcome.exit_code <= 1 and not outcome.stderr.contains("U+")
      } else {
        expect outcome == failure(1, hidden_in(noun, "U+200B"))
        expect saved_journal() == saved
      }
    }
  })
}

test "a hidden character is a refused line at a station, and a wrong command line stays one"
    with scenarios {
  in_kitchen(() => {
    run_all(["start A K1"])
    expect run_command(
      each("scan A 'X\u{200e}'", "scan A 'X\u{200f}'", "scan A ' X\u{a0}'")
    ).exit_code == 2

    // A byte-order mark that begins the input is no part of a name.
    outcome =
      run_command("station A", input: "\u{feff}soy\n\u{feff}soy\nOK\nsoy\u{a0}\nsoy\u{200e}\n")
    expect outcome.exit_code == 1
      and outcome.stdout.lines()[1..] == [
        "step 2: pour lot soy into batch A",
        "Saved. Go ahead, and then confirm it.",
        "unsure of step 2: pour lot soy into batch A",
        "NOT SAVED: {hidden_in("lot", "U+FEFF")}",
        "NOT SAVED: no pour is waiting for an OK",
        "NOT SAVED: {hidden_in("lot", "U+00A0")}",
        "NOT SAVED: {hidden_in("lot", "U+200E")}",
      ]
  })
}

// A journal from before `was-clean`. Its lot SOY 9 has a no-break space.
const old_journal: Str = """
  c784b12d \{"at":"2027-01-08T08:00:00Z","boot":"earlier","user":0,"event":"found"\}
  8de3bfca \{"at":"2027-01-08T08:01:00Z","boot":"earlier","user":0,"event":\{"add_kettle":"K1"\}\}
  ec87318d \{"at":"2027-01-08T08:02:00Z","boot":"earlier","user":0,"event":\{"add_kettle":"K2"\}\}
  5a4e8c4b \{"at":"2027-01-08T08:03:00Z","boot":"earlier","user":0,"event":\{"approve":["CHILLI","JAKIM 1"]\}\}
  353201b6 \{"at":"2027-01-08T08:04:00Z","boot":"earlier","user":0,"event":\{"start":["A","K1"]\}\}
  f0c30837 \{"at":"2027-01-08T08:05:00Z","boot":"earlier","user":0,"event":\{"pour":["A","WINE"]\}\}
  ced3c312 \{"at":"2027-01-08T08:06:00Z","boot":"earlier","user":0,"event":\{"confirm":2\}\}
  5a710b94 \{"at":"2027-01-08T08:07:00Z","boot":"earlier","user":0,"event":\{"finish":"A"\}\}
  c7b23469 \{"at":"2027-01-08T08:08:00Z","boot":"earlier","user":0,"event":\{"start":["OOPS","K1"]\}\}
  e1f34564 \{"at":"2027-01-08T08:09:00Z","boot":"earlier","user":0,"event":\{"rule_out":[4,"it was washed"]\}\}
  2decfa45 \{"at":"2027-01-08T08:10:00Z","boot":"earlier","user":0,"event":\{"approve":["SOY\u{a0}9","JAKIM 2"]\}\}
  2996b4b7 \{"at":"2027-01-08T08:11:00Z","boot":"earlier","user":0,"event":\{"pour":["OOPS","SOY\u{a0}9"]\}\}
  5f1a6885 \{"at":"2027-01-08T08:12:00Z","boot":"earlier","user":0,"event":\{"confirm":5\}\}

  """

test "an old journal opens, with its ruled-out start and its pasted name" with scenarios {
  in_kitchen(() => {
    write_file("books/journal", old_journal)
    write_file("books/seal", "1233 5f1a6885\n")
    expect output_of("trace lot 'SOY\u{a0}9'")
      == "lot SOY\u{a0}9: approved (JAKIM 2)\nDefinitely in:\n  batch OOPS: cooking\n"
    expect run_command("station OOPS", input: "SOY\u{a0}9\nOK\n").exit_code == 0
    run_all(["finish OOPS", "release OOPS", "withdraw 'SOY\u{a0}9' --reason recalled"])
    expect output_of("trace batch OOPS").starts_with("batch OOPS: RECALL\n")
  })
}

test "holds lists what's left to resolve, until nothing is" with scenarios {
  in_kitchen(() => {
    cook_through_power_cuts()
    run_all(["clean K1"])
    expect output_of("holds") == """
      Batches that may contain an unapproved lot:
        batch A: HELD
        batch C: HELD; jars C1, C2
        batch D: HELD; jars D1
      Unapproved lots behind these holds:
        lot wine
      Doubts behind these holds:
        step 5: pour lot wine into batch A: in doubt after a power cut or restart
        step 11: clean kettle K2: in doubt after a power cut or restart
        step 12: start batch D in kettle K2: no confirmed cleaning since batch C
      Kettles that may hold an unapproved lot:
        kettle K1
        kettle K2
      Other unconfirmed steps:
        step 15: clean kettle K1: waiting for its cook

      """

    // Discarding a batch clears nothing that it passed on.
    run_all(["confirm 15", "rule-in 5 --reason R", "discard A --reason R", "discard C --reason R"])
    expect run_command("release D").exit_code == 1
    run_all(["rule-in 11 --reason R"])
    expect output_of("holds") == "Nothing is held or in doubt.\n"
  })
}

test "withdrawing a lot calls back the batches that were released with it" with scenarios {
  in_kitchen(() => {
    run_all(["start A K1", "scan A soy", "confirm 2", "finish A", "fill A J1", "release A"])
    run_all(["withdraw soy --reason forged"])
    expect output_of("holds").lines()[1] == "  batch A: RECALL; jars J1"
    expect output_of("trace jar J1").lines()[0] == "jar J1 was filled from batch A: RECALL"
    expect output_of("approved") == "lot chilli: approved (C1)\n"
  })
}

test "a batch is on the holds while it's still cooking" with scenarios {
  in_kitchen(() => {
    run_all(["start A K1", "scan A wine", "confirm 2"])
    expect output_of("holds").lines()[1] == "  batch A: cooking, HELD"
  })
}

// Part of A was split into B as step 4, and B was released. C then followed A in K1, as step 7.
fn cook_and_split() {
  run_all(["approve CHILLI --certificate 'JAKIM 1'", "start A K1", "scan A CHILLI", "confirm 2"])
  run_all(["start B K2", "transfer A B", "confirm 4", "finish B", "fill B J1 J2", "release B"])
  run_all(["finish A", "start C K1", "scan C CHILLI", "confirm 8", "finish C", "fill C J3"])
}

test "a late pour reaches what was split off after it, and a late cleaning frees the next batch"
    with scenarios {
  in_kitchen(() => {
    cook_and_split()
    expect output_of("late pour A MIRIN --before 4 --reason 'paper log'") == """
      step 10 (late, before step 4): pour lot MIRIN into batch A: ruled in (paper log)
      Status changed:
        batch A: HELD
        batch B: RECALL; jars J1, J2
        batch C: HELD; jars J3

      """
    expect output_of("fill B J4").lines()[1..]
      == ["STOP and call a supervisor. Not on the approval list: MIRIN"]
    expect output_of("late clean K1 --before 7 --reason 'not signed' --unsure")
      == "step 11 (late, before step 7): clean kettle K1: marked unsure (not signed)\n"
    expect run_command("release C").exit_code == 1
    expect output_of("late clean K1 --before 11 --reason 'signed sheet'") == """
      step 12 (late, before step 11): clean kettle K1: ruled in (signed sheet)
      Status changed:
        batch C: ready for release; jars J3

      """
    run_all(["release C"])
  })
}

// D had wine and was discarded. E was finished as step 6, and its transfer into F is in doubt.
fn discard_and_release() {
  run_all(["add-kettle K3", "start D K1", "start E K2", "start F K3", "transfer E F", "unsure 4"])
  run_all(["scan D WINE", "confirm 5", "finish E", "fill E J1", "release E"])
  run_all(["finish D", "discard D --reason wine"])
}

test "a late transfer can be from a batch that's since been discarded" with scenarios {
  in_kitchen(() => {
    discard_and_release()
    expect output_of("late transfer D E --before 6 --reason 'a ladle or two' --unsure") == """
      step 8 (late, before step 6): transfer from batch D into batch E: marked unsure (a ladle or two)
      Status changed:
        batch E: RECALL; jars J1
      In doubt: step 4: transfer from batch E into batch F. If it's still to be done, save it again.

      """
  })
}

test "a jar's or a batch's trace lists the late steps on its way, as they stand now"
    with scenarios {
  in_kitchen(() => {
    cook_and_split()
    run_all(["late pour A MIRIN --before 4 --reason 'paper log'"])
    expect output_of("trace jar J1") == """
      jar J1 was filled from batch B: RECALL
      Definite:
        lot CHILLI: approved (JAKIM 1)
        lot MIRIN: NOT APPROVED
      Entered late:
        step 10 (late, before step 4): pour lot MIRIN into batch A: ruled in

      """
    run_all([
      "late clean K1 --before 7 --reason R --unsure",
      "late clean K1 --before 11 --reason R",
    ])
    expect output_of("trace batch C") == """
      batch C: ready for release
      Definite:
        lot CHILLI: approved (JAKIM 1)
      Entered late:
        step 12 (late, before step 11): clean kettle K1: ruled in
        step 11 (late, before step 7): clean kettle K1: marked unsure
      Jars:
        J3

      """
    run_all(["rule-out 10 --reason misread"])
    pour = "step 10 (late, before step 4): pour lot MIRIN into batch A"
    for subject in ["jar J1", "lot MIRIN"] {
      expect output_of("trace {subject}").ends_with("\nEntered late:\n  {pour}: ruled out\n")
    }

    expect events().has("{pour}: ruled in (paper log)")
  })
}

test "a lot's trace lists the late steps that it met" with scenarios {
  in_kitchen(() => {
    discard_and_release()
    run_all(["late transfer D E --before 6 --reason 'a ladle or two' --unsure"])
    expect output_of("trace lot WINE") == """
      lot WINE: NOT APPROVED
      Definitely in:
        batch D: discarded
      Possibly in:
        batch E: RECALL; jars J1
        kettle K1
        kettle K2
      Doubts on the way:
        step 8 (late, before step 6): transfer from batch D into batch E: marked unsure
      Entered late:
        step 8 (late, before step 6): transfer from batch D into batch E: marked unsure

      """
  })
}

test "a late step that's refused saves nothing, and a refusal names one as late" with scenarios {
  in_kitchen(() => {
    cook_and_split()
    run_all(["late pour A MIRIN --before 4 --reason R"])
    saved = saved_journal()
    for (command, message) in [
      ("late clean K1 --before 6 --reason R", "batch A was cooking in kettle K1 at that point"),
      ("late pour A soy --before 7 --reason R", "batch A wasn't cooking at that point"),
      ("late transfer C A --before 10 --reason R", "batch C hadn't been started at that point"),
      ("late pour A soy --before 11 --reason R", "the journal has no step 11"),
      ("was-clean 10 --reason R", "step 10 (late, before step 4) isn't the start of a batch"),
      (
        "confirm 10",
        "step 10 (late, before step 4) is ruled in, so tell a supervisor what happened",
      ),
    ] {
      expect run_command(command) == failure(1, message)
    }

    for command in [
      "late pour A soy --reason R",
      "late pour A soy --before 4",
      "late finish A --before 4 --reason R",
    ] {
      expect run_command(command).exit_code == 2
    }

    expect saved_journal() == saved
  })
}

test "a late pour and a release at once act as if one came first" with scenarios {
  in_kitchen(() => {
    run_all(["start A K1", "finish A"])
    check_concurrent("release A", "late pour A wine --before 2 --reason R", reads: ["holds"])
  })
}

test "a lot that was withdrawn before it was used can be traced" with scenarios {
  in_kitchen(() => {
    run_all(["withdraw soy --reason forged"])
    expect output_of("trace lot soy") == "lot soy: NOT APPROVED\nIt's in no batch.\n"
    expect run_command("trace lot soi") == failure(1, "the journal has no lot soi")
  })
}
