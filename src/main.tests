// These tests run the real main on a simulated machine.
import server/scenarios { CommandResult, power_loss, read_file, run_command, write_file }

const boot_id_file: Str = "/proc/sys/kernel/random/boot_id"

// Runs a scene in a kitchen that has kettles K1 and K2, and approves of chilli and soy.
fn in_kitchen(scene: fn()) {
  scenarios.run(main, autostart: false, settings: ["KETTLE_JOURNAL=books"], () => {
    write_file(boot_id_file, "first\n")
    run_all(["init", "add-kettle K1", "add-kettle K2"])
    run_all(["approve chilli --certificate C1", "approve soy --certificate C2"])
    scene()
  })
}

fn output_of(arguments: Str) -> Text {
  outcome = run_command(arguments)
  expect outcome == CommandResult { stdout: outcome.stdout }
  outcome.stdout
}

fn run_all(commands: [Str]) {
  for command in commands { _ = output_of(command) }
}

fn failure(exit_code: Int, message: Str) -> CommandResult {
  CommandResult { exit_code, stderr: "kettle: {message}\n" }
}

fn cut_power() {
  power_loss()
  write_file(boot_id_file, "second\n")
}

// The history, without its times and users.
fn events() -> List<Text> {
  output_of("history").lines().map(line => copy (line.split_text("  ").last() else line))
}

test "a pour is saved, survives a power cut, and is then the supervisor's to settle"
    with scenarios {
  in_kitchen(() => {
    expect output_of("start A K1") == "step 1: start batch A in kettle K1\n"
    expect output_of("scan A soy")
      == "step 2: pour lot soy into batch A\nSaved. Go ahead, and then confirm it.\n"
    cut_power()
    expect run_command("confirm 2") == failure(
      1,
      "step 2 is in doubt after a power cut or restart, so tell a supervisor what happened",
    )
    run_all(["rule-in 2 --reason 'the drum is empty'", "finish A", "fill A J1 J2", "release A"])
    expect events()[5..] == [
      "step 1: start batch A in kettle K1",
      "step 2: pour lot soy into batch A",
      "(the machine restarted)",
      "ruled in step 2: pour lot soy into batch A (the drum is empty)",
      "step 3: finish batch A in kettle K1",
      "filled from batch A: J1, J2",
      "released batch A",
    ]
  })
}

test "a cook is stopped wherever an unapproved lot may come in" with scenarios {
  in_kitchen(() => {
    stop = "\nSTOP and call a supervisor. Not on the approval list: wine\n"
    run_all(["start A K1", "start B K2"])
    expect output_of("scan A wine") == "step 3: pour lot wine into batch A{stop}"
    run_all(["unsure 3", "finish A"])
    expect output_of("transfer A B") == "step 5: transfer from batch A into batch B{stop}"
    expect output_of("start C K1") == "step 6: start batch C in kettle K1{stop}"
    expect run_command("release A")
      == failure(1, "batch A is held, as it may contain unapproved wine")
  })
}

test "a refused command saves nothing" with scenarios {
  in_kitchen(() => {
    saved = read_file("books/journal")
    expect run_command("init") == failure(1, "there's already a journal here")
    expect run_command("scan A soy") == failure(1, "the journal has no batch A")
    expect run_command(each("start '' K1", "start ' A' K1", "confirm 0", "fill A")).exit_code == 2
    expect run_command("--journal elsewhere start A K1")
      == failure(3, "there's no journal in elsewhere: `kettle init` begins one")
    expect read_file("books/journal") == saved
  })
}
