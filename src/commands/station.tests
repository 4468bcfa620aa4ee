// A cook's station, which reads a barcode scanner's lines.
import server/scenarios { HostProcess, becomes_true, run_command, start_command, write_file }
import ../main {
  cut_power, events, failure, in_kitchen, output_of, run_all, saved_journal, saved_seal,
}

test "a station confirms only the pour just before an OK" with scenarios {
  in_kitchen(() => {
    run_all(["start A K1"])
    outcome = run_command("station A", input: "soy\r\n\r\nOK\r\nchilli\nbad\tcode\nOK\nwine\n")
    expect outcome.stdout == """
      Batch A: scan a lot, pour it, and then scan OK.
      step 2: pour lot soy into batch A
      Saved. Go ahead, and then confirm it.
      confirmed step 2: pour lot soy into batch A
      step 3: pour lot chilli into batch A
      Saved. Go ahead, and then confirm it.
      unsure of step 3: pour lot chilli into batch A
      NOT SAVED: that isn't a lot's code, so scan it again
      NOT SAVED: no pour is waiting for an OK
      step 4: pour lot wine into batch A
      STOP and call a supervisor. Not on the approval list: wine
      unsure of step 4: pour lot wine into batch A

      """
    expect outcome.exit_code == 1 and outcome.stderr == "kettle: 2 lines couldn't be saved\n"
    expect output_of("trace batch A").lines()[1..6] == [
      "Definite:",
      "  lot soy: approved (C2)",
      "Possible:",
      "  lot chilli: approved (C1)",
      "  lot wine: NOT APPROVED",
    ]
    expect run_command("station B") == failure(1, "the journal has no batch B")
  })
}

test "a second OK is refused, and the station carries on" with scenarios {
  in_kitchen(() => {
    run_all(["start A K1"])
    outcome = run_command("station A", input: "chilli\nOK\nOK\nWINE\n")
    expect outcome.stdout == """
      Batch A: scan a lot, pour it, and then scan OK.
      step 2: pour lot chilli into batch A
      Saved. Go ahead, and then confirm it.
      confirmed step 2: pour lot chilli into batch A
      NOT SAVED: no pour is waiting for an OK
      step 3: pour lot WINE into batch A
      STOP and call a supervisor. Not on the approval list: WINE
      unsure of step 3: pour lot WINE into batch A

      """
    expect outcome.exit_code == 1 and outcome.stderr == "kettle: 1 line couldn't be saved\n"
  })
}

test "others work while a station waits, and a power cut leaves its pour in doubt" with scenarios {
  in_kitchen(() => {
    run_all(["start A K1"])
    process = start_command("station A")
    process.type_text("soy\n")
    expect becomes_true(1s, () => process.stdout().contains("step 2"))
    run_all(["confirm 2"])
    process.type_text("chilli\n")
    expect becomes_true(1s, () => process.stdout().contains("step 3"))
    cut_power()
    expect output_of("holds").lines()[1..]
      == ["  step 3: pour lot chilli into batch A: in doubt after a power cut or restart"]
  })
}

// Has a station scan soy into B as step 5, and then restores a backup from just before that.
fn station_across_a_restore() -> HostProcess {
  run_all(["start A K1", "scan A wine", "confirm 2", "start B K2", "finish A"])
  backup = [("books/journal", saved_journal()), ("books/seal", saved_seal())]
  process = start_command("station B")
  process.type_text("soy\n")
  expect becomes_true(1s, () => process.stdout().contains("step 5"))
  for (name, contents) in backup { write_file(name, contents) }
  process
}

test "an OK for a pour that a restore lost doesn't confirm a cleaning" with scenarios {
  in_kitchen(() => {
    process = station_across_a_restore()
    run_all(["clean K1"])
    process.type_text("OK\n")
    process.close_input()
    expect process.wait_for_exit(1m) == 1
    expect process.stdout().lines().last()
      == "NOT SAVED: the journal no longer has that pour as step 5, so tell a supervisor"
    expect output_of("trace lot wine").contains("kettle K1")
  })
}

test "a station settles no step but its own pour, whatever has taken its number" with scenarios {
  in_kitchen(() => {
    process = station_across_a_restore()
    run_all([each("holds", "clean K1", "transfer A B", "scan B wine", "start C K1", "finish B")])
    before = events()
    process.type_text(each("OK\n", "chilli\n", ""))
    process.close_input()
    exit_code = process.wait_for_exit(1m)
    expect events() == before
    expect exit_code == 1
  })
}

test "a station doesn't take a late pour for its own" with scenarios {
  in_kitchen(() => {
    process = station_across_a_restore()
    run_all(["late pour B soy --before 4 --reason R"])
    process.type_text(each("OK\n", "chilli\n"))
    process.close_input()
    expect process.wait_for_exit(1m) == 1
    expect process.stdout().lines().last()
      == "NOT SAVED: the journal no longer has that pour as step 5, so tell a supervisor"
  })
}
