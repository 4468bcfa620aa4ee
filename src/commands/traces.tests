// Traces and holds, and the rulings that change them.
import server/scenarios { run_command }
import ../main {
  add_old_records, cut_power, events, failure, in_kitchen, output_of, run_all,
  start_in_the_wrong_kettle,
}

// A's wine is in doubt. Some of A goes into B before that, and its leftover goes into C after it.
// D follows C in K1, after a cleaning that the power cut interrupted too.
fn cook_through_power_cuts() {
  run_all(["start A K1", "scan A chilli", "confirm 2", "start B K2", "transfer A B", "confirm 4"])
  run_all(["scan A wine"])
  cut_power()
  run_all([
    "finish A", "finish B", "start C K2", "transfer A C", "confirm 9", "finish C", "clean K2",
  ])
  cut_power()
  run_all(["start D K2", "scan D soy", "confirm 13", "finish D"])
  run_all(["fill B B1", "fill C C1 C2", "fill D D1"])
}

test "a doubt follows the sauce through a leftover and a kettle into a jar" with scenarios {
  in_kitchen(() => {
    cook_through_power_cuts()
    expect output_of("trace jar D1") == """
      jar D1 was filled from batch D: HELD
      Definite:
        lot soy: approved (C2)
      Possible:
        lot chilli: approved (C1)
        lot wine: NOT APPROVED
      Doubts on the way:
        step 5: pour lot wine into batch A: in doubt after a power cut or restart
        step 8: start batch C in kettle K2: no confirmed cleaning since batch B
        step 11: clean kettle K2: in doubt after a power cut or restart
        step 12: start batch D in kettle K2: no confirmed cleaning since batch C

      """
    expect output_of("trace batch B") == """
      batch B: ready for release
      Definite:
        lot chilli: approved (C1)
      Jars:
        B1

      """
    expect output_of("trace lot wine") == """
      lot wine: NOT APPROVED
      Possibly in:
        batch A: HELD
        batch C: HELD; jars C1, C2
        batch D: HELD; jars D1
        kettle K1
        kettle K2
      Doubts on the way:
        step 5: pour lot wine into batch A: in doubt after a power cut or restart
        step 11: clean kettle K2: in doubt after a power cut or restart
        step 12: start batch D in kettle K2: no confirmed cleaning since batch C

      """
  })
}

test "each way of settling the doubt lets the batch go" with scenarios {
  in_kitchen(() => {
    cook_through_power_cuts()
    expect run_command("release D").exit_code == 1
    run_all([each("rule-out 5 --reason R", "rule-in 11 --reason R", "was-clean 12 --reason R")])
    expect not output_of("trace jar D1").contains("wine")
    run_all(["release D"])
    expect output_of("trace jar D1").starts_with("jar D1 was filled from batch D: released\n")
  })
}

test "a kettle that's found clean passes nothing on, until its start is ruled in" with scenarios {
  in_kitchen(() => {
    start_in_the_wrong_kettle()
    run_all(["scan OOPS chilli"])
    receipt = "ruled out residue at step 4: start batch OOPS in kettle K1 (it was washed)"
    if each(true, false) {
      expect output_of("was-clean 4 --reason 'it was washed'") == "{receipt}\n"
    } else {
      add_old_records([:rule_out(4, "it was washed")])
    }

    expect events().last() == receipt
    expect output_of("trace batch OOPS") == """
      batch OOPS: cooking
      Possible:
        lot chilli: approved (C1)
      Doubts on the way:
        step 5: pour lot chilli into batch OOPS: waiting for its cook

      """
    run_all(["rule-in 4 --reason 'that was K2'"])
    expect output_of("trace batch OOPS").contains("lot WINE: NOT APPROVED")
  })
}

test "holds lists what's left to resolve, until nothing is" with scenarios {
  in_kitchen(() => {
    cook_through_power_cuts()
    run_all(["clean K1"])
    expect output_of("holds") == """
      Batches that may contain an unapproved lot:
        batch A: HELD
        batch C: HELD; jars C1, C2
        batch D: HELD; jars D1
      Unapproved lots behind these holds:
        lot wine
      Doubts behind these holds:
        step 5: pour lot wine into batch A: in doubt after a power cut or restart
        step 11: clean kettle K2: in doubt after a power cut or restart
        step 12: start batch D in kettle K2: no confirmed cleaning since batch C
      Kettles that may hold an unapproved lot:
        kettle K1
        kettle K2
      Other unconfirmed steps:
        step 15: clean kettle K1: waiting for its cook

      """

    // Discarding a batch clears nothing that it passed on.
    run_all(["confirm 15", "rule-in 5 --reason R", "discard A --reason R", "discard C --reason R"])
    expect run_command("release D").exit_code == 1
    run_all(["rule-in 11 --reason R"])
    expect output_of("holds") == "Nothing is held or in doubt.\n"
  })
}

test "holds keeps the doubts behind a hold apart from the other unconfirmed steps" with scenarios {
  in_kitchen(() => {
    run_all(["start A K1", "scan A WINE", "unsure 2", "finish A", "fill A J1"])
    run_all(["start B K1", "scan B chilli", "confirm 5", "clean K2"])
    cut_power()
    expect output_of("holds") == """
      Batches that may contain an unapproved lot:
        batch A: HELD; jars J1
        batch B: cooking, HELD
      Unapproved lots behind these holds:
        lot WINE
      Doubts behind these holds:
        step 2: pour lot WINE into batch A: marked unsure
        step 4: start batch B in kettle K1: no confirmed cleaning since batch A
      Kettles that may hold an unapproved lot:
        kettle K1
      Other unconfirmed steps:
        step 6: clean kettle K2: in doubt after a power cut or restart

      """
    expect run_command("release A")
      == failure(1, "batch A is held, as it may contain unapproved WINE")
  })
}

test "a batch is on the holds while it's still cooking" with scenarios {
  in_kitchen(() => {
    run_all(["start A K1", "scan A wine", "confirm 2"])
    expect output_of("holds").lines()[1] == "  batch A: cooking, HELD"
  })
}

test "withdrawing a lot calls back the batches that were released with it" with scenarios {
  in_kitchen(() => {
    run_all(["start A K1", "scan A soy", "confirm 2", "finish A", "fill A J1", "release A"])
    run_all(["withdraw soy --reason forged"])
    expect output_of("holds").lines()[1] == "  batch A: RECALL; jars J1"
    expect output_of("trace jar J1").lines()[0] == "jar J1 was filled from batch A: RECALL"
    expect output_of("approved") == "lot chilli: approved (C1)\n"
  })
}

test "a mistyped name isn't reported as an empty trace" with scenarios {
  in_kitchen(() => {
    noun = each("jar", "batch", "lot")
    expect run_command("trace {noun} X") == failure(1, "the journal has no {noun} X")
    expect output_of("trace lot soy") == "lot soy: approved (C2)\nIt's in no batch.\n"
  })
}

test "a lot that was withdrawn before it was used can be traced" with scenarios {
  in_kitchen(() => {
    run_all(["withdraw soy --reason forged"])
    expect output_of("trace lot soy") == "lot soy: NOT APPROVED\nIt's in no batch.\n"
    expect run_command("trace lot soi") == failure(1, "the journal has no lot soi")
  })
}
