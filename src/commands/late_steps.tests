// Entering work that was done off the record, by `kettle late`.
import server/scenarios { check_concurrent, run_command }
import ../main { events, failure, in_kitchen, output_of, run_all, saved_journal }

// Part of A was split into B as step 4, and B was released. C then followed A in K1, as step 7.
fn cook_and_split() {
  run_all(["approve CHILLI --certificate 'JAKIM 1'", "start A K1", "scan A CHILLI", "confirm 2"])
  run_all(["start B K2", "transfer A B", "confirm 4", "finish B", "fill B J1 J2", "release B"])
  run_all(["finish A", "start C K1", "scan C CHILLI", "confirm 8", "finish C", "fill C J3"])
}

// D had wine and was discarded. E was finished as step 6, and its transfer into F is in doubt.
fn discard_and_release() {
  run_all(["add-kettle K3", "start D K1", "start E K2", "start F K3", "transfer E F", "unsure 4"])
  run_all(["scan D WINE", "confirm 5", "finish E", "fill E J1", "release E"])
  run_all(["finish D", "discard D --reason wine"])
}

test "a late pour reaches what was split off after it, and a late cleaning frees the next batch"
    with scenarios {
  in_kitchen(() => {
    cook_and_split()
    expect output_of("late pour A MIRIN --before 4 --reason 'paper log'") == """
      step 10 (late, before step 4): pour lot MIRIN into batch A: ruled in (paper log)
      Status changed:
        batch A: HELD
        batch B: RECALL; jars J1, J2
        batch C: HELD; jars J3

      """
    expect output_of("fill B J4").lines()[1..]
      == ["STOP and call a supervisor. Not on the approval list: MIRIN"]
    expect output_of("late clean K1 --before 7 --reason 'not signed' --unsure")
      == "step 11 (late, before step 7): clean kettle K1: marked unsure (not signed)\n"
    expect run_command("release C").exit_code == 1
    expect output_of("late clean K1 --before 11 --reason 'signed sheet'") == """
      step 12 (late, before step 11): clean kettle K1: ruled in (signed sheet)
      Status changed:
        batch C: ready for release; jars J3

      """
    run_all(["release C"])
  })
}

test "a late transfer can be from a batch that's since been discarded" with scenarios {
  in_kitchen(() => {
    discard_and_release()
    expect output_of("late transfer D E --before 6 --reason 'a ladle or two' --unsure") == """
      step 8 (late, before step 6): transfer from batch D into batch E: marked unsure (a ladle or two)
      Status changed:
        batch E: RECALL; jars J1
      In doubt: step 4: transfer from batch E into batch F. If it's still to be done, save it again.

      """
  })
}

test "a jar's or a batch's trace lists the late steps on its way, as they stand now"
    with scenarios {
  in_kitchen(() => {
    cook_and_split()
    run_all(["late pour A MIRIN --before 4 --reason 'paper log'"])
    expect output_of("trace jar J1") == """
      jar J1 was filled from batch B: RECALL
      Definite:
        lot CHILLI: approved (JAKIM 1)
        lot MIRIN: NOT APPROVED
      Entered late:
        step 10 (late, before step 4): pour lot MIRIN into batch A: ruled in

      """
    run_all([
      "late clean K1 --before 7 --reason R --unsure",
      "late clean K1 --before 11 --reason R",
    ])
    expect output_of("trace batch C") == """
      batch C: ready for release
      Definite:
        lot CHILLI: approved (JAKIM 1)
      Entered late:
        step 12 (late, before step 11): clean kettle K1: ruled in
        step 11 (late, before step 7): clean kettle K1: marked unsure
      Jars:
        J3

      """
    run_all(["rule-out 10 --reason misread"])
    pour = "step 10 (late, before step 4): pour lot MIRIN into batch A"
    for subject in ["jar J1", "lot MIRIN"] {
      expect output_of("trace {subject}").ends_with("\nEntered late:\n  {pour}: ruled out\n")
    }

    expect events().has("{pour}: ruled in (paper log)")
  })
}

test "a lot's trace lists the late steps that it met" with scenarios {
  in_kitchen(() => {
    discard_and_release()
    run_all(["late transfer D E --before 6 --reason 'a ladle or two' --unsure"])
    expect output_of("trace lot WINE") == """
      lot WINE: NOT APPROVED
      Definitely in:
        batch D: discarded
      Possibly in:
        batch E: RECALL; jars J1
        kettle K1
        kettle K2
      Doubts on the way:
        step 8 (late, before step 6): transfer from batch D into batch E: marked unsure
      Entered late:
        step 8 (late, before step 6): transfer from batch D into batch E: marked unsure

      """
  })
}

test "a late step that's refused saves nothing, and a refusal names one as late" with scenarios {
  in_kitchen(() => {
    cook_and_split()
    run_all(["late pour A MIRIN --before 4 --reason R"])
    saved = saved_journal()
    for (command, message) in [
      ("late clean K1 --before 6 --reason R", "batch A was cooking in kettle K1 at that point"),
      ("late pour A soy --before 7 --reason R", "batch A wasn't cooking at that point"),
      ("late transfer C A --before 10 --reason R", "batch C hadn't been started at that point"),
      ("late pour A soy --before 11 --reason R", "the journal has no step 11"),
      ("was-clean 10 --reason R", "step 10 (late, before step 4) isn't the start of a batch"),
      (
        "confirm 10",
        "step 10 (late, before step 4) is ruled in, so tell a supervisor what happened",
      ),
    ] {
      expect run_command(command) == failure(1, message)
    }

    for command in [
      "late pour A soy --reason R",
      "late pour A soy --before 4",
      "late finish A --before 4 --reason R",
    ] {
      expect run_command(command).exit_code == 2
    }

    expect saved_journal() == saved
  })
}

test "a late pour and a release at once act as if one came first" with scenarios {
  in_kitchen(() => {
    run_all(["start A K1", "finish A"])
    check_concurrent("release A", "late pour A wine --before 2 --reason R", reads: ["holds"])
  })
}
