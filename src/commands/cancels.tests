// Taking back a batch that was started by mistake.
import server/scenarios { check_concurrent, run_command }
import ../main {
  add_old_records, become_a_cook, events, failure, in_kitchen, output_of, run_all, saved_journal,
  start_in_the_wrong_kettle,
}

test "a cook's cancel frees the kettle, erases nothing and leaves no doubt" with scenarios {
  in_kitchen(() => {
    become_a_cook()
    run_all(["start SAMBL K1"])
    receipt = "step 2: cancel batch SAMBL in kettle K1 (mistyped)"
    expect output_of("cancel SAMBL --reason mistyped") == "{receipt}\n"
    expect output_of("trace batch SAMBL")
      == "batch SAMBL: cancelled\nIt has no recorded ingredients.\n"
    expect run_command("start SAMBL K1") == failure(1, "there's already a batch SAMBL")
    expect output_of("start SAMBAL K1") == "step 3: start batch SAMBAL in kettle K1\n"
    expect output_of("trace batch SAMBAL")
      == "batch SAMBAL: cooking\nIt has no recorded ingredients.\n"
    expect events()[7..] == [
      "step 1: start batch SAMBL in kettle K1",
      receipt,
      "step 3: start batch SAMBAL in kettle K1",
    ]
  })
}

test "whatever is refused because of a cancel says so, and saves nothing" with scenarios {
  in_kitchen(() => {
    start_in_the_wrong_kettle()
    run_all(["cancel OOPS --reason R", "start B K2"])
    saved = saved_journal()
    for command in [
      "scan OOPS soy",
      "station OOPS",
      "transfer OOPS B",
      "transfer B OOPS",
      "transfer OOPS OOPS",
      "finish OOPS",
      "fill OOPS J1",
      "release OOPS",
      "discard OOPS --reason R",
      "cancel OOPS --reason R",
    ] {
      expect run_command(command) == failure(1, "batch OOPS has been cancelled")
    }

    for ruling in ["rule-in", "rule-out"] {
      expect run_command("{ruling} 5 --reason R")
        == failure(1, "step 5 only ends a batch, so there's nothing to rule on")
    }

    expect run_command("was-clean 5 --reason R") == failure(1, "step 5 isn't the start of a batch")
    expect run_command("cancel A --reason R") == failure(1, "batch A is already finished")
    for command in ["cancel B", "late cancel B --before 6 --reason R"] {
      expect run_command(command).exit_code == 2
    }

    expect saved_journal() == saved
  })
}

test "a cook can't end a hold by cancelling the batch" with scenarios {
  in_kitchen(() => {
    become_a_cook()
    run_all(["start A K1", "scan A WINE", "confirm 2"])
    outcome = run_command("cancel A --reason 'wrong bottle'")
    for command in ["clean K1", "confirm 4"] { _ = run_command(command) }
    expect output_of("holds").contains("  batch A: cooking, HELD\n")
    expect outcome
      == failure(1, "something may have gone into batch A, so it takes a supervisor to cancel it")
  })
}

test "a cook's cancel that an older version saved stands, whatever had gone in" with scenarios {
  in_kitchen(() => {
    become_a_cook()
    run_all(["start A K1", "scan A WINE", "confirm 2"])
    add_old_records([:cancel("A", "wrong bottle")])
    expect output_of("trace batch A") == "batch A: cancelled\nDefinite:\n  lot WINE: NOT APPROVED\n"
  })
}

test "taking back a start leaves the residue in its kettle" with scenarios {
  in_kitchen(() => {
    start_in_the_wrong_kettle()
    outcome = run_command("rule-out 4 --reason 'wrong kettle'")
    if each(true, false) {
      run_all(["cancel OOPS --reason R"])
    } else {
      run_all(["finish OOPS", "discard OOPS --reason R"])
    }

    run_all(["start NEXT K1", "finish NEXT"])
    expect run_command("release NEXT")
      == failure(1, "batch NEXT is held, as it may contain unapproved WINE")
    expect outcome.exit_code == 1 and outcome.stdout == "" and outcome.stderr.contains("was-clean")
    expect outcome.stderr.contains("`kettle cancel`")
  })
}

test "a cancelled batch leaves the holds, and what went into it stays in its kettle"
    with scenarios {
  in_kitchen(() => {
    run_all(["start OOPS K1", "scan OOPS wine", "confirm 2", "cancel OOPS --reason R"])
    expect output_of("holds") == "Kettles that may hold an unapproved lot:\n  kettle K1\n"
    expect output_of("start NEXT K1").lines()[1..]
      == ["STOP and call a supervisor. Not on the approval list: wine"]
    expect output_of("trace lot wine") == """
      lot wine: NOT APPROVED
      Definitely in:
        batch OOPS: cancelled
      Possibly in:
        batch NEXT: cooking, HELD
        kettle K1
      Doubts on the way:
        step 4: start batch NEXT in kettle K1: no confirmed cleaning since batch OOPS

      """
  })
}

test "a residue gets past a cancel, whose batch is only blamed if something went into it"
    with scenarios {
  in_kitchen(() => {
    start_in_the_wrong_kettle()
    run_all(["scan OOPS soy", "unsure 5", "cancel OOPS --reason R", "start NEXT K1"])
    expect output_of("trace batch NEXT").lines()[1..] == [
      "Possible:",
      "  lot WINE: NOT APPROVED",
      "  lot soy: approved (C2)",
      "Doubts on the way:",
      "  step 4: start batch OOPS in kettle K1: no confirmed cleaning since batch A",
      "  step 5: pour lot soy into batch OOPS: marked unsure",
      "  step 7: start batch NEXT in kettle K1: no confirmed cleaning since batch OOPS",
    ]

    run_all(["rule-out 5 --reason sealed"])
    expect output_of("trace batch NEXT").lines()[1..] == [
      "Possible:",
      "  lot WINE: NOT APPROVED",
      "Doubts on the way:",
      "  step 7: start batch NEXT in kettle K1: no confirmed cleaning since batch A",
    ]
  })
}

test "a lot's trace has an empty cancelled batch, but doesn't blame it for the next one"
    with scenarios {
  in_kitchen(() => {
    start_in_the_wrong_kettle()
    run_all(["cancel OOPS --reason mistyped", "start NEXT K1"])
    expect output_of("trace lot WINE") == """
      lot WINE: NOT APPROVED
      Definitely in:
        batch A: HELD
      Possibly in:
        batch OOPS: cancelled
        batch NEXT: cooking, HELD
        kettle K1
      Doubts on the way:
        step 4: start batch OOPS in kettle K1: no confirmed cleaning since batch A
        step 6: start batch NEXT in kettle K1: no confirmed cleaning since batch A

      """
  })
}

test "a late pour into a cancelled batch calls back its kettle's next one" with scenarios {
  in_kitchen(() => {
    run_all(["start OOPS K1", "cancel OOPS --reason R", "start NEXT K1", "finish NEXT"])
    run_all(["fill NEXT J1", "release NEXT"])
    expect run_command("late pour OOPS wine --before 3 --reason R")
      == failure(1, "batch OOPS had been cancelled at that point")
    expect output_of("late pour OOPS wine --before 2 --reason R").lines()[1..]
      == ["Status changed:", "  batch NEXT: RECALL; jars J1"]
  })
}

test "a late step into a cancelled batch leaves no mark on the next one, once it's ruled out"
    with scenarios {
  in_kitchen(() => {
    run_all(["start OOPS K1", "cancel OOPS --reason R", "start NEXT K1"])
    run_all(["late pour OOPS wine --before 2 --reason R", "rule-out 4 --reason misread"])
    expect output_of("trace batch NEXT") == "batch NEXT: cooking\nIt has no recorded ingredients.\n"
  })
}

test "a cancel and a scan or a finish at once act as if one came first" with scenarios {
  in_kitchen(() => {
    run_all(["start A K1"])
    check_concurrent("cancel A --reason R", each("scan A wine", "finish A"), reads: [
      "trace batch A",
    ])
  })
}

test "a cook's cancel and a scan at once act as if one came first" with scenarios {
  in_kitchen(() => {
    become_a_cook()
    run_all(["start A K1"])
    check_concurrent("cancel A --reason R", "scan A wine", reads: ["holds"])
  })
}
