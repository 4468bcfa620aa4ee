// Discarding a batch, before its release or after it.
import server/scenarios { check_concurrent, run_command }
import ../main {
  add_old_records, become_a_cook, events, failure, in_kitchen, output_of, run_all, saved_journal,
}

test "a discarded batch and its jars can still be traced" with scenarios {
  in_kitchen(() => {
    run_all(["start A K1", "scan A wine", "confirm 2", "finish A", "fill A J1 J2"])
    run_all(["discard A --reason wine"])
    expect output_of("trace lot wine").lines()[1..3]
      == ["Definitely in:", "  batch A: discarded; jars J1, J2"]
    expect output_of("trace jar J2")
      == "jar J2 was filled from batch A: discarded\nDefinite:\n  lot wine: NOT APPROVED\n"
  })
}

// A was released with soy in jars J1 and J2.
fn release_with_jars() {
  run_all(["start A K1", "scan A soy", "confirm 2", "finish A", "fill A J1 J2", "release A"])
}

test "throwing away a released batch's leftover doesn't hide its recall" with scenarios {
  in_kitchen(() => {
    release_with_jars()
    outcome = run_command("discard A --reason 'leftover thrown away'")
    run_all(["withdraw soy --reason forged"])
    expect output_of("holds").lines()[1] == "  batch A: RECALL; jars J1, J2"
    expect outcome.exit_code == 1 and outcome.stdout == ""
    expect outcome.stderr.contains("--jars-destroyed")
  })
}

test "a recalled batch is only discarded with the word that its jars were destroyed"
    with scenarios {
  in_kitchen(() => {
    release_with_jars()
    run_all(["withdraw soy --reason forged", "start B K2"])
    saved = saved_journal()
    expect run_command("discard A --reason 'all returned'") == failure(
      1,
      "batch A was released with jars, and a discard takes them out of any recall, "
        + "so add --jars-destroyed if they were all destroyed",
    )
    expect saved_journal() == saved

    receipt = "discarded batch A (all returned)"
    expect output_of("discard A --reason 'all returned' --jars-destroyed") == "{receipt}\n"
    expect events().last() == receipt
    expect output_of("holds") == "Kettles that may hold an unapproved lot:\n  kettle K1\n"
    expect output_of("trace jar J1").lines()[0]
      == "jar J1 was filled from batch A: discarded after release"
    for command in ["transfer A B", "fill A J3", "discard A --reason R"] {
      expect run_command(command) == failure(1, "batch A has been discarded")
    }
  })
}

test "--jars-destroyed changes nothing for any other batch, or for a cook" with scenarios {
  in_kitchen(() => {
    option = each("", " --jars-destroyed")
    release_with_jars()
    run_all(["start B K1", "finish B", "fill B J3", "start C K1", "finish C", "release C"])
    for (batch, status) in [("B", "discarded"), ("C", "discarded after release")] {
      expect output_of("discard {batch} --reason R{option}") == "discarded batch {batch} (R)\n"
      expect output_of("trace batch {batch}").lines()[0] == "batch {batch}: {status}"
    }

    run_all(["start D K1"])
    expect run_command("discard D --reason R{option}") == failure(1, "batch D isn't finished yet")
    become_a_cook()
    expect run_command("discard A --reason R{option}") == failure(1, "user 0 isn't a supervisor")
  })
}

test "an older journal's traces say which discarded batches had been released" with scenarios {
  in_kitchen(() => {
    release_with_jars()
    add_old_records([:discard("A", "spoiled")])
    run_all(["start B K2", "scan B soy", "confirm 5", "finish B", "fill B J3"])
    run_all(["discard B --reason burnt", "withdraw soy --reason forged"])
    expect output_of("trace lot soy") == """
      lot soy: NOT APPROVED
      Definitely in:
        batch A: discarded after release; jars J1, J2
        batch B: discarded; jars J3
      Possibly in:
        kettle K1
        kettle K2

      """
  })
}

test "a fill and a discard of a released batch at once act as if one came first" with scenarios {
  in_kitchen(() => {
    run_all(["start A K1", "finish A", "release A"])
    check_concurrent("fill A J1", "discard A --reason R", reads: ["trace batch A"])
  })
}
