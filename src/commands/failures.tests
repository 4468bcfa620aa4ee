// What's saved, and what's said to be, when the power, the disk or a command fails.
import server/scenarios { power_loss, run_command, set_disk_fault, write_file }
import ../main {
  boot_id_file, cut_power, events, failure, in_kitchen, on_new_machine, output_of, run_all,
  saved_journal, saved_seal,
}

const unsealed_warning: Str =
  "(a power cut could still lose the last record, so don't act on it: run its command again)"

const report_warning: Str =
  "(this counts a record that a power cut could still lose, so first check `kettle history`)\n"

test "a pour is saved, survives a power cut, and is then the supervisor's to settle"
    with scenarios {
  in_kitchen(() => {
    expect output_of("start A K1") == "step 1: start batch A in kettle K1\n"
    expect output_of("scan A soy")
      == "step 2: pour lot soy into batch A\nSaved. Go ahead, and then confirm it.\n"
    cut_power()
    expect run_command("confirm 2") == failure(
      1,
      "step 2 is in doubt after a power cut or restart, so tell a supervisor what happened",
    )
    run_all(["rule-in 2 --reason 'the drum is empty'", "finish A", "fill A J1 J2", "release A"])
    expect events()[5..] == [
      "step 1: start batch A in kettle K1",
      "step 2: pour lot soy into batch A",
      "(the machine restarted)",
      "ruled in step 2: pour lot soy into batch A (the drum is empty)",
      "step 3: finish batch A in kettle K1",
      "filled from batch A: J1, J2",
      "released batch A",
    ]
  })
}

test "whatever fails, a scan that the cook was told about is kept" with scenarios {
  in_kitchen(() => {
    run_all(["start A K1"])
    outcomes = simulate(() => [run_command("scan A soy"), run_command("scan A chilli")])
    last = output_of("scan A salt").lines()[0]
    cut_power()

    saved = events()
    expect saved.has(last)
    for outcome in outcomes {
      if outcome.stdout.lines().first() is some(receipt) { expect saved.has(receipt) }
    }
  })
}

test "if the disk fails, the cook isn't told to pour" with scenarios {
  in_kitchen(() => {
    run_all(["start A K1"])
    set_disk_fault(:error_after(each(0..3)))
    outcome = run_command("scan A soy")
    set_disk_fault(:ok)
    expect outcome.exit_code == 3 and outcome.stdout == ""
    expect outcome.stderr.ends_with("this may not have been saved, so check `kettle history`\n")
  })
}

test "whatever fails, a withdrawal that's said to be done stays done" with scenarios {
  in_kitchen(() => {
    _ = simulate(() => run_command("withdraw soy --reason lapsed"))
    again = run_command("withdraw soy --reason lapsed")
    if again.exit_code != 0 {
      expect again == failure(1, "lot soy isn't on the approval list")
    }

    cut_power()
    expect events().count(event => event == "withdrew lot soy (lapsed)") == 1
  })
}

test "whatever fails, a journal can still be begun" with scenarios {
  on_new_machine(() => {
    first = simulate(() => run_command("init"))
    write_file(boot_id_file, "first\n")
    second = run_command("init")
    if first.exit_code == 0 or second.exit_code != 0 {
      expect second == failure(1, "there's already a journal here")
    }

    run_all(["add-kettle K1"])
    power_loss()
    expect events() == ["began the journal", "added kettle K1"]
  })
}

test "whatever fails, the history doesn't vouch for a record that a power cut would lose"
    with scenarios {
  in_kitchen(() => {
    run_all(["start A K1"])
    _ = simulate(() => run_command("scan A soy"))
    var shown = events()
    if shown.last() == unsealed_warning { shown.truncate(shown.size - 2) }
    cut_power()
    expect events().first_items(shown.size) == shown
  })
}

test "whatever fails, a power cut changes no report that gave no warning" with scenarios {
  set_time_limit(120s)
  in_kitchen(() => {
    run_all(["start A K1", "scan A soy", "unsure 2", "finish A", "fill A J1"])
    change = each("withdraw soy --reason R", "rule-out 2 --reason R", "fill A J2")
    _ = simulate(() => run_command(change))
    questions = ["approved", "holds", "trace jar J1", "trace batch A", "trace lot soy"]
    answers = questions.map(output_of)
    cut_power()
    for at, answer in answers {
      if answer.ends_with(report_warning) { continue }
      expect output_of(questions[at]).trim_suffix(report_warning) == answer
    }
  })
}

test "the approval list warns of a withdrawal that was cut short" with scenarios {
  in_kitchen(() => {
    old_seal = saved_seal()
    run_all(["withdraw soy --reason forged"])
    write_file("books/seal", old_seal)
    expect output_of("approved") == "lot chilli: approved (C1)\n{report_warning}"

    expect run_command("withdraw soy --reason forged").exit_code == 1
    expect output_of("approved") == "lot chilli: approved (C1)\n"
  })
}

test "the approval list counts an approval that was cut short, and warns of it" with scenarios {
  in_kitchen(() => {
    old_seal = saved_seal()
    run_all(["approve belacan --certificate C3"])
    write_file("books/seal", old_seal)
    expect output_of("approved")
      == "lot belacan: approved (C3)\nlot chilli: approved (C1)\n"
        + "lot soy: approved (C2)\n{report_warning}"
  })
}

test "a torn write is replaced, and nothing before it is lost" with scenarios {
  in_kitchen(() => {
    whole = saved_journal()
    before = events()
    write_file("books/journal", whole + each("0123", "\0\0\0\}\n", "x".repeat(900)))
    expect events() == before
    run_all(["start A K1"])
    expect events() == before + ["step 1: start batch A in kettle K1"]
    expect saved_journal().ends_with("\}\n")
  })
}

test "a seal that's out of date loses nothing" with scenarios {
  in_kitchen(() => {
    old_seal = saved_seal()
    run_all(["start A K1", "scan A soy"])
    write_file("books/seal", old_seal)
    expect events()[6..] == ["step 2: pour lot soy into batch A", unsealed_warning]
    run_all(["confirm 2"])
    expect events().size == 8
  })
}
