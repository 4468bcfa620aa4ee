// What a cook is told once a step is saved.
import server/scenarios { run_command }
import ../main { cut_power, failure, in_kitchen, output_of, run_all, start_in_the_wrong_kettle }

test "a cook is stopped wherever an unapproved lot may come in" with scenarios {
  in_kitchen(() => {
    stop = "\nSTOP and call a supervisor. Not on the approval list: wine\n"
    run_all(["start A K1", "start B K2"])
    expect output_of("scan A wine") == "step 3: pour lot wine into batch A{stop}"
    run_all(["unsure 3", "finish A"])
    expect output_of("transfer A B") == "step 5: transfer from batch A into batch B{stop}"
    expect output_of("start C K1") == "step 6: start batch C in kettle K1{stop}"
    expect run_command("release A")
      == failure(1, "batch A is held, as it may contain unapproved wine")
  })
}

test "STOP is said again for as long as the batch may hold an unapproved lot" with scenarios {
  in_kitchen(() => {
    stop = "STOP and call a supervisor. Not on the approval list: WINE"
    start_in_the_wrong_kettle()
    expect output_of("scan OOPS chilli") == "step 5: pour lot chilli into batch OOPS\n{stop}\n"
    expect output_of("fill A J1 J2") == "filled from batch A: J1, J2\n{stop}\n"
    run_all(["start B K2"])
    expect output_of("transfer B OOPS") == "step 7: transfer from batch B into batch OOPS\n{stop}\n"

    outcome = run_command("station OOPS", input: "soy\nOK\nALE\nOK\n")
    expect outcome.exit_code == 0
      and outcome.stdout.lines()[1..] == [
        "step 8: pour lot soy into batch OOPS",
        stop,
        "confirmed step 8: pour lot soy into batch OOPS",
        "step 9: pour lot ALE into batch OOPS",
        "STOP and call a supervisor. Not on the approval list: ALE, WINE",
        "confirmed step 9: pour lot ALE into batch OOPS",
      ]

    run_all(["was-clean 4 --reason R", "rule-out 9 --reason R"])
    expect output_of("scan OOPS soy").lines()[1..] == ["Saved. Go ahead, and then confirm it."]
  })
}

test "adding to a batch reminds the cook of each transfer out of it that's in doubt"
    with scenarios {
  in_kitchen(() => {
    go_ahead = "Saved. Go ahead, and then confirm it."
    reminder = "transfer from batch D into batch E. If it's still to be done, save it again."
    (first, second) = ("In doubt: step 3: {reminder}", "In doubt: step 5: {reminder}")
    run_all(["start D K1", "start E K2", "transfer D E"])
    cut_power()
    expect output_of("scan D chilli")
      == "step 4: pour lot chilli into batch D\n{go_ahead}\n{first}\n"

    run_all(["confirm 4", "transfer D E", "unsure 5"])
    expect output_of("transfer E D").lines()[1..] == [go_ahead, first, second]
    run_all(["confirm 6", each("rule-in 3 --reason R", "rule-out 3 --reason R")])
    expect run_command("station D", input: "WINE\nOK\n").stdout.lines()[1..] == [
      "step 7: pour lot WINE into batch D",
      "STOP and call a supervisor. Not on the approval list: WINE",
      second,
      "confirmed step 7: pour lot WINE into batch D",
    ]

    // The transfer is still traced from when it was saved, until it's saved again.
    expect output_of("scan E soy").lines()[1..] == [go_ahead]
    run_all(["confirm 8", "transfer D E"])
    expect output_of("trace batch E").contains("lot WINE: NOT APPROVED")
  })
}
