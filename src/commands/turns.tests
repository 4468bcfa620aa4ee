// Commands that run at once take turns. Races with a late step, a cancel or a discard are with
// those subjects.
import tasks
import server/scenarios { check_concurrent }
import ../main { events, in_kitchen, output_of, run_all }

test "cooks who scan at once each get a step of their own" with scenarios {
  in_kitchen(() => {
    run_all(["start A K1"])
    receipts = simulate(only: [], () => tasks.map_index(3, cook => output_of("scan A L{cook}")))
    expect events()[6..] == receipts.map(receipt => copy receipt.lines()[0]).sorted()
  })
}

test "a release and a withdrawal at once act as if one came first" with scenarios {
  in_kitchen(() => {
    run_all(["start A K1", "scan A soy", "confirm 2", "finish A"])
    check_concurrent("release A", "withdraw soy --reason lapsed", reads: ["release A"])
  })
}

test "a trace that's read during a scan is the one from before it or after it" with scenarios {
  set_time_limit(120s)
  in_kitchen(() => {
    run_all(["start A K1"])
    before = output_of("trace batch A")

    // The reader starts at one of several points in the writer's work.
    delay = each(0ms, 5ms, 10ms, 15ms, 20ms, 25ms)
    printed = simulate(only: [], () => tasks.map_index(2, task => {
      if task == 0 { return output_of("scan A soy") }
      _ = tasks.sleep(delay)
      output_of("trace batch A")
    }))

    expect printed[1] == before or printed[1] == output_of("trace batch A")
  })
}
