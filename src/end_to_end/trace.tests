// What `trace` prints (R11 and R12).
import server/scenarios { run_command }
import ../main { expect_usage_failure, printed, refused, with_tool }
import ../sample_files { unstable_line }

test "trace: with no holding, a delay grows until a bus bunches" with scenarios {
  with_tool(() => {
    expect run_command("trace - --delay 100 --laps 10", unstable_line) == printed([
      "lap 0 400.000 200.000",
      "lap 1 440.000 160.000",
      "lap 2 496.000 104.000",
      "lap 3 574.400 25.600",
      "bunched lap 4 stop A bus 2",
    ])
  })
}

test "trace: with holding, a delay dies away and the buses stay spaced" with scenarios {
  with_tool(() => {
    expect run_command("trace - --delay 20 --laps 2", "buses 3\nstop A 280 10 2 3 0.1 0.5\n")
      == printed([
        "lap 0 120.000 80.000 100.000",
        "lap 1 100.000 90.000 110.000",
        "lap 2 95.000 100.000 105.000",
        "spaced laps 2",
      ])
  })
}

test "trace: bunching ends it at that stop, before a later stop's holding can help" with scenarios {
  file = "buses 2\nstop A 150 0 10 3 0 0\nstop B 150 0 0 0 0.5 0\n"
  with_tool(() => {
    expect run_command("trace - --delay 100 --laps 3", file)
      == printed(["lap 0 300.000 100.000", "bunched lap 1 stop A bus 2"])
  })
}

test "trace: the delay must be less than the headway" with scenarios {
  with_tool(() => {
    expect run_command("trace line.txt --delay 300 --laps 1") == refused(5, "delay too large")
    expect run_command("trace line.txt --laps 1 --delay 299.999")
      == printed(["lap 0 599.999 0.001 300.000 300.000", "bunched lap 1 stop A bus 2"])
    expect run_command("trace - --delay 0 --laps 1", "buses 3\nstop A 0.001 0 0 0 0 0")
      == refused(5, "delay too large")
  })
}

test "trace: bad options" with scenarios {
  options = each(
    "--delay 1",
    "--laps 1",
    "--delay 36000.001 --laps 1",
    "--delay -1 --laps 1",
    "--delay 1 --laps 0",
    "--delay 1 --laps 1001",
    "--delay 1 --laps 1 --tol 0",
  )
  with_tool(() => expect_usage_failure("trace absent {options}"))
}
