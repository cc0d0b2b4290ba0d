// Every command with `--demand` (R17).
import server/scenarios { run_command }
import ../bus_line { BusCount }
import ../demand { Demand }
import ../main { each_command, expect_usage_failure, printed, refused, with_tool }
import ../sample_files { file_text, five_stops, four_like_stops, unstable_line }
import ../samples { BusyStop, BusyStops, busy_line, picked_stops, written_list }

test "demand: a busier hour has a longer headway and a larger radius" with scenarios {
  with_tool(() => {
    expect run_command("check - --demand 150", unstable_line) == printed([
      "headway 317.647",
      "mode 1 re 1.600000 im 0.000000 modulus 1.600000",
      "radius 1.600000",
      "verdict unstable",
    ])
  })
}

test "demand: each stop's rate is rounded by itself, halves up" with scenarios {
  with_tool(() => {
    halves = "buses 2\nstop A 300 0 0.005 60 0 0\nstop B 300 0 0.001 60 0 0\n"
    expect run_command("check - --demand 50", halves) == printed([
      "headway 300.601",
      "mode 1 re 1.008012 im 0.000000 modulus 1.008012",
      "radius 1.008012",
      "verdict unstable",
    ])
  })
}

test "demand: a scaled rate may be above RATE's limit" with scenarios {
  with_tool(() => {
    crowded = "buses 2\nstop A 500 40 600 0.001 0 0\n"
    expect run_command("check - --demand 1000 --top 1", crowded) == printed([
      "headway 284.211",
      "mode 1 re 1.200000 im 0.000000 modulus 1.200000",
      "radius 1.200000",
      "verdict unstable",
    ])
  })
}

test "demand: RATE's limit applies to the number in the file" with scenarios {
  with_tool(() => {
    expect run_command("check - --demand {each(0, 50, 1000)}", "buses 2\nstop A 9 0 1000.001 0 0 0")
      == refused(4, "malformed: line 2")
    expect run_command("check - --demand 1000", "buses 2\nstop A 9 0 1000 60 0 0")
      == refused(5, "saturated: A")
  })
}

test "demand: sweep scales every stop's rate, and not just those that it lists" with scenarios {
  with_tool(() => {
    sweep = "sweep - --gain forward --from 0.1 --to 0.7 --step 0.2 --demand 140 --at Market,School"
    expect run_command(sweep, five_stops) == printed([
      "gain 0.100 radius 1.700069 unstable",
      "gain 0.300 radius 0.973189 stable",
      "gain 0.500 radius 0.857634 stable",
      "gain 0.700 radius 0.834750 stable",
      "first-stable 0.300",
      "best 0.700",
    ])
  })
}

test "demand: place needs more stops in a busier hour" with scenarios {
  with_tool(() => {
    scenarios.write_file("five.txt", five_stops)
    expect run_command("place five.txt --demand 130 --gain forward --value 0.2 --max 4")
      == printed([
        "start radius 2.274333 unstable",
        "add School radius 1.391097 unstable",
        "add Market radius 1.039581 unstable",
        "add Park radius 0.944843 stable",
        "stops 3 Market,School,Park",
        "ended stable",
      ])
  })
}

test "demand: a trace starts from the headway at that demand, and D must be less" with scenarios {
  with_tool(() => {
    busier = "trace - --laps 2 --gain forward --value 0.5 --demand 200"
    expect run_command("{busier} --delay 320", unstable_line) == printed([
      "lap 0 657.500 17.500",
      "lap 1 593.500 81.500",
      "lap 2 542.300 132.700",
      "spaced laps 2",
    ])
    expect run_command("{busier} --delay 337.5", unstable_line) == refused(5, "delay too large")
    expect run_command("trace - --delay 270 --laps 2 --demand 0", unstable_line)
      == refused(5, "delay too large")
  })
}

test "demand: the scaled rates decide whether there's a steady state" with scenarios {
  saturated = "buses 3\nstop A 100 10 10 3 0 0\nstop B 100 10 20 3 0 0\n"
  overloaded = four_like_stops("9 0 10 3 0 0")
  with_tool(() => {
    for command in each_command {
      expect run_command("{command} --demand 99", saturated).exit_code == 0
      expect run_command("{command} --demand 199", saturated) == refused(5, "saturated: B")
      expect run_command("{command} --demand 200", saturated) == refused(5, "saturated: A")
      expect run_command("{command} --demand 99", overloaded).exit_code == 0
      expect run_command("{command} --demand 101", overloaded) == refused(5, "overloaded")

      // 19.9995 rounds up to 20, which is just enough.
      expect run_command("{command} --demand 150", "buses 2\nstop A 100 10 13.333 3 0 0\n")
        == refused(5, "saturated: A")
    }
  })
}

test "demand: a line that's saturated as it's written has an answer in a quieter hour"
    with scenarios {
  with_tool(() => {
    expect run_command("check - --demand 50", "buses 2\nstop A 440 10 20 3 0 0\n") == printed([
      "headway 300.000",
      "mode 1 re 2.000000 im 0.000000 modulus 2.000000",
      "radius 2.000000",
      "verdict unstable",
    ])
  })
}

test "P11 and P12: each command answers as if every rate were scaled in the file" (
  buses: BusCount,
  stops: BusyStops,
  drawn: Demand,
  picks: List<u16>,
) with scenarios {
  // The stops have loads of up to 1, so most demands above 100 saturate one. The last of these
  // loads leave room for any demand.
  (percent, divisor) = each((drawn, 1), (100, 1), (drawn, 10))
  written = busy_line(buses, stops.map(stop => BusyStop { ..stop, rate: stop.rate / divisor }))
  var edited = copy written
  for edit stop in edited.stops {
    hundredths = stop.rate * percent
    stop.rate = hundredths / 100 + if hundredths % 100 >= 50 { 1 } else { 0 }
  }

  list = written_list(picked_stops(stops, picks))
  with_tool(() => {
    for command in each_command {
      plan = if command.contains("--gain") { "" } else { "--gain forward --value 0.3" }
      full = "{command} {plan} {list}"
      expect run_command("{full} --demand {percent}", file_text(written))
        == run_command(full, file_text(edited))
    }
  })
}

test "demand: bad values" with scenarios {
  value = each("", "1.5", "100.0", "1001", "-1", "+1", "50%", "1e2", "9".repeat(20), "1 --demand 1")
  with_tool(() => {
    for command in each_command { expect_usage_failure("{command} --demand {value}") }
  })
}
