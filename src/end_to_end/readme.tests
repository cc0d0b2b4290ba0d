// README.md quotes these answers, so change it along with them.
import server/scenarios { run_command }
import ../main { printed, with_tool }
import ../sample_files { five_stops, numbered_stops }

test "README.md's line is unstable as it stands, and bunches in lap 4" with scenarios {
  with_tool(() => {
    expect run_command("check -", five_stops) == printed([
      "headway 276.923",
      "mode 3 re 1.801800 im 0.000000 modulus 1.801800",
      "mode 2 re 1.507006 im 0.513367 modulus 1.592047",
      "mode 1 re 1.116555 im 0.410788 modulus 1.189723",
      "radius 1.801800",
      "verdict unstable",
    ])
    expect run_command("trace - --delay 60 --laps 10", five_stops).stdout
      .ends_with("\nbunched lap 4 stop Depot bus 2\n")
  })
}

test "README.md's line needs two stops at its first guess of a gain" with scenarios {
  with_tool(() => {
    command = "place - --gain forward --value 0.2 --max 3"
    expect run_command(command, five_stops) == printed([
      "start radius 1.801800 unstable",
      "add School radius 1.118742 unstable",
      "add Market radius 0.965925 stable",
      "stops 2 Market,School",
      "ended stable",
    ])
  })
}

test "README.md's sweep finds 0.5 nearly as good as the best gain" with scenarios {
  with_tool(() => {
    command = "sweep - --gain forward --from 0.1 --to 0.7 --step 0.2 --at Market,School"
    expect run_command(command, five_stops) == printed([
      "gain 0.100 radius 1.219680 unstable",
      "gain 0.300 radius 0.886958 stable",
      "gain 0.500 radius 0.794817 stable",
      "gain 0.700 radius 0.790187 stable",
      "first-stable 0.300",
      "best 0.700",
    ])
  })
}

test "README.md's plan keeps the buses spaced after a delay" with scenarios {
  command = "trace - --delay 60 --laps 3 --gain forward --value 0.5 --at Market,School"
  with_tool(() => {
    expect run_command(command, five_stops) == printed([
      "lap 0 336.923 216.923 276.923 276.923 276.923 276.923",
      "lap 1 298.568 282.232 253.626 269.389 278.575 279.148",
      "lap 2 287.182 288.870 272.018 262.582 271.569 279.317",
      "lap 3 282.482 286.866 281.190 269.522 267.097 274.381",
      "spaced laps 3",
    ])
  })
}

test "README.md's plan holds in the peak, and its first guess doesn't" with scenarios {
  peak = "check - --gain forward --at Market,School --demand 120 --top 1"
  with_tool(() => {
    expect run_command("{peak} --value 0.5", five_stops) == printed([
      "headway 281.768",
      "mode 1 re 0.703075 im -0.431535 modulus 0.824946",
      "radius 0.824946",
      "verdict stable",
    ])
    expect run_command("{peak} --value 0.2", five_stops).stdout
      .ends_with("radius 1.014160\nverdict unstable\n")
  })
}

test "README.md's line, on which one stop at a time misses the best pair" with scenarios {
  plan = "--gain backward --value 0.85"
  with_tool(() => {
    expect run_command("place - {plan} --max 2", five_stops).stdout
      .ends_with("radius 1.104639 unstable\nstops 2 Depot,Station\nended limit\n")
    expect run_command("check - {plan} --at Depot,Park", five_stops).stdout
      .contains("\nradius 1.079971\n")
  })
}

// Exact arithmetic gives `spaced laps 20`. R13 allows the false bunching, and README.md quotes it.
test "README.md's stable line with low gains, on which a trace is wrong" with scenarios {
  line =
    numbered_stops(40, List.filled(200, "10 0 0 0 0.25 0.25") + List.filled(300, "10 0 2 3 0 0"))
  with_tool(() => {
    expect run_command("check -", line) == printed([
      "headway 500.000",
      "mode 1 re -0.011130 im -0.436241 modulus 0.436383",
      "mode 2 re -0.034412 im 0.007059 modulus 0.035129",
      "mode 3 re 0.000296 im 0.000371 modulus 0.000474",
      "radius 0.436383",
      "verdict stable",
    ])
    expect run_command("trace - --delay 60 --laps 20", line).stdout
      .ends_with("\nbunched lap 1 stop S453 bus 23\n")
  })
}
