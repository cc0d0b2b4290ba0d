// Helpers for the tests in end_to_end/, which run the whole program.
import server/scenarios { CommandResult, run_command }
import ./bus_line { BusCount, Gain }
import ./demand { Demand }
import ./plans { Direction, Plan }
import ./sample_files {
  file_text, five_stops, four_like_stops, numbered_stops, one_held_stop, stable_line, two_stops,
  unevenly_held_line, unstable_line,
}
import ./samples {
  BusyStop, BusyStops, busy_line, edited_line, picked_stops, written_list, written_plan,
}

// Runs the real main on a simulated machine, which has the file line.txt.
pub fn with_tool(scene: fn()) {
  scenarios.run(main, autostart: false, files: [("line.txt", two_stops)], scene)
}

pub fn printed(lines: [Str]) -> CommandResult { CommandResult { stdout: lines.join("\n") + "\n" } }

pub fn refused(exit_code: u8, message: Str) -> CommandResult {
  CommandResult { exit_code, stderr: "{message}\n" }
}

pub fn expect_usage_failure(words: Str) {
  result = run_command(words)
  expect result.exit_code == 2 and result.stdout == ""
  expect result.stderr.starts_with("usage: ") and result.stderr.count("\n") == 1
}

// One valid command line for each command. They all read standard input.
pub const each_command: List<Text> = [
  "check - --top 100",
  "sweep - --gain backward --from 0 --to 1 --step 0.5",
  "trace - --delay 1 --laps 3",
  "place - --gain forward --value 0.3 --max 2",
]

// Exact arithmetic gives `spaced laps 20`. R13 allows the false bunching, and README.md quotes it.
test "README.md's stable line with low gains, on which a trace is wrong" with scenarios {
  line =
    numbered_stops(40, List.filled(200, "10 0 0 0 0.25 0.25") + List.filled(300, "10 0 2 3 0 0"))
  with_tool(() => {
    expect run_command("check -", line) == printed([
      "headway 500.000",
      "mode 1 re -0.011130 im -0.436241 modulus 0.436383",
      "mode 2 re -0.034412 im 0.007059 modulus 0.035129",
      "mode 3 re 0.000296 im 0.000371 modulus 0.000474",
      "radius 0.436383",
      "verdict stable",
    ])
    expect run_command("trace - --delay 60 --laps 20", line).stdout
      .ends_with("\nbunched lap 1 stop S453 bus 23\n")
  })
}

test "plans: the given examples" with scenarios {
  with_tool(() => {
    command = "check - --at Station,Depot --gain backward --value 0.35 --top 2"
    expect run_command(command, five_stops) == printed([
      "headway 276.923",
      "mode 1 re 0.487487 im 0.826311 modulus 0.959392",
      "mode 2 re 0.127495 im 0.580658 modulus 0.594490",
      "radius 0.959392",
      "verdict stable",
    ])

    file = "buses 2\nstop A 250 20 2 3 0 0\nstop B 250 20 2 3 0.05 0\n"
    expect run_command("trace - --delay 40 --laps 2 --gain forward --value 0.3 --at B", file)
      == printed([
        "lap 0 340.000 260.000",
        "lap 1 328.800 271.200",
        "lap 2 320.736 279.264",
        "spaced laps 2",
      ])
  })
}

test "P8: check and trace answer as if the plan were written into the file" (
  buses: BusCount,
  stops: BusyStops,
  direction: Direction,
  gain: Gain,
  picks: List<u16>,
) with scenarios {
  at = each(none, picked_stops(stops, picks))
  plan = written_plan(Plan { direction, gain, at }).join(" ")
  with_tool(() => {
    for command in ["check - --top 100", "trace - --delay 1 --laps 3"] {
      expect run_command("{command} {plan}", file_text(busy_line(buses, stops)))
        == run_command(command, file_text(edited_line(buses, stops, direction, gain, at)))
    }
  })
}

test "plans: bad options" with scenarios {
  command = each("check absent", "trace absent --delay 1 --laps 1")
  options = each(
    "--gain forward",
    "--value 0.1",
    "--at A",
    "--gain forward --at A",
    "--value 0.1 --at A",
    "--gain both --value 0.1",
    "--gain forward --value 1.001",
    "--gain forward --value 0.0001",
    "--gain forward --value 0.1 --at A,",
  )
  with_tool(() => expect_usage_failure("{command} {options}"))
}

test "README.md's line, on which one stop at a time misses the best pair" with scenarios {
  plan = "--gain backward --value 0.85"
  with_tool(() => {
    expect run_command("place - {plan} --max 2", five_stops).stdout
      .ends_with("radius 1.104639 unstable\nstops 2 Depot,Station\nended limit\n")
    expect run_command("check - {plan} --at Depot,Park", five_stops).stdout
      .contains("\nradius 1.079971\n")
  })
}

test "demand: the given examples of check" with scenarios {
  with_tool(() => {
    expect run_command("check - --demand 150", unstable_line) == printed([
      "headway 317.647",
      "mode 1 re 1.600000 im 0.000000 modulus 1.600000",
      "radius 1.600000",
      "verdict unstable",
    ])

    halves = "buses 2\nstop A 300 0 0.005 60 0 0\nstop B 300 0 0.001 60 0 0\n"
    expect run_command("check - --demand 50", halves) == printed([
      "headway 300.601",
      "mode 1 re 1.008012 im 0.000000 modulus 1.008012",
      "radius 1.008012",
      "verdict unstable",
    ])

    crowded = "buses 2\nstop A 500 40 600 0.001 0 0\n"
    expect run_command("check - --demand 1000 --top 1", crowded) == printed([
      "headway 284.211",
      "mode 1 re 1.200000 im 0.000000 modulus 1.200000",
      "radius 1.200000",
      "verdict unstable",
    ])
  })
}

test "demand: the given examples of sweep and place" with scenarios {
  with_tool(() => {
    sweep = "sweep - --gain forward --from 0.1 --to 0.7 --step 0.2 --demand 140 --at Market,School"
    expect run_command(sweep, five_stops) == printed([
      "gain 0.100 radius 1.700069 unstable",
      "gain 0.300 radius 0.973189 stable",
      "gain 0.500 radius 0.857634 stable",
      "gain 0.700 radius 0.834750 stable",
      "first-stable 0.300",
      "best 0.700",
    ])

    scenarios.write_file("five.txt", five_stops)
    expect run_command("place five.txt --demand 130 --gain forward --value 0.2 --max 4")
      == printed([
        "start radius 2.274333 unstable",
        "add School radius 1.391097 unstable",
        "add Market radius 1.039581 unstable",
        "add Park radius 0.944843 stable",
        "stops 3 Market,School,Park",
        "ended stable",
      ])
  })
}

test "demand: a trace starts from the headway at that demand, and D must be less" with scenarios {
  with_tool(() => {
    busier = "trace - --laps 2 --gain forward --value 0.5 --demand 200"
    expect run_command("{busier} --delay 320", unstable_line) == printed([
      "lap 0 657.500 17.500",
      "lap 1 593.500 81.500",
      "lap 2 542.300 132.700",
      "spaced laps 2",
    ])
    expect run_command("{busier} --delay 337.5", unstable_line) == refused(5, "delay too large")
    expect run_command("trace - --delay 270 --laps 2 --demand 0", unstable_line)
      == refused(5, "delay too large")
  })
}

test "README.md's plan holds in the peak, and its first guess doesn't" with scenarios {
  peak = "check - --gain forward --at Market,School --demand 120 --top 1"
  with_tool(() => {
    expect run_command("{peak} --value 0.5", five_stops) == printed([
      "headway 281.768",
      "mode 1 re 0.703075 im -0.431535 modulus 0.824946",
      "radius 0.824946",
      "verdict stable",
    ])
    expect run_command("{peak} --value 0.2", five_stops).stdout
      .ends_with("radius 1.014160\nverdict unstable\n")
  })
}

test "demand: the scaled rates decide whether there's a steady state" with scenarios {
  saturated = "buses 3\nstop A 100 10 10 3 0 0\nstop B 100 10 20 3 0 0\n"
  overloaded = four_like_stops("9 0 10 3 0 0")
  with_tool(() => {
    for command in each_command {
      expect run_command("{command} --demand 99", saturated).exit_code == 0
      expect run_command("{command} --demand 199", saturated) == refused(5, "saturated: B")
      expect run_command("{command} --demand 200", saturated) == refused(5, "saturated: A")
      expect run_command("{command} --demand 99", overloaded).exit_code == 0
      expect run_command("{command} --demand 101", overloaded) == refused(5, "overloaded")

      // 19.9995 rounds up to 20, which is just enough.
      expect run_command("{command} --demand 150", "buses 2\nstop A 100 10 13.333 3 0 0\n")
        == refused(5, "saturated: A")
    }
  })
}

test "demand: RATE's limit applies to the number in the file" with scenarios {
  with_tool(() => {
    expect run_command("check - --demand {each(0, 50, 1000)}", "buses 2\nstop A 9 0 1000.001 0 0 0")
      == refused(4, "malformed: line 2")
    expect run_command("check - --demand 1000", "buses 2\nstop A 9 0 1000 60 0 0")
      == refused(5, "saturated: A")
  })
}

test "P11 and P12: each command answers as if every rate were scaled in the file" (
  buses: BusCount,
  stops: BusyStops,
  drawn: Demand,
  picks: List<u16>,
) with scenarios {
  // The stops have loads of up to 1, so most demands above 100 saturate one. The last of these
  // loads leave room for any demand.
  (percent, divisor) = each((drawn, 1), (100, 1), (drawn, 10))
  written = busy_line(buses, stops.map(stop => BusyStop { ..stop, rate: stop.rate / divisor }))
  var edited = copy written
  for edit stop in edited.stops {
    hundredths = stop.rate * percent
    stop.rate = hundredths / 100 + if hundredths % 100 >= 50 { 1 } else { 0 }
  }

  list = written_list(picked_stops(stops, picks))
  with_tool(() => {
    for command in each_command {
      plan = if command.contains("--gain") { "" } else { "--gain forward --value 0.3" }
      full = "{command} {plan} {list}"
      expect run_command("{full} --demand {percent}", file_text(written))
        == run_command(full, file_text(edited))
    }
  })
}

test "demand: bad values" with scenarios {
  value = each("", "1.5", "100.0", "1001", "-1", "+1", "50%", "1e2", "9".repeat(20), "1 --demand 1")
  with_tool(() => {
    for command in each_command { expect_usage_failure("{command} --demand {value}") }
  })
}

test "a bad command line is reported before the file is read" with scenarios {
  with_tool(() => {
    for words in [
      "",
      "--help",
      "verify absent",
      "check",
      "check absent extra",
      "check --top 2 absent",
      "check absent --top=2",
      "check absent --laps 2",
      "check absent --top 1 --top 1",
      "check absent --top",
      "check absent --top 0",
      "check absent --top 101",
      "check absent --top 1.0",
      "check - --tol 0.6",
      "check absent --tol 0.500001",
      "check absent --tol 0.0000001",
    ] {
      expect_usage_failure(words)
    }
  })
}

test "each fault of a file has its message and exit code" with scenarios {
  (name, options) = each(
    ("check", ""),
    ("check", "--gain forward --value 1 --at Zoo"),
    ("sweep", "--gain forward --from 0 --to 1 --step 1"),
    ("sweep", "--gain forward --from 0 --to 1 --step 1 --at Zoo"),
    ("trace", "--delay 36000 --laps 1"),
    ("trace", "--delay 36000 --laps 1 --gain forward --value 1 --at Zoo"),
    ("place", "--gain forward --value 1 --max 1 --at Zoo"),
  )
  with_tool(() => {
    expect run_command("{name} absent.txt {options}") == refused(3, "cannot read: absent.txt")
    command = "{name} - {options}"
    expect run_command(command, "buses 2\nstop A 100 10 2 3 0 0\nstop A 100 10 2 3 0 0\n")
      == refused(4, "malformed: line 3")
    expect run_command(command, "buses 2\n") == refused(4, "malformed: incomplete")

    saturated = "buses 3\nstop A 100 10 2 3 0 0\nstop B 100 10 20 3 0 0\n"
    expect run_command(command, saturated) == refused(5, "saturated: B")
    expect run_command(command, saturated + "junk") == refused(4, "malformed: line 4")

    expect run_command(command, four_like_stops("100 0 10 3 0 0")) == refused(5, "overloaded")
  })
}

test "the first name in the list that the file lacks is reported" with scenarios {
  command = each(
    "check - --gain forward --value 0.3",
    "sweep - --gain forward --from 0 --to 1 --step 1",
    "trace - --delay 9000 --laps 2 --gain forward --value 0.3",  // The delay is too large as well.
    "place - --gain forward --value 0.3 --max 1",
  )
  (list, first) = each(("Park,market,Zoo", "market"), ("Zoo,Art", "Zoo"), ("Depot,Par", "Par"))
  with_tool(() => {
    expect run_command("{command} --at {list}", five_stops) == refused(5, "unknown stop: {first}")
  })
}

test "output that's lost is reported" with scenarios {
  with_tool(() => {
    process = scenarios.start_command("check line.txt")
    process.close_output()
    expect process.wait_for_exit(1m) == 1
    expect process.stderr().starts_with("cannot write: ") and process.stderr().count("\n") == 1
  })
}
