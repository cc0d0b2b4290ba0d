// Helpers for the tests in end_to_end/, which run the whole program.
import server/scenarios { CommandResult, run_command }
import ./sample_files {
  file_text, five_stops, four_like_stops, numbered_stops, one_held_stop, stable_line, two_stops,
  unevenly_held_line, unstable_line,
}

// Runs the real main on a simulated machine, which has the file line.txt.
pub fn with_tool(scene: fn()) {
  scenarios.run(main, autostart: false, files: [("line.txt", two_stops)], scene)
}

pub fn printed(lines: [Str]) -> CommandResult { CommandResult { stdout: lines.join("\n") + "\n" } }

pub fn refused(exit_code: u8, message: Str) -> CommandResult {
  CommandResult { exit_code, stderr: "{message}\n" }
}

pub fn expect_usage_failure(words: Str) {
  result = run_command(words)
  expect result.exit_code == 2 and result.stdout == ""
  expect result.stderr.starts_with("usage: ") and result.stderr.count("\n") == 1
}

// One valid command line for each command. They all read standard input.
pub const each_command: List<Text> = [
  "check - --top 100",
  "sweep - --gain backward --from 0 --to 1 --step 0.5",
  "trace - --delay 1 --laps 3",
  "place - --gain forward --value 0.3 --max 2",
]

// Exact arithmetic gives `spaced laps 20`. R13 allows the false bunching, and README.md quotes it.
test "README.md's stable line with low gains, on which a trace is wrong" with scenarios {
  line =
    numbered_stops(40, List.filled(200, "10 0 0 0 0.25 0.25") + List.filled(300, "10 0 2 3 0 0"))
  with_tool(() => {
    expect run_command("check -", line) == printed([
      "headway 500.000",
      "mode 1 re -0.011130 im -0.436241 modulus 0.436383",
      "mode 2 re -0.034412 im 0.007059 modulus 0.035129",
      "mode 3 re 0.000296 im 0.000371 modulus 0.000474",
      "radius 0.436383",
      "verdict stable",
    ])
    expect run_command("trace - --delay 60 --laps 20", line).stdout
      .ends_with("\nbunched lap 1 stop S453 bus 23\n")
  })
}

test "README.md's line, on which one stop at a time misses the best pair" with scenarios {
  plan = "--gain backward --value 0.85"
  with_tool(() => {
    expect run_command("place - {plan} --max 2", five_stops).stdout
      .ends_with("radius 1.104639 unstable\nstops 2 Depot,Station\nended limit\n")
    expect run_command("check - {plan} --at Depot,Park", five_stops).stdout
      .contains("\nradius 1.079971\n")
  })
}

test "README.md's plan holds in the peak, and its first guess doesn't" with scenarios {
  peak = "check - --gain forward --at Market,School --demand 120 --top 1"
  with_tool(() => {
    expect run_command("{peak} --value 0.5", five_stops) == printed([
      "headway 281.768",
      "mode 1 re 0.703075 im -0.431535 modulus 0.824946",
      "radius 0.824946",
      "verdict stable",
    ])
    expect run_command("{peak} --value 0.2", five_stops).stdout
      .ends_with("radius 1.014160\nverdict unstable\n")
  })
}

test "a bad command line is reported before the file is read" with scenarios {
  with_tool(() => {
    for words in [
      "",
      "--help",
      "verify absent",
      "check",
      "check absent extra",
      "check --top 2 absent",
      "check absent --top=2",
      "check absent --laps 2",
      "check absent --top 1 --top 1",
      "check absent --top",
      "check absent --top 0",
      "check absent --top 101",
      "check absent --top 1.0",
      "check - --tol 0.6",
      "check absent --tol 0.500001",
      "check absent --tol 0.0000001",
    ] {
      expect_usage_failure(words)
    }
  })
}

test "each fault of a file has its message and exit code" with scenarios {
  (name, options) = each(
    ("check", ""),
    ("check", "--gain forward --value 1 --at Zoo"),
    ("sweep", "--gain forward --from 0 --to 1 --step 1"),
    ("sweep", "--gain forward --from 0 --to 1 --step 1 --at Zoo"),
    ("trace", "--delay 36000 --laps 1"),
    ("trace", "--delay 36000 --laps 1 --gain forward --value 1 --at Zoo"),
    ("place", "--gain forward --value 1 --max 1 --at Zoo"),
  )
  with_tool(() => {
    expect run_command("{name} absent.txt {options}") == refused(3, "cannot read: absent.txt")
    command = "{name} - {options}"
    expect run_command(command, "buses 2\nstop A 100 10 2 3 0 0\nstop A 100 10 2 3 0 0\n")
      == refused(4, "malformed: line 3")
    expect run_command(command, "buses 2\n") == refused(4, "malformed: incomplete")

    saturated = "buses 3\nstop A 100 10 2 3 0 0\nstop B 100 10 20 3 0 0\n"
    expect run_command(command, saturated) == refused(5, "saturated: B")
    expect run_command(command, saturated + "junk") == refused(4, "malformed: line 4")

    expect run_command(command, four_like_stops("100 0 10 3 0 0")) == refused(5, "overloaded")
  })
}

test "the first name in the list that the file lacks is reported" with scenarios {
  command = each(
    "check - --gain forward --value 0.3",
    "sweep - --gain forward --from 0 --to 1 --step 1",
    "trace - --delay 9000 --laps 2 --gain forward --value 0.3",  // The delay is too large as well.
    "place - --gain forward --value 0.3 --max 1",
  )
  (list, first) = each(("Park,market,Zoo", "market"), ("Zoo,Art", "Zoo"), ("Depot,Par", "Par"))
  with_tool(() => {
    expect run_command("{command} --at {list}", five_stops) == refused(5, "unknown stop: {first}")
  })
}

test "output that's lost is reported" with scenarios {
  with_tool(() => {
    process = scenarios.start_command("check line.txt")
    process.close_output()
    expect process.wait_for_exit(1m) == 1
    expect process.stderr().starts_with("cannot write: ") and process.stderr().count("\n") == 1
  })
}
