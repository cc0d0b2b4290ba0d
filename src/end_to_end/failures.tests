// The failures that the commands share, and which of them comes first. Each command's own bad
// options are in its own file.
import server/scenarios { run_command }
import ../main { expect_usage_failure, refused, with_tool }
import ../sample_files { five_stops, four_like_stops }

test "a bad command line is reported before the file is read" with scenarios {
  with_tool(() => {
    for words in [
      "",
      "--help",
      "verify absent",
      "check",
      "check absent extra",
      "check --top 2 absent",
      "check absent --top=2",
      "check absent --laps 2",
      "check absent --top 1 --top 1",
      "check absent --top",
      "check absent --top 0",
      "check absent --top 101",
      "check absent --top 1.0",
      "check - --tol 0.6",
      "check absent --tol 0.500001",
      "check absent --tol 0.0000001",
    ] {
      expect_usage_failure(words)
    }
  })
}

test "each fault of a file has its message and exit code" with scenarios {
  (name, options) = each(
    ("check", ""),
    ("check", "--gain forward --value 1 --at Zoo"),
    ("sweep", "--gain forward --from 0 --to 1 --step 1"),
    ("sweep", "--gain forward --from 0 --to 1 --step 1 --at Zoo"),
    ("trace", "--delay 36000 --laps 1"),
    ("trace", "--delay 36000 --laps 1 --gain forward --value 1 --at Zoo"),
    ("place", "--gain forward --value 1 --max 1 --at Zoo"),
  )
  with_tool(() => {
    expect run_command("{name} absent.txt {options}") == refused(3, "cannot read: absent.txt")
    command = "{name} - {options}"
    expect run_command(command, "buses 2\nstop A 100 10 2 3 0 0\nstop A 100 10 2 3 0 0\n")
      == refused(4, "malformed: line 3")
    expect run_command(command, "buses 2\n") == refused(4, "malformed: incomplete")

    saturated = "buses 3\nstop A 100 10 2 3 0 0\nstop B 100 10 20 3 0 0\n"
    expect run_command(command, saturated) == refused(5, "saturated: B")
    expect run_command(command, saturated + "junk") == refused(4, "malformed: line 4")

    expect run_command(command, four_like_stops("100 0 10 3 0 0")) == refused(5, "overloaded")
  })
}

test "the first name in the list that the file lacks is reported" with scenarios {
  command = each(
    "check - --gain forward --value 0.3",
    "sweep - --gain forward --from 0 --to 1 --step 1",
    "trace - --delay 9000 --laps 2 --gain forward --value 0.3",  // The delay is too large as well.
    "place - --gain forward --value 0.3 --max 1",
  )
  (list, first) = each(("Park,market,Zoo", "market"), ("Zoo,Art", "Zoo"), ("Depot,Par", "Par"))
  with_tool(() => {
    expect run_command("{command} --at {list}", five_stops) == refused(5, "unknown stop: {first}")
  })
}

test "output that's lost is reported" with scenarios {
  with_tool(() => {
    process = scenarios.start_command("check line.txt")
    process.close_output()
    expect process.wait_for_exit(1m) == 1
    expect process.stderr().starts_with("cannot write: ") and process.stderr().count("\n") == 1
  })
}
