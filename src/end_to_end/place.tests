// What `place` prints (R16).
import server/scenarios { run_command }
import ../main { expect_usage_failure, printed, refused, with_tool }
import ../sample_files { five_stops, four_like_stops, numbered_stops, stable_line }

test "place: it goes on past undecided to stable, and lists its stops in file order"
    with scenarios {
  with_tool(() => {
    scenarios.write_file("five.txt", five_stops)
    expect run_command("place five.txt --gain forward --value 0.12 --max 5 --tol 0.03") == printed([
      "start radius 1.801800 unstable",
      "add School radius 1.369368 unstable",
      "add Depot radius 1.079904 unstable",
      "add Market radius 0.986419 undecided",
      "add Park radius 0.929679 stable",
      "stops 4 Depot,Market,School,Park",
      "ended stable",
    ])
  })
}

test "place: a tie goes to the listed stop that's earlier in the file, and M ends it"
    with scenarios {
  with_tool(() => {
    alike = four_like_stops("200 10 2 3 0 0")
    expect run_command("place - --max 2 --at D,C,B --value 0.15 --gain forward", alike) == printed([
      "start radius 2.073600 unstable",
      "add B radius 1.555200 unstable",
      "add C radius 1.166400 unstable",
      "stops 2 B,C",
      "ended limit",
    ])
  })
}

test "place: it stalls when no other stop would lower the radius" with scenarios {
  with_tool(() => {
    held = "buses 2\nstop A 300 10 1 3 0.11 0\nstop B 300 10 5 3 0 0\nstop C 300 10 2 3 0.1 0\n"
    expect run_command("place - --gain forward --value 0.1 --max 20", held) == printed([
      "start radius 1.320000 unstable",
      "add B radius 1.144000 unstable",
      "stops 1 B",
      "ended stalled",
    ])
  })
}

test "place: it stalls when the list has no stop left" with scenarios {
  file = "buses 2\nstop A 200 10 2 3 0 0\nstop B 200 10 2 3 0 0\n"
  with_tool(() => {
    expect run_command("place - --gain backward --value 0.1 --max 2 --at B", file) == printed([
      "start radius 1.440000 unstable",
      "add B radius 1.200000 unstable",
      "stops 1 B",
      "ended stalled",
    ])
  })
}

test "place: it chooses nothing on a line that's stable already" with scenarios {
  with_tool(() => {
    expect run_command("place - --gain backward --value 0.3 --max 1", stable_line)
      == printed(["start radius 0.707107 stable", "stops 0", "ended stable"])
  })
}

test "place: an unknown stop is refused even if the line is stable already" with scenarios {
  with_tool(() => {
    expect run_command("place - --gain backward --value 0.3 --max 1 --at B", stable_line)
      == refused(5, "unknown stop: B")
  })
}

// Any three stops give exactly 5.2734375, which R13 lets round either way.
test "place: at a rounding tie, it may pass over a stop for an identical later one" with scenarios {
  line = numbered_stops(6, List.filled(8, "300 0 2.5 3 0 0"))
  with_tool(() => {
    expect run_command("place - --gain forward --value 0.025 --max 3", line).stdout
      .ends_with("add S3 radius 5.273437 unstable\nstops 3 S0,S1,S3\nended limit\n")
  })
}

test "place: bad options" with scenarios {
  options = each(
    "--max 1",
    "--value 0.1 --max 1",
    "--gain forward --max 1",
    "--gain forward --value 0.1",
    "--gain forward --value 1.001 --max 1",
    "--gain forward --value 0.1 --max 0",
    "--gain forward --value 0.1 --max 21",
    "--gain forward --value 0.1 --max 1.0",
    "--gain forward --value 0.1 --max 1 --at A,,B",
    "--gain forward --value 0.1 --max 1 --tol 0.6",
  )
  with_tool(() => expect_usage_failure("place absent {options}"))
}
