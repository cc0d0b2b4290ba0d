// What `sweep` prints (R9 and R10).
import server/scenarios { run_command }
import ../main { expect_usage_failure, printed, with_tool }
import ../sample_files { five_stops, one_held_stop, unevenly_held_line }

test "sweep: each gain up to B replaces the file's" with scenarios {
  with_tool(() => {
    command = "sweep - --gain forward --from 0 --to 0.35 --step 0.1"
    expect run_command(command, one_held_stop("0.9")) == printed([
      "gain 0.000 radius 1.200000 unstable",
      "gain 0.100 radius 1.000000 undecided",
      "gain 0.200 radius 0.800000 stable",
      "gain 0.300 radius 0.600000 stable",
      "first-stable 0.200",
      "best 0.300",
    ])
  })
}

test "sweep: the best gain needn't be stable, and a tie goes to the smaller" with scenarios {
  with_tool(() => {
    command = "sweep - --tol 0.5 --step 0.5 --to 0.75 --from 0.25 --gain backward"
    expect run_command(command, one_held_stop("0.1")) == printed([
      "gain 0.250 radius 0.500000 undecided",
      "gain 0.750 radius 0.500000 undecided",
      "first-stable none",
      "best 0.250",
    ])
  })
}

test "sweep: a range may hold just one gain" with scenarios {
  range = each("--from 0.2 --to 0.2 --step 0.001", "--from 0.2 --to 1 --step 1")
  with_tool(() => {
    expect run_command("sweep - --gain forward {range}", one_held_stop("0.9"))
      == printed(["gain 0.200 radius 0.800000 stable", "first-stable 0.200", "best 0.200"])
  })
}

test "sweep: only the listed stops get the gain, whatever their order" with scenarios {
  list = each("Park,Market", "Market,Park")
  with_tool(() => {
    command = "sweep - --gain forward --from 0 --to 0.6 --step 0.2 --at {list}"
    expect run_command(command, five_stops) == printed([
      "gain 0.000 radius 1.801800 unstable",
      "gain 0.200 radius 0.976323 stable",
      "gain 0.400 radius 0.848475 stable",
      "gain 0.600 radius 0.805907 stable",
      "first-stable 0.200",
      "best 0.600",
    ])
  })
}

test "sweep: a line whose holding all but removes many modes" with scenarios {
  with_tool(() => {
    command = "sweep - --gain forward --from 0 --to 1 --step 0.25 --at S499 --tol 0.15"
    expect run_command(command, unevenly_held_line()) == printed([
      "gain 0.000 radius 0.882649 undecided",
      "gain 0.250 radius 0.882565 undecided",
      "gain 0.500 radius 0.882536 undecided",
      "gain 0.750 radius 0.882561 undecided",
      "gain 1.000 radius 0.882641 undecided",
      "first-stable none",
      "best 0.500",
    ])
  })
}

test "sweep: bad options" with scenarios {
  options = each(
    "--from 0 --to 1 --step 1",
    "--gain forward --to 1 --step 1",
    "--gain forward --from 0 --step 1",
    "--gain forward --from 0 --to 1",
    "--gain both --from 0 --to 1 --step 1",
    "--gain forward --from 0.501 --to 0.5 --step 1",
    "--gain forward --from 0 --to 1.001 --step 1",
    "--gain forward --from 0 --to 1 --step 0",
    "--gain forward --from 0 --to 1 --step 1.001",
    "--gain forward --from 0 --to 1 --step 1 --top 1",
    "--gain forward --from 0 --to 1 --step 1 --at",
    "--gain forward --from 0 --to 1 --step 1 --at A,A",
    "--gain forward --from 0 --to 1 --step 1 --at A --at B",
  )
  with_tool(() => expect_usage_failure("sweep absent {options}"))
}
