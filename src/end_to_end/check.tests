// What `check` prints (R5 to R8).
import server/scenarios { run_command }
import ../main { printed, with_tool }
import ../sample_files { numbered_stops, one_held_stop, unevenly_held_line }

test "check: the worst mode comes first, and gives the radius" with scenarios {
  with_tool(() => {
    expect run_command("check line.txt") == printed([
      "headway 300.000",
      "mode 2 re 1.440000 im 0.000000 modulus 1.440000",
      "mode 1 re 1.200000 im 0.220000 modulus 1.220000",
      "radius 1.440000",
      "verdict unstable",
    ])
  })
}

test "check: a held line is stable, in a file with a comment and no last line end" with scenarios {
  with_tool(() => {
    expect run_command("check -", "# held line\nbuses 4\n\nstop A 1100 70 2 3 0.6 0") == printed([
      "headway 300.000",
      "mode 1 re 0.500000 im -0.500000 modulus 0.707107",
      "mode 2 re 0.000000 im 0.000000 modulus 0.000000",
      "radius 0.707107",
      "verdict stable",
    ])
  })
}

test "check: a radius on the edge of the tolerance is undecided" with scenarios {
  with_tool(() => {
    expect run_command("check - --tol 0.002", one_held_stop("0.099")) == printed([
      "headway 300.000",
      "mode 1 re 1.002000 im 0.000000 modulus 1.002000",
      "radius 1.002000",
      "verdict undecided",
    ])
  })
}

test "check: tied modes come in order of k, and a radius of 1 is always undecided" with scenarios {
  with_tool(() => {
    expect run_command("check - --top 2 --tol 0", "buses 6\nstop A 580 10 2 3 0.1 0\n") == printed([
      "headway 100.000",
      "mode 1 re 1.000000 im 0.000000 modulus 1.000000",
      "mode 2 re 1.000000 im 0.000000 modulus 1.000000",
      "radius 1.000000",
      "verdict undecided",
    ])
  })
}

test "check: T defaults to 0.001 and K to 3" with scenarios {
  with_tool(() => {
    on_edge = run_command("check -", "buses 10\nstop A 600 0 30 0.001 0 0").stdout
    expect on_edge.count("mode ") == 3 and on_edge.ends_with("1.001000\nverdict undecided\n")
    past_edge = run_command("check -", "buses 10\nstop A 600 0 30.03 0.001 0 0").stdout
    expect past_edge.ends_with("1.001001\nverdict unstable\n")
  })
}

test "check: a figure of a million or more is in exponent form" with scenarios {
  with_tool(() => {
    expect run_command("check -", numbered_stops(2, List.filled(13, "60 0 0 0 1 1"))) == printed([
      "headway 390.000",
      "mode 1 re -1.594323e+06 im 0.000000 modulus 1.594323e+06",
      "radius 1.594323e+06",
      "verdict unstable",
    ])
  })
}

test "check: three buses have one mode, in a file with tabs, CRLF and extra zeros" with scenarios {
  file = "# odd fleet\r\n\tbuses 003 # three\r\n\r\nstop\tA_1-b  0280.000 10 2 3 0 0 \r\n"
  with_tool(() => {
    expect run_command("check - --top 100", file) == printed([
      "headway 100.000",
      "mode 1 re 1.150000 im 0.086603 modulus 1.153256",
      "radius 1.153256",
      "verdict unstable",
    ])
  })
}

test "check: a tiny factor that later stops grow again makes the line unstable" with scenarios {
  stops = List.filled(1, "60 0 0.001 0.001 0.5 0") + List.filled(16, "60 0 0 0 1 1")
  with_tool(() => {
    expect run_command("check -", numbered_stops(2, stops)) == printed([
      "headway 510.000",
      "mode 1 re 1.434891 im 0.000000 modulus 1.434891",
      "radius 1.434891",
      "verdict unstable",
    ])
  })
}

// The first 30 stops multiply the delay by about 10^−224.
test "check: a lap may shrink a delay almost to nothing, and grow it again" with scenarios {
  stops = List.filled(30, "60 0 0.001 0.001 0.5 0") + List.filled(470, "60 0 0 0 1 1")
  with_tool(() => {
    expect run_command("check -", numbered_stops(2, stops)) == printed([
      "headway 15000.004",
      "mode 1 re 0.857733 im 0.000000 modulus 0.857733",
      "radius 0.857733",
      "verdict stable",
    ])
  })
}

test "check: a line whose holding all but removes many modes" with scenarios {
  with_tool(() => {
    expect run_command("check - --tol 0.15", unevenly_held_line()) == printed([
      "headway 150.928",
      "mode 1 re 0.881991 im 0.034093 modulus 0.882649",
      "mode 2 re 0.605057 im 0.046822 modulus 0.606866",
      "mode 3 re 0.322713 im 0.037521 modulus 0.324887",
      "radius 0.882649",
      "verdict undecided",
    ])
  })
}
