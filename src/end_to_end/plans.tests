// `check` and `trace` with a plan (R14 and R15).
import server/scenarios { run_command }
import ../bus_line { BusCount, Gain }
import ../main { expect_usage_failure, printed, with_tool }
import ../plans { Direction, Plan }
import ../sample_files { file_text, five_stops }
import ../samples { BusyStops, busy_line, edited_line, picked_stops, written_plan }

test "plans: check finds an unstable line stable once two stops hold buses" with scenarios {
  with_tool(() => {
    command = "check - --at Station,Depot --gain backward --value 0.35 --top 2"
    expect run_command(command, five_stops) == printed([
      "headway 276.923",
      "mode 1 re 0.487487 im 0.826311 modulus 0.959392",
      "mode 2 re 0.127495 im 0.580658 modulus 0.594490",
      "radius 0.959392",
      "verdict stable",
    ])
  })
}

test "plans: trace uses the plan's gain in place of the file's" with scenarios {
  with_tool(() => {
    file = "buses 2\nstop A 250 20 2 3 0 0\nstop B 250 20 2 3 0.05 0\n"
    expect run_command("trace - --delay 40 --laps 2 --gain forward --value 0.3 --at B", file)
      == printed([
        "lap 0 340.000 260.000",
        "lap 1 328.800 271.200",
        "lap 2 320.736 279.264",
        "spaced laps 2",
      ])
  })
}

test "P8: check and trace answer as if the plan were written into the file" (
  buses: BusCount,
  stops: BusyStops,
  direction: Direction,
  gain: Gain,
  picks: List<u16>,
) with scenarios {
  at = each(none, picked_stops(stops, picks))
  plan = written_plan(Plan { direction, gain, at }).join(" ")
  with_tool(() => {
    for command in ["check - --top 100", "trace - --delay 1 --laps 3"] {
      expect run_command("{command} {plan}", file_text(busy_line(buses, stops)))
        == run_command(command, file_text(edited_line(buses, stops, direction, gain, at)))
    }
  })
}

test "plans: bad options" with scenarios {
  command = each("check absent", "trace absent --delay 1 --laps 1")
  options = each(
    "--gain forward",
    "--value 0.1",
    "--at A",
    "--gain forward --at A",
    "--value 0.1 --at A",
    "--gain both --value 0.1",
    "--gain forward --value 1.001",
    "--gain forward --value 0.0001",
    "--gain forward --value 0.1 --at A,",
  )
  with_tool(() => expect_usage_failure("{command} {options}"))
}
