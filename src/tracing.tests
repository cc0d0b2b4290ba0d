import ./bus_line { BusCount, Stop }
import ./numbers { parse_thousandths }
import ./samples { BusyStops, busy_line, idle_stop }

expect rounded_headway(10, -0.5) == 10
expect rounded_headway(10, -0.6) == 9
expect "{rounded_headway(7, 4e20)}" == "400000000000000000007"

test "a bus is bunched once its headway rounds to zero" {
  headway = each(1, 2, 300_000)
  expect not is_bunched(headway, 0.5 - F64(headway))
  expect is_bunched(headway, 0.499 - F64(headway))
}

type Headway = Int where 1 <= it <= 36_000_000

test "P6: each lap's headways are positive, and sum to N × H" (
  buses: BusCount,
  stops: BusyStops,
  headway: Headway,
  drawn: Trace,
) {
  report = Trace { ..drawn, delay: drawn.delay % headway }.report(busy_line(buses, stops), headway)
  lines = report.lines()
  for lap, line in lines[..lines.size - 1] {
    fields = line.strip_prefix("lap {lap} ") else panic("the laps are out of order")
    headways = fields.split(' ').map(field => parse_thousandths(field) else panic("not a headway"))
    expect headways.size == buses and headways.all(printed => printed > 0)
    expect (headways.sum() - buses * headway).abs() <= buses
  }

  closing = lines[lines.size - 1]
  if lines.size == drawn.laps + 2 {
    expect closing == "spaced laps {drawn.laps}"
  } else {
    expect closing.starts_with("bunched lap {lines.size - 1} stop ")
  }
}

test "bunching is found at its stop, even if the next stop would undo it" {
  crowded = Stop { ..idle_stop(), name: "Crowded", rate: 10_000, board: 3000 }
  line = Line { buses: 2, stops: [idle_stop(), crowded, Stop { ..idle_stop(), forward: 500 }] }
  expect Trace { delay: 50, laps: 1 }.report(line, 100)
    == "lap 0 0.150 0.050\nbunched lap 1 stop Crowded bus 2\n"
}

// With b = 1, each bus takes the headway of the one behind, so two such stops pass bus 2's short
// headway to bus 1, and then around the ring.
test "the last bus can bunch at the last stop of the largest line" {
  passing = List.filled(2, Stop { ..idle_stop(), backward: 1000 })
  crowded = Stop { ..idle_stop(), name: "Last", rate: 10_000, board: 3000 }
  line = Line { buses: 200, stops: List.filled(497, idle_stop()) + passing + [crowded] }
  expect Trace { delay: 50, laps: 1 }.report(line, 100).lines()[1..]
    == ["bunched lap 1 stop Last bus 200"]
}

test "a small delay isn't lost beside the longest headway" {
  line = Line { buses: 2, stops: [idle_stop()] }
  report = Trace { delay: 1, laps: 1 }.report(line, 2_160_000_000_000_000_000)
  expect report.lines()[1] == "lap 1 2160000000000000.001 2159999999999999.999"
}

test "a delay that's damped almost to nothing can still grow back" {
  halving = List.filled(80, Stop { ..idle_stop(), forward: 250 })
  doubling = List.filled(81, Stop { ..idle_stop(), forward: 1000, backward: 500 })
  report =
    Trace { delay: 1000, laps: 1 }.report(Line { buses: 2, stops: halving + doubling }, 300_000)
  expect report.lines()[1] == "lap 1 298.000 302.000"
}
