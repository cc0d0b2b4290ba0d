import ./bus_line { BusCount }
import ./checking { Check }
import ./samples { BusyStops, busy_line }

test "P7: each gain line says what check says with that gain written in" (
  buses: BusCount,
  stops: BusyStops,
  sweep: Sweep,
) {
  lines = sweep.report(busy_line(buses, stops)).lines().map(line => "{line}")
  expect lines.size == (sweep.to - sweep.from) / sweep.step + 3
  for index, line in lines[..lines.size - 2] {
    gain = sweep.from + index * sweep.step
    var rewritten = copy stops
    for edit stop in rewritten {
      if sweep.direction == :forward { stop.forward = gain } else { stop.backward = gain }
    }

    checked = Check { tolerance: sweep.tolerance, top: 3 }.report(busy_line(buses, rewritten), 0)
    ["gain", printed_gain, "radius", radius, verdict] =
      line.split(' ').list() else panic("not a gain line")
    expect printed_gain == thousandths_text(gain)
    expect checked.ends_with("\nradius {radius}\nverdict {verdict}\n")
  }
}
