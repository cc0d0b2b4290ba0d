import ./bus_line { BusCount }
import ./checking { Check }
import ./samples { BusyStop, BusyStops, busy_line, edited_line, picked_stops }

test "P7: each gain line says what check says with that gain written in" (
  buses: BusCount,
  stops: BusyStops,
  drawn: Sweep,
  picks: List<u16>,
) {
  sweep = Sweep { ..drawn, at: each(none, picked_stops(stops, picks)) }
  lines = sweep.report(busy_line(buses, stops)).lines().map(line => "{line}")
  expect lines.size == (sweep.to - sweep.from) / sweep.step + 3
  for index, line in lines[..lines.size - 2] {
    gain = sweep.from + index * sweep.step
    edited = edited_line(buses, stops, sweep.direction, gain, sweep.at)
    checked = Check { tolerance: sweep.tolerance, top: 3 }.report(edited, 0)
    ["gain", printed_gain, "radius", radius, verdict] =
      line.split(' ').list() else panic("not a gain line")
    expect printed_gain == thousandths_text(gain)
    expect checked.ends_with("\nradius {radius}\nverdict {verdict}\n")
  }
}

// Works out R10 from the printed gain lines alone, and compares that with the closing lines.
fn expect_closing_lines_follow(report: Str) {
  lines = report.lines()
  var first = "none", best_gain = "", least = F64.infinity()
  for line in lines[..lines.size - 2] {
    [_, gain, _, printed_radius, verdict] = line.split(' ').list() else panic("not a gain line")
    if first == "none" and verdict == "stable" { first = gain }
    radius = printed_radius.to_float() else panic("not a figure")
    if radius < least {
      least = radius
      best_gain = gain
    }
  }

  expect report.ends_with("\nfirst-stable {first}\nbest {best_gain}\n")
}

test "R10: the closing lines follow from the gain lines" (
  buses: BusCount,
  stops: BusyStops,
  drawn: Sweep,
  picks: List<u16>,
) {
  sweep = Sweep { ..drawn, at: each(none, picked_stops(stops, picks)) }
  expect_closing_lines_follow(sweep.report(busy_line(buses, stops)))
}

// Two buses have the radius |1 + 2(β − gain)|, so the load sets how late the answers come.
test "R10: the closing gains may come anywhere in the longest sweep" {
  (rate, first, best_gain) = each(
    (0, "0.001", "0.500"),
    (6000, "0.301", "0.800"),
    (19_980, "1.000", "1.000"),
    (19_999, "none", "1.000"),
  )
  longest = Sweep { direction: :forward, from: 0, to: 1000, step: 1, tolerance: 1000 }
  report = longest.report(busy_line(2, [BusyStop { rate, forward: 0, backward: 0 }]))
  expect report.ends_with("\nfirst-stable {first}\nbest {best_gain}\n")
  expect_closing_lines_follow(report)
}
